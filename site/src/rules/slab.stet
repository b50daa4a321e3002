// The size of the slab, and its shape before anyone has carved it.
import math { tau }
import shading { Vec2, Vec3, abs, noise, saturate, vec2 }
import ./strata { Strata }

pub const width = 384
pub const height = 240
pub const depth = 32

// The last layer is bedrock. It can't be chipped, so a carving is always a relief on a wall.
pub const bedrock = depth - 1

pub const cell_count = width * height

// A square of the slab's face. They're numbered in rows from the top left.
pub type Cell = Int where 0 <= it < cell_count

// How many bits of rock deep something is.
pub type Layer = Int where 0 <= it < depth

pub fn cell_at(x: Int, y: Int) -> Cell? {
  if 0 <= x < width and 0 <= y < height { y * width + x } else { none }
}

pub fn center_of(cell: Cell) -> Vec2 { vec2(F32(cell % width) + 0.5, F32(cell / width) + 0.5) }

// About how far a place is inside the slab's skyline. The wind has worn its soft bands back.
pub fn distance_inside(beds: Strata, at: Vec2) -> F32 {
  offset = F32(beds.seed) * 3.7
  from_side = width / 2 - abs(at.x - width / 2) - (height - at.y) * 0.06
  corner = vec2(max(34 - from_side, 0), max(34 - at.y, 0))
  crags = noise(at / 47 + offset) * 13 + noise(at / 11 + offset) * 3
  ledge = (beds.level_at(Vec3.of(at, 16)) * tau + 0.5).sin() * 2.2
  31 - corner.length() - crags + ledge
}

// How deep the weathered face lies, or none where there's only sky. It's flat, and rounds off
// toward the skyline.
pub fn first_layer(beds: Strata, at: Vec2) -> Layer? {
  inside = distance_inside(beds, at)
  if inside < 0 { return none }
  (saturate(1 - inside / 13).powi(3) * 20).to_int_clamped(0, bedrock)
}
