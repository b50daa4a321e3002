// The size of the slab, and its shape before anyone has carved it.
import shading { Vec2, abs, noise, saturate, smoothstep, vec2 }
import ./strata { Strata }

pub const width = 384
pub const height = 240
pub const depth = 32

// The last layer is bedrock. It can't be chipped, so a carving is always a relief on a wall.
pub const bedrock = depth - 1

pub const cell_count = width * height

// A square of the slab's face. They're numbered in rows from the top left.
pub type Cell = Int where 0 <= it < cell_count

// How many bits of rock deep something is.
pub type Layer = Int where 0 <= it < depth

pub fn cell_at(x: Int, y: Int) -> Cell? {
  if 0 <= x < width and 0 <= y < height { y * width + x } else { none }
}

pub fn center_of(cell: Cell) -> Vec2 { vec2(F32(cell % width) + 0.5, F32(cell / width) + 0.5) }

// About how far a place is inside the slab's skyline.
pub fn distance_inside(beds: Strata, at: Vec2) -> F32 {
  shifted = at + F32(beds.seed) * 173
  from_side = width / 2 - abs(at.x - width / 2) - (height - at.y) * 0.09
  corner = vec2(max(52 - from_side, 0), max(52 - at.y, 0))
  ledges = smoothstep(0.3, 0.7, noise(shifted / 27)) * 4
  50 - corner.length() - ledges - noise(shifted / 59) * 7 - noise(shifted / 5) * 1.8
}

// Rounded lumps that meet in sharp creases, from 0 on a lump to 1 in a crease.
pub fn creases(at: Vec2) -> F32 { 1 - abs(noise(at) * 2 - 1) }

// How deep the weathered face lies, or none where there's only sky. It's flat in the middle, and
// breaks into crags toward the skyline.
pub fn first_layer(beds: Strata, at: Vec2) -> Layer? {
  inside = distance_inside(beds, at)
  if inside < 0 { return none }

  shifted = at + F32(beds.seed) * 173 + noise(at / 9) * 4
  crags = creases(shifted / vec2(17, 64)).powi(2) * 11 + creases(shifted / vec2(21, 9)) * 4
  shoulder = saturate(1 - inside / 16).powi(3) * 12
  (shoulder + crags * smoothstep(36, 6, inside)).to_int_clamped(0, bedrock)
}
