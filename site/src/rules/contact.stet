// Where a grain meets the rock, and which way the rock faces there.
import shading { Vec3, floor, vec3 }
import ./cliff { Bit, Cliff }
import ./slab { Cell, bedrock }

// A grain is wider than a bit, so it feels the cells around its own. That makes it clip whatever
// sticks out, and keeps a blasted surface smooth.
const footprint = [(0, 0), (1, 0), (-1, 0), (0, 1), (0, -1), (1, 1), (-1, -1), (-1, 1), (1, -1)]

fn whole(place: F32) -> Int { floor(place).to_int_clamped(-10_000, 10_000) }

pub fn cell_under(at: Vec3) -> Cell? { slab.cell_at(whole(at.x), whole(at.y)) }

// The bit that a grain at this place is touching.
pub fn touched_bit(rock: Cliff, at: Vec3) -> Bit? {
  if not (0 <= at.z < slab.depth) { return none }
  (x, y, layer) = (whole(at.x), whole(at.y), at.z.to_int_clamped(0, bedrock))
  for (right, down) in footprint {
    cell = slab.cell_at(x + right, y + down) else continue
    if cliff.has_layer(rock.cores[cell], layer) { return Bit { cell, layer } }
  }

  none
}

// The direction that leads out of the rock at a bit. It's zero if no side is more open than
// another.
pub fn outward(rock: Cliff, bit: Bit) -> Vec3 {
  (x, y) = (bit.cell % slab.width, bit.cell / slab.width)
  var sum_x = 0, sum_y = 0, sum_z = 0
  for down in -1..=1 {
    for right in -1..=1 {
      cell = slab.cell_at(x + 2 * right, y + 2 * down) else continue
      for inward in -1..=1 {
        layer = min(bit.layer + 2 * inward, bedrock)
        if layer < 0 or not cliff.has_layer(rock.cores[cell], layer) { continue }
        (sum_x, sum_y, sum_z) = (sum_x - right, sum_y - down, sum_z - inward)
      }
    }
  }

  vec3(F32(sum_x), F32(sum_y), F32(sum_z)).normalize_or_zero()
}
