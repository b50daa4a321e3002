// The beds of sandstone that a cliff is made of. Both the grains and the shaders ask this module,
// so the stripes that are drawn are the ones that are carved.
//
// Places are measured in cells: x runs right, y down, and z into the rock from its first face.
import shading { Vec3, floor, fract, noise, random, vec2 }
import ./wear { Band }

// Each bed has a brittle cap, which is this share of its thickness, and is soft below that.
pub const cap_share: F32 = 0.34

const bed_thickness: F32 = 30

// Each `seed` gives a different cliff.
pub data Strata { seed: u8 }

// How many beds lie above a place. The beds are folded, of uneven thickness, and tilted into the
// rock, so their stripes shift and swirl as it's cut away.
pub fn Strata.level_at(self, at: Vec3) -> F32 {
  offset = F32(@seed) * 7.31
  fold = noise(vec2(at.x / 150 + at.z / 90 + offset, at.y / 170)) * 58
  ripple = noise(vec2(at.x / 41 - at.z / 30, at.y / 60 + offset)) * 9
  even = (at.y + at.z * 0.6 + fold + ripple) / bed_thickness + offset
  even + noise(vec2(even * 0.8, offset)) * 0.7
}

pub fn band_of(level: F32) -> Band {
  if fract(level) < cap_share { :brittle } else { :soft }
}

// How pale the rock is, from 0 for plum through rose to 1 for buff. Brittle rock is always paler
// than soft, so that a carver can tell them apart.
pub fn tone_of(level: F32) -> F32 {
  chance = random(floor(level).to_int_clamped(0, 10_000))
  match band_of(level) {
    :brittle => 0.72 + chance * 0.16
    :soft => 0.27 + chance * 0.22
  }
}
