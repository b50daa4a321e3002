// How much light reaches a place on the carving. `surface` has each place's depth as its red.
import graphics { Texture }
import shading { Vec2, Vec3, direction, fract, noise, saturate, smoothstep, vec2 }
import ../rules/slab
import ./stage { slab_uv }

pub fn depth_in(surface: Texture, at: Vec2) -> F32 { surface.sample(slab_uv(at)).r }

// Walks toward the sun. The closer that the path comes to other rock, the deeper the shadow.
pub fn sunshine(surface: Texture, at: Vec2, toward: Vec3) -> F32 {
  start = Vec3.of(at, depth_in(surface, at) - 0.5)
  var share: F32 = 1

  // Neighbors take their strides out of step, or a long shadow's edge would be notched.
  stagger = fract(noise(at * 7.3) * 8)
  for count in 1..=26 {
    stride = F32(count) + stagger * smoothstep(1, 6, F32(count))
    distance = stride * (0.7 + stride * 0.1)
    probe = start + toward * distance
    share = min(share, 0.5 + (depth_in(surface, probe.xy()) - probe.z) / (0.5 + distance * 0.07))
    if probe.z < -3 or share <= 0 { break }
  }

  saturate(share)
}

// Looks around in a spiral for rock that stands above this place and hides the sky.
pub fn openness(surface: Texture, at: Vec2) -> F32 {
  depth = depth_in(surface, at)
  if depth < 0.01 { return 1 }
  var hidden: F32 = 0
  for turn in 1..=16 {
    distance = F32(turn) * (0.6 + F32(turn) * 0.04)
    rise = max(depth - depth_in(surface, at + direction(F32(turn) * 2.4) * distance), 0)
    hidden += rise / (rise + distance + 2)
  }

  saturate(1 - hidden / 11)
}

// A fire burns on the floor of each hollow that's cut nearly to bedrock. Its light fades up the
// back wall, and a little spills out around the opening.
pub fn fire_glow(surface: Texture, at: Vec2) -> F32 {
  var height: F32 = 0, spill: F32 = 0
  for turn in 1..=16 {
    height += hollowness(surface, at + vec2(0, F32(turn) * 2.5)) / 16
    spill += hollowness(surface, at + direction(F32(turn) * 2.4) * (F32(turn) * 0.6)) / 16
  }

  hollowness(surface, at) * (1 - height * 0.85).powi(2) * spill + spill * 0.22
}

fn hollowness(surface: Texture, at: Vec2) -> F32 {
  if at.y < slab.height { smoothstep(23, slab.bedrock, depth_in(surface, at)) } else { 0 }
}
