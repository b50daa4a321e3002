// The look of the cliff itself.
import shading { Rgb, Vec2, Vec3, exp, floor, mix, noise, rgb, smoothstep, vec2 }
import ../rules/slab
import ../rules/strata { Strata }
import ./lanterns
import ./light { Light }
import ./relief { Relief }

const plum = rgb(0.17, 0.075, 0.085)
const brick = rgb(0.32, 0.115, 0.085)
const rose = rgb(0.42, 0.18, 0.135)
const ochre = rgb(0.5, 0.255, 0.16)
const buff = rgb(0.58, 0.37, 0.265)

pub fn color_of(tone: F32) -> Rgb {
  plum
    .mix(brick, smoothstep(0, 0.3, tone))
    .mix(rose, smoothstep(0.25, 0.52, tone))
    .mix(ochre, smoothstep(0.5, 0.78, tone))
    .mix(buff, smoothstep(0.74, 1.1, tone))
}

// The color of the rock at a place inside it. Each bed was once a dune, and the fine seams in it
// slant the way that its wind blew.
pub fn color_within(beds: Strata, at: Vec3) -> Rgb {
  level = beds.level_at(at) + (noise(at.xy() * vec2(0.2, 0.6)) - 0.5) * 0.025
  tone = (strata.tone_of(level - 0.014) + strata.tone_of(level) + strata.tone_of(level + 0.014)) / 3
  slanted = level + at.x * (noise(vec2(floor(level), 0)) - 0.5) * 0.018
  seams = noise(vec2(level * 7, at.x / 70)) * 0.26 + noise(vec2(slanted * 27, at.x / 40)) * 0.17
  color_of(tone + seams - 0.22) * (0.88 + noise(at.xy() * 2.3) * 0.14 + noise(at.xy() / 33) * 0.1)
}

// The small bumps in the surface, which are too fine to be bits.
fn roughness(at: Vec2) -> F32 {
  slab.creases(at.rotate(vec2(0.036, 0.012)) * vec2(1, 0.6)) * 1.1
    + slab.creases(at.rotate(vec2(0.1, -0.03)) * vec2(1, 2)) * 0.2
    + noise(at.rotate(vec2(0.7, 0.9))) * 0.08
}

pub fn face_at(at: Vec2, beds: Strata, relief: Relief, lighting: Light, time: F32) -> Rgb {
  depth = relief.depth_at(at)

  // The crags along the skyline lie deep too, but they're in the open.
  enclosure = smoothstep(8, 22, slab.distance_inside(beds, at))

  // The old face is rough, and streaked by rain. The first touch of the jet cleans it.
  age = smoothstep(1.5, 0, depth)
  streaks = noise(at * vec2(0.07, 0.009)) * 0.75 + noise(at * vec2(0.6, 0.03)) * 0.25
  stain = smoothstep(0.4, 0.95, streaks) * smoothstep(220, 0, at.y) * age
  bumps = (vec2(roughness(at + vec2(0.2, 0)), roughness(at + vec2(0, 0.2))) - roughness(at)) / 0.2
  normal = Vec3.of(relief.slope_at(at) + bumps * mix(0.4, 1, age), -1).normalize_or_zero()
  fire = lanterns.firelight(at, time) * (relief.exposure_at(at).fire * enclosure)
  lit = light_at(at, normal, enclosure, relief, lighting) + fire
  color_within(beds, Vec3.of(at, depth)) * lit * (1 - stain * 0.4)
}

// The sunlit sand throws warm light up under each ledge, and little of any light gets far inside.
fn light_at(at: Vec2, normal: Vec3, enclosure: F32, relief: Relief, lighting: Light) -> Rgb {
  exposure = relief.exposure_at(at)
  depth = relief.depth_at(at) * mix(0.3, 1, enclosure)
  reach =
    (rgb(0.028, 0.04, 0.044) * -depth).map(exp) * mix(1, 0.25, smoothstep(17, slab.bedrock, depth))
  bounce = lighting.sun * rgb(0.1, 0.06, 0.04) * (0.7 + normal.y * 0.7)
  scattered = (lighting.sky * (0.85 - normal.y * 0.3) + bounce) * exposure.sky
  direct = lighting.sun_at(at)
    * (max(normal.dot(lighting.toward), 0) * exposure.sun * mix(0.55, 1, exposure.sky))
  (scattered + direct) * reach
}
