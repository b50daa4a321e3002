// The sky, and the far mesas behind the cliff.
import shading { Rgb, Vec2, abs, exp, floor, fract, noise, rgb, smoothstep, vec2 }
import ../rules/slab
import ./light { Light }

fn haze(lighting: Light) -> Rgb {
  rgb(0.95, 0.76, 0.6).mix(rgb(0.62, 0.2, 0.13), lighting.dusk)
}

fn sky_at(at: Vec2, lighting: Light, time: F32) -> Rgb {
  zenith = rgb(0.1, 0.26, 0.5).mix(rgb(0.012, 0.018, 0.06), lighting.dusk)
  lowness = exp(min(at.y - 215, 0) / (95 - 35 * lighting.dusk))
  drifted = vec2(at.x / 130 + time * 0.008, at.y / 17 + at.x / 400)
  wisps = noise(drifted) * 0.6 + noise(drifted * 2.7) * 0.28 + noise(drifted * 7.1) * 0.12
  cloud = smoothstep(0.52, 0.9, wisps) * (0.55 - 0.4 * lighting.dusk)
  zenith.mix(haze(lighting), lowness).mix(haze(lighting), cloud)
    + stars(at, time) * lighting.dusk.powi(3) * smoothstep(0.3, 0, lowness)
}

// Each square of the sky has one star, and most of them are too faint to see.
fn stars(at: Vec2, time: F32) -> F32 {
  square = (at / 9).map(floor)
  chance = noise(square)
  center = (square + vec2(fract(chance * 37), fract(chance * 91)) * 0.8 + 0.1) * 9
  smoothstep(0.6, 0, (at - center).length()) * chance.powi(6)
    * (0.9 + (time + chance * 99).sin() * 0.3)
}

pub fn backdrop_at(at: Vec2, lighting: Light, time: F32) -> Rgb {
  var color = sky_at(at, lighting, time)
  for range in 1..=3 {
    nearness = F32(range) / 3
    along = at.x / (34 + 22 * nearness) + nearness * 31
    mesa = smoothstep(0.42, 0.56, noise(vec2(along, 0))) * 0.6
      + noise(vec2(along, 0)) * 0.7
      + noise(vec2(along * 7, 3)) * 0.07
    skyline = 192 + 42 * nearness - mesa * 36
    gullies = 0.12 + noise(vec2(along * 2, at.y * 0.3 + mesa * 2)) * 0.14
    rock =
      rgb(0.45, 0.19, 0.16) * (lighting.sky + lighting.sun * (gullies * (1 - lighting.dusk * 0.85)))
    veiled = (haze(lighting) * rgb(0.7, 0.65, 0.8)).mix(rock, 0.2 + nearness * 0.66)
    color = color.mix(veiled, smoothstep(-0.3, 0.3, at.y - skyline))
  }

  color
}
