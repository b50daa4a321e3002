// The desert floor, and the drift of carved sand that lies on it.
import gpu
import shading {
  Rgb, Rgba, Vec2, Vec3, fract, mix, noise, rgb, smoothstep, transparent, vec2, vec3,
}
import ../rules/drift { Drift, pile_at, pile_count, row_count }
import ../rules/slab
import ./light { Light }
import ./sandstone

// At dusk the sun has all but left the ground, and only catches what stands above it.
fn light_on_sand(normal: Vec3, rise: F32, lighting: Light) -> Rgb {
  lighting.on(normal).mix(lighting.sky, lighting.dusk * mix(0.88, 0.55, smoothstep(0, 24, rise)))
}

pub fn floor_at(at: Vec2, lighting: Light) -> Rgba {
  below = at.y - (slab.height - 4 + noise(vec2(at.x / 37, 0)) * 3)
  if below < -1 { return transparent }

  // The ripples are wider apart the nearer they are.
  on_plain = vec2((at.x - slab.width / 2) / (below + 50) * 2.4, (below + 14).ln() * 34)
  ripple = (on_plain.y + noise(on_plain * vec2(1, 0.12)) * 9).sin()
  normal = vec3(ripple * 0.05, -0.75, -0.6 + ripple * 0.2).normalize_or_zero()
  sand = rgb(0.5, 0.26, 0.155) * (0.9 + noise(at * 2.1) * 0.14 + ripple * 0.05)
  shade = mix(0.55, 0.8, smoothstep(0, 7, below))
  (sand * light_on_sand(normal, 0, lighting) * shade).with_alpha(smoothstep(-0.3, 0.3, below))
}

// The drift, as the GPU holds it.
pub type Dune { heights: gpu.Buffer<F32>, tones: gpu.Buffer<F32> }

pub fn Dune.new(sand: Drift) -> Dune {
  Dune { heights: gpu.Buffer.of(sand.piles.map(drift.height_of)), tones: gpu.Buffer.of(sand.tones) }
}

fn Dune.height_at(self, x: F32) -> F32 {
  beyond = max((x - slab.width / 2).abs() - pile_count / 2, 0)
  mix(@heights.items()[pile_at(x)], @heights.items()[pile_at(x + 1)], fract(x)) - beyond * 0.4
}

pub fn Dune.color_at(self, at: Vec2, lighting: Light) -> Rgba {
  height = (@height_at(at.x - 1) + @height_at(at.x) + @height_at(at.x + 1)) / 3

  // The higher a pile is, the farther its foot spreads toward the viewer.
  foot = drift.ground + height * 0.3
  rise = (foot - at.y) / 1.3 + (noise(at * 2) - 0.5) * 0.7
  cover = smoothstep(-0.8, 0.8, rise) * smoothstep(0.25, -0.25, rise - height)
    * smoothstep(0.3, 1.6, height)
  if cover == 0 { return transparent }

  row = (rise / drift.row_height).to_int_clamped(0, row_count - 1)
  sand =
    sandstone.color_of(@tones.items()[row * pile_count + pile_at(at.x + noise(at * 3) * 3 - 1.5)])
  slope = (@height_at(at.x - 5) - @height_at(at.x + 5)) / 10
  lit = light_on_sand(vec3(slope, -0.45, -0.9).normalize_or_zero(), rise, lighting)
  (sand * lit * (0.85 + noise(at * 2.7) * 0.3)).with_alpha(cover)
}
