// The lamps that are lit at dusk: paper lanterns on the sand, and a fire in each deep doorway.
import gpu
import graphics { RenderPass }
import shading { Quad, Rgb, Vec2, fract, noise, random, rgb, saturate, smoothstep, vec2 }
import ../rules/shapes
import ../rules/slab

const flame = rgb(1, 0.46, 0.12)

data Lantern { at: Vec2, size: F32 }

// They're in order from far to near.
const lanterns = List.filled_by(70, k => Lantern {
  at: vec2(fract(F32(k) * 0.618) * 640 - 134 + random(k) * 12, slab.height + 12 + F32(k) * 0.2),
  size: 0.8 + F32(k) * 0.007,
})

fn flicker(at: Vec2, time: F32) -> F32 { 0.75 + noise(vec2(at.x / 23, time * 5)) * 0.4 }

pub fn firelight(at: Vec2, time: F32) -> Rgb { rgb(4.6, 2.9, 0.7) * flicker(at, time) }

pub fn draw(edit pass: RenderPass, dusk: F32, time: F32) {
  pass.draw_quads(
    gpu.Buffer.of(lanterns),
    :add,
    lantern => Quad.square(lantern.at, lantern.size * 9),
    (pixel, lantern) => {
      offset = (pixel.position_2d() - lantern.at) / lantern.size
      (flame * glow(offset) * flicker(lantern.at * 9, time)).with_alpha(smoothstep(0.5, 1, dusk))
    },
  )
}

// A paper bag that's brightest near its candle, in a pool of light.
fn glow(offset: Vec2) -> F32 {
  bag = smoothstep(0.2, -0.1, shapes.box(offset, vec2(0.8, 1.1))) * (0.9 + offset.y * 0.5)
  pool = saturate(1 - (offset * vec2(1, 2.6) - vec2(0, 2.4)).length() / 9).powi(3)
  bag + pool * 0.25
}
