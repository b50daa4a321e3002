// The haze that the grains raise. It's only a picture, and is no part of the rock.
import gpu
import graphics { Frame, RenderPass, Texture }
import shading { Camera2d, Rgb, Vec2, exp, noise, rgb, smoothstep, vec2, white }
import ../rules/quarry { Grain }
import ./light { Light }

const dust_width = 256
const dust_height = 160

// Each frame's dust is the last one's, spread, stirred and thinned for `elapsed` seconds, with a
// little more wherever there's a grain.
pub fn raise(
  edit frame: Frame,
  camera: Camera2d,
  grains: gpu.Buffer<Grain>,
  time: F32,
  elapsed: F32,
) -> Texture {
  frame.render_to_persistent_texture(0, dust_width, dust_height, (edit pass, before) => {
    pass.camera = camera
    pass.fill(pixel => {
      upwind = pixel.uv - breeze(pixel.position_2d(), time) * elapsed / camera.size
      blurred(before, upwind) * exp(elapsed * -0.9)
    })

    pass.draw_points(
      grains,
      :add,
      grain => (grain.flight.at.xy(), white.with_alpha(elapsed * dustiness(grain))),
    )
  })
}

// The jet itself is clean, and dust that's raised deep in a hollow isn't seen.
fn dustiness(grain: Grain) -> F32 {
  0.2 * smoothstep(0.1, 0.4, grain.age) * smoothstep(8, 0, grain.flight.at.z)
}

fn breeze(at: Vec2, time: F32) -> Vec2 {
  eddy = vec2(noise(at / 19 + time * 0.4), noise(at / 19 - time * 0.3 + 40)) - 0.5
  vec2(7, -3) + eddy * 46
}

fn blurred(haze: Texture, uv: Vec2) -> Rgb {
  (across, down) = (vec2(0.5 / dust_width, 0), vec2(0, 0.5 / dust_height))
  sum = haze.sample(uv + across)
    + haze.sample(uv - across)
    + haze.sample(uv + down)
    + haze.sample(uv - down)
  sum.rgb() / 4
}

pub fn draw(edit pass: RenderPass, haze: Texture, lighting: Light) {
  color = light.expose(rgb(0.8, 0.4, 0.23) * (lighting.sky + lighting.sun * 0.55))
  pass.fill_with_alpha(
    :alpha,
    pixel => color.with_alpha((1 - exp(-haze.sample(pixel.uv).r * 1.3)) * 0.5),
  )
}
