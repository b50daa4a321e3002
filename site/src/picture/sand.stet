// The sand in the air: each grain, and the dust that they raise.
import gpu
import graphics { Frame, RenderPass, Texture }
import shading { Camera2d, Quad, Rgb, Rgba, Vec2, exp, noise, rgb, smoothstep, vec2, vec3 }
import ../rules/quarry { Grain, grit_seconds }
import ./light { Light }
import ./relief { Relief }
import ./sandstone

const quartz = rgb(0.95, 0.7, 0.4)

// The shields lie between the grains that are inside the carving and those that are in front of it.
pub type Side = inside | in_front

pub fn draw_grains(
  edit pass: RenderPass,
  grains: gpu.Buffer<Grain>,
  side: Side,
  carving: Relief,
  lighting: Light,
) {
  pass.draw_quads(
    grains,
    :alpha,
    grain => if is_seen(grain, side, carving) {
      streak(grain)
    } else {
      Quad.square(Vec2.zero(), 0)
    },
    (pixel, grain) => color_of(grain, pixel.uv, lighting),
  )
}

// A grain goes out of sight when it gets behind an overhang.
fn is_seen(grain: Grain, side: Side, carving: Relief) -> Bool {
  at = grain.flight.at
  match side {
    :inside => 0 < at.z < carving.depth_at(at.xy()) + 2
    :in_front => at.z <= 0 and grain.age > 0
  }
}

fn streak(grain: Grain) -> Quad {
  at = grain.flight.at.xy()
  Quad.stroke(
    at - grain.flight.velocity.xy() * 0.008 - 0.01,
    at,
    if grain.is_rock { 0.42 } else { 0.3 },
  )
}

pub fn stone_of(grain: Grain) -> Rgb {
  if grain.is_rock { sandstone.color_of(grain.tone) } else { quartz }
}

fn color_of(grain: Grain, uv: Vec2, lighting: Light) -> Rgba {
  // A chip tumbles, and so shows its lit side and its dark side in turn.
  tumble = 1.15 + (grain.age * 21 + grain.flight.at.x * 5).sin() * 0.65
  stone = stone_of(grain) * (if grain.is_rock { tumble } else { 1 })
  strength = if grain.is_rock { 1 } else { grit_strength(grain.age) }
  lit = lighting.on(vec3(0, -0.3, -0.95)) * (0.3 + 0.7 * smoothstep(26, 0, grain.flight.at.z))
  light.expose(stone * lit).with_alpha(strength * smoothstep(0.55, 0.2, (uv - 0.5).length()))
}

// Grit is faint while it's crowded in the jet, plain as it ricochets, and then blows away.
fn grit_strength(age: F32) -> F32 {
  (0.3 + 0.45 * smoothstep(0.18, 0.3, age)) * smoothstep(grit_seconds, 0.3, age)
}

const dust_width = 256
const dust_height = 160

// The dust is only a picture, and is no part of the rock. Each frame's is the last one's, spread,
// stirred and thinned for `elapsed` seconds, with a little more wherever there's a grain.
pub fn raise_dust(
  edit frame: Frame,
  camera: Camera2d,
  grains: gpu.Buffer<Grain>,
  time: F32,
  elapsed: F32,
) -> Texture {
  frame.render_to_persistent_texture(0, dust_width, dust_height, (edit pass, before) => {
    pass.camera = camera
    pass.fill(pixel => {
      upwind = pixel.uv - breeze(pixel.position_2d(), time) * elapsed / camera.size
      blurred(before, upwind) * exp(elapsed * -0.9)
    })

    pass.draw_points(
      grains,
      :add,
      grain => (grain.flight.at.xy(), quartz.with_alpha(elapsed * dustiness(grain))),
    )
  })
}

// The jet itself is clean, and dust that's raised deep in a hollow isn't seen.
fn dustiness(grain: Grain) -> F32 {
  0.2 * smoothstep(0.1, 0.4, grain.age) * smoothstep(8, 0, grain.flight.at.z)
}

fn breeze(at: Vec2, time: F32) -> Vec2 {
  eddy = vec2(noise(at / 19 + time * 0.4), noise(at / 19 - time * 0.3 + 40)) - 0.5
  vec2(7, -3) + eddy * 46
}

fn blurred(dust: Texture, uv: Vec2) -> Rgb {
  (across, down) = (vec2(0.5 / dust_width, 0), vec2(0, 0.5 / dust_height))
  sum = dust.sample(uv + across)
    + dust.sample(uv - across)
    + dust.sample(uv + down)
    + dust.sample(uv - down)
  sum.rgb() / 4
}

pub fn draw_dust(edit pass: RenderPass, dust: Texture, lighting: Light) {
  color = light.expose(rgb(0.7, 0.47, 0.33) * (lighting.sky + lighting.sun * 0.55))
  pass.fill_with_alpha(
    :alpha,
    pixel => color.with_alpha((1 - exp(-dust.sample(pixel.uv).r * 1.3)) * 0.5),
  )
}
