// The grains in the air.
import gpu
import graphics { RenderPass }
import shading { Quad, Rgb, Rgba, Vec2, rgb, smoothstep, vec3 }
import ../rules/quarry { Grain, grit_seconds }
import ./light { Light }
import ./relief { Relief }
import ./sandstone

const quartz = rgb(0.95, 0.7, 0.4)

// The shields lie between the grains that are inside the carving and those that are in front of it.
pub type Side = inside | in_front

pub fn draw_grains(
  edit pass: RenderPass,
  grains: gpu.Buffer<Grain>,
  side: Side,
  relief: Relief,
  lighting: Light,
) {
  pass.draw_quads(
    grains,
    :alpha,
    grain => if is_seen(grain, side, relief) { streak(grain) } else { Quad.square(Vec2.zero(), 0) },
    (pixel, grain) => color_of(grain, pixel.uv, lighting),
  )
}

// A grain goes out of sight when it gets behind an overhang.
fn is_seen(grain: Grain, side: Side, relief: Relief) -> Bool {
  at = grain.flight.at
  match side {
    :inside => 0 < at.z < relief.depth_at(at.xy()) + 2
    :in_front => at.z <= 0 and grain.age > 0
  }
}

fn streak(grain: Grain) -> Quad {
  at = grain.flight.at.xy()
  Quad.stroke(
    at - grain.flight.velocity.xy() * 0.008 - 0.01,
    at,
    if grain.is_rock { 0.42 } else { 0.3 },
  )
}

pub fn stone_of(grain: Grain) -> Rgb {
  if grain.is_rock { sandstone.color_of(grain.tone) } else { quartz }
}

fn color_of(grain: Grain, uv: Vec2, lighting: Light) -> Rgba {
  // A chip tumbles, and so shows its lit side and its dark side in turn.
  tumble = 1.15 + (grain.age * 21 + grain.flight.at.x * 5).sin() * 0.65
  stone = stone_of(grain) * (if grain.is_rock { tumble } else { 1 })
  strength = if grain.is_rock { 1 } else { grit_strength(grain.age) }
  lit = lighting.on(vec3(0, -0.3, -0.95)) * (0.3 + 0.7 * smoothstep(26, 0, grain.flight.at.z))
  light.expose(stone * lit).with_alpha(strength * smoothstep(0.55, 0.2, (uv - 0.5).length()))
}

// Grit is faint while it's crowded in the jet, plain as it ricochets, and then blows away.
fn grit_strength(age: F32) -> F32 {
  (0.3 + 0.45 * smoothstep(0.18, 0.3, age)) * smoothstep(grit_seconds, 0.3, age)
}
