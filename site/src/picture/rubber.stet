// The shields, and the handles of the chosen one.
import gpu
import graphics { RenderPass }
import shading { Quad, Rgba, Vec2, Vec3, abs, black, noise, rgb, smoothstep, vec2, white }
import ../arranging
import ../rules/shapes
import ../rules/shield { Shield }
import ./light { Light }

pub const teal = rgb(0.018, 0.085, 0.095)

fn quad_around(piece: Shield, margin: F32) -> Quad {
  Quad.rectangle(piece.center, (piece.reach() + margin) * 2, piece.turn)
}

pub fn draw(edit pass: RenderPass, shields: [Shield], lighting: Light) {
  pass.draw_quads(
    gpu.Buffer.of(shields),
    :alpha,
    piece => quad_around(piece, 3),
    (pixel, piece) => color_at(piece, pixel.position_2d(), lighting),
  )
}

fn color_at(piece: Shield, at: Vec2, lighting: Light) -> Rgba {
  outside = piece.distance_to(at)
  sunward = piece.distance_to(at + lighting.toward.xy() * 1.4)
  cover = smoothstep(0.5, 0.1, outside)
  shadow = smoothstep(1.1, -0.4, sunward) * 0.6

  // The edge is rounded, so it's bright where a step toward the sun leads off the rubber.
  bevel = smoothstep(-1.1, 0.1, outside) * (sunward - outside)
  mottle = 0.85 + noise(piece.to_local(at) * 1.7) * 0.15 + noise(piece.to_local(at) / 9) * 0.2
  lit = light.expose(
    teal * lighting.on(Vec3.of(Vec2.zero(), -1)) * (mottle + max(bevel * 1.6, -0.5))
  )

  // The shields fade at dusk, to show the carving bare.
  black.mix(lit, cover).with_alpha(max(cover, shadow) * (1 - lighting.dusk))
}

pub fn draw_handles(edit pass: RenderPass, chosen: Shield) {
  pass.draw_quads(
    gpu.Buffer.of([chosen]),
    :alpha,
    piece => quad_around(piece, 15),
    (pixel, piece) => handles_at(piece, pixel.position_2d()),
  )
}

// A thin frame, with a square knob that stretches the shield and a round one that turns it.
fn handles_at(piece: Shield, at: Vec2) -> Rgba {
  to_frame = abs(shapes.box(piece.to_local(at), piece.reach() + 5))
  to_knob = min(
    shapes.box(at - arranging.sizing_handle(piece), vec2(2.6, 2.6)),
    (at - arranging.turning_handle(piece)).length() - 3,
  )
  if to_knob > 0.3 {
    return white.with_alpha(smoothstep(0.45, 0.1, to_frame) * 0.6)
  }

  teal.mix(white, smoothstep(-0.4, -0.8, to_knob)).with_alpha(smoothstep(0.3, -0.1, to_knob))
}
