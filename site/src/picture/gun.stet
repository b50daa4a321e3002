// The brass nozzle, its hose, and the ring that shows where it's aimed.
import gpu
import graphics { RenderPass }
import math { tau }
import shading {
  Camera2d, Quad, Rgb, Rgba, Vec2, Vec3, abs, direction, exp, mix, modulo, rgb, saturate,
  smoothstep, sqrt, vec2, vec3, white,
}
import ../rules/nozzle { Nozzle }
import ./light { Light }

const brass = rgb(0.62, 0.38, 0.09)
const steel = rgb(0.42, 0.43, 0.46)
const leather = rgb(0.09, 0.04, 0.025)
const hose_rubber = rgb(0.04, 0.05, 0.055)
const hose_pieces = 56
const hose_piece_length: F32 = 3

// Most of the hose's bend comes in this many cells.
const hose_bend_length: F32 = 64

// These are clockwise from the right.
const hanging_angle: F32 = tau * 0.235
const tipping_angle: F32 = tau * -0.31

// A round rod, which tapers evenly from one end to the other.
data Rod { from: Vec2, to: Vec2, from_radius: F32, to_radius: F32, color: Rgb }

pub fn draw(edit pass: RenderPass, held: Nozzle, lighting: Light) {
  draw_ring(edit pass, held.aim, F32(held.jet.spread))
  rods = gpu.Buffer.of(rods_of(held, pass.camera))
  pass.draw_quads(
    rods,
    :alpha,
    rod => Quad.stroke(rod.from, rod.to, max(rod.from_radius, rod.to_radius) + 0.5),
    (pixel, rod) => rod.color_at(pixel.position_2d(), lighting),
  )
}

fn draw_ring(edit pass: RenderPass, aim: Vec2, radius: F32) {
  pass.draw_quads(
    gpu.Buffer.of([aim]),
    :alpha,
    center => Quad.square(center, radius + 1),
    (pixel, center) => white.with_alpha(
      0.5 * smoothstep(0.5, 0.1, abs((pixel.position_2d() - center).length() - radius))
    ),
  )
}

fn rods_of(held: Nozzle, camera: Camera2d) -> List<Rod> {
  // The barrel looks shorter the more squarely it faces the rock.
  mouth = held.mouth().xy()
  barrel = held.heading * -(12 + 22 * F32(held.jet.tilt).to_radians().cos())
  hose(mouth + barrel, -held.heading, camera) + [
    part(mouth, barrel, vec2(0, 0.2), vec2(1.1, 1.3), steel),
    part(mouth, barrel, vec2(0.16, 0.52), vec2(1.5, 2.9), brass),
    part(mouth, barrel, vec2(0.52, 1), vec2(3, 2.6), leather),
    part(mouth, barrel, vec2(0.5, 0.56), vec2(3.4, 3.4), brass),
    part(mouth, barrel, vec2(0.95, 1.04), vec2(3, 3), brass),
  ]
}

// `span` is where a part starts and ends along the barrel, and `radii` is how thick it is there.
fn part(mouth: Vec2, barrel: Vec2, span: Vec2, radii: Vec2, color: Rgb) -> Rod {
  Rod {
    from: mouth + barrel * span.x,
    to: mouth + barrel * span.y,
    from_radius: radii.x,
    to_radius: radii.y,
    color,
  }
}

// The hose leaves in line with the barrel, and its weight bends it by degrees until it hangs out of
// the bottom of the picture.
fn hose(start: Vec2, backward: Vec2, camera: Camera2d) -> List<Rod> {
  // One that starts upward has to fall to one side or the other. It changes sides well away from
  // straight up, or a hand that wavered on a downward stroke would flick it to and fro.
  leaving = modulo(backward.y.atan2(backward.x) - tipping_angle, tau) + tipping_angle
  var pieces = List<Rod>(), at = start
  for k in 0..hose_pieces {
    stiffness = exp(-(F32(k) * hose_piece_length / hose_bend_length).powi(2))
    way = direction(mix(hanging_angle, leaving, stiffness))
    pieces.push(length_of_hose(at, way * (hose_piece_length * 1.2)))
    at += way * hose_piece_length
  }

  drop = max(camera.top_left.y + camera.size.y - at.y, 0) + 20
  pieces + [length_of_hose(at, direction(hanging_angle) * (drop / hanging_angle.sin()))]
}

fn length_of_hose(from: Vec2, along: Vec2) -> Rod {
  Rod { from, to: from + along, from_radius: 1.9, to_radius: 1.9, color: hose_rubber }
}

fn Rod.color_at(self, at: Vec2, lighting: Light) -> Rgba {
  (length, forward) = ((@to - @from).length(), (@to - @from).normalize_or_zero())
  (along, across) = ((at - @from).dot(forward), (at - @from).dot(forward.perpendicular()))
  radius = mix(@from_radius, @to_radius, saturate(along / max(length, 0.01)))
  outside = max(abs(across) - radius, max(-along, along - length))

  sideways = across / radius
  normal = Vec3.of(forward.perpendicular() * sideways, -sqrt(saturate(1 - sideways * sideways)))
  glint = saturate(normal.dot((lighting.toward - vec3(0, 0, 1)).normalize_or_zero())).powi(14)
  lit = @color * lighting.on(normal) * (0.3 - normal.z * 0.6)
    + lighting.sun * (@color + 0.06) * glint
  light.expose(lit).with_alpha(smoothstep(0.2, -0.2, outside))
}
