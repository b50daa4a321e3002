// The brass nozzle, its hose, and the ring that shows where it's aimed.
import gpu
import graphics { RenderPass }
import shading {
  Camera2d, Quad, Rgb, Rgba, Vec2, Vec3, abs, mix, rgb, saturate, smoothstep, sqrt, vec2, vec3,
  white,
}
import ../rules/nozzle { Nozzle }
import ./light { Light }

const brass = rgb(0.62, 0.38, 0.09)
const steel = rgb(0.42, 0.43, 0.46)
const leather = rgb(0.09, 0.04, 0.025)
const hose_rubber = rgb(0.04, 0.05, 0.055)
const hose_pieces = 28

// A round rod, which tapers evenly from one end to the other.
data Rod { from: Vec2, to: Vec2, from_radius: F32, to_radius: F32, color: Rgb }

pub fn draw(edit pass: RenderPass, held: Nozzle, lighting: Light) {
  draw_ring(edit pass, held.aim, F32(held.jet.spread))
  rods = gpu.Buffer.of(rods_of(held, pass.camera))
  pass.draw_quads(
    rods,
    :alpha,
    rod => Quad.stroke(rod.from, rod.to, max(rod.from_radius, rod.to_radius) + 0.5),
    (pixel, rod) => rod.color_at(pixel.position_2d(), lighting),
  )
}

fn draw_ring(edit pass: RenderPass, aim: Vec2, radius: F32) {
  pass.draw_quads(
    gpu.Buffer.of([aim]),
    :alpha,
    center => Quad.square(center, radius + 1),
    (pixel, center) => white.with_alpha(
      0.5 * smoothstep(0.5, 0.1, abs((pixel.position_2d() - center).length() - radius))
    ),
  )
}

fn rods_of(held: Nozzle, camera: Camera2d) -> List<Rod> {
  // The barrel looks shorter the more squarely it faces the rock.
  mouth = held.mouth().xy()
  barrel = held.heading * -(12 + 22 * F32(held.jet.tilt).to_radians().cos())
  hose(mouth + barrel, -held.heading, camera) + [
    part(mouth, barrel, vec2(0, 0.2), vec2(1.1, 1.3), steel),
    part(mouth, barrel, vec2(0.16, 0.52), vec2(1.5, 2.9), brass),
    part(mouth, barrel, vec2(0.52, 1), vec2(3, 2.6), leather),
    part(mouth, barrel, vec2(0.5, 0.56), vec2(3.4, 3.4), brass),
    part(mouth, barrel, vec2(0.95, 1.04), vec2(3, 3), brass),
  ]
}

// `span` is where a part starts and ends along the barrel, and `radii` is how thick it is there.
fn part(mouth: Vec2, barrel: Vec2, span: Vec2, radii: Vec2, color: Rgb) -> Rod {
  Rod {
    from: mouth + barrel * span.x,
    to: mouth + barrel * span.y,
    from_radius: radii.x,
    to_radius: radii.y,
    color,
  }
}

// The hose leaves in line with the barrel, and sags out of the bottom of the picture.
fn hose(start: Vec2, backward: Vec2, camera: Camera2d) -> List<Rod> {
  end = vec2(mix(start.x, 300, 0.5) + backward.x * 70, camera.top_left.y + camera.size.y + 20)
  guides = [start, start + backward * 45, end - vec2(0, 70), end]
  List.filled_by(hose_pieces, k => Rod {
    from: bezier(guides, F32(k) / hose_pieces),
    to: bezier(guides, (F32(k) + 1.2) / hose_pieces),
    from_radius: 1.9,
    to_radius: 1.9,
    color: hose_rubber,
  })
}

fn bezier(guides: [Vec2; 4], t: F32) -> Vec2 {
  middle = guides[1].mix(guides[2], t)
  guides[0].mix(guides[1], t).mix(middle, t).mix(middle.mix(guides[2].mix(guides[3], t), t), t)
}

fn Rod.color_at(self, at: Vec2, lighting: Light) -> Rgba {
  (length, forward) = ((@to - @from).length(), (@to - @from).normalize_or_zero())
  (along, across) = ((at - @from).dot(forward), (at - @from).dot(forward.perpendicular()))
  radius = mix(@from_radius, @to_radius, saturate(along / max(length, 0.01)))
  outside = max(abs(across) - radius, max(-along, along - length))

  sideways = across / radius
  normal = Vec3.of(forward.perpendicular() * sideways, -sqrt(saturate(1 - sideways * sideways)))
  glint = saturate(normal.dot((lighting.toward - vec3(0, 0, 1)).normalize_or_zero())).powi(14)
  lit = @color * lighting.on(normal) * (0.3 - normal.z * 0.6)
    + lighting.sun * (@color + 0.06) * glint
  light.expose(lit).with_alpha(smoothstep(0.2, -0.2, outside))
}
