// A slice through the rock along the line of the jet, which shows the undercuts that the face
// hides. Across the picture is the way that the jet blows, and down it is into the rock.
import browser
import gpu
import graphics { Frame, RenderPass }
import shading { Camera2d, Quad, Rgb, Vec2, Vec3, abs, rgb, smoothstep, vec2, vec3 }
import ../rules/cliff
import ../rules/contact
import ../rules/nozzle { Nozzle }
import ../rules/quarry { Grain, Quarry }
import ../rules/shield { Shield }
import ../rules/slab
import ../rules/strata { Strata }
import ./light
import ./rubber
import ./sand
import ./sandstone

const air = rgb(0.014, 0.01, 0.012)
const camera = Camera2d { top_left: vec2(-30, -20), size: vec2(72, 54) }

// Only the grains that are this close to the slice are drawn.
const half_thickness: F32 = 0.7

pub fn draw(
  canvas: HTMLCanvasElement,
  quarry: Quarry,
  held: Nozzle,
  cores: gpu.Buffer<u32>,
  grains: gpu.Buffer<Grain>,
) {
  beds = quarry.cliff.beds
  Frame(canvas).render_to_screen(air, (edit pass) => {
    pass.camera = camera
    pass.fill(pixel => color_at(place_of(pixel.position_2d(), held), cores.items(), beds))
    draw_shields(edit pass, quarry.shields, held)
    pass.draw_quads(
      grains,
      :alpha,
      grain => streak(grain, held),
      (_, grain) => sand.stone_of(grain).with_alpha(if grain.is_rock { 1 } else { 0.5 }),
    )
  })
}

// The place in the world that a point of the slice shows.
fn place_of(point: Vec2, held: Nozzle) -> Vec3 {
  Vec3.of(held.aim + held.heading * point.x, point.y)
}

fn color_at(at: Vec3, cores: [u32], beds: Strata) -> Rgb {
  stone = sandstone.color_within(beds, at) * (if at.z < slab.bedrock { 1.4 } else { 0.5 })
  air.mix(light.expose(stone), smoothstep(0.3, 0.7, solidity(at, cores)))
}

// How much of a small box around a place is rock.
fn solidity(at: Vec3, cores: [u32]) -> F32 {
  var sum: F32 = 0
  for corner in 0..8 {
    probe = at + (vec3(F32(corner & 1), F32((corner >> 1) & 1), F32(corner >> 2)) - 0.5) * 0.6
    cell = contact.cell_under(probe) else continue
    if probe.z >= 0 and cliff.has_layer(cores[cell], probe.z.to_int_clamped(0, slab.bedrock)) {
      sum += 0.125
    }
  }

  sum
}

fn draw_shields(edit pass: RenderPass, shields: [Shield], held: Nozzle) {
  pass.draw_quads(
    gpu.Buffer.of(shields),
    :alpha,
    _ => Quad.rectangle(vec2(0, -1), vec2(camera.size.x * 2, 2), 0),
    (pixel, piece) => {
      outside = piece.distance_to(place_of(pixel.position_2d(), held).xy())
      (rubber.teal * 3).with_alpha(smoothstep(0.2, -0.2, outside))
    },
  )
}

fn streak(grain: Grain, held: Nozzle) -> Quad {
  (offset, velocity) = (grain.flight.at.xy() - held.aim, grain.flight.velocity)
  if abs(offset.cross(held.heading)) > half_thickness { return Quad.square(Vec2.zero(), 0) }
  head = vec2(offset.dot(held.heading), grain.flight.at.z)
  Quad.stroke(head - vec2(velocity.xy().dot(held.heading), velocity.z) * 0.008 - 0.01, head, 0.2)
}
