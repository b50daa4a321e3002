// Draws the whole picture, from far to near.
import browser
import gpu
import graphics { Frame, RenderPass }
import shading { Quad, Rgba, Vec2, black, smoothstep, white }
import ../rules/slab
import ../workshop/workshop { Workshop }
import ./desert
import ./dust
import ./ground { Dune }
import ./gun
import ./lanterns
import ./light { Light }
import ./relief { Relief }
import ./rubber
import ./sand
import ./sandstone
import ./section
import ./stage

// `marker` is where the keys are pointing, and `elapsed` is the time since the last frame, in
// seconds.
pub fn draw(
  shop: Workshop,
  marker: Vec2?,
  canvas: HTMLCanvasElement,
  inset: HTMLCanvasElement,
  elapsed: F32,
) {
  (cores, grains) = (gpu.Buffer.of(shop.quarry.cliff.cores), gpu.Buffer.of(shop.quarry.grains))
  if shop.tool == :nozzle {
    section.draw(inset, shop.quarry, shop.nozzle(), cores, grains)
  }

  var frame = Frame(canvas)
  camera = stage.camera(F32(frame.width) / F32(frame.height))
  lighting = Light(shop.sun.bearing, shop.sun.dusk())
  relief = Relief(edit frame, cores, lighting, F32(frame.width) / camera.size.x)
  haze = dust.raise(edit frame, camera, grains, shop.seconds(), elapsed)
  frame.render_to_screen(black, (edit pass) => {
    pass.camera = camera
    draw_land(edit pass, shop, relief, lighting)
    sand.draw_grains(edit pass, grains, :inside, relief, lighting)
    rubber.draw(edit pass, shop.quarry.shields, lighting)
    draw_ground(edit pass, Dune(shop.quarry.drift), lighting)
    dust.draw(edit pass, haze, lighting)
    sand.draw_grains(edit pass, grains, :in_front, relief, lighting)
    lanterns.draw(edit pass, lighting.dusk, shop.seconds())
    draw_tool(edit pass, shop, lighting)
    if marker is some(at) { draw_marker(edit pass, at) }
  })
}

fn draw_land(edit pass: RenderPass, shop: Workshop, relief: Relief, lighting: Light) {
  (beds, time) = (shop.quarry.cliff.beds, shop.seconds())
  pass.fill(pixel => {
    at = pixel.position_2d()
    rock = smoothstep(1.2, 1.8, slab.distance_inside(beds, at))
    var color = black
    if rock < 1 { color = desert.backdrop_at(at, lighting, time) }
    if rock > 0 {
      color = color.mix(sandstone.face_at(at, beds, relief, lighting, time), rock)
    }

    light.expose(color)
  })
}

fn draw_ground(edit pass: RenderPass, dune: Dune, lighting: Light) {
  pass.fill_with_alpha(:alpha, pixel => exposed(ground.floor_at(pixel.position_2d(), lighting)))
  pass.fill_with_alpha(:alpha, pixel => exposed(dune.color_at(pixel.position_2d(), lighting)))
}

fn exposed(layer: Rgba) -> Rgba { light.expose(layer.rgb()).with_alpha(layer.a) }

fn draw_tool(edit pass: RenderPass, shop: Workshop, lighting: Light) {
  match shop.tool {
    :nozzle => gun.draw(edit pass, shop.nozzle(), lighting)
    :shields => if shop.quarry.shields.last() is some(top) { rubber.draw_handles(edit pass, top) }
    :light => {}
  }
}

// A white dot with a dark rim, which shows on rock, rubber and sky alike.
fn draw_marker(edit pass: RenderPass, at: Vec2) {
  pass.draw_quads(
    gpu.Buffer.of([at]),
    :alpha,
    center => Quad.square(center, 3),
    (pixel, center) => {
      distance = (pixel.position_2d() - center).length()
      white.mix(black, smoothstep(1.2, 1.6, distance)).with_alpha(smoothstep(2.4, 2, distance))
    },
  )
}
