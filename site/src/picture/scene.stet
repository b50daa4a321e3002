// Draws the whole picture, from far to near.
import browser
import gpu
import graphics { Frame, RenderPass, Texture }
import shading { Rgb, Rgba, black, smoothstep }
import ../rules/slab
import ../workshop { Workshop }
import ./desert
import ./ground { Dune }
import ./gun
import ./lanterns
import ./light { Light }
import ./relief { Relief }
import ./rubber
import ./sand
import ./sandstone
import ./stage

// `elapsed` is the time since the last frame, in seconds.
pub fn draw(shop: Workshop, canvas: HTMLCanvasElement, elapsed: F32) {
  var frame = Frame(canvas)
  camera = stage.camera(F32(frame.width) / F32(frame.height))
  zoom = F32(frame.width) / camera.size.x
  lighting = Light(shop.sun.bearing, shop.sun.dusk())
  carving = Relief(edit frame, gpu.Buffer.of(shop.quarry.cliff.cores), lighting, zoom)
  grains = gpu.Buffer.of(shop.quarry.grains)
  dust = sand.raise_dust(edit frame, camera, grains, shop.seconds(), elapsed)
  frame.render_to_screen(black, (edit pass) => {
    pass.camera = camera
    draw_land(edit pass, shop, carving, dust, lighting)
    sand.draw_grains(edit pass, grains, :inside, carving, lighting)
    rubber.draw(edit pass, shop.quarry.shields, lighting)
    sand.draw_grains(edit pass, grains, :in_front, carving, lighting)
    lanterns.draw(edit pass, lighting.dusk, shop.seconds())
    match shop.tool {
      :nozzle => gun.draw(edit pass, shop.nozzle(), lighting)
      :shields => if shop.quarry.shields.last() is some(top) { rubber.draw_handles(edit pass, top) }
      :light => {}
    }
  })
}

fn draw_land(
  edit pass: RenderPass,
  shop: Workshop,
  carving: Relief,
  dust: Texture,
  lighting: Light,
) {
  (beds, time, dune) = (shop.quarry.cliff.beds, shop.seconds(), Dune(shop.quarry.drift))
  pass.fill(pixel => {
    at = pixel.position_2d()
    rock = smoothstep(1.2, 1.8, slab.distance_inside(beds, at))
    var color = black
    if rock < 1 { color = desert.backdrop_at(at, lighting, time) }
    if rock > 0 {
      color = color.mix(sandstone.face_at(at, beds, carving, lighting, time), rock)
    }

    color = under(color, ground.floor_at(at, lighting))
    color = under(color, dune.color_at(at, lighting))
    light.expose(under(color, sand.haze_at(dust, pixel.uv, lighting)))
  })
}

fn under(color: Rgb, layer: Rgba) -> Rgb { color.mix(layer.rgb(), layer.a) }
