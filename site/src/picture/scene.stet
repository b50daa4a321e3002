// Draws the whole picture, from far to near.
import browser
import gpu
import graphics { Frame }
import shading { Rgb, Rgba, black, smoothstep }
import ../rules/slab
import ../workshop { Workshop }
import ./desert
import ./ground { Dune }
import ./light { Light }
import ./relief { Relief }
import ./sandstone
import ./stage

pub fn draw(shop: Workshop, canvas: HTMLCanvasElement) {
  var frame = Frame(canvas)
  camera = stage.camera(F32(frame.width) / F32(frame.height))
  zoom = F32(frame.width) / camera.size.x
  lighting = Light(-2.3, 0)
  carving = Relief(edit frame, gpu.Buffer.of(shop.quarry.cliff.cores), lighting, zoom)
  frame.render_to_screen(black, (edit pass) => {
    pass.camera = camera
    draw_land(edit pass, shop, carving, lighting)
  })
}

fn draw_land(edit pass: graphics.RenderPass, shop: Workshop, carving: Relief, lighting: Light) {
  (beds, time, dune) = (shop.quarry.cliff.beds, shop.seconds(), Dune(shop.quarry.drift))
  pass.fill(pixel => {
    at = pixel.position_2d()
    rock = smoothstep(1.2, 1.8, slab.distance_inside(beds, at))
    var color = black
    if rock < 1 { color = desert.backdrop_at(at, lighting, time) }
    if rock > 0 {
      color = color.mix(sandstone.face_at(at, beds, carving, lighting), rock)
    }

    color = under(color, ground.floor_at(at, lighting))
    light.expose(under(color, dune.color_at(at, lighting)))
  })
}

fn under(color: Rgb, layer: Rgba) -> Rgb { color.mix(layer.rgb(), layer.a) }
