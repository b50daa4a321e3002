// The page.
import browser
import shading { Vec2, vec2 }
import widgets/shortcuts
import ./bench { Bench }
import ./caption { Caption, Ledger }
import ./help
import ./picture/stage
import ./session { give }

// The place on the slab that the pointer is over.
fn place_of(event: PointerEvent) -> Vec2 {
  size = vec2(F32(max(event.width, 1.0)), F32(max(event.height, 1.0)))
  camera = stage.camera(size.x / size.y)
  camera.top_left + vec2(F32(event.x), F32(event.y)) / size * camera.size
}

view Page() {
  var listener = shortcuts.Listener()

  <main
    class="dark"
    on.keydown={if @listener.press(event, help.commands) is some(order) { give(order) }}
  >
    <Stage/>
    <Bench/>
  </main>
}

view Stage() {
  <div class="stage">
    <canvas
      id="cliff"
      role="img"
      aria-label="A cliff of striped rose sandstone"
      data-tool={session.status.tool.name}
      on.mount={session.draw_on(element)}
      on.pointerdown={if event.button == 0 { give(:press(place_of(event))) }}
      on.pointermove={give(:point(place_of(event)))}
      on.pointerup={give(:release)}
      on.pointercancel={give(:release)}
    ></canvas>
    <Caption/>
    <figure class="section" class.put-away={session.status.tool != :nozzle}>
      <canvas
        id="section"
        role="img"
        aria-label="A slice through the rock"
        on.mount={session.draw_section_on(element)}
      ></canvas>
      <figcaption>"A slice along the jet"</figcaption>
    </figure>
    <Ledger/>
    if session.has_gpu == false { <p role="alert">"This page needs WebGPU."</p> }
  </div>
}
