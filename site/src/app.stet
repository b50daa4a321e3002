// The page.
import browser
import shading { Vec2, vec2 }
import widgets/shortcuts
import ./bench { Bench }
import ./caption { Caption, Ledger }
import ./help
import ./picture/stage
import ./session { give }

// The place on the slab that the pointer is over.
fn place_of(event: PointerEvent) -> Vec2 {
  size = vec2(F32(max(event.width, 1.0)), F32(max(event.height, 1.0)))
  camera = stage.camera(size.x / size.y)
  camera.top_left + vec2(F32(event.x), F32(event.y)) / size * camera.size
}

// Only one pointer works at a time, or a second finger would jerk the jet across the carving.
var pressed_by: Int? = none

fn press(event: PointerEvent) {
  if event.button != 0 or is_stray(event) { return }
  @pressed_by = event.id
  give(:press(place_of(event)))
}

fn follow(event: PointerEvent) {
  if not is_stray(event) { give(:point(place_of(event))) }
}

fn release(event: PointerEvent) {
  if is_stray(event) { return }
  @pressed_by = none
  give(:release)
}

fn is_stray(event: PointerEvent) -> Bool { @pressed_by is some(id) and id != event.id }

view Page() {
  var listener = shortcuts.Listener()

  <main
    class="dark"
    on.keydown={if @listener.press(event, help.commands) is some(order) { give(order) }}
  >
    <Stage/>
    <Bench/>
  </main>
}

view Stage() {
  <div class="stage">
    <canvas
      id="cliff"
      role="img"
      aria-label="A cliff of striped rose sandstone"
      data-tool={session.status.tool.name}
      on.mount={session.draw_on(element)}
      on.pointerdown={press(event)}
      on.pointermove={follow(event)}
      on.pointerup={release(event)}
      on.pointercancel={release(event)}
    ></canvas>
    <Caption/>
    <figure class="section" class.put-away={session.status.tool != :nozzle}>
      <canvas
        id="section"
        role="img"
        aria-label="A slice through the rock"
        on.mount={session.draw_section_on(element)}
      ></canvas>
      <figcaption>"A slice along the jet"</figcaption>
    </figure>
    <Ledger/>
    if session.has_gpu == false { <p role="alert">"This page needs WebGPU."</p> }
  </div>
}
