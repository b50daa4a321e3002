// The page.
import browser
import widgets/dialog
import widgets/shortcuts
import widgets/toasts
import ./bench { Bench }
import ./caption { Caption, Ledger }
import ./hand
import ./help
import ./session { give }
import ./shelf/disk { BrowserDisk, Disk }
import ./shelf/shelf { Shelf }

with Disk = BrowserDisk {}

view Page() {
  var listener = shortcuts.Listener()

  <main
    class="dark"
    on.keydown={if @listener.press(event, help.commands) is some(order) { give(order) }}
    on.contextmenu={hand.ask_for_menu(event)}
  >
    <Stage/>
    <Bench/>
    <Shelf/>
    <dialog.ConfirmDialog/>
    <toasts.ToastList/>
  </main>
}

view Stage() {
  <div class="stage">
    <canvas
      id="cliff"
      role="application"
      tabindex="0"
      aria-label="A cliff of striped rose sandstone"
      data-tool={session.status.tool.name}
      on.mount={session.draw_on(element)}
      on.pointerdown={hand.press(event)}
      on.pointermove={hand.follow(event)}
      on.pointerup={hand.release(event)}
      on.pointercancel={hand.release(event)}
      on.keydown={hand.press_key(event)}
      on.keyup={hand.release_key(event)}
      on.blur={hand.lose_focus()}
    ></canvas>
    <Caption/>
    <figure class="section" class.put-away={session.status.tool != :nozzle}>
      <canvas
        id="section"
        role="img"
        aria-label="A slice through the rock"
        on.mount={session.draw_section_on(element)}
      ></canvas>
      <figcaption>"A slice along the jet"</figcaption>
    </figure>
    <Ledger/>
    if session.has_gpu == false { <p role="alert">"This page needs WebGPU."</p> }
  </div>
}
