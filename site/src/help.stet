// The keyboard's shortcuts, and a short lesson in carving.
import widgets/dialog
import widgets/shortcuts { Command }
import ./workshop/workshop { Order }

pub const commands: List<Command<Order>> = [
  Command { id: :pick(:nozzle), label: "Take the nozzle", keys: "1" },
  Command { id: :pick(:shields), label: "Arrange the shields", keys: "2" },
  Command { id: :pick(:light), label: "Show it in raking light", keys: "3" },
  Command { id: :arrange(:remove), label: "Peel off the top shield", keys: "backspace" },
  Command { id: :undo, label: "Undo", keys: "mod+z" },
  Command { id: :redo, label: "Redo", keys: "mod+shift+z" },
]

pub view Help() {
  var is_open = false

  <button class="ghost" on.click={@is_open = true}>"Help"</button>
  if @is_open {
    <dialog.Dialog aria-label="How to carve" on.close={@is_open = false}>
      <div class="stack">
        // Or else the focus would start on Close, and a phone would scroll down to it.
        <h2 tabindex="-1" autofocus>"How to carve"</h2>
        <p>
          <b>"To carve a doorway, "</b>
          "add an arch, invert it, and blow through the hole until it's dark inside."
        </p>
        <p>
          <b>"To leave a column standing, "</b>
          "cover it with rubber, and sink the rock on either side."
        </p>
        <p>
          <b>"To undercut a ledge, "</b>
          "lower the angle and work on the red band below a pale one. The slice shows what's hidden."
        </p>
        <p>
          <b>"To tidy up for a picture, "</b>
          "choose Raking light and press Sweep, which banks the fallen sand beyond the cliff's ends."
        </p>
        <p>
          <b>"To come back another day, "</b>
          "just leave. Any cliff that you carve, shield or keep is saved on your shelf."
        </p>
        <p>
          <b>"To work without a mouse, "</b>
          "tab to the cliff, move with the arrows, and hold Space to press. Shift takes finer steps."
        </p>
        <shortcuts.Sheet commands={commands}/>
        <button on.click={@is_open = false}>"Close"</button>
      </div>
    </dialog.Dialog>
  }
}
