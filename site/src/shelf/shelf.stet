// The shelf, as a person sees and uses it.
import browser
import storage
import widgets/dialog
import widgets/relative_time { RelativeTime }
import widgets/toasts
import ../picture/thumbnail { Thumbnail }
import ./keeper
import ./listing { Entry }
import ./store

type Errand = open(Entry) | delete(Entry) | close

var is_open = false

// Closing waits its turn too, so nobody can carve or undo while a work is being opened or deleted.
action run(errand: Errand) {
  queue if running

  if not @is_open { return }
  if errand is not :close { await keeper.catch_up() }
  match errand {
    :open(entry) => await open(entry)
    :delete(entry) => await delete(entry)
    :close => @is_open = false
  }
}

fn complain(message: Str) { toasts.show(message, kind: :error) }

fn open(entry: Entry) {
  if await keeper.open(entry.id) {
    @is_open = false
  } else {
    complain("“{entry.name()}” can't be read.")
  }
}

fn delete(entry: Entry) {
  detail = "It can't be brought back."
  if await dialog.confirm(
    "Delete “{entry.name()}”?",
    detail: detail,
    accept: "Delete",
    is_destructive: true,
  ) {
    await keeper.delete(entry.id) catch _ { complain("The browser wouldn't delete it.") }
  }
}

pub view ShelfButton() {
  <button class="ghost shelf-button" on.click={@is_open = true}>"Shelf"</button>
}

pub view Shelf() {
  if @is_open { <OpenShelf/> }
}

view OpenShelf() {
  var is_listed = false
  var outside_changes = 0
  live other_tabs = storage.watch(store.folder, on.outside_change: @outside_changes += 1)

  // A label can be whole when the rest isn't, so each work is then read right through.
  task take_stock {
    restart on @outside_changes

    await keeper.catch_up()
    await keeper.look_again()
    @is_listed = true
    for id in keeper.entries.map(entry => entry.id) { _ = await keeper.fetch(id) }
  }

  <dialog.Dialog class="shelf" aria-label="Your shelf" on.close={run(:close)}>
    <header class="row">
      <h2 tabindex="-1" autofocus>"Your shelf"</h2>
      <button class="ghost" on.click={run(:close)}>"Close"</button>
    </header>
    <div tabindex="-1" aria-busy={not @is_listed}>
      if not @is_listed {
        <p class="muted">"Looking…"</p>
      } else if keeper.entries.is_empty() {
        <p class="muted">
          "Nothing is here yet. Carve a cliff, lay a shield on it, or ask the mason to keep it."
        </p>
      } else {
        <ul>
          for entry in keeper.entries { <Row entry={entry}/> }
        </ul>
      }
    </div>
  </dialog.Dialog>
}

view Row(entry: Entry) {
  live is_in_hand = keeper.id_in_hand == entry.id

  <li aria-current={@is_in_hand}>
    if entry.is_readable and entry.label is some(label) {
      <canvas
        key={label.changed}
        width={thumbnail.width}
        height={thumbnail.height}
        role="img"
        aria-label="A picture of {label.name}"
        on.mount={show(label.picture.value, element)}
      ></canvas>
    }
    <div class="about">
      <h3>{entry.name()}</h3>
      if entry.is_readable and entry.label is some(label) {
        <p class="carved">
          "{label.carved.with_commas()} {if label.carved == 1 { "bit" } else { "bits" }} carved"
        </p>
        <p class="muted">"Changed " <RelativeTime at={label.changed} is_past={true}/></p>
      } else {
        <span class="badge danger">"Can't be read"</span>
      }
      if @is_in_hand { <span class="badge primary">"In hand"</span> }
    </div>
    <div class="row">
      if entry.is_readable {
        <button class="small" aria-label="Open {entry.name()}" on.click={run(:open(entry))}>
          "Open"
        </button>
      }
      <button class="small ghost" aria-label="Delete {entry.name()}" on.click={run(:delete(entry))}>
        "Delete"
      </button>
    </div>
  </li>
}

fn show(picture: Thumbnail, canvas: HTMLCanvasElement) {
  pen = canvas.get_context("2d") else return
  pixels =
    List.filled_by(picture.size / 3 * 4, k => if k % 4 == 3 { u8(255) } else { picture[k - k / 4] })
  pen.put_image_data(ImageData(Uint8ClampedArray(pixels), thumbnail.width, thumbnail.height), 0, 0)
}
