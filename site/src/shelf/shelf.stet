// The shelf, as a person sees and uses it.
import browser
import uploads
import widgets/dialog
import widgets/relative_time { RelativeTime }
import widgets/toasts
import ../picture/thumbnail { Thumbnail }
import ./catalog
import ./chores
import ./keeper
import ./listing { Entry }
import ./lookout
import ./names { Name }
import ./opener
import ./store { Mishap }
import ./ties
import ./work { Work }

type Errand =
  | open(Entry)
  | open_file(File)
  | rename(Entry, Name)
  | duplicate(Entry)
  | download(Entry)
  | delete(Entry)
  | close

var is_open = false

// Closing waits its turn too, so nobody can carve or undo while a work is being opened or deleted.
action run(errand: Errand) {
  queue if running

  if not @is_open { return }
  if errand is not :close { await keeper.catch_up() }
  match errand {
    :open(entry) => await open(entry)
    :open_file(file) => await open_file(file)
    :rename(entry, name) => await chores.rename(entry.id, name) catch _ {
      complain("The new name couldn't be saved.")
    }
    :duplicate(entry) => if await work_of(entry, "duplicated") is some(work) {
      await chores.duplicate(work) catch _ { complain("The duplicate couldn't be saved.") }
    }
    :download(entry) => if await work_of(entry, "downloaded") is some(work) {
      Files.download(store.file_of(work))
    }
    :delete(entry) => await delete(entry)
    :close => @is_open = false
  }
}

fn complain(message: Str) { toasts.show(message, kind: :error) }

// `done` is what should have become of the work or the file, such as "opened".
fn explain(mishap: Mishap, name: Str, done: Str) {
  complain(match mishap {
    :damaged => "“{name}” can't be read."
    :missing => "“{name}” is no longer on the shelf."
    :refused => "“{name}” couldn't be {done}. The browser wouldn't hand it over, so try again soon."
  })
}

fn may_open_another() -> Bool {
  not keeper.is_failing
    or await dialog.confirm(
      "Open it with work not saved?",
      detail: "This tab will keep trying to save that work, but it's lost if the page closes first. To be safe, download it.",
      accept: "Open anyway",
    )
}

fn open(entry: Entry) {
  if not await may_open_another() { return }
  await opener.open(entry.id) catch mishap { return explain(mishap, entry.name(), "opened") }
  @is_open = false
}

fn open_file(file: File) {
  (name, site) = await opener.read_file(file) catch mishap {
    if mishap is not :damaged { return explain(mishap, Files.name(file), "opened") }
    return complain(
      "“{Files.name(file)}” wasn't opened. It's damaged, or isn't a carving that could be made here."
    )
  }

  if not await may_open_another() { return }
  await opener.adopt(name, site)
  @is_open = false
}

fn work_of(entry: Entry, done: Str) -> Work? {
  (work, _) = await catalog.fetch(entry.id) catch mishap {
    explain(mishap, entry.name(), done)
    return none
  }

  work
}

fn delete(entry: Entry) {
  detail = "It can't be brought back."
  if await dialog.confirm(
    "Delete “{entry.name()}”?",
    detail: detail,
    accept: "Delete",
    is_destructive: true,
  ) {
    await chores.delete(entry.id) catch _ { complain("The browser wouldn't delete it.") }
  }
}

pub view ShelfButton() {
  <button class="ghost shelf-button" on.click={@is_open = true}>"Shelf"</button>
}

pub view Shelf() {
  if @is_open { <OpenShelf/> }
}

view OpenShelf() {
  live watch = lookout.keep_looking()
  live look = @watch.look

  <dialog.Dialog class="shelf" aria-label="Your shelf" on.close={run(:close)}>
    <header class="row">
      <h2 tabindex="-1" autofocus>"Your shelf"</h2>
      <uploads.FileButton
        class="ghost"
        multiple={false}
        on.files={for file in value { run(:open_file(file)) }}
      >
        "Open a file"
      </uploads.FileButton>
      <button class="ghost" on.click={run(:close)}>"Close"</button>
    </header>
    <div tabindex="-1" aria-busy={@look == :unfinished}>
      if @look == :failed {
        <p class="alert warning" role="alert">
          "The shelf couldn't look through this browser's storage, so there may be more works than are shown. It will keep trying."
        </p>
      }
      if @look == :unfinished {
        <p class="muted">"Looking…"</p>
      } else if @look == :whole and catalog.entries.is_empty() {
        <p class="muted">
          "Nothing is here yet. Carve a cliff, lay a shield on it, or ask the mason to keep it."
        </p>
      } else {
        <ul>
          for entry in catalog.entries { <Row entry={entry}/> }
        </ul>
      }
    </div>
  </dialog.Dialog>
}

view Row(entry: Entry) {
  var is_renaming = false
  live is_in_hand = ties.id_in_hand == entry.id

  <li aria-current={@is_in_hand}>
    if entry.heading is :labeled(label) {
      <canvas
        key={label.changed}
        width={thumbnail.width}
        height={thumbnail.height}
        role="img"
        aria-label="A picture of {label.name}"
        on.mount={show(label.picture.value, element)}
      ></canvas>
    }
    <div class="about">
      <h3>{entry.name()}</h3>
      if entry.heading is :damaged(_) {
        <span class="badge danger">"Can't be read"</span>
      } else if entry.heading is :labeled(label) {
        <p class="carved">
          "{label.carved.with_commas()} {if label.carved == 1 { "bit" } else { "bits" }} carved"
        </p>
        <p class="muted">"Changed " <RelativeTime at={label.changed} is_past={true}/></p>
      } else {
        <p class="muted">"The browser hasn't handed it over yet."</p>
      }
      if @is_in_hand { <span class="badge primary">"In hand"</span> }
      if not entry.is_saved { <span class="badge danger">"Not saved"</span> }
    </div>
    <div class="row">
      if entry.heading is not :damaged(_) {
        <RowButton verb="Open" entry={entry} on.click={run(:open(entry))}/>
        <RowButton verb="Rename" entry={entry} on.click={@is_renaming = true}/>
        <RowButton verb="Duplicate" entry={entry} on.click={run(:duplicate(entry))}/>
        <RowButton verb="Download" entry={entry} on.click={run(:download(entry))}/>
      }
      <RowButton verb="Delete" entry={entry} on.click={run(:delete(entry))}/>
    </div>
    if @is_renaming {
      <Renaming entry={entry} on.close={@is_renaming = false}/>
    }
  </li>
}

view RowButton(verb: Str, entry: Entry, ...button) {
  <button class="small ghost" aria-label="{verb} {entry.name()}" ...>{verb}</button>
}

view Renaming(entry: Entry, on.close) {
  var typed = entry.name()
  var is_refused = false

  fn submit() {
    name = names.name_from(@typed) else {
      @is_refused = true
      return
    }

    run(:rename(entry, name))
    on.close()
  }

  <dialog.Dialog aria-label="Rename a work" on.close={on.close()}>
    <form on.submit={submit()}>
      <label>"Name" <input autofocus aria-invalid={@is_refused} value={edit @typed}/></label>
      if @is_refused {
        <p class="danger" role="alert">"A name needs 1 to 40 characters."</p>
      }
      <footer>
        <button class="primary">"Rename"</button>
        <button type="button" on.click={on.close()}>"Cancel"</button>
      </footer>
    </form>
  </dialog.Dialog>
}

fn show(picture: Thumbnail, canvas: HTMLCanvasElement) {
  pen = canvas.get_context("2d") else return
  pixels =
    List.filled_by(picture.size / 3 * 4, k => if k % 4 == 3 { u8(255) } else { picture[k - k / 4] })
  pen.put_image_data(ImageData(Uint8ClampedArray(pixels), thumbnail.width, thumbnail.height), 0, 0)
}
