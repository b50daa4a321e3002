// The works that the browser holds. Each is one file, which is replaced whole or not at all.
import browser
import page
import ./disk { Disk }
import ./names { Name }
import ./work { Body, Label, Work, label_reach, largest_file }

const in_hand_key = "work in hand"

// A tab that's asleep may hold the lock, and it's better to say "Not saved" than to wait unseen.
const lock_patience_ms = 8000

// The browser is full, or won't let the page use its storage.
pub data Refused {}

pub type Found = missing | damaged | found(Work)

// What the start of a work's file shows. One that's withheld is there, and may well be sound.
pub type Heading = label(Label) | damaged | withheld

// Runs `change` while no tab is running another, so nothing comes between its reads and its writes.
pub fn exclusively(change: fn() fails Refused) {
  options = LockOptions(signal: AbortSignal.timeout(lock_patience_ms))
  _ = await navigator.locks.request(disk.folder, options, _ => {
    await change() catch _ {
      fail BrowserError { name: "AbortError", message: "It was refused." }
    }
  }) catch _ {
    fail Refused {}
  }
}

// Each work's heading, by its id. One that the browser withholds doesn't hide the others.
pub fn headings() -> List<(Text, Heading)> {
  :listed(starts) = await Disk.list(label_reach) else fail Refused {}
  starts.map(((id, start)) => (id, heading_in(start)))
}

fn heading_in(start: List<u8>?) -> Heading {
  claim (result is :withheld) == (start is none)

  handed_over = start else return :withheld
  :label(Work.read(handed_over)?.label else return :damaged)
}

pub fn read(id: Str) -> Found {
  // Only bytes that the browser has handed over can show that a work is damaged.
  claim if succeeds and result is :damaged { Disk.read returned :read(_) }
  claim if succeeds and result is :missing { Disk.read returned :missing }

  match await Disk.read(id, largest_file + 1) {
    :read(file) if file.size > largest_file => :damaged
    :read(file) => :found(Work.read(file) else return :damaged)
    :missing => :missing
    else => fail Refused {}
  }
}

// Gives none if the file is damaged.
pub fn work_in(file: File) -> Work? {
  if Files.size(file) > largest_file { return none }
  Work.read(await Files.read_bytes(file) else fail Refused {})
}

// Saves a work, and gives its label. But it gives none, and saves nothing, unless the carving
// that's stored is `base`. A work that's new has no base, and needs an id that's unused.
pub fn save(id: Str, base: Body?, take work: Work) -> Label? {
  claim before write(target, _) {
    last read(source) returned there and source == target and match there {
      :missing => base is none
      :damaged => false
      :found(stored) => stored.body == base
    }
  }

  match await read(id) {
    :missing if base is none => {}
    // Another tab may have renamed it.
    :found(stored) if stored.body == base => work.label.name = stored.label.name
    else => return none
  }

  await write(id, work)
  work.label
}

// Gives the new label, or none if the work has gone or can't be read.
pub fn rename(id: Str, name: Name) -> Label? {
  claim before write(target, renamed) {
    last read(source) returned :found(stored) and source == target and stored.body == renamed.body
  }

  :found(stored) = await read(id) else return none
  label = Label { ..stored.label, name }
  await write(id, Work { label, body: stored.body })
  label
}

fn write(id: Str, work: Work) {
  if await Disk.write(id, work.file()) is not :done { fail Refused {} }
}

pub fn file_of(work: Work) -> File {
  Files.from_bytes("{work.label.name}.carving", "application/octet-stream", work.file())
}

// A tab that's reloaded goes back to its own work, and a new one to the last that any tab had.
pub fn last_in_hand() -> Text? {
  Storage.get(:session, in_hand_key) else Storage.get(:local, in_hand_key)
}

pub fn note_in_hand(id: Str) {
  for area in [page.StorageArea.session, :local] { _ = Storage.set(area, in_hand_key, id) }
}

pub fn remove(id: Str) {
  if await Disk.remove(id) is not :done { fail Refused {} }
}
