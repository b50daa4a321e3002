// The works that the browser holds. Each is one file, which is replaced whole or not at all.
import browser
import page
import ./disk { Disk }
import ./names { Name }
import ./work { Body, Label, Work, label_reach, largest_file }

const in_hand_key = "work in hand"

// A tab that's asleep may hold the lock, and it's better to say "Not saved" than to wait unseen.
const lock_patience_ms = 8000

// Why a work couldn't be read or written. A browser refuses when it's full, or won't let the page
// use its storage, and the work may then well be sound.
pub type Mishap = damaged | missing | refused

// What can be shown of a work that's there. A damaged one keeps its label if that much is whole.
pub type Heading = labeled(Label) | damaged(Label?) | refused

pub fn Heading.label(self) -> Label? {
  match self {
    :labeled(label) => label
    :damaged(label) => label
    :refused => none
  }
}

// Runs `change` while no tab is running another, so nothing comes between its reads and its writes.
pub fn exclusively(change: fn() fails Mishap) {
  options = LockOptions(signal: AbortSignal.timeout(lock_patience_ms))
  _ = await navigator.locks.request(disk.folder, options, _ => {
    await change() catch _ {
      fail BrowserError { name: "AbortError", message: "It was refused." }
    }
  }) catch _ {
    fail Mishap.refused
  }
}

// Each work's heading, by its id. One that the browser withholds doesn't hide the others.
pub fn headings() -> List<(Text, Heading)> {
  :listed(starts) = await Disk.list(label_reach) else fail Mishap.refused
  starts.map(((id, start)) => (id, heading_in(start)))
}

fn heading_in(start: List<u8>?) -> Heading {
  claim (result is :refused) == (start is none)

  handed_over = start else return :refused
  :labeled(Work.read(handed_over)?.label else return :damaged(none))
}

pub fn read(id: Str) -> Work {
  // Only bytes that the browser has handed over can show that a work is damaged.
  claim if fails Mishap.damaged { Disk.read returned :read(_) }
  claim if fails Mishap.missing { Disk.read returned :missing }

  match await Disk.read(id, largest_file + 1) {
    :read(file) if file.size > largest_file => fail Mishap.damaged
    :read(file) => Work.read(file) else fail Mishap.damaged
    :missing => fail Mishap.missing
    else => fail Mishap.refused
  }
}

pub fn work_in(file: File) -> Work {
  if Files.size(file) > largest_file { fail Mishap.damaged }
  Work.read(await Files.read_bytes(file) else fail Mishap.refused) else fail Mishap.damaged
}

// Saves a work, and gives its label. But it gives none, and saves nothing, unless the carving
// that's stored is `base`. A work that's new has no base, and needs an id that's unused.
pub fn save(id: Str, base: Body?, take work: Work) -> Label? {
  claim before write(target, _) {
    (last read(source) returned stored and source == target and stored.body == base)
      or (read.calls.size == 1 and read(target) failed Mishap.missing and base is none)
  }

  stored: Work? = await read(id) catch mishap {
    match mishap {
      :missing => none
      :damaged => return none
      :refused => fail mishap
    }
  }

  if stored?.body != base { return none }

  // Another tab may have renamed it.
  if stored is some(earlier) { work.label.name = earlier.label.name }
  await write(id, work)
  work.label
}

// Gives the new label.
pub fn rename(id: Str, name: Name) -> Label {
  claim before write(target, renamed) {
    last read(source) returned stored and source == target and stored.body == renamed.body
  }

  stored = await read(id)
  label = Label { ..stored.label, name }
  await write(id, Work { label, body: stored.body })
  label
}

fn write(id: Str, work: Work) {
  if await Disk.write(id, work.file()) is not :done { fail Mishap.refused }
}

pub fn file_of(work: Work) -> File {
  Files.from_bytes("{work.label.name}.carving", "application/octet-stream", work.file())
}

// A tab that's reloaded goes back to its own work, and a new one to the last that any tab had.
pub fn last_in_hand() -> Text? {
  Storage.get(:session, in_hand_key) else Storage.get(:local, in_hand_key)
}

pub fn note_in_hand(id: Str) {
  for area in [page.StorageArea.session, :local] { _ = Storage.set(area, in_hand_key, id) }
}

pub fn remove(id: Str) {
  if await Disk.remove(id) is not :done { fail Mishap.refused }
}
