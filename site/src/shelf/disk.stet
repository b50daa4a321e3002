// The browser's files, by the id of the work that each holds. It's a port so that a test can have
// the browser refuse.
import runs

pub const folder = "works/"

// `most` is how many of a file's first bytes are wanted.
pub port Disk {
  // A file that the browser withholds is listed with no bytes.
  list(most: Int) within forever -> listed(List<(Text, List<u8>?)>) | refused

  // A tab that's frozen in the middle of a save can hold this up.
  read(id: Str, most: Int) within 8s -> read(List<u8>) | missing | refused

  // These have no limit, since one that was given up on could still happen.
  write(id: Str, contents: [u8]) keeps within forever -> done | refused
  remove(id: Str) keeps within forever -> done | refused
}

pub data BrowserDisk {}

pub BrowserDisk is Disk {
  fn list(self, most: Int) -> Disk.list {
    files = await Storage.files(folder) else return :refused
    var starts = List<(Text, List<u8>?)>()

    // A few at a time is nearly as quick as all at once, and lets frames in between.
    for batch in files.chunks(8) {
      starts += await runs.all_of(
        batch,
        ((key, file)) => (Text(key[folder.size..]), await start_of(file, most)),
      )
    }

    :listed(starts)
  }

  fn read(self, id: Str, most: Int) -> Disk.read {
    match await Storage.get_file("{folder}{id}") {
      :found(file) => :read(await start_of(file, most) else return :refused)
      :missing => :missing
      :failed(_) => :refused
    }
  }

  fn write(self, id: Str, contents: [u8]) -> Disk.write {
    file = Files.from_bytes("{id}.carving", "application/octet-stream", contents)
    if await Storage.set_file("{folder}{id}", file) { :done } else { :refused }
  }

  fn remove(self, id: Str) -> Disk.remove {
    if await Storage.set_file("{folder}{id}", none) { :done } else { :refused }
  }
}

fn start_of(file: File, most: Int) -> List<u8>? {
  await Files.read_bytes(Files.slice(file, 0, most))
}
