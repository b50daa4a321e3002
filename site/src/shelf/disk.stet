// The browser's files, by the id of the work that each holds. It's a port so that a test can have
// the browser refuse.

pub const folder = "works/"

// A tab that's frozen in the middle of a save can hold up reads. A write has no limit, since one
// that was given up on could still happen.
pub port Disk {
  list() within 8s -> listed(List<Text>) | refused

  // Gives no more than the file's first `most` bytes.
  read(id: Str, most: Int) within 8s -> read(List<u8>) | missing | refused

  write(id: Str, contents: [u8]) keeps within forever -> done | refused
  remove(id: Str) keeps within forever -> done | refused
}

pub data BrowserDisk {}

pub BrowserDisk is Disk {
  fn list(self) -> Disk.list {
    files = await Storage.files(folder) else return :refused
    :listed(files.map(((key, _)) => Text(key[folder.size..])))
  }

  fn read(self, id: Str, most: Int) -> Disk.read {
    match await Storage.get_file("{folder}{id}") {
      :found(file) => :read(await Files.read_bytes(Files.slice(file, 0, most)) else return :refused)
      :missing => :missing
      :failed(_) => :refused
    }
  }

  fn write(self, id: Str, contents: [u8]) -> Disk.write {
    file = Files.from_bytes("{id}.carving", "application/octet-stream", contents)
    if await Storage.set_file("{folder}{id}", file) { :done } else { :refused }
  }

  fn remove(self, id: Str) -> Disk.remove {
    if await Storage.set_file("{folder}{id}", none) { :done } else { :refused }
  }
}
