// A browser whose storage a test can make fail.
import ./work { Work }

// A browser that withholds still lists its files and takes new ones, but gives none of their bytes.
pub type Trouble = over | full | withholding | refusing

pub shared type FakeDisk {
  pub files: Map<Text, List<u8>> = Map(),
  pub trouble: Trouble = :over,
  pub is_stuck: Bool = false,
}

pub FakeDisk is Disk {
  fn list(self, most: Int) -> Disk.list {
    if @is_stuck { return :timed_out }
    if @trouble == :refusing { return :refused }
    :listed(@files.map((id, file) => (id, start_of_fake(file, most, @trouble))))
  }

  fn read(self, id: Str, most: Int) -> Disk.read {
    if @trouble == :refusing { return :refused }
    file = @files.get(id) else return :missing
    :read(start_of_fake(file, most, @trouble) else return :refused)
  }

  fn write(edit self, id: Str, contents: [u8]) -> Disk.write {
    if @trouble is :full | :refusing { return :refused }
    @files[id] = contents
    :done
  }

  fn remove(edit self, id: Str) -> Disk.remove {
    if @trouble == :refusing { return :refused }
    _ = @files.swap_remove(id)
    :done
  }
}

fn start_of_fake(file: [u8], most: Int, trouble: Trouble) -> List<u8>? {
  if trouble == :withholding { return none }
  file[..min(most, file.size)]
}

pub fn name_in(file: [u8]) -> Text { Work.read(file)?.label.name else "A damaged work" }
