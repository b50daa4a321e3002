// Works the shelf, and reads what it lists and what the browser has stored.
import test_tabs { BrowserTab, css }
import ../rules/slab
import ../shelf/work { Work }
import ./working { click_and_settle, settle }

pub fn keep_a_new_cliff(tab: BrowserTab) {
  for target in ["New cliff", "Ask the mason", "Keep this cliff"] { click_and_settle(tab, target) }
}

pub fn open_shelf(tab: BrowserTab) { click_and_settle(tab, "Shelf") }

// These need the shelf to be open.

pub fn listed(tab: BrowserTab) -> List<Text> { tab.texts(css(".shelf h3")) }

pub fn in_hand(tab: BrowserTab) -> List<Text> { tab.texts(css(".shelf [aria-current=true] h3")) }

pub fn rename(tab: BrowserTab, name: Str, typed: Str) {
  click_and_settle(tab, "Rename {name}")
  tab.type("Name", typed)
  click_and_settle(tab, "Rename")
}

pub fn download(tab: BrowserTab, name: Str) -> List<u8> {
  click_and_settle(tab, "Download {name}")
  expect tab.downloads().last()?.name == "{name}.carving"
  tab.downloads().last()?.body else []
}

pub fn open_a_file(tab: BrowserTab, name: Str, contents: [u8]) {
  tab.add_file(name, "application/octet-stream", contents)
  tab.type(css("input[type=file]"), name)
  settle()
}

// These open the shelf, and close it again.

pub fn names_on_shelf(tab: BrowserTab) -> List<Text> {
  open_shelf(tab)
  names = listed(tab)
  click_and_settle(tab, "Close")
  names
}

// Whether each work has a hole at (100, 150), and whether it has one at (280, 150).
pub fn holes_on_shelf(tab: BrowserTab) -> List<(Bool, Bool)> {
  open_shelf(tab)
  holes = listed(tab).map(name => {
    site = work_in(download(tab, name)).site() else panic("it was refused")
    is_dug = [100, 280].map(x => site.quarry.cliff.cores[150 * slab.width + x].trailing_zeros() > 0)
    (is_dug[0], is_dug[1])
  })

  click_and_settle(tab, "Close")
  holes
}

// These go past the shelf, to the files themselves.

pub fn work_in(file: [u8]) -> Work { Work.read(file) else panic("the file can't be read") }

pub fn last_key(tab: BrowserTab) -> Text {
  "works/{tab.stored(:local, "work in hand") else panic("no work has been saved")}"
}

pub fn last_saved(tab: BrowserTab) -> Work { work_in(tab.stored_file(last_key(tab))?.body else []) }
