// What the shelf says and does while the browser's storage fails.
import test_tabs { BrowserTab, css, open_blank_tab, wait }
import ../looking { click, ledger, open_page }
import ./disk { Disk, FakeDisk, Trouble, name_in }
import ./keeper { carve }
import ./shelf { choose, in_hand, listed, names_on_shelf, open_shelf, says_not_saved }

with test_tabs, Disk = FakeDisk {}

// A page with no GPU is much quicker, and can still keep a cliff or lay a shield.
fn open_still_page() -> BrowserTab {
  tab = open_blank_tab()
  tab.set_frame_rate(10)
  tab.visit("/")
  wait(500ms)
  tab
}

fn keep_a_new_cliff(tab: BrowserTab) {
  for target in ["New cliff", "Ask the mason", "Keep this cliff"] { choose(tab, target) }
}

test "a work that's kept while the browser refuses everything is saved once that's over" {
  set_time_limit(5m)
  tab = open_still_page()
  Disk.trouble = :refusing
  keep_a_new_cliff(tab)
  expect says_not_saved(tab) and Disk.files.is_empty()
  Disk.trouble = :over
  wait(4s)
  expect not says_not_saved(tab) and Disk.files.values().map(file => name_in(file)) == ["Cliff 1"]
}
