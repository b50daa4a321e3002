// What the shelf says and does while the browser's storage fails.
import test_tabs { BrowserTab, css, open_blank_tab, wait }
import ../looking { brightness, click, color_at, is_sunlit_stone, ledger, look, open_page }
import ./disk { Disk, FakeDisk, Trouble, name_in }
import ./keeper { carve }
import ./shelf { choose, in_hand, listed, names_on_shelf, open_shelf, says_not_saved }

with test_tabs, Disk = FakeDisk {}

// A page with no GPU is much quicker, and can still keep a cliff or lay a shield.
fn open_still_page() -> BrowserTab {
  tab = open_blank_tab()
  tab.set_frame_rate(10)
  tab.visit("/")
  wait(500ms)
  tab
}

fn keep_a_new_cliff(tab: BrowserTab) {
  for target in ["New cliff", "Ask the mason", "Keep this cliff"] { choose(tab, target) }
}

test "a work that's kept while the browser refuses everything is saved once that's over" {
  set_time_limit(5m)
  tab = open_still_page()
  Disk.trouble = :refusing
  keep_a_new_cliff(tab)
  expect says_not_saved(tab) and Disk.files.is_empty()
  Disk.trouble = :over
  wait(4s)
  expect not says_not_saved(tab) and Disk.files.values().map(file => name_in(file)) == ["Cliff 1"]
}

fn carve_two_works() -> BrowserTab {
  tab = open_page()
  carve(tab, 100, 150)
  click(tab, "New cliff")
  carve(tab, 280, 150)
  tab
}

fn id_of(name: Str) -> Text {
  Disk.files.keys().first_where(id => name_in(Disk.files[id]) == name) else panic("it isn't stored")
}

fn cut_in_half(name: Str) {
  id = id_of(name)
  file = copy Disk.files[id]
  Disk.files[id] = file[..file.size / 2]
}

fn called_damaged(tab: BrowserTab) -> List<Text> {
  tab.texts(css(".shelf li", showing: "Can't be read")).map(row => row.cut_text(" Can't").0)
}

// Dismisses the page's messages, and gives what they said.
fn messages(tab: BrowserTab) -> List<Text> {
  said = tab.texts(css(".toast"))
  for _ in said { choose(tab, "Dismiss") }
  said
}

test "works that the browser won't hand over keep their pictures and buttons, and open later" {
  set_time_limit(10m)
  tab = carve_two_works()
  expect names_on_shelf(tab) == ["Cliff 2", "Cliff 1"]
  Disk.trouble = :refusing
  open_shelf(tab)
  expect listed(tab) == ["Cliff 2", "Cliff 1"] and called_damaged(tab).is_empty()
  expect tab.count(css(".shelf canvas")) == 2 and tab.count(css(".shelf li button")) == 10
  choose(tab, "Open Cliff 1")
  expect messages(tab) is [said] and said.starts_with("“Cliff 1” couldn't be opened.")
  expect in_hand(tab) == ["Cliff 2"]

  Disk.trouble = :over
  choose(tab, "Open Cliff 1")
  look(tab)
  expect brightness(color_at(tab, 98, 148)) < 100 and is_sunlit_stone(color_at(tab, 278, 148))
}

test "a work that's cut short is called damaged and can be deleted, and the other still opens" {
  set_time_limit(10m)
  tab = carve_two_works()
  carved = ledger(tab)
  click(tab, "New cliff")
  cut_in_half("Cliff 1")
  open_shelf(tab)
  expect listed(tab) == ["Cliff 2", "Cliff 1"] and called_damaged(tab) == ["Cliff 1"]
  for target in ["Delete Cliff 1", "Delete"] { choose(tab, target) }
  expect listed(tab) == ["Cliff 2"] and Disk.files.size == 1
  choose(tab, "Open Cliff 2")
  expect ledger(tab) == carved
}
