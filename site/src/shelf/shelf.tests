import test_tabs { BrowserTab, css, role, wait }
import ../looking {
  blast, brightness, click, ledger, open_another_tab, open_first_screen, open_page,
}
import ./keeper { carve, last_key, last_saved, reload, rest, work_in }
import ./carving { Carving, busy_site }
import ./work { file_of }

with test_tabs

fn open_shelf(tab: BrowserTab) {
  tab.click("Shelf")
  wait(500ms)
}

fn choose(tab: BrowserTab, target: Str) {
  tab.click(target)
  wait(500ms)
}

fn listed(tab: BrowserTab) -> List<Text> { tab.texts(css(".shelf h3")) }

fn in_hand(tab: BrowserTab) -> List<Text> { tab.texts(css(".shelf [aria-current=true] h3")) }

// Opens the shelf, and closes it again.
fn names_on_shelf(tab: BrowserTab) -> List<Text> {
  open_shelf(tab)
  names = listed(tab)
  choose(tab, "Close")
  names
}

test "a new cliff leaves a work on the shelf, undo returns to it, and only deleting removes it" {
  set_time_limit(10m)
  tab = open_page()
  carve(tab, 100, 150)
  one_stroke = ledger(tab)[0]
  for target in ["New cliff", "Undo"] { click(tab, target) }
  carve(tab, 280, 150)
  (both_strokes, first) = (ledger(tab), last_saved(tab))
  open_shelf(tab)
  expect listed(tab) == ["Cliff 1"] == in_hand(tab) and both_strokes[0] > one_stroke + 500
  expect tab.texts(css(".carved")) == ["{both_strokes[0].with_commas()} bits carved"]

  choose(tab, "Close")
  for _ in 0..11 { click(tab, "New cliff") }
  carve(tab, 192, 100)
  open_shelf(tab)
  expect listed(tab) == ["Cliff 2", "Cliff 1"] and in_hand(tab) == ["Cliff 2"]
  choose(tab, "Open Cliff 1")
  wait(2s)
  expect tab.is_disabled("Undo") and ledger(tab) == both_strokes and last_saved(tab) == first
  open_shelf(tab)
  expect listed(tab) == ["Cliff 2", "Cliff 1"] and in_hand(tab) == ["Cliff 1"]

  for target in ["Delete Cliff 1", "Cancel"] { choose(tab, target) }
  expect listed(tab) == ["Cliff 2", "Cliff 1"]
  for target in ["Delete Cliff 1", "Delete", "Close"] { choose(tab, target) }
  expect ledger(tab) == [0, 0, 0] and tab.is_disabled("Undo") and tab.is_disabled("Redo")
  expect names_on_shelf(tab) == ["Cliff 2"]
  blast(tab, 192, 100, 100ms)
  expect names_on_shelf(tab) == ["Cliff 1", "Cliff 2"]
}

fn rename(tab: BrowserTab, name: Str, typed: Str) {
  choose(tab, "Rename {name}")
  tab.type("Name", typed)
  choose(tab, "Rename")
}

fn download(tab: BrowserTab, name: Str) -> List<u8> {
  choose(tab, "Download {name}")
  expect tab.downloads().last()?.name == "{name}.carving"
  tab.downloads().last()?.body else []
}

fn open_a_file(tab: BrowserTab, name: Str, contents: [u8]) {
  tab.add_file(name, "application/octet-stream", contents)
  tab.type(css("input[type=file]"), name)
  wait(500ms)
}

test "a work can be renamed, duplicated and downloaded, and its file opened again and again" {
  set_time_limit(10m)
  tab = open_page()
  carve(tab, 100, 150)
  petra = last_saved(tab)
  open_shelf(tab)
  rename(tab, "Cliff 1", "  Petra  ")
  for refused in ["   ", "a".repeat(41)] {
    rename(tab, "Petra", refused)
    expect tab.is_visible("A name needs 1 to 40 characters.")
    choose(tab, "Cancel")
  }

  for target in ["Duplicate Petra", "Open Petra (2)"] { choose(tab, target) }
  carve(tab, 280, 150)
  open_shelf(tab)
  file = download(tab, "Petra")
  expect work_in(file).label == work.Label { ..petra.label, name: "Petra" }
  for _ in 0..2 {
    open_a_file(tab, "Petra.carving", file)
    expect ledger(tab)[0] == petra.label.carved and tab.is_disabled("Undo")
    open_shelf(tab)
  }

  expect listed(tab) == ["Petra (4)", "Petra (3)", "Petra (2)", "Petra"]
  expect in_hand(tab) == ["Petra (4)"]
  expect listed(tab).map(name => work_in(download(tab, name)).body == petra.body)
    == [true, true, false, true]
}

test "a file that's empty, cut short, a picture or a forgery is refused, and changes nothing" {
  set_time_limit(10m)
  tab = open_page()
  carve(tab, 100, 150)
  (before, saved) = (ledger(tab), last_saved(tab))
  click(tab, "Raking light")
  tab.click("Save a picture")
  expect test_tabs.becomes_true(5s, () => tab.downloads().size == 1)
  picture = tab.downloads()[0].body

  open_shelf(tab)
  whole = download(tab, "Cliff 1")
  var forged = Carving.of(saved.site() else panic("it was refused"))
  forged.piles[forged.piles.find(forged.piles.max() else 0) else 0] += 1
  files: List<(Str, List<u8>)> = [
    ("empty", []),
    ("half", whole[..whole.size / 2]),
    ("picture", picture),
    ("forged", file_of(forged)),
  ]
  for (name, contents) in files {
    open_a_file(tab, name, contents)
    expect tab.has_text(css(".toast"), "“{name}” wasn't opened.")
    tab.click("Dismiss")
    expect listed(tab) == ["Cliff 1"] == in_hand(tab)
  }

  choose(tab, "Close")
  expect ledger(tab) == before and last_saved(tab) == saved
  choose(tab, "Undo")
  expect ledger(tab) == [0, 0, 0]
}

fn says_not_saved(tab: BrowserTab) -> Bool {
  tab.texts(css(".caption [role=alert]")) == ["Not saved"]
}

test "while storage is full the page says so, asks before losing work, and keeps the last save" {
  set_time_limit(10m)
  tab = open_page()
  carve(tab, 100, 150)
  (good, key) = (last_saved(tab), last_key(tab))
  for target in ["Shelf", "Duplicate Cliff 1", "Close"] { choose(tab, target) }
  tab.set_storage_full(true)
  carve(tab, 280, 150)
  both_strokes = ledger(tab)
  expect says_not_saved(tab) and last_saved(tab) == good

  open_shelf(tab)
  expect tab.texts(css(".shelf .badge")) == ["In hand", "Not saved"]
  expect work_in(download(tab, "Cliff 1")).label.carved == both_strokes[0] > good.label.carved
  choose(tab, "Open Cliff 2")
  expect tab.is_visible("Open it with work not saved?")
  for target in ["Cancel", "Close"] { choose(tab, target) }
  expect ledger(tab) == both_strokes and tab.is_enabled("Undo")

  second = open_another_tab()
  expect ledger(second)[0] == good.label.carved
  second.close()
  if each(true, false) {
    tab.reload()
    expect tab.browser_messages() == ["Leave site?"]
    return
  }

  tab.set_storage_full(false)
  expect test_tabs.becomes_true(10s, () => not says_not_saved(tab))
  reload(tab)
  expect ledger(tab) == both_strokes and last_key(tab) == key and tab.browser_messages().is_empty()
}

test "works that were never saved stay on the shelf, whatever is in hand, until there's room" {
  set_time_limit(10m)
  tab = open_page()
  tab.set_storage_full(true)
  carve(tab, 100, 150)
  first = ledger(tab)
  for target in ["New cliff", "Shields", "Add a shield", "Disc", "New cliff"] { click(tab, target) }
  for target in ["Shields", "Add a shield", "Urn", "Shelf"] { choose(tab, target) }
  expect listed(tab) == ["Cliff 3", "Cliff 2", "Cliff 1"]
  rename(tab, "Cliff 1", "Petra")
  for target in ["Delete Cliff 2", "Delete", "Open Petra", "Open anyway"] { choose(tab, target) }
  expect ledger(tab) == first and says_not_saved(tab)

  tab.set_storage_full(false)
  expect test_tabs.becomes_true(10s, () => not says_not_saved(tab))
  reload(tab)
  expect ledger(tab) == first and names_on_shelf(tab) == ["Cliff 3", "Petra"]
}
