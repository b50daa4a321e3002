// What the shelf lists, and what its buttons do.
import test_tabs { BrowserTab, css, role, wait }
import ../helpers/looking { brightness, has_split, ledger }
import ../helpers/opening { open_on_a_new_cliff, open_on_the_mason, open_without_gpu, reload }
import ../helpers/shelving {
  download, in_hand, keep_a_new_cliff, last_key, last_saved, listed, names_on_shelf, open_a_file,
  open_shelf, rename, work_in,
}
import ../helpers/working { blast, carve, click, click_and_settle, press_by_keys, rest }
import ./carving { Carving, busy_site }
import ./work { file_of }

with test_tabs

test "a new cliff leaves a work on the shelf, undo returns to it, and only deleting removes it" {
  set_time_limit(10m)
  tab = open_on_a_new_cliff()
  carve(tab, 100, 150)
  one_stroke = ledger(tab)[0]
  for target in ["New cliff", "Undo"] { click(tab, target) }
  carve(tab, 280, 150)
  (both_strokes, first) = (ledger(tab), last_saved(tab))
  open_shelf(tab)
  expect listed(tab) == ["Cliff 1"] == in_hand(tab) and both_strokes[0] > one_stroke + 500
  expect tab.texts(css(".carved")) == ["{both_strokes[0].with_commas()} bits carved"]

  click_and_settle(tab, "Close")
  for _ in 0..11 { click(tab, "New cliff") }
  carve(tab, 192, 100)
  open_shelf(tab)
  expect listed(tab) == ["Cliff 2", "Cliff 1"] and in_hand(tab) == ["Cliff 2"]
  click_and_settle(tab, "Open Cliff 1")
  wait(2s)
  expect tab.is_disabled("Undo") and ledger(tab) == both_strokes and last_saved(tab) == first
  open_shelf(tab)
  expect listed(tab) == ["Cliff 2", "Cliff 1"] and in_hand(tab) == ["Cliff 1"]

  for target in ["Delete Cliff 1", "Cancel"] { click_and_settle(tab, target) }
  expect listed(tab) == ["Cliff 2", "Cliff 1"]
  for target in ["Delete Cliff 1", "Delete", "Close"] { click_and_settle(tab, target) }
  expect ledger(tab) == [0, 0, 0] and tab.is_disabled("Undo") and tab.is_disabled("Redo")
  expect names_on_shelf(tab) == ["Cliff 2"]
  blast(tab, 192, 100, 100ms)
  expect names_on_shelf(tab) == ["Cliff 1", "Cliff 2"]
}

test "a work can be renamed, duplicated and downloaded, and its file opened again and again" {
  set_time_limit(10m)
  tab = open_on_a_new_cliff()
  carve(tab, 100, 150)
  petra = last_saved(tab)
  open_shelf(tab)
  rename(tab, "Cliff 1", "  Petra  ")
  for refused in ["   ", "a".repeat(41)] {
    rename(tab, "Petra", refused)
    expect tab.is_visible("A name needs 1 to 40 characters.")
    click_and_settle(tab, "Cancel")
  }

  for target in ["Duplicate Petra", "Open Petra (2)"] { click_and_settle(tab, target) }
  carve(tab, 280, 150)
  open_shelf(tab)
  file = download(tab, "Petra")
  expect work_in(file).label == work.Label { ..petra.label, name: "Petra" }
  for _ in 0..2 {
    open_a_file(tab, "Petra.carving", file)
    expect ledger(tab)[0] == petra.label.carved and tab.is_disabled("Undo")
    open_shelf(tab)
  }

  expect listed(tab) == ["Petra (4)", "Petra (3)", "Petra (2)", "Petra"]
  expect in_hand(tab) == ["Petra (4)"]
  expect listed(tab).map(name => work_in(download(tab, name)).body == petra.body)
    == [true, true, false, true]
}

test "a file that's empty, cut short, a picture or a forgery is refused, and changes nothing" {
  set_time_limit(10m)
  tab = open_on_a_new_cliff()
  carve(tab, 100, 150)
  (before, saved) = (ledger(tab), last_saved(tab))
  click(tab, "Raking light")
  tab.click("Save a picture")
  expect test_tabs.becomes_true(5s, () => tab.downloads().size == 1)
  picture = tab.downloads()[0].body

  open_shelf(tab)
  whole = download(tab, "Cliff 1")
  var forged = Carving.of(saved.site() else panic("it was refused"))
  forged.piles_and_swept[
    forged.piles_and_swept.find(forged.piles_and_swept.max() else 0) else 0
  ] += 1
  files: List<(Str, List<u8>)> = [
    ("empty", []),
    ("half", whole[..whole.size / 2]),
    ("picture", picture),
    ("forged", file_of(forged)),
  ]
  for (name, contents) in files {
    open_a_file(tab, name, contents)
    expect tab.has_text(css(".toast"), "“{name}” wasn't opened.")
    tab.click("Dismiss")
    expect listed(tab) == ["Cliff 1"] == in_hand(tab)
  }

  click_and_settle(tab, "Close")
  expect ledger(tab) == before and last_saved(tab) == saved
  click_and_settle(tab, "Undo")
  expect ledger(tab) == [0, 0, 0]
}

test "a stored work that can't be read is listed as such, and left alone until it's deleted" {
  set_time_limit(10m)
  tab = open_on_a_new_cliff()
  for target in ["Ask the mason", "Keep this cliff"] { click_and_settle(tab, target) }
  (key, file) = (last_key(tab), last_saved(tab).file())
  (damaged, name) = each((file[..file.size - 9], "Cliff 1"), (file[..9], "A damaged work"))
  tab.store_file(key, damaged)

  // The page still has it in hand, and doesn't save over it.
  for target in ["Shields", "Add a shield", "Disc"] { click(tab, target) }
  wait(2s)
  expect has_split(tab)
  tab.store(:session, "work in hand", key.replace("works/", ""))
  reload(tab)
  expect tab.has_text(css(".caption"), "the mason is")
  open_shelf(tab)
  expect listed(tab).size == 2 and listed(tab)[1] == name
  expect tab.texts(css(".shelf li:last-child :is(.badge, button)")) == ["Can't be read", "Delete"]
  expect tab.stored_file(key)?.body == damaged

  for target in ["Delete {name}", "Delete"] { click_and_settle(tab, target) }
  expect listed(tab).size == 1 and tab.stored_file(key) is none
}

test "an open shelf reads each work right through again when another tab has written" {
  set_time_limit(5m)
  tab = open_without_gpu()
  keep_a_new_cliff(tab)
  (key, file) = (last_key(tab), last_saved(tab).file())
  open_shelf(tab)
  for is_whole in [false, true] {
    tab.store_file(key, if is_whole { file[..] } else { file[..file.size - 9] })
    wait(1s)
    expect listed(tab) == ["Cliff 1"] and tab.is_visible("Can't be read") != is_whole
  }
}

test "a cliff that's kept is shelved while the mason goes on, and opens with the mason waiting" {
  set_time_limit(10m)
  tab = open_on_the_mason()
  wait(1s)
  expect names_on_shelf(tab).is_empty()
  for target in ["Ask the mason", "Keep this cliff"] { click_and_settle(tab, target) }
  expect tab.has_text(css(".caption"), "the mason is freeing six columns")
  saved = last_saved(tab).label.carved
  reload(tab)
  wait(1s)
  expect ledger(tab) == [saved, 0, saved] and saved > 0
  for target in ["Ask the mason", "Carry on with The Treasury"] { click_and_settle(tab, target) }
  expect tab.has_text(css(".caption"), "the mason is freeing six columns")

  // Opening the work that's in hand stops the mason too, and makes no second work.
  for target in ["Shelf", "Open Cliff 1"] { click_and_settle(tab, target) }
  expect tab.has_text(css(".caption"), "Press and drag") and tab.is_disabled("Undo")
  rest(tab)
  expect names_on_shelf(tab) == ["Cliff 1"]
}

fn brightness_in_picture(tab: BrowserTab, x: F64, y: F64) -> Int {
  scale = tab.bounding_box(css(".shelf canvas")).width / 384.0
  brightness(tab.color_at(css(".shelf canvas"), x * scale, y * scale))
}

test "a doorway can be seen in a work's picture, which follows the carving" {
  set_time_limit(10m)
  tab = open_on_a_new_cliff()
  for target in ["Raking light", "Keep this cliff", "Shelf"] { click_and_settle(tab, target) }
  expect brightness_in_picture(tab, 191, 119) > 120
  for target in ["Close", "Shields", "Add a shield", "Arch", "Invert", "Nozzle"] {
    click(tab, target)
  }

  blast(tab, 192, 120, 3s)
  open_shelf(tab)
  expect listed(tab) == ["Cliff 1"] and tab.texts(css(".shelf time")).size == 1
  expect brightness_in_picture(tab, 191, 119) < 70 and brightness_in_picture(tab, 150, 119) > 120
}

test "the shelf works by keys alone, and they don't reach the cliff behind it" {
  set_time_limit(10m)
  tab = open_on_a_new_cliff()
  for target in ["Shields", "Add a shield", "Disc"] { click(tab, target) }
  for target in ["Shelf", "Rename Cliff 1"] { press_by_keys(tab, target) }
  for key in ["end", "backspace", "3", "enter"] { tab.press(key) }
  wait(500ms)
  expect listed(tab) == ["Cliff 3"] and tab.is_focused("Rename Cliff 3")
  for key in ["backspace", "ctrl+z", "1"] { tab.press(key) }
  for target in ["Duplicate Cliff 3", "Delete Cliff 3", "Cancel"] { press_by_keys(tab, target) }
  expect tab.has_text(css(".hint"), "1 of 10 laid.")
  for target in ["Delete Cliff 3", "Delete", "Open Cliff 1"] { press_by_keys(tab, target) }
  expect tab.count(role(:dialog)) == 0 and tab.is_focused("Shelf")

  press_by_keys(tab, "Shelf")
  expect listed(tab) == ["Cliff 1"] == in_hand(tab)
  tab.press("escape")
  wait(100ms)
  expect tab.count(role(:dialog)) == 0
}
