// When a work is saved, and what happens while it can't be.
import test_tabs { css, wait }
import ../helpers/looking { ledger, says_not_saved }
import ../helpers/opening { open_on_a_new_cliff, open_on_the_last_work, reload }
import ../helpers/shelving {
  download, last_key, last_saved, listed, names_on_shelf, open_a_file, open_shelf, rename, work_in,
}
import ../helpers/working { blast, carve, click, click_and_settle, point_at, rest }

with test_tabs

test "a carving is there after a reload, and the browser doesn't ask" {
  set_time_limit(5m)
  tab = open_on_a_new_cliff()
  for target in ["Shields", "Add a shield", "Arch", "Invert", "Nozzle"] { click(tab, target) }
  blast(tab, 192, 120, 3s)
  rest(tab)
  (before, saved) = (ledger(tab), last_saved(tab))
  reload(tab)
  expect tab.browser_messages().is_empty()
  expect ledger(tab) == before == [saved.label.carved, 0, saved.label.carved] and before[0] > 5000
  expect tab.is_disabled("Undo") and saved.label.name == "Cliff 1"
  click(tab, "Shields")
  expect tab.has_text(css(".hint"), "1 of 10 laid.")
}

test "a long stroke is saved every ten seconds, and goes on" {
  set_time_limit(5m)
  tab = open_on_a_new_cliff()
  tab.type("Width", "2")
  point_at(tab, 50, 150)
  tab.pointer_down()
  var carved = 0
  for lap in 0..2 {
    for second in 0..10 {
      point_at(tab, 50.0 + F64(lap * 10 + second) * 12.0, 150)
      wait(1s)
    }

    expect ledger(tab)[0] > last_saved(tab).label.carved > carved + 1000 and ledger(tab)[1] > 0
    carved = last_saved(tab).label.carved
  }
}

test "a work is saved as it's left or the page is hidden, with its sand still in the air" {
  set_time_limit(5m)
  tab = open_on_a_new_cliff()
  blast(tab, 100, 100, 700ms)
  carved = ledger(tab)[0]
  if each(true, false) { tab.hide() } else { click(tab, "New cliff") }
  wait(300ms)
  saved = last_saved(tab).label.carved
  tab.show()
  expect saved >= carved > 100
  reload(tab)
  expect ledger(tab) == [saved, 0, saved]
}

test "what undo does to a work is saved" {
  set_time_limit(5m)
  tab = open_on_a_new_cliff()
  carve(tab, 100, 150)
  click(tab, "Undo")
  wait(2s)
  reload(tab)
  expect ledger(tab) == [0, 0, 0] and tab.has_text(css(".caption"), "Press and drag")
  expect last_saved(tab).label.carved == 0 and tab.browser_messages().is_empty()
}

test "while storage is full the page says so, asks before losing work, and keeps the last save" {
  set_time_limit(10m)
  tab = open_on_a_new_cliff()
  carve(tab, 100, 150)
  (good, key) = (last_saved(tab), last_key(tab))
  for target in ["Shelf", "Duplicate Cliff 1", "Close"] { click_and_settle(tab, target) }
  tab.set_storage_full(true)
  carve(tab, 280, 150)
  both_strokes = ledger(tab)
  expect says_not_saved(tab) and last_saved(tab) == good

  open_shelf(tab)
  expect tab.texts(css(".shelf .badge")) == ["In hand", "Not saved"]
  expect work_in(download(tab, "Cliff 1")).label.carved == both_strokes[0] > good.label.carved
  open_a_file(tab, "empty", [])
  expect tab.has_text(css(".toast"), "wasn't opened") and tab.count(css("dialog.confirm")) == 0
  open_a_file(tab, "good", good.file())
  for target in ["Cancel", "Dismiss", "Open Cliff 2"] { click_and_settle(tab, target) }
  expect tab.is_visible("Open it with work not saved?")
  for target in ["Cancel", "Close"] { click_and_settle(tab, target) }
  expect ledger(tab) == both_strokes and tab.is_enabled("Undo")

  second = open_on_the_last_work()
  expect ledger(second)[0] == good.label.carved
  second.close()
  if each(true, false) {
    tab.reload()
    expect tab.browser_messages() == ["Leave site?"]
    return
  }

  tab.set_storage_full(false)
  expect test_tabs.becomes_true(10s, () => not says_not_saved(tab))
  reload(tab)
  expect ledger(tab) == both_strokes and last_key(tab) == key and tab.browser_messages().is_empty()
}

test "works that were never saved stay on the shelf, whatever is in hand, until there's room" {
  set_time_limit(10m)
  tab = open_on_a_new_cliff()
  tab.set_storage_full(true)
  carve(tab, 100, 150)
  first = ledger(tab)
  for target in ["New cliff", "Shields", "Add a shield", "Disc", "New cliff"] { click(tab, target) }
  for target in ["Shields", "Add a shield", "Urn", "Shelf"] { click_and_settle(tab, target) }
  expect listed(tab) == ["Cliff 3", "Cliff 2", "Cliff 1"]
  rename(tab, "Cliff 1", "Petra")
  for target in ["Delete Cliff 2", "Delete", "Open Petra", "Open anyway"] {
    click_and_settle(tab, target)
  }

  expect ledger(tab) == first and says_not_saved(tab)

  tab.set_storage_full(false)
  expect test_tabs.becomes_true(10s, () => not says_not_saved(tab))
  reload(tab)
  expect ledger(tab) == first and names_on_shelf(tab) == ["Cliff 3", "Petra"]
}
