import test_tabs { BrowserTab, css, role, wait }
import ../looking { blast, brightness, click, ledger, open_first_screen, open_page }
import ./keeper { carve, last_key, last_saved, reload, rest }

with test_tabs

fn open_shelf(tab: BrowserTab) {
  tab.click("Shelf")
  wait(500ms)
}

fn choose(tab: BrowserTab, target: Str) {
  tab.click(target)
  wait(500ms)
}

fn listed(tab: BrowserTab) -> List<Text> { tab.texts(css(".shelf h3")) }

fn in_hand(tab: BrowserTab) -> List<Text> { tab.texts(css(".shelf [aria-current=true] h3")) }

// Opens the shelf, and closes it again.
fn names_on_shelf(tab: BrowserTab) -> List<Text> {
  open_shelf(tab)
  names = listed(tab)
  choose(tab, "Close")
  names
}

test "a new cliff leaves a work on the shelf, undo returns to it, and only deleting removes it" {
  set_time_limit(10m)
  tab = open_page()
  carve(tab, 100, 150)
  one_stroke = ledger(tab)[0]
  for target in ["New cliff", "Undo"] { click(tab, target) }
  carve(tab, 280, 150)
  (both_strokes, first) = (ledger(tab), last_saved(tab))
  open_shelf(tab)
  expect listed(tab) == ["Cliff 1"] == in_hand(tab) and both_strokes[0] > one_stroke + 500
  expect tab.texts(css(".carved")) == ["{both_strokes[0].with_commas()} bits carved"]

  choose(tab, "Close")
  for _ in 0..11 { click(tab, "New cliff") }
  carve(tab, 192, 100)
  open_shelf(tab)
  expect listed(tab) == ["Cliff 2", "Cliff 1"] and in_hand(tab) == ["Cliff 2"]
  choose(tab, "Open Cliff 1")
  wait(2s)
  expect tab.is_disabled("Undo") and ledger(tab) == both_strokes and last_saved(tab) == first
  open_shelf(tab)
  expect listed(tab) == ["Cliff 2", "Cliff 1"] and in_hand(tab) == ["Cliff 1"]

  for target in ["Delete Cliff 1", "Cancel"] { choose(tab, target) }
  expect listed(tab) == ["Cliff 2", "Cliff 1"]
  for target in ["Delete Cliff 1", "Delete", "Close"] { choose(tab, target) }
  expect ledger(tab) == [0, 0, 0] and tab.is_disabled("Undo") and tab.is_disabled("Redo")
  expect names_on_shelf(tab) == ["Cliff 2"]
  blast(tab, 192, 100, 100ms)
  expect names_on_shelf(tab) == ["Cliff 1", "Cliff 2"]
}
