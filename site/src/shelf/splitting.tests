// A work that two tabs have in hand.
import test_tabs { BrowserTab, css, wait }
import ../helpers/looking { has_split, ledger }
import ../helpers/opening { open_on_a_new_cliff, open_on_the_last_work, open_without_gpu, reload }
import ../helpers/shelving {
  download, holes_on_shelf, keep_a_new_cliff, last_saved, listed, names_on_shelf, open_shelf,
  rename, work_in,
}
import ../helpers/working { blast, carve, click, click_and_settle, rest }

with test_tabs

fn two_tabs_on_one_work() -> (BrowserTab, BrowserTab) {
  first = open_on_a_new_cliff()
  for target in ["Ask the mason", "Keep this cliff"] { click_and_settle(first, target) }
  (first, open_on_the_last_work())
}

test "a work that's carved in two tabs becomes two, and no more" {
  set_time_limit(15m)
  (first, second) = two_tabs_on_one_work()
  carve(first, 100, 150)
  carve(second, 280, 150)
  expect has_split(second) and not has_split(first)
  second.click("Dismiss")
  for tab in [first, second] { expect holes_on_shelf(tab) == [(false, true), (true, false)] }

  for tab in [first, second] { carve(tab, 192, 60) }
  for tab in [first, second] {
    before = ledger(tab)
    expect not has_split(tab)
    reload(tab)
    expect ledger(tab) == before and names_on_shelf(tab) == ["Cliff 2", "Cliff 1"]
  }
}

test "two tabs that save one work at the same moment each keep their own" {
  set_time_limit(15m)
  (first, second) = two_tabs_on_one_work()
  for tab in [first, second] {
    for target in ["Shields", "Add a shield"] { click(tab, target) }
  }

  // No time passes between these, so the two saves fall due together.
  for (tab, shape) in [(first, "Disc"), (second, "Urn")] { tab.click(shape) }
  wait(2s)
  expect has_split(first) != has_split(second)
  open_shelf(first)
  sites = listed(first).filter_map(name => work_in(download(first, name)).site())
  expect sites.map(site => site.quarry.shields[0].shape.name).sorted() == ["disc", "urn"]
}

test "a tab that only looks saves nothing, a rename splits nothing, and a deletion loses no stroke" {
  set_time_limit(15m)
  (first, second) = two_tabs_on_one_work()
  carve(first, 100, 150)
  saved = last_saved(first)
  second.type("Angle", "30")
  carve(second, -60, 150)  // This misses the cliff.
  for target in ["Shields", "Raking light", "New cliff", "Undo", "Nozzle"] { click(second, target) }
  expect names_on_shelf(second) == ["Cliff 1"] and last_saved(second) == saved

  // An open shelf follows what another tab does.
  open_shelf(first)
  open_shelf(second)
  rename(second, "Cliff 1", "Petra")
  expect listed(first) == ["Petra"]
  click_and_settle(first, "Close")
  blast(first, 192, 60, 500ms)
  rest(first)
  expect listed(second) == ["Petra"] and not has_split(first)

  for target in ["Delete Petra", "Delete"] { click_and_settle(second, target) }
  carve(first, 280, 150)
  expect has_split(first) and listed(second) == ["Petra"]
  expect holes_on_shelf(first) == [(true, true)]
}

test "a work that's deleted elsewhere stays in hand, and once it's changed is named as a copy" {
  set_time_limit(5m)
  first = open_without_gpu()
  for _ in 0..2 { keep_a_new_cliff(first) }
  open_shelf(first)
  for name in ["Cliff 1", "Cliff 2"] { rename(first, name, "Petra") }
  click_and_settle(first, "Close")

  second = open_without_gpu()
  for target in ["Shelf", css(".shelf [aria-current=true] button", text: "Delete")] {
    click_and_settle(second, target)
  }

  click_and_settle(second, css("dialog.confirm button", text: "Delete"))
  wait(10s)
  expect listed(second) == ["Petra"] and first.count(css(".toast")) == 0

  for target in ["Shields", "Add a shield", "Disc"] { click(first, target) }
  wait(2s)
  expect first.has_text(css(".toast"), "yours was saved as a separate work, “Petra (2)”.")
  expect names_on_shelf(first) == ["Petra (2)", "Petra"]
}
