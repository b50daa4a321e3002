// What isn't a change to a work neither splits it nor moves it up the shelf.
import random
import test_tabs { BrowserTab, becomes_true, css, wait }
import ../helpers/looking { has_split, says_not_saved }
import ../helpers/opening { open_on_a_new_cliff, open_on_the_last_work }
import ../helpers/shelving { holes_on_shelf, last_saved, names_on_shelf, open_shelf }
import ../helpers/working { blast, carve, click, click_and_settle, drag }

with test_tabs

const disc = (100.0, 120.0)
const urn = (192.0, 120.0)

fn open_on_a_disc_and_an_urn() -> BrowserTab {
  tab = open_on_a_new_cliff()
  for target in ["Shields", "Add a shield", "Disc"] { click(tab, target) }
  drag(tab, urn, disc)
  for target in ["Add a shield", "Urn", "Nozzle"] { click(tab, target) }
  wait(1s)
  tab
}

fn click_shield(tab: BrowserTab, at: (F64, F64)) {
  click(tab, "Shields")
  drag(tab, at, at)
  click(tab, "Nozzle")
}

fn blow_at_the_sky(tab: BrowserTab) { blast(tab, -60, 150, 200ms) }

test "choosing a shield and blowing at the sky don't split a work that another tab has carved" {
  set_time_limit(15m)
  first = open_on_a_disc_and_an_urn()
  second = open_on_the_last_work()
  carve(first, 280, 150)
  click_shield(second, disc)
  blow_at_the_sky(second)
  wait(3s)
  expect second.count(css(".toast")) == 0 and holes_on_shelf(second) == [(false, true)]

  carve(second, 250, 100)
  expect has_split(second) and names_on_shelf(second) == ["Cliff 2", "Cliff 1"]
}

test "nor do they move a work up the shelf, undone or redone, as dragging a shield does" {
  set_time_limit(10m)
  tab = open_on_a_disc_and_an_urn()
  click(tab, "New cliff")
  carve(tab, 280, 150)
  for target in ["Shelf", "Open Cliff 1"] { click_and_settle(tab, target) }
  click_shield(tab, disc)
  blow_at_the_sky(tab)
  for target in ["Undo", "Redo"] { click(tab, target) }
  expect names_on_shelf(tab) == ["Cliff 2", "Cliff 1"]

  click(tab, "Shields")
  drag(tab, disc, (100, 160))
  expect names_on_shelf(tab) == ["Cliff 1", "Cliff 2"]
}

// Undo can only reach the misses, since the work has just been opened.
fn idle(tab: BrowserTab, edit dice: random.Rng) {
  match dice.below(6) {
    0 => click_shield(tab, disc)
    1 => click_shield(tab, urn)
    2 | 3 => blow_at_the_sky(tab)
    4 => tab.press("ctrl+z")
    else => tab.press("ctrl+shift+z")
  }

  // The longer wait is enough for a save to fall due.
  wait(if dice.below(2) == 0 { 100ms } else { 1.5s })
}

fn changes_on_shelf(tab: BrowserTab) -> List<Text?> {
  open_shelf(tab)
  times = [1, 2].map(row => tab.attribute(css(".shelf li:nth-child({row}) time"), "datetime"))
  click_and_settle(tab, "Close")
  times
}

test "no run of choices, misses, undos and redos changes a work, whether or not it's been saved" {
  set_time_limit(15m)
  is_saved = each(true, false)
  var dice = random.new(each(1, 2))
  tab = open_on_a_disc_and_an_urn()
  if not is_saved {
    tab.set_storage_full(true)
    for target in ["Shields", "Invert"] { click(tab, target) }
  }

  for target in ["New cliff", "Ask the mason", "Keep this cliff", "Shelf", "Open Cliff 1"] {
    click_and_settle(tab, target)
  }

  if not is_saved { click_and_settle(tab, "Open anyway") }
  before = (changes_on_shelf(tab), last_saved(tab))
  for _ in 0..12 { idle(tab, edit dice) }
  expect changes_on_shelf(tab) == before.0 and last_saved(tab) == before.1
  tab.set_storage_full(false)
  expect becomes_true(10s, () => not says_not_saved(tab))
  expect changes_on_shelf(tab) == before.0 and names_on_shelf(tab) == ["Cliff 2", "Cliff 1"]
}
