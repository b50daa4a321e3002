// What isn't a change to a work neither splits it nor moves it up the shelf.
import test_tabs { BrowserTab, css, wait }
import ../looking { blast, click, drag, open_another_tab, open_page, point_at }
import ./keeper { carve, last_saved }
import ./shelf { choose, has_split, holes_on_shelf, names_on_shelf }

with test_tabs

const disc = (100.0, 120.0)
const urn = (192.0, 120.0)

fn open_on_a_disc_and_an_urn() -> BrowserTab {
  tab = open_page()
  for target in ["Shields", "Add a shield", "Disc"] { click(tab, target) }
  drag(tab, urn, disc)
  for target in ["Add a shield", "Urn", "Nozzle"] { click(tab, target) }
  wait(1s)
  tab
}

fn click_shield(tab: BrowserTab, at: (F64, F64)) {
  click(tab, "Shields")
  drag(tab, at, at)
  click(tab, "Nozzle")
}

fn blow_at_the_sky(tab: BrowserTab) { blast(tab, -60, 150, 200ms) }

test "choosing a shield and blowing at the sky don't split a work that another tab has carved" {
  set_time_limit(15m)
  first = open_on_a_disc_and_an_urn()
  second = open_another_tab()
  carve(first, 280, 150)
  click_shield(second, disc)
  blow_at_the_sky(second)
  wait(3s)
  expect second.count(css(".toast")) == 0 and holes_on_shelf(second) == [(false, true)]

  carve(second, 250, 100)
  expect has_split(second) and names_on_shelf(second) == ["Cliff 2", "Cliff 1"]
}

test "nor do they move a work up the shelf, undone or redone, as dragging a shield does" {
  set_time_limit(10m)
  tab = open_on_a_disc_and_an_urn()
  click(tab, "New cliff")
  carve(tab, 280, 150)
  for target in ["Shelf", "Open Cliff 1"] { choose(tab, target) }
  click_shield(tab, disc)
  blow_at_the_sky(tab)
  for target in ["Undo", "Redo"] { click(tab, target) }
  expect names_on_shelf(tab) == ["Cliff 2", "Cliff 1"]

  click(tab, "Shields")
  drag(tab, disc, (100, 160))
  expect names_on_shelf(tab) == ["Cliff 1", "Cliff 2"]
}
