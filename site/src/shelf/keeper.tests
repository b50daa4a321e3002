import test_tabs { css, wait }
import ../helpers/looking { ledger }
import ../helpers/opening { open_on_a_new_cliff, reload }
import ../helpers/shelving { last_saved }
import ../helpers/working { blast, carve, click, point_at, rest }

with test_tabs

test "a carving is there after a reload, and the browser doesn't ask" {
  set_time_limit(5m)
  tab = open_on_a_new_cliff()
  for target in ["Shields", "Add a shield", "Arch", "Invert", "Nozzle"] { click(tab, target) }
  blast(tab, 192, 120, 3s)
  rest(tab)
  (before, saved) = (ledger(tab), last_saved(tab))
  reload(tab)
  expect tab.browser_messages().is_empty()
  expect ledger(tab) == before == [saved.label.carved, 0, saved.label.carved] and before[0] > 5000
  expect tab.is_disabled("Undo") and saved.label.name == "Cliff 1"
  click(tab, "Shields")
  expect tab.has_text(css(".hint"), "1 of 10 laid.")
}

test "a long stroke is saved every ten seconds, and goes on" {
  set_time_limit(5m)
  tab = open_on_a_new_cliff()
  tab.type("Width", "2")
  point_at(tab, 50, 150)
  tab.pointer_down()
  var carved = 0
  for lap in 0..2 {
    for second in 0..10 {
      point_at(tab, 50.0 + F64(lap * 10 + second) * 12.0, 150)
      wait(1s)
    }

    expect ledger(tab)[0] > last_saved(tab).label.carved > carved + 1000 and ledger(tab)[1] > 0
    carved = last_saved(tab).label.carved
  }
}

test "a work is saved as it's left or the page is hidden, with its sand still in the air" {
  set_time_limit(5m)
  tab = open_on_a_new_cliff()
  blast(tab, 100, 100, 700ms)
  carved = ledger(tab)[0]
  if each(true, false) { tab.hide() } else { click(tab, "New cliff") }
  wait(300ms)
  saved = last_saved(tab).label.carved
  tab.show()
  expect saved >= carved > 100
  reload(tab)
  expect ledger(tab) == [saved, 0, saved]
}

test "what undo does to a work is saved" {
  set_time_limit(5m)
  tab = open_on_a_new_cliff()
  carve(tab, 100, 150)
  click(tab, "Undo")
  wait(2s)
  reload(tab)
  expect ledger(tab) == [0, 0, 0] and tab.has_text(css(".caption"), "Press and drag")
  expect last_saved(tab).label.carved == 0 and tab.browser_messages().is_empty()
}
