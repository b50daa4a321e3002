// README.md's first doorway, step by step.
import test_tabs { BrowserTab, wait }
import ./helpers/looking { color_at, look }
import ./helpers/opening { open_on_the_mason }
import ./helpers/shelving { names_on_shelf }
import ./helpers/working { click, drag, point_at, rest }

with test_tabs

// How many of the places down a line, over the doorway's height, are the color of fire.
fn places_alight(tab: BrowserTab, x: F64) -> Int {
  List
    .filled_by(17, k => color_at(tab, x, 158.0 + F64(k) * 4.0))
    .count(color => color.r > 220 and color.r > color.b + 140)
}

test "a newcomer can carve a doorway just as the README says" {
  set_time_limit(20m)
  tab = open_on_the_mason()
  for target in ["New cliff", "Shields", "Add a shield", "Arch"] { click(tab, target) }
  drag(tab, (192, 120), (192, 190))
  for target in ["Invert", "Nozzle"] { click(tab, target) }

  // The hole is 40 cells wide and 70 high. This goes up and down it, and wanders from side to side.
  point_at(tab, 192, 190)
  tab.pointer_down()
  for fifth in 0..100 {
    seconds = F64(fifth) / 5.0
    point_at(tab, 192.0 + (seconds * 0.7).sin() * 10.0, 190.0 - (seconds * 3.0).sin() * 25.0)
    wait(200ms)
  }

  tab.pointer_up()
  rest(tab)
  for target in ["Shields", "Peel off", "Raking light", "Sweep"] { click(tab, target) }
  wait(3s)
  look(tab)

  // Only the deepest parts have a fire, and the rock beside the doorway has none.
  expect places_alight(tab, 192) >= 3 and places_alight(tab, 165) == 0
  expect names_on_shelf(tab) == ["Cliff 1"]
}
