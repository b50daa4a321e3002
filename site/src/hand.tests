import test_tabs { BrowserTab, css, wait }
import ./helpers/looking {
  brightness, color_at, is_rubber, is_sunlit_stone, ledger, look, pixel_of, shoulder,
}
import ./helpers/opening { open_on_a_new_cliff, open_on_the_mason }
import ./helpers/working { blast, click, point_at }
import ./workshop/workshop { Tool }

with test_tabs

fn tab_to_the_cliff(tab: BrowserTab) {
  for _ in 0..15 {
    if not tab.is_focused(css("#cliff")) { tab.press("shift+tab") }
  }

  expect tab.is_focused(css("#cliff"))
}

test "the space bar blows until it's let go, or the page could no longer hear that" {
  set_time_limit(5m)
  tab = open_on_a_new_cliff()
  tab_to_the_cliff(tab)
  tab.key_down("space")
  wait(500ms)
  tab.key_repeat("space")
  key = each("space", "tab", "meta+b")
  if key == "space" { tab.key_up(key) } else { tab.press(key) }
  wait(1s)
  carved = ledger(tab)[0]
  wait(500ms)
  expect ledger(tab)[0] == carved > 1000

  tab.press("ctrl+z")
  wait(300ms)
  expect ledger(tab) == [0, 0, 0]
}

// The keys start in the middle of the slab, at (192, 120), and an arrow goes four cells.
fn walk(tab: BrowserTab, key: Str, times: Int) {
  for _ in 0..times { tab.press(key) }
}

fn drag_by_keys(tab: BrowserTab, key: Str, times: Int) {
  tab.key_down("space")
  walk(tab, key, times)
  tab.key_up("space")
}

test "every tool can be worked with keys alone" {
  set_time_limit(10m)
  tool = Tool.all[each(0..Tool.all.size)]
  tab = open_on_a_new_cliff()
  click(tab, tool.label)
  match tool {
    :nozzle => dig_by_keys(tab)
    :shields => arrange_by_keys(tab)
    :light => lead_the_sun_by_keys(tab)
  }
}

fn dig_by_keys(tab: BrowserTab) {
  tab_to_the_cliff(tab)
  walk(tab, "left", 23)
  walk(tab, "down", 7)
  tab.key_down("space")
  wait(2s)
  tab.key_up("space")
  wait(2s)
  click(tab, "Shields")
  look(tab)
  expect List.filled_by(16, k => brightness(color_at(tab, 90.0 + F64(k), 150))).any(it => it < 70)
  expect is_sunlit_stone(color_at(tab, 192, 120))
}

fn arrange_by_keys(tab: BrowserTab) {
  for target in ["Add a shield", "Disc"] { click(tab, target) }
  tab_to_the_cliff(tab)
  drag_by_keys(tab, "left", 10)

  // The square knob is 25 cells to the right of the disc's center, and as far down.
  for key in ["right", "down"] { walk(tab, key, 6) }
  drag_by_keys(tab, "down", 5)
  walk(tab, "shift+left", 12)
  walk(tab, "up", 11)
  look(tab)
  expect is_rubber(color_at(tab, 152, 155)) and is_sunlit_stone(color_at(tab, 192, 120))

  // A white dot shows where the keys have got to, which is now on the rubber.
  expect brightness(color_at(tab, 164, 120)) > 250
  tab.press("tab")
  look(tab)
  expect is_rubber(color_at(tab, 164, 120))
}

fn lead_the_sun_by_keys(tab: BrowserTab) {
  // Left alone, the sun would still be on the left.
  tab_to_the_cliff(tab)
  walk(tab, "down", 25)
  drag_by_keys(tab, "right", 20)
  wait(3s)
  look(tab)
  expect shoulder(tab, 359) > shoulder(tab, 25) + 50
}

test "the nozzle is seen to swing round when the pointer or the keys pull it straight back" {
  set_time_limit(10m)
  tab = open_on_a_new_cliff()
  tab_to_the_cliff(tab)
  for x in [0.0, 300.0] { point_at(tab, x, 100) }
  if each(true, false) { point_at(tab, 240, 100) } else { walk(tab, "left", 15) }
  look(tab)

  // The dark grip is 64 cells behind the aim, so it's now on the right.
  expect List.filled_by(20, k => brightness(color_at(tab, 304, 90.0 + F64(k)))).any(it => it < 70)
  expect List.filled_by(20, k => color_at(tab, 176, 90.0 + F64(k))).all(is_sunlit_stone)
}

test "the jet is off after the page has been hidden, until a fresh press" {
  set_time_limit(5m)
  tab = open_on_a_new_cliff()
  point_at(tab, 100, 150)
  tab.pointer_down()
  wait(300ms)
  tab.hide()
  tab.show()
  wait(2s)
  carved = ledger(tab)[0]
  point_at(tab, 250, 150)
  wait(1s)
  expect ledger(tab)[0] == carved > 0

  tab.pointer_up()
  blast(tab, 250, 150, 600ms)
  expect ledger(tab)[0] > carved + 100
}

type Means = mouse | finger | keys
type Interruption = hiding | losing_focus | context_menu

// Presses in the middle of the slab, and never lets go.
fn hold(tab: BrowserTab, means: Means) {
  tab_to_the_cliff(tab)
  (left, top) = pixel_of(tab, 192, 120)
  match means {
    :mouse => {
      point_at(tab, 192, 120)
      tab.pointer_down()
    }
    :finger => tab.finger_down(css("#cliff"), left, top)
    :keys => tab.key_down("space")
  }
}

fn interrupt(tab: BrowserTab, interruption: Interruption) {
  match interruption {
    :hiding => {
      tab.hide()
      tab.show()
    }
    :losing_focus => tab.focus("Help")
    :context_menu => tab.fire_event(css("#cliff"), "contextmenu")
  }
}

fn each_interruption() -> Interruption { Interruption.all[each(0..Interruption.all.size)] }

test "any interruption stops the jet, however it was pressed, and another finger can start it" {
  set_time_limit(10m)
  tab = open_on_a_new_cliff()
  hold(tab, Means.all[each(0..Means.all.size)])
  wait(300ms)
  interrupt(tab, each_interruption())
  wait(1.2s)
  carved = ledger(tab)[0]
  wait(400ms)
  expect ledger(tab)[0] == carved > 0

  (left, top) = pixel_of(tab, 100, 150)
  tab.finger_down(css("#cliff"), left, top, finger: 2)
  wait(600ms)
  expect ledger(tab)[0] > carved + 100
}

test "any interruption drops a shield where it is, and one undo takes back the drag" {
  set_time_limit(10m)
  tab = open_on_a_new_cliff()
  for target in ["Shields", "Add a shield", "Disc"] { click(tab, target) }
  hold(tab, :mouse)
  for x in [150.0, 100.0] { point_at(tab, x, 150) }
  interrupt(tab, each_interruption())
  point_at(tab, 250, 150)
  look(tab)
  expect is_rubber(color_at(tab, 100, 150)) and is_sunlit_stone(color_at(tab, 250, 150))

  tab.press("ctrl+z")
  look(tab)
  expect is_rubber(color_at(tab, 192, 120)) and is_sunlit_stone(color_at(tab, 100, 150))
}

test "any interruption leaves the sun where it is" {
  set_time_limit(10m)
  tab = open_on_a_new_cliff()
  click(tab, "Raking light")
  hold(tab, :mouse)
  point_at(tab, 272, 220)
  interrupt(tab, each_interruption())
  point_at(tab, 20, 220)
  wait(3s)
  look(tab)
  expect shoulder(tab, 359) > shoulder(tab, 25) + 50
}

test "no interruption stops the mason" {
  set_time_limit(5m)
  tab = open_on_the_mason()
  tab_to_the_cliff(tab)
  for interruption in Interruption.all { interrupt(tab, interruption) }
  wait(1.5s)
  expect tab.has_text(css(".caption"), "the mason is freeing six columns") and ledger(tab)[0] > 0
}
