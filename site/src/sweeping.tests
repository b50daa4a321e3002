// The Sweep button, and what the picture shows before and after it's pressed.
import test_tabs { BrowserTab, TestColor, css, role, wait }
import ./helpers/looking { color_at, difference, is_rubber, ledger, look }
import ./helpers/opening { open_on_a_new_cliff, reload }
import ./helpers/working { blast, carve, click, drag, press_by_keys, rest }

with test_tabs

// Colors along the ground to the left of the cliff, in front of it and to its right, and along a
// line down through where a hole is blown.
data Sight {
  left: List<TestColor>,
  front: List<TestColor>,
  right: List<TestColor>,
  hole: List<TestColor>,
}

// This looks by daylight, which stands still, and with the nozzle put away.
fn sight(tab: BrowserTab) -> Sight {
  click(tab, "Shields")
  wait(2s)
  look(tab)
  Sight {
    left: List.filled_by(6, k => color_at(tab, -14.0 - F64(k) * 3.0, 253)),
    front: List.filled_by(33, k => color_at(tab, F64(k) * 12.0, 253)),
    right: List.filled_by(6, k => color_at(tab, 398.0 + F64(k) * 3.0, 253)),
    hole: List.filled_by(6, k => color_at(tab, 192, 135.0 + F64(k) * 8.0)),
  }
}

// How many places have plainly changed.
fn changes(now: [TestColor], before: [TestColor]) -> Int {
  List.filled_by(now.size, k => difference(now[k], before[k])).count(change => change > 12)
}

fn blow_and_let_land(tab: BrowserTab, x: F64) {
  click(tab, "Nozzle")
  blast(tab, x, 150, 3s)
  rest(tab)
}

fn sweep(tab: BrowserTab) {
  click(tab, "Raking light")
  click(tab, "Sweep")
  expect tab.is_disabled("Sweep")
}

test "Sweep is beside \"Save a picture\", is disabled on a new cliff, and is in the help" {
  set_time_limit(5m)
  tab = open_on_a_new_cliff()
  click(tab, "Raking light")
  expect tab.texts(css("[role=tabpanel] button")) == ["Sweep", "Save a picture", "Keep this cliff"]
  expect tab.is_disabled("Sweep")
  click(tab, "Help")
  expect tab.has_text(role(:dialog), "press Sweep")
}

test "a sweep bares the ground and leaves a bank beyond each end, and can be undone and redone" {
  set_time_limit(40m)
  tab = open_on_a_new_cliff()
  bare = sight(tab)
  blow_and_let_land(tab, 192)
  (heaped, counted) = (sight(tab), ledger(tab))
  expect changes(heaped.front, bare.front) >= 3 and changes(heaped.hole, bare.hole) >= 2

  sweep(tab)
  swept = sight(tab)
  expect swept.front == bare.front and swept.hole == heaped.hole and ledger(tab) == counted
  expect changes(swept.left, bare.left) >= 4 and changes(swept.right, bare.right) >= 4

  click(tab, "Undo")
  expect sight(tab) == heaped and heaped.left == bare.left and heaped.right == bare.right
  click(tab, "Redo")
  expect sight(tab) == swept

  reload(tab)
  expect sight(tab) == swept and ledger(tab) == counted
}

test "sand goes to the nearer end, and a later drift is swept without moving the other bank" {
  set_time_limit(10m)
  tab = open_on_a_new_cliff()
  bare = sight(tab)
  blow_and_let_land(tab, 60)
  sweep(tab)
  first = sight(tab)
  expect changes(first.left, bare.left) >= 4
  expect first.front == bare.front and first.right == bare.right

  blow_and_let_land(tab, 320)
  expect changes(sight(tab).front[22..], bare.front[22..]) >= 3
  sweep(tab)
  second = sight(tab)
  expect second.left == first.left and second.front == bare.front
  expect changes(second.right, bare.right) >= 4
}

test "the ground below a low disc is swept too, and the disc stays" {
  set_time_limit(10m)
  tab = open_on_a_new_cliff()
  for target in ["Shields", "Add a shield", "Disc"] { click(tab, target) }
  drag(tab, (192, 120), (192, 232))
  bare = sight(tab)
  expect is_disc_in_place(tab)
  blow_and_let_land(tab, 192)
  expect changes(sight(tab).front[15..18], bare.front[15..18]) == 3

  sweep(tab)
  expect sight(tab).front == bare.front and is_disc_in_place(tab)
  expect tab.has_text(css(".hint"), "1 of 10 laid.")
}

// The floor is drawn over the disc's foot, so this goes by its sides and its top.
fn is_disc_in_place(tab: BrowserTab) -> Bool {
  inside = [(176.0, 230.0), (208.0, 230.0), (192.0, 216.0)]
  outside = [(168.0, 230.0), (216.0, 230.0), (186.0, 209.0)]
  inside.all(((x, y)) => is_rubber(color_at(tab, x, y)))
    and not outside.any(((x, y)) => is_rubber(color_at(tab, x, y)))
}

test "the keys can sweep, undo that, and go on to save a picture" {
  set_time_limit(5m)
  tab = open_on_a_new_cliff()
  carve(tab, 192, 150)
  tab.press("3")
  wait(100ms)
  press_by_keys(tab, "Sweep")
  expect tab.is_disabled("Sweep")
  tab.press("ctrl+z")
  wait(100ms)
  expect tab.is_enabled("Sweep") and ledger(tab)[0] > 0
  press_by_keys(tab, "Sweep")
  tab.press("tab")
  expect tab.is_focused("Save a picture") and tab.is_disabled("Sweep")
}
