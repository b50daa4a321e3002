import test_tabs { BrowserTab, TestColor, css, open_tab, role, wait }
import ./helpers/looking {
  brightness, color_at, difference, is_rubber, is_sunlit_stone, ledger, look, pixel_of, shoulder,
}
import ./helpers/opening { open_on_a_new_cliff, open_on_the_mason, open_without_gpu }
import ./helpers/working { blast, carve, click, drag, point_at, settle }

with test_tabs

test "a striped cliff stands on sand, under a blue sky" {
  set_time_limit(5m)
  tab = open_on_a_new_cliff()
  look(tab)
  sky = color_at(tab, 5, 0)
  expect sky.b > sky.r + 20
  expect is_sunlit_stone(color_at(tab, 20, 258))

  stripes = List.filled_by(20, k => color_at(tab, 62, 110.0 + F64(k) * 5.0))
  expect stripes.all(is_sunlit_stone)
  expect stripes.count(color => color.g > 145) >= 3 and stripes.count(color => color.g < 125) >= 3
}

test "the jet digs a dark hollow where it's held, and a drift gathers below" {
  set_time_limit(5m)
  tab = open_on_a_new_cliff()
  look(tab)
  bare_ground = List.filled_by(9, k => color_at(tab, 62.0 + F64(k) * 6.0, 252))
  blast(tab, 100, 150, 3s)
  point_at(tab, 350, 60)
  wait(3s)
  look(tab)
  expect brightness(color_at(tab, 98, 148)) < 70
  expect is_sunlit_stone(color_at(tab, 62, 150))

  // This is an average, since the sand at any one place may be the color of the ground.
  changes =
    List.filled_by(9, k => difference(color_at(tab, 62.0 + F64(k) * 6.0, 252), bare_ground[k]))
  expect changes.sum() / 9 > 25
}

test "the nozzle blows a pale jet, and chips rain down from where it lands" {
  set_time_limit(10m)
  tab = open_on_a_new_cliff()

  // A long pull to the right leaves the mouth 46 cells to the left of the aim.
  for x in 0..=12 { point_at(tab, F64(x) * 25.0, 100) }
  look(tab)
  expect brightness(color_at(tab, 236, 101.5)) < 90  // This is the grip, below its glint.
  clear_air = color_at(tab, 262, 100)
  clear_face = List.filled_by(30, k => color_at(tab, 295.0 + F64(k), 165))

  tab.pointer_down()
  wait(1.5s)
  look(tab)
  expect brightness(color_at(tab, 262, 100)) > max(brightness(clear_air) + 25, 200)
  rained_on = List.filled_by(30, k => difference(color_at(tab, 295.0 + F64(k), 165), clear_face[k]))
  expect rained_on.count(change => change > 25) >= 4
}

test "a shield is drawn where it's dragged, with its knobs, and can become a stencil" {
  set_time_limit(5m)
  tab = open_on_a_new_cliff()
  for target in ["Shields", "Add a shield", "Disc"] { click(tab, target) }
  expect tab.has_text(css(".hint"), "1 of 10 laid.")
  drag(tab, (192, 120), (100, 150))
  look(tab)
  expect is_rubber(color_at(tab, 100, 150)) and is_rubber(color_at(tab, 117, 150))
  expect is_sunlit_stone(color_at(tab, 72, 150)) and is_sunlit_stone(color_at(tab, 192, 120))
  expect brightness(color_at(tab, 125, 175)) > 250 and brightness(color_at(tab, 100, 120)) > 250

  click(tab, "Invert")
  look(tab)
  expect is_sunlit_stone(color_at(tab, 100, 150)) and is_rubber(color_at(tab, 72, 150))
}

test "the rock that a shield was seen to cover is unmarked when it's peeled off" {
  set_time_limit(5m)
  tab = open_on_a_new_cliff()
  click(tab, "Shields")
  look(tab)
  before = color_at(tab, 208, 120)
  for target in ["Add a shield", "Disc", "Nozzle"] { click(tab, target) }
  tab.type("Angle", "85")
  expect tab.texts(css(".bench label")) == ["Pressure 80%", "Width 18", "Angle 85°"]
  expect tab.texts(css(".hint")) == ["A direct jet shatters the pale, brittle bands."]
  blast(tab, 211, 120, 2s)
  wait(1s)
  for target in ["Shields", "Peel off"] { click(tab, target) }
  look(tab)
  expect difference(color_at(tab, 208, 120), before) < 6
  expect brightness(color_at(tab, 216, 120)) < 70
}

test "raking light brings night, lanterns and firelight, and follows a drag" {
  set_time_limit(5m)
  tab = open_on_a_new_cliff()
  tab.type("Angle", "85")
  tab.type("Pressure", "100")
  blast(tab, 100, 150, 3s)
  for target in ["Shields", "Add a shield", "Disc", "Raking light"] { click(tab, target) }
  drag(tab, (192, 100), (20, 220))
  wait(3s)
  look(tab)
  expect brightness(color_at(tab, 5, 0)) < 70
  expect is_sunlit_stone(color_at(tab, 192, 120))  // The shield has faded.
  fire = color_at(tab, 100, 152)
  expect fire.r > 220 and fire.r > fire.b + 140
  expect List
    .filled_by(60, k => color_at(tab, 250.0 + F64(k) * 1.5, 258))
    .any(color => color.r > 190)

  // The cliff's shoulders face left and right, so they show where the sun is.
  shoulders = (shoulder(tab, 25), shoulder(tab, 359))
  drag(tab, (192, 100), (364, 220))
  wait(1s)
  look(tab)
  expect shoulder(tab, 25) < shoulders.0 - 50
  expect shoulder(tab, 359) > shoulders.1 + 50
}

test "the mason is at work on the first screen, and the ledger accounts for every bit" {
  set_time_limit(5m)
  tab = open_on_the_mason()
  wait(2.5s)
  look(tab)
  expect is_rubber(color_at(tab, 108, 190)) and is_rubber(color_at(tab, 276, 140))
  expect tab.texts(css(".caption p"))
    == ["The Treasury: the mason is freeing six columns. Press on the rock to take over."]
  expect tab.texts(css(".ledger dt")) == ["Bits carved", "In the air", "In the drift"]
  expect ledger(tab) is [carved, airborne, settled]
    and carved == airborne + settled
    and airborne > 0

  click(tab, "Shields")
  wait(4s)
  expect ledger(tab) is [total, 0, fallen] and total == fallen and fallen > 1000
  for target in ["Ask the mason", "Carry on with The Treasury"] { click(tab, target) }
  expect tab.has_text(css(".caption"), "The Treasury: the mason is freeing six columns.")
  for target in ["Ask the mason", "Start The Rose Gate"] { click(tab, target) }
  expect tab.has_text(css(".caption"), "The Rose Gate: the mason is gouging out the soft bands.")
}

test "the sliders show the mason's jet while it works, and the person's again when it stops" {
  set_time_limit(5m)
  tab = open_on_a_new_cliff()
  sliders = ["Pressure", "Width", "Angle"]
  for slider in sliders { tab.type(slider, "20") }
  for target in ["Ask the mason", "Start The Rose Gate"] { click(tab, target) }
  wait(1s)
  expect tab.texts(css(".bench label")) == ["Pressure 100%", "Width 18", "Angle 36°"]
  expect sliders.map(slider => tab.value(slider)) == ["100", "9", "36"]
  expect sliders.all(slider => tab.is_disabled(slider))

  blast(tab, 100, 150, 100ms)
  expect tab.texts(css(".bench label")) == ["Pressure 20%", "Width 40", "Angle 20°"]
  expect sliders.all(slider => tab.value(slider) == "20" and tab.is_enabled(slider))
}

test "the bench counts only a person's own shields, and the mason leaves them in the picture" {
  set_time_limit(5m)
  tab = open_on_the_mason()
  wait(1s)
  click(tab, "Shields")
  expect tab.texts(css(".hint"))[0].starts_with("0 of 10 laid.")
  for target in ["Invert", "Copy", "Peel off", "Peel all"] { expect tab.is_enabled(target) }

  for target in ["Add a shield", "Disc"] { click(tab, target) }
  drag(tab, (192, 120), (192, 80))
  for _ in 0..9 { click(tab, "Copy") }
  expect tab.texts(css(".hint"))[0].starts_with("10 of 10 laid.")
  expect tab.is_disabled("Add a shield") and tab.is_disabled("Copy")

  for target in ["Ask the mason", "Carry on with The Treasury"] { click(tab, target) }
  wait(500ms)
  look(tab)
  expect is_rubber(color_at(tab, 192, 80)) and is_rubber(color_at(tab, 108, 190))
}

// The slice shows 30 cells before the aim and 42 beyond it, from 20 above the face to 34 below.
fn slice_at(tab: BrowserTab, along: F64, depth: F64) -> TestColor {
  scale = tab.bounding_box(css("#section")).width / 72.0
  tab.color_at(css("#section"), (along + 30.0) * scale, (depth + 20.0) * scale)
}

fn brightest_above_the_aim(tab: BrowserTab) -> Int {
  List.filled_by(8, k => brightness(slice_at(tab, F64(k) - 11.0, -10))).max() else 0
}

test "the slice shows a shield, the jet, and a tunnel under rock that still stands" {
  set_time_limit(10m)
  tab = open_on_a_new_cliff()
  expect tab.is_visible("A slice along the jet")
  for target in ["Shields", "Add a shield", "Disc", "Nozzle"] { click(tab, target) }
  for x in 0..=10 { point_at(tab, F64(x) * 23.0, 120) }
  blast(tab, 230, 120, 3s)
  look(tab)
  expect brightest_above_the_aim(tab) > 100

  wait(2s)
  look(tab)
  expect brightest_above_the_aim(tab) < 40
  expect slice_at(tab, -25, -1).g > slice_at(tab, -25, -1).r + 40
  expect is_sunlit_stone(slice_at(tab, -20, 15))
  expect is_sunlit_stone(slice_at(tab, 22, 1)) and brightness(slice_at(tab, 22, 26)) < 40
}

test "keys choose tools and undo a stroke, and the help lists them" {
  set_time_limit(5m)
  tab = open_on_a_new_cliff()
  blast(tab, 100, 150, 600ms)
  expect ledger(tab)[0] > 100
  click(tab, "Undo")
  wait(250ms)
  expect ledger(tab) == [0, 0, 0]
  tab.press("ctrl+shift+z")
  tab.press("3")
  wait(300ms)
  expect ledger(tab)[0] > 100 and tab.is_visible("The day's work is done.")

  tab.click("Help")
  expect tab.has_text(role(:dialog), "To carve a doorway") and tab.has_text(role(:dialog), "Redo")
}

test "Backspace peels the top shield even in raking light, and that can be undone" {
  set_time_limit(5m)
  tab = open_without_gpu()
  for target in ["New cliff", "Shields", "Add a shield", "Disc", "Add a shield", "Urn"] {
    click(tab, target)
  }

  click(tab, "Raking light")
  tab.press("backspace")
  settle()
  expect tab.is_visible("The day's work is done.")
  click(tab, "Shields")
  expect tab.texts(css(".hint"))[0].starts_with("1 of 10 laid.")
  click(tab, "Undo")
  expect tab.texts(css(".hint"))[0].starts_with("2 of 10 laid.")
}

test "a jet that misses clears redo" {
  set_time_limit(5m)
  tab = open_on_a_new_cliff()
  carve(tab, 100, 150)
  click(tab, "Undo")
  expect tab.is_enabled("Redo")
  blast(tab, -60, 150, 400ms)
  expect tab.is_disabled("Redo") and ledger(tab) == [0, 0, 0]
}

test "a stroke that's undone can be brought back without a keyboard, on a phone" {
  set_time_limit(5m)
  tab = open_on_a_new_cliff()
  blast(tab, 100, 150, 600ms)
  tab.resize(320, 568)
  expect tab.is_disabled("Redo")
  for target in ["Undo", "Redo"] {
    tab.tap(target)
    wait(300ms)
    expect (ledger(tab)[0] > 100) == (target == "Redo")
  }

  expect tab.is_disabled("Redo")
  expect not tab.overflows_horizontally(css(".bench"))
}

test "a picture of the carving can be saved" {
  set_time_limit(5m)
  tab = open_on_a_new_cliff()
  click(tab, "Raking light")
  tab.set_gpu_drawing(true)
  wait(100ms)
  tab.click("Save a picture")
  expect test_tabs.becomes_true(5s, () => tab.downloads().size == 1)

  // A blank picture would be far smaller.
  expect tab.downloads() is [file] and file.name == "carving.png" and file.body.size > 100_000
}

test "no picture is offered while the GPU is away, since it would be blank" {
  set_time_limit(5m)
  tab = open_on_a_new_cliff()
  click(tab, "Raking light")
  tab.lose_gpu(missing_for: 3s)
  for _ in 0..5 {
    wait(500ms)
    expect tab.is_disabled("Save a picture")
  }

  wait(3s)
  expect tab.is_enabled("Save a picture")
}

test "sound is off until it's asked for" {
  set_time_limit(5m)
  tab = open_on_a_new_cliff()
  expect tab.attribute("Sound", "aria-pressed") == "false"
  click(tab, "Sound")
  blast(tab, 100, 150, 600ms)
  expect tab.attribute("Sound", "aria-pressed") == "true"
}

test "a second finger neither moves the jet nor stops it" {
  set_time_limit(5m)
  tab = open_on_a_new_cliff()
  (on_rock, on_sky) = (pixel_of(tab, 150, 100), pixel_of(tab, -40, 150))
  tab.finger_down(css("#cliff"), on_rock.0, on_rock.1)
  tab.finger_down(css("#cliff"), on_sky.0, on_sky.1, finger: 2)
  tab.finger_up(finger: 2)
  wait(800ms)
  expect ledger(tab)[0] > 1000
}

test "dust hangs in front of a shield after the grit has gone" {
  set_time_limit(5m)
  tab = open_on_a_new_cliff()
  for target in ["Shields", "Add a shield", "Disc", "Nozzle"] { click(tab, target) }

  // Dust is only raised and thinned in the frames that are drawn.
  blast(tab, 192, 120, 600ms)
  look(tab)
  wait(1s)
  click(tab, "Shields")
  look(tab)
  across = List.filled_by(17, k => color_at(tab, 176.0 + F64(k) * 2.0, 122))
  expect across.count(color => color.r > 90) >= 3 and is_rubber(across[16])
}

test "the carving outlasts the loss of the GPU" {
  set_time_limit(5m)
  tab = open_on_a_new_cliff()
  blast(tab, 100, 150, 2s)
  point_at(tab, 350, 60)
  tab.lose_gpu(missing_for: 1s)
  wait(5s)
  look(tab)
  expect brightness(color_at(tab, 98, 148)) < 70
  expect is_sunlit_stone(color_at(tab, 62, 150))
}

test "the browser asks before work is left that hasn't been saved yet" {
  set_time_limit(5m)
  tab = open_on_the_mason()
  blast(tab, 100, 100, 300ms)
  click(tab, each("Raking light", "Undo"))
  tab.reload()
  expect tab.browser_messages() == ["Leave site?"]
}

test "someone who has only watched the mason can leave unasked" {
  set_time_limit(5m)
  tab = open_on_the_mason()
  click(tab, "Raking light")
  tab.reload()
  expect tab.browser_messages().is_empty()
}

test "a browser with no GPU is told so" {
  expect open_tab("/").is_visible("This page needs WebGPU.")
}
