// Where the panels and the controls lie, in windows of every size.
import shading { vec2 }
import test_tabs { BoundingBox, BrowserTab, css, wait }
import ./helpers/opening { open_without_gpu }
import ./helpers/shelving { open_a_file }
import ./helpers/working { click, tap_and_settle }
import ./picture/stage
import ./rules/slab
import ./rules/strata { Strata }

with test_tabs

test "on a phone that's on its side, the picture has two thirds of the height" {
  set_time_limit(5m)
  tab = open_without_gpu(window: (667, 375), has_touch_screen: true)
  expect tab.bounding_box(css("#cliff")).height >= 250.0
  expect not tab.bounding_box(css(".ledger")).overlaps(tab.bounding_box(css(".section")))
}

test "on a phone that's upright, neither the slice nor the counters lie over the picture" {
  set_time_limit(5m)
  tab = open_without_gpu(window: (320, 568), has_touch_screen: true)
  picture = tab.bounding_box(css("#cliff"))
  expect not tab.bounding_boxes(css(".section, .ledger")).any(panel => panel.overlaps(picture))
  expect picture.width == 320.0 and picture.height >= 222.0  // So the cliff fills the width.
}

test "with a mouse, each layout puts the picture just where it always has" {
  set_time_limit(5m)
  tab = open_without_gpu()

  // The window's size, and then the picture's top, width and height.
  for (window, expected) in [
    ((1920, 1080), (0.0, 1920.0, 982.0)),
    ((1366, 650), (0.0, 1366.0, 552.0)),
    ((1280, 800), (0.0, 1280.0, 702.0)),
    ((800, 1200), (0.0, 800.0, 1102.0)),
    ((1024, 768), (120.0, 1024.0, 550.0)),
    ((720, 480), (120.0, 720.0, 262.0)),
    ((320, 568), (120.0, 320.0, 252.0)),
    ((667, 375), (0.0, 427.0, 285.0)),
  ] {
    tab.resize(window.0, window.1)
    picture = tab.bounding_box(css("#cliff"))
    expect picture.x == 0.0 and (picture.y, picture.width, picture.height) == expected
  }
}

// Boxes are measured in fractions of a pixel, so this lets two of them share an edge.
fn core(box: BoundingBox) -> BoundingBox {
  BoundingBox { x: box.x + 0.5, y: box.y + 0.5, width: box.width - 1.0, height: box.height - 1.0 }
}

fn is_inside(inner: BoundingBox, outer: BoundingBox) -> Bool {
  outer.x <= inner.x <= outer.x + outer.width - inner.width
    and outer.y <= inner.y <= outer.y + outer.height - inner.height
}

fn expect_apart(tab: BrowserTab, parts: Str, whole: Str) {
  (boxes, frame) = (tab.bounding_boxes(css(parts)).map(core), tab.bounding_box(css(whole)))
  for index, box in boxes {
    expect is_inside(box, frame)
    expect not boxes[..index].any(other => other.overlaps(box))
  }
}

const panels = ".caption, .section, .ledger"

// This holds in every window, even one whose panels lie over the sky.
fn expect_no_overlaps(tab: BrowserTab) {
  expect_apart(tab, "#cliff, .bench", "html")
  expect_apart(tab, "{panels}, .bench", "html")
  expect_apart(tab, ".bench :is(button, label, .hint)", ".bench")
}

// A small window keeps its panels off the picture too. `picture` is where that was at first, since
// if it moved, so would the rock under a finger.
fn expect_a_clear_picture(tab: BrowserTab, picture: BoundingBox) {
  expect_no_overlaps(tab)
  expect tab.bounding_box(css("#cliff")) == picture and picture.height >= 150.0
  expect not tab.bounding_boxes(css(panels)).any(panel => core(panel).overlaps(core(picture)))
  expect not tab.overflows_horizontally(css(".bench, .bench button"))
}

// The smallest windows put these words away, but a phone has room for them.
fn expect_words_to_fit(tab: BrowserTab) {
  expect_apart(tab, ".caption > *", ".caption")
  expect_apart(tab, ".ledger :is(dt, dd)", ".ledger")
  expect not tab.overflows_horizontally(css(".caption, .ledger div"))
}

test "on any phone, with any tool, nothing covers anything else and every control is in reach" {
  set_time_limit(10m)
  (short, long) = each((320, 568), (375, 667), (430, 932))
  is_upright = each(true, false)
  (width, height) = if is_upright { (short, long) } else { (long, short) }
  tab = open_without_gpu(window: (width, height), has_touch_screen: each(true, false))
  picture = tab.bounding_box(css("#cliff"))
  expect is_upright or picture.height >= F64(height) * 2.0 / 3.0
  expect_apart(tab, ".section > *", ".section")

  // The caption is at its longest while the mason works and the keys are in use.
  for target in ["Ask the mason", "Start The Rose Gate"] { click(tab, target) }
  expect_a_clear_picture(tab, picture)
  expect_words_to_fit(tab)
  tab.press_in(css("#cliff"), "left")
  expect tab.count(css(".caption p")) == 2
  expect_a_clear_picture(tab, picture)
  expect_words_to_fit(tab)
  for tool in ["Nozzle", "Raking light", "Shields"] {
    click(tab, tool)
    expect_a_clear_picture(tab, picture)
    expect_words_to_fit(tab)
    expect tab.texts(css(".ledger dt")) == ["Bits carved", "In the air", "In the drift"]
  }

  // These are the last things in the longest menu and in the help.
  for target in ["Add a shield", "Rosette", "Help", "Close"] { click(tab, target) }
  expect tab.has_text(css(".hint"), "1 of 10 laid.")
}

test "on a small phone, the buttons for raking light are in view, apart, and off the picture" {
  set_time_limit(5m)
  tab = open_without_gpu(window: (320, 568), has_touch_screen: true)
  for target in ["New cliff", "Raking light"] { tap_and_settle(tab, target) }
  expect tab.texts(css("[role=tabpanel] button")) == ["Sweep", "Save a picture", "Keep this cliff"]
  expect_apart(tab, "#cliff, [role=tabpanel] button", "html")
}

test "on a phone, the help opens at its top" {
  set_time_limit(5m)
  (width, height) = each((320, 568), (568, 320))
  tab = open_without_gpu(window: (width, height), has_touch_screen: true)
  click(tab, "Help")
  expect is_inside(tab.bounding_box(css("dialog h2")), tab.bounding_box(css("dialog")))
}

test "on a phone the shelf fits, with the longest name, and \"Not saved\" covers nothing" {
  set_time_limit(5m)
  (width, height) = each((320, 568), (568, 320))
  tab = open_without_gpu(window: (width, height), has_touch_screen: true)
  picture = tab.bounding_box(css("#cliff"))
  tab.set_storage_full(true)
  for target in ["Ask the mason", "Start The Rose Gate", "Ask the mason", "Keep this cliff"] {
    click(tab, target)
  }

  tab.press_in(css("#cliff"), "left")
  wait(500ms)
  expect tab.is_visible("Not saved")
  expect_a_clear_picture(tab, picture)
  expect_words_to_fit(tab)

  for target in ["Shelf", "Rename Cliff 1"] { tap_and_settle(tab, target) }
  tab.type("Name", "W".repeat(40))
  tap_and_settle(tab, "Rename")
  expect tab.texts(css(".shelf h3")) == ["W".repeat(40)]
  expect_apart(tab, ".shelf :is(h2, button, canvas, .about)", ".shelf")
  expect_apart(tab, ".shelf", "html")
  expect not tab.overflows_horizontally(css(".shelf, .shelf button"))
}

test "a toast covers neither the shelf nor the bench" {
  set_time_limit(5m)
  (width, height) = each((320, 568), (568, 320), (720, 480), (320, 300))
  tab = open_without_gpu(window: (width, height), has_touch_screen: true)
  for target in ["Ask the mason", "Keep this cliff", "Shelf"] { tap_and_settle(tab, target) }
  for _ in 0..3 { tap_and_settle(tab, "Duplicate Cliff 1") }
  open_a_file(tab, "A name of a fair length.carving", [])
  expect tab.count(css(".toast")) == 1
  expect_apart(tab, ".shelf, .toast", "html")
  tap_and_settle(tab, "Close")
  expect_apart(tab, ".bench, .toast", "html")
}

test "a small window has the whole cliff, every control, and \"Not saved\"" {
  set_time_limit(10m)
  (width, height) = each((512, 300), (412, 400), (360, 350), (320, 300))
  tab = open_without_gpu(window: (width, height), has_touch_screen: each(true, false))
  picture = tab.bounding_box(css("#cliff"))
  expect tab.has_text(css(".caption"), "the mason is")
  expect_a_clear_picture(tab, picture)
  view = stage.camera(F32(picture.width / picture.height))
  far_corner = view.top_left + view.size
  expect view.top_left.x < 0 and view.top_left.y < 0 and far_corner.x > 384 and far_corner.y > 240

  tab.set_storage_full(true)
  for tool in ["Raking light", "Shields", "Nozzle"] {
    click(tab, tool)
    expect_a_clear_picture(tab, picture)
  }

  for slider in ["Pressure", "Width", "Angle"] {
    before = tab.value(slider)
    tab.point_at(slider, 3, tab.bounding_box(slider).height / 2.0)
    tab.pointer_down()
    tab.pointer_up()
    expect tab.value(slider) != before
  }

  tap_and_settle(tab, css("#cliff"))
  wait(1s)
  expect is_inside(tab.bounding_box(css(".not-saved")), tab.bounding_box(css(".caption")))
  expect_a_clear_picture(tab, picture)

  // A click fails if anything is in its way.
  for target in [
    "Shields", "Add a shield", "Rosette", "Invert", "Copy", "Peel off", "Peel all", "Undo", "Redo",
    "Sound", "Help", "Close", "New cliff", "Raking light", "Keep this cliff", "Ask the mason",
    "Start The Rose Gate", "Shelf", "Download Cliff 1", "Rename Cliff 1", "Cancel", "Close",
  ] {
    click(tab, target)
  }
}

// How many cells of rock a panel reaches in over, on the widest of several cliffs.
fn reach_over_rock(panel: BoundingBox, picture: BoundingBox) -> F32 {
  if not panel.overlaps(picture) { return 0 }
  view = stage.camera(F32(picture.width / picture.height))
  scale = view.size.x / F32(picture.width)
  top_left = view.top_left + vec2(F32(panel.x - picture.x), F32(panel.y - picture.y)) * scale
  bottom_right = top_left + vec2(F32(panel.width), F32(panel.height)) * scale
  if top_left.y >= 240 { return 0 }

  // The cliff is widest at its foot, so this is the panel's deepest place.
  at = vec2(192, 240).max(top_left).min(bottom_right)
  List.filled_by(20, seed => slab.distance_inside(Strata { seed: u8(seed) }, at)).max() else 0
}

// These lie on both sides of each size at which the layout changes.
const widths = [320, 412, 539, 540, 700, 701, 820, 821, 844, 1024, 1280, 1440, 1920]
const heights = [300, 375, 450, 451, 499, 500, 600, 701, 800, 841, 900, 1080, 1200]

test "in any window, the picture is 150 pixels high, and no panel covers another or the cliff" {
  set_time_limit(15m)
  tab = open_without_gpu(window: (1280, 800), has_touch_screen: each(true, false))
  tab.set_frame_rate(4)
  tab.set_storage_full(true)
  for target in ["Ask the mason", "Start The Rose Gate", "Ask the mason", "Keep this cliff"] {
    tap_and_settle(tab, target)
  }

  // This leaves the caption at its longest.
  tool = each(none, "Shields", "Raking light")
  if tool is some(name) { tap_and_settle(tab, name) }
  tab.press_in(css("#cliff"), "left")
  wait(1s)
  expect tab.is_visible("Not saved")
  var faults = List<Text>()
  for width in widths {
    for height in heights {
      tab.resize(width, height)
      picture = tab.bounding_box(css("#cliff"))
      if picture.height < 150.0 { faults.push("{width} by {height} has little picture") }

      // That's how far the counters graze the foot of the cliff at 1280 by 800.
      if tab.bounding_boxes(css(panels)).any(panel => reach_over_rock(core(panel), picture) > 8) {
        faults.push("{width} by {height} has a panel over the cliff")
      }

      if not faults.is_empty() { continue }
      expect_no_overlaps(tab)
      expect_apart(tab, ".not-saved", ".caption")
    }
  }

  expect faults == []
}
