// Where the panels and the controls lie on a phone.
import test_tabs { BoundingBox, BrowserTab, css, open_blank_tab, wait }

with test_tabs

fn open_phone(width: Int, height: Int, has_touch_screen: Bool = true) -> BrowserTab {
  tab = open_blank_tab()
  if has_touch_screen { tab.add_touch_screen() }
  tab.resize(width, height)
  tab.visit("/")
  wait(100ms)
  tab
}

test "on a phone that's on its side, the picture has two thirds of the height" {
  set_time_limit(5m)
  tab = open_phone(667, 375)
  expect tab.bounding_box(css("#cliff")).height >= 250.0
  expect not tab.bounding_box(css(".ledger")).overlaps(tab.bounding_box(css(".section")))
}

test "on a phone that's upright, neither the slice nor the counters lie over the picture" {
  set_time_limit(5m)
  tab = open_phone(320, 568)
  picture = tab.bounding_box(css("#cliff"))
  expect not tab.bounding_boxes(css(".section, .ledger")).any(panel => panel.overlaps(picture))
  expect picture.width == 320.0 and picture.height >= 222.0  // So the cliff fills the width.
}
