// Works the page's buttons and tools, as a person would. Places are on the slab.
import test_tabs { BrowserTab, css, wait }
import ./looking { ledger, pixel_of }

// This waits for the next frame, which is when an order takes effect.
pub fn click(tab: BrowserTab, target: Str) {
  tab.click(target)
  wait(100ms)
}

// Waits for the page to finish with the browser's storage, which takes longer than a frame.
pub fn settle() { wait(500ms) }

pub fn click_and_settle(tab: BrowserTab, target: Str) {
  tab.click(target)
  settle()
}

pub fn tap_and_settle(tab: BrowserTab, target: Str) {
  tab.tap(target)
  settle()
}

pub fn press_by_keys(tab: BrowserTab, target: Str) {
  for _ in 0..20 {
    if not tab.is_focused(target) { tab.press("tab") }
  }

  expect tab.is_focused(target)
  tab.press("enter")
  settle()
}

pub fn point_at(tab: BrowserTab, x: F64, y: F64) {
  (left, top) = pixel_of(tab, x, y)
  tab.point_at(css("#cliff"), left, top)
}

pub fn drag(tab: BrowserTab, from: (F64, F64), to: (F64, F64)) {
  point_at(tab, from.0, from.1)
  tab.pointer_down()
  point_at(tab, to.0, to.1)
  tab.pointer_up()
}

// Holds the jet on one place. The sand is still in the air afterward.
pub fn blast(tab: BrowserTab, x: F64, y: F64, time: Duration) {
  point_at(tab, x, y)
  tab.pointer_down()
  wait(time)
  tab.pointer_up()
}

// Waits for the sand to land, and then for the two seconds that saving may take.
pub fn rest(tab: BrowserTab) {
  wait(600ms)
  while ledger(tab)[1] > 0 { wait(200ms) }
  wait(2s)
}

// A short blast, which has landed and been saved afterward.
pub fn carve(tab: BrowserTab, x: F64, y: F64) {
  blast(tab, x, y, 400ms)
  rest(tab)
}
