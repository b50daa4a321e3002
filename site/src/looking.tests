// Helpers that work the page and read its picture, by places on the slab.
import test_tabs { BrowserTab, TestColor, css, open_blank_tab, wait }

// The GPU is drawn in software here, so the window is small, and is only drawn on by `look`.
pub fn open_first_screen() -> BrowserTab {
  tab = open_blank_tab()
  tab.add_gpu()
  tab.resize(720, 600)
  tab.set_frame_rate(20)
  tab.visit("/")
  tab.set_gpu_drawing(false)
  wait(100ms)
  tab
}

// A second tab of the same browser, which opens on the work that was last in hand.
pub fn open_another_tab() -> BrowserTab {
  tab = open_first_screen()
  wait(500ms)
  tab
}

// A bare cliff, with the mason gone.
pub fn open_page() -> BrowserTab {
  tab = open_first_screen()
  click(tab, "New cliff")
  tab
}

pub fn look(tab: BrowserTab) {
  tab.set_gpu_drawing(true)
  wait(100ms)
  tab.set_gpu_drawing(false)
}

// Where a place on the slab should be on the canvas. It's worked out here, and not by the page's
// camera: a wide canvas shows the rows from -8 to 264, with the slab in the middle.
pub fn pixel_of(tab: BrowserTab, x: F64, y: F64) -> (F64, F64) {
  box = tab.bounding_box(css("#cliff"))
  scale = box.height / 272.0
  (box.width / 2.0 + (x - 192.0) * scale, (y + 8.0) * scale)
}

pub fn color_at(tab: BrowserTab, x: F64, y: F64) -> TestColor {
  (left, top) = pixel_of(tab, x, y)
  tab.color_at(css("#cliff"), left, top)
}

pub fn point_at(tab: BrowserTab, x: F64, y: F64) {
  (left, top) = pixel_of(tab, x, y)
  tab.point_at(css("#cliff"), left, top)
}

// An order takes effect on the next frame.
pub fn click(tab: BrowserTab, target: Str) {
  tab.click(target)
  wait(100ms)
}

pub fn drag(tab: BrowserTab, from: (F64, F64), to: (F64, F64)) {
  point_at(tab, from.0, from.1)
  tab.pointer_down()
  point_at(tab, to.0, to.1)
  tab.pointer_up()
}

pub fn blast(tab: BrowserTab, x: F64, y: F64, time: Duration) {
  point_at(tab, x, y)
  tab.pointer_down()
  wait(time)
  tab.pointer_up()
}

// The figures for bits carved, grains in the air and grains in the drift.
pub fn ledger(tab: BrowserTab) -> List<Int> {
  tab.texts(css(".ledger dd")).filter_map(figure => figure.replace(",", "").to_int())
}

pub fn brightness(color: TestColor) -> Int { (color.r + color.g + color.b) / 3 }

pub fn difference(a: TestColor, b: TestColor) -> Int {
  (a.r - b.r).abs() + (a.g - b.g).abs() + (a.b - b.b).abs()
}

pub fn is_sunlit_stone(color: TestColor) -> Bool {
  color.r > 130 and color.r > color.g + 15 and color.g >= color.b
}

pub fn is_rubber(color: TestColor) -> Bool { color.r < 70 and color.g > color.r + 20 }

// This is an average, since any one place may lie in a crease that the sun never finds.
pub fn shoulder(tab: BrowserTab, x: F64) -> Int {
  List.filled_by(10, k => brightness(color_at(tab, x + F64(k) * 2.0 - 9.0, 210))).sum() / 10
}
