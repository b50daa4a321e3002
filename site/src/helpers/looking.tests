// Reads what the page says, and its picture by places on the slab.
import test_tabs { BrowserTab, TestColor, css, wait }

// The figures for bits carved, grains in the air and grains in the drift.
pub fn ledger(tab: BrowserTab) -> List<Int> {
  tab.texts(css(".ledger dd")).filter_map(figure => figure.replace(",", "").to_int())
}

pub fn says_not_saved(tab: BrowserTab) -> Bool {
  tab.texts(css(".caption [role=alert]")) == ["Not saved"]
}

pub fn has_split(tab: BrowserTab) -> Bool {
  tab.count(css(".toast"), showing: "saved as a separate work") == 1
}

// Draws the picture, so that its colors can be read.
pub fn look(tab: BrowserTab) {
  tab.set_gpu_drawing(true)
  wait(100ms)
  tab.set_gpu_drawing(false)
}

// Where a place on the slab should be on the canvas. It's worked out here, and not by the page's
// camera: a wide canvas shows the rows from -8 to 264, with the slab in the middle.
pub fn pixel_of(tab: BrowserTab, x: F64, y: F64) -> (F64, F64) {
  box = tab.bounding_box(css("#cliff"))
  scale = box.height / 272.0
  (box.width / 2.0 + (x - 192.0) * scale, (y + 8.0) * scale)
}

pub fn color_at(tab: BrowserTab, x: F64, y: F64) -> TestColor {
  (left, top) = pixel_of(tab, x, y)
  tab.color_at(css("#cliff"), left, top)
}

pub fn brightness(color: TestColor) -> Int { (color.r + color.g + color.b) / 3 }

pub fn difference(a: TestColor, b: TestColor) -> Int {
  (a.r - b.r).abs() + (a.g - b.g).abs() + (a.b - b.b).abs()
}

pub fn is_sunlit_stone(color: TestColor) -> Bool {
  color.r > 130 and color.r > color.g + 15 and color.g >= color.b
}

pub fn is_rubber(color: TestColor) -> Bool { color.r < 70 and color.g > color.r + 20 }

// This is an average, since any one place may lie in a crease that the sun never finds.
pub fn shoulder(tab: BrowserTab, x: F64) -> Int {
  List.filled_by(10, k => brightness(color_at(tab, x + F64(k) * 2.0 - 9.0, 210))).sum() / 10
}
