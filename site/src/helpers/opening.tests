// The ways for a test to open the page.
import test_tabs { BrowserTab, open_blank_tab, wait }
import ./working { click, settle }

// The GPU is drawn in software here, so the window is small, and is only drawn on by `look`.
pub fn open_on_the_mason() -> BrowserTab {
  tab = open_blank_tab()
  tab.add_gpu()
  tab.resize(720, 600)
  tab.set_frame_rate(20)
  tab.visit("/")
  tab.set_gpu_drawing(false)
  wait(100ms)
  tab
}

pub fn open_on_a_new_cliff() -> BrowserTab {
  tab = open_on_the_mason()
  click(tab, "New cliff")
  tab
}

// A second tab of the same browser, which finds a work to open in place of the mason.
pub fn open_on_the_last_work() -> BrowserTab {
  tab = open_on_the_mason()
  settle()
  tab
}

// This is much quicker. No sand moves, but a test can still keep a cliff or lay a shield.
pub fn open_without_gpu(
  window: (Int, Int) = (1280, 800),
  has_touch_screen: Bool = false,
) -> BrowserTab {
  tab = open_blank_tab()
  if has_touch_screen { tab.add_touch_screen() }
  tab.resize(window.0, window.1)
  tab.set_frame_rate(10)
  tab.visit("/")
  settle()
  tab
}

pub fn reload(tab: BrowserTab) {
  tab.reload()
  tab.set_gpu_drawing(false)
  settle()
}
