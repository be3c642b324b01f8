// Helpers for the tests that open the page and look at its picture.
import shading { Vec2 }
import test_tabs { BrowserTab, TestColor, css, open_blank_tab, wait }

// The window's pixels for each of the lagoon's units.
const scale = 5.0

// Drawing is slow in a test, so it's off except in `develop`.
pub fn open_reef() -> BrowserTab {
  tab = open_blank_tab()
  tab.add_gpu()
  tab.resize(880, 550)
  tab.visit("/")
  tab.set_gpu_drawing(false)
  wait(50ms)
  tab
}

// Draws the reef as it is now.
pub fn develop(tab: BrowserTab) {
  tab.set_gpu_drawing(true)
  wait(34ms)
  tab.set_gpu_drawing(false)
}

pub fn color(tab: BrowserTab, at: Vec2) -> TestColor {
  tab.color_at(css("canvas"), F64(at.x) * scale, F64(at.y) * scale)
}
