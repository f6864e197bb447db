// Helpers for tests that look at the picture. Places are in the world's units.
import test_tabs { BrowserTab, TestColor, css, open_blank_tab, wait }

const pixels_per_unit = 4.0

// Drawing is slow in software, so it's off except while `develop` runs.
pub fn open_world() -> BrowserTab {
  tab = open_blank_tab()
  tab.add_gpu()
  tab.resize(832, 520)
  tab.set_frame_rate(15)
  tab.set_gpu_drawing(false)
  tab.visit("/")
  wait(200ms)
  tab
}

// Draws a few frames.
pub fn develop(tab: BrowserTab) {
  tab.set_gpu_drawing(true)
  wait(270ms)
  tab.set_gpu_drawing(false)
}

// The brightest channel at a place, from 0 to 255.
pub fn light_at(tab: BrowserTab, x: F64, y: F64) -> Int {
  color = tab.color_at(css("canvas"), x * pixels_per_unit, y * pixels_per_unit)
  max(color.r, max(color.g, color.b))
}

// The light at each whole unit down a line.
pub fn lights_down(tab: BrowserTab, x: F64, top: Int, bottom: Int) -> List<Int> {
  List.filled_by(bottom - top + 1, k => light_at(tab, x, F64(top + k)))
}

pub fn tap(tab: BrowserTab, x: F64, y: F64) {
  tab.point_at(css("canvas"), x * pixels_per_unit, y * pixels_per_unit)
  tab.pointer_down()
  tab.pointer_up()
}

// The colors at 25 places in a square, `gap` apart.
pub fn colors_around(tab: BrowserTab, x: F64, y: F64, gap: F64) -> List<TestColor> {
  List.filled_by(25, k => {
    (across, down) = (x + F64(k % 5 - 2) * gap, y + F64(k / 5 - 2) * gap)
    tab.color_at(css("canvas"), across * pixels_per_unit, down * pixels_per_unit)
  })
}
