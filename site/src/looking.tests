// Helpers for tests that look at the picture. Places are in the world's units.
import shading { Vec2, vec2 }
import test_tabs { BrowserTab, TestColor, css, open_blank_tab, wait }
import ./life/land
import ./world { World }

const pixels_per_unit = 4.0

// Nothing that's unlit is brighter than this.
pub const dark = 25

// Drawing is slow in software, so it's off except while `develop` runs, and while the page starts,
// which is when it draws the shape of the land.
pub fn open_world(is_paused: Bool = false) -> BrowserTab {
  tab = open_blank_tab()
  tab.add_gpu()
  tab.resize(832, 520)
  tab.set_frame_rate(15)
  tab.visit("/")
  tab.set_gpu_drawing(false)
  if is_paused { tab.press("p") }
  wait(200ms)
  tab
}

pub fn develop(tab: BrowserTab, frames: Int = 4) {
  tab.set_gpu_drawing(true)
  wait(67.5ms * frames)
  tab.set_gpu_drawing(false)
}

// The page looks for a new GPU after two seconds, and draws the shape of the land on it.
pub fn replace_gpu(tab: BrowserTab) {
  tab.lose_gpu(missing_for: 1s)
  tab.set_gpu_drawing(true)
  wait(2s)
  tab.set_gpu_drawing(false)
  wait(200ms)
}

// Zooming right out puts everything back in its usual place.
pub fn zoom_out(tab: BrowserTab) {
  for _ in 0..8 { tab.scroll_by(css("canvas"), 0, 200) }
}

// The brightest channel at a place, from 0 to 255.
pub fn light_at(tab: BrowserTab, x: F64, y: F64) -> Int {
  color = tab.color_at(css("canvas"), x * pixels_per_unit, y * pixels_per_unit)
  max(color.r, max(color.g, color.b))
}

// The light at each whole unit down a line.
pub fn lights_down(tab: BrowserTab, x: F64, top: Int, bottom: Int) -> List<Int> {
  List.filled_by(bottom - top + 1, k => light_at(tab, x, F64(top + k)))
}

pub fn tap(tab: BrowserTab, x: F64, y: F64) {
  tab.point_at(css("canvas"), x * pixels_per_unit, y * pixels_per_unit)
  tab.pointer_down()
  tab.pointer_up()
}

// The colors at 25 places in a square, `gap` apart.
pub fn colors_around(tab: BrowserTab, x: F64, y: F64, gap: F64) -> List<TestColor> {
  List.filled_by(25, k => {
    (across, down) = (x + F64(k % 5 - 2) * gap, y + F64(k / 5 - 2) * gap)
    tab.color_at(css("canvas"), across * pixels_per_unit, down * pixels_per_unit)
  })
}

// The brightest light within a pixel of a place.
pub fn light_near(tab: BrowserTab, at: Vec2) -> Int {
  lights = List.filled_by(9, k => {
    (right, down) = (F64(k % 3 - 1) / pixels_per_unit, F64(k / 3 - 1) / pixels_per_unit)
    light_at(tab, F64(at.x) + right, F64(at.y) + down)
  })

  lights.max() else panic("there are nine")
}

// The first place along a ray that's in the rock.
pub fn rock_face(from: Vec2, ray: Vec2) -> Vec2 {
  var at = from
  while land.rock_distance(at) > 0 { at += ray * 0.05 }
  at
}

// Whether the chamber's floor ends where the bats find it, with lit rock under dark air. If the
// land's shape hadn't been drawn, the light of the echoes would blur across both.
pub fn shows_rock_face(tab: BrowserTab) -> Bool {
  floor = List.filled_by(20, k => rock_face(vec2(22 + F32(k) * 1.5, 72), vec2(0, 1)))
  contrasts = floor.map(at => {
    light_near(tab, at + vec2(0, 0.2)) - light_near(tab, at - vec2(0, 1.5))
  })

  contrasts.count(contrast => contrast > 40) >= 14
}

pub fn figures(tab: BrowserTab) -> List<Int> {
  tab.texts(css(".figures dd")).filter_map(text => text.replace(",", "").replace("%", "").to_int())
}

// Pauses the page, and brings a twin of its world up to the same tick. The twin then says where
// everything should have been drawn. Each frame is four ticks, in which at least one bat wakes.
pub fn pause_with(tab: BrowserTab, edit twin: World) {
  tab.click("Pause")
  wait(300ms)
  roosting = figures(tab)[0]
  while twin.colony.census().roosting > roosting {
    for _ in 0..4 { twin.step() }
  }
}
