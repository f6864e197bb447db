// Helpers for tests that look at the picture. Places are in the world's units.
import math
import shading { Vec2, vec2 }
import test_tabs { BrowserTab, TestColor, css, open_blank_tab, wait }
import ./life/land
import ./look/sight { Glimmer }
import ./rules/calls { ticks_per_second }
import ./world { World }

const pixels_per_unit = 4.0

// Nothing that's unlit is brighter than this.
pub const dark = 25

// Drawing is slow in software, so it's off except while `develop` runs, and while the page starts,
// which is when it draws the shape of the land.
pub fn open_world(is_paused: Bool = false, has_touch: Bool = false) -> BrowserTab {
  tab = open_blank_tab()
  if has_touch { tab.add_touch_screen() }
  tab.add_gpu()
  tab.resize(832, 520)
  tab.set_frame_rate(15)
  tab.visit("/")
  tab.set_gpu_drawing(false)
  if is_paused { tab.press("p") }
  wait(200ms)
  tab
}

// Light is built on that of the frame before, so either of the last two frames that were drawn may
// show through. To be rid of both, develop two frames after a change of companion.
pub fn develop(tab: BrowserTab, frames: Int = 4) {
  tab.set_gpu_drawing(true)
  wait(67.5ms * frames)
  tab.set_gpu_drawing(false)
}

// The page looks for a new GPU after two seconds, and draws the shape of the land on it.
pub fn replace_gpu(tab: BrowserTab) {
  tab.lose_gpu(missing_for: 1s)
  tab.set_gpu_drawing(true)
  wait(2s)
  tab.set_gpu_drawing(false)
  wait(200ms)
}

// Zooming right out puts everything back in its usual place.
pub fn zoom_out(tab: BrowserTab) {
  for _ in 0..8 { tab.scroll_by(css("canvas"), 0, 200) }
}

// The brightest channel at a place, from 0 to 255.
pub fn light_at(tab: BrowserTab, x: F64, y: F64) -> Int {
  color = tab.color_at(css("canvas"), x * pixels_per_unit, y * pixels_per_unit)
  max(color.r, max(color.g, color.b))
}

// The light at each whole unit down a line.
pub fn lights_down(tab: BrowserTab, x: F64, top: Int, bottom: Int) -> List<Int> {
  List.filled_by(bottom - top + 1, k => light_at(tab, x, F64(top + k)))
}

pub fn tap(tab: BrowserTab, x: F64, y: F64) {
  tab.point_at(css("canvas"), x * pixels_per_unit, y * pixels_per_unit)
  tab.pointer_down()
  tab.pointer_up()
}

// The colors at 25 places in a square, `gap` apart.
pub fn colors_around(tab: BrowserTab, x: F64, y: F64, gap: F64) -> List<TestColor> {
  List.filled_by(25, k => {
    (across, down) = (x + F64(k % 5 - 2) * gap, y + F64(k / 5 - 2) * gap)
    tab.color_at(css("canvas"), across * pixels_per_unit, down * pixels_per_unit)
  })
}

// The brightest light within a pixel of a place.
pub fn light_near(tab: BrowserTab, at: Vec2) -> Int {
  lights = List.filled_by(9, k => {
    (right, down) = (F64(k % 3 - 1) / pixels_per_unit, F64(k / 3 - 1) / pixels_per_unit)
    light_at(tab, F64(at.x) + right, F64(at.y) + down)
  })

  lights.max() else panic("there are nine")
}

// The first place along a ray that's in the rock.
pub fn rock_face(from: Vec2, ray: Vec2) -> Vec2 {
  var at = from
  while land.rock_distance(at) > 0 { at += ray * 0.05 }
  at
}

// Whether the chamber's floor ends where the bats find it, with lit rock under dark air. If the
// land's shape hadn't been drawn, the light of the echoes would blur across both.
pub fn shows_rock_face(tab: BrowserTab) -> Bool {
  floor = List.filled_by(20, k => rock_face(vec2(22 + F32(k) * 1.5, 72), vec2(0, 1)))
  contrasts = floor.map(at => {
    light_near(tab, at + vec2(0, 0.2)) - light_near(tab, at - vec2(0, 1.5))
  })

  contrasts.count(contrast => contrast > 40) >= 14
}

pub fn figures(tab: BrowserTab) -> List<Int> {
  tab.texts(css(".figures dd")).filter_map(text => text.replace(",", "").replace("%", "").to_int())
}

// The figure that has this label, if the page shows it.
pub fn figure(tab: BrowserTab, label: Str) -> Int? {
  place = try tab.texts(css(".figures dt")).find_where(text => text == label)
  figures(tab)[place]
}

// How many bats the page says are calling in each band.
fn spectrum(tab: BrowserTab) -> List<Int> {
  List.filled_by(6, band => {
    words = tab.name_of(css(".spectrum li:nth-child({band + 1})"))
    words.cut(' ').0.to_int() else panic("each bar begins with its count")
  })
}

fn flying_in_each_band(twin: World) -> List<Int> {
  List.filled_by(6, band => twin.colony.bats.count(bat => bat.is_flying() and bat.band == band))
}

// Pauses the page, and brings a twin of its world up to the same tick. The twin then says where
// everything should have been drawn. A frame isn't always four ticks, but on every tick some bats
// wake or change pitch, so the figures tell which it is.
pub fn pause_with(tab: BrowserTab, edit twin: World) {
  tab.click("Pause")
  twin.obey(:set_paused(true))
  wait(300ms)
  (roosting, bands) = (figures(tab)[0], spectrum(tab))
  while twin.colony.census().roosting > roosting or flying_in_each_band(twin) != bands {
    twin.step()
    expect twin.colony.census().roosting >= roosting
  }
}

// Plays a paused page and its twin on until they have what a test needs, and pauses there. Tests
// find their bats and places this way, so that they don't hang on one exact flight.
pub fn play_until(tab: BrowserTab, edit twin: World, is_ready: fn(World) -> Bool) {
  deadline = twin.colony.now + 20 * ticks_per_second
  while not is_ready(twin) {
    var ahead = copy twin
    while not is_ready(ahead) {
      for _ in 0..4 { ahead.step() }
      expect ahead.colony.now < deadline
    }

    tab.click("Play")
    wait(1s * (ahead.colony.now - twin.colony.now) / ticks_per_second)
    pause_with(tab, edit twin)
  }
}

// Whether no bat is flying this near to a place.
pub fn is_clear(twin: World, at: Vec2, radius: F32) -> Bool {
  twin.colony.bats.all(bat => not bat.is_flying() or (bat.flight.at - at).length() > radius)
}

// Whether a place is this far from any bat, from the trail that it has just left, and from any
// ring.
pub fn is_empty_air(twin: World, at: Vec2, radius: F32) -> Bool {
  is_clear(twin, at, radius + 5) and twin.sight.rings.all(ring => {
    quad = ring.quad()
    (quad.center - at).length() > radius + (quad.across + quad.down).length()
  })
}

// Whether an echo's light can get to a place. Its patch widens with distance, and then spills.
pub fn can_light(glimmer: Glimmer, at: Vec2) -> Bool {
  (at - glimmer.at).length() < 30 + (glimmer.at - glimmer.from).length() * 0.06
}

// Places all over the world, 8 apart.
pub fn everywhere() -> List<Vec2> {
  List.filled_by(26 * 16, k => vec2(F32(k % 26), F32(k / 26)) * 8 + 4)
}

// Those of the places that aren't dark.
pub fn lit_among(tab: BrowserTab, places: [Vec2]) -> List<Vec2> {
  places.filter(at => light_at(tab, F64(at.x), F64(at.y)) >= dark)
}

// The colors where a chorus's six beads would be.
pub fn beads(tab: BrowserTab, at: Vec2) -> List<TestColor> {
  List.filled_by(6, k => {
    pixel = (at + shading.direction(F32(k) * math.tau / 6) * 1.6) * F32(pixels_per_unit)
    tab.color_at(css("canvas"), F64(pixel.x), F64(pixel.y))
  })
}

// A bat may be flying over a bead or two.
pub fn shows_high_chorus(tab: BrowserTab, at: Vec2) -> Bool {
  beads(tab, at).count(color => color.b > 190 and color.b > color.r + 30) >= 4
}
