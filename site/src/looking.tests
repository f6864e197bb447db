// Helpers for tests that look at the page. Each place is a Vec2 in the world's units, and is found
// on the screen as it is in an 832 by 520 window that's zoomed right out.
import math
import shading { Vec2, vec2 }
import test_tabs { BrowserTab, TestColor, css, open_blank_tab, wait }
import ./life/land
import ./look/sight { Glimmer }
import ./world { World }

const pixels_per_unit = 4

// Nothing that's unlit is brighter than this.
pub const dark = 25

// On the first screen, the stream runs through these places, and its leaders are at the last.
pub const near_stream = vec2(104, 81)
pub const mid_stream = vec2(142, 75)
pub const head_of_stream = vec2(156, 78)

// This is clear of the stream, but within its hearing.
pub const above_stream = vec2(104, 65)

// This is out of every bat's hearing.
pub const above_hill = vec2(52, 8)

// Drawing is slow in software, so it's off except while `develop` runs, and while the page starts,
// which is when it draws the shape of the land.
pub fn open_world(is_paused: Bool = false, has_touch: Bool = false) -> BrowserTab {
  tab = open_blank_tab()
  if has_touch { tab.add_touch_screen() }
  tab.add_gpu()
  tab.resize(832, 520)
  tab.set_frame_rate(15)
  tab.visit("/")
  tab.set_gpu_drawing(false)
  if is_paused { tab.press("p") }
  wait(200ms)
  tab
}

// Light is built on that of the frame before, so either of the last two frames that were drawn may
// show through. To be rid of both, develop two frames after a change of companion.
pub fn develop(tab: BrowserTab, frames: Int = 4) {
  tab.set_gpu_drawing(true)
  wait(67.5ms * frames)
  tab.set_gpu_drawing(false)
}

// The page looks for a new GPU after two seconds, and draws the shape of the land on it.
pub fn replace_gpu(tab: BrowserTab) {
  tab.lose_gpu(missing_for: 1s)
  tab.set_gpu_drawing(true)
  wait(2s)
  tab.set_gpu_drawing(false)
  wait(200ms)
}

// Zooming right out puts everything back in its usual place.
pub fn zoom_out(tab: BrowserTab) {
  for _ in 0..8 { tab.scroll_by(css("canvas"), 0, 200) }
}

fn pixel_of(at: Vec2) -> (F64, F64) { (F64(at.x * pixels_per_unit), F64(at.y * pixels_per_unit)) }

pub fn color_at(tab: BrowserTab, at: Vec2) -> TestColor {
  (x, y) = pixel_of(at)
  tab.color_at(css("canvas"), x, y)
}

// The brightest channel at a place, from 0 to 255.
pub fn light_at(tab: BrowserTab, at: Vec2) -> Int {
  color = color_at(tab, at)
  max(color.r, max(color.g, color.b))
}

// The light at each whole unit down a line of this length, with both of its ends.
pub fn lights_down(tab: BrowserTab, top: Vec2, length: Int) -> List<Int> {
  List.filled_by(length + 1, k => light_at(tab, top + vec2(0, F32(k))))
}

pub fn tap(tab: BrowserTab, at: Vec2) {
  (x, y) = pixel_of(at)
  tab.point_at(css("canvas"), x, y)
  tab.pointer_down()
  tab.pointer_up()
}

// The colors at 25 places in a square, `gap` apart.
pub fn colors_around(tab: BrowserTab, at: Vec2, gap: F32) -> List<TestColor> {
  List.filled_by(25, k => color_at(tab, at + vec2(F32(k % 5 - 2), F32(k / 5 - 2)) * gap))
}

// The brightest light within a pixel of a place.
pub fn light_near(tab: BrowserTab, at: Vec2) -> Int {
  lights = List.filled_by(9, k => {
    light_at(tab, at + vec2(F32(k % 3 - 1), F32(k / 3 - 1)) / pixels_per_unit)
  })

  lights.max() else panic("there are nine")
}

// The first place along a ray that's in the rock.
pub fn rock_face(from: Vec2, ray: Vec2) -> Vec2 {
  var at = from
  while land.rock_distance(at) > 0 { at += ray * 0.05 }
  at
}

// Whether the floor of the throat is lit, as it always is while the colony pours over it.
pub fn shows_throat(tab: BrowserTab) -> Bool {
  lights_down(tab, vec2(60, 83), 3).any(light => light > 100)
}

// Whether the chamber's floor ends where the bats find it, with lit rock under dark air. If the
// land's shape hadn't been drawn, the light of the echoes would blur across both.
pub fn shows_rock_face(tab: BrowserTab) -> Bool {
  floor = List.filled_by(20, k => rock_face(vec2(22 + F32(k) * 1.5, 72), vec2(0, 1)))
  contrasts = floor.map(at => {
    light_near(tab, at + vec2(0, 0.2)) - light_near(tab, at - vec2(0, 1.5))
  })

  contrasts.count(contrast => contrast > 40) >= 14
}

// Each figure that has a number, by its label.
pub fn figures(tab: BrowserTab) -> Map<Text, Int> {
  var found = Map<Text, Int>()
  values = tab.texts(css(".figures dd"))
  for k, label in tab.texts(css(".figures dt")) {
    found[label] = values[k].replace(",", "").replace("%", "").to_int() else continue
  }

  found
}

pub fn figure(tab: BrowserTab, label: Str) -> Int {
  figures(tab).get(label) else panic("the page has no figure for {label}")
}

pub const usual_labels: List<Text> = ["Roosting", "Flying", "Afield", "Deaf", "Echoes lost"]

// The figures that the tools have added to the usual ones, in order.
pub fn added_figures(tab: BrowserTab) -> List<(Text, Int)> {
  figures(tab)
    .map((label, value) => (label, value))
    .filter(((label, _)) => not usual_labels.has(label))
}

// Whether no bat is flying this near to a place.
pub fn is_clear(twin: World, at: Vec2, radius: F32) -> Bool {
  twin.colony.bats.all(bat => not bat.is_flying() or (bat.flight.at - at).length() > radius)
}

// Whether a place is this far from any bat, from the trail that it has just left, and from any
// ring.
pub fn is_empty_air(twin: World, at: Vec2, radius: F32) -> Bool {
  is_clear(twin, at, radius + 5) and twin.sight.rings.all(ring => {
    quad = ring.quad()
    (quad.center - at).length() > radius + (quad.across + quad.down).length()
  })
}

// Whether an echo's light can get to a place. Its patch widens with distance, and then spills.
pub fn can_light(glimmer: Glimmer, at: Vec2) -> Bool {
  (at - glimmer.at).length() < 30 + (glimmer.at - glimmer.from).length() * 0.06
}

// Places all over the world, 8 apart.
pub fn everywhere() -> List<Vec2> {
  List.filled_by(26 * 16, k => vec2(F32(k % 26), F32(k / 26)) * 8 + 4)
}

// Those of the places that aren't dark.
pub fn lit_among(tab: BrowserTab, places: [Vec2]) -> List<Vec2> {
  places.filter(at => light_at(tab, at) >= dark)
}

// The colors where a chorus's six beads would be.
pub fn beads(tab: BrowserTab, at: Vec2) -> List<TestColor> {
  List.filled_by(6, k => color_at(tab, at + shading.direction(F32(k) * math.tau / 6) * 1.6))
}

// A bat may be flying over a bead or two.
pub fn shows_high_chorus(tab: BrowserTab, at: Vec2) -> Bool {
  beads(tab, at).count(color => color.b > 190 and color.b > color.r + 30) >= 4
}
