// A page, and a twin of its world that a test can look inside. The twin says where everything
// should have been drawn. Tests find their bats and places in it, so that they don't hang on one
// exact flight.
import shading { Vec2, vec2 }
import test_tabs { BrowserTab, css, wait }
import ./life/land
import ./looking { figure }
import ./rules/calls { ticks_per_second }
import ./viewer/tools { Tool }
import ./world { World }

// Each method acts on both. The twin stands still until `pause` brings it up to the page's tick, so
// act on them in a pause, or straight after `play`.
pub type Twins { pub readonly tab: BrowserTab, pub twin: World }

// The page must have had no input that changes its world.
pub fn Twins.new(tab: BrowserTab) -> Twins { Twins { tab, twin: World() } }

table label(tool: Tool) -> Str {
  :branch   => "Branch"
  :moths    => "Moths"
  :listen   => "Be a bat"
  :crickets => "Crickets"
}

// It zooms out first, since the view closes in on a bat that's joined.
pub fn Twins.tap(edit self, tool: Tool, at: Vec2) {
  @tab.click(label(tool))
  looking.zoom_out(@tab)
  @twin.obey(:drag(vec2(0.5, 0.5), vec2(0.5, 0.5), 0.1))
  looking.tap(@tab, at)
  @twin.obey(:tap(tool, at / land.size))
}

pub fn Twins.choose_high_song(edit self) {
  for button in ["Crickets", "High"] { @tab.click(button) }
  @twin.obey(:set_song(:high))
}

pub fn Twins.resize(edit self, width: Int, height: Int) {
  @tab.resize(width, height)
  @twin.camera.resize(F32(width) / F32(height))
}

// How many bats the page says are calling in each band.
fn spectrum(tab: BrowserTab) -> List<Int> {
  List.filled_by(6, band => {
    words = tab.name_of(css(".spectrum li:nth-child({band + 1})"))
    words.cut(' ').0.to_int() else panic("each bar begins with its count")
  })
}

fn flying_in_each_band(twin: World) -> List<Int> {
  List.filled_by(6, band => twin.colony.bats.count(bat => bat.is_flying() and bat.band == band))
}

// A frame isn't always four ticks, but on every tick some bats wake or change pitch, so the figures
// tell which tick the page has stopped on.
pub fn Twins.pause(edit self) {
  @tab.click("Pause")
  @twin.obey(:set_paused(true))
  wait(300ms)
  (roosting, bands) = (figure(@tab, "Roosting"), spectrum(@tab))
  while @twin.colony.census().roosting > roosting or flying_in_each_band(@twin) != bands {
    @twin.step()
    expect @twin.colony.census().roosting >= roosting
  }
}

pub fn Twins.play(edit self) {
  @tab.click("Play")
  @twin.obey(:set_paused(false))
}

pub fn Twins.play_for(edit self, time: Duration) {
  @play()
  wait(time)
  @pause()
}

// Plays on from a pause until the search finds something, pauses there, and returns what it found.
pub fn Twins.play_to_find<T: Owned>(edit self, search: fn(World) -> T?) -> T {
  deadline = @twin.colony.now + 20 * ticks_per_second
  loop {
    if search(@twin) is some(found) { return found }
    var ahead = copy @twin
    while search(ahead) is none {
      for _ in 0..4 { ahead.step() }
      expect ahead.colony.now < deadline
    }

    @play_for(1s * (ahead.colony.now - @twin.colony.now) / ticks_per_second)
  }
}

pub fn Twins.play_until(edit self, is_ready: fn(World) -> Bool) {
  _ = @play_to_find(world => if is_ready(world) { some(true) } else { none })
}
