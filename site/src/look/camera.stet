// The part of the world that's in the window. Places in the window run from (0, 0) to (1, 1).
import shading { Camera2d, Vec2, clamp, exp, mix, vec2 }
import ../life/land

const most_zoom: F32 = 4

// A bat fits within this distance of its middle, with a little to spare.
const bat_margin: F32 = 2

data Goal { focus: Vec2, zoom: F32 }

// A narrow window starts on the cave's mouth.
const home = Goal { focus: vec2(land.mouth.x + 4, 68), zoom: 1 }

// At a `zoom` of 1 the world just covers the window, whose width over its height is `aspect`.
pub type Camera { focus: Vec2, zoom: F32 = 1, aspect: F32 = 1.6, goal: Goal? = none }

pub fn Camera.new() -> Camera { Camera { focus: home.focus } }

pub fn Camera.resize(edit self, aspect: F32) { @aspect = aspect }

// It's as nearly centered on the focus as it can be without passing the world's edge.
pub fn Camera.view(self) -> Camera2d {
  size = vec2(@aspect, 1) * (min(land.size.y, land.size.x / @aspect) / @zoom)
  Camera2d { top_left: (@focus - size / 2).min(land.size - size).max(Vec2.zero()), size }
}

pub fn Camera.to_world(self, in_window: Vec2) -> Vec2 {
  view = @view()
  view.top_left + in_window * view.size
}

pub fn Camera.to_window(self, in_world: Vec2) -> Vec2 {
  view = @view()
  (in_world - view.top_left) / view.size
}

// Keeps what was under a gesture under it, as it moves and zooms.
pub fn Camera.follow_gesture(edit self, from: Vec2, to: Vec2, scale: F32) {
  @goal = none
  held = @to_world(from)
  @zoom = clamp(@zoom * scale, 1, most_zoom)
  @focus = held - (to - 0.5) * @view().size
}

// It sets off from the middle of the view, which the world's edge may have kept from the focus.
pub fn Camera.close_in(edit self, focus: Vec2) {
  (@focus, @goal) = (@to_world(vec2(0.5, 0.5)), Goal { focus, zoom: 1.9 })
}

// This leaves the zoom to the viewer.
pub fn Camera.head_for(edit self, focus: Vec2) {
  @goal = Goal { focus, zoom: @goal?.zoom else @zoom }
}

// Heads for a bat that's standing still, and first jumps as far as it must to have all of it in
// view.
pub fn Camera.settle_on(edit self, bat: Vec2) {
  room = (@view().size / 2 - bat_margin).max(Vec2.zero())
  @focus = @focus.max(bat - room).min(bat + room)
  @head_for(bat)
}

pub fn Camera.head_home(edit self) { @goal = home }

pub fn Camera.glide(edit self, seconds: F32) {
  goal = @goal else return
  share = 1 - exp(-seconds * 2.5)
  (@focus, @zoom) = (@focus.mix(goal.focus, share), mix(@zoom, goal.zoom, share))
}
