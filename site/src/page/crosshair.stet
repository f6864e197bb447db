// A pointer for the keyboard. It sends the world the same presses, drags and taps as a real one.
import shading { Vec2, vec2 }
import ./session
import ./stage
import ./toolbar

// It takes this many steps to cross the window.
const steps = 40

var column = steps / 2
var row = steps / 2
var is_shown = false
var is_dragging = false

live place = vec2(F32(@column), F32(@row)) / F32(steps)

pub fn press_key(event: KeyEvent) {
  if event.ctrl or event.alt or event.meta { return }
  match event.key {
    "ArrowLeft" => move(-1, 0, event.shift)
    "ArrowRight" => move(1, 0, event.shift)
    "ArrowUp" => move(0, -1, event.shift)
    "ArrowDown" => move(0, 1, event.shift)
    "+" | "=" => zoom(1.25)
    "-" => zoom(0.8)
    "Enter" => if not event.repeat { tap() }
    else => return
  }

  @is_shown = true
  event.prevent_default()
}

pub fn lift_key(event: KeyEvent) {
  if event.key == "Shift" { let_go() }

  // A click gives the canvas the focus too, so it's the Tab key that brings up the crosshair.
  if event.key == "Tab" { @is_shown = true }
}

pub fn put_away() {
  let_go()
  @is_shown = false
}

// A branch lags behind a drag, so it's held for as long as Shift is.
fn move(right: Int, down: Int, drags: Bool) {
  from = @place
  (@column, @row) = ((@column + right).clamp(0, steps), (@row + down).clamp(0, steps))
  if not drags { return let_go() }
  if not replace(edit @is_dragging, true) { session.send(:press(toolbar.tool, from)) }
  session.send(:drag(from, @place, 1))
}

fn zoom(scale: F32) {
  let_go()
  session.send(:drag(@place, @place, scale))
}

fn tap() {
  let_go()
  stage.tap(@place)
}

fn let_go() {
  if replace(edit @is_dragging, false) { session.send(:release) }
}

pub view Crosshair() {
  if @is_shown {
    <div class="crosshair" style.left="{@place.x * 100}%" style.top="{@place.y * 100}%"></div>
  }
}
