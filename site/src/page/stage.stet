// The canvas, and the gestures that are made on it.
import browser
import shading { Vec2, vec2 }
import extra/gestures { Motion, Pointers }
import ./crosshair { Crosshair }
import ./session
import ./toolbar

data Ripple { number: Int, at: Vec2 }

var pointers = Pointers.new()
var ripple: Ripple? = none

fn in_window(event: PointerEvent, x: F64, y: F64) -> Vec2 {
  vec2(F32(x / max(event.width, 1.0)), F32(y / max(event.height, 1.0)))
}

fn drag(event: PointerEvent, motion: Motion) {
  from = in_window(event, motion.x - motion.dx, motion.y - motion.dy)
  session.send(:drag(from, in_window(event, motion.x, motion.y), F32(motion.scale)))
}

fn press(event: PointerEvent) {
  // The other buttons are the browser's, as is a Mac's click with Control held.
  if event.button != 0 or event.ctrl { return }
  crosshair.put_away()
  @pointers.press(event)

  // A second finger makes a pinch, which lets go of any branch or chorus.
  at = in_window(event, event.x, event.y)
  session.send(if @pointers.count() == 1 { :press(toolbar.tool, at) } else { :release })
}

fn lift(event: PointerEvent) {
  session.send(:release)
  if @pointers.lift(event) { tap(in_window(event, event.x, event.y)) }
}

pub fn tap(at: Vec2) {
  session.send(:tap(toolbar.tool, at))
  @ripple = Ripple { number: (@ripple?.number else 0) + 1, at }
}

fn cancel(event: PointerEvent) {
  session.send(:release)
  @pointers.cancel(event)
}

pub view Stage() {
  <canvas
    role="img"
    aria-label="A ribbon of bats pours from a cave, lit only by what they hear."
    tabindex="0"
    on.mount={await session.play(element)}
    on.pointerdown={press(event)}
    on.pointermove={if @pointers.move(event) is some(motion) { drag(event, motion) }}
    on.pointerup={lift(event)}
    on.pointercancel={cancel(event)}
    on.wheel.prevent={drag(event, gestures.wheel(event, always_zooms: true))}
    on.keydown={crosshair.press_key(event)}
    on.keyup={crosshair.lift_key(event)}
    on.blur={crosshair.put_away()}
  ></canvas>
  <Crosshair/>
  if @ripple is some(ripple) {
    <div
      key={ripple.number}
      class="ripple"
      style.left="{ripple.at.x * 100}%"
      style.top="{ripple.at.y * 100}%"
    ></div>
  }
}
