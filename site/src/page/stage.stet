// The canvas, and the gestures that are made on it.
import browser
import shading { Vec2, vec2 }
import extra/gestures { Motion, Pointers }
import ./session
import ./toolbar

data Ripple { number: Int, x: F64, y: F64 }

var pointers = Pointers.new()
var ripple: Ripple? = none

fn in_window(event: PointerEvent, x: F64, y: F64) -> Vec2 {
  vec2(F32(x / max(event.width, 1.0)), F32(y / max(event.height, 1.0)))
}

fn drag(event: PointerEvent, motion: Motion) {
  from = in_window(event, motion.x - motion.dx, motion.y - motion.dy)
  session.send(:drag(from, in_window(event, motion.x, motion.y), F32(motion.scale)))
}

fn press(event: PointerEvent) {
  // The other buttons are the browser's, as is a Mac's click with Control held.
  if event.button != 0 or event.ctrl { return }
  @pointers.press(event)

  // A second finger makes a pinch, which lets go of any branch.
  at = in_window(event, event.x, event.y)
  session.send(if @pointers.count() == 1 { :press(at) } else { :release })
}

fn lift(event: PointerEvent) {
  session.send(:release)
  if not @pointers.lift(event) { return }
  session.send(:tap(toolbar.tool, in_window(event, event.x, event.y)))
  @ripple = Ripple { number: (@ripple?.number else 0) + 1, x: event.x, y: event.y }
}

fn cancel(event: PointerEvent) {
  session.send(:release)
  @pointers.cancel(event)
}

pub view Stage() {
  <canvas
    role="img"
    aria-label="A ribbon of bats pours from a cave, lit only by the echoes that they hear."
    on.mount={await session.play(element)}
    on.pointerdown={press(event)}
    on.pointermove={if @pointers.move(event) is some(motion) { drag(event, motion) }}
    on.pointerup={lift(event)}
    on.pointercancel={cancel(event)}
    on.wheel.prevent={drag(event, gestures.wheel(event, always_zooms: true))}
  ></canvas>
  if @ripple is some(ripple) {
    <div
      key={ripple.number}
      class="ripple"
      style.left="{ripple.x}px"
      style.top="{ripple.y}px"
    ></div>
  }
}
