// The canvas, and the gestures that are made on it.
import browser
import shading { Vec2, vec2 }
import extra/gestures { Motion, Pointers }
import ./session

var pointers = Pointers.new()

fn in_window(event: PointerEvent, x: F64, y: F64) -> Vec2 {
  vec2(F32(x / max(event.width, 1.0)), F32(y / max(event.height, 1.0)))
}

fn drag(event: PointerEvent, motion: Motion) {
  from = in_window(event, motion.x - motion.dx, motion.y - motion.dy)
  session.send(:drag(from, in_window(event, motion.x, motion.y), F32(motion.scale)))
}

pub view Stage() {
  <canvas
    role="img"
    aria-label="A ribbon of bats pours from a cave, lit only by the echoes that they hear."
    on.mount={await session.play(element)}
    on.pointerdown={@pointers.press(event)}
    on.pointermove={if @pointers.move(event) is some(motion) { drag(event, motion) }}
    on.pointerup={@pointers.lift(event)}
    on.pointercancel={@pointers.cancel(event)}
    on.wheel.prevent={drag(event, gestures.wheel(event, always_zooms: true))}
  ></canvas>
}
