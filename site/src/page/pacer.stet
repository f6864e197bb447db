// Turns the time between frames into whole ticks.
import ../rules/calls { ticks_per_second }

// A hidden tab gets no frames, and a slow machine too few, so no frame catches up on more than
// this.
const most_ticks_per_frame = 4

// Starting part of the way through a tick keeps a frame's jitter from skipping one.
const head_start = 0.25

pub type Pacer { ticks_due: F64 = head_start }

pub fn Pacer.new() -> Pacer { Pacer {} }

// Returns how many ticks to play for this much more time. What's left over waits for the next
// frame.
pub fn Pacer.ticks_for(edit self, seconds: F64) -> Int {
  @ticks_due = min(@ticks_due + seconds * ticks_per_second, most_ticks_per_frame + head_start)
  ticks = @ticks_due.to_int_clamped()
  @ticks_due -= F64(ticks)
  ticks
}
