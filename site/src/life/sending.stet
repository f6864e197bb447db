// A bat that the viewer has sent to a place.
import shading { Vec2 }
import ../rules/calls { Tick, ticks_per_second }
import ./bat { Bat }

const longest_ticks = 10 * ticks_per_second

// A bat has got there once it's this near.
const arrival_range: F32 = 5

// `bat` is its number in the colony, and it was sent on the tick `since`.
pub data Sending { bat: Int, to: Vec2, since: Tick }

pub fn Sending.is_over(self, bat: Bat, now: Tick) -> Bool {
  not bat.is_flying()
    or (bat.flight.at - @to).length() <= arrival_range
    or now - @since >= longest_ticks
}
