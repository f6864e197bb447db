// Be a bat: joining a bat, sending it somewhere, keeping it in view and leaving it.
import shading { Vec2 }
import ../life/bat { Bat }
import ../life/colony { Colony }
import ../look/camera { Camera }
import ../look/sight { Sight }

// Bats are small and quick, so a tap picks one from this far away.
const picking_range: F32 = 15

// A tap sends the viewer's bat, if they're with one and it `may_send`. Any other joins a bat.
pub fn tap(edit colony: Colony, edit sight: Sight, edit camera: Camera, at: Vec2, may_send: Bool) {
  if may_send and sight.companion is some(index) {
    if colony.air.land.is_open_air(at) { colony.send(index, at) }
  } else if bat_near(colony.bats, at) is some(index) {
    sight.listen_with(index)
    camera.close_in(colony.bats[index].flight.at)
  } else {
    rejoin(edit sight, edit camera)
  }
}

fn bat_near(bats: [Bat], at: Vec2) -> Int? {
  var chosen: Int? = none, nearest = picking_range
  for bat in bats {
    distance = (bat.flight.at - at).length()
    if bat.is_flying() and distance < nearest { (chosen, nearest) = (bat.index, distance) }
  }

  chosen
}

pub fn rejoin(edit sight: Sight, edit camera: Camera) {
  if sight.companion is none { return }
  sight.listen_with(none)
  camera.head_home()
}

// The viewer stays with a bat until it lands or leaves the valley.
pub fn keep_up(colony: Colony, edit sight: Sight, edit camera: Camera, is_paused: Bool) {
  bat = colony.bats[sight.companion else return]
  if not bat.is_flying() { return rejoin(edit sight, edit camera) }

  // The view trails behind its goal, so it aims ahead of a bat that's moving.
  if is_paused {
    camera.settle_on(bat.flight.at)
  } else {
    camera.head_for(bat.flight.at + bat.flight.heading * 8)
  }
}
