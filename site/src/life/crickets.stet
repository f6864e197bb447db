// The choruses of bush crickets that the viewer sets down.
import shading { Vec2 }
import ../rules/pitch { Song }
import ./land { Land }
import ./surfaces

const most_choruses = 4

// How far a song carries.
const earshot: F32 = 30

// A tap or a drag picks a chorus from this far away.
const picking_range: F32 = 3

// No two have the same `number`.
pub data Chorus { number: Int, song: Song, at: Vec2 }

pub type Crickets { pub readonly choruses: List<Chorus> = [], next_number: Int = 0 }
  claim @choruses.size <= 4
  // A new chorus can't be taken for one that was heard before it.
  claim every chorus in @choruses { chorus.number < @next_number }

pub fn Crickets.new() -> Crickets { Crickets {} }

// If there's no room for another, the oldest goes.
pub fn Crickets.set_down(edit self, song: Song, at: Vec2) {
  spec kept = (old @choruses)[(if old @choruses.size == 4 { 1 } else { 0 })..]
  claim identical(@choruses, kept + [Chorus { number: old @next_number, song, at }])

  if @choruses.size == most_choruses { _ = @choruses.remove(0) }
  @choruses.push(Chorus { number: @next_number, song, at })
  @next_number += 1
}

// The number of the nearest chorus that can be picked from this place.
pub fn Crickets.number_at(self, at: Vec2) -> Int? {
  nearest = try @choruses.min_by(chorus => (chorus.at - at).length())
  if (nearest.at - at).length() <= picking_range { nearest.number } else { none }
}

pub fn Crickets.take_away(edit self, number: Int) {
  @choruses.retain(chorus => chorus.number != number)
}

pub fn Crickets.move(edit self, number: Int, to: Vec2) {
  for edit chorus in @choruses {
    if chorus.number == number { chorus.at = to }
  }
}

// A chorus needs open air outside the cave. Far past the world's edge, no tap could pick it again.
pub fn may_sit(at: Vec2, ground: Land) -> Bool {
  is_in_world = -1 < at.x < land.size.x + 1 and -1 < at.y < land.size.y + 1
  is_in_world and not land.is_behind_mouth(at) and ground.clearance(at) > 0
}

// The choruses that a bat hears if it calls from this place.
pub fn Crickets.heard_from(self, at: Vec2, ground: Land) -> List<Chorus> {
  claim identical(result, @choruses.filter(chorus => {
    (chorus.at - at).length() < 30 and surfaces.lets_song_through(at, chorus.at, ground)
  }))

  @choruses.filter(chorus => {
    (chorus.at - at).length() < earshot and surfaces.lets_song_through(at, chorus.at, ground)
  })
}
