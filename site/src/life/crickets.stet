// The choruses of bush crickets that the viewer sets down.
import shading { Vec2 }
import ../rules/pitch { Song }
import ./land { Land }
import ./surfaces

const most_choruses = 4

// How far a song carries.
const earshot: F32 = 30

// No two have the same `number`.
pub data Chorus { number: Int, song: Song, at: Vec2 }

pub type Crickets { pub readonly choruses: List<Chorus> = [], next_number: Int = 0 }
  claim @choruses.size <= 4
  // A new chorus can't be taken for one that was heard before it.
  claim every chorus in @choruses { chorus.number < @next_number }

pub fn Crickets.new() -> Crickets { Crickets {} }

// If there's no room for another, the oldest goes.
pub fn Crickets.set_down(edit self, song: Song, at: Vec2) {
  spec kept = (old @choruses)[(if old @choruses.size == 4 { 1 } else { 0 })..]
  claim identical(@choruses, kept + [Chorus { number: old @next_number, song, at }])

  if @choruses.size == most_choruses { _ = @choruses.remove(0) }
  @choruses.push(Chorus { number: @next_number, song, at })
  @next_number += 1
}

// The choruses that a bat hears if it calls from this place.
pub fn Crickets.heard_from(self, at: Vec2, ground: Land) -> List<Chorus> {
  claim identical(result, @choruses.filter(chorus => {
    (chorus.at - at).length() < 30 and surfaces.is_clear_line(at, chorus.at, ground)
  }))

  @choruses.filter(chorus => {
    (chorus.at - at).length() < earshot and surfaces.is_clear_line(at, chorus.at, ground)
  })
}
