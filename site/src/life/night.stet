// The colony's round, from one dusk to the next.
import ../rules/calls { ticks_per_second }

pub type Hour = dusk | midnight | dawn | day

// How many bats are where.
pub data Census { roosting: Int = 0, flying: Int = 0, afield: Int = 0 }

// The first night is number 0. `ticks` counts from the start of the hour.
pub type Night { pub readonly number: Size = 0, pub readonly hour: Hour = :dusk, ticks: Int = 0 }

pub fn Night.new() -> Night { Night {} }

// Each hour lasts until the colony has done what it's for, though none waits long for stragglers.
pub fn Night.step(edit self, census: Census) {
  // Bats that are waiting their turn to set off for home aren't stragglers, so the clock stops.
  if @hour == :dawn and census.afield > 0 { return }
  @ticks += 1
  colony_size = census.roosting + census.flying + census.afield
  match @hour {
    :dusk => if census.roosting == 0 { @begin(:midnight) }
    :midnight => if census.flying * 6 < colony_size or @has_lasted(40) { @begin(:dawn) }
    :dawn => {
      // The wait for stragglers starts once nine in ten are home.
      if census.roosting * 10 < colony_size * 9 { @ticks = 0 }
      if census.roosting == colony_size or @has_lasted(30) { @begin(:day) }
    }
    :day => if @has_lasted(3) { self = Night { number: @number + 1 } }
  }
}

fn Night.has_lasted(self, seconds: Int) -> Bool { @ticks >= seconds * ticks_per_second }

fn Night.begin(edit self, hour: Hour) { (@hour, @ticks) = (hour, 0) }
