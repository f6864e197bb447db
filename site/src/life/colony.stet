// The whole colony, and the air that it shares.
import shading { Vec2 }
import ../rules/calls { Tick, tick_seconds }
import ./air { Air, Sounding }
import ./bat { Bat }
import ./flyway { Flyway }
import ./night { Census, Night }

pub const usual_size = 3000

// If the way is blocked and this many are in the air, the rest wait.
const most_flying = 1500

// How many bats set off each second.
pub const usual_rush = 45

pub data Catch { hunter: Int, at: Vec2 }

// `soundings` and `catches` are those of the last tick.
pub type Colony {
  pub readonly bats: List<Bat>,
  pub air: Air,
  pub rush: Int = usual_rush,
  pub readonly now: Tick = 0,
  pub readonly night: Night = Night(),
  pub readonly soundings: List<Sounding> = [],
  pub readonly catches: List<Catch> = [],
  outward: Flyway = Flyway.outward(0),
  homeward: Flyway = Flyway.homeward(0),
  departures_due: F32 = 0,
}

pub fn Colony.new(size: Size = usual_size) -> Colony {
  Colony { bats: List.filled_by(size, k => Bat(k)), air: Air() }
}

pub fn Colony.step(edit self) {
  @now += 1
  census = @census()
  @keep_time(census)
  if census.flying < most_flying { @set_off() }
  @air.stir(@now)
  @fly()
  @listen()
  @call()
}

pub fn Colony.census(self) -> Census {
  claim result.roosting + result.flying + result.afield == @bats.size

  var census = Census {}
  for counted, bat in @bats {
    invariant census.roosting + census.flying + census.afield == counted

    match bat.errand {
      :roosting => census.roosting += 1
      :leaving | :returning => census.flying += 1
      :afield => census.afield += 1
    }
  }

  census
}

fn Colony.keep_time(edit self, census: Census) {
  last_number = @night.number
  @night.step(census)
  if @night.number == last_number { return }
  (@outward, @homeward) = (Flyway.outward(@night.number), Flyway.homeward(@night.number))
}

// Bats set off in surges, so the river has crowded reaches and quiet ones.
fn Colony.set_off(edit self) {
  surge = 1 + (F32(@now) * tick_seconds * 0.55).sin() * 0.45
  @departures_due += F32(@rush) * surge * tick_seconds
  while @departures_due >= 1 {
    @departures_due -= 1
    if @night.hour == :dusk and @bats.find_where(bat => bat.errand == :roosting) is some(index) {
      @bats[index].wake(@outward)
    }

    if @night.hour == :dawn and @bats.find_where(bat => bat.errand == :afield) is some(index) {
      @bats[index].come_back(@homeward, @now)
    }
  }
}

fn Colony.fly(edit self) {
  @air.begin_tick(@now)
  @catches.clear()
  for edit bat in @bats {
    if not bat.is_flying() { continue }
    bat.fly(@air.land, edit @air.thicket, @now)
    if bat.hunt(edit @air.swarm, @now) {
      @catches.push(Catch { hunter: bat.index, at: bat.flight.at })
    }

    bat.land_if_home(@homeward)
    @air.add_wing(bat.body())
  }
}

fn Colony.listen(edit self) {
  @soundings.clear()
  for edit bat in @bats {
    if not bat.is_flying() { continue }
    call = bat.finished_call(@now) else continue
    sounding = @air.sound(call, bat.body())
    bat.listen(sounding, if bat.errand == :leaving { @outward } else { @homeward }, @now)
    @soundings.push(sounding)
  }
}

fn Colony.call(edit self) {
  for edit bat in @bats {
    if bat.is_flying() and bat.call(@now) is some(call) { @air.carry(call) }
  }
}
