// The whole colony, and the air that it shares.
import ../rules/calls { Tick, ticks_per_second }
import ./air { Air, Sounding }
import ./bat { Bat }
import ./flyway { Flyway }

pub const usual_size = 3000

// How many bats set off each second.
const rush = 45

// `soundings` has the calls whose echoes came in during the last tick.
pub type Colony {
  pub readonly bats: List<Bat>,
  pub readonly air: Air,
  pub readonly now: Tick = 0,
  pub readonly soundings: List<Sounding> = [],
  outward: Flyway = Flyway.outward(0),
  woken: Int = 0,
}

pub fn Colony.new(size: Size = usual_size) -> Colony {
  Colony { bats: List.filled_by(size, k => Bat(k)), air: Air() }
}

pub fn Colony.step(edit self) {
  @now += 1
  @wake()
  @fly()
  @listen()
  @call()
}

fn Colony.wake(edit self) {
  while @woken < min(@now * rush / ticks_per_second, @bats.size) {
    @bats[@woken].wake(@outward)
    @woken += 1
  }
}

fn Colony.fly(edit self) {
  @air.begin_tick(@now)
  for edit bat in @bats {
    if not bat.is_flying() { continue }
    bat.fly(@air.land, @now)
    @air.add_wing(bat.body())
  }
}

fn Colony.listen(edit self) {
  @soundings.clear()
  for edit bat in @bats {
    if not bat.is_flying() { continue }
    call = bat.finished_call(@now) else continue
    sounding = @air.sound(call, bat.body())
    bat.listen(sounding, @outward, @now)
    @soundings.push(sounding)
  }
}

fn Colony.call(edit self) {
  for edit bat in @bats {
    if bat.is_flying() and bat.call(@now) is some(call) { @air.carry(call) }
  }
}
