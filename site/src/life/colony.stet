// The whole colony, and the air that it shares.
import shading { Vec2 }
import ../rules/calls { Tick, tick_seconds, ticks_per_second }
import ../rules/steering
import ./air { Air, Sounding }
import ./bat { Bat }
import ./flyway { Flyway }
import ./night { Census, Hour, Night }
import ./sending { Sending }

pub const usual_size = 3000

// If the way is blocked and this many are in the air, the rest wait.
const most_flying = 1500

// How many bats set off each second.
pub const usual_rush = 45

pub data Catch { hunter: Int, at: Vec2 }

// `soundings` and `catches` are those of the last tick.
pub type Colony {
  pub readonly bats: List<Bat>,
  pub air: Air,
  pub rush: Int = usual_rush,
  pub readonly now: Tick = 0,
  pub readonly night: Night = Night(),
  pub readonly soundings: List<Sounding> = [],
  pub readonly catches: List<Catch> = [],
  pub readonly sending: Sending? = none,
  outward: Flyway = Flyway.outward(0),
  homeward: Flyway = Flyway.homeward(0),
  departures_due: F32 = 0,
}

pub fn Colony.new(size: Size = usual_size) -> Colony {
  Colony { bats: List.filled_by(size, k => Bat(k)), air: Air() }
}

// What the bats have spent, less the price of every call that the air has carried.
spec fn overpaid(bats: [Bat], air: Air) -> Int {
  bats.sum(bat => bat.store.spent) - air.carried.sum(call => call.voice.cost)
}

spec fn slows_if_deaf(before: Bat, after: Bat, now: Tick) -> Bool {
  if before.is_flying() and before.picture.is_blank(now) {
    after.flight.pace < before.flight.pace or after.flight.pace == steering.slowest
  }
}

spec fn is_waiting(bat: Bat, hour: Hour) -> Bool {
  (hour == :dusk and bat.errand == :roosting) or (hour == :dawn and bat.errand == :afield)
}

spec fn keeps_calling(bat: Bat, now: Tick) -> Bool {
  if bat.is_flying() and bat.store.level > 0 {
    bat.awaited is some(call) and (now - call.tick) * 10 < ticks_per_second * 4
  }
}

spec fn hears_back(before: Bat, after: Bat, soundings: [Sounding], now: Tick) -> Bool {
  if before.is_flying() and after.is_flying() and before.finished_call(now) is some(call) {
    any sounding in soundings {
      identical(sounding.call, call)
        and (sounding.received.is_empty() or not after.picture.is_blank(now))
    }
  }
}

spec fn lands_by_ear(before: Bat, after: Bat, now: Tick) -> Bool {
  if before.is_flying() and after.errand == :roosting {
    before.picture.recall(:rock, now) is not none
  }
}

pub fn Colony.step(edit self) {
  // No call gets into the air unpaid, and nothing is paid for that doesn't.
  claim overpaid(@bats, @air) == overpaid(old @bats, old @air)

  // Choruses stay where they're put, from night to night.
  claim identical(@air.crickets, old @air.crickets)

  // No bat that's in the air with no recent echo is let off slowing.
  claim @now == old @now + 1 and @bats.size == old @bats.size
  claim every index, bat in old @bats { slows_if_deaf(bat, @bats[index], @now) }

  // Nor does any get to its perch without a recent echo of rock to find it by.
  claim every index, bat in old @bats { lands_by_ear(bat, @bats[index], @now) }

  // Neither dusk nor dawn ends while a bat is waiting its turn to set off, however low the rush.
  claim if @night.hour != old @night.hour {
    every bat in old @bats { not is_waiting(bat, old @night.hour) }
  }

  // No bat in the air is passed over. It calls if it can pay, and hears whatever gets back.
  claim every bat in @bats { keeps_calling(bat, @now) }
  claim every index, bat in old @bats { hears_back(bat, @bats[index], @soundings, @now) }

  // Each bat is told only what the air brings back of its own call, as that finishes.
  claim before Bat.listen(bat, sounding, _, now, _) {
    now == old @now + 1
      and identical(bat.finished_call(now), some(sounding.call))
      and last Air.sound(_, _, ear) returned heard
      and identical(heard, sounding)
      and identical(ear, bat.body())
  }

  // A sending goes on just while its bat is in the air and over 5 units from the place, for less
  // than 10 seconds. No tick starts one, or gives it more time.
  claim if old @sending is some(sent)
      and @bats[sent.bat].is_flying()
      and not ((@bats[sent.bat].flight.at - sent.to).length() <= 5)
      and @now - sent.since < 10 * ticks_per_second {
    identical(@sending, old @sending)
  } else {
    @sending is none
  }

  // No bat is told of a place unless it's the one that was sent there, within the last 10 seconds.
  claim before Bat.listen(bat, _, _, now, sent_to) {
    if sent_to is some(place) {
      old @sending is some(sent)
        and sent.bat == bat.index
        and identical(sent.to, place)
        and now - sent.since < 10 * ticks_per_second
    }
  }

  @now += 1
  census = @census()
  @keep_time(census)
  if census.flying < most_flying { @set_off() }
  @air.stir(@now)
  @fly()
  @end_sending()
  @listen()
  @call()
}

// The colony a tick later, for claims to name.
pub fn Colony.stepped(self) -> Colony {
  var next = copy self
  next.step()
  next
}

// This takes the place of any other sending.
pub fn Colony.send(edit self, index: Int, to: Vec2) {
  require @bats[index].is_flying()

  claim identical(self, Colony { ..old self, sending: Sending { bat: index, to, since: old @now } })

  @sending = Sending { bat: index, to, since: @now }
}

pub fn Colony.census(self) -> Census {
  claim result.roosting + result.flying + result.afield == @bats.size
  claim result.roosting == @bats.count(bat => bat.errand == :roosting)
  claim result.afield == @bats.count(bat => bat.errand == :afield)

  var census = Census {}
  for bat in @bats {
    match bat.errand {
      :roosting => census.roosting += 1
      :leaving | :returning => census.flying += 1
      :afield => census.afield += 1
    }
  }

  census
}

fn Colony.keep_time(edit self, census: Census) {
  last_number = @night.number
  @night.step(census)
  if @night.number == last_number { return }
  (@outward, @homeward) = (Flyway.outward(@night.number), Flyway.homeward(@night.number))
}

// Bats set off in surges, so the river has crowded reaches and quiet ones.
fn Colony.set_off(edit self) {
  claim every index, bat in old @bats {
    if bat.is_flying() { identical(@bats[index], bat) }
  }

  surge = 1 + (F32(@now) * tick_seconds * 0.55).sin() * 0.45
  @departures_due += F32(@rush) * surge * tick_seconds
  while @departures_due >= 1 {
    @departures_due -= 1
    if @night.hour == :dusk and @bats.find_where(bat => bat.errand == :roosting) is some(index) {
      @bats[index].wake(@outward)
    }

    if @night.hour == :dawn and @bats.find_where(bat => bat.errand == :afield) is some(index) {
      @bats[index].come_back(@homeward, @now)
    }
  }
}

fn Colony.fly(edit self) {
  claim overpaid(@bats, @air) == overpaid(old @bats, old @air)
  claim every index, bat in old @bats { slows_if_deaf(bat, @bats[index], @now) }
  claim every index, bat in old @bats { lands_by_ear(bat, @bats[index], @now) }
  claim every index, bat in old @bats { identical(@bats[index].awaited, bat.awaited) }

  @air.begin_tick(@now)
  @catches.clear()
  for edit bat in @bats {
    if not bat.is_flying() { continue }
    bat.fly(@air.land, edit @air.thicket, @now)
    if bat.hunt(edit @air.swarm, @now) {
      @catches.push(Catch { hunter: bat.index, at: bat.flight.at })
    }

    bat.land_if_home(@homeward, @now)
    @air.add_wing(bat.body())
  }
}

fn Colony.end_sending(edit self) {
  if @sending is some(sent) and sent.is_over(@bats[sent.bat], @now) { @sending = none }
}

fn Colony.listen(edit self) {
  claim overpaid(@bats, @air) == overpaid(old @bats, old @air)
  claim every index, bat in old @bats {
    identical(@bats[index].flight, bat.flight) and @bats[index].errand == bat.errand
  }

  claim every index, bat in old @bats { hears_back(bat, @bats[index], @soundings, @now) }

  // The sent bat is told of its place each time that it listens, and the rest keep to their route.
  claim before Bat.listen(bat, _, _, _, sent_to) {
    if old @sending is some(sent) and sent.bat == bat.index {
      identical(sent_to, some(sent.to))
    } else {
      sent_to is none
    }
  }

  @soundings.clear()
  for edit bat in @bats {
    if not bat.is_flying() { continue }
    call = bat.finished_call(@now) else continue
    sounding = @air.sound(call, bat.body())
    route = if bat.errand == :leaving { @outward } else { @homeward }
    place = if @sending?.bat == bat.index { @sending?.to } else { none }
    bat.listen(sounding, route, @now, sent_to: place)
    @soundings.push(sounding)
  }
}

fn Colony.call(edit self) {
  claim overpaid(@bats, @air) == overpaid(old @bats, old @air)
  claim every index, bat in old @bats {
    identical(@bats[index].flight, bat.flight) and @bats[index].errand == bat.errand
  }

  claim every index, bat in old @bats { identical(@bats[index].picture, bat.picture) }
  claim every bat in @bats { keeps_calling(bat, @now) }

  for edit bat in @bats {
    if bat.is_flying() and bat.call(@now) is some(call) { @air.carry(call) }
  }
}
