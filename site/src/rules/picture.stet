// A bat's picture of its surroundings. It takes only Received echoes, so a masked one can't get in.
import ./calls { Tick, ticks_per_second }
import ./hearing { Echo, Received, Source }

// An echo is recent for this many ticks, which is 0.6 seconds.
pub const recent_ticks = 36

// Near echoes are loud enough to come through most noise, so it's the far ones that a bat misses
// first. Its picture is stale once it has gone `fresh_ticks` without any.
pub const far_distance: F32 = 14
const fresh_ticks = 24

// The other claims count in ticks, and this ties them to the times that README.md gives.
claim recent_ticks * 10 == ticks_per_second * 6 and fresh_ticks * 10 == ticks_per_second * 4

pub data Memory { received: Received, tick: Tick }

// For each kind of Source, the nearest echo of the last call that brought any.
pub type Picture { pub readonly memories: [Memory?; 4], pub readonly last_far_echo: Tick? }

pub fn Picture.new() -> Picture {
  claim every memory in result.memories { memory is none }
  claim result.last_far_echo is none

  Picture { memories: [none, none, none, none], last_far_echo: none }
}

pub fn Picture.note(edit self, received: Received, now: Tick) {
  claim not @is_blank(now)
  claim @memories[Int(received.echo.source)]?.tick == now
  claim @last_far_echo
    == if received.echo.distance >= far_distance { some(now) } else { old @last_far_echo }

  // Nothing but this echo gets in, and no older one is made to seem recent.
  claim every slot, memory in @memories {
    identical(memory, (old @memories)[slot])
      or (slot == Int(received.echo.source)
        and memory is some(kept)
        and identical(kept.received, received)
        and kept.tick == now)
  }

  echo = received.echo
  if echo.distance >= far_distance { @last_far_echo = now }
  if @memories[Int(echo.source)] is some(kept) and kept.tick == now {
    if kept.received.echo.distance <= echo.distance { return }
  }

  @memories[Int(echo.source)] = Memory { received, tick: now }
}

// The echo from this kind of source, if there's a recent one.
pub fn Picture.recall(self, source: Source, now: Tick) -> read Echo? {
  claim (result is not none)
    == (@memories[Int(source)] is some(kept) and now - kept.tick <= recent_ticks)
  claim if result is some(echo) {
    @memories[Int(source)] is some(kept)
      and identical(echo, kept.received.echo)
      and echo.strength > kept.received.noise
      and now - kept.tick <= recent_ticks
  }

  memory = try @memories[Int(source)]
  if now - memory.tick > recent_ticks { return none }
  memory.received.echo
}

// Whether the bat has no recent echo at all.
pub fn Picture.is_blank(self, now: Tick) -> Bool {
  claim result == (every memory in @memories {
    if memory is some(kept) { now - kept.tick > recent_ticks }
  })

  not @memories.any(memory => memory is some(kept) and now - kept.tick <= recent_ticks)
}

pub fn Picture.is_stale(self, now: Tick) -> Bool {
  claim result == not (@last_far_echo is some(tick) and now - tick <= fresh_ticks)

  last = @last_far_echo else return true
  now - last > fresh_ticks
}
