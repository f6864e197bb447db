// Moths, which flutter about until they're eaten or fly off.
import math { tau }
import shading { Vec2, direction, noise, random, vec2 }
import ../rules/calls { tick_seconds, ticks_per_second }
import ./land { Land }

pub const most_moths = 120

// After this long a moth climbs away over the valley, and by twice this it's gone.
const stay_ticks = 40 * ticks_per_second

// `whim` makes each moth wander in its own way. Its age is in ticks.
pub data Moth { at: Vec2, velocity: Vec2, whim: F32, dodges_left: Int, age: Int = 0 }

// A slot passes from one moth to the next, so an echo that's older than a moth was another's.
pub fn Moth.was_aloft(self, ticks_ago: Int) -> Bool { ticks_ago < @age }

// A moth keeps its slot for life, so that an echo can say which one it came from.
pub type Swarm {
  pub readonly slots: List<Moth?>,
  pub readonly released: Int = 0,
  pub readonly eaten: Int = 0,
  pub readonly escaped: Int = 0,
}
  // Every moth is accounted for, so none can be eaten twice.
  claim @released == @eaten + @escaped + @slots.count(slot => slot is not none)

pub fn Swarm.new() -> Swarm { Swarm { slots: List.filled(most_moths, none) } }

pub fn Swarm.aloft(self) -> Int { @released - @eaten - @escaped }

// Releases fewer if the air is full.
pub fn Swarm.release(edit self, at: Vec2, count: Int) {
  for _ in 0..count { @release_one(at) }
}

fn Swarm.release_one(edit self, at: Vec2) {
  free = @slots.find_where(slot => slot is none) else return
  whim = random(@released)
  velocity = direction(whim * tau) * (6 + random(free + 500) * 16)
  @slots[free] = Moth { at, velocity, whim, dodges_left: free % 12 }
  @released += 1
}

// A bat strikes at a moth. Returns whether it caught it.
pub fn Swarm.snatch(edit self, slot: Int, mouth: Vec2) -> Bool {
  claim @eaten == old @eaten + (if result { 1 } else { 0 })
  claim if result { @slots[slot] is none }

  var moth = @slots[slot] else return false
  if (moth.at - mouth).length() > 0.7 or moth.is_darting() { return false }
  if moth.dodges_left > 0 {
    moth.dodge()
    @slots[slot] = moth
    return false
  }

  @slots[slot] = none
  @eaten += 1
  true
}

pub fn Swarm.flutter(edit self, ground: Land) {
  for slot in 0..@slots.size { @flutter_one(slot, ground) }
}

fn Swarm.flutter_one(edit self, slot: Int, ground: Land) {
  var moth = @slots[slot] else return
  moth.flutter(ground)
  if land.is_in_sight(moth.at) and moth.age < 2 * stay_ticks {
    @slots[slot] = moth
  } else {
    @slots[slot] = none
    @escaped += 1
  }
}

fn Moth.flutter(edit self, ground: Land) {
  @age += 1
  wander = direction(noise(vec2(@whim * 900, F32(@age) * 0.012)) * 19) * 4.5
  climb = vec2(0, if @age > stay_ticks { -4 } else { -0.3 })
  @velocity = @velocity.mix(wander + climb, 0.05)
  @at = ground.keep_out(@at + @velocity * tick_seconds)
}

// A moth darts out of a bat's jaws, until it's too tired to.
fn Moth.dodge(edit self) {
  @dodges_left -= 1
  @velocity = direction(random(@age) * tau + @whim * 50) * 17
}

fn Moth.is_darting(self) -> Bool { @velocity.length() > 5.5 }
