// A bat's store of energy, in whole units. Other modules can change a Store only through these
// methods, so its books balance whatever they do.

pub const capacity = 1000

pub type Energy = Int where 0 <= it <= capacity

// Every unit that a bat has ever eaten is either still in its store or has been spent.
pub type Store { pub readonly level: Energy, pub readonly eaten: Int, pub readonly spent: Int }
  claim @spent >= 0 and @level + @spent == @eaten

pub fn Store.new(level: Energy) -> Store {
  claim result.level == level and result.spent == 0

  Store { level, eaten: level, spent: 0 }
}

// Pays the whole cost, or else pays nothing and returns false.
pub fn Store.pay(edit self, cost: Energy) -> Bool {
  claim result == (old @level >= cost)
  claim if result { @level == old @level - cost and @spent == old @spent + cost }
  claim if not result { identical(self, old self) }

  if @level < cost { return false }
  @level -= cost
  @spent += cost
  true
}

// Whatever doesn't fit is left uneaten.
pub fn Store.eat(edit self, meal: Energy) {
  claim @level == min(old @level + meal, capacity) and @spent == old @spent

  swallowed = min(meal, capacity - @level)
  @level += swallowed
  @eaten += swallowed
}
