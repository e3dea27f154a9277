// What one cell can hold, and how that changes overnight.
//
// The whole program uses these words in the same way:
// - "Honey" includes nectar, as the screen's Honey figure does. A `:honey` cell is "ripe honey".
// - "Food" is honey or syrup. Pollen is always named apart.

const egg_days = 3
const larva_days = 6
const capped_days = 12
pub const brood_days = egg_days + larva_days + capped_days
const ripening_days = 4

// An age is the number of nights that have passed, so an egg is 0 on the day that it's laid.
pub type BroodAge = Int where 0 <= it < brood_days
pub type NectarAge = Int where 0 <= it < ripening_days

pub type Cell =
  | bare  // Foundation on which no cell has been built yet.
  | empty
  | brood(BroodAge)
  | queen_cell
  | pollen
  | nectar(NectarAge)
  | honey
  | syrup

// What a beekeeper would call a cell at a glance.
pub type Kind = bare | empty | egg | larva | capped | queen_cell | pollen | nectar | honey | syrup

pub fn Cell.kind(self) -> Kind {
  claim (result is :egg) == (self is :brood(0..=2))
  claim (result is :larva) == (self is :brood(3..=8))
  claim (result is :capped) == (self is :brood(9..=20))

  match self {
    :bare => :bare
    :empty => :empty
    :brood(age) if age < egg_days => :egg
    :brood(age) if age < egg_days + larva_days => :larva
    :brood(_) => :capped
    :queen_cell => :queen_cell
    :pollen => :pollen
    :nectar(_) => :nectar
    :honey => :honey
    :syrup => :syrup
  }
}

// Syrup is counted apart from these, since it never becomes honey.
pub fn Cell.is_honey_or_nectar(self) -> Bool { self is :nectar(_) | :honey }

pub fn Cell.is_food(self) -> Bool { @is_honey_or_nectar() or self is :syrup }

pub fn Cell.is_alive(self) -> Bool { self is :brood(_) | :queen_cell }

pub fn Cell.emerges_tomorrow(self) -> Bool {
  claim result == (self is :brood(20))

  self == :brood(brood_days - 1)
}

pub fn Cell.tomorrow(self) -> Cell {
  // The claims on a whole day start from this, so it has its own.
  claim if self is :brood(age) {
    if age < 20 { result is :brood(next) and next == age + 1 } else { result is :empty }
  }

  claim if self is :nectar(age) {
    if age < 3 { result is :nectar(next) and next == age + 1 } else { result is :honey }
  }

  claim if self is not :brood(_) | :nectar(_) { result == self }

  match self {
    :brood(age) => if @emerges_tomorrow() { :empty } else { :brood(age + 1) }
    :nectar(age) => if age + 1 == ripening_days { :honey } else { :nectar(age + 1) }
    :bare | :empty | :queen_cell | :pollen | :honey | :syrup => self
  }
}
