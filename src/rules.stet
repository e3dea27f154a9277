// The terms that the claims on a whole day are written in. None of this is built into the program.
part of hive

// Whether each cell of brood was laid today, or else is a day older than it was yesterday.
pub spec fn is_day_older(yesterday: Comb, today: Comb) -> Bool {
  today.cells.size == yesterday.cells.size and every at, cell in today.cells {
    if cell is :brood(age) and age > 0 { yesterday.cells[at] == :brood(age - 1) }
  }
}

// Returns how many of the cells that passed `test` at dawn hold something else by the evening.
pub spec fn cells_lost(dawn: [Cell], evening: [Cell], test: fn(Cell) -> Bool) -> Int {
  range_list(0, min(dawn.size, evening.size))
    .count(at => test(dawn[at]) and evening[at] != dawn[at])
}

// The cells as they'll be tomorrow, before the bees have done any work.
pub spec fn at_dawn(comb: Comb) -> [Cell] { comb.cells.map(cell => cell.tomorrow()) }

pub spec fn brood_lost(yesterday: Comb, today: Comb) -> Int {
  cells_lost(at_dawn(yesterday), today.cells, cell => cell is :brood(_))
}

// While no cell that passes `test` is added, the cells that are lost are the fall in their count.
proof fn count_lost(before: [Cell], after: [Cell], test: fn(Cell) -> Bool) {
  require after.size == before.size
  require every at, cell in after {
    if test(cell) { before[at] == cell }
  }

  claim cells_lost(before, after, test) == before.count(test) - after.count(test)
}

spec fn is_same_brood(before: [Cell], after: [Cell]) -> Bool {
  after.size == before.size and every at, cell in before {
    if cell is :brood(_) { after[at] == cell }
  }
}
