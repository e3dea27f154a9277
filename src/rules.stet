// The terms for claims about the whole hive, and two lemmas. Those about just its comb, nest,
// pantry or workers are in their modules. None of this is built into the program. Its numbers are
// written out, so that a slip in a constant is caught.
part of hive

// The cells as they'll be tomorrow, before the bees have done any work.
pub spec fn at_dawn(comb: Comb) -> [Cell] { comb.cells.map(cell => cell.tomorrow()) }

// Whether each cell of brood was laid today, or else is a day older than it was yesterday.
pub spec fn is_day_older(yesterday: Comb, today: Comb) -> Bool {
  today.cells.size == yesterday.cells.size and every at, cell in today.cells {
    if cell is :brood(age) and age > 0 { yesterday.cells[at] == :brood(age - 1) }
  }
}

// Returns how many of the cells that passed `test` at dawn hold something else by the evening.
pub spec fn cells_lost(dawn: [Cell], evening: [Cell], test: fn(Cell) -> Bool) -> Int {
  range_list(0, min(dawn.size, evening.size))
    .count(at => test(dawn[at]) and evening[at] != dawn[at])
}

pub spec fn brood_lost(yesterday: Comb, today: Comb) -> Int {
  cells_lost(at_dawn(yesterday), today.cells, cell => cell is :brood(_))
}

spec fn Hive.warm_empty_cells(self) -> Int {
  range_list(0, @comb.cells.size).count(at => @comb.cells[at] is :empty and @nest.warms(at))
}

spec fn Hive.can_reach(self, place: Int, outdoors: Outdoors) -> Bool {
  outdoors.celsius >= 11 or -2 <= place / 56 - @nest.frame <= 2
}

spec fn Hive.is_out_of_food(self, outdoors: Outdoors) -> Bool {
  @pantry.honey == 0
    and @pantry.syrup == 0
    and @pantry.feeder == 0
    and every at, cell in @comb.cells {
      if cell is :honey | :nectar(_) | :syrup { not @can_reach(at, outdoors) }
    }
}

spec fn Hive.is_out_of_pollen(self, outdoors: Outdoors) -> Bool {
  @pantry.pollen == 0 and every at, cell in @comb.cells {
    if cell is :pollen { not @can_reach(at, outdoors) }
  }
}

// Whether the colony couldn't have fed one more larva than it has, for the reason that's reported.
spec fn Hive.lacks_care_for_larvae(self, outdoors: Outdoors) -> Bool {
  if @today.lacked_food > 0 {
    @is_out_of_food(outdoors)
  } else {
    tally(@comb.cells, :larva) >= @workers.max_larvae() or @is_out_of_pollen(outdoors)
  }
}

// Whether the day's work could have turned the cell at this place from `dawn` into `evening`.
spec fn Hive.is_fair_change(
  self,
  place: Int,
  dawn: Cell,
  evening: Cell,
  outdoors: Outdoors,
) -> Bool {
  may_go = match dawn {
    :empty => true
    :bare => @today.made_into_wax > 0
    :brood(age) =>
      (3 <= age < 9 and @today.unfed > 0) or (@today.chilled > 0 and @nest.exposes(place))
    :queen_cell => evening is :empty and @urge == 0
    :pollen | :nectar(_) | :honey | :syrup => true  // A claim on `cells_reused` counts these.
  }

  may_come = match evening {
    :empty => true
    :brood(0) => @nest.warms(place)
    :queen_cell => dawn is :empty and @nest.warms(place)
    :pollen | :nectar(0) => not @nest.has_at_heart(place)
    :syrup => not @nest.has_at_heart(place) and outdoors.celsius >= 11
    :bare | :brood(_) | :nectar(_) | :honey => false
  }

  evening == dawn or (may_go and may_come)
}

// Returns how many of the cells that passed `test` at dawn have been filled with something else.
spec fn cells_reused(dawn: [Cell], evening: [Cell], test: fn(Cell) -> Bool) -> Int {
  range_list(0, min(dawn.size, evening.size))
    .count(at => test(dawn[at]) and evening[at] != dawn[at] and evening[at] is not :empty)
}

// The cells that have to be opened for a meal, given the loads eaten and those that were loose.
spec fn cells_needed(eaten: Int, loose: Int) -> Int { (max(eaten - loose, 0) + 999) / 1000 }

spec fn Hive.foragers_tomorrow(self) -> Int {
  @workers.foragers_after(calendar.month_of(@day + 1).wear)
}

// Every forager fetches nectar, but for a quarter of them who may fetch pollen instead.
spec fn is_days_forage(gathered: Int, foragers: Int, outdoors: Outdoors) -> Bool {
  gathered == foragers * outdoors.nectar or gathered == (foragers - foragers / 4) * outdoors.nectar
}

spec fn adults_meal(workers: Int, foragers: Int, frames: Int, outdoors: Outdoors) -> Int {
  flying = if outdoors.celsius >= 11 and outdoors.sky is not :rainy { foragers } else { 0 }
  4 * workers + flying + 2 * frames * max(12 - outdoors.celsius, 0)
}

spec fn Report.food_eaten(self) -> Int { @honey_eaten + @syrup_eaten }

// The bees never eat more than their meals, and eat less only on a day when some die or swarm.
spec fn Hive.has_eaten_its_meals(self, yesterday: Hive, outdoors: Outdoors) -> Bool {
  foragers = yesterday.foragers_tomorrow()
  adults = adults_meal(@workers_at_dawn(), foragers, @comb.frame_count(), outdoors)
  meals = adults + 45 * tally(at_dawn(yesterday.comb), :larva) + 40 * @today.swarmed
  losses = @today.starved + @today.unfed + @today.chilled + @today.swarmed
  @today.food_eaten() == meals
    or (@today.food_eaten() < meals and (losses > 0 or @workers.count() == 0))
}

spec fn Report.honey_gain(self) -> Int { @gathered - @honey_eaten - @made_into_wax - @turned_away }

// The honey that the colony woke up with, going by what it has now and by today's report.
spec fn Hive.honey_at_dawn(self) -> Int { honey_loads(@pantry, @comb) - @today.honey_gain() }

spec fn Hive.syrup_at_dawn(self) -> Int { syrup_loads(@pantry, @comb) + @today.syrup_eaten }

// The loads of wax that it would have taken at dawn to build all of the foundation.
spec fn Hive.wax_at_dawn(self) -> Int { 200 * tally(@comb.cells, :bare) + @today.made_into_wax }

spec fn Hive.workers_at_dawn(self) -> Int { @workers.count() + @today.starved + @today.swarmed }

// This and `brood_at_dawn` hold until noon, when the bees begin to fill cells.
spec fn Hive.pollen_at_dawn(self) -> Int {
  pollen_loads(@pantry, @comb) - @today.pollen_gathered + @today.pollen_eaten
}

spec fn Hive.brood_at_dawn(self) -> Int { brood_cells(@comb.cells) + @today.chilled + @today.unfed }

// All of the honey, syrup and wax that was gained or used is in today's report, and no frame came
// or went. Storing syrup and laying eggs claim just this much of `is_chore`.
spec fn keeps_accounts(before: Hive, after: Hive) -> Bool {
  after.honey_at_dawn() == before.honey_at_dawn()
    and after.syrup_at_dawn() == before.syrup_at_dawn()
    and after.wax_at_dawn() == before.wax_at_dawn()
    and after.comb.cells.size == before.comb.cells.size
}

// A chore like this adds no brood, syrup or workers, and reports any bees that it loses. It reports
// any food or pollen that it gains or uses.
spec fn is_chore(before: Hive, after: Hive) -> Bool {
  larvae_lost = tally(before.comb.cells, :larva) - tally(after.comb.cells, :larva)
  keeps_accounts(before, after)
    and tally(after.comb.cells, :syrup) <= tally(before.comb.cells, :syrup)
    and after.pantry.feeder <= before.pantry.feeder
    and after.pollen_at_dawn() == before.pollen_at_dawn()
    and after.workers_at_dawn() == before.workers_at_dawn()
    and after.brood_at_dawn() == before.brood_at_dawn()
    and 0 <= larvae_lost <= brood_cells(before.comb.cells) - brood_cells(after.comb.cells)
    and every at, cell in after.comb.cells {
      if cell is :brood(_) { before.comb.cells[at] == cell }
    }
}

// The first day on which a swarm could leave, going by what the player is told. With no warning,
// all 12 days of one are still to come.
spec fn Hive.soonest_swarm(self) -> Int { @day + (@swarm_warning()?.days_left else 13) }

// The cause of a swarm, as NOTES.md gives it. April to July are the first 122 days of the year.
spec fn Hive.is_congested(self) -> Bool {
  @day % 365 < 122
    and 3 * @workers.count() > 2 * @comb.cells.count(cell => cell is not :bare)
    and @warm_empty_cells() < calendar.month_of(@day).eggs
}

// The comb's cells, with `replacement` in place of `count` frames from `first` on.
pub spec fn with_frames(comb: Comb, first: Int, count: Int, replacement: [Cell]) -> [Cell] {
  comb.cells[..first * 56] + replacement + comb.cells[(first + count) * 56..]
}

spec fn has_young(cells: [Cell]) -> Bool {
  any cell in cells { cell is :brood(_) | :queen_cell }
}

// While no cell that passes `test` is added, the cells that are lost are the fall in their count.
proof fn count_lost(before: [Cell], after: [Cell], test: fn(Cell) -> Bool) {
  require after.size == before.size
  require every at, cell in after {
    if test(cell) { before[at] == cell }
  }

  claim cells_lost(before, after, test) == before.count(test) - after.count(test)
}

// Brood, food and pollen only leave cells before noon, and only go into empty ones after it.
proof fn lost_by_noon(dawn: [Cell], noon: [Cell], evening: [Cell]) {
  require noon.size == dawn.size, evening.size == dawn.size
  require every at, cell in noon { cell == dawn[at] or cell is :empty | :queen_cell }
  require every at, cell in noon {
    cell is :empty or evening[at] == cell or (cell is not :brood(_) and evening[at] is :empty)
  }

  require every at, cell in evening {
    if cell is :brood(_) { cell == noon[at] or cell != dawn[at] }
  }

  claim cells_lost(dawn, evening, cell => cell is :brood(_))
    == brood_cells(dawn) - brood_cells(noon)
  claim cells_reused(dawn, evening, cell => cell is :honey | :nectar(_))
    <= honey_cells(dawn) - honey_cells(noon)
  claim cells_reused(dawn, evening, cell => cell is :pollen)
    <= tally(dawn, :pollen) - tally(noon, :pollen)
  claim cells_reused(dawn, evening, cell => cell is :syrup)
    <= tally(dawn, :syrup) - tally(noon, :syrup)

  // The same argument gives each of the four.
  count_lost(dawn, noon, cell => cell is :brood(_))
  count_lost(dawn, noon, cell => cell is :honey | :nectar(_))
  count_lost(dawn, noon, cell => cell is :pollen)
  count_lost(dawn, noon, cell => cell is :syrup)
}
