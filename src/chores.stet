// The chores that `Hive.pass_day` is made of, in the day's order. Each claims what the proofs about
// a whole day need of it. Those that have to do with swarms are in swarming.stet.
part of hive

const wax_loads = 200  // The nectar that it takes to build one cell.
const builders_per_cell = 4
const pollen_cells_wanted = 32
const chill_celsius = 18  // Exposed brood dies on days that are cooler than this.
const max_chilled = 4     // In a day.

fn Hive.chill_brood(edit self) {
  claim is_chore(old self, self)
  claim every at, cell in old @comb.cells {
    @comb.cells[at] == cell
      or (cell is :brood(_)
        and @comb.cells[at] is :empty
        and @nest.exposes(at)
        and @today.chilled > 0)
  }

  claim @today.chilled == old @today.chilled
    or (@outdoors().celsius < 18 and @today.chilled <= old @today.chilled + 4)

  if @outdoors().celsius >= chill_celsius { return }

  exposed = @nest.outward(@comb).filter(place => @nest.is_exposed(place))
  @today.chilled += @comb.change(exposed, max_chilled, :larva, :empty)
  @today.chilled += @comb.change(exposed, max_chilled - @today.chilled, :egg, :empty)
  @today.chilled += @comb.change(exposed, max_chilled - @today.chilled, :capped, :empty)
}

fn Hive.forage(edit self) {
  claim is_chore(old self, self)
  claim is_days_forage(@today.gathered - old @today.gathered, @workers.doing(:forager), @outdoors())
  claim @today.pollen_gathered - old @today.pollen_gathered
    <= @workers.doing(:forager) / 4 * @outdoors().pollen

  outdoors = @outdoors()
  foragers = @workers.doing(:forager)
  for_pollen = if @comb.count(:pollen) < pollen_cells_wanted { foragers / 4 } else { 0 }
  nectar = (foragers - for_pollen) * outdoors.nectar
  @today.gathered += nectar
  @pantry.honey += nectar
  pollen = for_pollen * outdoors.pollen
  @today.pollen_gathered += pollen
  @pantry.pollen += pollen
}

// Every meal is eaten by this. Returns the loads of honey and syrup together.
fn Hive.eat_food(edit self, places: [Place], wanted: Size) -> Size {
  claim is_chore(old self, self)

  meal = @pantry.eat(edit @comb, places, wanted)
  @today.honey_eaten += meal.honey
  @today.syrup_eaten += meal.syrup
  meal.honey + meal.syrup
}

// A fifth of the workers who go without food die that day.
fn Hive.feed_adults(edit self) {
  claim is_chore(old self, self)
  claim only_empties(old @comb.cells, @comb.cells, cell => cell.is_food())
  claim honey_cells(@comb.cells) == honey_cells(old @comb.cells) or @pantry.honey < 1000
  claim @pantry.honey <= max(old @pantry.honey, 999)
  claim @today.food_eaten() <= old (@today.food_eaten() + @adult_appetite())
  claim @today.food_eaten() == old (@today.food_eaten() + @adult_appetite())
    or @today.starved > 0
    or @workers.count() == 0
  claim if @today.starved > old @today.starved { @is_out_of_food(@outdoors()) }

  appetite = @adult_appetite()
  eaten = @eat_food(@places_in_reach(), appetite)
  if eaten < appetite {
    starved = (@workers.count() * (appetite - eaten)).ceil_div(5 * appetite)
    @today.starved += starved
    @workers.lose_oldest(starved)
  }
}

// A larva needs a nurse, pollen and food every day.
fn Hive.feed_larvae(edit self) {
  claim is_chore(old self, self)
  claim only_empties(old @comb.cells, @comb.cells, cell => {
    cell is :pollen | :nectar(_) | :honey | :syrup or (cell is :brood(3..=8) and @today.unfed > 0)
  })

  claim honey_cells(@comb.cells) == honey_cells(old @comb.cells) or @pantry.honey < 1000
  claim @pantry.honey <= max(old @pantry.honey, 999)
  claim @pantry.pollen < 1000 or tally(@comb.cells, :pollen) == tally(old @comb.cells, :pollen)
  claim @today.pollen_eaten <= old @today.pollen_eaten + 30 * tally(old @comb.cells, :larva)
  claim @today.food_eaten() <= old (@today.food_eaten() + 45 * tally(@comb.cells, :larva))
  claim @today.food_eaten() == old (@today.food_eaten() + 45 * tally(@comb.cells, :larva))
    or @today.unfed > 0
  claim if @today.unfed > old @today.unfed { @lacks_care_for_larvae(@outdoors()) }
  claim @today.lacked_food <= @today.unfed - old @today.unfed
  claim if old @is_out_of_food(@outdoors()) { @is_out_of_food(@outdoors()) }

  larvae = @comb.count(:larva)
  places = @places_in_reach()
  nursed = min(larvae, @workers.max_larvae())
  pollen = @pantry.eat_pollen(edit @comb, places, nursed * larva_pollen)
  @today.pollen_eaten += pollen
  with_pollen = pollen / larva_pollen
  fed = @eat_food(places, with_pollen * larva_food) / larva_food
  @today.lacked_food = with_pollen - fed
  @lose_unfed(larvae - fed)
}

// The larvae at the edge are the first to go without.
fn Hive.lose_unfed(edit self, larvae: Size) {
  proved require larvae <= tally(@comb.cells, :larva)

  claim is_chore(old self, self)
  claim only_empties(old @comb.cells, @comb.cells, cell => cell is :brood(3..=8) and larvae > 0)
  claim @today.unfed == old @today.unfed + larvae
  claim tally(@comb.cells, :larva) == tally(old @comb.cells, :larva) - larvae

  inward = @nest.outward(@comb).reversed()
  prove every at in 0..@comb.cells.size { inward.has(at) }
  @today.unfed += @comb.change(inward, larvae, :larva, :empty)
  prove tally(@comb.cells, :larva) == @comb.cells.count(cell => cell.kind() == :larva)
}

// Builders make wax only from nectar that's left over from today's foraging.
fn Hive.build(edit self) {
  claim is_chore(old self, self)
  claim only_empties(
    old @comb.cells,
    @comb.cells,
    cell => cell is :bare and @today.made_into_wax > 0,
  )

  claim honey_cells(@comb.cells) == honey_cells(old @comb.cells)
    and @pantry.honey <= old @pantry.honey
  claim @today.made_into_wax - old @today.made_into_wax
    <= max(@today.gathered - @today.honey_eaten, 0)

  spare = max(@today.gathered - @today.honey_eaten, 0)
  cells = min(@workers.doing(:builder) / builders_per_cell, spare / wax_loads)
  wax = wax_loads * @comb.change(@nest.outward(@comb), cells, :bare, :empty)
  @today.made_into_wax += wax
  @pantry.honey -= wax
}

// This is work indoors, so rain doesn't stop it.
fn Hive.store_syrup(edit self) {
  claim @pantry == Pantry { ..old @pantry, feeder: @pantry.feeder }
  claim keeps_accounts(old self, self)
  claim tally(@comb.cells, :larva) == tally(old @comb.cells, :larva)
  claim 0 <= old @pantry.feeder - @pantry.feeder <= 3
  claim if old @is_out_of_food(@outdoors()) { @is_out_of_food(@outdoors()) }
  claim if old @is_out_of_pollen(@outdoors()) { @is_out_of_pollen(@outdoors()) }
  claim every at, cell in old @comb.cells {
    @comb.cells[at] == cell
      or (cell is :empty
        and @comb.cells[at] is :syrup
        and not @nest.has_at_heart(at)
        and @outdoors().celsius >= 11)
  }

  if @outdoors().is_cold() or @is_dead() { return }
  @pantry.store_syrup(edit @comb, @nest)
}

fn Hive.lay_eggs(edit self) {
  claim keeps_accounts(old self, self)
  claim tally(@comb.cells, :larva) == tally(old @comb.cells, :larva)

  // The queen changes only warm, empty cells.
  claim every at, cell in @comb.cells {
    cell == (old @comb.cells)[at]
      or (cell is :brood(0) and (old @comb.cells)[at] is :empty and @nest.warms(at))
  }

  // She lays all that she wants to, unless she runs out of room.
  claim new_eggs(@comb.cells) == new_eggs(old @comb.cells) + @today.laid
  claim @today.laid <= old @eggs_wanted()
  claim @today.laid == old @eggs_wanted() or every at, cell in @comb.cells {
    if cell is :empty { not @nest.warms(at) }
  }

  @today.laid = @comb.change(@warm_places(), @eggs_wanted(), :empty, :brood(0))
}
