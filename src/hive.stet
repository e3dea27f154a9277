// The colony, and what it does in a day.
part chores, keeper, rules, swarming

import ./calendar { Day }
import ./cell { BroodAge, Cell, Kind, brood_days }
import ./comb {
  Comb, Place, Spot, brood_cells, frame_size, honey_cells, max_frames, new_eggs, only_empties,
  tally,
}
import ./meadow { Outdoors }
import ./nest { Nest }
import ./pantry { Pantry, feeder_cells, honey_loads, loads_per_cell, pollen_loads, syrup_loads }
import ./workers { Workers }

// These are in loads a day.
const worker_food = 4
const flying_food = 1
const heating_food = 2  // For each frame, and each degree below 12°C.
const larva_food = 45
const larva_pollen = 30

// What happened in one day.
pub data Report {
  emerged: Size = 0,
  laid: Size = 0,
  chilled: Size = 0,  // Brood that died of cold.
  unfed: Size = 0,    // Larvae that died for lack of a nurse, pollen or food.
  starved: Size = 0,  // Workers that died of hunger.
  swarmed: Size = 0,  // Workers that left with the old queen.

  // Those of the unfed larvae that had a nurse and pollen, but no food.
  lacked_food: Size = 0,

  // These are loads of honey.
  gathered: Size = 0,
  honey_eaten: Size = 0,
  made_into_wax: Size = 0,
  turned_away: Size = 0,

  // These are loads of pollen.
  pollen_gathered: Size = 0,
  pollen_eaten: Size = 0,

  syrup_eaten: Size = 0,  // In loads.
}

// The hive as it is on the evening of `day`.
pub type Hive {
  pub readonly seed: u32,
  pub readonly day: Day = 0,
  pub readonly comb: Comb,
  pub readonly nest: Nest,
  pub readonly workers: Workers,
  pub readonly pantry: Pantry = Pantry {},
  pub readonly today: Report = Report {},
  pub readonly urge: Urge = 0,
  pub readonly days_until_queen: Size = 0,  // This is 0 while there's a laying queen.
  pub readonly harvested: Size = 0,         // Cells of ripe honey, since the first day.
  pub readonly poured: Size = 0,            // Cells of syrup, since the first day.
}
  claim @nest.frame < @comb.cells.size / 56
  claim @urge == 0 or @days_until_queen == 0

  // There are queen cells to see for the last 7 steps before a swarm.
  claim @urge <= 5 or @comb.cells.has(:queen_cell)

  // Nothing that the bees or the beekeeper do makes a swarm due sooner than the player was told.
  claim every pub method { @soonest_swarm() >= old @soonest_swarm() }

  // Nothing that the beekeeper does changes the forecast, or the workers.
  claim every pub method except [pass_day] {
    identical(@workers, old @workers) and every age: BroodAge {
      @comb.cells.count(cell => cell == :brood(age))
        == (old @comb.cells).count(cell => cell == :brood(age))
    }
  }

// Returns a small, healthy colony that has come through the winter on five frames.
pub fn Hive.new(seed: u32) -> Hive {
  workers = Workers.of_all_ages(130)
  var comb = Comb.new(5)
  nest = Nest { frame: 2 }.settled(comb, workers.count(), calendar.usual_celsius(0))
  places = nest.outward(comb)
  for age in reverse 0..brood_days { _ = comb.change(places, 4, :empty, :brood(age)) }
  _ = comb.change(places.filter(place => not nest.is_warm(place)), 20, :empty, :pollen)
  _ = comb.change(places.reversed(), 50, :empty, :honey)
  Hive { seed, comb, nest, workers }
}

pub fn Hive.is_dead(self) -> Bool { @workers.count() == 0 }

pub fn Hive.outdoors(self) -> Outdoors { meadow.outdoors(@seed, @day) }

// The cells of food that the colony has to live on, the feeder's included.
pub fn Hive.food(self) -> Size { @comb.cells.count(cell => cell.is_food()) + @pantry.feeder }

// The cells by which the food exceeds the month's need. It's negative if it falls short.
pub fn Hive.surplus(self) -> Int { @food() - calendar.food_need(@day) }

// Returns today's nest, in the place where it'll be for tomorrow's meals.
pub fn Hive.nest_tomorrow(self) -> Nest {
  // Tonight's new workers leave their cells before the nest moves.
  var dawn = copy @comb
  _ = dawn.pass_night()
  @nest.moved(dawn)
}

fn Hive.warm_places(self) -> List<Place> {
  claim result == @nest.outward(@comb).filter(place => @nest.warms(place))

  @nest.outward(@comb).filter(place => @nest.is_warm(place))
}

// The places that the bees can take food or pollen from today, nearest first.
fn Hive.places_in_reach(self) -> List<Place> {
  claim every at in 0..@comb.cells.size { result.has(at) == @can_reach(at, @outdoors()) }

  is_cold = @outdoors().is_cold()
  @nest.outward(@comb).filter(place => not is_cold or @nest.is_in_reach(place))
}

pub fn Hive.laying_room(self) -> Size {
  claim result == @warm_empty_cells()

  @warm_places().count(place => @comb.cells[place] is :empty)
}

// The eggs that the queen would lay today if she had room. She holds back for lack of nurses,
// pollen or food.
pub fn Hive.eggs_wanted(self) -> Size {
  claim if result > 0 {
    tally(@comb.cells, :pollen) > 0
      and honey_cells(@comb.cells) + tally(@comb.cells, :syrup) + @pantry.feeder > 0
  }

  claim 7 * result <= @workers.max_larvae()

  if @days_until_queen > 0 or @comb.count(:pollen) == 0 or @food() == 0 { return 0 }
  min(calendar.month_of(@day).eggs, @workers.max_eggs())
}

// The loads of food that the adults need today. Each frame adds to the cost of heating the hive.
fn Hive.adult_appetite(self) -> Size {
  claim result
    == adults_meal(@workers.count(), @workers.doing(:forager), @comb.frame_count(), @outdoors())

  outdoors = @outdoors()
  flight = if outdoors.can_fly() { @workers.doing(:forager) * flying_food } else { 0 }
  heating = max(12 - outdoors.celsius, 0) * @comb.frame_count() * heating_food
  @workers.count() * worker_food + flight + heating
}

// The days that this many cells of food would feed the colony, at today's rate.
pub fn Hive.days_fed_by(self, cells: Size) -> Size {
  require not @is_dead()

  cells * loads_per_cell / (@adult_appetite() + @comb.count(:larva) * larva_food)
}

pub fn Hive.pass_day(edit self) {
  claim @day == old @day + 1 and @seed == old @seed
  claim @harvested == old @harvested and @poured == old @poured

  // Brood can't skip a day, and only brood that has had its 21 days becomes workers.
  claim is_day_older(old @comb, @comb)
  claim @today.emerged == (old @comb.cells).count(cell => cell is :brood(20))

  // All of the brood that's lost is reported. Those who emerge join the colony, and workers leave
  // it only by old age, hunger or a swarm.
  claim brood_lost(old @comb, @comb) == @today.chilled + @today.unfed
  claim @workers_at_dawn()
    == old @workers.count()
      - (old @workers).worn_out_by(calendar.month_of(@day).wear)
      + @today.emerged

  // Nobody is reported dead of cold on a mild day, or of hunger with food in reach.
  claim if @today.chilled > 0 { @outdoors().celsius < 18 and @today.chilled <= 4 }
  claim if @today.starved > 0 { @is_out_of_food(@outdoors()) }
  claim if @today.unfed > 0 and @today.swarmed == 0 { @lacks_care_for_larvae(@outdoors()) }
  claim @today.lacked_food <= @today.unfed

  // Every new egg is in a warm cell.
  claim every at, cell in @comb.cells {
    if cell is :brood(0) { @nest.warms(at) }
  }

  // The queen lays no more than the month's eggs, and none for 18 days after a swarm.
  claim new_eggs(@comb.cells) == @today.laid
  claim @today.laid <= if old @days_until_queen > 0 { 0 } else { calendar.month_of(@day).eggs }
  claim if @today.swarmed > 0 { @days_until_queen == 18 }
  claim @days_until_queen == max(old @days_until_queen - 1, 0) or old @urge == 12

  // The nest goes just where the warnings about food expected it to.
  claim @nest.frame == (old self).nest_tomorrow().frame
  claim (@nest.frame - old @nest.frame).abs() <= 1

  // Nothing takes the place of brood or a queen cell, unless that has died or been torn down.
  claim every at, cell in @comb.cells {
    @is_fair_change(at, at_dawn(old @comb)[at], cell, @outdoors())
  }

  // Nor does anything take the place of food or pollen, beyond the cells opened for today's meals.
  claim cells_reused(at_dawn(old @comb), @comb.cells, cell => cell is :honey | :nectar(_))
    <= cells_needed(@today.honey_eaten, old @pantry.honey + @today.gathered)
  claim cells_reused(at_dawn(old @comb), @comb.cells, cell => cell is :pollen)
    <= cells_needed(@today.pollen_eaten, old @pantry.pollen + @today.pollen_gathered)
  claim cells_reused(at_dawn(old @comb), @comb.cells, cell => cell is :syrup)
    <= cells_needed(@today.syrup_eaten, old @pantry.syrup)
  claim @today.pollen_eaten <= 30 * tally(at_dawn(old @comb), :larva)

  // A swarm comes only after 12 days of warning, each of them brought on by crowding.
  claim @urge <= old @urge + 1
  claim if @urge > old @urge { @is_congested() }
  claim if @days_until_queen == 0 and not @is_congested() { @urge == max(old @urge - 1, 0) }
  claim if @today.swarmed > 0 { old @urge == 12 and @day == old @soonest_swarm() }
  claim if @today.swarmed > 0 {
    @day % 365 < 122 and @today.swarmed == (@workers.count() + @today.swarmed) / 2
  }

  // All of the honey is accounted for.
  claim honey_loads(@pantry, @comb) == old honey_loads(@pantry, @comb) + @today.honey_gain()
  claim @pantry.honey < 1000

  // Each entry in that account has its cause.
  claim is_days_forage(@today.gathered, old @foragers_tomorrow(), @outdoors())
  claim @has_eaten_its_meals(old self, @outdoors())
  claim @today.made_into_wax == 200 * (tally(old @comb.cells, :bare) - tally(@comb.cells, :bare))
  claim @today.turned_away <= old @pantry.honey + @today.gathered

  // Syrup has an account of its own, which only meals draw on, so none becomes honey or wax.
  claim syrup_loads(@pantry, @comb) == old syrup_loads(@pantry, @comb) - @today.syrup_eaten
  claim @pantry.feeder <= old @pantry.feeder
  claim tally(@comb.cells, :syrup) <= tally(old @comb.cells, :syrup) + 3

  // No worker starves while there's syrup in the feeder.
  claim if @pantry.feeder > 0 { @today.starved == 0 }

  // A swarm's meal or the tearing down of queen cells can leave room after the foragers are home.
  claim if @today.turned_away > 0 and @today.swarmed == 0 {
    every at, cell in @comb.cells {
      if cell is :empty {
        @nest.has_at_heart(at) or (old @comb.cells)[at] is :queen_cell
      }
    }
  }

  @pass_night()

  // This ties the cells that the chores start from to `at_dawn`, which the claims above speak of.
  spec dawn = @comb.cells
  prove dawn == at_dawn(old @comb)

  @work_until_noon()

  // The meals are settled at noon, since the afternoon refills opened cells and may feed a swarm.
  spec noon = @comb.cells
  prove @has_eaten_its_meals(old self, @outdoors())
  prove honey_cells(dawn) - honey_cells(noon)
    <= cells_needed(@today.honey_eaten, old @pantry.honey + @today.gathered)

  // Yesterday's eggs are a day old, so every new egg this evening is one that was laid today.
  prove new_eggs(noon) == 0

  @work_until_evening()

  // A cell can be emptied and filled again in one day, so what it lost is counted at noon.
  proof lost_by_noon(dawn, noon, @comb.cells)
}

// The three parts of a day are inline so that its proof sees their chores' claims.

// Everything grows a day older, and the nest settles around the brood that's left.
inline fn Hive.pass_night(edit self) {
  @day += 1
  @today = Report { emerged: @comb.pass_night() }
  @workers.pass_night(calendar.month_of(@day).wear, @today.emerged)
  @nest = @nest.settled(@comb, @workers.count(), calendar.usual_celsius(@day))
}

// The morning puts no brood, food or pollen into any cell.
inline fn Hive.work_until_noon(edit self) {
  @raise_queen_cells()
  @chill_brood()
  @forage()
  @feed_adults()
  @feed_larvae()
  @build()
}

// The queen lays after the storing, so she gets only the cells that the foragers have left her.
inline fn Hive.work_until_evening(edit self) {
  @today.turned_away = @pantry.store(edit @comb, @nest)
  @store_syrup()
  @lay_eggs()
  @consider_swarming()
}
