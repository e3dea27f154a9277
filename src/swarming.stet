// How the colony works up to a swarm, or thinks better of it.
part of hive

pub const warning_days = 12
const queen_cell_urge = 5  // The urge at which the bees raise queen cells.
const urge_after_cutting = 2
const queen_cells_raised = 3
const swarm_food = 40  // The loads that each bee eats before she leaves.

// After a swarm, a new queen has to emerge and then mate before she can lay.
const queen_emerging_days = 8
const queen_mating_days = 10

// The urge to swarm goes up or down by one each day.
pub type Urge = Int where 0 <= it <= warning_days

// `days_left` is the soonest that the bees could be ready, which is too late if it's after July.
pub data SwarmWarning { days_left: Int, has_queen_cells: Bool, is_too_late: Bool }

pub fn Hive.swarm_warning(self) -> SwarmWarning? {
  claim (result is none) == (@urge == 0)
  claim if result is some(warning) {
    warning.days_left == 13 - @urge and warning.has_queen_cells == @comb.cells.has(:queen_cell)
  }

  claim if result is some(warning) {
    warning.is_too_late == ((@day + warning.days_left) % 365 >= 122)
  }

  if @urge == 0 { return none }
  days_left = warning_days + 1 - @urge
  is_too_late = not is_swarming_season(@day + days_left)
  SwarmWarning { days_left, has_queen_cells: @has_queen_cells(), is_too_late }
}

// Whether cutting out every queen cell would put off a swarm that could otherwise leave.
pub fn Hive.can_delay_swarm(self) -> Bool {
  warning = @swarm_warning() else return false
  @urge > urge_after_cutting and not warning.is_too_late and not @is_dead()
}

fn is_swarming_season(day: Day) -> Bool { calendar.month_of(day) is :april | :may | :june | :july }

fn Hive.has_queen_cells(self) -> Bool { @comb.cells.has(:queen_cell) }

// The number of workers that fit on the comb in comfort. Bare foundation doesn't count.
pub fn Hive.standing_room(self) -> Size { @comb.built_count() * 2 / 3 }

pub fn Hive.is_crowded(self) -> Bool {
  claim result == (3 * @workers.count() > 2 * @comb.cells.count(cell => cell is not :bare))

  @workers.count() > @standing_room()
}

pub fn Hive.is_short_of_laying_room(self) -> Bool { @laying_room() < calendar.month_of(@day).eggs }

pub fn Hive.needs_room(self) -> Bool { @is_crowded() and @is_short_of_laying_room() }

pub fn Hive.has_cause_to_swarm(self) -> Bool {
  claim result == @is_congested()

  is_swarming_season(@day) and @needs_room()
}

// This is done in the morning, when emerging workers have just left some cells empty.
fn Hive.raise_queen_cells(edit self) {
  claim is_chore(old self, self)
  claim every at, cell in old @comb.cells {
    @comb.cells[at] == cell
      or (cell is :empty and @comb.cells[at] is :queen_cell and @nest.warms(at) and @urge >= 5)
  }

  if @urge < queen_cell_urge or @has_queen_cells() { return }
  lowest_first = @warm_places().sorted_by(place => -Spot.of(place).row)
  _ = @comb.change(lowest_first, queen_cells_raised, :empty, :queen_cell)
}

fn Hive.remove_queen_cells(edit self) {
  proved require @urge == 0

  claim is_chore(old self, self)

  _ = @comb.change(@nest.outward(@comb), queen_cells_raised, :queen_cell, :empty)
}

fn Hive.consider_swarming(edit self) {
  claim is_chore(old self, self)
  claim only_empties(old @comb.cells, @comb.cells, cell => {
    (cell.is_food() and @today.swarmed > 0)
      or (cell is :queen_cell and @urge == 0 and old @urge <= 1)
  })

  claim new_eggs(@comb.cells) == new_eggs(old @comb.cells)
  claim @days_until_queen == max(old @days_until_queen - 1, 0) or old @urge == 12
  claim @pantry.honey <= max(old @pantry.honey, 999)
  claim if old @is_out_of_food(@outdoors()) { @pantry == old @pantry }
  claim if @today.swarmed == 0 { @workers == old @workers and @pantry == old @pantry }
  claim old @today.honey_eaten <= @today.honey_eaten
    and old @today.syrup_eaten <= @today.syrup_eaten
  claim @today.food_eaten() <= old @today.food_eaten() + 40 * @today.swarmed
  claim @urge <= old @urge or (@urge == old @urge + 1 and @is_congested())
  claim if @today.swarmed != old @today.swarmed { old @urge == 12 and old @is_congested() }

  // With a queen, each day moves the urge by a step, unless it's waiting for queen cells.
  claim if old @days_until_queen == 0 {
    if not old @is_congested() {
      @urge == max(old @urge - 1, 0)
    } else if old @urge == 12 {
      @urge == 0
        and @today.swarmed == old @today.swarmed + old @workers.count() / 2
        and @days_until_queen == 18
    } else {
      @urge == old @urge + Int(old @urge < 5 or @comb.cells.has(:queen_cell)) and @is_congested()
    }
  }

  if @days_until_queen > 0 {
    @days_until_queen -= 1
    if @days_until_queen == queen_mating_days { @remove_queen_cells() }
  } else if not @has_cause_to_swarm() {
    if @urge > 0 { @urge -= 1 }
    if @urge == 0 { @remove_queen_cells() }
  } else if @urge == warning_days {
    @swarm()
  } else if @urge < queen_cell_urge or @has_queen_cells() {
    @urge += 1
  }
}

fn Hive.swarm(edit self) {
  claim is_chore(old self, self)

  @today.swarmed += @workers.lose_half()
  _ = @eat_food(@places_in_reach(), @today.swarmed * swarm_food)
  @urge = 0
  @days_until_queen = queen_emerging_days + queen_mating_days
}
