// What the beekeeper can do to the hive. None of it takes any of the bees' time.
part of hive

// Why the hive can't do what the beekeeper asked.
pub type Refusal =
  | no_room_to_add
  | last_frame
  | has_brood
  | no_room_to_put_back
  | is_brood
  | holds_nothing
  | needs_queen
  | colony_dead
  | feeder_full

const cells_per_pour = 5

// A frame as it was when it was harvested.
pub type TakenFrame {
  pub readonly cells: List<Cell>,
  pub readonly position: Size,
  pub readonly day: Day,
  pub readonly was_nest_middle: Bool,
}
  claim @cells.size == 56 and not has_young(@cells)

pub fn TakenFrame.ripe_honey(self) -> Size { @cells.count(cell => cell is :honey) }

// Hangs a frame of bare foundation at this position, moving later frames along.
pub fn Hive.add_frame(edit self, frame: Size) {
  require frame <= @comb.frame_count()

  claim fails == (old @comb.frame_count() == 10)
  claim if fails {
    identical(self, old self)
  } else {
    @comb.cells == old with_frames(@comb, frame, 0, List.filled(frame_size, Cell.bare))
  }

  // Nothing else changes, except that the nest goes along with its frame.
  claim identical(self, Hive { ..old self, comb: @comb, nest: @nest })
  claim @nest.extent == old @nest.extent
  claim if succeeds {
    @nest.frame == old @nest.frame + Int(frame <= old @nest.frame)
  }

  if @comb.frame_count() == max_frames { fail Refusal.no_room_to_add }
  @hang_frame(frame, List.filled(frame_size, Cell.bare))
}

fn Hive.hang_frame(edit self, frame: Size, cells: [Cell]) {
  @comb.insert_frame(frame, cells)
  if frame <= @nest.frame { @nest.frame += 1 }
}

// Swaps this frame with the one on its right. The nest stays where it is until the next morning.
pub fn Hive.swap_frames(edit self, left: Size) {
  require left + 1 < @comb.frame_count()

  claim @comb.cells == old with_frames(@comb, left, 2, @comb.frame(left + 1) + @comb.frame(left))
  claim identical(self, Hive { ..old self, comb: @comb })

  @comb.swap_frames(left)
}

// Takes a frame away, and adds its ripe honey to the harvest.
pub fn Hive.harvest(edit self, frame: Size) -> TakenFrame {
  require frame < @comb.frame_count()

  claim fails == old (@comb.frame_count() == 1 or has_young(@comb.frame(frame)))
  claim if fails {
    identical(self, old self)
  } else {
    @comb.cells == old with_frames(@comb, frame, 1, [])
      and result.ripe_honey() == (old @comb).frame(frame).count(cell => cell is :honey)
      and @harvested == old @harvested + result.ripe_honey()
  }

  claim if succeeds {
    result.cells == (old @comb).frame(frame)
      and result.position == frame
      and result.day == @day
      and result.was_nest_middle == (frame == old @nest.frame)
  }

  // Nothing else changes, except that the nest goes along with its frame, or to the next one.
  claim identical(self, Hive { ..old self, comb: @comb, nest: @nest, harvested: @harvested })
  claim @nest.extent == old @nest.extent
  claim if succeeds {
    @nest.frame == min(old @nest.frame - Int(frame < old @nest.frame), @comb.frame_count() - 1)
  }

  if @comb.frame(frame).any(cell => cell.is_alive()) { fail Refusal.has_brood }
  if @comb.frame_count() == 1 { fail Refusal.last_frame }

  taken = TakenFrame {
    cells: @comb.frame(frame),
    position: frame,
    day: @day,
    was_nest_middle: frame == @nest.frame,
  }

  @harvested += taken.ripe_honey()
  @comb.remove_frame(frame)
  if frame < @nest.frame or @nest.frame == @comb.frame_count() { @nest.frame -= 1 }
  taken
}

// Hangs a harvested frame where it was, and takes its ripe honey off the harvest.
pub fn Hive.put_back(edit self, taken: TakenFrame) {
  require taken.position <= @comb.frame_count()
  proved require taken.ripe_honey() <= @harvested

  claim fails == (old @comb.frame_count() == 10)
  claim if fails {
    identical(self, old self)
  } else {
    @comb.cells == old with_frames(@comb, taken.position, 0, taken.cells)
      and @harvested == old @harvested - taken.cells.count(cell => cell is :honey)
  }

  // Nothing else changes, except that the nest goes along with its frame, or returns to this one.
  claim identical(self, Hive { ..old self, comb: @comb, nest: @nest, harvested: @harvested })
  claim @nest.extent == old @nest.extent
  claim if succeeds {
    @nest.frame
      == if taken.was_nest_middle and taken.day == @day {
        taken.position
      } else {
        old @nest.frame + Int(taken.position <= old @nest.frame)
      }
  }

  if @comb.frame_count() == max_frames { fail Refusal.no_room_to_put_back }
  @hang_frame(taken.position, taken.cells)
  @harvested -= taken.ripe_honey()
  if taken.was_nest_middle and taken.day == @day { @nest.frame = taken.position }
}

// Empties one cell, and returns what was in it. Ripe honey is added to the harvest. Cutting out the
// last queen cell sets a swarm back, but does nothing about its cause.
pub fn Hive.scrape(edit self, place: Place) -> Kind {
  require place < @comb.cells.size

  claim fails
    == old (@comb.cells[place] is :bare | :empty | :brood(_)
      or (@comb.cells[place] is :queen_cell and @days_until_queen > 0))
  claim if fails {
    identical(self, old self)
  } else {
    @comb.cells == (old @comb.cells).with_item_at(place, :empty)
      and result == (old @comb.cells)[place].kind()
      and @harvested == old @harvested + Int((old @comb.cells)[place] is :honey)
  }

  // Nothing else changes, except that the last queen cell takes the urge back to step 2.
  claim identical(self, Hive { ..old self, comb: @comb, urge: @urge, harvested: @harvested })
  claim @urge
    == if (old @comb.cells)[place] is :queen_cell and not @comb.cells.has(:queen_cell) {
      min(old @urge, 2)
    } else {
      old @urge
    }

  kind = @comb.cells[place].kind()
  match kind {
    :bare | :empty => fail Refusal.holds_nothing
    :egg | :larva | :capped => fail Refusal.is_brood
    :honey => @harvested += 1
    :queen_cell if @days_until_queen > 0 => fail Refusal.needs_queen
    :pollen | :nectar | :syrup | :queen_cell => {}
  }

  _ = @comb.change([place], 1, kind, :empty)
  if kind is :queen_cell and not @comb.cells.has(:queen_cell) {
    @urge = min(@urge, urge_after_cutting)
  }

  kind
}

pub fn Hive.is_feeder_full(self) -> Bool { @pantry.feeder == feeder_cells }

// Pours syrup into the feeder, and returns how many cells of it that was.
pub fn Hive.feed(edit self) -> Size {
  claim fails == old (@workers.count() == 0 or @pantry.feeder == 20)
  claim if fails {
    identical(self, old self)
  } else {
    @pantry.feeder == min(old @pantry.feeder + 5, 20)
      and result == @pantry.feeder - old @pantry.feeder
      and @poured == old @poured + result
  }

  // Nothing else changes.
  claim identical(self, Hive { ..old self, pantry: @pantry, poured: @poured })
  claim @pantry == Pantry { ..old @pantry, feeder: @pantry.feeder }

  if @is_dead() { fail Refusal.colony_dead }
  if @is_feeder_full() { fail Refusal.feeder_full }

  cells = min(cells_per_pour, feeder_cells - @pantry.feeder)
  @pantry.feeder += cells
  @poured += cells
  cells
}
