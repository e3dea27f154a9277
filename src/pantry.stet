// Putting food and pollen into cells, and taking them out again.
import ./cell { Cell }
import ./comb { Comb, Place, brood_cells, only_empties, honey_cells, tally }
import ./nest { Nest }

// Food and pollen are measured in loads, and take up a cell only once there's enough to fill it.
pub const loads_per_cell = 1000

pub const feeder_cells = 20
const syrup_cells_a_day = 3  // The most that the bees move from the feeder into the comb.

pub type FeederLevel = Int where 0 <= it <= feeder_cells
pub type PartOfCell = Int where 0 <= it < loads_per_cell

// The food and pollen that aren't in any cell.
pub data Pantry {
  // These are the loose loads that the bees are passing around.
  honey: Size = 0,  // Fresh nectar, and what's left of opened cells. It's stored as nectar.
  pollen: Size = 0,
  syrup: PartOfCell = 0,  // What's left of a cell that was opened. It's never stored.

  feeder: FeederLevel = 0,  // Cells of syrup.
}

// All of the colony's honey, in loads.
pub spec fn honey_loads(pantry: Pantry, comb: Comb) -> Int {
  pantry.honey + 1000 * honey_cells(comb.cells)
}

// All of the colony's syrup, in loads.
pub spec fn syrup_loads(pantry: Pantry, comb: Comb) -> Int {
  pantry.syrup + 1000 * (pantry.feeder + tally(comb.cells, :syrup))
}

pub spec fn pollen_loads(pantry: Pantry, comb: Comb) -> Int {
  pantry.pollen + 1000 * tally(comb.cells, :pollen)
}

pub spec fn has_same_brood_and_foundation(before: [Cell], after: [Cell]) -> Bool {
  brood_cells(after) == brood_cells(before)
    and tally(after, :larva) == tally(before, :larva)
    and tally(after, :bare) == tally(before, :bare)
}

// The loads that were eaten.
pub data Meal { honey: Size, syrup: Size }

// Eats up to `wanted` loads, opening cells at `places` as needed. Loose honey goes first, and then
// loose syrup, the comb's syrup, its nectar, its ripe honey, and last the feeder.
pub fn Pantry.eat(edit self, edit comb: Comb, places: [Place], wanted: Size) -> Meal {
  claim only_empties(old comb.cells, comb.cells, cell => cell is :honey | :nectar(_) | :syrup)
  claim has_same_brood_and_foundation(old comb.cells, comb.cells)
  claim tally(comb.cells, :pollen) == tally(old comb.cells, :pollen)
  claim result.honey + result.syrup <= wanted
  claim honey_loads(self, comb) == old honey_loads(self, comb) - result.honey
  claim syrup_loads(self, comb) == old syrup_loads(self, comb) - result.syrup
  claim @feeder <= old @feeder and @honey <= max(old @honey, 999)
  claim honey_cells(comb.cells) == honey_cells(old comb.cells)
    or (@honey < 1000 and result.honey > old @honey)

  // With nothing to eat, nothing is opened.
  claim if old (@honey + @syrup + @feeder == 0)
      and (every at, cell in old comb.cells {
        if cell is :honey | :nectar(_) | :syrup { not places.has(at) }
      }) {
    self == old self
  }

  // Each source is touched only when those before it have run out.
  claim if result.syrup > 0 { result.honey >= old @honey }
  claim if result.honey > old @honey {
    result.syrup >= old @syrup and every at, cell in comb.cells {
      if cell is :syrup { not places.has(at) }
    }
  }

  claim if @feeder < old @feeder or result.honey + result.syrup < wanted {
    @honey == 0 and every at, cell in comb.cells {
      if cell is :honey | :nectar(_) | :syrup { not places.has(at) }
    }
  }

  claim if result.honey + result.syrup < wanted { @syrup == 0 and @feeder == 0 }

  syrup = @eat_syrup(edit comb, places, max(wanted - @honey, 0))
  honey = @eat_honey(edit comb, places, wanted - syrup)
  Meal { honey, syrup: syrup + @eat_from_feeder(wanted - syrup - honey) }
}

fn Pantry.eat_syrup(edit self, edit comb: Comb, places: [Place], wanted: Size) -> Size {
  opened = comb.change(places, cells_short(@syrup, wanted), :syrup, :empty)
  @eat_opened_syrup(opened, wanted)
}

fn Pantry.eat_from_feeder(edit self, wanted: Size) -> Size {
  opened = min(cells_short(@syrup, wanted), @feeder)
  @feeder -= opened
  @eat_opened_syrup(opened, wanted)
}

// Eats from the loose syrup and the cells that were just opened, and leaves the rest loose.
fn Pantry.eat_opened_syrup(edit self, cells: Size, wanted: Size) -> Size {
  loose = @syrup + loads_per_cell * cells
  eaten = min(loose, wanted)
  @syrup = loose - eaten
  eaten
}

fn Pantry.eat_honey(edit self, edit comb: Comb, places: [Place], wanted: Size) -> Size {
  claim only_empties(old comb.cells, comb.cells, cell => cell.is_honey_or_nectar())
  claim has_same_brood_and_foundation(old comb.cells, comb.cells)
  claim tally(comb.cells, :pollen) == tally(old comb.cells, :pollen)
  claim tally(comb.cells, :syrup) == tally(old comb.cells, :syrup)
  claim comb.cells == old comb.cells or (@honey < 1000 and wanted > old @honey)
  claim if result < wanted {
    @honey == 0 and every at, cell in comb.cells {
      if cell.is_honey_or_nectar() { not places.has(at) }
    }
  }

  claim result <= wanted and honey_loads(self, comb) == old honey_loads(self, comb) - result

  @honey += loads_per_cell * comb.change(places, cells_short(@honey, wanted), :nectar, :empty)
  @honey += loads_per_cell * comb.change(places, cells_short(@honey, wanted), :honey, :empty)
  eaten = min(@honey, wanted)
  @honey -= eaten
  eaten
}

pub fn Pantry.eat_pollen(edit self, edit comb: Comb, places: [Place], wanted: Size) -> Size {
  claim only_empties(old comb.cells, comb.cells, cell => cell is :pollen)
  claim has_same_brood_and_foundation(old comb.cells, comb.cells)
  claim comb.cells == old comb.cells or @pollen < 1000
  claim if result < wanted {
    @pollen == 0 and every at, cell in comb.cells {
      if cell is :pollen { not places.has(at) }
    }
  }

  claim result <= wanted and pollen_loads(self, comb) == old pollen_loads(self, comb) - result
  claim honey_loads(self, comb) == old honey_loads(self, comb)
  claim syrup_loads(self, comb) == old syrup_loads(self, comb)

  @pollen += loads_per_cell * comb.change(places, cells_short(@pollen, wanted), :pollen, :empty)
  eaten = min(@pollen, wanted)
  @pollen -= eaten
  eaten
}

fn cells_short(loose: Size, wanted: Size) -> Size {
  max(wanted - loose, 0).ceil_div(loads_per_cell)
}

// Puts loose pollen and honey into empty cells, and returns the loads of honey for which there was
// no room. Pollen goes as near to the brood as it may.
pub fn Pantry.store(edit self, edit comb: Comb, nest: Nest) -> Size {
  // It stores only what was loose.
  claim if old @honey == 0 {
    @honey == 0 and every at, cell in comb.cells {
      if cell.is_honey_or_nectar() { (old comb.cells)[at] == cell }
    }
  }

  claim if old @pollen == 0 {
    @pollen == 0 and every at, cell in comb.cells {
      if cell is :pollen { (old comb.cells)[at] == cell }
    }
  }

  claim tally(comb.cells, :larva) == tally(old comb.cells, :larva)
  claim @honey < 1000 and (result == 0 or 1000 <= result <= old @honey)
  claim if result > 0 {
    every at, cell in comb.cells {
      if cell is :empty { nest.has_at_heart(at) }
    }
  }

  claim tally(comb.cells, :bare) == tally(old comb.cells, :bare)
  claim comb.cells.size == old comb.cells.size
  claim honey_loads(self, comb) == old honey_loads(self, comb) - result
  claim syrup_loads(self, comb) == old syrup_loads(self, comb)
  claim every at, cell in old comb.cells {
    comb.cells[at] == cell
      or (cell is :empty and comb.cells[at] is :pollen | :nectar(0) and not nest.has_at_heart(at))
  }

  places = storing_places(comb, nest)
  _ = comb.change(places, @pollen / loads_per_cell, :empty, :pollen)
  @pollen %= loads_per_cell

  cells = @honey / loads_per_cell
  stored = comb.change(in_nectar_order(places, nest), cells, :empty, :nectar(0))
  @honey %= loads_per_cell
  (cells - stored) * loads_per_cell
}

// Moves a day's syrup from the feeder into empty cells. What finds no room stays in the feeder.
pub fn Pantry.store_syrup(edit self, edit comb: Comb, nest: Nest) {
  claim comb.cells.size == old comb.cells.size
  claim every at, cell in old comb.cells {
    comb.cells[at] == cell
      or (cell is :empty and comb.cells[at] is :syrup and not nest.has_at_heart(at))
  }

  claim if old @feeder == 0 { comb.cells == old comb.cells }
  claim 0 <= old @feeder - @feeder <= 3
  claim @feeder == max(old @feeder - 3, 0) or every at, cell in comb.cells {
    if cell is :empty { nest.has_at_heart(at) }
  }

  claim syrup_loads(self, comb) == old syrup_loads(self, comb)
  claim honey_loads(self, comb) == old honey_loads(self, comb)
  claim has_same_brood_and_foundation(old comb.cells, comb.cells)

  if @feeder == 0 { return }

  places = in_nectar_order(storing_places(comb, nest), nest)
  @feeder -= comb.change(places, min(@feeder, syrup_cells_a_day), :empty, :syrup)
}

// The places outside the heart of the nest, nearest first.
fn storing_places(comb: Comb, nest: Nest) -> List<Place> {
  claim every at in 0..comb.cells.size { result.has(at) == not nest.has_at_heart(at) }

  nest.outward(comb).filter(place => not nest.is_heart(place))
}

// Nectar goes outside the warmth until that's full, and then into the queen's laying room.
fn in_nectar_order(places: [Place], nest: Nest) -> List<Place> {
  claim every place: Place { result.has(place) == places.has(place) }

  cool = places.filter(place => not nest.is_warm(place))
  warm = places.filter(place => nest.is_warm(place))
  cool + warm.reversed()
}
