// The frames that hang in a row in the hive, and all of their cells.
import ./cell { Cell, Kind }

pub const columns = 7
pub const rows = 8
pub const frame_size = columns * rows
pub const max_frames = 10

// A cell's position in `Comb.cells`, which goes frame by frame, and row by row from the top.
pub type Place = Size

pub data Spot { frame: Size, row: Size, column: Size }

pub fn Spot.of(place: Place) -> Spot {
  Spot { frame: place / frame_size, row: place % frame_size / columns, column: place % columns }
}

pub fn Spot.place(self) -> Place { @frame * frame_size + @row * columns + @column }

pub type Comb { pub readonly cells: List<Cell> }
  claim @cells.size % frame_size == 0 and frame_size <= @cells.size <= max_frames * frame_size

pub type FrameCount = Int where 1 <= it <= max_frames

// Returns frames of built, empty cells.
pub fn Comb.new(frames: FrameCount) -> Comb {
  Comb { cells: List.filled(frames * frame_size, Cell.empty) }
}

pub fn Comb.frame_count(self) -> Size {
  claim 56 * result == @cells.size

  @cells.size / frame_size
}

pub fn Comb.frame(self, frame: Size) -> [Cell] {
  claim result == @cells[56 * frame..56 * frame + 56]

  @cells[frame * frame_size..(frame + 1) * frame_size]
}

pub fn Comb.count(self, kind: Kind) -> Size {
  claim result == tally(@cells, kind)

  @cells.count(cell => cell.kind() == kind)
}

pub fn Comb.brood_count(self) -> Size { @cells.count(cell => cell is :brood(_)) }

pub fn Comb.honey_and_nectar_count(self) -> Size { @cells.count(cell => cell.is_honey_or_nectar()) }

pub fn Comb.built_count(self) -> Size { @cells.count(cell => cell is not :bare) }

pub spec fn honey_cells(cells: [Cell]) -> Int { cells.count(cell => cell is :honey | :nectar(_)) }

// Whether all that has changed is that some cells that pass `test` have been emptied.
pub spec fn only_empties(before: [Cell], after: [Cell], test: fn(Cell) -> Bool) -> Bool {
  after.size == before.size
    and every at, cell in before { after[at] == cell or (test(cell) and after[at] is :empty) }
}

// The number of cells of this kind. Keeping it opaque speeds up the proofs about a whole day.
pub spec fn tally(cells: [Cell], kind: Kind) -> Int {
  opaque

  cells.count(cell => cell.kind() == kind)
}

pub spec fn brood_cells(cells: [Cell]) -> Int { cells.count(cell => cell is :brood(_)) }

pub spec fn new_eggs(cells: [Cell]) -> Int { cells.count(cell => cell is :brood(0)) }

spec fn brood_gain(from: Kind, to: Cell, changed: Int) -> Int {
  gained = if to is :brood(_) { changed } else { 0 }
  lost = if from is :egg | :larva | :capped { changed } else { 0 }
  gained - lost
}

spec fn honey_gain(from: Kind, to: Cell, changed: Int) -> Int {
  gained = if to is :honey | :nectar(_) { changed } else { 0 }
  lost = if from is :honey | :nectar { changed } else { 0 }
  gained - lost
}

// Ages every cell by a day, and returns the number of workers that emerged.
pub fn Comb.pass_night(edit self) -> Size {
  claim @cells.size == old @cells.size
  claim every at in 0..@cells.size { @cells[at] == (old @cells)[at].tomorrow() }
  claim result == (old @cells).count(cell => cell is :brood(20))
  claim honey_cells(@cells) == honey_cells(old @cells)
  claim tally(@cells, :bare) == tally(old @cells, :bare)
  claim tally(@cells, :syrup) == tally(old @cells, :syrup)

  emerged = @cells.count(cell => cell.emerges_tomorrow())
  @cells = @cells.map(cell => cell.tomorrow())
  emerged
}

// Goes through `places` in order, and turns cells of the kind `from` into `to` until `limit` have
// changed. Returns how many did. All of the bees' work on the comb is done by this.
pub fn Comb.change(edit self, places: [Place], limit: Size, from: Kind, to: Cell) -> Size {
  // Nothing is ever put on top of something else. A cell has to be emptied before it's filled.
  proved require from is :empty or to is :empty

  claim result <= limit and @cells.size == old @cells.size
  claim if result == 0 { @cells == old @cells }
  claim every at in 0..@cells.size {
    @cells[at] == (old @cells)[at]
      or (@cells[at] == to and (old @cells)[at].kind() == from and places.has(at))
  }

  claim honey_cells(@cells) == honey_cells(old @cells) + honey_gain(from, to, result)
  claim brood_cells(@cells) == brood_cells(old @cells) + brood_gain(from, to, result)
  claim if from is not :egg {
    new_eggs(@cells) == new_eggs(old @cells) + if to is :brood(0) { result } else { 0 }
  }

  claim every kind: Kind {
    tally(@cells, kind)
      == tally(old @cells, kind)
        + (if to.kind() == kind { result } else { 0 })
        - (if from == kind { result } else { 0 })
  }

  // It stops short of the limit only when there's nothing left to change.
  claim if result < limit and to.kind() != from {
    every at, cell in @cells {
      if places.has(at) { cell.kind() != from }
    }
  }

  var changed = 0
  for done, place in places {
    invariant if changed < limit and to.kind() != from {
      every at, cell in @cells {
        if places[..done].has(at) { cell.kind() != from }
      }
    }

    if changed < limit and @cells[place].kind() == from {
      @cells[place] = to
      changed += 1
    }
  }

  changed
}

// Hangs a frame with these cells at this position.
pub fn Comb.insert_frame(edit self, frame: Size, cells: [Cell]) {
  require frame <= @frame_count() < max_frames, cells.size == frame_size

  start = frame * frame_size
  @cells = @cells[..start] + cells + @cells[start..]
}

pub fn Comb.remove_frame(edit self, frame: Size) {
  require frame < @frame_count() and @frame_count() > 1

  start = frame * frame_size
  @cells.remove_range(start, start + frame_size)
}

// Swaps this frame with the one on its right.
pub fn Comb.swap_frames(edit self, left: Size) {
  require left + 1 < @frame_count()

  start = left * frame_size
  @cells = @cells[..start] + @frame(left + 1) + @frame(left) + @cells[start + 2 * frame_size..]
}
