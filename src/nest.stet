// The ball of warmth that the bees keep around their brood. It cuts across several frames, so what
// is warm depends on the order that the frames hang in.
import ./comb { Comb, Place, Spot }

const max_warm_cells = 250

// In cells of brood. Without this, the last few cells of autumn drag the nest to the hive's wall.
const inertia = 20

// In the cold, the bees can't leave their cluster for anything that's more frames away than this.
pub const cluster_reach = 2

// `frame` is the middle of the nest. A cell is warm if its `distance` is less than `extent`.
pub data Nest { frame: Size, extent: Size = 0 }

// The square of a cell's distance from the heart of the nest, in quarters of a cell's width. The
// heart is a little below the middle of its frame, which leaves an arch of honey above the brood.
fn Nest.distance(self, place: Place) -> Int {
  spot = Spot.of(place)
  across = 4 * spot.column + 2 * (spot.row % 2) - 13
  down = 4 * spot.row - 17
  along = 8 * (spot.frame - @frame)
  across * across + down * down + along * along
}

// The same for claims, from the figures in NOTES.md. It shares nothing with `distance` or `Spot`.
spec fn Nest.plain_distance(self, place: Int) -> Int {
  (frame, row, column) = (place / 56, place / 7 % 8, place % 7)
  x = 4 * (column - 3) + if row % 2 == 0 { -1 } else { 1 }
  y = 4 * (row - 4) - 1
  z = 4 * 2 * (frame - @frame)
  x * x + y * y + z * z
}

pub spec fn Nest.warms(self, place: Int) -> Bool { @plain_distance(place) < @extent }

pub spec fn Nest.has_at_heart(self, place: Int) -> Bool { 2 * @plain_distance(place) < @extent }

pub spec fn Nest.exposes(self, place: Int) -> Bool { @plain_distance(place) >= 2 * @extent }

pub fn Nest.is_warm(self, place: Place) -> Bool {
  claim result == @warms(place)

  @distance(place) < @extent
}

// The bees keep the heart of the nest for the queen, however short of room they are.
pub fn Nest.is_heart(self, place: Place) -> Bool {
  claim result == @has_at_heart(place)

  2 * @distance(place) < @extent
}

// Brood survives a little way outside the warmth, so that a shrinking nest doesn't kill its edge.
pub fn Nest.is_exposed(self, place: Place) -> Bool {
  claim result == @exposes(place)

  @distance(place) >= 2 * @extent
}

pub fn Nest.is_in_reach(self, place: Place) -> Bool {
  (Spot.of(place).frame - @frame).abs() <= cluster_reach
}

// Lists every place on the comb, from the heart of the nest outward.
pub fn Nest.outward(self, comb: Comb) -> List<Place> {
  claim is_permutation(result, range_list(0, comb.cells.size))
  claim every place in 0..comb.cells.size { result.has(place) }

  var places = List.filled_by(comb.cells.size, place => Place(place))
  places.sort_by_int(place => @distance(place))
  places
}

// Returns the nest after a night. It moves a frame toward the middle of the brood, and is as large
// as these workers can heat.
pub fn Nest.settled(self, comb: Comb, workers: Size, celsius: Int) -> Nest {
  claim (result.frame - @frame).abs() <= 1
  claim result.frame == @frame or @has_brood_toward(comb, result.frame - @frame)

  var nest = Nest { frame: @moved(comb).frame }
  warm_cells = min(workers * (55 + 3 * celsius) / 100, max_warm_cells)
  places = nest.outward(comb)
  if places.first_items(warm_cells).last() is some(edge) { nest.extent = nest.distance(edge) + 1 }
  nest
}

// Returns this nest, in the place that it moves to if it wakes to this comb.
pub fn Nest.moved(self, comb: Comb) -> Nest { Nest { ..self, frame: @frame + @pull(comb) } }

// Returns -1 or 1 if there's clearly more brood on that side than in the rest of the hive, or
// else 0.
fn Nest.pull(self, comb: Comb) -> Int {
  claim -1 <= result <= 1
  claim if result != 0 { @has_brood_toward(comb, result) }

  var by_side = [0; 3]
  for place, cell in comb.cells {
    invariant by_side[0] >= 0 and by_side[1] >= 0 and by_side[2] >= 0

    if cell is :brood(_) { by_side[(Spot.of(place).frame - @frame).sign() + 1] += 1 }
  }

  [left, middle, right] = by_side
  if left > middle + right + inertia { -1 } else if right > middle + left + inertia { 1 } else { 0 }
}

// `side` is -1 for the frames on the left of the nest's middle, or 1 for those on its right.
spec fn Nest.has_brood_toward(self, comb: Comb, side: Int) -> Bool {
  any place, cell in comb.cells {
    cell is :brood(_) and if side < 0 { place / 56 < @frame } else { place / 56 > @frame }
  }
}
