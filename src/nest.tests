import ./calendar
import ./hive { Hive }

fn warm_cells_by_frame(workers: Size, celsius: Int) -> List<Int> {
  frames = Comb.new(7)
  nest = Nest { frame: 3 }.settled(frames, workers, celsius)
  warm = nest.outward(frames).filter(place => nest.is_warm(place))
  List.filled_by(7, frame => Int(warm.count(place => Spot.of(place).frame == frame)))
}

test "the nest is a ball, which is widest on its middle frame" {
  warm = warm_cells_by_frame(150, 12)
  expect warm == warm.reversed() and warm[0] == 0 and warm[1] < warm[2] < warm[3]
}

test "more workers or milder weather warm more cells, and no workers warm none" {
  expect warm_cells_by_frame(200, 12).sum() > warm_cells_by_frame(100, 12).sum()
  expect warm_cells_by_frame(100, 20).sum() > warm_cells_by_frame(100, 2).sum()
  expect warm_cells_by_frame(0, 24).sum() == 0
}

test "the nest follows the brood by a frame a night, and stays put for a few cells" {
  var frames = Comb.new(7)
  expect Nest { frame: 3 }.settled(frames, 100, 12).frame == 3
  places = Nest { frame: 0 }.outward(frames)
  _ = frames.change(places, 3, :empty, :brood(0))
  expect Nest { frame: 3 }.settled(frames, 100, 12).frame == 3
  _ = frames.change(places, 30, :empty, :brood(0))
  expect Nest { frame: 3 }.settled(frames, 100, 12).frame == 2
}

test "the nest moves to either side, once that has over 20 more brood than the rest" {
  (side, extra) = (each(-1, 1), each(20, 21))
  var frames = Comb.new(3)
  for (frame, brood) in [(1 - side, 4), (1, 6), (1 + side, 10 + extra)] {
    _ = frames.change(List.filled_by(56, at => Place(56 * frame + at)), brood, :empty, :brood(0))
  }

  expect Nest { frame: 1 }.settled(frames, 100, 12).frame == if extra > 20 { 1 + side } else { 1 }
}

// Draws the frames side by side, with a ~ for each warm cell.
fn picture(nest: Nest, frames: Size) -> Text {
  List
    .filled_by(
      8,
      row => List
        .filled_by(frames, frame => {
          List
            .filled_by(7, column => {
              if nest.is_warm(56 * frame + 7 * row + column) { "~" } else { "." }
            })
            .join("")
        })
        .join("  "),
    )
    .join("\n")
}

// The pictures were worked out apart from the program, from the shape that NOTES.md gives.
test "130 workers warm these 118 cells on 1 April" {
  expect picture(Hive.new(1).nest, 5) == """
    .......  .......  .......  .......  .......
    .......  ..~~...  .~~~~..  ..~~...  .......
    .......  .~~~~~.  .~~~~~~  .~~~~~.  .......
    .......  ~~~~~~.  ~~~~~~~  ~~~~~~.  .......
    .......  ~~~~~~~  ~~~~~~~  ~~~~~~~  .......
    .......  ~~~~~~~  ~~~~~~~  ~~~~~~~  .......
    .......  .~~~~~~  ~~~~~~~  .~~~~~~  .......
    .......  .~~~~..  ~~~~~~.  .~~~~..  .......
    """
}

test "100 workers warm these 61 cells at 2°C, against the hive's wall" {
  expect picture(Nest { frame: 0 }.settled(Comb.new(3), 100, 2), 3) == """
    .......  .......  .......
    ..~~...  .......  .......
    .~~~~~.  ..~~~..  .......
    ~~~~~~.  .~~~~~.  .......
    ~~~~~~~  .~~~~~~  .......
    ~~~~~~~  .~~~~~.  .......
    .~~~~~~  ..~~~~.  .......
    .~~~~..  ...~...  .......
    """
}

// Says whether each cell should be warm. This measures in cells' widths, and uses none of the code.
fn plain_warmth(frames: Size, middle: Size, workers: Size, celsius: Int) -> List<Bool> {
  var distances = List<F64>()
  for frame in 0..frames {
    for row in 0..8 {
      for column in 0..7 {
        x = F64(column) + (if row % 2 == 1 { 0.5 } else { 0.0 }) - 3.25
        y = F64(row) - 4.25
        z = 2.0 * F64(frame - middle)
        distances.push((x * x + y * y + z * z).sqrt())
      }
    }
  }

  heated = min(workers * (55 + 3 * celsius) / 100, 250)
  radius = distances.sorted_by(distance => distance).first_items(heated).last() else -1.0
  distances.map(distance => distance <= radius)
}

test "the warm cells are the nearest that the workers can heat, in a hive of any size" {
  frames = each(1, 2, 5, 10)
  for middle in 0..frames {
    for workers in [0, 1, 2, 40, 130, 196, 197, 500] {
      for celsius in [2, 12, 24] {
        nest = Nest { frame: middle }.settled(Comb.new(frames), workers, celsius)
        warmth = List.filled_by(56 * frames, place => nest.is_warm(place))
        expect warmth == plain_warmth(frames, middle, workers, celsius)
      }
    }
  }
}

test "all year, each egg is laid in a cell that the morning's workers could heat" {
  var colony = Hive.new(u32(each(1..=3))), eggs = 0
  for _ in 0..each(0, 5) { colony.add_frame(0) }
  for _ in 0..365 {
    colony.pass_day()
    workers = colony.workers.count() + colony.today.starved + colony.today.swarmed
    celsius = calendar.usual_celsius(colony.day)
    warmth = plain_warmth(colony.comb.frame_count(), colony.nest.frame, workers, celsius)
    for place, cell in colony.comb.cells {
      expect colony.nest.is_warm(place) == warmth[place]
      if cell is :brood(0) {
        expect warmth[place]
        eggs += 1
      }
    }
  }

  expect eggs > 500
}
