fn warm_cells_by_frame(workers: Size, celsius: Int) -> List<Int> {
  frames = Comb.new(7)
  nest = Nest { frame: 3 }.settled(frames, workers, celsius)
  warm = nest.outward(frames).filter(place => nest.is_warm(place))
  List.filled_by(7, frame => Int(warm.count(place => Spot.of(place).frame == frame)))
}

test "the nest is a ball, which is widest on its middle frame" {
  warm = warm_cells_by_frame(150, 12)
  expect warm == warm.reversed() and warm[0] == 0 and warm[1] < warm[2] < warm[3]
}

test "more workers or milder weather warm more cells, and no workers warm none" {
  expect warm_cells_by_frame(200, 12).sum() > warm_cells_by_frame(100, 12).sum()
  expect warm_cells_by_frame(100, 20).sum() > warm_cells_by_frame(100, 2).sum()
  expect warm_cells_by_frame(0, 24).sum() == 0
}

test "the nest follows the brood by a frame a night, and stays put for a few cells" {
  var frames = Comb.new(7)
  expect Nest { frame: 3 }.settled(frames, 100, 12).frame == 3
  places = Nest { frame: 0 }.outward(frames)
  _ = frames.change(places, 3, :empty, :brood(0))
  expect Nest { frame: 3 }.settled(frames, 100, 12).frame == 3
  _ = frames.change(places, 30, :empty, :brood(0))
  expect Nest { frame: 3 }.settled(frames, 100, 12).frame == 2
}
