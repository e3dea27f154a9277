test "a place and its spot name the same cell" (place: u16) {
  spot = Spot.of(place)
  expect spot.place() == place and spot.row < rows and spot.column < columns
}

test "a change skips cells of other kinds, and stops at its limit" {
  var comb = Comb.new(1)
  expect comb.change([1], 5, :empty, :pollen) == 1
  expect comb.change([2, 1, 0, 3], 2, :empty, :brood(0)) == 2
  expect comb.cells[..4] == [:brood(0), :pollen, :brood(0), :empty]
}

test "workers emerge on the 21st morning, and leave their cells empty" {
  var comb = Comb.new(1)
  _ = comb.change([5, 6], 2, :empty, :brood(0))
  for _ in 0..20 { expect comb.pass_night() == 0 }
  expect comb.pass_night() == 2 and comb == Comb.new(1)
}

test "frames keep their cells as others are added, moved and removed" {
  var comb = Comb.new(2)
  _ = comb.change([3], 1, :empty, :honey)
  comb.insert_frame(1, List.filled(frame_size, Cell.bare))
  expect comb.frame(1).all(cell => cell is :bare) and comb.built_count() == 2 * frame_size
  comb.swap_frames(0)
  expect comb.frame(0)[3] == :bare and comb.frame(1)[3] == :honey
  comb.remove_frame(0)
  expect comb.frame_count() == 2 and comb.cells[3] == :honey and comb.count(:bare) == 0
}
