test "a harvest's notice names only the stores that were on the frame" {
  expect harvest_notice([:honey, :empty, :bare], 1, 9)
    == "You took a frame with 1 cell of honey. The bees have 9 left."
  expect harvest_notice([:syrup, :syrup], 0, 9)
    == "You took 0 cells of honey, leaving 9. Lost: 2 syrup."
  expect harvest_notice([:pollen, :nectar(0), :nectar(3)], 0, 9)
    == "You took 0 cells of honey, leaving 9. Lost: 2 nectar, 1 pollen."
}

test "the longest notice of a harvest fits on its line" {
  frame = [Cell.honey, :nectar(0), :pollen, :syrup].flat_map(held => List.filled(14, held))
  expect harvest_notice(frame, 14, 9 * 56).char_count() <= 79
}
