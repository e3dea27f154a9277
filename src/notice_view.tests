test "a harvest's notice names only what was on the frame" {
  expect harvest_text([:honey, :empty, :bare], 9)
    == "You took a frame with 1 cell of honey. The bees have 9 left."
  expect harvest_text([:syrup, :syrup], 9) == "You took 0 cells of honey, leaving 9. Lost: 2 syrup."
  expect harvest_text([:pollen, :nectar(0), :nectar(3)], 9)
    == "You took 0 cells of honey, leaving 9. Lost: 2 nectar, 1 pollen."
}

test "the longest notice of a harvest fits on its line" {
  frame = [Cell.honey, :nectar(0), :pollen, :syrup].flat_map(held => List.filled(14, held))
  expect harvest_text(frame, 9 * 56).char_count() <= 79
}
