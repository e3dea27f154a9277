test "flowers open in turn, with gaps in June, August and winter" {
  expect open_flowers(0) == [:cherry]
  expect open_flowers(28) == [:cherry, :apple]
  expect open_flowers(365 + 110) == [:lime]
  expect open_flowers(364) == [:willow]
  expect open_flowers(each(61, 125, 270)).is_empty()
}

test "there's forage just when a flower is open and the bees can fly" (seed: u32, day: Day) {
  today = outdoors(seed, day)
  has_forage = today.celsius >= 11 and today.sky != :rainy and not open_flowers(day).is_empty()
  expect (today.nectar > 0) == has_forage and (today.pollen > 0) == has_forage
}

test "January is too cold to fly, and July never is" (seed: u32) {
  expect outdoors(seed, 285).is_cold() and not outdoors(seed, 100).is_cold()
}

test "different seeds give different years" {
  expect List.filled_by(30, day => outdoors(1, day)) != List.filled_by(30, day => outdoors(2, day))
}
