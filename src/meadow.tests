import ./helpers { day_of }

test "flowers open in turn, with gaps in June, August and winter" {
  expect open_flowers(day_of("1 April")) == [:cherry]
  expect open_flowers(day_of("29 April")) == [:cherry, :apple]
  expect open_flowers(day_of("20 July", year: 2)) == [:lime]
  expect open_flowers(day_of("31 March")) == [:willow]
  expect open_flowers(day_of(each("1 June", "4 August", "27 December"))).is_empty()
}

test "there's forage just when a flower is open and the bees can fly" (seed: u32, day: Day) {
  today = outdoors(seed, day)
  has_forage = today.celsius >= 11 and today.sky != :rainy and not open_flowers(day).is_empty()
  expect (today.nectar > 0) == has_forage and (today.pollen > 0) == has_forage
}

test "January is too cold to fly, and July never is" (seed: u32) {
  expect outdoors(seed, day_of("11 January")).is_cold()
    and not outdoors(seed, day_of("10 July")).is_cold()
}

test "different seeds give different years" {
  expect List.filled_by(30, day => outdoors(1, day)) != List.filled_by(30, day => outdoors(2, day))
}
