const small_nest = Nest { frame: 0, extent: 150 }

test "nectar stays out of the warm cells while there's room elsewhere" {
  var frames = Comb.new(1), pantry = Pantry { nectar: 5300 }
  expect pantry.store(edit frames, small_nest) == 0
  expect frames.count(:nectar) == 5 and pantry.nectar == 300
  for place, each_cell in frames.cells {
    if small_nest.is_warm(place) { expect each_cell == :empty }
  }
}

test "a glut fills all but the heart of the nest, and the rest is turned away" {
  var frames = Comb.new(1), pantry = Pantry { nectar: 100_000, pollen: 2000 }
  turned_away = pantry.store(edit frames, small_nest)
  expect turned_away == 100_000 - 1000 * frames.count(:nectar) and frames.count(:pollen) == 2
  for place, each_cell in frames.cells {
    expect (each_cell == :empty) == small_nest.is_heart(place)
  }
}

test "the bees eat nectar before honey, and only what they can reach" {
  var frames = Comb.new(1), pantry = Pantry {}
  _ = frames.change([0, 9], 2, :empty, :honey)
  _ = frames.change([1], 1, :empty, :nectar(0))
  expect pantry.eat_honey(edit frames, [0, 1], 400) == 400
  expect frames.cells[..2] == [:honey, :empty] and pantry.nectar == 600
  expect pantry.eat_honey(edit frames, [0, 1], 5000) == 1600 and frames.cells[9] == :honey
}

test "syrup takes the cells that nectar would, three a day, and what's left stays in the feeder" {
  var fed = Comb.new(1), foraged = Comb.new(1), feeder = Pantry {}
  room = small_nest.outward(fed).count(place => not small_nest.is_heart(place))
  for day in 1..=20 {
    feeder.feeder = 20
    before = fed.count(:syrup)
    feeder.store_syrup(edit fed, small_nest)
    expect fed.count(:syrup) == min(3 * day, room)
    expect feeder == Pantry { feeder: 20 - (fed.count(:syrup) - before) }

    var foragers = Pantry { nectar: 3000 }
    _ = foragers.store(edit foraged, small_nest)
    expect fed.cells.map(held => held is :syrup) == foraged.cells.map(held => held is :nectar(_))
  }
}
