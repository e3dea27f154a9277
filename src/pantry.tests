import random

const small_nest = Nest { frame: 0, extent: 150 }

test "nectar stays out of the warm cells while there's room elsewhere" {
  var frames = Comb.new(1), pantry = Pantry { honey: 5300 }
  expect pantry.store(edit frames, small_nest) == 0
  expect frames.count(:nectar) == 5 and pantry.honey == 300
  for place, each_cell in frames.cells {
    if small_nest.is_warm(place) { expect each_cell == :empty }
  }
}

test "a glut fills all but the heart of the nest, and the rest is turned away" {
  var frames = Comb.new(1), pantry = Pantry { honey: 100_000, pollen: 2000 }
  turned_away = pantry.store(edit frames, small_nest)
  expect turned_away == 100_000 - 1000 * frames.count(:nectar) and frames.count(:pollen) == 2
  for place, each_cell in frames.cells {
    expect (each_cell == :empty) == small_nest.is_heart(place)
  }
}

test "the bees eat nectar before honey, and only what they can reach" {
  var frames = Comb.new(1), pantry = Pantry {}
  _ = frames.change([0, 9], 2, :empty, :honey)
  _ = frames.change([1], 1, :empty, :nectar(0))
  expect pantry.eat_honey(edit frames, [0, 1], 400) == 400
  expect frames.cells[..2] == [:honey, :empty] and pantry.honey == 600
  expect pantry.eat_honey(edit frames, [0, 1], 5000) == 1600 and frames.cells[9] == :honey
}

test "syrup takes the cells that nectar would, three a day, and what's left stays in the feeder" {
  var fed = Comb.new(1), foraged = Comb.new(1), feeder = Pantry {}
  room = small_nest.outward(fed).count(place => not small_nest.is_heart(place))
  for day in 1..=20 {
    feeder.feeder = 20
    before = fed.count(:syrup)
    feeder.store_syrup(edit fed, small_nest)
    expect fed.count(:syrup) == min(3 * day, room)
    expect feeder == Pantry { feeder: 20 - (fed.count(:syrup) - before) }

    var foragers = Pantry { honey: 3000 }
    _ = foragers.store(edit foraged, small_nest)
    expect fed.cells.map(held => held is :syrup) == foraged.cells.map(held => held is :nectar(_))
  }
}

test "a meal is loose honey, loose syrup, the comb's syrup, nectar, honey, and last the feeder" {
  var frames = Comb.new(1), pantry = Pantry { honey: 300, syrup: 200, feeder: 2 }
  for place, held in [Cell.honey, :nectar(0), :syrup, :syrup, :syrup] {
    _ = frames.change([place], 1, :empty, held)
  }

  // The last cell of syrup is out of reach.
  places: List<Place> = [0, 1, 2, 3]
  expect pantry.eat(edit frames, places, 400) == Meal { honey: 300, syrup: 100 }
  expect pantry == Pantry { syrup: 100, feeder: 2 } and frames.count(:syrup) == 3

  expect pantry.eat(edit frames, places, 400) == Meal { honey: 0, syrup: 400 }
  expect pantry.syrup == 700 and frames.cells[..4] == [:honey, :nectar(0), :empty, :syrup]

  expect pantry.eat(edit frames, places, 2000) == Meal { honey: 300, syrup: 1700 }
  expect pantry == Pantry { honey: 700, feeder: 2 } and frames.cells[..2] == [:honey, :empty]

  expect pantry.eat(edit frames, places, 2000) == Meal { honey: 1700, syrup: 300 }
  expect pantry == Pantry { syrup: 700, feeder: 1 }

  expect pantry.eat(edit frames, places, 2000) == Meal { honey: 0, syrup: 1700 }
  expect pantry == Pantry {} and frames.count(:syrup) == 1
}

// Eats a load at a time, as NOTES.md says. It shares no code with `Pantry.eat`.
fn eat_slowly(edit pantry: Pantry, edit cells: List<Cell>, places: [Place], wanted: Size) -> Meal {
  var meal = Meal { honey: 0, syrup: 0 }
  for _ in 0..wanted {
    if pantry.honey > 0 {
      pantry.honey -= 1
      meal.honey += 1
    } else if pantry.syrup > 0 {
      pantry.syrup -= 1
      meal.syrup += 1
    } else if places.first_where(place => cells[place] is :syrup) is some(place) {
      cells[place] = :empty
      pantry.syrup = 999
      meal.syrup += 1
    } else if (places.first_where(place => cells[place] is :nectar(_))
          else places.first_where(place => cells[place] is :honey))
        is some(place) {
      cells[place] = :empty
      pantry.honey = 999
      meal.honey += 1
    } else if pantry.feeder > 0 {
      pantry.feeder -= 1
      pantry.syrup = 999
      meal.syrup += 1
    }
  }

  meal
}

test "any meal is as if it were eaten a load at a time" {
  var rng = random.new(each(1..=10))
  foods: List<Cell> = [:syrup, :honey, :nectar(1), :pollen]
  for _ in 0..100 {
    var frames = Comb.new(1)
    for place in 0..8 { _ = frames.change([place], 1, :empty, foods[rng.below(4)]) }
    var places = List.filled_by(8, at => Place(at))
    rng.shuffle(edit places)
    places.truncate(rng.below(9))

    // Round numbers make meals that end just as a cell does.
    unit = [1, 250][rng.below(2)]
    var pantry = Pantry {
      honey: unit * rng.below(2000 / unit),
      syrup: unit * rng.below(1000 / unit),
      feeder: rng.below(4),
    }

    wanted = unit * rng.below(9000 / unit)
    var model = copy pantry, cells = copy frames.cells
    expect pantry.eat(edit frames, places, wanted)
      == eat_slowly(edit model, edit cells, places, wanted)
    expect pantry == model and frames.cells == cells
  }
}
