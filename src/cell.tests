fn kinds_by_day(first: Cell, days: Size) -> List<Kind> {
  var cell = first, kinds = List<Kind>()
  for _ in 0..days {
    kinds.push(cell.kind())
    cell = cell.tomorrow()
  }

  kinds
}

test "an egg hatches after 3 days, is capped after 6 more and emerges after 12 more" {
  stages = List.filled(3, Kind.egg) + List.filled(6, Kind.larva) + List.filled(12, Kind.capped)
  expect kinds_by_day(:brood(0), 22) == stages + [Kind.empty]
}

test "nectar ripens in 4 days, and honey keeps" {
  expect kinds_by_day(:nectar(0), 6) == [:nectar, :nectar, :nectar, :nectar, :honey, :honey]
}

test "syrup never ripens" { expect kinds_by_day(:syrup, 6) == List.filled(6, Kind.syrup) }
