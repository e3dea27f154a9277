import ./cell { Kind }

fn Hive.pass_days(edit self, days: Size) {
  for _ in 0..days { @pass_day() }
}

fn Hive.take_all(edit self, kind: Kind) {
  _ = @comb.change(@nest.outward(@comb), @comb.cells.size, kind, :empty)
}

test "the colony grows through the spring" {
  var hive = Hive.new(u32(each(1..=5)))
  hive.pass_days(45)
  expect hive.workers.count() > 160
}

test "the eggs of one day are the new workers of 21 days later" {
  var hive = Hive.new(1)
  hive.pass_day()
  laid = hive.today.laid
  hive.pass_days(20)
  expect hive.today.emerged == 4 and laid == 7
  hive.pass_day()
  expect hive.today.emerged == laid
}

test "with no pollen, the larvae die and the queen stops laying" {
  var hive = Hive { ..Hive.new(1), day: 310 }
  larvae = hive.comb.count(:larva)
  hive.take_all(:pollen)
  hive.pass_day()
  expect hive.today.unfed == larvae and hive.today.laid == 0 and hive.today.starved == 0
}

test "with no honey in winter, the colony starves" {
  var hive = Hive { ..Hive.new(1), day: 280 }
  hive.take_all(:honey)
  hive.pass_day()
  expect hive.today.starved == 27
  hive.pass_days(30)
  expect hive.workers.count() == 0
}

test "foundation is built while nectar comes in, and not in winter" {
  day = each(35, 280)
  var hive = Hive { ..Hive.new(1), day }
  hive.comb.insert_frame(5)
  hive.pass_days(14)
  expect (hive.comb.count(:bare) < 56) == (day == 35)
}
