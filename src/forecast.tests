import ./helpers { left_alone_until }

test "the forecast comes true, apart from the bees that are reported lost" {
  date = each("1 April", "1 May", "21 May", "10 July", "18 October", "25 February")
  var colony = left_alone_until(date, seed: u32(each(1..=3)))

  start = copy colony
  var missing = 0, brood_dead = 0, workers_lost = 0
  for days in 1..=brood_days {
    colony.pass_day()
    expect colony.today.emerged <= emerging(start.comb, days)
    missing += emerging(start.comb, days) - colony.today.emerged
    expect missing <= brood_dead
    brood_dead += colony.today.chilled + colony.today.unfed
    workers_lost += colony.today.swarmed + colony.today.starved
  }

  change = turnover(start)
  expected = start.workers.count() + change.emerging - change.worn_out - missing
  expect expected - workers_lost <= colony.workers.count() <= expected
}

test "laying room today means more workers weeks later, and not before" {
  var cramped = Hive.new(u32(each(1..=5)))
  while not cramped.has_cause_to_swarm() { cramped.pass_day() }
  var roomy = copy cramped
  roomy.add_frame(roomy.nest.frame + 1)

  var extra = List<Int>()
  for _ in 0..35 {
    cramped.pass_day()
    roomy.pass_day()
    extra.push(roomy.today.emerged - cramped.today.emerged)
  }

  expect extra[..21].sum() == 0 and extra[21..].sum() > 10
}
