import random
import ./advice_view
import ./helpers { day_of, left_alone_until }
import ./hive { empty_cells, honey_and_nectar }

fn asks_for_frame(advice: Advice) -> Bool { advice_view.text(advice).contains("Add a frame") }

fn says_to_feed(advice: Advice) -> Bool { advice_view.text(advice).contains("Feed with f") }

fn speaks_of_feeding(advice: Advice) -> Bool {
  advice_view.text(advice).lower_ascii().contains("feed")
}

// Does just what the advice says, as a beginner would, but never feeds.
fn follow(edit colony: Hive, advice: Advice) {
  nest = colony.nest.frame
  frames = colony.comb.frame_count()
  match advice {
    :ripe(frame) => _ = colony.harvest(frame)
    :short_of_food(:out_of_reach(frame)) =>
      colony.swap_frames(if frame < nest { frame } else { frame - 1 })
    _ if asks_for_frame(advice) =>
      colony.add_frame(if 2 * nest < frames { max(nest - 1, 0) } else { min(nest + 2, frames) })
    else => {}
  }
}

data Outcome { colony: Hive, swarms: Int = 0, starved: Int = 0 }

fn play_year(seed: Int, tend: fn(edit Hive) fails hive.Refusal) -> Outcome {
  var year = Outcome { colony: Hive.new(u32(seed)) }
  for _ in 1..calendar.days_in_year {
    tend(edit year.colony)
    warned = dangers(year.colony)
    was_dead = year.colony.is_dead()
    year.colony.pass_day()
    if year.colony.today.swarmed > 0 { year.swarms += 1 }
    year.starved += year.colony.today.starved
    expect warned.swarm or year.colony.today.swarmed == 0
    expect warned.hunger or was_dead or year.colony.today.starved == 0
  }

  year
}

test "a colony that's left alone swarms, but lives through the year" {
  year = play_year(each(1..=20), (edit _) => {})
  expect year.swarms == 1 and year.starved == 0
}

test "following the advice brings a harvest, and nobody starves" {
  year = play_year(each(1..=20), (edit colony) => follow(edit colony, most_urgent(colony)))
  expect year.swarms == 0 and year.starved == 0 and year.colony.harvested >= 150
}

const bad_weather_seed = 69

// play_year expects the warning of hunger before each day on which workers starve.
test "bad weather alone can starve a well-kept colony that isn't fed, but only after a warning" {
  year = play_year(bad_weather_seed, (edit colony) => follow(edit colony, most_urgent(colony)))
  expect year.starved > 0 and year.colony.harvested == 0
}

test "following the advice, and feeding when it says to, nobody starves" {
  seeds = List.filled_by(20, at => at + 1) + [bad_weather_seed]
  year = play_year(each(seeds), (edit colony) => {
    advice = most_urgent(colony)
    if says_to_feed(advice) { _ = colony.feed() } else { follow(edit colony, advice) }
  })

  expect year.starved == 0 and not year.colony.is_dead()
}

test "a greedy harvest in autumn leads to a hungry spring" {
  (autumn, spring) = (day_of("28 October"), day_of("1 February"))
  year = play_year(each(1..=20), (edit colony) => {
    if colony.day == autumn { _ = colony.harvest(0) }
    if colony.day < spring { expect colony.today.starved == 0 }
  })

  expect year.starved > 0 or most_urgent(year.colony) is :short_of_food(:hungry(_, _))
}

test "brood that's been moved out of the nest is pointed out" {
  var colony = Hive.new(1)
  for _ in 0..3 { colony.add_frame(3) }
  expect most_urgent(colony) == :brood_exposed(6)
}

test "larvae that die with their pollen out of reach are pointed out" {
  var colony = left_alone_until("26 January", seed: 1)
  colony.add_frame(4)
  for frame in 0..4 { empty_cells(edit colony, [:pollen], on: frame) }

  while colony.today.unfed == 0 and colony.day < day_of("25 February") { colony.pass_day() }
  expect most_urgent(colony) == :larvae_lacked_nurses_or_pollen
}

test "with no nectar to build on them, the advice doesn't ask for frames" {
  var colony = Hive.new(17)
  while not dangers(colony).swarm { colony.pass_day() }
  expect colony.outdoors().nectar == 0 and most_urgent(colony) is :crowded(_)
  expect not asks_for_frame(most_urgent(colony))
}

test "the advice doesn't ask for another frame when I've just added one" {
  var colony = Hive.new(1)
  while not asks_for_frame(most_urgent(colony)) { colony.pass_day() }
  colony.add_frame(4)
  expect not asks_for_frame(most_urgent(colony))
}

test "the advice asks for a frame only if it would fit, and the bees could start on it" {
  helpers.meddle(each(1..=12), state => if asks_for_frame(most_urgent(state.hive)) {
    var colony = copy state.hive
    expect colony.outdoors().nectar > 0 and colony.comb.count(:bare) < 28
    expect colony.add_frame(0) succeeds
  })
}

test "honey that's out of reach is pointed out before autumn's first cold day" {
  var colony = left_alone_until("16 October", seed: 3)
  empty_cells(edit colony, honey_and_nectar, not_on: 0)
  colony.add_frame(1)
  advice = most_urgent(colony)
  colony.pass_day()
  expect colony.today.starved > 0
  expect advice == :short_of_food(:out_of_reach(0))
}

test "honey is pointed out before the nest moves out of reach of it" {
  var colony = Hive.new(11)
  empty_cells(edit colony, honey_and_nectar, not_on: 0)
  for left in [3, 2, 1] { colony.swap_frames(left) }
  advice = most_urgent(colony)
  colony.pass_day()
  expect colony.today.starved > 0
  expect advice == :short_of_food(:out_of_reach(0))
}

test "honey is pointed out even if it's tonight's new workers that tip the nest away from it" {
  var colony = left_alone_until("3 November", seed: 13)
  for left in [0, 1] { colony.swap_frames(left) }
  empty_cells(edit colony, honey_and_nectar, not_on: 4)
  advice = most_urgent(colony)
  colony.pass_day()
  expect colony.nest.frame == 1 and colony.today.starved == 9
  expect advice == :short_of_food(:out_of_reach(4))
}

test "no move is advised if tonight's new workers will leave the nest where it is" {
  var colony = left_alone_until("2 November", seed: 8)
  for left in [3, 2] { colony.swap_frames(left) }
  empty_cells(edit colony, honey_and_nectar, not_on: 0)
  advice = most_urgent(colony)
  colony.pass_day()
  expect colony.nest.frame == 2 and advice == :seasonal(:november)
}

test "starvation is explained even if the nest is on its way to the honey" {
  var colony = Hive.new(11)
  empty_cells(edit colony, honey_and_nectar, not_on: 4)
  for _ in 0..2 { colony.add_frame(4) }
  for bare in 4..6 {
    for left in reverse 0..bare { colony.swap_frames(left) }
  }

  colony.pass_day()
  expect colony.nest.frame == 3 and colony.today.starved > 0
  expect most_urgent(colony) == :short_of_food(:out_of_reach(6))
}

// Hangs up to `most_added` bare frames at random, and then mixes up the order of all of them.
fn shuffle_frames(edit colony: Hive, edit rng: random.Rng, most_added: Size) {
  for _ in 0..rng.below(most_added + 1) { colony.add_frame(rng.below(6)) }
  for _ in 0..8 { colony.swap_frames(rng.below(colony.comb.frame_count() - 1)) }
}

test "wherever the honey and the brood are put, nobody starves without a warning" {
  seed = each(1..=4)
  var colony = Hive.new(u32(seed)), rng = random.new(seed)
  for _ in 0..365 {
    colony.pass_day()
    var shuffled = copy colony
    empty_cells(edit shuffled, honey_and_nectar, not_on: rng.below(5))
    shuffle_frames(edit shuffled, edit rng, most_added: 3)

    was_warned = dangers(shuffled).hunger
    shuffled.pass_day()
    if shuffled.today.starved > 0 { expect was_warned and dangers(shuffled).hunger }
  }
}

test "syrup counts toward the days of food, in the feeder or in the comb" {
  var colony = Hive.new(1)
  empty_cells(edit colony, honey_and_nectar, not_on: 2)
  expect most_urgent(colony) == :short_of_food(:hungry(0, true))
  _ = colony.feed()
  expect most_urgent(colony) == :short_of_food(:hungry(3, true))
  for _ in 0..3 { _ = colony.feed() }
  expect not dangers(colony).hunger

  for _ in 0..7 { colony.pass_day() }
  empty_cells(edit colony, honey_and_nectar)
  expect colony.comb.honey_and_nectar_count() == 0 and colony.pantry.feeder == 0
  expect not dangers(colony).hunger
}

test "the feeder is always in reach, so it ends the warning of honey out of reach" {
  var colony = left_alone_until("16 October", seed: 3)
  empty_cells(edit colony, honey_and_nectar, not_on: 0)
  colony.add_frame(1)
  expect most_urgent(colony) == :short_of_food(:out_of_reach(0))
  for _ in 0..4 { _ = colony.feed() }
  expect not dangers(colony).hunger
}

test "syrup that's out of reach is pointed out, as honey is" {
  var colony = Hive.new(1)
  _ = colony.feed()
  colony.pass_day()
  empty_cells(edit colony, honey_and_nectar)
  place = colony.comb.cells.find(:syrup) else panic("none was stored")
  for left in reverse 0..place / 56 { colony.swap_frames(left) }
  for _ in 0..2 { colony.add_frame(1) }
  expect most_urgent(colony) == :short_of_food(:out_of_reach(0))
}

test "a frame is spare only if the rest meet the need, with their syrup and the feeder's" {
  var colony = Hive.new(u32(each(1..=4))), spared_by_syrup = 0
  for _ in 0..365 {
    colony.pass_day()
    if colony.day % 10 == 0 and not colony.is_feeder_full() { _ = colony.feed() }
    advice = most_urgent(colony)
    follow(edit colony, advice)
    if advice is :ripe(_) {
      short = calendar.food_need(colony.day) - colony.comb.honey_and_nectar_count()
      expect colony.comb.count(:syrup) + colony.pantry.feeder >= short
      if short > 0 { spared_by_syrup += 1 }
    }
  }

  expect spared_by_syrup > 0
}

test "the advice says to feed in hunger or a short October, and never with the feeder full" {
  set_time_limit(120s)
  var seen = Set<(Bool, Bool)>()
  for seed in 1..=16 {
    helpers.meddle_with(seed, helpers.meddling_and_feeding, state => {
      // The feeder is looked at both as the bees left it and when it's been filled.
      var colony = copy state.hive
      for _ in 0..2 {
        advice = most_urgent(colony)
        is_full = colony.pantry.feeder == 20
        is_short = advice is :short_for_winter(_, _)
        wants_food = is_short or advice is :short_of_food(:hungry(_, _) | :low_in_reach(_))
        expect says_to_feed(advice) == (wants_food and not is_full)
        if wants_food { seen.add((is_short, is_full)) }

        food =
          colony.comb.honey_and_nectar_count() + colony.comb.count(:syrup) + colony.pantry.feeder
        short = calendar.food_need(colony.day) - food
        if calendar.month_of(colony.day) is :october and short > 0 {
          expect advice is not :ripe(_) | :no_laying_room(_) | :no_room_for_nectar(_) | :seasonal(_)
          if advice is :short_for_winter(cells, _) { expect cells == short }
        } else {
          expect not is_short
        }

        fill_feeder(edit colony)
      }
    })
  }

  // These colonies are too small to be hungry with a full feeder. The next test has one that isn't.
  expect seen == Set.of([(true, true), (true, false), (false, false)])
}

test "a large colony can be hungry with a full feeder, and then isn't told to feed" {
  var colony = Hive.new(1)
  while colony.day < day_of("31 May") {
    follow(edit colony, most_urgent(colony))
    colony.pass_day()
  }

  empty_cells(edit colony, honey_and_nectar)
  for _ in 0..4 {
    expect says_to_feed(most_urgent(colony))
    _ = colony.feed()
  }

  expect dangers(colony).hunger and not speaks_of_feeding(most_urgent(colony))
}

// Passes a day in a hive that gets the frames that it needs, and is never harvested.
fn pass_day_with_room(edit colony: Hive) {
  advice = most_urgent(colony)
  if asks_for_frame(advice) { follow(edit colony, advice) }
  colony.pass_day()
}

// The nest's middle is on the sixth of ten frames, and all but the three nearest are heavy.
fn rich_hive_in_december() -> Hive {
  var colony = Hive.new(1)
  while colony.day < day_of("1 December") { pass_day_with_room(edit colony) }
  expect colony.nest.frame == 5 and most_urgent(colony) == :ripe(0)
  colony
}

test "a frame with half of the pollen is spare, and with more, the next one is offered" {
  (pollen, spare) = each((2, 0), (3, 1))
  var colony = rich_hive_in_december()
  empty_cells(edit colony, [:pollen], on: 0, kept: pollen)
  empty_cells(edit colony, [:pollen], on: 1, kept: 2)
  for frame in 2..10 { empty_cells(edit colony, [:pollen], on: frame) }
  expect colony.comb.count(:pollen) == pollen + 2 and most_urgent(colony) == :ripe(spare)
  expect colony.harvest(0) succeeds
}

test "the only honey in reach isn't spare, and a frame that's further out is offered" {
  var colony = rich_hive_in_december()
  for frame in 0..2 { empty_cells(edit colony, [:honey], on: frame, kept: 30) }
  for frame in [2, 4, 5, 7] { empty_cells(edit colony, [:honey], on: frame) }
  expect most_urgent(colony) == :ripe(3)

  empty_cells(edit colony, [:honey], on: 6)
  expect most_urgent(colony) == :ripe(8)
}

// Calls `watch` with a hive for each day of a year. It has only a few cells of food on each frame,
// and its frames have been shuffled.
fn scatter_food(seed: Int, watch: fn(Hive) fails hive.Refusal) {
  var colony = Hive.new(u32(seed)), rng = random.new(seed)
  for _ in 0..365 {
    colony.pass_day()
    var scattered = copy colony
    for frame in 0..5 {
      for kind in honey_and_nectar {
        empty_cells(edit scattered, [kind], on: frame, kept: rng.below(8))
      }
    }

    shuffle_frames(edit scattered, edit rng, most_added: 5)
    watch(scattered)
  }
}

// The cells of food on this frame, and on `span` frames to each side of it.
fn food_around(colony: Hive, frame: Size, span: Size) -> Size {
  cells = colony.comb.cells.first_items(56 * (frame + span + 1))[56 * max(frame - span, 0)..]
  cells.count(held => held is :honey | :nectar(_) | :syrup)
}

// Moves this frame a step at a time, until it's beside the nest's middle frame.
fn with_frame_moved_in(take colony: Hive, frame: Size) -> Hive {
  middle = colony.nest.frame
  for left in frame..middle - 1 { colony.swap_frames(left) }
  for left in reverse middle + 1..frame { colony.swap_frames(left) }
  colony
}

// The nest's middle frame if it's already cut off from food that it needs, or else tomorrow's.
fn middle_at_risk(colony: Hive) -> Size {
  food = food_around(colony, colony.nest.frame, 2) + colony.pantry.feeder
  if food < colony.food() and colony.days_fed_by(food) < 8 { return colony.nest.frame }

  var tomorrow = copy colony
  tomorrow.pass_day()
  tomorrow.nest.frame
}

// This tries each move, and counts the food that's then in reach.
fn helpful_moves(colony: Hive) -> List<Size> {
  middle = middle_at_risk(colony)
  List.filled_by(colony.comb.frame_count(), frame => Size(frame)).filter(frame => {
    food_around(with_frame_moved_in(colony, frame), middle, 2) > food_around(colony, middle, 2)
  })
}

test "each advised move is the fullest that helps, and when none would, the advice is to feed" {
  var moves = 0, feedings = 0
  scatter_food(each(1..=4), scattered => {
    var colony = copy scattered, tried = List<comb.Comb>()
    while most_urgent(colony) is :short_of_food(:out_of_reach(frame)) {
      helpful = helpful_moves(colony)
      expect helpful.has(frame) and not tried.has(colony.comb)
      expect helpful.all(other => food_around(colony, other, 0) <= food_around(colony, frame, 0))
      tried.push(colony.comb)
      colony = with_frame_moved_in(colony, frame)
      moves += 1
    }

    if dangers(colony).hunger {
      expect says_to_feed(most_urgent(colony))
      if most_urgent(colony) is not :short_of_food(:hungry(_, _)) {
        expect helpful_moves(colony).is_empty()
        feedings += 1
      }
    } else {
      colony.pass_day()
      expect colony.today.starved == 0
    }
  })

  expect moves > 0 and feedings > 0
}

test "the food in reach can be low with a full feeder, and then I'm not told to feed" {
  var colony = left_alone_until("11 April", seed: 1, year: 2)
  for frame in 0..5 {
    empty_cells(edit colony, [:nectar], on: frame)
    empty_cells(edit colony, [:honey], on: frame, kept: if frame < 2 { 1 } else { 0 })
  }

  // Moving the first frame in would only push out the second, which holds as much.
  colony.add_frame(2)
  for _ in 0..4 {
    expect most_urgent(colony) == :short_of_food(:low_in_reach(true))
    _ = colony.feed()
  }

  expect most_urgent(colony) == :short_of_food(:low_in_reach(false)) and dangers(colony).hunger
  expect not speaks_of_feeding(most_urgent(colony))
}

fn fill_feeder(edit colony: Hive) {
  while not colony.is_dead() and not colony.is_feeder_full() { _ = colony.feed() }
}

// Each day is played twice, with the feeder filled before it in one hive and after it in the other.
test "dead larvae are blamed on honey alone just when food would have saved some" {
  var seen = Set<(Bool, Bool)>()
  scatter_food(each(1..=3), scattered => {
    var late = copy scattered
    for frame in 0..late.comb.frame_count() {
      is_near = (frame - late.nest.frame).abs() <= 2
      if late.day % 2 == 0 and is_near { empty_cells(edit late, [:pollen], on: frame) }
    }

    if late.day % 3 == 0 { empty_cells(edit late, honey_and_nectar) }

    var in_time = copy late
    fill_feeder(edit in_time)
    in_time.pass_day()
    late.pass_day()
    fill_feeder(edit late)

    text = advice_view.text(most_urgent(late))
    if text.starts_with("Larvae have died") {
      food_saves_some = in_time.today.unfed < late.today.unfed
      expect text.contains("honey") == food_saves_some
      expect text.contains("nurses or of pollen") == not food_saves_some
      seen.add((food_saves_some, in_time.today.unfed > 0))
    }
  })

  // Each cause has come up alone, and both on one day.
  expect seen == Set.of([(true, false), (false, true), (true, true)])
}
