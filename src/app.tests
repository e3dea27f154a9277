import random
import ./helpers

test "a harvest's notice names only the stores that were on the frame" {
  expect harvest_notice([:honey, :empty, :bare], 1, 9)
    == "You took a frame with 1 cell of honey. The bees have 9 left."
  expect harvest_notice([:syrup, :syrup], 0, 9)
    == "You took 0 cells of honey, leaving 9. Lost: 2 syrup."
  expect harvest_notice([:pollen, :nectar(0), :nectar(3)], 0, 9)
    == "You took 0 cells of honey, leaving 9. Lost: 2 nectar, 1 pollen."
}

test "the longest notice of a harvest fits on its line" {
  frame = [Cell.honey, :nectar(0), :pollen, :syrup].flat_map(held => List.filled(14, held))
  expect harvest_notice(frame, 14, 9 * 56).char_count() <= 79
}

fn syrup_loads(hive: Hive) -> Int {
  1000 * (hive.pantry.feeder + hive.comb.count(:syrup)) + hive.pantry.syrup
}

// This keeps its own books, from the notices and from the frames as the player sees them.
test "whatever I do, all syrup is accounted for, and nobody starves beside the feeder" {
  seed = each(1..=12)
  var state = App.new(u32(seed)), rng = random.new(seed)
  var poured = [0; 3], taken = 0, eaten = 0, harvested = 0
  while state.hive.day < 730 and not state.hive.is_dead() {
    for _ in 0..rng.below(2 * seed + 1) {
      before = copy state
      frame = before.hive.comb.frame(before.cursor.frame)
      action = helpers.meddling_and_feeding[rng.below(helpers.meddling_and_feeding.size)]

      // Half of the players stop feeding in November, so that their feeders run dry.
      if action is :feed and seed % 2 == 0 and state.hive.day % 365 >= 214 { continue }
      state.act(action)
      notice = state.notice else ""
      if notice.strip_prefix("You poured ") is some(rest) {
        poured[state.hive.day / 365] += (rest.cut(' ').0.to_int() else panic("no number"))
      } else if notice == "You scraped out the syrup." {
        taken += 1
      } else if notice == "You took a spoonful of honey." {
        harvested += 1
      } else if notice.starts_with("You took") {
        taken += frame.count(held => held is :syrup)
        harvested += frame.count(held => held is :honey)
      }
    }

    was_warned = advice.dangers(state.hive).hunger
    state.pass_day()
    hive = state.hive
    eaten += hive.today.syrup_eaten
    expect 1000 * (poured.sum() - taken) == syrup_loads(hive) + eaten
    expect hive.harvested == harvested
    if hive.today.starved > 0 { expect hive.pantry.feeder == 0 and was_warned }
  }

  expect eaten > 0
  for at in 0..=state.hive.day / 365 {
    year = state.journal.year(state.hive.day / 365 - at)
    expect year.entries.sum(entry => entry.poured) == poured[at]
  }
}
