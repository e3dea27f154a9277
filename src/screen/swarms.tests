// The warning of a swarm, the swarm itself, and cutting out queen cells.
import /src/app { App }
import /src/calendar
import /src/comb_view
import /src/helpers { first_of_august }
import /src/view { hive_page }
import ./playing { Game, down_arrow, expect_all, left_arrow, right_arrow, up_arrow }

fn days_in_warning(screen: Str) -> Int? {
  when = try screen.lines()[20].cut_text("could leave ").1
  if when.starts_with("tomorrow") { 1 } else { (try when.words().get(1)).to_int() }
}

test "the warning is on the screen for the 12 days before a swarm, and slows the clock" {
  var game = Game.new(u32(each(1..=5))), days_warned = 0
  var screen = game.press("++")
  while not screen.contains("has swarmed") {
    expect game.state.hive.day < first_of_august
    days_warned = if screen.contains("SWARM WARNING") { days_warned + 1 } else { 0 }
    if screen.contains("Queen cells!") { expect game.state.speed == :slow }
    could_leave = screen.contains("could leave tomorrow")
    screen = game.wait(game.state.speed.day_length)
    expect could_leave or game.state.hive.today.swarmed == 0
  }

  expect days_warned >= 12
}

test "the warning counts down from 12 days, and a swarm never comes sooner than it said" {
  var game = Game.new(u32(each(1..=6))), counts = List<Int>()
  while game.state.hive.today.swarmed == 0 {
    expect game.state.hive.day < first_of_august
    counts.push(days_in_warning(game.screen()) else 13)
    _ = game.press("n")
  }

  expect counts.first() == 13 and counts.last() == 1
  for at in 1..counts.size {
    expect (counts[at] - counts[at - 1]).abs() <= 1 and counts[at] <= counts.size - at
  }
}

test "a new frame calms the bees from the next day on" {
  var game = Game.new(1)
  game.press_on("2 May", "3a")
  expect game.screen().contains("Half of the colony could leave in 7 days.")
  expect game.press("n").lines()[20].trim()
    == "SWARM WARNING  Queen cells! Calmer today, but could leave in 8 days."
}

test "the warning doesn't threaten a swarm once the season is over" {
  var game = Game.new(12)
  game.step_to("1 August", year: 2)
  screen = game.screen()
  expect screen.contains(" 1 August") and screen.contains("The swarming season is over")
  expect screen.contains("Queen cells!") and not screen.contains("could leave")
}

test "the warning names a day just when a swarm could leave by 31 July" {
  helpers.meddle(each(21..=30), state => if state.hive.urge > 0 and not state.hive.is_dead() {
    days = 13 - state.hive.urge
    is_possible = state.hive.day % 365 + days < first_of_august
    expect days_in_warning(hive_page(state)) == if is_possible { days } else { none }
  })
}

test "a swarm is announced even if the colony is hungry" {
  var game = Game.new(5)
  _ = game.press("1h4h")
  game.step_to("24 April")
  screen = game.screen()
  expect game.state.hive.today.swarmed > 0 and screen.contains("The colony is hungry")
  expect screen.contains("has swarmed")
}

test "whatever else is wrong, the screen shows a swarm for 12 days before and 18 after" {
  var days_warned = 0, days_since_swarm = 18
  helpers.meddle(each(1..=12), state => if not state.hive.is_dead() {
    screen = hive_page(state)
    days_since_swarm = if state.hive.today.swarmed > 0 { 0 } else { days_since_swarm + 1 }
    expect days_since_swarm > 0 or days_warned >= 12
    expect screen.contains("has swarmed") == (days_since_swarm < 18)
    days_warned = if screen.contains("SWARM WARNING") { days_warned + 1 } else { 0 }

    if state.hive.comb.cells.find(:queen_cell) is some(place) {
      expect comb_view.describe(state.hive, place).contains("with x") == (days_warned > 0)
    }
  })
}

test "a dead colony isn't about to swarm" {
  var game = Game.new(2)
  while game.state.hive.comb.brood_count() > 0 { game.pass_day_without_pollen() }
  expect game.press("5a1hhhhh" + "n".repeat(90)).contains("The colony has died.")
  expect game.state.hive.urge > 0 and not game.press(" ").contains("SWARM")
}

test "the queen cells that a swarm leaves aren't offered for cutting, and can't be cut" {
  var game = Game.new(1)
  game.step_to("9 May")
  expect game.press(up_arrow + right_arrow.repeat(2)).contains("[(Q)]")
  expect game.state.hive.today.swarmed > 0 and not game.screen().contains("Cut them")
  expect game.press("x").lines()[19]
    == " The old queen has gone, so the colony needs its queen cells."
}

test "cutting out queen cells in a crowded May buys time, and they still need room" {
  var game = Game.new(1)
  game.step_to("2 May")
  helpers.point_at(edit game.state, :queen_cell)
  expect_all(game.screen(), ["could leave in 7 days", "Cut them all out with x to delay a swarm."])

  helpers.scrape_all(edit game.state, :queen_cell)
  expect_all(game.screen(), [
    "could leave in 11 days",
    "That was the last queen cell. It buys a few days, but they still need room.",
  ])
}

test "cutting out queen cells promises nothing once it's too late for a swarm" {
  var game = Game.new(64)
  game.step_to("5 August")
  expect_all(game.screen(), ["[(Q)]", "it's too late in the year"])
  expect not game.screen().contains("delay")
  expect game.press("x{down_arrow}x{left_arrow}x").lines()[19] == " That was the last queen cell."
}

// Cuts out every queen cell, and checks what was promised against the warning and the figures.
// Returns whether that put off a swarm, and whether they still need room.
fn check_cutting(take state: App) -> (Bool, Bool) {
  helpers.point_at(edit state, :queen_cell)
  before = hive_page(state)
  helpers.scrape_all(edit state, :queen_cell)
  after = hive_page(state)

  // A swarm that was due is put off if it's now due later, or is too late to leave at all.
  is_put_off = days_in_warning(before) is some(days) and (days_in_warning(after) else 365) > days
  expect before.contains("delay a swarm") == is_put_off and after.contains("It buys") == is_put_off

  hive = state.hive
  needs_room = hive.workers.count() > hive.standing_room()
    and hive.laying_room() < calendar.month_of(hive.day).eggs
  expect after.contains("the last queen cell") and after.contains("still need room") == needs_room
  (is_put_off, needs_room)
}

test "whenever I cut out the queen cells, I'm told just what comes of it" {
  var seen = Set<(Bool, Bool)>()
  for seed in [1, 3, 5, 12, 21, 64] {
    var state = App.new(u32(seed))
    for _ in 0..500 {
      state.pass_day()
      if state.hive.comb.cells.has(:queen_cell) and state.hive.days_until_queen == 0 {
        seen.add(check_cutting(state))
      }
    }
  }

  expect seen.size == 4
}
