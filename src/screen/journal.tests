// The journal's pages and marks, turning between its years, and replaying from it.
import random
import extra/tui { Run }
import /src/app { App }
import /src/helpers { day_of }
import /src/journal_view
import /src/palette
import /src/view { journal_page }
import ./playing { Game, Figures, expect_all, expect_first_year, left_arrow, right_arrow }

test "the journal stops the clock, and shows the harvest so far" {
  var game = Game.new(1)
  expect game.press("5hj").contains("You harvested 22 cells of honey")
  expect game.wait(5s).contains(" 1 April")
  expect game.press("rj").contains("Harvested  22")
}

test "the year ends with its journal, and the next has a new one" {
  var game = Game.new(1)
  screen = game.press("n".repeat(370))
  expect screen.contains("31 March, year 1") and screen.contains("lived through the year")
  expect screen.contains("The colony swarmed on 9 May")
  expect game.press(" nj").contains("1 April, year 2") and game.screen().contains("hasn't swarmed")
}

test "the second year ends on its own page, with the first behind it" {
  var game = Game.new(1)
  game.step_to("31 March", year: 2)
  expect_all(game.screen(), [
    "31 March, year 2",
    "Brood  peak 153",
    "Workers  peak 300",
    "Honey  peak 190",
    "1,028 new workers",
    "swarmed on 13 May, losing 149 workers",
    "space carry on  ←→ other years  r replay seed 1  q quit",
  ])
  expect_first_year(game.press(left_arrow))
}

test "a year with two swarms has a mark and a date for each" {
  var game = Game.new(80)
  game.step_to("31 March", year: 2)
  page = game.screen()
  expect page.lines()[18].count("S") == 2
  expect page.contains("The colony swarmed on 1 May and 30 July, losing 234 workers.")
}

test "a colony that dies in its second year has still lived through its first" {
  var game = Game.new(1)
  game.step_to("1 December", year: 2)
  expect game.screen().contains(" 1 December, year 2")
  for cells in [54, 18, 11, 19] { expect game.press("1h").contains("took {cells} cells") }
  expect_all(game.press("n".repeat(120)), [
    " 9 March, year 2       The colony has died.",
    "harvested 102 cells of honey, and 948 new workers",
    "150 workers starved",
    "space look at the hive  ←→ other years  r replay seed 1  q quit",
  ])
  expect_first_year(game.press(left_arrow))
}

test "the arrows turn the journal's years, stop at each end, and leave the hive alone" {
  var game = Game.new(1)
  game.step_to("1 April", year: 2)
  hive = game.screen()
  second = game.press("j")
  expect_all(second, [
    " 1 April, year 2",
    "harvested 0 cells of honey, and 4 new workers",
    "space back to the hive  ←→ other years  q quit",
  ])
  expect game.press("r") == second

  first = game.press(left_arrow)
  expect_first_year(first)
  expect game.press(left_arrow) == first
  expect game.press(right_arrow) == second and game.press(right_arrow) == second

  expect game.press(left_arrow + " ") == hive and game.state.cursor == App.new(1).cursor
  expect game.press("j") == second
  expect game.press(left_arrow + "?j") == second
}

test "the arrows go through three years in order, and the longest line of keys fits" {
  var game = Game.new(4_294_967_295)
  game.step_to("1 April", year: 3)
  expect game.press("j").contains(" 1 April, year 3")
  for year in [2, 1, 1] {
    expect_all(game.press(left_arrow), [
      "31 March, year {year}",
      "space back to the hive  ←→ other years  r replay seed 4294967295  q quit",
    ])
  }

  for year in [2, 3, 3] { expect game.press(right_arrow).contains(", year {year}") }
}

test "honey that's taken on 31 March counts in the year that's ending" {
  var game = Game.new(1)
  game.step_to("31 March")
  expect game.press(" 1h").contains("20 cells") and game.press("4h").contains("21 cells")
  expect_all(game.press("nj"), [" 1 April, year 2", "harvested 0 cells"])
  first = game.press(left_arrow)
  expect_all(first, ["31 March, year 1", "harvested 41 cells"])
  expect first.lines()[18].char_list().find('H') == 76
}

test "honey that's taken from a dead hive counts in its last year" {
  var game = Game.new(1)
  while not game.state.is_year_over() { game.pass_day_without_pollen() }
  page = game.press(" 1hj")
  expect game.state.hive.harvested > 0
  expect_all(page, ["has died", "You harvested {game.state.hive.harvested} cells"])
}

test "syrup that's poured on 31 March counts in that year, and is stored in the next" {
  var game = Game.new(1)
  game.step_to("31 March")
  expect game.press(" fn").contains(" 1 April, year 2")
  expect game.figures() == Figures { honey: 49, syrup: 3, feeder: 2 }

  second = game.press("j")
  expect second.contains(": 0 cells poured") and not second.lines()[18].has('F')
  first = game.press(left_arrow)
  expect_first_year(first)
  expect first.contains(": 5 cells poured") and first.lines()[18].char_list().find('F') == 76

  // Feeding in the second year leaves the first year's page alone.
  expect game.press(" fj").contains(": 5 cells poured") and game.press(left_arrow) == first

  _ = game.press("r")
  expect game.figures() == Figures { honey: 50 } and game.state.hive == App.new(1).hive
  expect game.press("j").contains(": 0 cells poured")
}

test "any other mark takes the column from an F" {
  (mark, date) = each(("H", "1 April"), ("!", "1 May"), ("S", "9 May"), ("x", "25 February"))
  var game = if mark == "x" { Game.robbed_in_december() } else { Game.new(1) }
  game.step_to(date)
  page = game.press(if mark == "H" { "1hfj" } else { "fj" })
  expect page.contains(": 5 cells poured") and not page.lines()[18].has('F')
  expect page.lines()[18][4 + day_of(date) / 5..] == mark
}

test "the most syrup that can be poured in a year fits on the journal's page" {
  var most = App.new(1).journal, screen = palette.blank_screen()
  most.record_feeding(20 * 365)
  journal_view.draw(edit screen, most.current)
  expect screen.text().lines()[19]
    == "    ! warning   S swarm   H harvest   x starving   F feeding: 7,300 cells poured"
}

test "whatever I press around 31 March, reading changes nothing, and the year's page is kept" {
  last_day = day_of("31 March")
  var start = Game.new(1), rng = random.new(each(1..=3)), years_kept = 0
  start.step_to("29 March")
  for _ in 0..10 {
    var game = Game.of(start.state)
    var last_evening = List<List<Run>>(), is_held = false
    _ = game.press(" ")
    for _ in 0..100 {
      before = copy game.state
      events = game.session.active_events().filter(event => event is not :key(:char('q' | 'r'), _))
      event = events[rng.below(events.size)]
      game.session.send_event(event)
      _ = game.frame()
      if before.page is :journal(_) {
        expect game.state.hive == before.hive and game.state.cursor == before.cursor
      }

      if before.page is :hive and event is :key(:char(' ' | 'n'), _) { is_held = false }
      if game.state.hive.day == last_day { last_evening = journal_page(game.state, 0) }

      is_reading = game.state.page is :journal(_)
      day = game.state.hive.day
      _ = game.wait(game.state.speed.day_length)
      if is_held or is_reading { expect game.state.hive.day == day }
      if before.hive.day < last_day and game.state.hive.day == last_day { is_held = true }
      if game.state.hive.day == last_day { last_evening = journal_page(game.state, 0) }
      if game.state.hive.day > last_day { expect journal_page(game.state, 1) == last_evening }
    }

    if game.state.hive.day > last_day { years_kept += 1 }
  }

  expect years_kept >= 5
}

test "r on an earlier year's page starts again with a fresh journal" {
  var game = Game.new(1), fresh = Game.new(1)
  game.step_to("10 April", year: 2)
  expect_all(game.press("j" + left_arrow + "r"), [" 1 April, year 1", "Workers           130"])
  expect game.state.hive == fresh.state.hive and game.state.journal == fresh.state.journal
  page = game.press("j")
  expect page.contains("space back to the hive  q quit")
  expect game.press(left_arrow) == page and game.press(right_arrow) == page
}

test "a colony that's robbed of its honey dies, and its year can be replayed" {
  var game = Game.new(1)
  game.step_to("7 December")
  expect game.press("1hhhh" + "n".repeat(110)).contains("The colony has died.")
  day = game.state.hive.day
  expect game.press(" n").contains("the hive is silent") and game.state.hive.day == day
  expect game.press("jr").contains("Frame 3") and game.state.hive == App.new(1).hive
  expect game.wait(1s).contains(" 2 April, year 1")
}
