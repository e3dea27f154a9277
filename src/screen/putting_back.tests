// Putting a harvested frame back with u.
import /src/app { App }
import /src/cell { Kind }
import /src/helpers
import ./playing { Game, Figures, expect_all, left_arrow, up_arrow }

const no_frame = "There's no frame to put back. Only the one that you last harvested is kept."
const no_room = "The hive is full, so there's no room to put that frame back."
const too_late = "That frame's harvest belongs to a year that has ended, so it can't go back."

// Presses u, which has to give this reason and change nothing.
fn Game.expect_no_putting_back(edit self, reason: Str) {
  before = copy @state
  expect @press("u").lines()[19] == " {reason}"
  expect @state.hive == before.hive and @state.journal == before.journal
  expect @state.cursor == before.cursor and @state.kept_frame == before.kept_frame
}

fn expect_harvests(page: Str, cells: Size, marks: Size) {
  expect page.contains("You harvested {cells} cell") and page.lines()[18].count("H") == marks
}

test "u puts back the frame that I've just harvested, once" {
  var game = Game.new(1)
  game.expect_no_putting_back(no_frame)

  _ = game.press("1h")
  expect game.state.hive.comb.frame_count() == 4 and game.figure("Pollen") == 14
  expect game.figures() == Figures { honey: 29, harvested: 21 }

  expect_all(game.press("u"), ["You put a frame back, with 21 cells of ripe honey.", "Frame 1 "])
  expect game.state.hive.comb.frame_count() == 5 and game.figure("Pollen") == 20
  expect game.figures() == Figures { honey: 50 }
  expect game.state.hive == App.new(1).hive and game.state.journal == App.new(1).journal

  game.expect_no_putting_back(no_frame)
  expect_harvests(game.press("j"), cells: 0, marks: 0)
}

test "a frame comes back days later with all of its stores, and its nectar no riper" {
  var game = Game.new(1)
  _ = game.press("ffff")
  game.step_to("13 April")
  cells = copy game.state.hive.comb.frame(0)
  _ = game.press("1h")
  game.step_to("18 April")
  expect game.figures() == Figures { honey: 50, syrup: 9, harvested: 26 }
  expect game.figure("Pollen") == 33

  expect_all(game.press("u"), [" 18 April", "with 26 cells of ripe honey"])
  expect game.figures() == Figures { honey: 77, syrup: 13 } and game.figure("Pollen") == 39
  expect game.state.hive.comb.frame(0) == cells
  kinds = [Kind.honey, :pollen, :syrup, :nectar]
  expect kinds.map(kind => cells.count(held => held.kind() == kind)) == [26, 6, 4, 1]
}

test "October's frame saves the colony from starving if it goes back in February" {
  var game = Game.new(1)
  game.step_to("31 October")
  expect game.press("1h").contains("56 cells")
  game.step_to("1 February")

  var left_so = Game.of(game.state)
  left_so.step_to("31 March")
  expect left_so.screen().contains(" 89 workers starved")

  expect game.figure("Honey") == 55
  _ = game.press("u")
  expect game.figure("Honey") == 111
  game.step_to("31 March")
  expect_harvests(game.screen(), cells: 0, marks: 0)
  expect game.screen().contains(" 0 workers starved")
  _ = game.press(" ")
  expect game.figure("Workers") == 185 and game.figure("Honey") == 49
}

test "the nest returns to its middle frame only if no day has passed" {
  var game = Game.new(1)
  game.step_to("1 December")
  for (keys, middle, room) in [("3", 3, 94), ("3hu", 3, 94), ("3hnu", 4, 68)] {
    _ = game.press(keys)
    expect game.state.hive.nest.frame + 1 == middle and game.figure("Laying room") == room
  }

  expect game.figure("Honey") == 152
}

test "only the latest of two harvests goes back, and the other keeps its H" {
  var game = Game.new(1)
  game.step_to("1 December")
  for total in [55, 71] { expect game.press("1h").contains("Harvested  {total}") }

  _ = game.press("u")
  expect game.state.hive.comb.frame_count() == 4
  expect game.figures() == Figures { honey: 98, harvested: 55 }
  game.expect_no_putting_back(no_frame)
  expect_harvests(game.press("j"), cells: 55, marks: 1)
}

test "a frame with no honey replaces the kept one too" {
  var game = Game.new(1)
  expect game.press("1hahu").contains("You put a frame back, with 0 cells")
  expect game.figures() == Figures { honey: 29, harvested: 21 }
  game.expect_no_putting_back(no_frame)
}

test "a refused harvest and a scrape leave the kept frame alone, and aren't undone" {
  var game = Game.new(1)
  expect game.press("1h2h").contains("That frame has brood on it.")
  expect game.press(up_arrow.repeat(4) + left_arrow.repeat(3) + "x").contains("Harvested  22")

  expect game.press("u").contains("Frame 1 ")
  expect game.figures() == Figures { honey: 49, harvested: 1 }
  expect game.state.hive.comb.frame(2)[0] is :empty
  expect_harvests(game.press("j"), cells: 1, marks: 1)
}

test "no frame goes back into a hive of ten" {
  var game = Game.new(1)
  _ = game.press("1haaaaaa")
  game.expect_no_putting_back(no_room)
  expect game.state.hive.comb.frame_count() == 10 and game.figure("Harvested") == 21
}

test "if the hive is full and the year has ended too, u gives the year as its reason" {
  var game = Game.new(1)
  game.press_on("31 March", "j1haaaaaa")
  game.expect_no_putting_back(no_room)
  _ = game.press("n")
  game.expect_no_putting_back(too_late)
}

test "a frame goes back into a dead hive, and a replay forgets it" {
  var game = Game.robbed_in_december()
  expect game.press("n".repeat(110)).contains(" 12 March, year 1      The colony has died.")
  expect_all(game.press(" u"), [" 12 March", "the hive is silent"])
  expect game.state.hive.comb.frame_count() == 2
  expect game.figures() == Figures { honey: 18, harvested: 81 }
  expect_all(game.press("j"), ["You harvested 81 cells", "The colony has died."])

  expect game.press(" 1h").contains("Harvested  99") and game.press("jr").contains(" 1 April")
  game.expect_no_putting_back(no_frame)
}

test "a frame can go back until 31 March has ended, and then that year's page stays as it is" {
  var game = Game.new(1)
  game.step_to(each("1 April", "31 March"))
  if game.state.page is not :hive { _ = game.press(" ") }
  _ = game.press("5h")
  cells = game.figure("Harvested")
  game.step_to("31 March")
  if game.state.page is not :hive { _ = game.press(" ") }

  var late = Game.of(game.state)
  expect late.press("n").contains(" 1 April, year 2")
  late.expect_no_putting_back(too_late)
  expect_harvests(late.press("j" + left_arrow), cells, marks: 1)

  expect_harvests(game.press("uj"), cells: 0, marks: 0)
}

test "in the second year, a frame comes off that year's page, and off its own day" {
  var game = Game.new(1)
  game.step_to("31 March")
  first = game.press(" 5hnj" + left_arrow)
  game.step_to("1 December", year: 2)
  _ = game.press("1h")
  game.step_to("11 December", year: 2)
  helpers.point_at(edit game.state, :honey)

  page = game.press("xuj")
  expect_harvests(page, cells: 1, marks: 1)
  expect page.lines()[18].char_list().find('H') == 4 + helpers.day_of("11 December") / 5
  expect game.press(left_arrow) == first
}

test "u does nothing on the guide or in the journal" {
  var game = Game.new(1)
  _ = game.press(each("1h?u", "1hju"))
  expect game.state.hive.harvested == 21
  expect game.press(" u").contains("You put a frame back")
}
