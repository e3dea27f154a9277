// Pouring syrup, and what becomes of it.
import /src/advice
import /src/app { App }
import /src/cell { Kind }
import /src/comb_view
import /src/helpers
import /src/palette
import ./playing { Game, Figures, expect_all }

test "f pours five cells at a time until the feeder is full, and changes no cell" {
  var game = Game.new(1)
  expect game.screen().lines()[23]
    == " a add [] move h harvest f feed space pause +- speed j journal ? help q quit"
  for level in [5, 10, 15, 20] {
    expect game.press("f").contains("You poured 5 cells of syrup")
    expect game.figures() == Figures { honey: 50, feeder: level }
  }

  full = copy game.state.hive
  expect_all(game.press("f"), ["The feeder is full.", " 1 April"])
  expect game.state.hive == full and full.comb == App.new(1).hive.comb
}

test "f does nothing on the guide or in the journal" {
  var game = Game.new(1)
  _ = game.press(each("?f", "jf"))
  expect game.state.hive == App.new(1).hive
}

test "the bees store three cells of syrup in a day, and f tops the feeder up" {
  var game = Game.new(1)
  expect game.press("ffffn").contains(" 2 April")
  expect game.figure("Syrup") == 3 and game.figure("Feeder") == 17
  expect game.press("f").contains("You poured 3 cells of syrup") and game.figure("Feeder") == 20

  // A pour that's refused isn't counted.
  page = game.press("fj")
  expect_all(page, ["F feeding: 23 cells poured", "You harvested 0 cells"])
  expect page.lines()[18] == "    F"
  expect page.contains("Honey  peak {max(50, game.state.hive.comb.honey_and_nectar_count())}\n")
}

test "syrup stays in the feeder all winter, until the first day of 11°C" {
  var game = Game.new(1)
  game.step_to("1 December")
  _ = game.press("ffff")
  while not game.screen().contains(" 15 March") {
    expect game.figure("Syrup") == 0 and game.figure("Feeder") == 20
    _ = game.press("n")
  }

  expect game.screen().contains("11°C")
  expect game.figures() == Figures { honey: 60, syrup: 3, feeder: 17 }
}

test "syrup is left alone while nectar comes in, and is eaten before honey in the rain" {
  var game = Game.new(1), unfed = Game.new(1)
  expect game.press("ffff" + "n".repeat(7)).contains(" 8 April")
  expect game.figures() == Figures { honey: 62, syrup: 20 }
  unfed.step_to("8 April")
  expect unfed.figures() == Figures { honey: 62 }

  expect game.press("n").contains(" 9 April") and game.figure("Honey") == 64
  for _ in 0..3 { expect game.press("n").contains("rainy") }
  expect game.figures() == Figures { honey: 64, syrup: 13 }
}

test "a full feeder sees a robbed colony through the winter, and is eaten last" {
  var game = Game.robbed_in_december()
  _ = game.press("ffff")
  while game.figure("Honey") > 0 { _ = game.press("n") }
  expect game.screen().contains(" 20 February") and game.figure("Feeder") == 20
  while game.figure("Feeder") == 20 { _ = game.press("n") }
  expect game.screen().contains(" 22 February") and game.figure("Feeder") == 19
  while not advice.dangers(game.state.hive).hunger { _ = game.press("n") }
  expect_all(game.screen(), [" 20 March", "The colony is hungry"])

  game.step_to("31 March")
  expect game.screen().contains(" 0 workers starved")
  expect game.press(" ").contains("Workers            99")
}

test "a robbed colony asks to be fed, and once it has died it can't be" {
  var game = Game.robbed_in_december()
  while not game.screen().contains("Feed with f") { _ = game.press("n") }
  expect game.screen().contains(" 9 February")
  expect game.press("n".repeat(40)).contains(" 12 March, year 1      The colony has died.")
  expect game.press(" f").contains("no bees to feed") and game.figure("Feeder") == 0
}

test "syrup has its own mark, color and description, and the whole legend fits" {
  var game = Game.new(1)
  legend = " i egg c larva ●capped *pollen -nectar =honey %syrup ~warm o cool ·bare Q queen"
  expect game.press("?").lines().has(legend) and game.press("?fn").lines()[18] == legend
  expect Kind.all.count(kind => comb_view.color_of(kind) == comb_view.color_of(:syrup)) == 1

  helpers.point_at(edit game.state, :syrup)
  expect_all(game.screen(), ["[(%)]", "takes up a cell, but never becomes honey."])
}

test "the Honey figure is a worry until syrup makes up the need" {
  (keys, is_short) = each(("5h", true), ("5hf", true), ("5hff", false))
  var game = Game.new(1)
  expect game.press(keys).contains(" 28 (need 35)")
  expect game.frame().runs()[15].any(run => run.style == palette.worry) == is_short
}

test "a harvest or a scrape takes syrup away, and doesn't count it" {
  var game = Game.new(1)
  expect game.press("ffff" + "n".repeat(12)).contains(" 13 April")
  expect game.press("1h").lines()[19]
    == " You took 26 cells of honey, leaving 39. Lost: 1 nectar, 6 pollen, 4 syrup."
  expect game.figures() == Figures { honey: 39, syrup: 9, harvested: 26 }

  helpers.point_at(edit game.state, :syrup)
  expect_all(game.press("x"), ["You scraped out the syrup.", "[(o)]"])
  expect game.figures() == Figures { honey: 39, syrup: 8, harvested: 26 }
}
