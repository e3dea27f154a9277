// The two lines of advice: about food, about harvests, and about why bees have died.
import /src/calendar { Month }
import /src/helpers
import /src/view { hive_page }
import ./playing { Game, expect_all, usual_lines }

fn Game.food_by_frame(self) -> List<Size> {
  @state.hive.comb.cells.chunks(56).map(cells => cells.count(held => held.is_food()))
}

test "the advice still says to move a full frame that's out of reach" {
  var game = Game.new(1)
  game.press_on("1 December", "1h3a")
  game.step_to("26 January")
  expect game.food_by_frame()[4] == 54
  expect_all(game.advice(), ["reach frame 5.", "Move that frame"])
}

test "of two frames out of reach that hold as much, the advice says to move the leftmost" {
  var game = Game.new(1)
  game.press_on("1 January", "2a5a")
  game.step_to("6 February")
  expect game.advice() == usual_lines(:february)

  game.step_to("7 February")
  expect game.state.hive.nest.frame == 3 and game.food_by_frame() == [48, 8, 0, 0, 0, 0, 48]
  expect_all(game.advice(), ["reach frame 1.", "Move that frame"])
}

test "once no move would bring more food in reach, the advice says to feed" {
  keys = "Nn1annnnnnnnn5aNNnnnnnnnn2aNNNNnnnnnnn6ann3annnnnnnn1hnnnn3annnnn1hnnnnnnnn1hN"
    + "nnnnn1hnnnnnnn1ann1hnnnnn6hNnnn1aNNNn6hNNNNNNNNNNNNNNnnnnn1]]NNnnnnnjNnnnnn"
  var game = Game.new(40)
  expect game.press(" " + keys.replace("N", "n".repeat(10))).contains("15 April, year 2")
  expect game.state.hive.nest.frame == 3 and game.food_by_frame() == [4, 3, 11, 0, 0, 6]
  expect_all(game.advice(), ["reach frame 1.", "Move that frame"])

  _ = game.press("1]]")
  expect game.food_by_frame() == [3, 11, 4, 0, 0, 6]
  expect_all(game.advice(), ["The food in reach is low", "Feed with f"])

  _ = game.press("f")
  expect game.advice() == usual_lines(:april)
}

test "the advice doesn't say to move a frame that would push a fuller one out of reach" {
  var game = Game.new(1)
  game.press_on("1 March", "4]1h2a")
  game.press_on("29 March", "++")
  expect game.state.speed == :fast
  game.step_to("30 March")
  expect game.state.speed == :slow
  expect game.state.hive.nest.frame == 1 and game.food_by_frame() == [1, 0, 0, 12, 6]
  expect_all(game.advice(), ["The food in reach is low", "Feed with f"])
}

test "in a hungry spring, the advice counts the days, and then says that the honey is gone" {
  var game = Game.new(1)
  game.press_on("31 October", "1h")
  game.step_to("10 March")
  expect game.advice().contains("its stores would last only 6 days.")

  game.step_to("20 March")
  expect game.advice().starts_with("The honey is all but gone.")
  expect game.advice().ends_with("Feed with f.")

  _ = game.press("ffff")
  expect game.advice() == usual_lines(:march)
}

test "in October the advice gives the shortfall, and says to feed until the feeder is full" {
  var game = Game.new(1)
  game.step_to("1 October")
  expect_all(game.press("1h"), [" 120 (need 175)", " 55 cells short", "Feed with f"])
  expect_all(game.press("f"), [" 120 (need 175)", " 50 cells short", "Feed with f"])
  advice_lines = game.press("fff").lines()[21..23].join("\n")
  expect game.figure("Feeder") == 20 and advice_lines.contains(" 35 cells short")
  expect not advice_lines.lower_ascii().contains("feed")
}

test "the frame with all of the pollen isn't called spare" {
  (seed, date, month, pollen) =
    each((7, "15 March", Month.march, 10), (24, "31 July", Month.july, 8))
  var game = Game.new(u32(seed))
  _ = game.press("1a")
  game.step_to(date)
  expect game.state.hive.comb.frame(0).count(held => held is :pollen) == pollen
  expect game.figure("Pollen") == pollen and game.advice() == usual_lines(month)

  _ = game.press("1]")
  expect game.advice() == usual_lines(month)
}

test "a frame with a little of the pollen is still called spare" {
  var game = Game.new(1)
  game.step_to("10 June")
  expect game.state.hive.comb.frame(0).count(held => held is :pollen) == 7
  expect game.figure("Pollen") == 27 and game.advice().starts_with("Frame 1 is heavy")
}

test "larvae that died for lack of honey are said to have, even once there's food again" {
  var game = Game.new(1)
  game.press_on("31 October", "1h")
  game.step_to("28 March")
  expect game.state.hive.today.unfed == 24 and game.figure("Honey") == 0

  _ = game.press(each("f", "u"))
  expect game.advice().starts_with("Larvae have died today, for lack of honey or syrup")
  expect not game.advice().contains("nurses") and not game.advice().contains("pollen")
}

test "larvae that died with honey in reach are still said to have lacked nurses or pollen" {
  var game = Game.new(7)
  _ = game.press("1a")
  game.step_to("17 March")
  expect game.state.hive.today.unfed == 23
  expect game.advice().contains("for lack of nurses or of pollen")
}

test "a colony that's fed too late is told that it has too few workers, until it dies" {
  var game = Game.new(1)
  game.press_on("31 October", "1h")
  game.step_to("15 April", year: 2)
  _ = game.press("ffff")
  expect game.figure("Workers") == 5
  while game.state.page is :hive {
    expect game.advice().contains("too few workers to raise brood")
    _ = game.press("n")
  }

  expect_all(game.press(" "), ["26 May, year 2", "died of old age", "needs enough workers, pollen"])
}

test "a colony that dies of old age isn't said to have starved" {
  var game = Game.new(1)
  while not game.state.is_year_over() { game.pass_day_without_pollen() }
  expect game.screen().contains("The colony has died.")
    and game.screen().contains(" 0 workers starved")
  expect game.press(" ").contains("died of old age")
}

test "however a colony dies, the screen gives the true cause and promises nothing" {
  helpers.meddle(each(1..=20), state => if state.hive.is_dead() {
    screen = hive_page(state)
    expect screen.contains("starved") == (state.hive.today.starved > 0)
    expect screen.contains("old age") == (state.hive.today.starved == 0)
    for promise in ["SWARM", "Workers emerging", "in three weeks", "due to emerge"] {
      expect not screen.contains(promise)
    }
  })
}
