// When days pass, when the clock slows or stops, and how long a notice stays.
import /src/app { App }
import /src/helpers { day_of, first_of_august }
import ./playing { Game, expect_all }

test "days pass by themselves, unless the game is paused" {
  var game = Game.new(1)
  expect game.wait(1s).contains(" 2 April, year 1")
  expect game.press(" ").contains("paused")
  expect game.wait(5s).contains(" 2 April")
  expect game.press("n").contains(" 3 April")
}

test "the speed goes up and down, and stops at each end" {
  var game = Game.new(1)
  expect game.press("+++").contains("fast")
  expect game.wait(125ms).contains(" 2 April")
  expect game.press("---").contains("slow")
}

test "= speeds up the clock, as + does" {
  var game = Game.new(1)
  expect game.press(each("==", "++")).contains("▶▶▶ fast")
}

test "a harvest that leaves the colony hungry slows the clock" {
  var game = Game.new(1)
  screen = game.press("++1h4h")
  expect screen.contains("The colony is hungry") and screen.contains("▶ slow")
}

test "the clock isn't slowed again when one warning about food turns into the other" {
  var game = Game.new(1)
  game.press_on("1 December", "1h3a")
  game.step_to("26 January")
  expect_all(game.advice(), ["reach frame 5.", "Move that frame"])

  _ = game.press("++5h")
  expect game.advice().starts_with("The colony is hungry: its stores would last only 7 days.")
  expect game.press(" ").contains("▶▶▶ fast")
}

test "the day on which queen cells appear is a slow one" {
  var game = Game.new(1)
  _ = game.press("++")
  while not game.wait(125ms).contains("Queen cells!") {
    expect game.state.hive.day < first_of_august
  }

  day = game.state.hive.day
  expect game.wait(999ms).contains("▶ slow") and game.state.hive.day == day
}

test "queen cells slow the clock even if the colony was already hungry" {
  var game = Game.new(1)
  _ = game.press("1h4h")
  game.step_to("12 April")
  before = game.press(" ++")
  expect before.contains("The colony is hungry") and before.contains("fast")
  expect game.wait(125ms).contains("Queen cells!") and game.state.speed == :slow
}

// Lets the clock run at full speed until the journal opens by itself.
fn Game.run_to_journal(edit self) {
  while @state.page is :hive {
    expect @state.is_running()
    if @state.speed is not :fast { _ = @press("++") }
    _ = @wait(125ms)
  }
}

test "a Space that comes just too late on 31 March leaves the game paused" {
  var game = Game.new(1)
  game.run_to_journal()
  _ = game.press(" ")
  screen = game.wait(2s)
  expect screen.contains("31 March, year 1") and screen.contains("paused")
  expect screen.contains("Frame 3")
  expect game.press(" ").contains("31 March, year 1")
  expect game.wait(game.state.speed.day_length).contains(" 1 April, year 2")
}

test "however I leave the journal on 31 March, no day passes until I ask for one" {
  var game = Game.new(1)
  game.run_to_journal()
  for keys in ["\r", "\x1b", "j", "??", "? ", "?jj", "j+-", "r"] {
    var left = Game.of(game.state)
    expect left.press(keys).contains("Frame 3")
    day = left.state.hive.day
    expect day == day_of(if keys == "r" { "1 April" } else { "31 March" })
    expect left.wait(5s).contains("paused") and left.state.hive.day == day
    _ = left.press("n")
    expect left.state.hive.day == day + 1
  }
}

test "a replay on 31 March starts with the clock running if I've unpaused" {
  var game = Game.new(1)
  game.step_to("31 March")
  expect_all(game.press("  jr"), [" 1 April, year 1", "▶ slow"])
  expect game.wait(1s).contains(" 2 April, year 1")
}

test "a refusal is explained for a few seconds, and changes nothing" {
  var game = Game.new(1)
  expect game.press(" h").contains("That frame has brood on it.")
  expect game.press("x").contains("That's a future worker.")
  expect game.state.hive == App.new(1).hive
  expect game.wait(5s).contains("Capped brood")
}

test "a refusal that's repeated is shown for its full time again" {
  var game = Game.new(1)
  _ = game.press(" h")
  _ = game.wait(4900ms)
  _ = game.press("h")
  expect game.wait(4900ms).contains("That frame has brood on it.")
}

// Between keys, this looks at the screen every 25 ms.
test "nothing leaves the screen before its time" (seed: u32, choices: [u8; 4]) {
  set_time_limit(120s)
  var game = Game.new(seed), notice_age = 0s, day_age = 0s
  for choice in choices {
    speed = game.state.speed
    _ = game.press(["+", "-", "h", "x"][choice % 4])
    notice_age = 0s
    if game.state.speed != speed { day_age = 0s }

    for _ in 0..choice {
      before = copy game.state
      _ = game.wait(25ms)
      notice_age += 25ms
      day_age += 25ms
      if before.notice is not none { expect (game.state.notice is none) == (notice_age == 5s) }
      expect (game.state.hive.day > before.hive.day) == (day_age == before.speed.day_length)
      if game.state.hive.day > before.hive.day { day_age = 0s }
    }
  }
}
