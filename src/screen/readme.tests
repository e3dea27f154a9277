// The example in README.md. If this has to change, so does that.
import ./playing { Game, expect_all }

test "the example runs as it's shown" {
  steps: List<(Text, Text, Text)> = [
    (" ", "1 April", "paused"),
    ("n".repeat(31), "2 May", "Queen cells! Half of the colony could leave in 7 days."),
    ("3a", "2 May", "You hung a frame of bare foundation. Move it with [ and ]."),
    ("n", "3 May", "Queen cells! Calmer today, but could leave in 8 days."),
    (
      "n".repeat(25),
      "28 May",
      "The colony has swarmed! Half of the workers left with the old queen.",
    ),
    ("n".repeat(18), "15 June", "Frame 1 is heavy with ripe honey, and the bees can spare it."),
    ("1h", "15 June", "You took 47 cells of honey, leaving 127. Lost: 3 nectar, 2 pollen."),
  ]

  // Game.new presses the first Space.
  var game = Game.new(1)
  for (keys, date, words) in steps { expect_all(game.press(keys), [" {date}, year 1", words]) }
}
