// The chart of the workers that are due to emerge.
import ./playing { Game }

// Reads the height of one of the forecast's bars off the screen, in workers.
fn forecast_bar(screen: Str, days_ahead: Size) -> Int {
  screen.lines()[10..15].sum(line => match line.char_list().get(57 + days_ahead) {
    some('█') => 2
    some('▄') => 1
    else => 0
  })
}

test "the workers that emerge are those that the chart showed" {
  var game = Game.new(1)
  game.step_to("15 April")
  screen = game.screen()
  for days in 1..=21 {
    _ = game.press("n")
    expect game.state.hive.today.emerged == forecast_bar(screen, days)
  }

  expect screen.contains(" {game.state.hive.workers.count()} in three weeks")
}

test "each day on the forecast's axis ends under its own bar" {
  days = each(1, 7, 14, 21)
  var game = Game.new(1)
  axis = game.screen().lines()[15].char_list()
  expect axis[56 + days..58 + days] == "{days}".pad_start(2).char_list()
}
