import extra/tui { Run }
import ./meadow { Flower }
import ./screen/playing { Game, expect_all, left_arrow, right_arrow, up_arrow }

// The text of the hive's page, whichever page is open.
pub fn hive_page(state: App) -> Text {
  var screen = palette.blank_screen()
  draw_hive_page(edit screen, state)
  screen.text()
}

// All of a journal's page but its line of keys, with its colors.
pub fn journal_page(state: App, years_back: Size) -> List<List<Run>> {
  var screen = palette.blank_screen()
  draw_journal_page(edit screen, state, years_back)
  copy screen.runs()[..23]
}

test "days pass by themselves, unless the game is paused" {
  var game = Game.new(1)
  expect game.wait(1s).contains(" 2 April, year 1")
  expect game.press(" ").contains("paused")
  expect game.wait(5s).contains(" 2 April")
  expect game.press("n").contains(" 3 April")
}

test "the speed goes up and down, and stops at each end" {
  var game = Game.new(1)
  expect game.press("+++").contains("fast")
  expect game.wait(125ms).contains(" 2 April")
  expect game.press("---").contains("slow")
}

test "the bees wait while the window is too small" {
  var game = Game.new(1)
  game.session.resize(each((79, 24), (80, 23)))
  expect game.screen().contains("at least 80 by 24")
  _ = game.wait(5s)
  _ = game.press("n")
  game.session.resize((120, 40))
  expect game.screen().contains(" 1 April")
}

test "a screen of any size can be drawn" (columns: u8, rows: u8) {
  var game = Game.new(1)
  game.session.resize((Int(columns), Int(rows)))
  _ = game.screen()
}

test "the cursor says what a cell holds, crosses frames and stops at the walls" {
  var game = Game.new(1)
  expect game.screen().contains("[(●)]")
  expect game.screen().contains("Capped brood, due to emerge as a worker in 1 day.")
  expect game.press(right_arrow.repeat(4)).contains("Frame 4")
  corner = game.press(left_arrow.repeat(40) + up_arrow.repeat(10))
  expect corner.contains("[(=)]") and corner.contains("Ripe honey")
  expect game.state.cursor.place() == 0
}

test "the close-up marks the empty cells that are warm" {
  var game = Game.new(1)
  rows = game.press("2").lines()[10..18].map(line => line.char_list())
  for place in 56..112 {
    (row, column) = ((place - 56) / 7, place % 7)
    is_free = game.state.hive.comb.cells[place] is :empty and game.state.hive.nest.is_warm(place)
    expect (rows[row][2 + 4 * column + 2 * (row % 2)] == '~') == is_free
  }

  expect rows.any(row => row[..31].has('~')) and rows.any(row => row[..31].has('o'))
}

test "a digit or Tab picks a frame that's in the hive" {
  var game = Game.new(1)
  expect game.press("5").contains("Frame 5")
  expect game.press("60").contains("Frame 5")
  expect game.press("\t").contains("Frame 1 ")
}

// Reads the height of one of the forecast's bars off the screen, in workers.
fn forecast_bar(screen: Str, days_ahead: Size) -> Int {
  screen.lines()[10..15].sum(line => match line.char_list().get(57 + days_ahead) {
    some('█') => 2
    some('▄') => 1
    else => 0
  })
}

test "the workers that emerge are those that the chart showed" {
  var game = Game.new(1)
  screen = game.press("n".repeat(14))
  for days in 1..=21 {
    _ = game.press("n")
    expect game.state.hive.today.emerged == forecast_bar(screen, days)
  }

  expect screen.contains(" {game.state.hive.workers.count()} in three weeks")
}

test "each day on the forecast's axis ends under its own bar" {
  days = each(1, 7, 14, 21)
  var game = Game.new(1)
  axis = game.screen().lines()[15].char_list()
  expect axis[56 + days..58 + days] == "{days}".pad_start(2).char_list()
}

test "frames are added, moved and harvested while the bees carry on" {
  var game = Game.new(1)
  expect game.press("a").contains("Frame 4  0 brood, 0 honey")
  expect game.press("]]").contains("Frame 6  0 brood, 0 honey")
  expect game.press("]").contains("already at the end")
  expect game.press("[6").contains("Frame 6  0 brood, 22 honey")
  expect game.press("h").contains("22 cells of honey, leaving 28. Lost: 4 pollen.")
  expect game.state.cursor.frame == 4
  expect game.wait(1s).contains(" 2 April")
}

test "a refusal is explained for a few seconds, and changes nothing" {
  var game = Game.new(1)
  expect game.press(" h").contains("That frame has brood on it.")
  expect game.press("x").contains("That's a future worker.")
  expect game.state.hive == App.new(1).hive
  expect game.wait(notice_time).contains("Capped brood")
}

test "no keys move the cursor or the nest off the comb" (seed: u32, choices: List<u8>) {
  set_time_limit(120s)
  var game = Game.new(seed)
  for choice in choices {
    events = game.session.active_events().filter(event => event is not :key(:char('q'), _))
    game.session.send_event(events[choice % events.size])
    _ = game.frame()
    expect game.state.cursor.place() < game.state.hive.comb.cells.size
    expect game.state.hive.nest.frame < game.state.hive.comb.frame_count()
  }
}

test "every flower is named under the months" {
  var game = Game.new(1)
  expect game.screen().lines()[2].contains(each(Flower.all).name)
}

test "the flowers' names are kept apart, each under its own months" {
  var game = Game.new(1)
  expect game.screen().lines()[1..3] == [
    "     Apr   May   Jun   Jul   Aug   Sep   Oct   Nov   Dec    Jan   Feb  Mar",
    "    cherry apple clover lime  heather* ivy**                           willow",
  ]
}

// Lets the clock run at full speed until the journal opens by itself.
fn Game.run_to_journal(edit self) {
  while @state.page is :hive {
    expect @state.is_running()
    if @state.speed is not :fast { _ = @press("++") }
    _ = @wait(125ms)
  }
}

test "a Space that comes just too late on 31 March leaves the game paused" {
  var game = Game.new(1)
  game.run_to_journal()
  _ = game.press(" ")
  screen = game.wait(2s)
  expect screen.contains("31 March, year 1") and screen.contains("paused")
  expect screen.contains("Frame 3")
  expect game.press(" ").contains("31 March, year 1")
  expect game.wait(game.state.speed.day_length).contains(" 1 April, year 2")
}

test "however I leave the journal on 31 March, no day passes until I ask for one" {
  var game = Game.new(1)
  game.run_to_journal()
  for keys in ["\r", "\x1b", "j", "??", "? ", "?jj", "j+-", "r"] {
    var left = Game.of(game.state)
    expect left.press(keys).contains("Frame 3")
    day = left.state.hive.day
    expect day == if keys == "r" { 0 } else { 364 }
    expect left.wait(5s).contains("paused") and left.state.hive.day == day
    _ = left.press("n")
    expect left.state.hive.day == day + 1
  }
}

test "the game opens on the guide, where the bees wait and the hive's keys do nothing" {
  var game = Game.of(App.new(1))
  expect game.press("an").contains("A YEAR ON THE COMB")
  _ = game.wait(5s)
  expect game.state.hive == App.new(1).hive
  expect game.press("\r").contains("? help q quit")
  expect game.press("?").contains("A YEAR ON THE COMB")
  expect game.screen().contains("journal; arrows turn years")
}

test "a harvest that leaves the colony hungry slows the clock" {
  var game = Game.new(1)
  screen = game.press("++1h4h")
  expect screen.contains("The colony is hungry") and screen.contains("▶ slow")
}

test "queen cells slow the clock even if the colony was already hungry" {
  var game = Game.new(1)
  before = game.press("1h4h" + "n".repeat(11) + " ++")
  expect before.contains("The colony is hungry") and before.contains("fast")
  expect game.wait(125ms).contains("Queen cells!") and game.state.speed == :slow
}

test "the day on which queen cells appear is a slow one" {
  var game = Game.new(1)
  _ = game.press("++")
  while not game.wait(125ms).contains("Queen cells!") { expect game.state.hive.day < 122 }

  day = game.state.hive.day
  expect game.wait(999ms).contains("▶ slow") and game.state.hive.day == day
}

test "a refusal that's repeated is shown for its full time again" {
  var game = Game.new(1)
  _ = game.press(" h")
  _ = game.wait(4900ms)
  _ = game.press("h")
  expect game.wait(4900ms).contains("That frame has brood on it.")
}

// Between keys, this looks at the screen every 25 ms.
test "nothing leaves the screen before its time" (seed: u32, choices: [u8; 4]) {
  set_time_limit(120s)
  var game = Game.new(seed), notice_age = 0s, day_age = 0s
  for choice in choices {
    speed = game.state.speed
    _ = game.press(["+", "-", "h", "x"][choice % 4])
    notice_age = 0s
    if game.state.speed != speed { day_age = 0s }

    for _ in 0..choice {
      before = copy game.state
      _ = game.wait(25ms)
      notice_age += 25ms
      day_age += 25ms
      if before.notice is not none { expect (game.state.notice is none) == (notice_age == 5s) }
      expect (game.state.hive.day > before.hive.day) == (day_age == before.speed.day_length)
      if game.state.hive.day > before.hive.day { day_age = 0s }
    }
  }
}

test "the guide tells of feeding, and still has every other key" {
  var game = Game.new(1)
  page = game.press("?")
  expect_all(page, ["it takes the queen's room and isn't honey.", "f        feed 5 cells of syrup"])
  for key in ["arrows", "tab 1-0", "a", "[ ]", "h", "x", "space", "n", "+ -", "j", "?", "q"] {
    expect page.contains("  " + key.pad_end(9))
  }
}

test "the guide tells of u, under h" {
  var game = Game.new(1)
  expect game.press("?").lines()[18..21] == [
    "    h        harvest it, comb and all       j        journal; arrows turn years",
    "    u        put back last harvested frame  ?        this page",
    "    x        scrape out one cell            q        quit",
  ]
}
