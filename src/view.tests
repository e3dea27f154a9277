import extra/tui { Run }
import ./calendar { Month }
import ./cell { Kind }
import ./helpers
import ./meadow { Flower }
import ./screen/playing { Game, Stores, expect_all, left_arrow, right_arrow, up_arrow, usual_lines }

// The text of the hive's page, whichever page is open.
pub fn hive_page(state: App) -> Text {
  var screen = palette.blank_screen()
  draw_hive_page(edit screen, state)
  screen.text()
}

// All of a journal's page but its line of keys, with its colors.
pub fn journal_page(state: App, years_back: Size) -> List<List<Run>> {
  var screen = palette.blank_screen()
  draw_journal_page(edit screen, state, years_back)
  copy screen.runs()[..23]
}

test "days pass by themselves, unless the game is paused" {
  var game = Game.new(1)
  expect game.wait(1s).contains(" 2 April, year 1")
  expect game.press(" ").contains("paused")
  expect game.wait(5s).contains(" 2 April")
  expect game.press("n").contains(" 3 April")
}

test "the speed goes up and down, and stops at each end" {
  var game = Game.new(1)
  expect game.press("+++").contains("fast")
  expect game.wait(125ms).contains(" 2 April")
  expect game.press("---").contains("slow")
}

test "the bees wait while the window is too small" {
  var game = Game.new(1)
  game.session.resize(each((79, 24), (80, 23)))
  expect game.screen().contains("at least 80 by 24")
  _ = game.wait(5s)
  _ = game.press("n")
  game.session.resize((120, 40))
  expect game.screen().contains(" 1 April")
}

test "a screen of any size can be drawn" (columns: u8, rows: u8) {
  var game = Game.new(1)
  game.session.resize((Int(columns), Int(rows)))
  _ = game.screen()
}

test "the cursor says what a cell holds, crosses frames and stops at the walls" {
  var game = Game.new(1)
  expect game.screen().contains("[(●)]")
  expect game.screen().contains("Capped brood, due to emerge as a worker in 1 day.")
  expect game.press(right_arrow.repeat(4)).contains("Frame 4")
  corner = game.press(left_arrow.repeat(40) + up_arrow.repeat(10))
  expect corner.contains("[(=)]") and corner.contains("Ripe honey")
  expect game.state.cursor.place() == 0
}

test "the close-up marks the empty cells that are warm" {
  var game = Game.new(1)
  rows = game.press("2").lines()[10..18].map(line => line.char_list())
  for place in 56..112 {
    (row, column) = ((place - 56) / 7, place % 7)
    is_free = game.state.hive.comb.cells[place] is :empty and game.state.hive.nest.is_warm(place)
    expect (rows[row][2 + 4 * column + 2 * (row % 2)] == '~') == is_free
  }

  expect rows.any(row => row[..31].has('~')) and rows.any(row => row[..31].has('o'))
}

test "a digit or Tab picks a frame that's in the hive" {
  var game = Game.new(1)
  expect game.press("5").contains("Frame 5")
  expect game.press("60").contains("Frame 5")
  expect game.press("\t").contains("Frame 1 ")
}

// Reads the height of one of the forecast's bars off the screen, in workers.
fn forecast_bar(screen: Str, days_ahead: Size) -> Int {
  screen.lines()[10..15].sum(line => match line.char_list().get(57 + days_ahead) {
    some('█') => 2
    some('▄') => 1
    else => 0
  })
}

test "the workers that emerge are those that the chart showed" {
  var game = Game.new(1)
  screen = game.press("n".repeat(14))
  for days in 1..=21 {
    _ = game.press("n")
    expect game.state.hive.today.emerged == forecast_bar(screen, days)
  }

  expect screen.contains(" {game.state.hive.workers.count()} in three weeks")
}

test "each day on the forecast's axis ends under its own bar" {
  days = each(1, 7, 14, 21)
  var game = Game.new(1)
  axis = game.screen().lines()[15].char_list()
  expect axis[56 + days..58 + days] == "{days}".pad_start(2).char_list()
}

test "frames are added, moved and harvested while the bees carry on" {
  var game = Game.new(1)
  expect game.press("a").contains("Frame 4  0 brood, 0 honey")
  expect game.press("]]").contains("Frame 6  0 brood, 0 honey")
  expect game.press("]").contains("already at the end")
  expect game.press("[6").contains("Frame 6  0 brood, 22 honey")
  expect game.press("h").contains("22 cells of honey, leaving 28. Lost: 4 pollen.")
  expect game.state.cursor.frame == 4
  expect game.wait(1s).contains(" 2 April")
}

test "a refusal is explained for a few seconds, and changes nothing" {
  var game = Game.new(1)
  expect game.press(" h").contains("That frame has brood on it.")
  expect game.press("x").contains("That's a future worker.")
  expect game.state.hive == App.new(1).hive
  expect game.wait(notice_time).contains("Capped brood")
}

test "no keys move the cursor or the nest off the comb" (seed: u32, choices: List<u8>) {
  set_time_limit(120s)
  var game = Game.new(seed)
  for choice in choices {
    events = game.session.active_events().filter(event => event is not :key(:char('q'), _))
    game.session.send_event(events[choice % events.size])
    _ = game.frame()
    expect game.state.cursor.place() < game.state.hive.comb.cells.size
    expect game.state.hive.nest.frame < game.state.hive.comb.frame_count()
  }
}

test "every flower is named under the months" {
  var game = Game.new(1)
  expect game.screen().lines()[2].contains(each(Flower.all).name)
}

test "the flowers' names are kept apart, each under its own months" {
  var game = Game.new(1)
  expect game.screen().lines()[1..3] == [
    "     Apr   May   Jun   Jul   Aug   Sep   Oct   Nov   Dec    Jan   Feb  Mar",
    "    cherry apple clover lime  heather* ivy**                           willow",
  ]
}

// Lets the clock run at full speed until the journal opens by itself.
fn Game.run_to_journal(edit self) {
  while @state.page is :hive {
    expect @state.is_running()
    if @state.speed is not :fast { _ = @press("++") }
    _ = @wait(125ms)
  }
}

test "a Space that comes just too late on 31 March leaves the game paused" {
  var game = Game.new(1)
  game.run_to_journal()
  _ = game.press(" ")
  screen = game.wait(2s)
  expect screen.contains("31 March, year 1") and screen.contains("paused")
  expect screen.contains("Frame 3")
  expect game.press(" ").contains("31 March, year 1")
  expect game.wait(game.state.speed.day_length).contains(" 1 April, year 2")
}

test "however I leave the journal on 31 March, no day passes until I ask for one" {
  var game = Game.new(1)
  game.run_to_journal()
  for keys in ["\r", "\x1b", "j", "??", "? ", "?jj", "j+-", "r"] {
    var left = Game.of(game.state)
    expect left.press(keys).contains("Frame 3")
    day = left.state.hive.day
    expect day == if keys == "r" { 0 } else { 364 }
    expect left.wait(5s).contains("paused") and left.state.hive.day == day
    _ = left.press("n")
    expect left.state.hive.day == day + 1
  }
}

test "the game opens on the guide, where the bees wait and the hive's keys do nothing" {
  var game = Game.of(App.new(1))
  expect game.press("an").contains("A YEAR ON THE COMB")
  _ = game.wait(5s)
  expect game.state.hive == App.new(1).hive
  expect game.press("\r").contains("? help q quit")
  expect game.press("?").contains("A YEAR ON THE COMB")
  expect game.screen().contains("journal; arrows turn years")
}

test "a harvest that leaves the colony hungry slows the clock" {
  var game = Game.new(1)
  screen = game.press("++1h4h")
  expect screen.contains("The colony is hungry") and screen.contains("▶ slow")
}

test "queen cells slow the clock even if the colony was already hungry" {
  var game = Game.new(1)
  before = game.press("1h4h" + "n".repeat(11) + " ++")
  expect before.contains("The colony is hungry") and before.contains("fast")
  expect game.wait(125ms).contains("Queen cells!") and game.state.speed == :slow
}

test "the day on which queen cells appear is a slow one" {
  var game = Game.new(1)
  _ = game.press("++")
  while not game.wait(125ms).contains("Queen cells!") { expect game.state.hive.day < 122 }

  day = game.state.hive.day
  expect game.wait(999ms).contains("▶ slow") and game.state.hive.day == day
}

test "a refusal that's repeated is shown for its full time again" {
  var game = Game.new(1)
  _ = game.press(" h")
  _ = game.wait(4900ms)
  _ = game.press("h")
  expect game.wait(4900ms).contains("That frame has brood on it.")
}

// Between keys, this looks at the screen every 25 ms.
test "nothing leaves the screen before its time" (seed: u32, choices: [u8; 4]) {
  set_time_limit(120s)
  var game = Game.new(seed), notice_age = 0s, day_age = 0s
  for choice in choices {
    speed = game.state.speed
    _ = game.press(["+", "-", "h", "x"][choice % 4])
    notice_age = 0s
    if game.state.speed != speed { day_age = 0s }

    for _ in 0..choice {
      before = copy game.state
      _ = game.wait(25ms)
      notice_age += 25ms
      day_age += 25ms
      if before.notice is not none { expect (game.state.notice is none) == (notice_age == 5s) }
      expect (game.state.hive.day > before.hive.day) == (day_age == before.speed.day_length)
      if game.state.hive.day > before.hive.day { day_age = 0s }
    }
  }
}

test "a colony that dies of old age isn't said to have starved" {
  var game = Game.new(1)
  while not game.state.is_year_over() { game.pass_day_without_pollen() }
  expect game.screen().contains("The colony has died.")
    and game.screen().contains(" 0 workers starved")
  expect game.press(" ").contains("died of old age")
}

test "however a colony dies, the screen gives the true cause and promises nothing" {
  helpers.meddle(each(1..=20), state => if state.hive.is_dead() {
    screen = hive_page(state)
    expect screen.contains("starved") == (state.hive.today.starved > 0)
    expect screen.contains("old age") == (state.hive.today.starved == 0)
    for promise in ["SWARM", "Workers emerging", "in three weeks", "due to emerge"] {
      expect not screen.contains(promise)
    }
  })
}

test "f pours five cells at a time until the feeder is full, and changes no cell" {
  var game = Game.new(1)
  expect game.screen().lines()[23]
    == " a add [] move h harvest f feed space pause +- speed j journal ? help q quit"
  for level in [5, 10, 15, 20] {
    expect game.press("f").contains("You poured 5 cells of syrup")
    expect game.stores() == Stores { honey: 50, feeder: level }
  }

  full = copy game.state.hive
  expect_all(game.press("f"), ["The feeder is full.", " 1 April"])
  expect game.state.hive == full and full.comb == App.new(1).hive.comb
}

test "f does nothing on the guide or in the journal" {
  var game = Game.new(1)
  _ = game.press(each("?f", "jf"))
  expect game.state.hive == App.new(1).hive
}

test "the bees store three cells of syrup in a day, and f tops the feeder up" {
  var game = Game.new(1)
  expect game.press("ffffn").contains(" 2 April")
  expect game.figure("Syrup") == 3 and game.figure("Feeder") == 17
  expect game.press("f").contains("You poured 3 cells of syrup") and game.figure("Feeder") == 20

  // A pour that's refused isn't counted.
  page = game.press("fj")
  expect_all(page, ["F feeding: 23 cells poured", "You harvested 0 cells"])
  expect page.lines()[18] == "    F"
  expect page.contains("Honey  peak {max(50, game.state.hive.comb.sweet_count())}\n")
}

test "syrup stays in the feeder all winter, until the first day of 11°C" {
  var game = Game.new(1)
  game.step_to_date("1 December")
  _ = game.press("ffff")
  while not game.screen().contains(" 15 March") {
    expect game.figure("Syrup") == 0 and game.figure("Feeder") == 20
    _ = game.press("n")
  }

  expect game.screen().contains("11°C")
  expect game.stores() == Stores { honey: 60, syrup: 3, feeder: 17 }
}

test "syrup has its own mark, color and description, and the whole legend fits" {
  var game = Game.new(1)
  legend = " i egg c larva ●capped *pollen -nectar =honey %syrup ~warm o cool ·bare Q queen"
  expect game.press("?").lines().has(legend) and game.press("?fn").lines()[18] == legend
  expect Kind.all.count(kind => comb_view.color_of(kind) == comb_view.color_of(:syrup)) == 1

  helpers.point_at(edit game.state, :syrup)
  expect_all(game.screen(), ["[(%)]", "takes up a cell, but never becomes honey."])
}

test "syrup is left alone while nectar comes in, and is eaten before honey in the rain" {
  var game = Game.new(1), unfed = Game.new(1)
  expect game.press("ffff" + "n".repeat(7)).contains(" 8 April")
  expect game.stores() == Stores { honey: 62, syrup: 20 }
  unfed.step_to_date("8 April")
  expect unfed.stores() == Stores { honey: 62 }

  expect game.press("n").contains(" 9 April") and game.figure("Honey") == 64
  for _ in 0..3 { expect game.press("n").contains("rainy") }
  expect game.stores() == Stores { honey: 64, syrup: 13 }
}

test "a full feeder sees a robbed colony through the winter, and is eaten last" {
  var game = Game.robbed_in_december()
  _ = game.press("ffff")
  while game.figure("Honey") > 0 { _ = game.press("n") }
  expect game.screen().contains(" 20 February") and game.figure("Feeder") == 20
  while game.figure("Feeder") == 20 { _ = game.press("n") }
  expect game.screen().contains(" 22 February") and game.figure("Feeder") == 19
  while not advice.dangers(game.state.hive).hunger { _ = game.press("n") }
  expect_all(game.screen(), [" 20 March", "The colony is hungry"])

  game.step_to_date("31 March")
  expect game.screen().contains(" 0 workers starved")
  expect game.press(" ").contains("Workers            99")
}

test "the Honey figure is a worry until syrup makes up the need" {
  (keys, is_short) = each(("5h", true), ("5hf", true), ("5hff", false))
  var game = Game.new(1)
  expect game.press(keys).contains(" 28 (need 35)")
  expect game.frame().runs()[15].any(run => run.style == palette.worry) == is_short
}

test "a robbed colony asks to be fed, and once it has died it can't be" {
  var game = Game.robbed_in_december()
  while not game.screen().contains("Feed with f") { _ = game.press("n") }
  expect game.screen().contains(" 9 February")
  expect game.press("n".repeat(40)).contains(" 12 March, year 1      The colony has died.")
  expect game.press(" f").contains("no bees to feed") and game.figure("Feeder") == 0
}

test "in October the advice gives the shortfall, and says to feed until the feeder is full" {
  var game = Game.new(1)
  game.step_to_date("1 October")
  expect_all(game.press("1h"), [" 120 (need 175)", " 55 cells short", "Feed with f"])
  expect_all(game.press("f"), [" 120 (need 175)", " 50 cells short", "Feed with f"])
  advice_lines = game.press("fff").lines()[21..23].join("\n")
  expect game.figure("Feeder") == 20 and advice_lines.contains(" 35 cells short")
  expect not advice_lines.lower_ascii().contains("feed")
}

test "a harvest or a scrape takes syrup away, and doesn't count it" {
  var game = Game.new(1)
  expect game.press("ffff" + "n".repeat(12)).contains(" 13 April")
  expect game.press("1h").lines()[19]
    == " You took 26 cells of honey, leaving 39. Lost: 1 nectar, 6 pollen, 4 syrup."
  expect game.stores() == Stores { honey: 39, syrup: 9, harvested: 26 }

  helpers.point_at(edit game.state, :syrup)
  expect_all(game.press("x"), ["You scraped out the syrup.", "[(o)]"])
  expect game.stores() == Stores { honey: 39, syrup: 8, harvested: 26 }
}

test "the guide tells of feeding, and still has every other key" {
  var game = Game.new(1)
  page = game.press("?")
  expect_all(page, ["it takes the queen's room and isn't honey.", "f        feed 5 cells of syrup"])
  for key in ["arrows", "tab 1-0", "a", "[ ]", "h", "x", "space", "n", "+ -", "j", "?", "q"] {
    expect page.contains("  " + key.pad_end(9))
  }
}

// Presses u, which has to give this reason and change nothing.
fn Game.expect_no_putting_back(edit self, reason: Str) {
  before = copy @state
  expect @press("u").lines()[19] == " {reason}"
  expect @state.hive == before.hive and @state.journal == before.journal
  expect @state.cursor == before.cursor and @state.kept_frame == before.kept_frame
}

const no_frame = "There's no frame to put back. Only the one that you last harvested is kept."
const no_room = "The hive is full, so there's no room to put that frame back."
const too_late = "That frame's harvest belongs to a year that has ended, so it can't go back."

fn expect_harvests(page: Str, cells: Size, marks: Size) {
  expect page.contains("You harvested {cells} cell") and page.lines()[18].count("H") == marks
}

test "u puts back the frame that I've just harvested, once" {
  var game = Game.new(1)
  game.expect_no_putting_back(no_frame)

  _ = game.press("1h")
  expect game.state.hive.comb.frame_count() == 4 and game.figure("Pollen") == 14
  expect game.stores() == Stores { honey: 29, harvested: 21 }

  expect_all(game.press("u"), ["You put a frame back, with 21 cells of ripe honey.", "Frame 1 "])
  expect game.state.hive.comb.frame_count() == 5 and game.figure("Pollen") == 20
  expect game.stores() == Stores { honey: 50 }
  expect game.state.hive == App.new(1).hive and game.state.journal == App.new(1).journal

  game.expect_no_putting_back(no_frame)
  expect_harvests(game.press("j"), cells: 0, marks: 0)
}

test "a frame comes back days later with all of its stores, and its nectar no riper" {
  var game = Game.new(1)
  _ = game.press("ffff")
  game.step_to_date("13 April")
  cells = copy game.state.hive.comb.frame(0)
  _ = game.press("1h")
  game.step_to_date("18 April")
  expect game.stores() == Stores { honey: 50, syrup: 9, harvested: 26 }
  expect game.figure("Pollen") == 33

  expect_all(game.press("u"), [" 18 April", "with 26 cells of ripe honey"])
  expect game.stores() == Stores { honey: 77, syrup: 13 } and game.figure("Pollen") == 39
  expect game.state.hive.comb.frame(0) == cells
  kinds = [Kind.honey, :pollen, :syrup, :nectar]
  expect kinds.map(kind => cells.count(held => held.kind() == kind)) == [26, 6, 4, 1]
}

test "October's frame saves the colony from starving if it goes back in February" {
  var game = Game.new(1)
  game.step_to_date("31 October")
  expect game.press("1h").contains("56 cells")
  game.step_to_date("1 February")

  var left_so = Game.of(game.state)
  left_so.step_to_date("31 March")
  expect left_so.screen().contains(" 89 workers starved")

  expect game.figure("Honey") == 55
  _ = game.press("u")
  expect game.figure("Honey") == 111
  game.step_to_date("31 March")
  expect_harvests(game.screen(), cells: 0, marks: 0)
  expect game.screen().contains(" 0 workers starved")
  _ = game.press(" ")
  expect game.figure("Workers") == 185 and game.figure("Honey") == 49
}

test "only the latest of two harvests goes back, and the other keeps its H" {
  var game = Game.new(1)
  game.step_to_date("1 December")
  for total in [55, 71] { expect game.press("1h").contains("Harvested  {total}") }

  _ = game.press("u")
  expect game.state.hive.comb.frame_count() == 4
  expect game.stores() == Stores { honey: 98, harvested: 55 }
  game.expect_no_putting_back(no_frame)
  expect_harvests(game.press("j"), cells: 55, marks: 1)
}

test "a frame with no honey replaces the kept one too" {
  var game = Game.new(1)
  expect game.press("1hahu").contains("You put a frame back, with 0 cells")
  expect game.stores() == Stores { honey: 29, harvested: 21 }
  game.expect_no_putting_back(no_frame)
}

test "a refused harvest and a scrape leave the kept frame alone, and aren't undone" {
  var game = Game.new(1)
  expect game.press("1h2h").contains("That frame has brood on it.")
  expect game.press(up_arrow.repeat(4) + left_arrow.repeat(3) + "x").contains("Harvested  22")

  expect game.press("u").contains("Frame 1 ")
  expect game.stores() == Stores { honey: 49, harvested: 1 }
  expect game.state.hive.comb.frame(2)[0] is :empty
  expect_harvests(game.press("j"), cells: 1, marks: 1)
}

test "no frame goes back into a hive of ten" {
  var game = Game.new(1)
  _ = game.press("1haaaaaa")
  game.expect_no_putting_back(no_room)
  expect game.state.hive.comb.frame_count() == 10 and game.figure("Harvested") == 21
}

test "the nest returns to its middle frame only if no day has passed" {
  var game = Game.new(1)
  game.step_to_date("1 December")
  for (keys, middle, room) in [("3", 3, 94), ("3hu", 3, 94), ("3hnu", 4, 68)] {
    _ = game.press(keys)
    expect game.state.hive.nest.frame + 1 == middle and game.figure("Laying room") == room
  }

  expect game.figure("Honey") == 152
}

test "a frame goes back into a dead hive, and a replay forgets it" {
  var game = Game.robbed_in_december()
  expect game.press("n".repeat(110)).contains(" 12 March, year 1      The colony has died.")
  expect_all(game.press(" u"), [" 12 March", "the hive is silent"])
  expect game.state.hive.comb.frame_count() == 2
  expect game.stores() == Stores { honey: 18, harvested: 81 }
  expect_all(game.press("j"), ["You harvested 81 cells", "The colony has died."])

  expect game.press(" 1h").contains("Harvested  99") and game.press("jr").contains(" 1 April")
  game.expect_no_putting_back(no_frame)
}

test "a frame can go back until 31 March has ended, and then that year's page stays as it is" {
  var game = Game.new(1)
  game.step_to_date(each("1 April", "31 March"))
  if game.state.page is not :hive { _ = game.press(" ") }
  _ = game.press("5h")
  cells = game.figure("Harvested")
  game.step_to_date("31 March")
  if game.state.page is not :hive { _ = game.press(" ") }

  var late = Game.of(game.state)
  expect late.press("n").contains(" 1 April, year 2")
  late.expect_no_putting_back(too_late)
  expect_harvests(late.press("j" + left_arrow), cells, marks: 1)

  expect_harvests(game.press("uj"), cells: 0, marks: 0)
}

test "in the second year, a frame comes off that year's page, and off its own day" {
  var game = Game.new(1)
  game.step_to(364)
  first = game.press(" 5hnj" + left_arrow)
  game.step_to_date("1 December")
  _ = game.press("1h" + "n".repeat(10))
  helpers.point_at(edit game.state, :honey)

  page = game.press("xuj")
  expect_harvests(page, cells: 1, marks: 1)
  expect page.lines()[18].char_list().find('H') == 4 + 254 / 5
  expect game.press(left_arrow) == first
}

test "u does nothing on the guide or in the journal" {
  var game = Game.new(1)
  _ = game.press(each("1h?u", "1hju"))
  expect game.state.hive.harvested == 21
  expect game.press(" u").contains("You put a frame back")
}

test "the guide tells of u, under h" {
  var game = Game.new(1)
  expect game.press("?").lines()[18..21] == [
    "    h        harvest it, comb and all       j        journal; arrows turn years",
    "    u        put back last harvested frame  ?        this page",
    "    x        scrape out one cell            q        quit",
  ]
}

test "the frame with all of the pollen isn't called spare" {
  (seed, date, month, pollen) =
    each((7, "15 March", Month.march, 10), (24, "31 July", Month.july, 8))
  var game = Game.new(u32(seed))
  _ = game.press("1a")
  game.step_to_date(date)
  expect game.state.hive.comb.frame(0).count(held => held is :pollen) == pollen
  expect game.figure("Pollen") == pollen and game.advice() == usual_lines(month)

  _ = game.press("1]")
  expect game.advice() == usual_lines(month)
}

test "a frame with a little of the pollen is still called spare" {
  var game = Game.new(1)
  game.step_to_date("10 June")
  expect game.state.hive.comb.frame(0).count(held => held is :pollen) == 7
  expect game.figure("Pollen") == 27 and game.advice().starts_with("Frame 1 is heavy")
}

fn Game.food_by_frame(self) -> List<Size> {
  @state.hive.comb.cells.chunks(56).map(cells => cells.count(held => held.is_sweet_or_syrup()))
}

test "once no move would bring more food in reach, the advice says to feed" {
  keys = "Nn1annnnnnnnn5aNNnnnnnnnn2aNNNNnnnnnnn6ann3annnnnnnn1hnnnn3annnnn1hnnnnnnnn1hN"
    + "nnnnn1hnnnnnnn1ann1hnnnnn6hNnnn1aNNNn6hNNNNNNNNNNNNNNnnnnn1]]NNnnnnnjNnnnnn"
  var game = Game.new(40)
  expect game.press(" " + keys.replace("N", "n".repeat(10))).contains("15 April, year 2")
  expect game.state.hive.nest.frame == 3 and game.food_by_frame() == [4, 3, 11, 0, 0, 6]
  expect_all(game.advice(), ["reach frame 1.", "Move that frame"])

  _ = game.press("1]]")
  expect game.food_by_frame() == [3, 11, 4, 0, 0, 6]
  expect_all(game.advice(), ["The food in reach is low", "Feed with f"])

  _ = game.press("f")
  expect game.advice() == usual_lines(:april)
}

test "the advice doesn't say to move a frame that would push a fuller one out of reach" {
  var game = Game.new(1)
  game.press_on("1 March", "4]1h2a")
  game.press_on("29 March", "++")
  expect game.state.speed == :fast
  game.step_to_date("30 March")
  expect game.state.speed == :slow
  expect game.state.hive.nest.frame == 1 and game.food_by_frame() == [1, 0, 0, 12, 6]
  expect_all(game.advice(), ["The food in reach is low", "Feed with f"])
}

test "the advice still says to move a full frame that's out of reach" {
  var game = Game.new(1)
  game.press_on("1 December", "1h3a")
  game.step_to_date("26 January")
  expect game.food_by_frame()[4] == 54
  expect_all(game.advice(), ["reach frame 5.", "Move that frame"])
}

test "larvae that died for lack of honey are said to have, even once there's food again" {
  var game = Game.new(1)
  game.press_on("31 October", "1h")
  game.step_to_date("28 March")
  expect game.state.hive.today.unfed == 24 and game.figure("Honey") == 0

  _ = game.press(each("f", "u"))
  expect game.advice().starts_with("Larvae have died today, for lack of honey or syrup")
  expect not game.advice().contains("nurses") and not game.advice().contains("pollen")
}

test "larvae that died with honey in reach are still said to have lacked nurses or pollen" {
  var game = Game.new(7)
  _ = game.press("1a")
  game.step_to_date("17 March")
  expect game.state.hive.today.unfed == 23
  expect game.advice().contains("for lack of nurses or of pollen")
}

test "a colony that's fed too late is told that it has too few workers, until it dies" {
  var game = Game.new(1)
  game.press_on("31 October", "1h")
  game.press_on("15 April", "ffff")
  expect game.figure("Workers") == 5
  while game.state.page is :hive {
    expect game.advice().contains("too few workers to raise brood")
    _ = game.press("n")
  }

  expect_all(game.press(" "), ["26 May, year 2", "died of old age", "needs enough workers, pollen"])
}
