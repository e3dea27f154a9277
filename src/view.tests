// The window, the top rows and the guide. The rest of the screen is tested in screen/, by subject.
import extra/tui { Run }
import ./meadow { Flower }
import ./screen/playing { Game, expect_all }

// The text of the hive's page, whichever page is open.
pub fn hive_page(state: App) -> Text {
  var screen = palette.blank_screen()
  draw_hive_page(edit screen, state)
  screen.text()
}

// All of a journal's page but its line of keys, with its colors.
pub fn journal_page(state: App, years_back: Size) -> List<List<Run>> {
  var screen = palette.blank_screen()
  draw_journal_page(edit screen, state, years_back)
  copy screen.runs()[..23]
}

test "the bees wait while the window is too small" {
  var game = Game.new(1)
  game.session.resize(each((79, 24), (80, 23)))
  expect game.screen().contains("at least 80 by 24")
  _ = game.wait(5s)
  _ = game.press("n")
  game.session.resize((120, 40))
  expect game.screen().contains(" 1 April")
}

test "a screen of any size can be drawn" (columns: u8, rows: u8) {
  var game = Game.new(1)
  game.session.resize((Int(columns), Int(rows)))
  _ = game.screen()
}

test "the top row says what the foragers are doing" {
  (date, activity) = each(
    ("10 April", "too wet to fly"),
    ("29 April", "foraging on cherry and apple"),
    ("1 June", "nothing in flower"),
    ("1 December", "too cold to fly"),
  )

  var game = Game.new(1)
  game.step_to(date)
  expect game.screen().lines()[0].contains(activity)
}

test "every flower is named under the months" {
  var game = Game.new(1)
  expect game.screen().lines()[2].contains(each(Flower.all).name)
}

test "the flowers' names are kept apart, each under its own months" {
  var game = Game.new(1)
  expect game.screen().lines()[1..3] == [
    "     Apr   May   Jun   Jul   Aug   Sep   Oct   Nov   Dec    Jan   Feb  Mar",
    "    cherry apple clover lime  heather* ivy**                           willow",
  ]
}

test "the game opens on the guide, where the bees wait and the hive's keys do nothing" {
  var game = Game.of(App.new(1))
  expect game.press("an").contains("A YEAR ON THE COMB")
  _ = game.wait(5s)
  expect game.state.hive == App.new(1).hive
  expect game.press("\r").contains("? help q quit")
  expect game.press("?").contains("A YEAR ON THE COMB")
  expect game.screen().contains("journal; arrows turn years")
}

test "the guide tells of feeding, and still has every other key" {
  var game = Game.new(1)
  page = game.press("?")
  expect_all(page, ["it takes the queen's room and isn't honey.", "f        feed 5 cells of syrup"])
  for key in ["arrows", "tab 1-0", "a", "[ ]", "h", "x", "space", "n", "+ -", "j", "?", "q"] {
    expect page.contains("  " + key.pad_end(9))
  }
}

test "the guide tells of u, under h" {
  var game = Game.new(1)
  expect game.press("?").lines()[18..21] == [
    "    h        harvest it, comb and all       j        journal; arrows turn years",
    "    u        put back last harvested frame  ?        this page",
    "    x        scrape out one cell            q        quit",
  ]
}
