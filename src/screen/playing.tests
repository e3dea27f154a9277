// What the tests of the screen share: a game to press keys in, and ways to read what it shows.
import extra/term_ui as ui
import extra/tui { Frame }
import /src/advice_view
import /src/app { App }
import /src/calendar { Month }
import /src/helpers
import /src/view

pub const up_arrow = "\x1b[A"
pub const down_arrow = "\x1b[B"
pub const right_arrow = "\x1b[C"
pub const left_arrow = "\x1b[D"

// The game on a screen with no terminal behind it.
pub data Game { state: App, session: ui.Session }

// Shows this state on a new screen.
pub fn Game.of(take state: App) -> Game { Game { state, session: ui.Session.new((80, 24)) } }

// Returns a game on 1 April, with the guide closed and the clock running.
pub fn Game.new(seed: u32) -> Game {
  var game = Game.of(App.new(seed))
  _ = game.press(" ")
  game
}

// Takes 99 cells of honey on 1 December.
pub fn Game.robbed_in_december() -> Game {
  var game = Game.new(1)
  game.step_to("1 December")
  _ = game.press("1h".repeat(4))
  expect game.figure("Harvested") == 99
  game
}

// Returns the screen after these keys.
pub fn Game.press(edit self, keys: Str) -> Text {
  @session.send_keys(keys)
  @screen()
}

pub fn Game.wait(edit self, time: Duration) -> Text {
  @session.advance(time)
  @screen()
}

// Steps a day at a time, and closes the journal if it opens on the way.
pub fn Game.step_to(edit self, date: Str, year: Int = 1) {
  day = helpers.day_of(date, year)
  expect @state.hive.day <= day
  while @state.hive.day < day {
    expect not @state.hive.is_dead()
    if @state.page is not :hive { _ = @press(" ") }
    _ = @press("n".repeat(min(day - @state.hive.day, 365)))
  }
}

// Steps to this date in the first year, and presses these keys on it.
pub fn Game.press_on(edit self, date: Str, keys: Str) {
  @step_to(date)
  _ = @press(keys)
}

// With no pollen, no more brood is reared.
pub fn Game.pass_day_without_pollen(edit self) {
  helpers.scrape_all(edit @state, :pollen)
  @state.pass_day()
}

pub fn Game.frame(edit self) -> Frame {
  @session.render((edit provider) => with ui.View = edit provider { view.show(edit @state) })
}

pub fn Game.screen(edit self) -> Text { @frame().text() }

pub fn Game.figure(edit self, name: Str) -> Int {
  counts = @screen().lines()[9..18].join("\n")
  counts.cut_text(name).1?.words().first()?.to_int() else panic("there's no {name}")
}

// The figures on the hive's page.
pub data Figures { honey: Int, syrup: Int = 0, feeder: Int = 0, harvested: Int = 0 }

pub fn Game.figures(edit self) -> Figures {
  Figures {
    honey: @figure("Honey"),
    syrup: @figure("Syrup"),
    feeder: @figure("Feeder"),
    harvested: @figure("Harvested"),
  }
}

pub fn Game.advice(edit self) -> Text {
  @screen().lines()[21..23].map(line => line.trim()).join("\n")
}

pub fn usual_lines(month: Month) -> Text { advice_view.text(:seasonal(month)) }

pub fn expect_all(screen: Str, parts: [Str]) {
  for part in parts { expect screen.contains(part) }
}

// The first year of seed 1, with the hive left alone.
pub fn expect_first_year(screen: Str) {
  expect screen.lines()[0].trim() == "31 March, year 1      The colony has lived through the year."
  expect_all(screen, [
    "Brood  peak 112",
    "Workers  peak 214",
    "Honey  peak 188",
    "You harvested 0 cells of honey, and 974 new workers emerged.",
    "The colony swarmed on 9 May, losing 107 workers.",
    "Losses: 0 brood chilled, 12 unfed, and 0 workers starved.",
    "space back to the hive  ←→ other years  r replay seed 1  q quit",
  ])
}
