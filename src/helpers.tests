// What tests share: dates, and ways to mistreat a colony with what the player can do.
import random
import ./app { Action, App }
import ./calendar { Day }
import ./cell { Kind }
import ./comb { Spot }
import ./hive { Hive }

// Returns the day with this date, such as "16 October". Each year begins on 1 April.
pub fn day_of(date: Str, year: Int = 1) -> Day {
  for day in 365 * (year - 1)..365 * year {
    if calendar.date(day).text() == date { return day }
  }

  panic("{date} isn't a date")
}

pub const first_of_august = day_of("1 August")  // The swarming season is over by then.

pub fn left_alone_until(date: Str, seed: u32, year: Int = 1) -> Hive {
  var colony = Hive.new(seed)
  for _ in 0..day_of(date, year) { colony.pass_day() }
  colony
}

// Moves the cursor to the first cell of this kind.
pub fn point_at(edit state: App, kind: Kind) {
  place = state.hive.comb.cells.find_where(cell => cell.kind() == kind) else panic("no {kind}")
  spot = Spot.of(place)
  state.act(:pick_frame(spot.frame))
  while state.cursor != spot {
    state.act(
      if state.cursor.row != spot.row {
        :move_down((spot.row - state.cursor.row).sign())
      } else {
        :move_across((spot.column - state.cursor.column).sign())
      }
    )
  }
}

// Scrapes as the player does, so the journal and the notice tell of it. To set up a bare Hive, use
// `hive.empty_cells`.
pub fn scrape_all(edit state: App, kind: Kind) {
  while state.hive.comb.count(kind) > 0 {
    point_at(edit state, kind)
    state.act(:scrape)
  }
}

const meddling: List<Action> = [
  :add_frame,
  :harvest,
  :shift_frame(-1),
  :shift_frame(1),
  :scrape,
  :next_frame,
  :move_across(-1),
  :move_across(1),
  :move_down(-1),
  :move_down(1),
]

pub const meddling_and_feeding: List<Action> = meddling + [Action.feed]

// Plays at random for two years, or until the colony dies, and calls `watch` after each day. Odd
// seeds meddle gently, and even ones wildly.
pub fn meddle(seed: Int, watch: fn(App)) { play_at_random(seed, meddling, watch) }

// The same, by a player who also feeds.
pub fn meddle_and_feed(seed: Int, watch: fn(App)) {
  play_at_random(seed, meddling_and_feeding, watch)
}

pub fn play_at_random(seed: Int, actions: [Action], watch: fn(App)) {
  var state = App.new(u32(seed)), rng = random.new(seed)
  while state.hive.day < 730 and not state.hive.is_dead() {
    for _ in 0..rng.below(if seed % 2 == 1 { 3 } else { 40 }) {
      state.act(actions[rng.below(actions.size)])
    }

    state.pass_day()
    watch(state)
  }
}
