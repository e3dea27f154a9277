// What tests share: dates, and ways to mistreat a colony with what the player can do.
import random
import ./app { Action, App }
import ./calendar { Day }
import ./cell { Kind }
import ./comb { Spot }
import ./hive { Hive }

// Returns the day with this date, such as "16 October". Each year begins on 1 April.
pub fn day_of(date: Str, year: Int = 1) -> Day {
  for day in 365 * (year - 1)..365 * year {
    if calendar.date(day).text() == date { return day }
  }

  panic("{date} isn't a date")
}

pub const first_of_august = day_of("1 August")  // The swarming season is over by then.

pub fn left_alone_until(date: Str, seed: u32, year: Int = 1) -> Hive {
  var colony = Hive.new(seed)
  for _ in 0..day_of(date, year) { colony.pass_day() }
  colony
}

// Moves the cursor to the first cell of this kind.
pub fn point_at(edit state: App, kind: Kind) {
  place = state.hive.comb.cells.find_where(cell => cell.kind() == kind) else panic("no {kind}")
  spot = Spot.of(place)
  state.act(:pick_frame(spot.frame))
  while state.cursor != spot {
    state.act(
      if state.cursor.row != spot.row {
        :move_down((spot.row - state.cursor.row).sign())
      } else {
        :move_across((spot.column - state.cursor.column).sign())
      }
    )
  }
}

// Scrapes as the player does, so the journal and the notice tell of it. To set up a bare Hive, use
// `hive.empty_cells`.
pub fn scrape_all(edit state: App, kind: Kind) {
  while state.hive.comb.count(kind) > 0 {
    point_at(edit state, kind)
    state.act(:scrape)
  }
}

const meddling: List<Action> = [
  :add_frame,
  :harvest,
  :shift_frame(-1),
  :shift_frame(1),
  :scrape,
  :next_frame,
  :move_across(-1),
  :move_across(1),
  :move_down(-1),
  :move_down(1),
]

pub const meddling_and_feeding: List<Action> = meddling + [Action.feed]
pub const meddling_feeding_and_putting_back: List<Action> = meddling_and_feeding + [Action.put_back]

// A player who picks up to `most_a_day` of these actions at random each day.
pub data Player { actions: List<Action>, most_a_day: Size, feeds_in_winter: Bool = true }

pub type Turn = act(Action) | pass_day

const first_of_november = day_of("1 November")

// Plays for two years, or until the colony dies, and returns the game as it then is. `watch` gets
// each turn, with the game before and after it.
pub fn play_at_random(seed: Int, player: Player, watch: fn(Turn, App, App)) -> App {
  var state = App.new(u32(seed)), rng = random.new(seed)
  while state.hive.day < 2 * 365 and not state.hive.is_dead() {
    is_winter = state.hive.day % 365 >= first_of_november
    for _ in 0..rng.below(player.most_a_day + 1) {
      action = player.actions[rng.below(player.actions.size)]
      if action is :feed and is_winter and not player.feeds_in_winter { continue }

      before = copy state
      state.act(action)
      watch(:act(action), before, state)
    }

    evening = copy state
    state.pass_day()
    watch(:pass_day, evening, state)
  }

  state
}

// Plays at random, and calls `watch` after each day. Odd seeds meddle gently, and even ones wildly.
pub fn meddle_with(seed: Int, actions: [Action], watch: fn(App)) {
  player = Player { actions, most_a_day: if seed % 2 == 1 { 2 } else { 39 } }
  _ = play_at_random(seed, player, (turn, _, state) => if turn is :pass_day { watch(state) })
}

// The same, by a player who never feeds or puts a frame back.
pub fn meddle(seed: Int, watch: fn(App)) { meddle_with(seed, meddling, watch) }
