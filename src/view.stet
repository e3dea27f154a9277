// What the screen shows, and what each key does.
import extra/term_ui as ui
import extra/tui { Frame, Key }
import ./advice
import ./advice_view
import ./app { Action, App, Speed }
import ./colony_view
import ./comb_view
import ./guide_view
import ./journal_view
import ./notice_view
import ./palette { heading, ink, muted, patch, plain, screen_columns, screen_rows }
import ./season_view

const notice_time = 5s

const bindings: List<(Key, Action)> = [
  (:char(' '), :pause),
  (:char('n'), :next_day),
  (:char('+'), :faster),
  (:char('='), :faster),
  (:char('-'), :slower),
  (:left, :move_across(-1)),
  (:right, :move_across(1)),
  (:up, :move_down(-1)),
  (:down, :move_down(1)),
  (:tab, :next_frame),
  (:char('a'), :add_frame),
  (:char('['), :shift_frame(-1)),
  (:char(']'), :shift_frame(1)),
  (:char('h'), :harvest),
  (:char('u'), :put_back),
  (:char('x'), :scrape),
  (:char('f'), :feed),
]

const hive_keys: List<(Text, Text)> = [
  ("a", "add"),
  ("[]", "move"),
  ("h", "harvest"),
  ("f", "feed"),
  ("space", "pause"),
  ("+-", "speed"),
  ("j", "journal"),
  ("?", "help"),
  ("q", "quit"),
]

pub fn show(edit app: App) {
  if ui.is_pressed(:char('q')) { ui.quit() }
  ui.with_size((columns, rows) => {
    // No days pass while the hive can't be seen, so that no warning is missed.
    if columns < screen_columns or rows < screen_rows {
      ui.text(
        "The bees are waiting for a window of at least {screen_columns} by {screen_rows}. Press q to quit."
      )
    } else {
      handle_events(edit app)
      left = (columns - screen_columns) / 2
      top = (rows - screen_rows) / 2
      ui.canvas((edit frame) => frame.put_frame(left, top, draw(app)))
    }
  })
}

fn handle_events(edit app: App) {
  if app.page is :journal(years_back) {
    if app.is_year_over(years_back) and ui.is_pressed(:char('r')) { app.replay() }
    if ui.is_pressed(:left) { app.turn_journal(-1) }
    if ui.is_pressed(:right) { app.turn_journal(1) }
  }

  if ui.is_pressed(:char('j')) {
    app.page = if app.page is :journal(_) { :hive } else { :journal(0) }
  }

  if ui.is_pressed(:char('?')) {
    app.page = if app.page is :guide { :hive } else { :guide }
  }

  if app.page is :hive {
    handle_hive_events(edit app)
  } else if ui.is_pressed(:char(' ')) or ui.is_pressed(:enter) or ui.is_pressed(:escape) {
    app.page = :hive
  }
}

fn handle_hive_events(edit app: App) {
  for (key, action) in bindings {
    if ui.is_pressed(key) { app.act(action) }
  }

  for frame, digit in "1234567890".char_list() {
    if ui.is_pressed(:char(digit)) { app.act(:pick_frame(frame)) }
  }

  // A timer starts again only when its name changes, so each notice and speed has its own name.
  notice_timer = "notice {app.actions_taken}"
  if app.notice is not none and ui.after(notice_timer, notice_time) { app.clear_notice() }
  if app.is_running() and ui.every("{app.speed.name} day", app.speed.day_length) { app.pass_day() }
}

fn draw(app: App) -> Frame {
  var screen = palette.blank_screen()
  match app.page {
    :guide => {
      draw_top(edit screen, app)
      guide_view.draw(edit screen)
      draw_keys(edit screen, [("space", "open the hive"), ("q", "quit")])
    }
    :hive => {
      draw_top(edit screen, app)
      draw_hive_page(edit screen, app)
    }
    :journal(years_back) => draw_journal_page(edit screen, app, years_back)
  }

  screen
}

// The top three rows, as they are today.
fn draw_top(edit screen: Frame, app: App) {
  season_view.draw_date(edit screen, app.hive.day)
  season_view.draw_weather(edit screen, app.hive)
  clock = if app.is_running() { speed_title(app.speed) } else { "paused" }
  screen.put(69, 0, clock.pad_start(10), plain)
  season_view.draw_year(edit screen, 1, app.hive.day)
}

table speed_title(speed: Speed) -> Str {
  :slow   => "▶ slow"
  :medium => "▶▶ medium"
  :fast   => "▶▶▶ fast"
}

fn draw_hive_page(edit screen: Frame, app: App) {
  comb_view.draw_hive(edit screen, 3, app.hive, app.cursor.frame)
  comb_view.draw_close_up(edit screen, 9, app.hive, app.cursor)
  colony_view.draw_counts(edit screen, 32, 9, app.hive)
  comb_view.draw_legend(edit screen, 18)
  if app.notice is some(notice) {
    screen.put(1, 19, notice_view.text(notice), ink(51))
  } else {
    screen.put(1, 19, comb_view.describe(app.hive, app.cursor.place()), plain)
  }

  if not app.hive.is_dead() {
    colony_view.draw_forecast(edit screen, 56, 9, app.hive)
    colony_view.draw_swarm_news(edit screen, 20, app.hive)
  }

  palette.put_lines(edit screen, 1, 21, advice_view.text(advice.most_urgent(app.hive)), ink(151))
  draw_keys(edit screen, hive_keys, gap: " ")
}

fn draw_journal_page(edit screen: Frame, app: App, years_back: Size) {
  year = app.journal.year(years_back)
  journal_view.draw(edit screen, year)

  is_over = app.is_year_over(years_back)
  has_died = years_back == 0 and app.hive.is_dead()
  if is_over {
    verdict = if has_died {
      "The colony has died."
    } else {
      "The colony has lived through the year."
    }

    screen.put(22, 0, " {verdict}".pad_end(screen_columns), patch(221))
    season_view.draw_date(edit screen, year.last_day())
    season_view.draw_year(edit screen, 1, year.last_day())
  } else {
    draw_top(edit screen, app)
  }

  next = if has_died {
    "look at the hive"
  } else if is_over and years_back == 0 {
    "carry on"
  } else {
    "back to the hive"
  }

  var keys: List<(Text, Text)> = [("space", next)]
  if not app.journal.earlier.is_empty() { keys.push(("←→", "other years")) }
  if is_over { keys.push(("r", "replay seed {app.hive.seed}")) }
  keys.push(("q", "quit"))
  draw_keys(edit screen, keys)
}

fn draw_keys(edit screen: Frame, keys: [(Text, Text)], gap: Str = "  ") {
  screen.put(0, screen_rows - 1, " ", plain)
  for (key, meaning) in keys {
    screen.append(key, heading)
    screen.append(" {meaning}{gap}", muted)
  }
}
