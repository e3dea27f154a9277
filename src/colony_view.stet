// The colony in numbers, and the forecast of its workforce.
import extra/tui { Frame, Style }
import ./calendar
import ./cell { brood_days }
import ./comb_view
import ./forecast
import ./hive { Hive, SwarmWarning }
import ./palette { heading, ink, muted, patch, plain, worry }

// This takes nine rows and 22 columns, or 24 in the rows that are below the forecast's bars.
pub fn draw_counts(edit screen: Frame, left: Int, top: Int, hive: Hive) {
  workers = hive.workers
  pollen = hive.comb.count(:pollen)
  honey = hive.comb.honey_and_nectar_count()
  need = calendar.food_need(hive.day)
  lines: List<(Text, Style)> = [
    (figure("Workers", "{workers.count()}"), heading),
    (figure(" nursing", "{workers.doing(:nurse)}"), muted),
    (figure(" building", "{workers.doing(:builder)}"), muted),
    (figure(" foraging", "{workers.doing(:forager)}"), muted),
    (figure("Standing room", "{hive.standing_room()}"), worry_if(hive.is_crowded())),
    (figure("Laying room", "{hive.laying_room()}"), worry_if(hive.is_short_of_laying_room())),
    (figure("Honey", "{honey} (need {need})"), worry_if(hive.surplus() < 0)),
    (figure("Pollen", "{pollen}", width: 13), worry_if(pollen == 0)),
    (figure("Harvested", "{hive.harvested}", width: 13), ink(comb_view.color_of(:honey))),
  ]

  for row, (line, style) in lines { screen.put(left, top + row, line, style) }

  syrup = ink(comb_view.color_of(:syrup))
  screen.put(left + 15, top + 7, figure("Syrup", "{hive.comb.count(:syrup)}", width: 9), syrup)
  screen.put(left + 15, top + 8, figure("Feeder", "{hive.pantry.feeder}", width: 9), syrup)
}

fn figure(name: Str, value: Str, width: Size = 21) -> Text {
  "{name} " + value.pad_start(width - name.size - 1)
}

fn worry_if(is_bad: Bool) -> Style {
  if is_bad { worry } else { plain }
}

const chart_rows = 5
const workers_per_row = 2

// This takes nine rows and 24 columns. Each bar has the color of the brood that it will come from.
pub fn draw_forecast(edit screen: Frame, left: Int, top: Int, hive: Hive) {
  screen.put(left + 2, top, "Workers emerging", heading)
  bottom = top + chart_rows
  for row in 0..chart_rows by 2 {
    screen.put(left - 1, bottom - row, "{(row + 1) * workers_per_row}".pad_start(2), muted)
  }

  for days in 1..=brood_days {
    eighths = forecast.emerging(hive.comb, days) * 8 / workers_per_row
    color = comb_view.color_of(forecast.brood_due(days).kind())
    palette.draw_bar(edit screen, left + 1 + days, bottom, eighths, ink(color))
  }

  screen.put(left + 2, bottom + 1, "1 day 7     14     21", muted)
  turnover = forecast.turnover(hive)
  later = hive.workers.count() + turnover.emerging - turnover.worn_out
  screen.put(left + 2, bottom + 2, "+{turnover.emerging} new, -{turnover.worn_out} old", muted)
  screen.put(left + 2, bottom + 3, "{later} in three weeks", plain)
}

// This has a row to itself, so that nothing else can hide it.
pub fn draw_swarm_news(edit screen: Frame, row: Int, hive: Hive) {
  (text, style) = if hive.swarm_warning() is some(warning) {
    (warning_text(hive, warning), patch(if warning.has_queen_cells { 203 } else { 221 }))
  } else if hive.days_until_queen > 0 {
    ("The colony has swarmed! Half of the workers left with the old queen.", patch(201))
  } else {
    return
  }

  screen.put(0, row, " {text}".pad_end(palette.screen_columns), Style { ..style, bold: true })
}

fn warning_text(hive: Hive, warning: SwarmWarning) -> Text {
  when = if warning.days_left == 1 { "tomorrow" } else { "in {warning.days_left} days" }
  sign = if warning.has_queen_cells { "Queen cells!" } else { "Restless bees." }
  outlook = if warning.is_too_late {
    "But it's too late in the year for them to leave."
  } else if hive.has_cause_to_swarm() {
    "Half of the colony could leave {when}."
  } else {
    "Calmer today, but could leave {when}."
  }

  "SWARM WARNING  {sign} {outlook}"
}
