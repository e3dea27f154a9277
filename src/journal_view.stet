// The journal's charts, which line up with the months at the top of the screen.
import extra/tui { Frame, Style }
import ./comb_view { color_of }
import ./journal { Entry, Year }
import ./palette { ink, muted, patch, plain }
import ./season_view { column_of, days_per_column, first_column }

const chart_rows = 4

pub fn draw(edit screen: Frame, year: Year) {
  draw_chart(edit screen, 3, year, "Brood", ink(color_of(:capped)), entry => entry.brood)
  draw_chart(edit screen, 8, year, "Workers", ink(110), entry => entry.workers)
  draw_chart(edit screen, 13, year, "Honey", ink(color_of(:honey)), entry => entry.honey)
  for days in year.entries.chunks(days_per_column) {
    if main_event(days) is some(event) {
      screen.put(column_of(days[0].day), 18, event.mark, patch(event.color))
    }
  }

  poured = year.entries.sum(entry => entry.poured).with_noun("cell", "cells")
  screen.put(first_column, 19, "", plain)
  for event in Event.all {
    screen.append(event.mark, ink(event.color))
    screen.append(" {event.name}", muted)
    screen.append(if event is :feeding { ": {poured} poured" } else { "   " }, plain)
  }

  palette.put_lines(edit screen, first_column, 20, year.summary(), plain)
}

fn draw_chart(
  edit screen: Frame,
  top: Int,
  year: Year,
  title: Str,
  style: Style,
  value: fn(Entry) -> Size,
) {
  peak = year.entries.map(value).max() else panic("a year has its first day")
  screen.put(first_column, top, title, Style { ..style, bold: true })
  screen.append("  peak {peak}", muted)
  if peak == 0 { return }

  for days in year.entries.chunks(days_per_column) {
    eighths = (days.sum(value) * chart_rows * 8).ceil_div(days.size * peak)
    palette.draw_bar(edit screen, column_of(days[0].day), top + chart_rows, eighths, style)
  }
}

table Event | mark: Str | color: u8 {
  warning   | "!"       | 221
  swarm     | "S"       | 201
  harvest   | "H"       | 214
  starving  | "x"       | 203
  feeding   | "F"       | 99
}

fn main_event(days: [Entry]) -> Event? {
  if days.any(day => day.report.swarmed > 0) { return :swarm }
  if days.any(day => day.report.starved > 0) { return :starving }
  if days.any(day => day.harvested > 0) { return :harvest }
  if days.any(day => day.was_warned) { return :warning }
  if days.any(day => day.poured > 0) { return :feeding }
  none
}
