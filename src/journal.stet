// A record of each day of this year, which shows causes and their effects weeks apart.
import ./calendar { Day }
import ./hive { Hive, Report }

pub data Entry {
  day: Day,
  workers: Size,
  brood: Size,
  honey: Size,
  was_warned: Bool,
  report: Report,
  harvested: Size = 0,
}

pub type Journal { pub readonly entries: List<Entry> }

pub fn Journal.new(hive: Hive) -> Journal { Journal { entries: [entry_for(hive)] } }

fn entry_for(hive: Hive) -> Entry {
  Entry {
    day: hive.day,
    workers: hive.workers.count(),
    brood: hive.comb.brood_count(),
    honey: hive.comb.sweet_count(),
    was_warned: hive.swarm_warning() is not none,
    report: hive.today,
  }
}

pub fn Journal.record_day(edit self, hive: Hive) {
  if calendar.day_of_year(hive.day) == 0 { @entries.clear() }
  @entries.push(entry_for(hive))
}

pub fn Journal.record_harvest(edit self, cells: Size) {
  @entries[@entries.size - 1].harvested += cells
}

// Tells the year so far in three lines.
pub fn Journal.summary(self) -> Text {
  harvest = @entries.sum(entry => entry.harvested).with_noun("cell", "cells")
  emerged = @entries.sum(entry => entry.report.emerged).with_commas()
  chilled = @entries.sum(entry => entry.report.chilled)
  unfed = @entries.sum(entry => entry.report.unfed)
  starved = @entries.sum(entry => entry.report.starved)
  """
    You harvested {harvest} of honey, and {emerged} new workers emerged.
    {@swarm_story()}
    Losses: {chilled} brood chilled, {unfed} unfed, and {starved.with_noun("worker", "workers")} starved.
    """
}

fn Journal.swarm_story(self) -> Text {
  swarms = @entries.filter(entry => entry.report.swarmed > 0)
  if swarms.is_empty() { return "The colony hasn't swarmed." }

  dates = swarms.map(entry => calendar.date(entry.day).text()).join(" and ")
  "The colony swarmed on {dates}, losing {swarms.sum(entry => entry.report.swarmed)} workers."
}
