// A record of each day of this game, which shows causes and their effects weeks apart.
import ./calendar { Day }
import ./hive { Hive, Report }

pub data Entry {
  day: Day,
  workers: Size,
  brood: Size,
  honey: Size,
  was_warned: Bool,
  report: Report,
  harvested: Size = 0,
  poured: Size = 0,  // Cells of syrup.
}

// One page of the journal, with an entry for each day from 1 April on.
pub type Year { pub readonly entries: List<Entry> }

pub type Journal {
  // These are frozen because the screen copies the whole game for each event.
  pub readonly earlier: List<Frozen<Year>> = [],
  pub readonly current: Year,
}
  // Each day is in its own year, once and in order.
  claim every at, year in @earlier { year.entries.size == 365 and year.starts_on(365 * at) }
  claim 1 <= @current.entries.size <= 365 and @current.starts_on(365 * @earlier.size)

spec fn Year.starts_on(self, first: Int) -> Bool {
  every at, entry in @entries { entry.day == first + at }
}

pub spec fn Year.harvested(self) -> Int { @entries.sum(entry => entry.harvested) }

pub spec fn Journal.harvested(self) -> Int {
  @earlier.sum(year => year.harvested()) + @current.harvested()
}

// Whether this is `before`, but for that many fewer cells harvested on that day.
pub spec fn Year.is_without_harvest(self, before: Year, day: Int, cells: Int) -> Bool {
  @entries.size == before.entries.size and every at, entry in @entries {
    entry == Entry { ..before.entries[at], harvested: entry.harvested }
      and entry.harvested == before.entries[at].harvested - if entry.day == day { cells } else { 0 }
  }
}

pub spec fn Year.poured(self) -> Int { @entries.sum(entry => entry.poured) }

pub spec fn Journal.poured(self) -> Int { @earlier.sum(year => year.poured()) + @current.poured() }

pub spec fn Journal.day_count(self) -> Int { 365 * @earlier.size + @current.entries.size }

pub fn Journal.new(hive: Hive) -> Journal {
  require hive.day == 0

  Journal { current: Year { entries: [entry_for(hive)] } }
}

fn entry_for(hive: Hive) -> Entry {
  Entry {
    day: hive.day,
    workers: hive.workers.count(),
    brood: hive.comb.brood_count(),
    honey: hive.comb.honey_and_nectar_count(),
    was_warned: hive.swarm_warning() is not none,
    report: hive.today,
  }
}

pub fn Journal.record_day(edit self, hive: Hive) {
  require hive.day == @earlier.size * calendar.days_in_year + @current.entries.size

  if calendar.day_of_year(hive.day) == 0 {
    @earlier.push(Frozen.of(replace(edit @current, Year { entries: [] })))
  }

  @current.entries.push(entry_for(hive))
}

pub fn Journal.record_harvest(edit self, cells: Size) {
  @current.entries[@current.entries.size - 1].harvested += cells
}

// Stops counting these cells of a day's harvest. The day has to be in the current year.
pub fn Journal.cancel_harvest(edit self, day: Day, cells: Size) {
  require day / calendar.days_in_year == @earlier.size

  @current.entries[calendar.day_of_year(day)].harvested -= cells
}

pub fn Journal.record_feeding(edit self, cells: Size) {
  @current.entries[@current.entries.size - 1].poured += cells
}

pub fn Journal.year(self, years_back: Size) -> read Year {
  require years_back <= @earlier.size

  claim result.starts_on(365 * (@earlier.size - years_back))

  if years_back == 0 { @current } else { @earlier[@earlier.size - years_back].value }
}

pub fn Year.last_day(self) -> Day { @entries[@entries.size - 1].day }

// Tells the year so far in three lines.
pub fn Year.summary(self) -> Text {
  harvest = @entries.sum(entry => entry.harvested).with_noun("cell", "cells")
  emerged = @entries.sum(entry => entry.report.emerged).with_commas()
  chilled = @entries.sum(entry => entry.report.chilled)
  unfed = @entries.sum(entry => entry.report.unfed)
  starved = @entries.sum(entry => entry.report.starved)
  """
    You harvested {harvest} of honey, and {emerged} new workers emerged.
    {@swarm_story()}
    Losses: {chilled} brood chilled, {unfed} unfed, and {starved.with_noun("worker", "workers")} starved.
    """
}

fn Year.swarm_story(self) -> Text {
  swarms = @entries.filter(entry => entry.report.swarmed > 0)
  if swarms.is_empty() { return "The colony hasn't swarmed." }

  dates = swarms.map(entry => calendar.date(entry.day).text()).join(" and ")
  "The colony swarmed on {dates}, losing {swarms.sum(entry => entry.report.swarmed)} workers."
}
