import ./helpers

test "a year is put away as it stood when 31 March ended" {
  var colony = Hive.new(1), journal = Journal.new(colony), pages = List<Year>()
  for day in 1..=3 * 365 {
    journal.record_harvest(day)
    if day % 365 == 0 { pages.push(journal.current) }
    colony.pass_day()
    journal.record_day(colony)
  }

  expect journal.earlier.size == 3 and journal.year(0).entries.map(entry => entry.day) == [1095]
  for years_back in 1..=3 { expect journal.year(years_back) == pages[3 - years_back] }
}

test "under random play, each day and each harvest is in its own year, and no other" {
  var harvests = [0; 3], harvested = 0
  helpers.meddle(each(1..=8), state => {
    // The player meddled yesterday evening.
    today = state.hive.day
    harvests[(today - 1) / 365] += state.hive.harvested - harvested
    harvested = state.hive.harvested

    expect state.journal.earlier.size == today / 365
    for at in 0..=today / 365 {
      entries = state.journal.year(today / 365 - at).entries
      expect entries.size == min(today + 1 - 365 * at, 365)
      expect entries[0].day == 365 * at and entries.last()?.day == min(today, 365 * at + 364)
      expect entries.sum(entry => entry.harvested) == harvests[at]
    }
  })
}
