// What's coming, worked out from what a beekeeper can see in the hive today.
import ./calendar
import ./cell { Cell, brood_days }
import ./comb { Comb }
import ./hive { Hive, brood_lost, is_day_older }

// The forecast goes as far ahead as the eggs that were laid today.
pub type DaysAhead = Int where 1 <= it <= brood_days

// The brood that will emerge in this many days, as it is now.
pub fn brood_due(days: DaysAhead) -> Cell { :brood(brood_days - days) }

pub fn emerging(comb: Comb, days: DaysAhead) -> Size {
  claim result == comb.cells.count(cell => cell is :brood(age) and age + days == 21)

  comb.cells.count(cell => cell == brood_due(days))
}

// No day's forecast ever grows as that day comes closer.
pub proof fn forecast_never_grows(yesterday: Comb, today: Comb, days: DaysAhead) {
  require is_day_older(yesterday, today), days < brood_days
  claim emerging(today, days) <= emerging(yesterday, days + 1)
}

// Nor does it shrink, except by brood that's lost.
pub proof fn forecast_shrinks_only_by_deaths(yesterday: Comb, today: Comb, days: DaysAhead) {
  require is_day_older(yesterday, today), days < brood_days
  claim emerging(today, days) >= emerging(yesterday, days + 1) - brood_lost(yesterday, today)
}

// How the workforce will change in the next three weeks, unless bees swarm, chill or go hungry.
pub data Turnover { emerging: Size, worn_out: Size }

pub fn turnover(hive: Hive) -> Turnover {
  claim result.emerging == hive.comb.cells.count(cell => cell is :brood(_))

  var wear = 0
  for days in 1..=brood_days { wear += calendar.month_of(hive.day + days).wear }
  Turnover { emerging: hive.comb.brood_count(), worn_out: hive.workers.worn_out_by(wear) }
}
