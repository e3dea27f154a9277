// The beekeeper's year, which runs from 1 April to 31 March and has no leap days.

pub const days_in_year = 365

// The number of days since the first 1 April.
pub type Day = Size

// `celsius` is the usual afternoon temperature on the first of the month. `eggs` is the most that
// the queen lays in a day. `wear` is how fast workers age, in tenths of the summer's pace, which is
// how bees that emerge in autumn live until spring. `food_need` is the cells of food that a careful
// beekeeper leaves in the hive on the first of the month.
pub table Month | title: Str | days: Size | celsius: Int | eggs: Size | wear: Size
    | food_need: Size {
  april     | "April"     | 30 | 12 | 7 | 7  | 35
  may       | "May"       | 31 | 16 | 9 | 10 | 45
  june      | "June"      | 30 | 20 | 8 | 10 | 50
  july      | "July"      | 31 | 23 | 6 | 10 | 60
  august    | "August"    | 31 | 24 | 4 | 10 | 110
  september | "September" | 30 | 21 | 3 | 10 | 150
  october   | "October"   | 31 | 16 | 2 | 7  | 175
  november  | "November"  | 30 | 10 | 0 | 2  | 170
  december  | "December"  | 31 | 5  | 0 | 1  | 145
  january   | "January"   | 31 | 2  | 0 | 1  | 120
  february  | "February"  | 28 | 2  | 2 | 2  | 100
  march     | "March"     | 31 | 6  | 4 | 3  | 65
}

pub fn Month.next(self) -> Month { Month.all[(Int(self) + 1) % Month.all.size] }

pub data Date { month: Month, day_of_month: Int }

pub fn Date.text(self) -> Text { "{@day_of_month} {@month.title}" }

pub fn day_of_year(day: Day) -> Size { day % days_in_year }

pub fn is_last_of_year(day: Day) -> Bool { day_of_year(day) == days_in_year - 1 }

pub fn year(day: Day) -> Int { day / days_in_year + 1 }

spec fn days_before(month: Month) -> Int {
  [0, 30, 61, 91, 122, 153, 183, 214, 244, 275, 306, 334][Int(month)]
}

pub fn date(day: Day) -> Date {
  claim never panics
  claim terminates
  claim days_before(result.month) + result.day_of_month - 1 == day % 365
  claim 1 <= result.day_of_month <= result.month.days

  var month = Month.april, days_left = day_of_year(day)
  while days_left >= month.days {
    days_left -= month.days
    month = month.next()
  }

  Date { month, day_of_month: days_left + 1 }
}

pub fn month_of(day: Day) -> Month { date(day).month }

pub fn usual_celsius(day: Day) -> Int { between_months(day, month => month.celsius) }

pub fn food_need(day: Day) -> Int { between_months(day, month => month.food_need) }

// Slides from the value for the first of this month to the one for the first of the next.
fn between_months(day: Day, value: fn(Month) -> Int) -> Int {
  Date { month, day_of_month } = date(day)
  value(month) + (value(month.next()) - value(month)) * (day_of_month - 1) / month.days
}
