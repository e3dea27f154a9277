// The beekeeper's year, which runs from 1 April to 31 March and has no leap days.

pub const days_in_year = 365

// The number of days since the first 1 April.
pub type Day = Size

// `celsius` is the usual afternoon temperature on the first of the month. `eggs` is the most that
// the queen lays in a day. `wear` is how fast workers age, in tenths of the summer's pace, which is
// how bees that emerge in autumn live until spring.
pub table Month | title: Str  | days: Size | celsius: Int | eggs: Size | wear: Size {
  april         | "April"     | 30         | 12           | 7          | 7
  may           | "May"       | 31         | 16           | 9          | 10
  june          | "June"      | 30         | 20           | 8          | 10
  july          | "July"      | 31         | 23           | 6          | 10
  august        | "August"    | 31         | 24           | 4          | 10
  september     | "September" | 30         | 21           | 3          | 10
  october       | "October"   | 31         | 16           | 2          | 4
  november      | "November"  | 30         | 10           | 0          | 1
  december      | "December"  | 31         | 5            | 0          | 1
  january       | "January"   | 31         | 2            | 0          | 1
  february      | "February"  | 28         | 2            | 2          | 2
  march         | "March"     | 31         | 6            | 4          | 3
}

pub fn Month.next(self) -> Month { Month.all[(Int(self) + 1) % Month.all.size] }

pub data Date { month: Month, day_of_month: Int }

pub fn Date.text(self) -> Text { "{@day_of_month} {@month.title}" }

pub fn day_of_year(day: Day) -> Size { day % days_in_year }

pub fn year(day: Day) -> Int { day / days_in_year + 1 }

pub fn date(day: Day) -> Date {
  var month = Month.april, days_left = day_of_year(day)
  while days_left >= month.days {
    days_left -= month.days
    month = month.next()
  }

  Date { month, day_of_month: days_left + 1 }
}

pub fn month_of(day: Day) -> Month { date(day).month }

pub fn usual_celsius(day: Day) -> Int {
  Date { month, day_of_month } = date(day)
  month.celsius + (month.next().celsius - month.celsius) * (day_of_month - 1) / month.days
}
