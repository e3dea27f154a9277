// The date, the weather, and the year's flowers laid out along its months.
import extra/tui { Frame, Style }
import ./calendar { Day, Month }
import ./hive { Hive }
import ./meadow { Flower }
import ./palette { heading, ink, muted, patch, plain }

pub const days_per_column = 5
pub const first_column = 4

pub fn column_of(day: Day) -> Int { first_column + calendar.day_of_year(day) / days_per_column }

table petal_color(flower: Flower) -> u8 {
  :cherry  => 211
  :apple   => 224
  :clover  => 255
  :lime    => 155
  :heather => 177
  :ivy     => 71
  :willow  => 187
}

pub fn draw_date(edit screen: Frame, day: Day) {
  screen.put(1, 0, "{calendar.date(day).text()}, year {calendar.year(day)}", heading)
}

pub fn draw_weather(edit screen: Frame, hive: Hive) {
  outdoors = hive.outdoors()
  screen.put(23, 0, "{outdoors.celsius}°C {outdoors.sky.name}", plain)

  flowers = meadow.open_flowers(hive.day).map(flower => flower.name).join(" and ")
  activity = if outdoors.is_cold() {
    "too cold to fly"
  } else if not outdoors.can_fly() {
    "too wet to fly"
  } else if flowers.is_empty() {
    "nothing in flower"
  } else {
    "foraging on {flowers}"
  }

  screen.put(36, 0, activity, if outdoors.nectar > 0 { plain } else { muted })
}

// This takes two rows.
pub fn draw_year(edit screen: Frame, top: Int, today: Day) {
  var start = 0
  for month in Month.all {
    shade = Style { ..muted, background: :numbered(if Int(month) % 2 == 0 { 235 } else { 237 }) }
    width = (start + month.days) / days_per_column - start / days_per_column
    name = " {month.title[..3]}".pad_end(width)
    for offset, letter in name.char_list() {
      column = column_of(start) + offset
      has_come = column <= column_of(today)
      screen.put(
        column,
        top,
        "{letter}",
        if has_come { Style { ..ink(179), reverse: true } } else { shade },
      )
    }

    start += month.days
  }

  // Where two blooms meet or overlap, the later one's name starts a space after the earlier one.
  var end = 0
  for flower in Flower.all {
    style = if flower.is_open(today) {
      patch(petal_color(flower))
    } else {
      ink(petal_color(flower))
    }

    column = max(column_of(flower.opens), end + 1)
    end = max(column_of(flower.opens) + flower.days / days_per_column, column + flower.name.size)
    screen.put(column, top + 1, flower.name.pad_end(end - column, '*'), style)
  }
}
