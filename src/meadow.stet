// The weather and the flowers outside the hive. They depend only on the seed and the day, so two
// games with one seed differ only by what the player does.
import random
import ./calendar { Day }

const min_flying_celsius = 11
const days_in_spell = 3

// `opens` is a day of the year. `nectar` and `pollen` are the loads that one forager brings home in
// a day at the height of an ordinary bloom.
pub table Flower | opens: Size | days: Size | nectar: Size | pollen: Size {
  cherry         | 0           | 30         | 80           | 150
  apple          | 26          | 30         | 110          | 130
  clover         | 64          | 38         | 105          | 90
  lime           | 96          | 26         | 130          | 60
  heather        | 132         | 40         | 70           | 80
  ivy            | 172         | 34         | 45           | 100
  willow         | 335         | 30         | 30           | 150
}

pub fn Flower.is_open(self, day: Day) -> Bool {
  @opens <= calendar.day_of_year(day) < @opens + @days
}

pub type Sky = sunny | cloudy | rainy

// `nectar` and `pollen` are the loads that one forager can bring home today.
pub data Outdoors { celsius: Int, sky: Sky, nectar: Size = 0, pollen: Size = 0 }

pub fn Outdoors.is_cold(self) -> Bool { @celsius < min_flying_celsius }

pub fn Outdoors.can_fly(self) -> Bool { not @is_cold() and @sky is not :rainy }

pub fn open_flowers(day: Day) -> List<Flower> { Flower.all.filter(flower => flower.is_open(day)) }

pub fn outdoors(seed: u32, day: Day) -> Outdoors {
  var today = weather(seed, day)
  if not today.can_fly() { return today }

  for flower in open_flowers(day) {
    percent = bloom_percent(flower, day) * vigor_percent(seed, flower, day) / 100
    today.nectar += flower.nectar * percent / (if today.sky is :sunny { 100 } else { 140 })
    today.pollen += flower.pollen * percent / 100
  }

  today
}

// Weather comes in spells, since it's several wet days in a row that use up a colony's food. It
// draws on the seed's even streams, and the flowers on its odd ones.
fn weather(seed: u32, day: Day) -> Outdoors {
  var rng = random.stream(seed, day / days_in_spell * 2)
  sky: Sky = match rng.below(10) {
    0..=5 => :sunny
    6..=7 => :cloudy
    else => :rainy
  }

  Outdoors { celsius: calendar.usual_celsius(day) + rng.between(-3, 4), sky }
}

// A bloom starts and ends at half of its strength.
fn bloom_percent(flower: Flower, day: Day) -> Int {
  days_open = calendar.day_of_year(day) - flower.opens
  min(50 + 10 * min(days_open, flower.days - 1 - days_open), 100)
}

// Each flower has good years and poor ones.
fn vigor_percent(seed: u32, flower: Flower, day: Day) -> Int {
  var rng = random.stream(seed, (calendar.year(day) * Flower.all.size + Int(flower)) * 2 + 1)
  rng.between(80, 120)
}
