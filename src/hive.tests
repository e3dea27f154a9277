import fnv
import random
import ./advice
import ./helpers { day_of, first_of_august, left_alone_until }

fn Hive.pass_days(edit self, days: Size) {
  for _ in 0..days { @pass_day() }
}

// Returns the colony that a game starts with, as if the game started on this date.
fn new_hive_on(date: Str) -> Hive { Hive { ..Hive.new(1), day: day_of(date) } }

pub const honey_and_nectar: List<Kind> = [:honey, :nectar]
const all_brood: List<Kind> = [:egg, :larva, :capped]

// Empties the cells of these kinds, on every frame unless `on` or `not_on` says otherwise. Each
// frame keeps its first `kept` of each kind. Unlike a scrape, this can take brood.
pub fn empty_cells(
  edit hive: Hive,
  kinds: [Kind],
  on: Size? = none,
  not_on: Size? = none,
  kept: Size = 0,
) {
  for frame in 0..hive.comb.frame_count() {
    if (on is not none and on != frame) or not_on == frame { continue }

    for kind in kinds {
      places = List.filled_by(56, at => Place(56 * frame + at))
      held = places.filter(place => hive.comb.cells[place].kind() == kind)
      _ = hive.comb.change(held.reversed(), max(held.size - kept, 0), kind, :empty)
    }
  }
}

fn Hive.first_place(self, kind: Kind) -> Place {
  @comb.cells.find_where(cell => cell.kind() == kind) else panic("there's no {kind}")
}

test "the colony grows through April" {
  hive = left_alone_until("29 April", seed: u32(each(1..=5)))
  expect hive.workers.count() > 160
}

test "the eggs of one day are the new workers of 21 days later" {
  var hive = Hive.new(1)
  hive.pass_day()
  laid = hive.today.laid
  hive.pass_days(20)
  expect hive.today.emerged == 4 and laid == 7
  hive.pass_day()
  expect hive.today.emerged == laid
}

test "with no pollen, the larvae die and the queen stops laying" {
  var hive = new_hive_on("5 February")
  larvae = hive.comb.count(:larva)
  empty_cells(edit hive, [:pollen])
  hive.pass_day()
  expect hive.today.unfed == larvae and hive.today.laid == 0 and hive.today.starved == 0
}

test "with no honey in winter, the colony starves" {
  var hive = new_hive_on("6 January")
  empty_cells(edit hive, [:honey])
  hive.pass_day()
  expect hive.today.starved == 27
  hive.pass_days(30)
  expect hive.workers.count() == 0
}

test "only a fifth of the workers who go without are lost" {
  (fed_percent, starved) = each((0, 27), (50, 14), (99, 1), (100, 0))
  var hive = new_hive_on("6 January")
  empty_cells(edit hive, [:honey])

  // With tomorrow's 4, there'll be 134 workers on 5 frames.
  meal = 134 * 4 + 5 * 2 * (12 - meadow.outdoors(1, hive.day + 1).celsius)
  hive.pantry.honey = meal * fed_percent / 100
  hive.pass_day()
  expect hive.today.starved == starved
}

test "exposed brood of any stage is chilled, four cells a day" {
  var hive = Hive.new(1)
  for _ in 0..3 { hive.add_frame(5) }
  far = List.filled_by(6, at => Place(7 * 56 + at))
  _ = hive.comb.change(far, 6, :bare, :empty)
  _ = hive.comb.change(far, 6, :empty, :brood(each(0, 4, 12)))
  for chilled in [4, 2, 0] {
    hive.pass_day()
    expect hive.today.chilled == chilled
  }
}

test "foundation is built while nectar comes in, and not in winter" {
  date = each("6 May", "6 January")
  var hive = new_hive_on(date)
  hive.add_frame(5)
  hive.pass_days(14)
  expect (hive.comb.count(:bare) < 56) == (date == "6 May")
}

test "the hive takes ten frames, and the nest stays on its own" {
  var hive = Hive.new(1)
  middle = copy hive.comb.frame(hive.nest.frame)
  for frame in [0, 6, 3, 5, 0] { hive.add_frame(frame) }
  expect hive.comb.frame(hive.nest.frame) == middle
  expect hive.add_frame(0) fails :no_room_to_add
}

test "a harvest takes the honey on one frame, but never brood or the last frame" {
  var hive = Hive.new(1)
  expect hive.harvest(2) fails :has_brood
  honey = hive.harvest(0).ripe_honey()
  expect honey > 0 and hive.harvested == honey and hive.comb.count(:honey) == 50 - honey
  expect hive.nest.frame == 1

  empty_cells(edit hive, all_brood)
  for frame in reverse 1..4 { _ = hive.harvest(frame) }
  expect hive.nest.frame == 0
  expect hive.harvest(0) fails :last_frame
}

test "brood that's moved far from the nest is chilled in April, but not in July" {
  date = each("1 April", "10 July")
  var hive = new_hive_on(date)
  for _ in 0..3 { hive.add_frame(3) }
  hive.pass_day()
  expect hive.today.chilled == if date == "1 April" { max_chilled } else { 0 }
}

test "in the cold, the bees starve unless their honey is moved within reach" {
  var hive = new_hive_on("6 January")
  empty_cells(edit hive, [:honey])
  _ = hive.comb.change([0, 1, 2], 3, :empty, :honey)
  hive.add_frame(1)
  is_moved = each(false, true)
  if is_moved { hive.swap_frames(0) }
  hive.pass_day()
  expect (hive.today.starved == 0) == is_moved
}

test "stores can be scraped out of a cell, and brood can't" {
  var hive = Hive.new(1)
  expect hive.scrape(0) == :honey and hive.harvested == 1
  expect hive.scrape(0) fails :holds_nothing
  expect hive.scrape(hive.first_place(:pollen)) == :pollen and hive.harvested == 1
  expect hive.scrape(hive.first_place(:larva)) fails :is_brood
}

test "scraping out nectar adds nothing to the harvest, and nor does a frame's nectar" {
  var hive = Hive.new(1)
  _ = hive.comb.change([0, 1], 2, :honey, :nectar(3))
  expect hive.scrape(0) == :nectar and hive.harvested == 0
  ripe = hive.comb.frame(0).count(cell => cell is :honey)
  expect hive.harvest(0).ripe_honey() == ripe and hive.harvested == ripe
}

fn hive_with_queen_cells(seed: u32) -> Hive {
  var hive = Hive.new(seed)
  while not hive.has_queen_cells() and hive.day < first_of_august { hive.pass_day() }
  expect hive.has_queen_cells()
  hive
}

// Returns whether a swarm left within this many days, and stops on that day if so.
fn Hive.swarms_within(edit self, days: Size) -> Bool {
  for _ in 0..days {
    @pass_day()
    if @today.swarmed > 0 { return true }
  }

  false
}

test "a swarm takes half of the workers, and leaves a gap in the brood" {
  var hive = hive_with_queen_cells(u32(each(1..=5)))
  expect hive.swarms_within(60)
  expect hive.workers.count() - hive.today.swarmed is 0 | 1
  expect hive.scrape(hive.first_place(:queen_cell)) fails :needs_queen

  var laid = List<Size>(), emerged = List<Size>()
  for day in 1..=40 {
    hive.pass_day()
    if day <= 18 { expect hive.has_queen_cells() == (day < 8) }
    laid.push(hive.today.laid)
    emerged.push(hive.today.emerged)
  }

  expect laid[..18].sum() == 0 and laid[18] > 0
  expect emerged[21..39].sum() == 0 and emerged[39] > 0
}

// Hangs bare foundation on each side of the nest's middle frame.
fn Hive.widen_nest(edit self) {
  @add_frame(@nest.frame)
  @add_frame(@nest.frame + 1)
}

// The days from the first queen cells until the warning ends, once the nest has been widened. The
// warning takes 6 days to wind down, and 2 more if the bees need a day to build the new frames.
const days_to_calm: List<(u32, Size)> = [(1, 6), (2, 6), (3, 8), (4, 6), (5, 8)]

test "new frames in the nest call off a swarm, a step a day" {
  (seed, days) = days_to_calm[each(0..5)]
  var hive = hive_with_queen_cells(seed)
  hive.widen_nest()
  for day in 1..=days {
    expect hive.has_queen_cells() and not hive.swarms_within(1)
    expect hive.urge == days - day
  }

  // It stays called off. With seed 5, the colony outgrows the new frames too on the 15th day.
  for day in days + 1..=18 {
    expect not hive.has_queen_cells() and not hive.swarms_within(1)
    expect (hive.urge > 0) == (seed == 5 and day >= 15)
  }

  expect not hive.has_queen_cells()
}

test "without new frames, the same colonies come to the brink of a swarm" {
  var hive = hive_with_queen_cells(u32(each(1..=5)))
  expect not hive.swarms_within(6) and hive.urge == 12
}

test "new frames come too late if there's no nectar to build them with" {
  var hive = hive_with_queen_cells(17)
  hive.widen_nest()
  expect not hive.swarms_within(6) and hive.swarms_within(1)
  expect hive.comb.count(:bare) == 2 * 56
}

test "cutting out every queen cell only delays a swarm, and missing one doesn't" {
  var hive = hive_with_queen_cells(1)
  urge = hive.urge
  while hive.has_queen_cells() {
    expect hive.urge == urge
    _ = hive.scrape(hive.first_place(:queen_cell))
  }

  expect not hive.swarms_within(10) and hive.swarms_within(30)
}

test "cutting delays no swarm once the bees have calmed to step 2, or have died" {
  var hive = hive_with_queen_cells(1)
  hive.widen_nest()
  for urge in reverse 1..=5 {
    hive.pass_day()
    expect hive.urge == urge and hive.can_delay_swarm() == (urge > 2)
    expect not Hive { ..hive, workers: Workers.of_all_ages(0) }.can_delay_swarm()
  }
}

test "it takes both crowding and a lack of laying room to start a swarm" {
  is_crowded = each(false, true)
  is_full = each(false, true)
  var hive = Hive {
    ..Hive.new(1),
    workers: Workers.of_all_ages(if is_crowded { 300 } else { 130 }),
  }

  if is_full {
    _ = hive.comb.change(hive.nest.outward(hive.comb), 280, :empty, :honey)
  }

  hive.pass_day()
  expect (hive.swarm_warning() is not none) == (is_crowded and is_full)
}

test "the colony is crowded with more than 2 workers to 3 built cells" {
  (frames, most) = each((1, 37), (3, 112), (5, 186))
  workers = most + each(0, 1)
  var hive = Hive {
    ..Hive.new(1),
    comb: Comb.new(frames),
    nest: Nest { frame: 0 },
    workers: Workers.of_all_ages(workers),
  }

  expect hive.standing_room() == most and hive.is_crowded() == (workers > most)

  hive.add_frame(0)
  expect hive.standing_room() == most and hive.is_crowded() == (workers > most)
}

// Returns a crowded colony that has honey in every empty cell but `room` warm ones.
fn packed_hive(day: Day, room: Size) -> Hive {
  var hive = Hive { ..Hive.new(1), day, workers: Workers.of_all_ages(300) }
  empty = hive.nest.outward(hive.comb).filter(place => hive.comb.cells[place] is :empty)
  _ = hive.comb.change(empty[room..], empty.size, :empty, :honey)
  hive
}

test "laying room is short with fewer warm, empty cells than a day's eggs for the month" {
  (date, eggs) = each(
    ("1 April", 7),
    ("30 April", 7),
    ("1 May", 9),
    ("31 May", 9),
    ("1 June", 8),
    ("30 June", 8),
    ("1 July", 6),
    ("31 July", 6),
  )

  room = eggs - each(0, 1)
  var hive = packed_hive(day_of(date), room)

  _ = hive.scrape(0)  // This cell is too cool to count.
  expect hive.laying_room() == room
  expect hive.is_short_of_laying_room() == (room < eggs)
  expect hive.has_cause_to_swarm() == (room < eggs)
}

test "a swarm comes closer from 1 April to 31 July, and not a day sooner or later" {
  (day, date, is_in_season) = each(
    (121, "31 July", true),
    (122, "1 August", false),
    (364, "31 March", false),
    (365, "1 April", true),
    (486, "31 July", true),
    (487, "1 August", false),
  )

  // No brood emerges and no cell of honey is opened, so the comb stays full all day.
  var hive = Hive { ..packed_hive(day - 1, 0), urge: 3, pantry: Pantry { honey: 5000 } }
  _ = hive.comb.change(hive.nest.outward(hive.comb), 280, :capped, :pollen)
  hive.pass_day()
  expect calendar.date(hive.day).text() == date
  expect hive.is_crowded() and hive.is_short_of_laying_room()
  expect hive.urge == if is_in_season { 4 } else { 2 }
}

// Does one thing at random, and does the same to `diaries`, which has an item for each cell.
fn Hive.act_with_diaries(edit self, edit rng: random.Rng, edit diaries: List<List<Kind>>) {
  frame = rng.below(@comb.frame_count())
  start = frame * 56
  match rng.below(4) {
    0 => {
      @add_frame(frame)
      for _ in 0..56 { diaries.insert(start, []) }
    }
    1 => {
      _ = @harvest(frame)
      expect diaries[start..start + 56].all(diary => diary.is_empty())
      diaries.remove_range(start, start + 56)
    }
    2 if frame > 0 => {
      @swap_frames(frame - 1)
      for place in start..start + 56 { diaries.swap(place, place - 56) }
    }
    else => _ = @scrape(start + rng.below(56))
  }
}

// This watches each cell as a beekeeper would, and never reads the age that the code keeps.
test "in two years of meddling, every worker has had each stage in full" {
  seed = each(1..=20)
  var hive = Hive.new(u32(seed)), rng = random.new(seed)
  empty_cells(edit hive, all_brood)

  whole = List.filled(3, Kind.egg) + List.filled(6, Kind.larva) + List.filled(12, Kind.capped)
  var diaries = List.filled(hive.comb.cells.size, List<Kind>()), total = 0
  for _ in 0..730 {
    if rng.below(seed) == 0 {
      hive.act_with_diaries(edit rng, edit diaries) catch Refusal(_) {}
    }

    hive.pass_day()

    var emerged = 0, died = 0
    for place, cell in hive.comb.cells {
      if diaries[place] == whole {
        emerged += 1
        diaries[place].clear()
      } else if not diaries[place].is_empty() and cell.kind() != whole[diaries[place].size] {
        died += 1
        diaries[place].clear()
      }

      if cell.kind() is :egg | :larva | :capped {
        expect cell.kind() == whole[diaries[place].size]
        diaries[place].push(cell.kind())
      }
    }

    expect hive.today.emerged == emerged and hive.today.chilled + hive.today.unfed == died
    total += emerged
  }

  expect total > 0
}

test "larvae go unfed for lack of nurses, and only those that are too many" {
  var hive = Hive { ..new_hive_on("10 July"), workers: Workers.of_all_ages(40) }
  hive.pass_day()

  // There are 24 larvae, 13 nurses with today's 4, and 30 older bees who do the work of 7 more.
  expect hive.workers.doing(:nurse) == 13 and hive.workers.count() == 43
  expect hive.today.unfed == 4 and hive.comb.count(:larva) == 20
}

// Returns this many nurses, and this many workers who are too old to be.
fn workforce(nurses: Size, older: Size) -> Workers {
  var staff = Workers.of_all_ages(0)
  staff.pass_night(0, older)
  staff.pass_night(100, nurses)
  staff
}

test "the queen needs 7 nurses or their stand-ins, and the advice puts that before pollen" {
  (nurses, older, are_enough) =
    each((7, 0, true), (6, 3, false), (6, 4, true), (0, 27, false), (0, 28, true))

  var hive = Hive { ..Hive.new(1), workers: workforce(nurses, older) }
  expect hive.eggs_wanted() == Int(are_enough)

  empty_cells(edit hive, [:pollen])
  expect advice.most_urgent(hive) == if are_enough { :no_pollen } else { :too_few_workers }
  expect advice.most_urgent(Hive { ..hive, day: day_of("7 December") }) == :seasonal(:december)
}

// Adds this evening's cells, workers, loose honey and pollen, and harvest to a running hash.
fn Hive.fingerprint(self, earlier: u32) -> u32 {
  counts = [@workers.count(), @pantry.honey, @pantry.pollen, @urge, @harvested]
  fnv.hash_32("{@comb.cells} {counts}", earlier)
}

// These hashes were taken from the program as it was before there was a feeder.
test "a hive that's never fed is cell for cell as it always was" {
  var left_alone: u32 = 0, meddled_with: u32 = 0
  for seed in 1..=12 {
    var hive = Hive.new(u32(seed))
    for _ in 0..730 {
      hive.pass_day()
      left_alone = hive.fingerprint(left_alone)
    }

    helpers.meddle(seed, state => { meddled_with = state.hive.fingerprint(meddled_with) })
  }

  expect left_alone == 1_037_807_710
  expect meddled_with == 3_780_754_517
}

// If this hash changes, so has the game that a seed and its keys give.
test "a hive that's fed and has frames put back is cell for cell as it always was" {
  var hash: u32 = 0
  for seed in 1..=6 {
    helpers.meddle_with(seed, helpers.meddling_feeding_and_putting_back, state => {
      hash = state.hive.fingerprint(hash)
    })
  }

  expect hash == 2_817_476_877
}

test "a pour tops up a feeder that has less room than five cells" {
  (level, poured) = each((15, 5), (16, 4), (19, 1))
  var hive = Hive { ..Hive.new(1), pantry: Pantry { feeder: level } }
  expect hive.feed() == poured and hive.pantry.feeder == 20
  expect hive.feed() fails :feeder_full
}

test "a dead colony can't be fed, whatever is in the feeder" {
  var hive = Hive { ..Hive.new(1), pantry: Pantry { feeder: each(0, 20) } }
  hive.workers.lose_oldest(130)
  expect hive.feed() fails :colony_dead
}

test "syrup is stored on every day of 11°C or more, even in rain, and on no other" {
  var hive = Hive.new(u32(each(1..=3))), rainy_days = 0
  for _ in 0..365 {
    var fed = copy hive
    empty_cells(edit fed, [:honey])
    fed.pantry.honey = 10_000
    _ = fed.feed()
    fed.pass_day()
    hive.pass_day()

    is_mild = hive.outdoors().celsius >= 11
    expect fed.comb.count(:syrup) == if is_mild { 3 } else { 0 }
    if is_mild and hive.outdoors().sky is :rainy { rainy_days += 1 }
  }

  expect rainy_days > 0
}

test "syrup gets the room that nectar leaves, and the queen gets what syrup leaves" {
  (room, syrup, eggs) = each((1, 0, 0), (3, 2, 0), (4, 3, 0), (6, 3, 2))

  // Tomorrow is wet, and the loose honey is enough for its meal and one cell.
  var hive = Hive { ..new_hive_on("10 April"), pantry: Pantry { honey: 1900, feeder: 5 } }
  empty_cells(edit hive, all_brood)
  outward = hive.nest.outward(hive.comb)
  _ = hive.comb.change(outward, 280, :empty, :honey)
  _ = hive.comb.change(outward[70..], room, :honey, :empty)
  expect hive.laying_room() == room

  hive.pass_day()
  expect hive.comb.count(:nectar) == 1 and hive.today.turned_away == 0
  expect hive.comb.count(:syrup) == syrup and hive.pantry.feeder == 5 - syrup
  expect hive.today.laid == eggs
}

test "no syrup is stored once the last worker has died" {
  var hive = Hive { ..Hive.new(1), pantry: Pantry { feeder: 5 } }
  empty_cells(edit hive, [:capped])
  hive.workers.lose_oldest(130)
  hive.pass_day()
  expect hive.outdoors().celsius >= 11 and hive.pantry.feeder == 5
}

test "the workers, the larvae and a swarm eat as much syrup as they would honey" {
  var on_honey = hive_with_queen_cells(1)
  while on_honey.urge < 12 { on_honey.pass_day() }
  var on_syrup = copy on_honey
  for place, cell in on_honey.comb.cells {
    if cell.is_honey_or_nectar() {
      _ = on_syrup.comb.change([place], 1, cell.kind(), :empty)
      _ = on_syrup.comb.change([place], 1, :empty, :syrup)
    }
  }

  on_honey.pass_day()
  on_syrup.pass_day()
  expect on_syrup.today.swarmed == on_honey.today.swarmed and on_syrup.today.swarmed > 0
  expect on_syrup.today.syrup_eaten > 0
  expect on_syrup.today.honey_eaten + on_syrup.today.syrup_eaten == on_honey.today.honey_eaten
}

test "in the cold, the feeder is in reach, and syrup on a far frame isn't" {
  var hive = new_hive_on("6 January")
  empty_cells(edit hive, [:honey])
  _ = hive.comb.change([0, 1, 2], 3, :empty, :syrup)
  hive.add_frame(1)
  is_fed = each(false, true)
  if is_fed { _ = hive.feed() }
  hive.pass_day()
  expect hive.comb.count(:syrup) == 3
  expect (hive.today.starved == 0) == is_fed and (hive.today.unfed == 0) == is_fed
}

test "syrup builds no foundation" {
  var hive = Hive { ..new_hive_on("10 April"), pantry: Pantry { syrup: 999, feeder: 20 } }
  _ = hive.comb.change(hive.nest.outward(hive.comb), 20, :empty, :syrup)
  hive.add_frame(2)
  hive.pass_day()
  expect hive.today.gathered == 0 and hive.comb.count(:bare) == 56
}

test "the queen lays with syrup alone, in the comb or in the feeder" {
  (in_comb, feeder, eggs) = each((0, 0, 0), (1, 0, 2), (0, 1, 2))
  var hive = Hive { ..new_hive_on("5 February"), pantry: Pantry { honey: 2400, feeder } }
  empty_cells(edit hive, [:honey])
  _ = hive.comb.change([0], in_comb, :empty, :syrup)
  hive.pass_day()
  expect hive.comb.honey_and_nectar_count() == 0
    and hive.today.starved == 0
    and hive.today.laid == eggs
}

// By 1 December, no frame has brood. The nest's middle is on the third of five.
fn hive_in_december() -> Hive {
  hive = left_alone_until("1 December", seed: 1)
  expect hive.nest.frame == 2
  hive
}

test "a harvest hands over the frame, and says where and when it hung" {
  frame = each(0..5)
  var hive = hive_in_december()
  cells = copy hive.comb.frame(frame)
  expect hive.harvest(frame)
    == TakenFrame { cells, position: frame, day: day_of("1 December"), was_nest_middle: frame == 2 }
}

test "a frame that goes straight back leaves the hive as it was, wherever the nest is" {
  var hive = hive_in_december()
  hive.nest.frame = each(0..5)
  before = copy hive
  for frame in 0..5 {
    taken = hive.harvest(frame)
    hive.put_back(taken)
    expect hive == before
  }
}

test "the nest returns to its middle frame that day, even if other frames were added or moved" {
  var hive = hive_in_december()
  taken = hive.harvest(2)
  hive.add_frame(0)
  hive.swap_frames(2)
  expect hive.nest.frame == 3
  hive.put_back(taken)
  expect hive.nest.frame == 2 and hive.comb.frame(2) == taken.cells
}

test "once a day has passed, the nest stays on its frame, whichever one goes back" {
  var hive = hive_in_december()
  taken = hive.harvest(each(0..5))
  hive.pass_day()
  middle = copy hive.comb.frame(hive.nest.frame)
  hive.put_back(taken)
  expect hive.comb.frame(hive.nest.frame) == middle and hive.nest.frame != taken.position
}

test "a frame can go back as the tenth, but not as the eleventh" {
  var hive = Hive.new(1)
  taken = hive.harvest(0)
  for _ in 0..5 { hive.add_frame(0) }

  var full = copy hive
  full.add_frame(0)
  expect full.put_back(taken) fails :no_room_to_put_back

  hive.put_back(taken)
  expect hive.comb.frame_count() == 10 and hive.harvested == 0
}
