import ./helpers { Player, play_at_random }
import ./notice_view

fn syrup_loads(hive: Hive) -> Int {
  1000 * (hive.pantry.feeder + hive.comb.count(:syrup)) + hive.pantry.syrup
}

// This keeps its own books, from the notices and from the frames as the player sees them.
test "whatever I do, all syrup is accounted for, and nobody starves beside the feeder" {
  // Half of the players stop feeding in November, so that their feeders run dry.
  seed = each(1..=12)
  player = Player {
    actions: helpers.meddling_and_feeding,
    most_a_day: 2 * seed,
    feeds_in_winter: seed % 2 == 1,
  }

  var poured = [0; 3], taken = 0, eaten = 0, harvested = 0
  end = play_at_random(seed, player, (turn, before, after) => {
    hive = after.hive
    notice = after.notice.map(told => notice_view.text(told)) else ""
    if turn is :pass_day {
      eaten += hive.today.syrup_eaten
      expect 1000 * (poured.sum() - taken) == syrup_loads(hive) + eaten
      expect hive.harvested == harvested
      if hive.today.starved > 0 {
        expect hive.pantry.feeder == 0 and advice.dangers(before.hive).hunger
      }
    } else if notice.strip_prefix("You poured ") is some(rest) {
      poured[hive.day / 365] += (rest.cut(' ').0.to_int() else panic("no number"))
    } else if notice == "You scraped out the syrup." {
      taken += 1
    } else if notice == "You took a spoonful of honey." {
      harvested += 1
    } else if notice.starts_with("You took") {
      frame = before.hive.comb.frame(before.cursor.frame)
      taken += frame.count(held => held is :syrup)
      harvested += frame.count(held => held is :honey)
    }
  })

  expect eaten > 0
  for at in 0..=end.hive.day / 365 {
    year = end.journal.year(end.hive.day / 365 - at)
    expect year.entries.sum(entry => entry.poured) == poured[at]
  }
}

// A frame as the player saw it just before harvesting it.
data Remembered { cells: List<Cell>, frame: Size, day: Size, had_nest: Bool }

fn ripe(cells: [Cell]) -> Size { cells.count(held => held is :honey) }

fn frames_of(hive: Hive) -> List<List<Cell>> { hive.comb.cells.chunks(56).map(cells => copy cells) }

fn expect_put_back(before: Hive, after: Hive, kept: Remembered) {
  var frames = frames_of(before), is_middle = List.filled(frames.size, false)
  returns = kept.had_nest and kept.day == before.day
  is_middle[before.nest.frame] = not returns
  frames.insert(kept.frame, kept.cells)
  is_middle.insert(kept.frame, returns)
  expect frames_of(after) == frames and is_middle[after.nest.frame]
  expect after.day == before.day and after.pantry == before.pantry
}

// This remembers the frame for itself, and keeps its own count of each day's harvest.
test "whatever I do, a frame goes back at most once, as it left, and the journal agrees" {
  set_time_limit(120s)
  var same_day = 0, later = 0, too_late = 0, no_room = 0
  for seed in 1..=16 {
    player = Player { actions: helpers.meddling_feeding_and_putting_back, most_a_day: 1 + seed / 2 }
    var remembered: Remembered? = none, harvests = List.filled(731, 0)
    end = play_at_random(seed, player, (turn, before, after) => {
      (hive, day, frame) = (before.hive, before.hive.day, before.cursor.frame)
      match turn {
        :pass_day => {
          expect after.hive.harvested == harvests.sum()
          expect after.hive.today.starved == 0 or advice.dangers(hive).hunger
        }
        :act(:scrape) if hive.comb.cells[before.cursor.place()] is :honey => harvests[day] += 1
        :act(:harvest) if after.hive != hive => {
          cells = hive.comb.frame(frame)
          remembered = Remembered { cells, frame, day, had_nest: frame == hive.nest.frame }
          harvests[day] += ripe(cells)
        }
        :act(:put_back) => {
          is_full = hive.comb.frame_count() == 10
          if remembered is some(kept) and kept.day / 365 == day / 365 and not is_full {
            expect_put_back(hive, after.hive, kept)
            expect after.cursor == Spot { ..before.cursor, frame: kept.frame }
            harvests[kept.day] -= ripe(kept.cells)
            if kept.day == day { same_day += 1 } else { later += 1 }
            remembered = none
          } else {
            expect after.hive == hive and after.journal == before.journal
            if remembered is not none {
              if is_full { no_room += 1 } else { too_late += 1 }
            }
          }
        }
        :act(_) => {}
      }
    })

    for years_back in 0..=end.journal.earlier.size {
      for entry in end.journal.year(years_back).entries {
        expect entry.harvested == harvests[entry.day]
      }
    }
  }

  expect same_day > 0 and later > 0 and too_late > 0 and no_room > 0
}
