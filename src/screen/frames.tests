// The cursor and the close-up, and adding, moving and harvesting frames.
import ./playing { Game, left_arrow, right_arrow, up_arrow }

test "the cursor says what a cell holds, crosses frames and stops at the walls" {
  var game = Game.new(1)
  expect game.screen().contains("[(●)]")
  expect game.screen().contains("Capped brood, due to emerge as a worker in 1 day.")
  expect game.press(right_arrow.repeat(4)).contains("Frame 4")
  corner = game.press(left_arrow.repeat(40) + up_arrow.repeat(10))
  expect corner.contains("[(=)]") and corner.contains("Ripe honey")
  expect game.state.cursor.place() == 0
}

test "the close-up marks the empty cells that are warm" {
  var game = Game.new(1)
  rows = game.press("2").lines()[10..18].map(line => line.char_list())
  for place in 56..112 {
    (row, column) = ((place - 56) / 7, place % 7)
    is_free = game.state.hive.comb.cells[place] is :empty and game.state.hive.nest.is_warm(place)
    expect (rows[row][2 + 4 * column + 2 * (row % 2)] == '~') == is_free
  }

  expect rows.any(row => row[..31].has('~')) and rows.any(row => row[..31].has('o'))
}

test "a digit or Tab picks a frame that's in the hive" {
  var game = Game.new(1)
  expect game.press("5").contains("Frame 5")
  expect game.press("60").contains("Frame 5")
  expect game.press("\t").contains("Frame 1 ")
}

test "frames are added, moved and harvested while the bees carry on" {
  var game = Game.new(1)
  expect game.press("a").contains("Frame 4  0 brood, 0 honey")
  expect game.press("]]").contains("Frame 6  0 brood, 0 honey")
  expect game.press("]").contains("already at the end")
  expect game.press("[6").contains("Frame 6  0 brood, 22 honey")
  expect game.press("h").contains("22 cells of honey, leaving 28. Lost: 4 pollen.")
  expect game.state.cursor.frame == 4
  expect game.wait(1s).contains(" 2 April")
}

test "the hive takes ten frames, 0 picks the tenth, and bare foundation can't be scraped" {
  var game = Game.new(1)
  expect game.press(" 5aaaaa").lines()[19]
    == " You hung a frame of bare foundation. Move it with [ and ]."
  expect game.press("1").contains("Frame 1 ") and game.press("0").contains("Frame 10 ")
  expect game.press("a").lines()[19]
    == " The hive is full. Harvest a frame to make space for another."
  expect game.press("x").lines()[19] == " There's nothing in that cell to scrape out."
}

test "the last frame can't be harvested" {
  var game = Game.robbed_in_december()
  expect game.press("h").lines()[19] == " The bees need at least one frame."
}

test "no keys move the cursor or the nest off the comb" (seed: u32, choices: List<u8>) {
  set_time_limit(120s)
  var game = Game.new(seed)
  for choice in choices {
    events = game.session.active_events().filter(event => event is not :key(:char('q'), _))
    game.session.send_event(events[choice % events.size])
    _ = game.frame()
    expect game.state.cursor.place() < game.state.hive.comb.cells.size
    expect game.state.hive.nest.frame < game.state.hive.comb.frame_count()
  }
}
