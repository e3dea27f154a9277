// The words that tell the player what came of a key. Each notice fits on one line.
import ./app { Notice }
import ./cell { Cell, Kind }
import ./hive { Refusal }

pub fn text(notice: Notice) -> Text {
  match notice {
    :added_frame => "You hung a frame of bare foundation. Move it with [ and ]."
    :harvested(cells, honey_left) => harvest_text(cells, honey_left)
    :put_back(ripe_honey) => "You put a frame back, with {in_cells(ripe_honey)} of ripe honey."
    :scraped(:honey) => "You took a spoonful of honey."
    :scraped(:queen_cell) => "You cut out a queen cell, but there's another."
    :scraped(kind) => "You scraped out the {kind.name}."
    :cut_last_queen_cell(buys_time, needs_room) => last_cut_text(buys_time, needs_room)
    :poured(cells) => "You poured {in_cells(cells)} of syrup into the feeder."
    :at_end_of_row => "That frame is already at the end of the row."
    :no_frame_kept => "There's no frame to put back. Only the one that you last harvested is kept."
    :year_has_ended => "That frame's harvest belongs to a year that has ended, so it can't go back."
    :refused(refusal) => refusal_text(refusal)
  }
}

fn in_cells(count: Size) -> Text { count.with_noun("cell", "cells") }

// It's terser when more than ripe honey went with the frame, so that it still fits on a line.
fn harvest_text(frame: [Cell], honey_left: Size) -> Text {
  honey = in_cells(frame.count(cell => cell is :honey))
  lost = [Kind.nectar, Kind.pollen, Kind.syrup].filter_map(kind => {
    cells = frame.count(cell => cell.kind() == kind)
    if cells > 0 { "{cells} {kind.name}" } else { none }
  })

  if lost.is_empty() {
    "You took a frame with {honey} of honey. The bees have {honey_left} left."
  } else {
    "You took {honey} of honey, leaving {honey_left}. Lost: {lost.join(", ")}."
  }
}

table last_cut_text(buys_time: Bool, needs_room: Bool) -> Str {
  true  | true  => "That was the last queen cell. It buys a few days, but they still need room."
  true  | false => "That was the last queen cell. It buys a few days."
  false | true  => "That was the last queen cell, but they still need room."
  false | false => "That was the last queen cell."
}

table refusal_text(refusal: Refusal) -> Str {
  :no_room_to_add      => "The hive is full. Harvest a frame to make space for another."
  :last_frame          => "The bees need at least one frame."
  :has_brood           => "That frame has brood on it. Wait until it has all emerged."
  :no_room_to_put_back => "The hive is full, so there's no room to put that frame back."
  :is_brood            => "That's a future worker. Leave it be."
  :holds_nothing       => "There's nothing in that cell to scrape out."
  :needs_queen         => "The old queen has gone, so the colony needs its queen cells."
  :colony_dead         => "The colony has died, so there are no bees to feed."
  :feeder_full         => "The feeder is full. Wait until the bees have taken some of the syrup."
}
