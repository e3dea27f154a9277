// The words for each piece of advice.
import ./advice { Advice, Remedy }
import ./calendar { Month }
import ./food { Shortage }

// Returns two lines, which fit the screen.
pub fn text(advice: Advice) -> Text {
  match advice {
    :starved => """
      The last workers have starved, and the hive is silent.
      A colony needs its honey, close to the cluster, whenever it can't forage.
      """
    :dwindled => """
      The last workers have died of old age, and the hive is silent.
      To go on, a colony needs enough workers, pollen, honey and warm, empty cells.
      """
    :short_of_food(shortage) => shortage_text(shortage)
    :brood_exposed(frame) => """
      The workers can't cover the brood on frame {frame + 1}, and a cool day will kill it.
      Keep the frames of brood together, over the ~~~ that marks the nest.
      """
    :crowded(cure) => """
      The workers have outgrown their standing room, and the queen is out of cells.
      {instruction(cure)}
      """
    :swarmed(days) => """
      The new queen needs {days.with_noun("more day", "more days")} before she can lay.
      Watch that gap cross the forecast.
      """
    :too_few_workers => """
      There are too few workers to raise brood, so the queen has stopped laying.
      She needs 7 nurses, and it takes 4 older workers to stand in for each one.
      """
    :no_pollen => """
      There's no pollen to feed larvae, so the queen has stopped laying.
      Foragers need fair weather to fetch more, and empty cells to put it in.
      """
    :larvae_lacked_food => """
      Larvae have died today, for lack of honey or syrup within their reach.
      A larva has to eat every day, so the stores mustn't run out even once.
      """
    :larvae_lacked_nurses_or_pollen => """
      Larvae have died today, for lack of nurses or of pollen within their reach.
      In the cold, keep a frame with pollen on it beside the brood.
      """
    :short_for_winter(cells, can_feed) => """
      The stores are {cells.with_noun("cell", "cells")} short of what the colony needs for the winter.
      {on_winter(can_feed)}
      """
    :ripe(frame) => """
      Frame {frame + 1} is heavy with ripe honey, and the bees can spare it.
      Pick it with the {(frame + 1) % 10} key, and harvest it with h.
      """
    :no_laying_room(cure) => """
      No warm cell is free. Each egg not laid is a worker missing in three weeks.
      {instruction(cure)}
      """
    :no_room_for_nectar(cure) => """
      Foragers are coming home with nectar, and there's nowhere to put it.
      {instruction(cure)}
      """
    :seasonal(month) => almanac(month).join("\n")
  }
}

fn shortage_text(shortage: Shortage) -> Text {
  match shortage {
    :out_of_reach(frame) => """
      In the cold, the bees can't leave their cluster to reach frame {frame + 1}.
      Move that frame next to the nest with [ or ], or they'll starve.
      """
    :low_in_reach(can_feed) => """
      The food in reach is low, and in the cold the bees can't leave their cluster.
      {on_reach(can_feed)}
      """
    // There isn't a whole day to count down, so this says what comes next. The words end in "Feed
    // with f", so they're only for a feeder that has room.
    :hungry(0, true) => """
      The honey is all but gone. Unless nectar comes in each day, larvae and workers
      will starve, and the queen won't lay until there's some to spare. Feed with f.
      """
    :hungry(days, can_feed) => """
      The colony is hungry: its stores would last only {days.with_noun("day", "days")}.
      {on_hunger(can_feed)}
      """
  }
}

table on_hunger(can_feed: Bool) -> Str {
  true  => "Feed with f to tide it over, and don't take any more honey."
  false => "It depends on the flowers and the weather now, so don't take any more."
}

table on_reach(can_feed: Bool) -> Str {
  true  => "Feed with f. They can get to the feeder in any weather."
  false => "They have all the syrup that they can take for now, so don't take any honey."
}

table on_winter(can_feed: Bool) -> Str {
  true  => "Feed with f, while there are still mild days for storing the syrup."
  false => "They have all the syrup that they can take for now, and store it on mild days."
}

table instruction(cure: Remedy) -> Str {
  :add_frame         => "Add a frame beside the brood with a. The bees need a few days to build it."
  :replace_frame     => "Move empty comb beside the brood, or harvest a frame and hang a new one."
  :wait_for_builders => "Keep the bare foundation beside the brood, and give them time to build it."
  :use_built_comb    => "They can't build without nectar. Move in empty comb, or scrape warm cells."
}

table almanac(month: Month) -> [Str; 2] {
  :april     => [
    "The queen lays in the warm cells, and each egg is a worker 21 days later.",
    "The colony will soon outgrow five frames, so watch her laying room.",
  ]
  :may       => [
    "The queen is at her busiest just as the apple blossom pours in.",
    "Eggs, pollen and nectar all want the same cells. This is the month of swarms.",
  ]
  :june      => [
    "There's a gap between the apple and the clover, when stores run down fast.",
    "The eggs of early June will be the foragers that work July's lime trees.",
  ]
  :july      => [
    "Lime trees give the richest flow of the year, if there are foragers to work it.",
    "A worker forages only for the last half of her six weeks.",
  ]
  :august    => [
    "The swarming season is over, and the queen is slowing down.",
    "From now on, most of the honey that they gather is for their own winter.",
  ]
  :september => [
    "The nest is shrinking, and honey fills the cells that the brood leaves.",
    "Today's eggs will be the winter bees, who live for months instead of weeks.",
  ]
  :october   => [
    "Ivy is the last flower. What's in the hive after it has to last until April.",
    "Put the full frames beside the nest, and take out empty ones to save heat.",
  ]
  :november  => [
    "The queen has stopped laying, and the last of the brood is emerging.",
    "There's little to do now. Press + to hurry the winter along.",
  ]
  :december  => [
    "The bees huddle in a cluster, and burn honey to keep warm.",
    "They can reach only two frames to each side of its middle.",
  ]
  :january   => [
    "Nothing flies and nothing emerges. The cluster eats its way outward.",
    "The hungriest weeks are still to come.",
  ]
  :february  => [
    "The queen has begun to lay again, weeks before the first flower.",
    "Every larva is fed on last year's pollen and honey.",
  ]
  :march     => [
    "Larvae eat fast, and it's seldom warm enough to visit the willow.",
    "More colonies starve now than in the depth of winter.",
  ]
}
