// What an old hand would say about the hive today.
import ./calendar { Month }
import ./comb { Comb, Spot, frame_size, max_frames }
import ./hive { Hive }
import ./nest { Nest, cluster_reach }

const hungry_days = 8         // The colony is hungry if its food wouldn't last this long.
const cold_snap_celsius = 14  // Below this usual temperature, any day may be too cold to fly.

pub type Advice =
  | starved
  | dwindled
  | food_out_of_reach(frame: Size)
  | low_in_reach(can_feed: Bool)
  | hungry(days: Size, can_feed: Bool)
  | brood_exposed(frame: Size)
  | crowded(Remedy)
  | swarmed(days_until_queen: Size)
  | too_few_workers
  | no_pollen
  | larvae_lacked_food
  | larvae_lacked_nurses_or_pollen
  | short_for_winter(cells: Size, can_feed: Bool)
  | ripe(frame: Size)
  | no_laying_room(Remedy)
  | no_room_for_nectar(Remedy)
  | seasonal(Month)

// The ways to give the bees more room.
pub type Remedy = add_frame | replace_frame | wait_for_builders | use_built_comb

pub fn most_urgent(hive: Hive) -> Advice {
  // Whatever keeps the queen from laying in her season, no lesser news takes its place.
  claim if calendar.month_of(hive.day).eggs > 0 and hive.eggs_wanted() == 0 {
    result is not :larvae_lacked_food
        | :larvae_lacked_nurses_or_pollen
        | :short_for_winter(_, _)
        | :ripe(_)
      and result is not :no_laying_room(_) | :no_room_for_nectar(_) | :seasonal(_)
  }

  claim if result is :too_few_workers {
    calendar.month_of(hive.day).eggs > 0 and hive.workers.max_larvae() < 7
  }

  month = calendar.month_of(hive.day)
  if hive.is_dead() {
    return if hive.today.starved > 0 { :starved } else { :dwindled }
  }

  if food_warning(hive) is some(warning) { return warning }
  if exposed_frame(hive) is some(frame) { return :brood_exposed(frame) }
  if hive.days_until_queen > 0 { return :swarmed(hive.days_until_queen) }
  if hive.has_cause_to_swarm() { return :crowded(remedy(hive)) }
  if month.eggs > 0 and hive.workers.max_eggs() == 0 { return :too_few_workers }
  if month.eggs > 0 and hive.comb.count(:pollen) == 0 { return :no_pollen }
  if hive.today.lacked_food > 0 { return :larvae_lacked_food }
  if hive.today.unfed > 0 { return :larvae_lacked_nurses_or_pollen }
  if month is :october and hive.surplus() < 0 {
    return :short_for_winter(-hive.surplus(), not hive.is_feeder_full())
  }

  if spare_frame(hive) is some(frame) { return :ripe(frame) }
  if hive.laying_room() == 0 and hive.today.laid < hive.eggs_wanted() {
    return :no_laying_room(remedy(hive))
  }

  if hive.today.turned_away > 0 { return :no_room_for_nectar(remedy(hive)) }
  :seasonal(month)
}

fn food_warning(hive: Hive) -> Advice? {
  can_feed = not hive.is_feeder_full()

  // The nest may move before their next meal.
  for nest in [hive.nest, hive.nest_tomorrow()] {
    if not is_cut_off(hive, nest) { continue }
    frame = frame_to_move(hive.comb, nest) else return :low_in_reach(can_feed)
    return :food_out_of_reach(frame)
  }

  days_fed = hive.days_fed_by(hive.food())
  if days_fed < hungry_days { :hungry(days_fed, can_feed) } else { none }
}

// Until it's built, a new frame in the nest only takes warm cells from the queen.
fn remedy(hive: Hive) -> Remedy {
  if hive.outdoors().nectar == 0 { return :use_built_comb }
  if 2 * hive.comb.count(:bare) >= frame_size { return :wait_for_builders }
  if hive.comb.frame_count() < max_frames { :add_frame } else { :replace_frame }
}

// What the player has only a few days to act on.
pub data Dangers { swarm: Bool, hunger: Bool }

pub fn dangers(hive: Hive) -> Dangers {
  Dangers {
    swarm: hive.swarm_warning() is some(warning) and warning.has_queen_cells,
    hunger: most_urgent(hive) is :food_out_of_reach(_) | :low_in_reach(_) | :hungry(_, _),
  }
}

// Whether there's food out of this nest's reach that the bees will soon need.
fn is_cut_off(hive: Hive, nest: Nest) -> Bool {
  celsius = min(calendar.usual_celsius(hive.day), calendar.usual_celsius(hive.day + hungry_days))
  if celsius >= cold_snap_celsius { return false }

  stranded = far_frames(hive.comb, nest).sum(frame => food_on(hive.comb, frame))
  stranded > 0 and hive.days_fed_by(hive.food() - stranded) < hungry_days
}

// Returns the fullest frame that would put more food in reach if it hung beside the nest's middle.
// That pushes out the last frame in reach on its side.
fn frame_to_move(comb: Comb, nest: Nest) -> Size? {
  helpful = far_frames(comb, nest).filter(frame => {
    pushed_out = nest.frame + (frame - nest.frame).sign() * cluster_reach
    food_on(comb, frame) > food_on(comb, pushed_out)
  })

  helpful.max_by(frame => food_on(comb, frame))
}

fn far_frames(comb: Comb, nest: Nest) -> List<Size> {
  frames = List.filled_by(comb.frame_count(), frame => Size(frame))
  frames.filter(frame => not nest.is_in_reach(frame * frame_size))
}

fn food_on(comb: Comb, frame: Size) -> Size { comb.frame(frame).count(cell => cell.is_food()) }

fn exposed_frame(hive: Hive) -> Size? {
  for place, cell in hive.comb.cells {
    if cell is :brood(_) and hive.nest.is_exposed(place) { return Spot.of(place).frame }
  }

  none
}

// Returns a frame that's mostly ripe honey, if the bees can do without it.
fn spare_frame(hive: Hive) -> Size? {
  surplus = hive.surplus()
  for frame in 0..hive.comb.frame_count() {
    var after = copy hive
    honey = after.harvest(frame).ripe_honey() catch _ { continue }
    is_surplus = food_on(hive.comb, frame) <= surplus
    if 3 * honey < 2 * frame_size or not is_surplus or after.is_crowded() { continue }

    keeps_pollen = 2 * after.comb.count(:pollen) >= hive.comb.count(:pollen)
    if keeps_pollen and food_warning(after) is none { return frame }
  }

  none
}

// Nothing calls this. It states what comes of following the advice to harvest, for the prover.
pub fn advised_harvest_is_safe(before: Hive) -> Bool {
  claim result

  :ripe(frame) = most_urgent(before) else return true
  var after = copy before
  _ = after.harvest(frame) catch _ { return false }
  2 * after.comb.count(:pollen) >= before.comb.count(:pollen) and not dangers(after).hunger
}

// Returns two lines, which fit the screen.
pub fn Advice.text(self) -> Text {
  match self {
    :starved => """
      The last workers have starved, and the hive is silent.
      A colony needs its honey, close to the cluster, whenever it can't forage.
      """
    :dwindled => """
      The last workers have died of old age, and the hive is silent.
      To go on, a colony needs enough workers, pollen, honey and warm, empty cells.
      """
    :food_out_of_reach(frame) => """
      In the cold, the bees can't leave their cluster to reach frame {frame + 1}.
      Move that frame next to the nest with [ or ], or they'll starve.
      """
    :low_in_reach(can_feed) => """
      The food in reach is low, and in the cold the bees can't leave their cluster.
      {on_reach(can_feed)}
      """
    :hungry(0, true) => """
      The honey is all but gone. Unless nectar comes in each day, larvae and workers
      will starve, and the queen won't lay until there's some to spare. Feed with f.
      """
    :hungry(days, can_feed) => """
      The colony is hungry: its stores would last only {days.with_noun("day", "days")}.
      {on_hunger(can_feed)}
      """
    :brood_exposed(frame) => """
      The workers can't cover the brood on frame {frame + 1}, and a cool day will kill it.
      Keep the frames of brood together, over the ~~~ that marks the nest.
      """
    :crowded(cure) => """
      The workers have outgrown their standing room, and the queen is out of cells.
      {instruction(cure)}
      """
    :swarmed(days) => """
      The new queen needs {days.with_noun("more day", "more days")} before she can lay.
      Watch that gap cross the forecast.
      """
    :too_few_workers => """
      There are too few workers to raise brood, so the queen has stopped laying.
      She needs 7 nurses, and it takes 4 older workers to stand in for each one.
      """
    :no_pollen => """
      There's no pollen to feed larvae, so the queen has stopped laying.
      Foragers need fair weather to fetch more, and empty cells to put it in.
      """
    :larvae_lacked_food => """
      Larvae have died today, for lack of honey or syrup within their reach.
      A larva has to eat every day, so the stores mustn't run out even once.
      """
    :larvae_lacked_nurses_or_pollen => """
      Larvae have died today, for lack of nurses or of pollen within their reach.
      In the cold, keep a frame with pollen on it beside the brood.
      """
    :short_for_winter(cells, can_feed) => """
      The stores are {cells.with_noun("cell", "cells")} short of what the colony needs for the winter.
      {on_winter(can_feed)}
      """
    :ripe(frame) => """
      Frame {frame + 1} is heavy with ripe honey, and the bees can spare it.
      Pick it with the {(frame + 1) % 10} key, and harvest it with h.
      """
    :no_laying_room(cure) => """
      No warm cell is free. Each egg not laid is a worker missing in three weeks.
      {instruction(cure)}
      """
    :no_room_for_nectar(cure) => """
      Foragers are coming home with nectar, and there's nowhere to put it.
      {instruction(cure)}
      """
    :seasonal(month) => almanac(month).join("\n")
  }
}

table on_hunger(can_feed: Bool) -> Str {
  true  => "Feed with f to tide it over, and don't take any more honey."
  false => "It depends on the flowers and the weather now, so don't take any more."
}

table on_reach(can_feed: Bool) -> Str {
  true  => "Feed with f. They can get to the feeder in any weather."
  false => "They have all the syrup that they can take for now, so don't take any honey."
}

table on_winter(can_feed: Bool) -> Str {
  true  => "Feed with f, while there are still mild days for storing the syrup."
  false => "They have all the syrup that they can take for now, and store it on mild days."
}

table instruction(cure: Remedy) -> Str {
  :add_frame         => "Add a frame beside the brood with a. The bees need a few days to build it."
  :replace_frame     => "Move empty comb beside the brood, or harvest a frame and hang a new one."
  :wait_for_builders => "Keep the bare foundation beside the brood, and give them time to build it."
  :use_built_comb    => "They can't build without nectar. Move in empty comb, or scrape warm cells."
}

table almanac(month: Month) -> [Str; 2] {
  :april     => [
    "The queen lays in the warm cells, and each egg is a worker 21 days later.",
    "The colony will soon outgrow five frames, so watch her laying room.",
  ]
  :may       => [
    "The queen is at her busiest just as the apple blossom pours in.",
    "Eggs, pollen and nectar all want the same cells. This is the month of swarms.",
  ]
  :june      => [
    "There's a gap between the apple and the clover, when stores run down fast.",
    "The eggs of early June will be the foragers that work July's lime trees.",
  ]
  :july      => [
    "Lime trees give the richest flow of the year, if there are foragers to work it.",
    "A worker forages only for the last half of her six weeks.",
  ]
  :august    => [
    "The swarming season is over, and the queen is slowing down.",
    "From now on, most of the honey that they gather is for their own winter.",
  ]
  :september => [
    "The nest is shrinking, and honey fills the cells that the brood leaves.",
    "Today's eggs will be the winter bees, who live for months instead of weeks.",
  ]
  :october   => [
    "Ivy is the last flower. What's in the hive after it has to last until April.",
    "Put the full frames beside the nest, and take out empty ones to save heat.",
  ]
  :november  => [
    "The queen has stopped laying, and the last of the brood is emerging.",
    "There's little to do now. Press + to hurry the winter along.",
  ]
  :december  => [
    "The bees huddle in a cluster, and burn honey to keep warm.",
    "They can reach only two frames to each side of its middle.",
  ]
  :january   => [
    "Nothing flies and nothing emerges. The cluster eats its way outward.",
    "The hungriest weeks are still to come.",
  ]
  :february  => [
    "The queen has begun to lay again, weeks before the first flower.",
    "Every larva is fed on last year's pollen and honey.",
  ]
  :march     => [
    "Larvae eat fast, and it's seldom warm enough to visit the willow.",
    "More colonies starve now than in the depth of winter.",
  ]
}
