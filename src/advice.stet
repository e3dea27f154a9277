// Chooses what an old hand would speak of in the hive today. advice_view.stet has the words.
import ./calendar { Month }
import ./comb { Spot, frame_size, max_frames }
import ./food { Shortage }
import ./hive { Hive }

pub type Advice =
  | starved
  | dwindled
  | short_of_food(Shortage)
  | brood_exposed(frame: Size)
  | crowded(Remedy)
  | swarmed(days_until_queen: Size)
  | too_few_workers
  | no_pollen
  | larvae_lacked_food
  | larvae_lacked_nurses_or_pollen
  | short_for_winter(cells: Size, can_feed: Bool)
  | ripe(frame: Size)
  | no_laying_room(Remedy)
  | no_room_for_nectar(Remedy)
  | seasonal(Month)

// The ways to give the bees more room.
pub type Remedy = add_frame | replace_frame | wait_for_builders | use_built_comb

pub fn most_urgent(hive: Hive) -> Advice {
  // Whatever keeps the queen from laying in her season, no lesser news takes its place.
  claim if calendar.month_of(hive.day).eggs > 0 and hive.eggs_wanted() == 0 {
    result is not :larvae_lacked_food | :larvae_lacked_nurses_or_pollen
      and result is not :short_for_winter(_, _) | :ripe(_)
      and result is not :no_laying_room(_) | :no_room_for_nectar(_) | :seasonal(_)
  }

  claim if result is :too_few_workers {
    calendar.month_of(hive.day).eggs > 0 and hive.workers.max_larvae() < 7
  }

  month = calendar.month_of(hive.day)
  if hive.is_dead() {
    return if hive.today.starved > 0 { :starved } else { :dwindled }
  }

  if food.shortage(hive) is some(shortage) { return :short_of_food(shortage) }
  if exposed_frame(hive) is some(frame) { return :brood_exposed(frame) }
  if hive.days_until_queen > 0 { return :swarmed(hive.days_until_queen) }
  if hive.has_cause_to_swarm() { return :crowded(remedy(hive)) }
  if month.eggs > 0 and hive.workers.max_eggs() == 0 { return :too_few_workers }
  if month.eggs > 0 and hive.comb.count(:pollen) == 0 { return :no_pollen }
  if hive.today.lacked_food > 0 { return :larvae_lacked_food }
  if hive.today.unfed > 0 { return :larvae_lacked_nurses_or_pollen }
  if month is :october and hive.surplus() < 0 {
    return :short_for_winter(-hive.surplus(), not hive.is_feeder_full())
  }

  if food.spare_frame(hive) is some(frame) { return :ripe(frame) }
  if hive.laying_room() == 0 and hive.today.laid < hive.eggs_wanted() {
    return :no_laying_room(remedy(hive))
  }

  if hive.today.turned_away > 0 { return :no_room_for_nectar(remedy(hive)) }
  :seasonal(month)
}

// Until it's built, a new frame in the nest only takes warm cells from the queen.
fn remedy(hive: Hive) -> Remedy {
  if hive.outdoors().nectar == 0 { return :use_built_comb }
  if 2 * hive.comb.count(:bare) >= frame_size { return :wait_for_builders }
  if hive.comb.frame_count() < max_frames { :add_frame } else { :replace_frame }
}

// What the player has only a few days to act on.
pub data Dangers { swarm: Bool, hunger: Bool }

pub fn dangers(hive: Hive) -> Dangers {
  Dangers {
    swarm: hive.swarm_warning() is some(warning) and warning.has_queen_cells,
    hunger: most_urgent(hive) is :short_of_food(_),
  }
}

fn exposed_frame(hive: Hive) -> Size? {
  for place, cell in hive.comb.cells {
    if cell is :brood(_) and hive.nest.is_exposed(place) { return Spot.of(place).frame }
  }

  none
}

// Nothing calls this. It states what comes of following the advice to harvest, for the prover.
pub fn advised_harvest_is_safe(before: Hive) -> Bool {
  claim result

  :ripe(frame) = most_urgent(before) else return true
  var after = copy before
  _ = after.harvest(frame) catch _ { return false }
  2 * after.comb.count(:pollen) >= before.comb.count(:pollen) and not dangers(after).hunger
}
