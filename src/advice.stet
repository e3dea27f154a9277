// Chooses what an old hand would speak of in the hive today. advice_view.stet has the words.
import ./calendar { Month }
import ./comb { Comb, Spot, frame_size, max_frames }
import ./hive { Hive }
import ./nest { Nest, cluster_reach }

const hungry_days = 8         // The colony is hungry if its food wouldn't last this long.
const cold_snap_celsius = 14  // Below this usual temperature, any day may be too cold to fly.

pub type Advice =
  | starved
  | dwindled
  | food_out_of_reach(frame: Size)
  | low_in_reach(can_feed: Bool)
  | hungry(days: Size, can_feed: Bool)
  | brood_exposed(frame: Size)
  | crowded(Remedy)
  | swarmed(days_until_queen: Size)
  | too_few_workers
  | no_pollen
  | larvae_lacked_food
  | larvae_lacked_nurses_or_pollen
  | short_for_winter(cells: Size, can_feed: Bool)
  | ripe(frame: Size)
  | no_laying_room(Remedy)
  | no_room_for_nectar(Remedy)
  | seasonal(Month)

// The ways to give the bees more room.
pub type Remedy = add_frame | replace_frame | wait_for_builders | use_built_comb

pub fn most_urgent(hive: Hive) -> Advice {
  // Whatever keeps the queen from laying in her season, no lesser news takes its place.
  claim if calendar.month_of(hive.day).eggs > 0 and hive.eggs_wanted() == 0 {
    result is not :larvae_lacked_food
        | :larvae_lacked_nurses_or_pollen
        | :short_for_winter(_, _)
        | :ripe(_)
      and result is not :no_laying_room(_) | :no_room_for_nectar(_) | :seasonal(_)
  }

  claim if result is :too_few_workers {
    calendar.month_of(hive.day).eggs > 0 and hive.workers.max_larvae() < 7
  }

  month = calendar.month_of(hive.day)
  if hive.is_dead() {
    return if hive.today.starved > 0 { :starved } else { :dwindled }
  }

  if food_warning(hive) is some(warning) { return warning }
  if exposed_frame(hive) is some(frame) { return :brood_exposed(frame) }
  if hive.days_until_queen > 0 { return :swarmed(hive.days_until_queen) }
  if hive.has_cause_to_swarm() { return :crowded(remedy(hive)) }
  if month.eggs > 0 and hive.workers.max_eggs() == 0 { return :too_few_workers }
  if month.eggs > 0 and hive.comb.count(:pollen) == 0 { return :no_pollen }
  if hive.today.lacked_food > 0 { return :larvae_lacked_food }
  if hive.today.unfed > 0 { return :larvae_lacked_nurses_or_pollen }
  if month is :october and hive.surplus() < 0 {
    return :short_for_winter(-hive.surplus(), not hive.is_feeder_full())
  }

  if spare_frame(hive) is some(frame) { return :ripe(frame) }
  if hive.laying_room() == 0 and hive.today.laid < hive.eggs_wanted() {
    return :no_laying_room(remedy(hive))
  }

  if hive.today.turned_away > 0 { return :no_room_for_nectar(remedy(hive)) }
  :seasonal(month)
}

fn food_warning(hive: Hive) -> Advice? {
  can_feed = not hive.is_feeder_full()

  // The nest may move before their next meal.
  for nest in [hive.nest, hive.nest_tomorrow()] {
    if not is_cut_off(hive, nest) { continue }
    frame = frame_to_move(hive.comb, nest) else return :low_in_reach(can_feed)
    return :food_out_of_reach(frame)
  }

  days_fed = hive.days_fed_by(hive.food())
  if days_fed < hungry_days { :hungry(days_fed, can_feed) } else { none }
}

// Until it's built, a new frame in the nest only takes warm cells from the queen.
fn remedy(hive: Hive) -> Remedy {
  if hive.outdoors().nectar == 0 { return :use_built_comb }
  if 2 * hive.comb.count(:bare) >= frame_size { return :wait_for_builders }
  if hive.comb.frame_count() < max_frames { :add_frame } else { :replace_frame }
}

// What the player has only a few days to act on.
pub data Dangers { swarm: Bool, hunger: Bool }

pub fn dangers(hive: Hive) -> Dangers {
  Dangers {
    swarm: hive.swarm_warning() is some(warning) and warning.has_queen_cells,
    hunger: most_urgent(hive) is :food_out_of_reach(_) | :low_in_reach(_) | :hungry(_, _),
  }
}

// Whether there's food out of this nest's reach that the bees will soon need.
fn is_cut_off(hive: Hive, nest: Nest) -> Bool {
  celsius = min(calendar.usual_celsius(hive.day), calendar.usual_celsius(hive.day + hungry_days))
  if celsius >= cold_snap_celsius { return false }

  stranded = far_frames(hive.comb, nest).sum(frame => food_on(hive.comb, frame))
  stranded > 0 and hive.days_fed_by(hive.food() - stranded) < hungry_days
}

// Returns the fullest frame that would put more food in reach if it hung beside the nest's middle.
// That pushes out the last frame in reach on its side.
fn frame_to_move(comb: Comb, nest: Nest) -> Size? {
  helpful = far_frames(comb, nest).filter(frame => {
    pushed_out = nest.frame + (frame - nest.frame).sign() * cluster_reach
    food_on(comb, frame) > food_on(comb, pushed_out)
  })

  helpful.max_by(frame => food_on(comb, frame))
}

fn far_frames(comb: Comb, nest: Nest) -> List<Size> {
  frames = List.filled_by(comb.frame_count(), frame => Size(frame))
  frames.filter(frame => not nest.is_in_reach(frame * frame_size))
}

fn food_on(comb: Comb, frame: Size) -> Size { comb.frame(frame).count(cell => cell.is_food()) }

fn exposed_frame(hive: Hive) -> Size? {
  for place, cell in hive.comb.cells {
    if cell is :brood(_) and hive.nest.is_exposed(place) { return Spot.of(place).frame }
  }

  none
}

// Returns a frame that's mostly ripe honey, if the bees can do without it.
fn spare_frame(hive: Hive) -> Size? {
  surplus = hive.surplus()
  for frame in 0..hive.comb.frame_count() {
    var after = copy hive
    honey = after.harvest(frame).ripe_honey() catch _ { continue }
    is_surplus = food_on(hive.comb, frame) <= surplus
    if 3 * honey < 2 * frame_size or not is_surplus or after.is_crowded() { continue }

    keeps_pollen = 2 * after.comb.count(:pollen) >= hive.comb.count(:pollen)
    if keeps_pollen and food_warning(after) is none { return frame }
  }

  none
}

// Nothing calls this. It states what comes of following the advice to harvest, for the prover.
pub fn advised_harvest_is_safe(before: Hive) -> Bool {
  claim result

  :ripe(frame) = most_urgent(before) else return true
  var after = copy before
  _ = after.harvest(frame) catch _ { return false }
  2 * after.comb.count(:pollen) >= before.comb.count(:pollen) and not dangers(after).hunger
}
