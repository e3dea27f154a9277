// Whether the bees have food enough within their reach, and which frame they could spare.
import ./calendar
import ./comb { Comb, frame_size }
import ./hive { Hive }
import ./nest { Nest, cluster_reach }

const hungry_days = 8         // The colony is hungry if its food wouldn't last this long.
const cold_snap_celsius = 14  // Below this usual temperature, any day may be too cold to fly.

// Why the bees may soon starve.
pub type Shortage =
  | out_of_reach(frame: Size)     // Moving this frame would put more food in reach.
  | low_in_reach(can_feed: Bool)  // There's food out of reach, but no move would help.
  | hungry(days: Size, can_feed: Bool)

pub fn shortage(hive: Hive) -> Shortage? {
  can_feed = not hive.is_feeder_full()

  // The nest may move before their next meal.
  for nest in [hive.nest, hive.nest_tomorrow()] {
    if not is_cut_off(hive, nest) { continue }
    frame = frame_to_move(hive.comb, nest) else return :low_in_reach(can_feed)
    return :out_of_reach(frame)
  }

  days_fed = hive.days_fed_by(hive.food())
  if days_fed < hungry_days { :hungry(days_fed, can_feed) } else { none }
}

// Whether there's food out of this nest's reach that the bees will soon need.
fn is_cut_off(hive: Hive, nest: Nest) -> Bool {
  celsius = min(calendar.usual_celsius(hive.day), calendar.usual_celsius(hive.day + hungry_days))
  if celsius >= cold_snap_celsius { return false }

  stranded = far_frames(hive.comb, nest).sum(frame => food_on(hive.comb, frame))
  stranded > 0 and hive.days_fed_by(hive.food() - stranded) < hungry_days
}

// Returns the fullest frame that would put more food in reach if it hung beside the nest's middle.
// That pushes out the last frame in reach on its side.
fn frame_to_move(comb: Comb, nest: Nest) -> Size? {
  helpful = far_frames(comb, nest).filter(frame => {
    pushed_out = nest.frame + (frame - nest.frame).sign() * cluster_reach
    food_on(comb, frame) > food_on(comb, pushed_out)
  })

  helpful.max_by(frame => food_on(comb, frame))
}

fn far_frames(comb: Comb, nest: Nest) -> List<Size> {
  frames = List.filled_by(comb.frame_count(), frame => Size(frame))
  frames.filter(frame => not nest.is_in_reach(frame * frame_size))
}

fn food_on(comb: Comb, frame: Size) -> Size { comb.frame(frame).count(cell => cell.is_food()) }

// Returns a frame that's mostly ripe honey, if the bees can do without it.
pub fn spare_frame(hive: Hive) -> Size? {
  surplus = hive.surplus()
  for frame in 0..hive.comb.frame_count() {
    var after = copy hive
    honey = after.harvest(frame).ripe_honey() catch _ { continue }
    is_surplus = food_on(hive.comb, frame) <= surplus
    if 3 * honey < 2 * frame_size or not is_surplus or after.is_crowded() { continue }

    keeps_pollen = 2 * after.comb.count(:pollen) >= hive.comb.count(:pollen)
    if keeps_pollen and shortage(after) is none { return frame }
  }

  none
}
