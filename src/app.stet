// The state of the game, and what the player can do to it. This knows nothing about the screen.
import ./advice { Dangers }
import ./calendar
import ./cell { Cell, Kind }
import ./comb { Spot }
import ./hive { Hive, Refusal, TakenFrame, with_frames }
import ./journal { Journal }

pub table Speed | day_length: Duration {
  slow          | 1s
  medium        | 400ms
  fast          | 125ms
}

pub type Action =
  | pause
  | next_day
  | faster
  | slower
  | move_across(Step)
  | move_down(Step)
  | pick_frame(Size)
  | next_frame
  | add_frame
  | shift_frame(Step)
  | harvest
  | put_back
  | scrape
  | feed

pub type Step = Int where it == -1 or it == 1

// What came of the player's last action. notice_view.stet has the words.
pub type Notice =
  | added_frame
  | harvested(cells: List<Cell>, honey_left: Size)
  | put_back(ripe_honey: Size)
  | scraped(Kind)
  | cut_last_queen_cell(buys_time: Bool, needs_room: Bool)
  | poured(cells: Size)
  | at_end_of_row
  | no_frame_kept
  | year_has_ended
  | refused(Refusal)

pub type Page = guide | hive | journal(years_back: Size)

pub type App {
  pub readonly hive: Hive,
  pub readonly journal: Journal,
  pub readonly kept_frame: TakenFrame? = none,  // The latest harvest, until it's put back.
  pub page: Page = :guide,
  pub readonly speed: Speed = :slow,
  pub readonly is_paused: Bool = false,
  pub readonly cursor: Spot = Spot { frame: 2, row: 4, column: 3 },
  pub readonly actions_taken: Size = 0,
  pub readonly notice: Notice? = none,
}
  // Each danger slows the clock as it begins, whatever caused it and whatever else is wrong.
  claim every pub method {
    if advice.dangers(@hive).swarm and not (old advice.dangers(@hive)).swarm { @speed is :slow }
  }

  claim every pub method {
    if advice.dangers(@hive).hunger and not (old advice.dangers(@hive)).hunger { @speed is :slow }
  }

  // The journal has every day, every harvest and every pour.
  claim @journal.day_count() == @hive.day + 1
  claim @journal.harvested() == @hive.harvested
  claim @journal.poured() == @hive.poured

  // A harvest or a pour goes in its own year, and a year is kept as it stood when it ended.
  claim every pub method except [replay] {
    if @hive.day / 365 == old @hive.day / 365 {
      @journal.earlier == old @journal.earlier
    } else {
      @journal.earlier == old @journal.earlier + [Frozen.of(old @journal.current)]
        and @hive.harvested == old @hive.harvested
        and @hive.poured == old @hive.poured
    }
  }

  // The kept frame's number is still there to return to, and the journal still has its honey.
  claim if @kept_frame is some(kept) {
    kept.position <= @hive.comb.frame_count() and kept.day <= @hive.day
  }

  claim if @kept_frame is some(kept) and kept.day / 365 == @hive.day / 365 {
    kept.ripe_honey() <= @journal.current.entries[kept.day % 365].harvested
  }

  // Time does nothing to the kept frame.
  claim every pub method except [act, replay] { @kept_frame == old @kept_frame }

  // However 31 March comes, the game pauses.
  claim every pub method {
    if @hive.day != old @hive.day and @hive.day % 365 == 364 { @is_paused }
  }

pub fn App.new(seed: u32) -> App {
  hive = Hive.new(seed)
  App { hive, journal: Journal.new(hive) }
}

pub fn App.is_running(self) -> Bool { @page is :hive and not @is_paused and not @hive.is_dead() }

// Whether that year has reached 31 March, or the colony has died in it.
pub fn App.is_year_over(self, years_back: Size = 0) -> Bool {
  years_back > 0 or @hive.is_dead() or calendar.is_last_of_year(@hive.day)
}

// Turns to the year before or the year after, if the journal is open and has one.
pub fn App.turn_journal(edit self, step: Step) {
  claim identical(self, App { ..old self, page: @page })

  if @page is :journal(years_back) and 0 <= years_back - step <= @journal.earlier.size {
    @page = :journal(years_back - step)
  }
}

// Starts again with the same weather, to see what other choices would have done.
pub fn App.replay(edit self) {
  claim @kept_frame is none

  // The pause on 31 March holds however the player leaves the journal.
  is_paused = @is_paused and calendar.is_last_of_year(@hive.day)
  self = App { ..App.new(@hive.seed), page: :hive, is_paused }
}

pub fn App.act(edit self, action: Action) {
  // Only a harvest that takes a frame away keeps one, and it's kept just as it hung.
  claim if action is :harvest and @hive.comb.cells.size < old @hive.comb.cells.size {
    @kept_frame is some(kept)
      and kept.cells == (old @hive.comb).frame(old @cursor.frame)
      and kept.position == old @cursor.frame
      and kept.day == @hive.day
      and kept.was_nest_middle == old (@cursor.frame == @hive.nest.frame)
  } else {
    action is :put_back or @kept_frame == old @kept_frame
  }

  // A frame that goes back is no longer kept, so it can't go back twice.
  claim if action is :put_back {
    if (old self).frame_to_put_back() is some(kept) {
      @kept_frame is none
        and @hive.day == old @hive.day
        and @hive.comb.cells == with_frames(old @hive.comb, kept.position, 0, kept.cells)
        and @journal.current.is_without_harvest(old @journal.current, kept.day, kept.ripe_honey())
    } else {
      @kept_frame == old @kept_frame
        and identical(@hive, old @hive)
        and identical(@journal, old @journal)
    }
  }

  @actions_taken += 1
  @clear_notice()
  known = advice.dangers(@hive)
  @try_to(action) catch refusal { @notice = :refused(refusal) }
  @slow_for_new_danger(known)
}

spec fn App.frame_to_put_back(self) -> TakenFrame? {
  kept = try @kept_frame
  if kept.day / 365 == @hive.day / 365 and @hive.comb.frame_count() < 10 { kept } else { none }
}

// Nothing calls this. It states a rule about two keys in a row, for the prover.
pub fn harvest_is_undone(before: App) -> Bool {
  claim result

  var after = copy before
  after.act(:harvest)
  was_refused = after.hive.comb.frame_count() == before.hive.comb.frame_count()
  after.act(:put_back)
  was_refused or (after.hive == before.hive and after.journal == before.journal)
}

pub fn App.clear_notice(edit self) { @notice = none }

fn App.try_to(edit self, action: Action) {
  match action {
    :pause => @is_paused = not @is_paused
    :next_day => {
      @is_paused = true
      @pass_day()
    }
    :faster => @speed = Speed.all.get(Int(@speed) + 1) else @speed
    :slower => @speed = Speed.all.get(Int(@speed) - 1) else @speed
    :move_across(step) => @move_across(step)
    :move_down(step) => if 0 <= @cursor.row + step < comb.rows { @cursor.row += step }
    :pick_frame(frame) => if frame < @hive.comb.frame_count() { @cursor.frame = frame }
    :next_frame => @cursor.frame = (@cursor.frame + 1) % @hive.comb.frame_count()
    :add_frame => @add_frame()
    :shift_frame(step) => @shift_frame(step)
    :harvest => @harvest()
    :put_back => @put_back()
    :scrape => @scrape()
    :feed => @feed()
  }
}

// The cursor goes off the side of one frame and onto the next.
fn App.move_across(edit self, step: Step) {
  across = @cursor.frame * comb.columns + @cursor.column + step
  if 0 <= across < @hive.comb.frame_count() * comb.columns {
    @cursor = Spot { ..@cursor, frame: across / comb.columns, column: across % comb.columns }
  }
}

fn App.add_frame(edit self) {
  @hive.add_frame(@cursor.frame + 1)
  @cursor.frame += 1
  @notice = :added_frame
}

// The cursor stays on the frame that it moves.
fn App.shift_frame(edit self, step: Step) {
  target = @cursor.frame + step
  if 0 <= target < @hive.comb.frame_count() {
    @hive.swap_frames(min(@cursor.frame, target))
    @cursor.frame = target
  } else {
    @notice = :at_end_of_row
  }
}

fn App.harvest(edit self) {
  taken = @hive.harvest(@cursor.frame)
  @journal.record_harvest(taken.ripe_honey())
  @cursor.frame = min(@cursor.frame, @hive.comb.frame_count() - 1)
  @notice = :harvested(taken.cells, @hive.comb.honey_and_nectar_count())
  @kept_frame = taken
}

fn App.put_back(edit self) {
  taken = @kept_frame else {
    @notice = :no_frame_kept
    return
  }

  // The journal would have to stop counting the harvest, and an ended year's page never changes.
  if calendar.year(taken.day) != calendar.year(@hive.day) {
    @notice = :year_has_ended
    return
  }

  @hive.put_back(taken)
  @journal.cancel_harvest(taken.day, taken.ripe_honey())
  @cursor.frame = taken.position
  @notice = :put_back(taken.ripe_honey())
  @kept_frame = none
}

fn App.scrape(edit self) {
  buys_time = @hive.can_delay_swarm()
  kind = @hive.scrape(@cursor.place())
  if kind is :honey { @journal.record_harvest(1) }
  @notice = if kind is :queen_cell and @hive.comb.count(:queen_cell) == 0 {
    :cut_last_queen_cell(buys_time, @hive.needs_room())
  } else {
    :scraped(kind)
  }
}

fn App.feed(edit self) {
  cells = @hive.feed()
  @journal.record_feeding(cells)
  @notice = :poured(cells)
}

pub fn App.pass_day(edit self) {
  if @hive.is_dead() { return }

  known = advice.dangers(@hive)
  @hive.pass_day()
  @journal.record_day(@hive)
  @slow_for_new_danger(known)
  if @is_year_over() { @page = :journal(0) }

  // A Space that was meant to pause the game may close the journal instead.
  if calendar.is_last_of_year(@hive.day) { @is_paused = true }
}

// At full speed, a danger would run its course in a second.
fn App.slow_for_new_danger(edit self, known: Dangers) {
  now = advice.dangers(@hive)
  if (now.swarm and not known.swarm) or (now.hunger and not known.hunger) { @speed = :slow }
}
