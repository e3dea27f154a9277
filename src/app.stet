// The state of the game, and what the player can do to it. This knows nothing about the screen.
import ./comb { Spot }
import ./hive { Hive }

pub table Speed | day_length: Duration | title: Str {
  slow          | 1s                   | "▶ slow"
  medium        | 400ms                | "▶▶ medium"
  fast          | 125ms                | "▶▶▶ fast"
}

pub type Action =
  | pause
  | next_day
  | faster
  | slower
  | move_across(Step)
  | move_down(Step)
  | pick_frame(Size)
  | next_frame

pub type Step = Int where it == -1 or it == 1

pub type App {
  pub readonly hive: Hive,
  pub readonly speed: Speed = :slow,
  pub readonly is_paused: Bool = false,
  pub readonly cursor: Spot = Spot { frame: 2, row: 4, column: 3 },
}

pub fn App.new(seed: u32) -> App { App { hive: Hive.new(seed) } }

pub fn App.is_running(self) -> Bool { not @is_paused }

pub fn App.act(edit self, action: Action) {
  match action {
    :pause => @is_paused = not @is_paused
    :next_day => {
      @is_paused = true
      @pass_day()
    }
    :faster => @speed = Speed.all.get(Int(@speed) + 1) else @speed
    :slower => @speed = Speed.all.get(Int(@speed) - 1) else @speed
    :move_across(step) => @move_across(step)
    :move_down(step) => if 0 <= @cursor.row + step < comb.rows { @cursor.row += step }
    :pick_frame(frame) => if frame < @hive.comb.frame_count() { @cursor.frame = frame }
    :next_frame => @cursor.frame = (@cursor.frame + 1) % @hive.comb.frame_count()
  }
}

// The cursor goes off the side of one frame and onto the next.
fn App.move_across(edit self, step: Step) {
  across = @cursor.frame * comb.columns + @cursor.column + step
  if 0 <= across < @hive.comb.frame_count() * comb.columns {
    @cursor = Spot { ..@cursor, frame: across / comb.columns, column: across % comb.columns }
  }
}

pub fn App.pass_day(edit self) { @hive.pass_day() }
