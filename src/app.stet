// The state of the game, and what the player can do to it. This knows nothing about the screen.
import ./hive { Hive }

pub table Speed | day_length: Duration | title: Str {
  slow          | 1s                   | "▶ slow"
  medium        | 400ms                | "▶▶ medium"
  fast          | 125ms                | "▶▶▶ fast"
}

pub type Action = pause | next_day | faster | slower

pub type App {
  pub readonly hive: Hive,
  pub readonly speed: Speed = :slow,
  pub readonly is_paused: Bool = false,
}

pub fn App.new(seed: u32) -> App { App { hive: Hive.new(seed) } }

pub fn App.is_running(self) -> Bool { not @is_paused }

pub fn App.act(edit self, action: Action) {
  match action {
    :pause => @is_paused = not @is_paused
    :next_day => {
      @is_paused = true
      @pass_day()
    }
    :faster => @speed = Speed.all.get(Int(@speed) + 1) else @speed
    :slower => @speed = Speed.all.get(Int(@speed) - 1) else @speed
  }
}

pub fn App.pass_day(edit self) { @hive.pass_day() }
