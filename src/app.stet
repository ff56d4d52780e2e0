// The state of the interface, and what the player can do to it.
import ./harbor { Harbor }

// How often the clock moves on the screen.
pub const beat = 100ms

pub table Speed | minutes_per_beat: Size | mark: Str {
  slow          | 2                      | ">"
  steady        | 6                      | ">>"
  fast          | 20                     | ">>>"
  racing        | 90                     | ">>>>"
}

pub data App { harbor: Harbor, speed: Speed = :steady, is_paused: Bool = false }

pub fn App.is_running(self) -> Bool { not @is_paused }

pub fn App.run_one_beat(edit self) { @harbor.advance(@speed.minutes_per_beat) }

pub fn App.set_speed(edit self, speed: Speed) { (@speed, @is_paused) = (speed, false) }
