// The state of the interface, and what the player can do to it.
import ./harbor { Harbor }
import ./priority { Policy }

// How often the clock moves on the screen.
pub const beat = 100ms

pub table Speed | minutes_per_beat: Size | mark: Str {
  slow          | 2                      | ">"
  steady        | 6                      | ">>"
  fast          | 20                     | ">>>"
  racing        | 90                     | ">>>>"
}

pub data App {
  harbor: Harbor,
  speed: Speed = :steady,
  is_paused: Bool = false,
  // This is a ship's id, so that the selection stays on her when others leave the list.
  selected_ship: Size = 0,
}

pub fn App.is_running(self) -> Bool { not @is_paused }

pub fn App.run_one_beat(edit self) { @harbor.advance(@speed.minutes_per_beat) }

pub fn App.set_speed(edit self, speed: Speed) { (@speed, @is_paused) = (speed, false) }

// The selected ship's place in the list. If she has left, it's the next ship's.
pub fn App.selected_call(self) -> Size? {
  calls = @harbor.calls
  calls.find_where(caller => caller.ship.id >= @selected_ship) else Size.of(calls.size - 1)
}

// Moves up or down the list, and round from one end to the other.
pub fn App.move_selection(edit self, rows: Int) {
  index = @selected_call() else return
  @selected_ship = @harbor.calls[(index + rows).floor_mod(@harbor.calls.size)].ship.id
}

pub fn App.change_priority(edit self, is_up: Bool) {
  index = @selected_call() else return
  was = @harbor.calls[index].priority
  @harbor.set_priority(index, if is_up { priority.raised(was) } else { priority.lowered(was) })
}

pub fn App.next_policy(edit self) {
  @harbor.set_policy(Policy.all[(Int(@harbor.policy) + 1) % Policy.all.size])
}
