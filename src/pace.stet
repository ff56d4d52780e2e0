// How fast the game's clock runs.

// How often the clock moves on the screen.
pub const beat = 100ms

pub table Speed | minutes_per_beat: Size | mark: Str {
  slow          | 2                      | ">"
  steady        | 6                      | ">>"
  fast          | 20                     | ">>>"
  racing        | 90                     | ">>>>"
}
