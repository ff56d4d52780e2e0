// A player who runs just the view, with no terminal or disk, and can reach into its state.
import extra/term_ui as ui
import ../app { App }
import ../calendar
import ../pace
import ../saver { Progress, Saver }
import ../view
import ./keystrokes { down }
import ./reading { line_with }

pub data ViewPlayer {
  state: App = App { ..App.new(1), page: :harbor },
  session: ui.Session = ui.Session.new((80, 24)),
}

// A game with no orders, at this minute and with this ship selected.
pub fn at_ship(name: Str, minute: calendar.Minute, seed: Int = 7) -> ViewPlayer {
  var player = ViewPlayer { state: App { ..App.new(seed), page: :harbor } }
  player.state.game.advance(minute)
  _ = player.select(name)
  player
}

// Types the keys, and returns the text on the screen.
pub fn ViewPlayer.press(edit self, keys: Str) -> Text {
  @session.send_keys(keys)
  @session.render((edit provider) => with ui.View = edit provider { view.show(edit @state) }).text()
}

pub fn ViewPlayer.wait(edit self, beats: Int) -> Text {
  for _ in 0..beats {
    @session.advance(pace.beat)
    _ = @press("")
  }

  @press("")
}

// Moves down the open list to the row that has this name, and returns the screen.
pub fn ViewPlayer.select(edit self, name: Str) -> Text {
  while not line_with(@press(""), "▸").contains(name) { _ = @press(down) }
  @press("")
}

// Lets the clock run until it stops by itself.
pub fn ViewPlayer.finish_month(edit self) -> Text {
  while @state.is_running() { @state.run_one_beat() }
  @press("")
}

// Plays to the end of April at the top speed, and returns its report.
pub fn ViewPlayer.finish_april(edit self) -> Text {
  _ = @press("4")
  @finish_month()
}

// Plays with no orders until the game ends, and returns the last report.
pub fn ViewPlayer.finish_game(edit self) -> Text {
  while not @state.game.is_over() {
    _ = @press("\r4")
    _ = @finish_month()
  }

  @press("")
}

// Stands in for the disk, and returns the screen once the outcome has been noticed.
pub fn ViewPlayer.finish_save(edit self, take outcome: Progress) -> Text {
  expect Saver.take_next() is not none
  Saver.finish(outcome)
  @wait(1)
}
