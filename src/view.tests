// The clock, the window and quitting.
import ./testing/keystrokes { escape }
import ./testing/view_player { ViewPlayer }

test "the clock runs at the chosen speed, and Space stops it" {
  var player = ViewPlayer {}
  expect player.press("").contains("1 Apr 00:00")
  expect player.wait(10).contains("1 Apr 01:00")
  expect player.press(" ").contains("paused")
  expect player.wait(10).contains("1 Apr 01:00")
  _ = player.press("3")
  expect player.wait(3).contains("1 Apr 02:00")
}

test "a window that's too small says so, and stops the clock" {
  var player = ViewPlayer { session: ui.Session.new(each((79, 24), (80, 23), (12, 1))) }
  expect player.press("").contains("Needs 80x24")
  _ = player.wait(5)
  expect player.state.game.harbor.now == 0
}

test "q asks before it quits" {
  var player = ViewPlayer {}
  expect player.press("q").contains("Quit?") and not player.session.has_quit()
  expect not player.press(each("n", escape)).contains("Quit?")
  _ = player.press("y")
  expect not player.session.has_quit()
  _ = player.press("qy")
  _ = player.finish_save(:done)
  expect player.session.has_quit()
}

test "the game opens on its help, with the clock stopped" {
  var player = ViewPlayer { state: App.new(42) }
  expect player.wait(5).contains("seed 42") and player.state.game.harbor.now == 0
  expect player.press("\r").contains("The Bar")
  expect player.press("?").contains("THREE TUGS AND A TIDE")
}

type Choices = List<u8> where it.size <= 30

test "no run of keys makes the screen fail, at any size" (choices: Choices, columns: u8, rows: u8) {
  set_time_limit(120s)
  var player = ViewPlayer {}
  for choice in choices {
    _ = player.wait(1)
    events = player.session.active_events()
    player.session.send_event(events[choice % events.size])
  }

  player.session.resize((columns, rows))
  _ = player.press("")
}
