// Starting, resuming and replacing a game, from the player's side.
import ./testing/view_player { ViewPlayer }

test "the screen says that it's working while a game is resumed, and q stops that" {
  var session = ui.Session.new((80, 24))
  frame = session.render((edit provider) => with ui.View = edit provider { view.show_working() })
  expect frame.text().contains("Working") and not session.has_quit()
  session.send_keys("q")
  _ = session.render((edit provider) => with ui.View = edit provider { view.show_working() })
  expect session.has_quit()
}

test "a finished game resumes on its last report, which says how to start another" {
  set_time_limit(120s)
  var player = ViewPlayer { state: App.new(7) }
  last_report = player.finish_game()
  expect last_report.contains("Start again with --new.")
  player.state = App.resuming(player.state.game, :slow, new_seed: none)
  expect player.press("") == last_report

  player.state = App.resuming(player.state.game, :slow, new_seed: 3)
  expect player.press("").contains("seed 7, finished on 1 Aug 00:00")
  expect player.press("n") == last_report
}
