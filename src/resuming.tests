// Resuming and replacing a game, from the player's side.
import extra/term_ui as ui
import server/scenarios
import ./app { App }
import ./testing/reading { figures }
import ./testing/saved_games { save_with_an_order, save_with_dunlin_coming_in }
import ./testing/terminal_player { on_a_machine, resume, start }
import ./testing/view_player { ViewPlayer }
import ./view

test "an order that's given in the minute of the save is kept" with scenarios {
  on_a_machine(() => {
    save_with_an_order()
    var player = resume("1 Apr 00:00 paused")
    expect player.press("\t", "7.0m #1").contains("$150,000")
  })
}

test "a passage that's under way carries on, and the month ends as it would have" with scenarios {
  set_time_limit(120s)
  on_a_machine(() => {
    save_with_dunlin_coming_in()
    var player = resume("2 Apr 03:30 paused")
    screen = player.screen()
    expect screen.contains("$145,802")
    expect screen.contains("Dunlin     10.4m Ore   coming in")
    leaving = player.press(" ", "2 Apr 15:54 >>")
    expect leaving.contains("Dunlin     10.4m Ore   sailing")
      and leaving.contains("out 2 Apr 15:50")

    april = player.finish_month("April")
    expect april.contains("92 ships sailed. 19 gave up")
    expect figures(april, ["Mud", "Berths", "Busy tugs", "Dredging", "Closing purse"])
      == ["1,160", "852", "41", "-$7,777", "$144,599"]
  })
}

test "a new game asks before it replaces the saved one" with scenarios {
  on_a_machine(() => {
    save_with_dunlin_coming_in()
    var player = start("--seed 3 --game game", "You have a game of seed 7, at 2 Apr 03:30.")
    screen = player.press("n", "[Ships]")
    expect screen.contains("2 Apr 03:30 paused") and screen.contains("$145,802")
    player.quit()

    player = start("--seed 3 --game game", "Replace it with a new game of seed 3?")
    expect player.press("y", "THREE TUGS AND A TIDE   seed 3").contains("1 Apr 00:00")
    player.quit()

    player = resume("1 Apr 00:00 paused")
    _ = player.press("?", "seed 3")
  })
}

test "quitting at the question about replacing a game doesn't write to the file" with scenarios {
  on_a_machine(() => {
    save_with_an_order()
    player = start("--new --game game", "Replace it")
    changes = scenarios.main_host().edit_disk(disk => disk.changes_tried)
    if each(some("q"), some("\x03"), none) is some(keys) {
      player.program.type_text(keys)
    } else {
      player.program.signal(:term)
    }

    expect player.exit_code() is not none
    expect scenarios.main_host().edit_disk(disk => disk.changes_tried) == changes
  })
}

test "--new doesn't ask if there's no saved game" with scenarios {
  on_a_machine(() => start("--new --game game", "THREE TUGS").quit())
}

test "the screen says that it's working while a game is resumed, and q stops that" {
  var session = ui.Session.new((80, 24))
  frame = session.render((edit provider) => with ui.View = edit provider { view.show_working() })
  expect frame.text().contains("Working") and not session.has_quit()
  session.send_keys("q")
  _ = session.render((edit provider) => with ui.View = edit provider { view.show_working() })
  expect session.has_quit()
}

test "a finished game resumes on its last report, which says how to start another" {
  set_time_limit(120s)
  var player = ViewPlayer { state: App.new(7) }
  last_report = player.finish_game()
  expect last_report.contains("Start again with --new.")
  player.state = App.resuming(player.state.game, :slow, new_seed: none)
  expect player.press("") == last_report

  player.state = App.resuming(player.state.game, :slow, new_seed: 3)
  expect player.press("").contains("seed 7, finished on 1 Aug 00:00")
  expect player.press("n") == last_report
}
