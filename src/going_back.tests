// Playing a month again, from the player's side. game.tests checks what it restores.
import server/scenarios
import ./app { App }
import ./save { Save }
import ./testing/keystrokes { down, escape, left, right }
import ./testing/reading { figure }
import ./testing/saved_games { save_with_dunlin_coming_in }
import ./testing/terminal_player { on_a_machine, resume, saved_game, start_seed_7 }
import ./testing/view_player { ViewPlayer }

test "b asks before it goes back, and n changes nothing" {
  var player = ViewPlayer {}
  _ = player.press("\t" + right)
  _ = player.wait(10)
  report = player.press("r")
  expect player.press("b").contains("Go back to 1 April, and lose all that came after?")
  expect player.press(each("n", escape)) == report
  expect player.state.game.orders.size == 1 and player.state.game.months_played_again == 0

  screen = player.press("by")
  expect screen.contains("1 Apr 00:00 paused") and screen.contains("Dredger: idle")
}

test "going back lifts a dismissal, and the last report counts how often" {
  set_time_limit(120s)
  var player = ViewPlayer { state: App.new(7) }
  dismissal = player.finish_game()
  expect dismissal.contains("Report for July") and not dismissal.contains("Months played again")

  expect player.press(left + "by").contains("1 Jun 00:00 paused")
  expect player.press("r" + right).contains("Report for June, so far")
  expect not player.press("byr" + left).contains("Months played again")
  again = player.finish_game()
  expect again.contains("The board has dismissed you.  Months played again: 2")
  expect again.lines()[..21] == dismissal.lines()[..21]
  expect not player.press(left).contains("Months played again")
}

test "going back is saved at once" with scenarios {
  on_a_machine(() => {
    save_with_dunlin_coming_in()
    var player = resume("2 Apr 03:30")
    _ = player.press("rby", "1 Apr 00:00 paused")
    scenarios.wait(100ms)
    scenarios.power_loss()
    player = resume("1 Apr 00:00 paused")
    expect player.screen().contains("Dredger: idle")
    expect Save.from_bytes(saved_game()).history.months_played_again == 1
  })
}

test "a dismissal is lifted by playing May again, twice" with scenarios {
  set_time_limit(240s)
  on_a_machine(() => {
    var player = start_seed_7()
    expect figure(player.finish_months(["April", "May", "June", "July"]), "Closing purse")
      == "-$240,426"
    player.program.type_text("q")
    expect player.exit_code() == 0

    player = resume("Report for July")
    expect player.press(left + left + "by", "1 May 00:00 paused").contains("$140,866")
    _ = player.press("r" + right + right, "Report for May, so far")
    expect player.press(left, "Report for April").contains("90 ships sailed")
    _ = player.press("\r\t" + down + down + right + right, "6.5m #1")
    may = player.finish_month("May")
    expect may.contains("58 ships sailed. 43 gave up")
    expect figure(may, "Dredging") == "-$2,364" and figure(may, "Closing purse") == "$53,436"

    expect player.press("by", "1 May 00:00 paused").contains("Dredger: idle")
    expect figure(player.finish_month("May"), "Closing purse") == "$44,262"
    _ = player.press("\r", "2 Jun 00:00")
    player.quit()

    player = resume("2 Jun 00:00 paused")
    july = player.finish_months(["June", "July"])
    expect july.contains("dismissed you.  Months played again: 2")
    expect figure(july, "Closing purse") == "-$240,426"
  })
}
