// Playing a month again, from the player's side. game.tests checks what it restores.
import ./app { App }
import ./testing/keystrokes { escape, left, right }
import ./testing/view_player { ViewPlayer }

test "b asks before it goes back, and n changes nothing" {
  var player = ViewPlayer {}
  _ = player.press("\t" + right)
  _ = player.wait(10)
  report = player.press("r")
  expect player.press("b").contains("Go back to 1 April, and lose all that came after?")
  expect player.press(each("n", escape)) == report
  expect player.state.game.orders.size == 1 and player.state.game.months_played_again == 0

  screen = player.press("by")
  expect screen.contains("1 Apr 00:00 paused") and screen.contains("Dredger: idle")
}

test "going back lifts a dismissal, and the last report counts how often" {
  set_time_limit(120s)
  var player = ViewPlayer { state: App.new(7) }
  dismissal = player.finish_game()
  expect dismissal.contains("Report for July") and not dismissal.contains("Months played again")

  expect player.press(left + "by").contains("1 Jun 00:00 paused")
  expect player.press("r" + right).contains("Report for June, so far")
  expect not player.press("byr" + left).contains("Months played again")
  again = player.finish_game()
  expect again.contains("The board has dismissed you.  Months played again: 2")
  expect again.lines()[..21] == dismissal.lines()[..21]
  expect not player.press(left).contains("Months played again")
}
