// The keys that pick a row, give an order or change the tide table.
import ./calendar
import ./testing/keystrokes { down, left, right, shift_tab, up }
import ./testing/reading { line_with }
import ./testing/view_player { ViewPlayer, at_ship }
import ./tide

test "Shift-Tab goes round the lists backward" {
  var player = at_ship("Albatross", 0)
  expect player.press(" ").contains("[Ships]")
  for title in ["[Tugs]", "[Channels]", "[Ships]"] {
    expect player.press(shift_tab).contains(title)
  }
}

test "the arrows move round the list of ships" {
  var player = ViewPlayer {}
  expect line_with(player.press(""), "▸").contains("Albatross")
  expect line_with(player.press(down), "▸").contains("Bonny Kate")
  _ = player.press(up + up)
  expect player.state.selected_call() == player.state.game.harbor.calls.size - 1
}

test "the selection stays on a ship when one above her leaves" {
  var player = ViewPlayer {}
  _ = player.press(up)
  name = player.state.game.harbor.calls[player.state.game.harbor.calls.size - 1].ship.name()
  known = player.state.game.harbor.calls[0].ship
  while player.state.game.harbor.calls[0].ship == known { player.state.game.advance(10) }
  expect line_with(player.press(""), "▸").contains(name)
}

test "Right and Left set a ship's priority, and p changes the policy" {
  var player = ViewPlayer {}
  expect player.press(down + right).contains("▸+ Bonny Kate")
  expect player.press(left + left).contains("▸- Bonny Kate")
  expect player.press("p").contains("deepest first")
  expect player.press("ppp").contains("first come")
}

test "Right orders a channel dredged, Enter hurries it, and Left cancels it" {
  var player = ViewPlayer {}
  expect player.press("\t").contains("Dredging to 7.5m takes 24 h")
  expect line_with(player.press(right + right), "▸").contains("8.0m #1")
  expect line_with(player.press(down + right), "▸").contains("7.5m #2")
  expect player.press("\r").contains("Dredger: Narrows, then 1 more")
  expect player.press(left).contains("Dredger: The Bar")

  player.state.game.advance(2 * calendar.day)
  screen = player.press("")
  expect screen.contains("The Bar 8.0") and screen.contains("Dredger: idle")
}

test "Right and Left change a tug's station" {
  var player = ViewPlayer {}
  expect line_with(player.press("\t\t" + down), "▸").contains("Mabel   Box Quay   idle")
  expect line_with(player.press(right), "▸").contains("Mabel   Ore Jetty  moving")
  expect player.press(left + left).contains("Bar 0, Box 60, Ore 95, Car 60, Town 95")
}

test "the tide table opens on the selected ship, and can be asked about others" {
  var player = ViewPlayer {}
  ship = player.state.game.harbor.calls[1].ship
  asked = "needs {tide.meters(ship.depth)}m can start in for the {ship.berth.title}"
  expect player.press(down + "t").contains(asked)
  expect not player.press(up + right).contains(asked) and player.press(down + left).contains(asked)
  expect player.press("t").contains("The Bar")
}

test "with no ships, the tide table opens on 9 m for the Ore Jetty, and stops at 20 m" {
  var player = at_ship("Albatross", 0)
  expect player.press(" " + "xy".repeat(7) + "t")
    .contains("When a ship that needs 9.0m can start in for the Ore Jetty")
  expect player.press(up.repeat(115)).contains("needs 20.0m")
  expect player.press(down).contains("needs 19.9m")
}
