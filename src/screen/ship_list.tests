import ../calendar { Minute, day, hour }
import ../game
import ../ships { Ship }
import ../testing/keystrokes { up }
import ../testing/reading { line_with }
import ../testing/samples { gale_between, harbor_with, in_april, kept_by_mud, ship }
import ../testing/view_player { ViewPlayer, at_ship }

fn is_red(caller: Ship, now: Minute) -> Bool {
  var port = harbor_with([caller])
  port.advance(now)
  status(port, port.calls[0]).1 == paint.alarm
}

test "a ship is red if she has no way in, and not if she only has to wait" {
  now = each(0, 11 * hour)
  expect is_red(ship(:ore, :ore_jetty, 1200), now)
  expect not is_red(ship(:ore, :ore_jetty, 1000), now)
}

test "a ship that mud keeps at her berth isn't red, since she's booked out" {
  var port = kept_by_mud()
  port.advance(each(0, 2 * day))
  expect port.stage(port.calls[0].ship) is :ready and status(port, port.calls[0]).1 != paint.alarm
}

fn line_for(port: Harbor, id: Size) -> Text {
  detail(App { game: game.around(port), selected_ship: id })
}

test "a ship that's refused for lack of a way out is red, and her line says so" {
  port = Harbor.new(7)
  dunlin = port.calls[3]
  expect dunlin.ship.name() == "Dunlin" and status(port, dunlin).1 == paint.alarm
  expect line_for(port, 3).ends_with("No way out! She gives up 3 Apr 04:50.")
}

test "a ship that never has water to come in has no way in" {
  port = Harbor.new(11)
  expect port.calls[1].ship.name() == "Bonny Kate"
  expect line_for(port, 1).ends_with("No way in! She gives up 3 Apr 02:50.")
}

test "her line says that there's no way out only while such a start is still to come" {
  // A gale sets in at 16:00 for good. She can start in until 14:30, and the pilot plans at 15:00.
  var port = harbor_with([ship(:boxes, :box_quay)], gale_between(16 * hour, 30 * day))
  port.advance(14 * hour + 29)
  expect line_for(port, 0).contains("No way out!")
  port.advance(each(1, hour))
  expect line_for(port, 0).contains("No way in!") and status(port, port.calls[0]).1 == paint.alarm
}

test "her line goes by the pilot's latest plan" {
  // Once the coaster is put first, the berth is taken for every start that the gale leaves her.
  callers = [ship(:boxes, :box_quay), ship(:coaster, :box_quay, id: 1)]
  var port = harbor_with(callers, gale_between(16 * hour, 30 * day))
  expect line_for(port, 0).contains("No way out!")
  port.set_priority(1, :first)
  expect line_for(port, 0).contains("No way in!")
}

test "a ship's row names the cause that's being charged, with all the hours that she has waited" {
  var player = ViewPlayer { state: App { game: game.around(samples.kept_by_mud()), page: :harbor } }
  player.state.game.advance(14 * calendar.hour + 9)
  expect line_with(player.press(""), "Albatross ").contains(" tugs ")
  player.state.game.advance(2)
  expect line_with(player.press(""), "Albatross ").contains(" mud ")

  // She waited 5 h 30 min at anchor, and has been ready to sail since 02:10 on 9 April.
  player.state.game.advance(in_april(12, 0, 0) - player.state.game.harbor.now)
  screen = player.press("")
  expect screen.contains("12 Apr 00:00") and line_with(screen, "Albatross ").contains(" mud 75h")
  expect screen.contains("In 8 Apr 19:40, out 12 Apr 00:30.")
}

// The rows of the list of ships, in the smallest window.
fn ship_rows(screen: Str) -> List<Text> { screen.lines()[14..22].map(line => "{line}") }

test "a long list scrolls with the selection, and an arrow shows where there's more" {
  var player = at_ship("Nereid", in_april(20, 13, 10), seed: 3)
  expect player.state.game.harbor.calls.size == 9
  top = ship_rows(player.press(""))
  expect top[0].contains("▸  Nereid") and top[7].contains("Vega") and top[7].contains("↓")
  expect not top.any(row => row.contains("↑"))

  bottom = ship_rows(player.press(up))
  expect bottom[0].contains("Petrel") and bottom[0].contains("↑")
  expect bottom[7].contains("▸  Whimbrel") and not bottom.any(row => row.contains("↓"))
}
