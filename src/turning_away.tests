// Turning a ship away.
import server/scenarios
import ./app { App }
import ./calendar { day, hour }
import ./call { Stage }
import ./fairway
import ./game
import ./harbor { Harbor }
import ./screen/bottom_line
import ./screen/map
import ./ships { Ship }
import ./testing/keystrokes { down, escape, up }
import ./testing/reading { figure, figures, line_with }
import ./testing/samples { harbor_with, in_april, ship }
import ./testing/terminal_player { on_a_machine, resume, start_seed_7 }
import ./testing/view_player { ViewPlayer, at_ship }
import ./testing/watching { accounts_after, order_in }
import ./tugs
import ./weather { Weather, Wind }

// Every ship that's listed in the next week.
fn week_of_ships(edit harbor: Harbor) -> Set<Ship> {
  var seen = Set<Ship>()
  for _ in 0..7 * 24 {
    seen.extend(harbor.calls.map(caller => caller.ship))
    harbor.advance(hour)
  }

  seen
}

test "a ship that's turned away leaves her berth to the next at once, and costs only her fee" {
  var harbor = harbor_with([ship(:coaster, :town_quay), ship(:coaster, :town_quay, id: 1)])
  harbor.turn_away(0)
  expect order_in(harbor) == [1] and harbor.diary.visits[0].inbound.start == 10 * hour
  harbor.advance(6 * day)
  expect harbor.ledger.purse() == accounts_after([ship(:coaster, :town_quay)]).closing() - 200
}

test "the slots that a ship has begun to wait stay on the books when she's turned away" {
  (waited, charged) = each((0, 0), (1, 10), (9, 10), (10, 10), (2 * day - 1, 2 * day))
  var harbor = harbor_with([ship(:ore, :ore_jetty, 1200)])
  harbor.advance(10 * hour + waited)
  harbor.turn_away(0)
  harbor.advance(3 * day)
  april = harbor.ledger.current
  expect april.total_delay() == charged and april.costs() == 200 + 2 * charged / 10
  expect april.ships_lost == 0 and april.ships_turned_away == 1 and april.dues_lost == 1000
}

test "it's too late to turn a ship away from the minute that a tug sets off for her" {
  // She needs a tug at the Bar. If it blows a gale until 15:00, she waits at anchor for that.
  tall = ship(:boxes, :box_quay)
  (gale_hours, stage) = each((0, Stage.expected), (15, Stage.anchored))
  (gale, breeze) = (Wind { from: :northwest, knots: 40 }, Wind { from: :north, knots: 16 })
  winds = List.filled_by(48, index => if index < gale_hours { gale } else { breeze })
  var harbor = harbor_with([tall], Weather.hourly(winds))
  for tug in 0..tugs.count { harbor.station_tug(tug, :town_quay) }
  while [0, 1, 2].all(tug => harbor.diary.job_of(tug, harbor.now) is none) {
    expect harbor.can_turn_away(tall)
    harbor.advance(1)
  }

  expect harbor.stage(tall) == stage
  while not harbor.calls.is_empty() {
    expect not harbor.can_turn_away(tall)
    harbor.advance(1)
  }
}

test "the ships that follow one that's turned away come as they would have" {
  var harbor = Harbor.new(7), usual = Harbor.new(7)
  index = each(0, 3, 6)
  gone = harbor.calls[index].ship
  harbor.turn_away(index)
  expect week_of_ships(edit harbor) == week_of_ships(edit usual).difference(Set.of([gone]))
}

test "x asks with her name and the fee, stops the clock, and changes nothing at n or Esc" {
  var player = at_ship("Dunlin", 0)
  before = player.press("")
  expect line_with(before, "▸").contains("due 04:50") and before.contains("pays $5,650")
  expect player.press("x")
    .contains("Turn Dunlin away, for a fee of $1,130?  y turn her away  n keep her")
  expect player.wait(10).contains("1 Apr 00:00 paused")
  expect player.press(each("n", escape)) == before and before.contains("$150,000")
  expect player.state.game.orders.is_empty()
  expect figure(player.finish_april(), "Closing purse") == "$140,866"
}

test "y turns her away at once, and the report counts her apart" {
  var player = at_ship("Dunlin", 0)
  screen = player.press("xy")
  expect not screen.contains("Dunlin") and line_with(screen, "▸").contains("Eider")
  expect screen.contains("$148,870") and player.state.is_running()

  april = player.finish_april()
  expect april.contains("90 ships sailed. 20 gave up, 1 turned away, taking $91,350 elsewhere.")
  expect figures(april, ["Mud", "Berths", "Paid for delays", "Turning away", "Closing purse"])
    == ["1,161", "845", "-$76,534", "-$1,130", "$142,616"]
}

// Whether the map shows a ship at anchor that has this letter.
fn is_at_anchor(screen: Str, letter: Char) -> Bool {
  screen.lines()[1..=map.rows].any(line => line.char_list().first_items(12).has(letter))
}

test "a ship at anchor leaves the map, and her wait so far stays on the books" {
  var player = at_ship("Dunlin", in_april(2, 0, 0))
  before = player.press("")
  expect line_with(before, "▸").contains(" 19h") and before.contains("$153,244")
  after = player.press("xy")
  expect after.contains("$152,114") and is_at_anchor(before, 'D') and not is_at_anchor(after, 'D')

  april = player.finish_april()
  expect figures(april, ["Mud", "Paid for delays", "Closing purse"])
    == ["1,180", "-$77,684", "$141,466"]
}

test "another ship gets the berth of one that's turned away, before the clock moves" {
  var player = at_ship("Eider", in_april(2, 0, 0))
  expect player.press("").contains("In 2 Apr 01:30")
  expect player.press(down + down).contains("In 2 Apr 15:00")
  expect player.press(up + up + "x").contains("Turn Eider away, for a fee of $710?")
  screen = player.press("y" + down)
  expect line_with(screen, "▸").contains("Gannet") and screen.contains("2 Apr 00:00")
  expect screen.contains("In 2 Apr 01:40, out 2 Apr 15:00.")

  april = player.finish_april()
  expect april.contains("89 ships sailed. 21 gave up, 1 turned away, taking $94,900 elsewhere.")
  expect figure(april, "Berths") == "747" and figure(april, "Closing purse") == "$139,806"
}

test "all seven ships can be turned away, and then x does nothing" {
  var player = at_ship("Albatross", 0)
  screen = player.press("xy".repeat(7))
  expect screen.contains("$146,050") and screen.contains("No ships are expected.")
  expect player.press("x") == screen

  april = player.finish_april()
  expect april.contains("84 ships sailed. 20 gave up, 7 turned away")
  expect figure(april, "Turning away") == "-$3,950" and figure(april, "Closing purse") == "$131,417"
}

test "x does nothing in the other lists, or on the other pages" {
  var player = at_ship(each("Eider", "Fulmar"), in_april(2, 0, 0))
  screen = player.press(each("\t", "\t\t", "?", "t", "r"))
  expect player.press("x") == screen
}

const too_late = "Too late to turn her away."
const tug_has_set_off = "Too late to turn her away: a tug has set off for her."

test "it's too late for a ship that's sailing or at her berth" {
  (name, minute, status) =
    each(("Fulmar", in_april(2, 0, 0), "sailing"), ("Albatross", in_april(1, 6, 0), "at berth"))
  var player = at_ship(name, minute)
  screen = player.press("x")
  expect line_with(screen, "▸").contains(status) and screen.contains(too_late)
  expect player.state.is_running()
  _ = player.press("y")
  expect player.state.game.orders.is_empty()
  expect figure(player.finish_april(), "Closing purse") == "$140,866"
}

test "it's too late for a ship that's still due, once a tug has set off for her" {
  tall = samples.ship(:cars, :car_pier)
  var port = samples.harbor_with([tall], samples.blowing(:north, 16))
  port.advance(tall.arrives - 1)
  var player = ViewPlayer { state: App { game: game.around(port), page: :harbor } }
  screen = player.press("x")
  expect line_with(screen, "▸").contains("due 10:00") and screen.contains(tug_has_set_off)
}

test "it says why it's too late for a ship at anchor, and not for one that's coming in" {
  var player = at_ship("Vega", in_april(6, 5, 40))
  screen = player.press("x")
  expect screen.contains("In 6 Apr 06:50") and screen.contains(tug_has_set_off)
  expect line_with(player.select("Whimbrel"), "▸").contains("coming in")
  expect player.press("x").contains(too_late)
}

test "x speaks of a tug just when one is out for a ship that hasn't moved" (
  wind: weather.Wind,
  berth: fairway.Berth,
  station: tugs.Station,
  is_deep: Bool,
) {
  tall = samples.ship(:cars, berth, if is_deep { 850 } else { 400 })
  var port = samples.harbor_with([tall], weather.Weather.steady(wind))
  for tug in 0..tugs.count { port.station_tug(tug, station) }
  var state = App { game: game.around(port), page: :harbor }, has_moved = false
  while not state.game.harbor.calls.is_empty() {
    (diary, now) = (state.game.harbor.diary, state.game.harbor.now)
    if diary.visit_of(tall)?.position(now) is not none { has_moved = true }
    is_tug_out = [0, 1, 2].any(tug => diary.job_of(tug, now) is not none)
    state.ask_to_turn_away()
    said = bottom_line.line_for(state).message
    expect (said == too_late) == has_moved
    expect (said == tug_has_set_off) == (is_tug_out and not has_moved)
    (state.question, state.refusal) = (none, none)
    state.game.advance(1)
  }
}

test "it says that it's too late for two seconds after the last x, or until another key" {
  var player = at_ship("Fulmar", in_april(2, 0, 0))
  _ = player.press(" x")
  expect player.wait(15).contains(too_late) and player.press("x").contains(too_late)
  expect player.wait(19).contains(too_late) and player.wait(1).contains("Tab list")
  screen = player.press("x" + down)
  expect not screen.contains(too_late) and line_with(screen, "▸").contains("Gannet")
}

test "saying that it's too late doesn't hide why a save failed" {
  var player = at_ship("Fulmar", in_april(2, 0, 0))
  _ = player.press("sx")
  screen = player.finish_save(:failed("the disk is full"))
  expect screen.contains(too_late) and screen.contains("Can't save")
  expect player.wait(30).contains("Can't save")
}

test "a ship that's turned away stays gone in a resumed game, until going back" with scenarios {
  set_time_limit(120s)
  on_a_machine(() => {
    var player = start_seed_7()
    _ = player.press("3", "2 Apr 00:00 >>>")
    _ = player.press(" " + down + "x", "Turn Eider away")
    _ = player.press("y", "$152,534")
    player.quit()

    player = resume("2 Apr 00:00 paused")
    screen = player.screen()
    expect screen.contains("$152,534")
      and screen.contains("Gannet")
      and not screen.contains("Eider")
    expect figure(player.finish_month("April"), "Closing purse") == "$139,806"

    expect player.press("by", "1 Apr 00:00 paused").contains("$150,000")
    expect player.press(down.repeat(4), "▸  Eider").contains("Eider       9.1m Box   due 11:20")
    expect figure(player.finish_month("April"), "Closing purse") == "$140,866"
  })
}
