// A Session runs the view with no terminal.
import ./fairway
import ./game
import ./pilot { Obstacle }
import ./ships { Ship }
import ./testing/keystrokes { down, escape, left, right, shift_tab, up }
import ./testing/reading { causes, figure, figures, line_with }
import ./testing/samples { in_april }
import ./testing/view_player { ViewPlayer, at_ship }
import ./tugs
import ./weather

test "the clock runs at the chosen speed, and Space stops it" {
  var player = ViewPlayer {}
  expect player.press("").contains("1 Apr 00:00")
  expect player.wait(10).contains("1 Apr 01:00")
  expect player.press(" ").contains("paused")
  expect player.wait(10).contains("1 Apr 01:00")
  _ = player.press("3")
  expect player.wait(3).contains("1 Apr 02:00")
}

test "the map names each channel with its depth, and each berth" {
  var player = ViewPlayer {}
  screen = player.press("")
  expect screen.contains("The Bar 7.0") and screen.contains("Town Reach 5.0")
  expect screen.contains("Ore Jetty [ ]")
}

test "the map follows a ship in, to her berth and out again" {
  var player = ViewPlayer {}, seen = List<Text>()
  for _ in 0..300 {
    player.state.game.advance(10)
    screen = player.press("")
    for hull in [" A>", "[A]", "<A "] {
      if screen.contains(hull) { seen.push_unique(hull) }
    }
  }

  expect seen == [" A>", "[A]", "<A "]
}

test "the arrows move round the list of ships" {
  var player = ViewPlayer {}
  expect line_with(player.press(""), "▸").contains("Albatross")
  expect line_with(player.press(down), "▸").contains("Bonny Kate")
  _ = player.press(up + up)
  expect player.state.selected_call() == player.state.game.harbor.calls.size - 1
}

test "the selection stays on a ship when one above her leaves" {
  var player = ViewPlayer {}
  _ = player.press(up)
  name = player.state.game.harbor.calls[player.state.game.harbor.calls.size - 1].ship.name()
  known = player.state.game.harbor.calls[0].ship
  while player.state.game.harbor.calls[0].ship == known { player.state.game.advance(10) }
  expect line_with(player.press(""), "▸").contains(name)
}

test "a window that's too small says so, and stops the clock" {
  var player = ViewPlayer { session: ui.Session.new(each((79, 24), (80, 23), (12, 1))) }
  expect player.press("").contains("Needs 80x24")
  _ = player.wait(5)
  expect player.state.game.harbor.now == 0
}

test "Right and Left set a ship's priority, and p changes the policy" {
  var player = ViewPlayer {}
  expect player.press(down + right).contains("▸+ Bonny Kate")
  expect player.press(left + left).contains("▸- Bonny Kate")
  expect player.press("p").contains("deepest first")
  expect player.press("ppp").contains("first come")
}

test "Right orders a channel dredged, Enter hurries it, and Left cancels it" {
  var player = ViewPlayer {}
  expect player.press("\t").contains("Dredging to 7.5m takes 24 h")
  expect line_with(player.press(right + right), "▸").contains("8.0m #1")
  expect line_with(player.press(down + right), "▸").contains("7.5m #2")
  expect player.press("\r").contains("Dredger: Narrows, then 1 more")
  expect player.press(left).contains("Dredger: The Bar")

  player.state.game.advance(2 * calendar.day)
  screen = player.press("")
  expect screen.contains("The Bar 8.0") and screen.contains("Dredger: idle")
}

test "Right and Left change a tug's station" {
  var player = ViewPlayer {}
  expect line_with(player.press("\t\t" + down), "▸").contains("Mabel   Box Quay   idle")
  expect line_with(player.press(right), "▸").contains("Mabel   Ore Jetty  moving")
  expect player.press(left + left).contains("Bar 0, Box 60, Ore 95, Car 60, Town 95")
}

test "q asks before it quits" {
  var player = ViewPlayer {}
  expect player.press("q").contains("Quit?") and not player.session.has_quit()
  expect not player.press(each("n", escape)).contains("Quit?")
  _ = player.press("y")
  expect not player.session.has_quit()
  _ = player.press("qy")
  _ = player.finish_save(:done)
  expect player.session.has_quit()
}

test "the clock stops at the month's end for a report, which has each kind of delay" {
  var player = ViewPlayer {}
  _ = player.press("4")
  screen = player.finish_month()
  expect screen.contains("1 May 00:00") and screen.contains("Report for April\n")

  april = player.state.game.harbor.ledger.closed[0]
  for (title, obstacle) in [("Mud", Obstacle.mud), ("Berths", :berth), ("Busy tugs", :tugs)] {
    hours = (april.delay_from(obstacle) + 30) / 60
    expect hours > 0 and figure(screen, title) == hours.with_commas()
    expect screen.contains(" {hours.with_commas()} h ")
  }

  expect figure(screen, "Closing purse") == paint.money(player.state.game.harbor.ledger.purse())
  expect player.wait(5).contains("1 May 00:00")
  expect player.press(right + right).contains("Report for May, so far")
  expect player.press(left + left).contains("Report for April")
  _ = player.press("\r")
  expect player.wait(1).contains("1 May 01:30")
}

test "the report shows each sum of money beside its own title" {
  var player = ViewPlayer {}
  player.state.game.give(:deeper(:bar))
  _ = player.press("4")
  screen = player.finish_month()
  april = player.state.game.harbor.ledger.closed[0]
  (title, amount) = each(
    ("Opening purse", 150_000),
    ("Harbor dues", april.dues),
    ("Costs", april.closing() - april.opening - april.dues),
    ("Closing purse", april.closing()),
    ("Paid for delays", -april.spent(:waiting)),
    ("Tug fuel", -april.spent(:fuel)),
    ("Dredging", -april.spent(:dredging)),
    ("Upkeep", -80_000),
  )

  expect amount != 0 and figure(screen, title) == paint.money(amount)
}

// April's report, for a player who gives no orders.
fn report_when_idle(seed: Int) -> Text {
  var player = ViewPlayer { state: App.new(seed) }
  _ = player.press("\r4")
  player.finish_month()
}

test "April's report has no weeks of waiting behind a ship that was brought in with no way out" {
  (seed, ships, hours, purse) = each(
    (7, "90 ships sailed. 21 gave up", "1,204 849 39 18 15", "$140,866"),
    (6, "79 ships sailed. 18 gave up", "785 607 45 29 25", "$143,530"),
  )

  april = report_when_idle(seed)
  expect april.contains(ships) and figures(april, causes).join(" ") == hours
  expect figure(april, "Closing purse") == purse
}

test "the report doesn't blame busy tugs for a ship that mud would have shut in" {
  april = report_when_idle(2)
  expect figures(april, causes) == ["1,269", "639", "94", "11", "0"]
  expect figure(april, "Closing purse") == "$151,595"
}

test "the report leaves the blame with a cause for the one tide that follows" {
  april = report_when_idle(1)
  expect figures(april, causes) == ["899", "677", "135", "5", "1"]
  expect figure(april, "Closing purse") == "$172,212"
}

test "a ship's row names the cause that's being charged, with all the hours that she has waited" {
  var player = ViewPlayer { state: App { game: game.around(samples.kept_by_mud()), page: :harbor } }
  player.state.game.advance(14 * calendar.hour + 9)
  expect line_with(player.press(""), "Albatross ").contains(" tugs ")
  player.state.game.advance(2)
  expect line_with(player.press(""), "Albatross ").contains(" mud ")

  // She waited 5 h 30 min at anchor, and has been ready to sail since 02:10 on 9 April.
  player.state.game.advance(in_april(12, 0, 0) - player.state.game.harbor.now)
  screen = player.press("")
  expect screen.contains("12 Apr 00:00") and line_with(screen, "Albatross ").contains(" mud 75h")
  expect screen.contains("In 8 Apr 19:40, out 12 Apr 00:30.")
}

test "a cause that shows no hours has nothing after it or below it" {
  april = report_when_idle(23)
  lines = april.lines().map(line => line.words().list().join(" "))
  expect lines[11..15]
    == ["Low tide 15 h ▆ 1%", "Too little water even over bare rock.", "Wind 0 h", ""]
  expect figure(april, "Closing purse") == "$180,787"
}

test "a report with no delays yet can be read" {
  var player = ViewPlayer {}
  expect player.press("r").contains("Ships waited 0 h in all")
}

test "a harbor that's left to silt up ends in dismissal, and then only the reports can be read" {
  set_time_limit(120s)
  var player = ViewPlayer {}, was_warned = false
  while not player.state.game.is_over() {
    was_warned = player.press("").contains("You're in debt")
    _ = player.press("\r4")
    _ = player.finish_month()
  }

  expect was_warned and player.press("\r r" + right).contains("The board has dismissed you")
  _ = player.press("q")
  _ = player.finish_save(:done)
  expect player.session.has_quit()
}

test "the game opens on its help, with the clock stopped" {
  var player = ViewPlayer { state: App.new(42) }
  expect player.wait(5).contains("seed 42") and player.state.game.harbor.now == 0
  expect player.press("\r").contains("The Bar")
  expect player.press("?").contains("THREE TUGS AND A TIDE")
}

test "the tide table opens on the selected ship, and can be asked about others" {
  var player = ViewPlayer {}
  ship = player.state.game.harbor.calls[1].ship
  asked = "needs {tide.meters(ship.depth)}m can start in for the {ship.berth.title}"
  expect player.press(down + "t").contains(asked)
  expect not player.press(up + right).contains(asked) and player.press(down + left).contains(asked)
  expect player.press("t").contains("The Bar")
}

test "the tide table shows a deep ship's chances at springs, and none at neaps" {
  var player = ViewPlayer {}
  player.state.page = :tides(app.Query { depth: 1000, berth: :ore_jetty })
  screen = player.press("")
  expect line_with(screen, "springs").contains("·░") and line_with(screen, "springs").contains("░·")
  expect line_with(screen, "neaps").contains("·") and not line_with(screen, "neaps").contains("░")
}

type Choices = List<u8> where it.size <= 30

test "no run of keys makes the screen fail, at any size" (choices: Choices, columns: u8, rows: u8) {
  set_time_limit(120s)
  var player = ViewPlayer {}
  for choice in choices {
    _ = player.wait(1)
    events = player.session.active_events()
    player.session.send_event(events[choice % events.size])
  }

  player.session.resize((columns, rows))
  _ = player.press("")
}

test "the twelfth report gives the board's verdict" {
  var books = ledger.Ledger.new()
  for month in calendar.Month.all[1..] + [calendar.Month.april] {
    books.record_sailing(Ship { ..samples.ship(:ore, :ore_jetty), dues: 130_000 })
    books.close_month(month)
  }

  var frame = Frame.new((80, 22))
  report.draw(edit frame, books, 11, months_played_again: 12)
  expect frame.text().contains("Report for March")
    and frame.text().contains("with $750,000 in the purse")
  expect frame.text().contains("Admiral of the Tides")
  expect frame.text().contains("Months played again: 12")
}

test "b asks before it goes back, and n changes nothing" {
  var player = ViewPlayer {}
  _ = player.press("\t" + right)
  _ = player.wait(10)
  report = player.press("r")
  expect player.press("b").contains("Go back to 1 April, and lose all that came after?")
  expect player.press(each("n", escape)) == report
  expect player.state.game.orders.size == 1 and player.state.game.months_played_again == 0

  screen = player.press("by")
  expect screen.contains("1 Apr 00:00 paused") and screen.contains("Dredger: idle")
}

test "going back lifts a dismissal, and the last report counts how often" {
  set_time_limit(120s)
  var player = ViewPlayer { state: App.new(7) }
  dismissal = player.finish_game()
  expect dismissal.contains("Report for July") and not dismissal.contains("Months played again")

  expect player.press(left + "by").contains("1 Jun 00:00 paused")
  expect player.press("r" + right).contains("Report for June, so far")
  expect not player.press("byr" + left).contains("Months played again")
  again = player.finish_game()
  expect again.contains("The board has dismissed you.  Months played again: 2")
  expect again.lines()[..21] == dismissal.lines()[..21]
  expect not player.press(left).contains("Months played again")
}

test "a finished game resumes on its last report, which says how to start another" {
  set_time_limit(120s)
  var player = ViewPlayer { state: App.new(7) }
  last_report = player.finish_game()
  expect last_report.contains("Start again with --new.")
  player.state = App.resuming(player.state.game, :slow, new_seed: none)
  expect player.press("") == last_report

  player.state = App.resuming(player.state.game, :slow, new_seed: 3)
  expect player.press("").contains("seed 7, finished on 1 Aug 00:00")
  expect player.press("n") == last_report
}

test "s says that the game is saved once it is, on any page, and then stops saying so" {
  var player = ViewPlayer {}
  _ = player.press(each("", "?", "t", "r") + "s")
  expect not player.wait(5).contains("Saved")
  expect player.finish_save(:done).contains("Saved")
  expect not player.wait(20).contains("Saved")
}

test "play goes on while a save is being written" {
  var player = ViewPlayer {}
  _ = player.press("s")
  expect player.wait(10).contains("1 Apr 01:00 >>") and player.press("p").contains("deepest first")
}

test "a save that fails says why, until one works" {
  var player = ViewPlayer {}
  _ = player.press("s")
  _ = player.finish_save(:done)
  expect not player.press("s").contains("Saved")
  screen = player.finish_save(:failed("the disk is full"))
  expect screen.contains("Can't save: the disk is full.") and not screen.contains("Saved")
  expect player.wait(30).contains("Can't save") and player.state.is_running()

  _ = player.press("rby")
  expect not player.finish_save(:done).contains("Can't save")
}

test "a month's end saves the game, and its report says so only if that fails" {
  var player = ViewPlayer {}
  _ = player.press("4")
  report = player.finish_month()
  if each(true, false) {
    expect player.finish_save(:done) == report
  } else {
    lines = player.finish_save(:failed("access is denied")).lines()
    expect lines[3].trim() == "Can't save: access is denied." and report.lines()[3].is_blank()
  }
}

test "the help and each line of keys tell of the new keys, and fit" {
  var player = ViewPlayer {}
  for _ in app.Tab.all {
    expect player.press("\t").contains("t tides  r report  s save  ? help")
  }

  expect player.press("r").contains("b play this month again  s save  Enter back to the harbor")
  help_page = player.press("r?")
  expect help_page.contains("b plays that month again.") and help_page.contains("when you quit.")
  expect help_page.contains("Keys 1 to 4") and help_page.contains("x gives up")
}

test "q waits for its save, and asks whether to quit anyway if that fails" {
  var player = ViewPlayer {}
  _ = player.press("qyy")
  expect player.wait(5).contains("1 Apr 00:00 paused") and not player.session.has_quit()
  screen = player.finish_save(:failed("the disk is full"))
  expect screen.contains("Quit anyway") and screen.contains("the disk is full")
  expect not player.session.has_quit()

  _ = player.press("n")
  expect player.wait(10).contains("1 Apr 01:00") and not player.session.has_quit()
  _ = player.press("qy")
  _ = player.finish_save(:failed("the disk is full"))
  _ = player.press("y")
  expect player.session.has_quit()
}

test "the screen says that it's working while a game is resumed, and q stops that" {
  var session = ui.Session.new((80, 24))
  frame = session.render((edit provider) => with ui.View = edit provider { show_working() })
  expect frame.text().contains("Working") and not session.has_quit()
  session.send_keys("q")
  _ = session.render((edit provider) => with ui.View = edit provider { show_working() })
  expect session.has_quit()
}

test "x asks with her name and the fee, stops the clock, and changes nothing at n or Esc" {
  var player = at_ship("Dunlin", 0)
  before = player.press("")
  expect line_with(before, "▸").contains("due 04:50") and before.contains("pays $5,650")
  expect player.press("x")
    .contains("Turn Dunlin away, for a fee of $1,130?  y turn her away  n keep her")
  expect player.wait(10).contains("1 Apr 00:00 paused")
  expect player.press(each("n", escape)) == before and before.contains("$150,000")
  expect player.state.game.orders.is_empty()
  expect figure(player.finish_april(), "Closing purse") == "$140,866"
}

test "y turns her away at once, and the report counts her apart" {
  var player = at_ship("Dunlin", 0)
  screen = player.press("xy")
  expect not screen.contains("Dunlin") and line_with(screen, "▸").contains("Eider")
  expect screen.contains("$148,870") and player.state.is_running()

  april = player.finish_april()
  expect april.contains("90 ships sailed. 20 gave up, 1 turned away, taking $91,350 elsewhere.")
  expect figures(april, ["Mud", "Berths", "Paid for delays", "Turning away", "Closing purse"])
    == ["1,161", "845", "-$76,534", "-$1,130", "$142,616"]
}

// Whether the map shows a ship at anchor that has this letter.
fn is_at_anchor(screen: Str, letter: Char) -> Bool {
  screen.lines()[1..=map.rows].any(line => line.char_list().first_items(12).has(letter))
}

test "a ship at anchor leaves the map, and her wait so far stays on the books" {
  var player = at_ship("Dunlin", in_april(2, 0, 0))
  before = player.press("")
  expect line_with(before, "▸").contains(" 19h") and before.contains("$153,244")
  after = player.press("xy")
  expect after.contains("$152,114") and is_at_anchor(before, 'D') and not is_at_anchor(after, 'D')

  april = player.finish_april()
  expect figures(april, ["Mud", "Paid for delays", "Closing purse"])
    == ["1,180", "-$77,684", "$141,466"]
}

test "another ship gets her berth before the clock moves" {
  var player = at_ship("Eider", in_april(2, 0, 0))
  expect player.press("").contains("In 2 Apr 01:30")
  expect player.press(down + down).contains("In 2 Apr 15:00")
  expect player.press(up + up + "x").contains("Turn Eider away, for a fee of $710?")
  screen = player.press("y" + down)
  expect line_with(screen, "▸").contains("Gannet") and screen.contains("2 Apr 00:00")
  expect screen.contains("In 2 Apr 01:40, out 2 Apr 15:00.")

  april = player.finish_april()
  expect april.contains("89 ships sailed. 21 gave up, 1 turned away, taking $94,900 elsewhere.")
  expect figure(april, "Berths") == "747" and figure(april, "Closing purse") == "$139,806"
}

const too_late = "Too late to turn her away."
const tug_has_set_off = "Too late to turn her away: a tug has set off for her."

test "it's too late for a ship that's sailing or at her berth" {
  (name, minute, status) =
    each(("Fulmar", in_april(2, 0, 0), "sailing"), ("Albatross", in_april(1, 6, 0), "at berth"))
  var player = at_ship(name, minute)
  screen = player.press("x")
  expect line_with(screen, "▸").contains(status) and screen.contains(too_late)
  expect player.state.is_running()
  _ = player.press("y")
  expect player.state.game.orders.is_empty()
  expect figure(player.finish_april(), "Closing purse") == "$140,866"
}

test "it's too late for a ship that's still due, once a tug has set off for her" {
  tall = samples.ship(:cars, :car_pier)
  var port = samples.harbor_with([tall], samples.blowing(:north, 16))
  port.advance(tall.arrives - 1)
  var player = ViewPlayer { state: App { game: game.around(port), page: :harbor } }
  screen = player.press("x")
  expect line_with(screen, "▸").contains("due 10:00") and screen.contains(tug_has_set_off)
}

test "it says why it's too late for a ship at anchor, and not for one that's coming in" {
  var player = at_ship("Vega", in_april(6, 5, 40))
  screen = player.press("x")
  expect screen.contains("In 6 Apr 06:50") and screen.contains(tug_has_set_off)
  expect line_with(player.select("Whimbrel"), "▸").contains("coming in")
  expect player.press("x").contains(too_late)
}

test "x speaks of a tug just when one is out for a ship that hasn't moved" (
  wind: weather.Wind,
  berth: fairway.Berth,
  station: tugs.Station,
  is_deep: Bool,
) {
  tall = samples.ship(:cars, berth, if is_deep { 850 } else { 400 })
  var port = samples.harbor_with([tall], weather.Weather.steady(wind))
  for tug in 0..tugs.count { port.station_tug(tug, station) }
  var state = App { game: game.around(port), page: :harbor }, has_moved = false
  while not state.game.harbor.calls.is_empty() {
    (diary, now) = (state.game.harbor.diary, state.game.harbor.now)
    if diary.visit_of(tall)?.position(now) is not none { has_moved = true }
    is_tug_out = [0, 1, 2].any(tug => diary.job_of(tug, now) is not none)
    state.ask_to_turn_away()
    expect (keys_for(state) == too_late) == has_moved
    expect (keys_for(state) == tug_has_set_off) == (is_tug_out and not has_moved)
    (state.question, state.refusal) = (none, none)
    state.game.advance(1)
  }
}

test "it says that it's too late for two seconds after the last x, or until another key" {
  var player = at_ship("Fulmar", in_april(2, 0, 0))
  _ = player.press(" x")
  expect player.wait(15).contains(too_late) and player.press("x").contains(too_late)
  expect player.wait(19).contains(too_late) and player.wait(1).contains("Tab list")
  screen = player.press("x" + down)
  expect not screen.contains(too_late) and line_with(screen, "▸").contains("Gannet")
}

test "saying that it's too late doesn't hide why a save failed" {
  var player = at_ship("Fulmar", in_april(2, 0, 0))
  _ = player.press("sx")
  screen = player.finish_save(:failed("the disk is full"))
  expect screen.contains(too_late) and screen.contains("Can't save")
  expect player.wait(30).contains("Can't save")
}

test "all seven ships can be turned away, and then x does nothing" {
  var player = at_ship("Albatross", 0)
  screen = player.press("xy".repeat(7))
  expect screen.contains("$146,050") and screen.contains("No ships are expected.")
  expect player.press("x") == screen

  april = player.finish_april()
  expect april.contains("84 ships sailed. 20 gave up, 7 turned away")
  expect figure(april, "Turning away") == "-$3,950" and figure(april, "Closing purse") == "$131,417"
}

test "x does nothing in the other lists, or on the other pages" {
  var player = at_ship(each("Eider", "Fulmar"), in_april(2, 0, 0))
  screen = player.press(each("\t", "\t\t", "?", "t", "r"))
  expect player.press("x") == screen
}

test "the help tells of x" {
  var player = ViewPlayer {}
  expect player.press("?")
    .contains("x     turn the selected ship away, for a fee of a fifth of her dues")
}

test "a routine plan doesn't take a ship's way out, under a standing policy" {
  var player = at_ship("Bonny Kate", 0, seed: 85)
  expect player.press(" ppp").contains("shortest stay first")
  while not line_with(player.press(""), "▸").contains("sailing") {
    expect player.press("").contains(", out ")
    player.state.game.advance(10)
  }

  expect player.press("").contains("2 Apr 16:20 paused")
  april = player.finish_april()
  expect april.contains("89 ships sailed. 19 gave up")
  expect figures(april, causes) == ["952", "649", "81", "15", "0"]
  expect figure(april, "Closing purse") == "$149,998"
}

test "a ship that's marked last keeps her way out" {
  var player = at_ship("Nereid", in_april(20, 13, 10), seed: 3)
  expect player.press(left).contains("▸- Nereid")
  for (name, time) in [("Nereid", "18:20"), ("Quest", "19:30"), ("Redshank", "16:20")] {
    expect player.select(name).contains("out 20 Apr {time}.")
  }

  april = player.finish_april()
  expect april.contains("98 ships sailed. 10 gave up")
  expect figure(april, "Closing purse") == "$180,538"
  _ = player.press("\r")
  expect figure(player.finish_month(), "Closing purse") == "$91,000"
}

const not_now = "Not now: Nereid could lose her way out."

test "a change of station that would shut a ship in is refused, and changes nothing" {
  var player = at_ship("Nereid", in_april(20, 16, 40), seed: 3)
  before = copy player.state.game
  screen = player.press("\t\t" + left)
  expect screen.contains(not_now) and line_with(screen, "▸").contains("Hector  The Bar")
  expect player.state.is_running()
  game.expect_same_play(player.state.game, before)
  expect figure(player.finish_april(), "Closing purse") == "$180,538"
}

test "it says so for two seconds after the last try, or until another key" {
  var player = at_ship("Nereid", in_april(20, 16, 40), seed: 3)
  _ = player.press(" \t\t" + left)
  expect player.wait(15).contains(not_now) and player.press(left).contains(not_now)
  expect player.wait(19).contains(not_now) and player.wait(1).contains("Tab list")
  screen = player.press(left + down)
  expect not screen.contains(not_now) and line_with(screen, "▸").contains("Mabel")
}

test "the same change of station is made while there's time for it" {
  var player = at_ship("Nereid", in_april(20, 13, 10), seed: 3)
  screen = player.press("\t\t" + left)
  expect not screen.contains("Not now") and line_with(screen, "▸").contains("Hector  Town Quay")
  expect figure(player.finish_april(), "Closing purse") == "$177,347"
}

test "Shift-Tab goes round the lists backward" {
  var player = at_ship("Albatross", 0)
  expect player.press(" ").contains("[Ships]")
  for title in ["[Tugs]", "[Channels]", "[Ships]"] {
    expect player.press(shift_tab).contains(title)
  }
}

test "each channel's row says how fast it silts" {
  var player = at_ship("Albatross", 0)
  rates = player.press(" \t").words().filter(word => word.ends_with("/mo")).join(" ")
  expect rates == "1.1/mo 0.3/mo 0.7/mo 0.5/mo 0.9/mo 0.6/mo"
}

test "the report of a month that's under way has its news, and the upkeep that's due" {
  var player = at_ship("Albatross", 0)
  screen = player.press(" r")
  expect screen.contains("Report for April, so far")
  expect screen.contains(" 0 ships sailed. None gave up.")
  expect screen.lines()[21].trim() == "Coasters crowd in after the winter."
  expect screen.lines()[22].trim() == "Upkeep of $80,000 is due at the month's end."
}

test "with no ships, the tide table opens on 9 m for the Ore Jetty, and stops at 20 m" {
  var player = at_ship("Albatross", 0)
  expect player.press(" " + "xy".repeat(7) + "t")
    .contains("When a ship that needs 9.0m can start in for the Ore Jetty")
  expect player.press(up.repeat(115)).contains("needs 20.0m")
  expect player.press(down).contains("needs 19.9m")
}

// The rows of the list of ships, in the smallest window.
fn ship_rows(screen: Str) -> List<Text> { screen.lines()[14..22].map(line => "{line}") }

test "a long list scrolls with the selection, and an arrow shows where there's more" {
  var player = at_ship("Nereid", in_april(20, 13, 10), seed: 3)
  expect player.state.game.harbor.calls.size == 9
  top = ship_rows(player.press(""))
  expect top[0].contains("▸  Nereid") and top[7].contains("Vega") and top[7].contains("↓")
  expect not top.any(row => row.contains("↑"))

  bottom = ship_rows(player.press(up))
  expect bottom[0].contains("Petrel") and bottom[0].contains("↑")
  expect bottom[7].contains("▸  Whimbrel") and not bottom.any(row => row.contains("↓"))
}

test "each tug's row says what she's doing" {
  var player = at_ship("Vega", in_april(6, 5, 40))
  screen = player.press("\t\t")
  for (name, doing) in [("Hector", " towing U "), ("Mabel", " run to V "), ("Titch", " idle ")] {
    expect line_with(screen, name).contains(doing)
  }
}
