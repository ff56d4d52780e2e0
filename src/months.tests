// The reports of months that have been played, and the end of a game.
import ./app { App }
import ./pilot { Obstacle }
import ./screen/paint
import ./testing/keystrokes { left, right }
import ./testing/reading { causes, figure, figures }
import ./testing/view_player { ViewPlayer, at_ship }

test "a report with no delays yet can be read" {
  var player = ViewPlayer {}
  expect player.press("r").contains("Ships waited 0 h in all")
}

test "the report of a month that's under way has its news, and the upkeep that's due" {
  var player = at_ship("Albatross", 0)
  screen = player.press(" r")
  expect screen.contains("Report for April, so far")
  expect screen.contains(" 0 ships sailed. None gave up.")
  expect screen.lines()[21].trim() == "Coasters crowd in after the winter."
  expect screen.lines()[22].trim() == "Upkeep of $80,000 is due at the month's end."
}

test "the clock stops at the month's end for a report, which has each kind of delay" {
  var player = ViewPlayer {}
  _ = player.press("4")
  screen = player.finish_month()
  expect screen.contains("1 May 00:00") and screen.contains("Report for April\n")

  april = player.state.game.harbor.ledger.closed[0]
  for (title, obstacle) in [("Mud", Obstacle.mud), ("Berths", :berth), ("Busy tugs", :tugs)] {
    hours = (april.delay_from(obstacle) + 30) / 60
    expect hours > 0 and figure(screen, title) == hours.with_commas()
    expect screen.contains(" {hours.with_commas()} h ")
  }

  expect figure(screen, "Closing purse") == paint.money(player.state.game.harbor.ledger.purse())
  expect player.wait(5).contains("1 May 00:00")
  expect player.press(right + right).contains("Report for May, so far")
  expect player.press(left + left).contains("Report for April")
  _ = player.press("\r")
  expect player.wait(1).contains("1 May 01:30")
}

test "the report shows each sum of money beside its own title" {
  var player = ViewPlayer {}
  player.state.game.give(:deeper(:bar))
  _ = player.press("4")
  screen = player.finish_month()
  april = player.state.game.harbor.ledger.closed[0]
  (title, amount) = each(
    ("Opening purse", 150_000),
    ("Harbor dues", april.dues),
    ("Costs", april.closing() - april.opening - april.dues),
    ("Closing purse", april.closing()),
    ("Paid for delays", -april.spent(:waiting)),
    ("Tug fuel", -april.spent(:fuel)),
    ("Dredging", -april.spent(:dredging)),
    ("Upkeep", -80_000),
  )

  expect amount != 0 and figure(screen, title) == paint.money(amount)
}

// April's report, for a player who gives no orders.
fn report_when_idle(seed: Int) -> Text {
  var player = ViewPlayer { state: App.new(seed) }
  _ = player.press("\r4")
  player.finish_month()
}

test "April's report has no weeks of waiting behind a ship that was brought in with no way out" {
  (seed, ships, hours, purse) = each(
    (7, "90 ships sailed. 21 gave up", "1,204 849 39 18 15", "$140,866"),
    (6, "79 ships sailed. 18 gave up", "785 607 45 29 25", "$143,530"),
  )

  april = report_when_idle(seed)
  expect april.contains(ships) and figures(april, causes).join(" ") == hours
  expect figure(april, "Closing purse") == purse
}

test "the report doesn't blame busy tugs for a ship that mud would have shut in" {
  april = report_when_idle(2)
  expect figures(april, causes) == ["1,269", "639", "94", "11", "0"]
  expect figure(april, "Closing purse") == "$151,595"
}

test "the report leaves the blame with a cause for the one tide that follows" {
  april = report_when_idle(1)
  expect figures(april, causes) == ["899", "677", "135", "5", "1"]
  expect figure(april, "Closing purse") == "$172,212"
}

test "a cause that shows no hours has nothing after it or below it" {
  april = report_when_idle(23)
  lines = april.lines().map(line => line.words().list().join(" "))
  expect lines[11..15]
    == ["Low tide 15 h ▆ 1%", "Too little water even over bare rock.", "Wind 0 h", ""]
  expect figure(april, "Closing purse") == "$180,787"
}

test "a harbor that's left to silt up ends in dismissal, and then only the reports can be read" {
  set_time_limit(120s)
  var player = ViewPlayer {}, was_warned = false
  while not player.state.game.is_over() {
    was_warned = player.press("").contains("You're in debt")
    _ = player.press("\r4")
    _ = player.finish_month()
  }

  expect was_warned and player.press("\r r" + right).contains("The board has dismissed you")
  _ = player.press("q")
  _ = player.finish_save(:done)
  expect player.session.has_quit()
}
