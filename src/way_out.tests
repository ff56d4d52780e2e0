// A ship is only brought in if she has a way out, and no order or plan takes that from her.
import server/scenarios { write_file }
import ./calendar { day, hour }
import ./game { Game }
import ./harbor { Harbor }
import ./history { History }
import ./priority { Policy, Priority }
import ./save { Save }
import ./ships { slot }
import ./testing/keystrokes { down, left }
import ./testing/lookout { Lookout }
import ./testing/meddler { meddle }
import ./testing/reading { causes, figure, figures, line_with }
import ./testing/samples { harbor_with, in_april }
import ./testing/terminal_player { on_a_machine, resume, saved_game }
import ./testing/view_player { at_ship }
import ./testing/watching { ship_named, wait_at_anchor }

test "a ship that would have no way out is left at anchor, and gives up" {
  var harbor = Harbor.new(7)
  dunlin = ship_named(harbor, "Dunlin")
  while harbor.now < dunlin.gives_up_at() {
    expect harbor.diary.visit_of(dunlin) is none
    harbor.advance(slot)
  }

  expect harbor.calls.all(caller => caller.ship != dunlin)
}

test "no priority or policy brings in a ship that has no way out" {
  var harbor = Harbor.new(7)
  dunlin = ship_named(harbor, "Dunlin")
  harbor.set_priority(dunlin.id, each(Priority.all))
  harbor.set_policy(each(Policy.all))
  _ = wait_at_anchor(edit harbor, dunlin)
  expect harbor.stage(dunlin) is :gave_up
}

test "once dredging has opened a way out, the next plan books her" {
  var harbor = Harbor.new(7)
  dunlin = ship_named(harbor, "Dunlin")
  harbor.order_deeper(:long_reach)
  expect harbor.dredger.orders[0].target == 700
  while harbor.diary.visit_of(dunlin) is none and harbor.now < 2 * day { harbor.advance(1) }

  visit = harbor.diary.visit_of(dunlin) else panic("she wasn't booked")
  expect harbor.now == in_april(2, 3, 0) and visit.inbound.start == in_april(2, 3, 20)
  harbor.advance(13 * hour)
  expect harbor.diary.visit_of(dunlin)?.outbound?.start == in_april(2, 15, 50)
}

test "a ship that's put off keeps her berth, and sails when there's water again" {
  deep = samples.nearly_neaped()
  var harbor = harbor_with([deep]), lookout = Lookout.new(harbor)
  lookout.watch(edit harbor, samples.kept_by_mud().now)
  meddle(edit harbor, :station(0, :ore_jetty), edit lookout)
  meddle(edit harbor, :station(2, :bar), edit lookout)
  lookout.watch(edit harbor, in_april(12, 0, 0) - harbor.now)
  expect harbor.stage(deep) is :ready and not harbor.diary.has_berth(:box_quay, 0, harbor.now)
  lookout.watch(edit harbor, hour)
  expect lookout.sailed.has(deep.id)
}

test "the tugs that a ship needs for her last water can't be sent away" {
  deep = samples.last_before_neaps()
  var harbor = harbor_with([deep])
  harbor.advance(in_april(6, 18, 10))
  harbor.station_tug(0, :ore_jetty)
  expect harbor.shut_in_by(2, :bar) == deep
}

test "a routine plan doesn't take a ship's way out, under a standing policy" {
  var player = at_ship("Bonny Kate", 0, seed: 85)
  expect player.press(" ppp").contains("shortest stay first")
  while not line_with(player.press(""), "▸").contains("sailing") {
    expect player.press("").contains(", out ")
    player.state.game.advance(10)
  }

  expect player.press("").contains("2 Apr 16:20 paused")
  april = player.finish_april()
  expect april.contains("89 ships sailed. 19 gave up")
  expect figures(april, causes) == ["952", "649", "81", "15", "0"]
  expect figure(april, "Closing purse") == "$149,998"
}

test "a ship that's marked last keeps her way out" {
  var player = at_ship("Nereid", in_april(20, 13, 10), seed: 3)
  expect player.press(left).contains("▸- Nereid")
  for (name, time) in [("Nereid", "18:20"), ("Quest", "19:30"), ("Redshank", "16:20")] {
    expect player.select(name).contains("out 20 Apr {time}.")
  }

  april = player.finish_april()
  expect april.contains("98 ships sailed. 10 gave up")
  expect figure(april, "Closing purse") == "$180,538"
  _ = player.press("\r")
  expect figure(player.finish_month(), "Closing purse") == "$91,000"
}

const not_now = "Not now: Nereid could lose her way out."

test "a change of station that would shut a ship in is refused, and changes nothing" {
  var player = at_ship("Nereid", in_april(20, 16, 40), seed: 3)
  before = copy player.state.game
  screen = player.press("\t\t" + left)
  expect screen.contains(not_now) and line_with(screen, "▸").contains("Hector  The Bar")
  expect player.state.is_running()
  game.expect_same_play(player.state.game, before)
  expect figure(player.finish_april(), "Closing purse") == "$180,538"
}

test "a refused change of station shows for two seconds after the last try, or until another key" {
  var player = at_ship("Nereid", in_april(20, 16, 40), seed: 3)
  _ = player.press(" \t\t" + left)
  expect player.wait(15).contains(not_now) and player.press(left).contains(not_now)
  expect player.wait(19).contains(not_now) and player.wait(1).contains("Tab list")
  screen = player.press(left + down)
  expect not screen.contains(not_now) and line_with(screen, "▸").contains("Mabel")
}

test "a tug that a ship will need is still sent away, while there's time for it" {
  var player = at_ship("Nereid", in_april(20, 13, 10), seed: 3)
  screen = player.press("\t\t" + left)
  expect not screen.contains("Not now") and line_with(screen, "▸").contains("Hector  Town Quay")
  expect figure(player.finish_april(), "Closing purse") == "$177,347"
}

test "a change of station that's refused isn't saved" with scenarios {
  set_time_limit(120s)
  on_a_machine(() => {
    var played = Game.new(3)
    played.advance(in_april(20, 16, 40))
    before = Save.new(History.of(played), :steady).to_bytes()
    write_file("game", before)
    var player = resume("20 Apr 16:40 paused")
    _ = player.press("\t\t" + left, "Not now: Nereid could lose her way out.")
    player.quit()
    expect saved_game() == before

    player = resume("20 Apr 16:40 paused")
    expect figure(player.finish_month("April"), "Closing purse") == "$180,538"
  })
}
