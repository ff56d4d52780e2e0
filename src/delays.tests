// What a wait is charged to, in a running harbor.
import ./calendar { Minute, day, hour }
import ./fairway { Channel }
import ./harbor { Harbor, plan_again }
import ./ledger
import ./passage { Passage }
import ./pilot { Obstacle }
import ./ships { Ship, slot }
import ./testing/samples { blowing, harbor_with, in_april, ship }
import ./testing/watching { accounts_after, ship_named, wait_at_anchor }
import ./tugs { Station }
import ./weather { Weather, Wind }

// Lets some time pass, and returns the minutes of waiting that were charged to an obstacle in it.
fn charged_in_next(edit harbor: Harbor, minutes: Size, obstacle: Obstacle) -> Int {
  before = harbor.ledger.current.delay_from(obstacle)
  harbor.advance(minutes)
  harbor.ledger.current.delay_from(obstacle) - before
}

// What the first ship's wait is charged to at a minute, if her berth is kept for one that's `due`.
fn charge_ahead_of(early: Ship, due: Minute, minute: Minute) -> ledger.Cause? {
  favored = Ship { ..ship(:coaster, early.berth, id: 1), arrives: due }
  var harbor = harbor_with([early, favored])
  harbor.set_priority(1, :first)
  harbor.advance(minute + 1)
  expect harbor.stage(favored) is :expected
  harbor.calls[0].held_by
}

test "a ship that gives up over mud pays nothing, and the shallowest channel is named" {
  accounts = accounts_after([ship(:grain, :town_quay, 950)])
  expect accounts.ships_lost == 1 and accounts.dues == 0 and accounts.dues_lost == 1000
  expect accounts.total_delay() == 2 * day and accounts.worst(:mud) == :mud(:town_reach)

  // Until the first flood, she couldn't have come in even over bare rock.
  expect 0 < accounts.delay_from(:tide) < 4 * hour
}

test "a ship's wait goes to the mud that would shut her in, unless her berth is taken" {
  var harbor = Harbor.new(7)
  charges = wait_at_anchor(edit harbor, ship_named(harbor, "Dunlin")).values()
  expect charges.size * slot == 48 * hour
  expect charges.count(cause => cause is :mud(_)) * slot == 43 * hour + 20
  expect charges.count(cause => cause is :berth(_)) * slot == 4 * hour + 40
}

test "mud that would shut a ship in is put down to the shallowest channel on her route" {
  var harbor = Harbor.new(7)
  dunlin = ship_named(harbor, "Dunlin")
  start = in_april(2, 3, 20)
  expect Passage { ship: dunlin, way: :inbound, start }.has_water(harbor.diary.seabed)
  depths = [Channel.bar, :narrows, :north_cut, :long_reach].map(channel => {
    harbor.diary.seabed.least_depth(channel, start)
  })

  expect depths.min() == depths[2]
    and wait_at_anchor(edit harbor, dunlin)[start] == :mud(:north_cut)
}

test "waiting behind another ship is charged to the berth" {
  accounts = accounts_after([ship(:coaster, :town_quay, id: 1), ship(:coaster, :town_quay, id: 2)])
  expect accounts.delays == Map.of_pairs([(ledger.Cause.berth(:town_quay), 450)])
}

test "an empty berth is charged if it's booked before the ship's cargo would be done" {
  coaster = ship(:coaster, :ore_jetty)
  expect charge_ahead_of(coaster, 1040, 600) == :berth(:ore_jetty)
  expect charge_ahead_of(coaster, 1050, 600) is none
}

test "an empty berth is charged if it's booked before the ship would have water to sail" {
  // She has water to come in at 850. Her cargo would be done at 1280, and she could sail at 1670.
  ore = ship(:ore, :ore_jetty, 1000)
  expect charge_ahead_of(ore, 1680, 840) is some(:mud(_))
  expect charge_ahead_of(ore, 1680, 850) == :berth(:ore_jetty)
  expect charge_ahead_of(ore, 1690, 850) is none
}

test "idle tugs aren't blamed for a wait that her berth would have caused anyway" {
  // Her berth is kept for another ship from before she'd have water to sail, so no tug is sent to
  // meet her at the Bar. When the pilot plans again at 900, it's too late to send one for an hour.
  favored = Ship { ..ship(:coaster, :box_quay, id: 1), arrives: 1600 }
  var harbor = harbor_with([ship(:boxes, :box_quay, 1000), favored], blowing(:north, 16))
  harbor.set_priority(1, :first)
  harbor.station_tug(0, :box_quay)
  harbor.advance(900)

  // Her water lasts until 980.
  expect charged_in_next(edit harbor, 80, :berth) == 80
    and charged_in_next(edit harbor, 40, :mud) == 40
  expect harbor.ledger.current.delay_from(:tugs) == 0
}

test "free tugs aren't blamed for not setting off while her berth was still taken" {
  // Her berth is free from 16:00 on 3 April, but a tug would have had to set off before that. At
  // 17:20 the tugs are really busy, with Kittiwake and Nereid.
  var harbor = Harbor.new(1)
  freed = in_april(3, 16, 0)
  harbor.advance(freed)
  lodestar = ship_named(harbor, "Lodestar")
  charges = wait_at_anchor(edit harbor, lodestar).values()
  expect charges[..8].all(cause => cause == :berth(:box_quay)) and charges[8] == :tugs(:box_quay)
  expect harbor.stage(lodestar) is :inbound and harbor.now == freed + 90
}

test "a berth is still blamed after the ship that held it has gone to sea" {
  // For the tall ship to start at 1110, a tug has to set off at 1005, and the coaster isn't swung
  // off until 1010. A squall stops the next starts. The pilot plans at 1080, as the coaster leaves.
  winds = List.filled_by(48, index => {
    if index == 20 {
      Wind { from: :northwest, knots: 40 }
    } else {
      Wind { from: :north, knots: 16 }
    }
  })

  tall = ship(:boxes, :box_quay, id: 1)
  var harbor = harbor_with([ship(:coaster, :box_quay), tall], Weather.hourly(winds))
  for tug in 0..tugs.count { harbor.station_tug(tug, :town_quay) }
  harbor.advance(1079)
  expect harbor.calls[1].reasons[1110] == :berth
  harbor.advance(1)
  expect harbor.calls.size == 1
  expect wait_at_anchor(edit harbor, tall)[1110] == :berth(:box_quay)
}

test "a tide that's missed for want of tugs is charged to the tugs" {
  late = Ship { ..ship(:ore, :ore_jetty, 950, id: 2), arrives: 990 }
  expect accounts_after([late]).delay_from(:tugs) == 0

  var harbor = harbor_with([Ship { ..ship(:liner, :car_pier, id: 1), arrives: 990 }, late])
  while harbor.stage(late) is :expected | :anchored { harbor.advance(1) }
  expect harbor.ledger.current.delays.keys() == [ledger.Cause.tugs(:ore_jetty)]
  expect harbor.ledger.current.total_delay() > 8 * hour
}

test "a gale is charged to the wind" {
  accounts = accounts_after([ship(:boxes, :box_quay)], blowing(:northwest, 40))
  expect accounts.delays == Map.of_pairs([(ledger.Cause.wind, 2 * day)])
}

test "a ship that mud keeps in is charged to tugs for only 13 hours after they last stopped her" {
  var harbor = samples.kept_by_mud()
  expect charged_in_next(edit harbor, 70, :tugs) == 0
  reasons = harbor.calls[0].reasons
  expect reasons[harbor.now] == :tugs and reasons[harbor.now + slot] == :mud
  expect charged_in_next(edit harbor, 13 * hour, :tugs) == 13 * hour
  expect charged_in_next(edit harbor, 2 * day, :mud) == 2 * day
}

test "a gale that costs a ship her last high water isn't charged with the days of mud after it" {
  tall = samples.nearly_neaped()
  last_chance = in_april(9, 9, 40)
  var harbor = harbor_with([tall], samples.gale_between(last_chance - 6 * hour, last_chance + 1))
  harbor.advance(last_chance)
  expect harbor.stage(tall) is :ready and charged_in_next(edit harbor, slot, :wind) == slot
  expect charged_in_next(edit harbor, 13 * hour - slot, :wind) == 13 * hour - slot

  var twin = copy harbor
  expect charged_in_next(edit harbor, 2 * day, :wind) == 0 and harbor.stage(tall) is :ready
  expect charged_in_next(edit twin, 2 * day, :mud) == 2 * day
}

// A tall ship in a crosswind follows a coaster to her berth.
data Following { berth: fairway.Berth, depth: Middling, stations: [Station; 3], lag: Lag }
type Middling = Int where 400 <= it <= 950
type Lag = Int where 0 <= it <= 60

test "a wait is charged to the same cause, whenever the pilot plans again" (drawn: Following) {
  set_time_limit(120s)
  arrives = 10 * hour + slot * drawn.lag
  tall = Ship { ..ship(:cars, drawn.berth, drawn.depth, id: 1), arrives }
  var harbor = harbor_with([ship(:coaster, drawn.berth), tall], blowing(:north, 16))
  for tug, station in drawn.stations { harbor.station_tug(tug, station) }
  var steady = copy harbor
  usual = wait_at_anchor(edit steady, tall)

  // He plans in the last minute before each slot. He may send her sooner, with a nearer tug.
  harbor.advance(slot - 1)
  while harbor.stage(tall) is :expected | :anchored {
    plan_again(edit harbor)
    start = harbor.now + 1
    harbor.advance(slot)
    if harbor.calls.first_where(caller => caller.ship == tall)?.held_by is some(cause)
        and usual.has(start) {
      expect cause == usual[start]
    }
  }
}
