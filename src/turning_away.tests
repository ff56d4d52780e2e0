// Turning a ship away.
import ./calendar { day, hour }
import ./call { Stage }
import ./harbor { Harbor }
import ./ships { Ship }
import ./testing/samples { harbor_with, ship }
import ./testing/watching { accounts_after, order_in }
import ./tugs
import ./weather { Weather, Wind }

// Every ship that's listed in the next week.
fn week_of_ships(edit harbor: Harbor) -> Set<Ship> {
  var seen = Set<Ship>()
  for _ in 0..7 * 24 {
    seen.extend(harbor.calls.map(caller => caller.ship))
    harbor.advance(hour)
  }

  seen
}

test "a ship that's turned away leaves her berth to the next at once, and costs only her fee" {
  var harbor = harbor_with([ship(:coaster, :town_quay), ship(:coaster, :town_quay, id: 1)])
  harbor.turn_away(0)
  expect order_in(harbor) == [1] and harbor.diary.visits[0].inbound.start == 10 * hour
  harbor.advance(6 * day)
  expect harbor.ledger.purse() == accounts_after([ship(:coaster, :town_quay)]).closing() - 200
}

test "the slots that a ship has begun to wait stay on the books when she's turned away" {
  (waited, charged) = each((0, 0), (1, 10), (9, 10), (10, 10), (2 * day - 1, 2 * day))
  var harbor = harbor_with([ship(:ore, :ore_jetty, 1200)])
  harbor.advance(10 * hour + waited)
  harbor.turn_away(0)
  harbor.advance(3 * day)
  april = harbor.ledger.current
  expect april.total_delay() == charged and april.costs() == 200 + 2 * charged / 10
  expect april.ships_lost == 0 and april.ships_turned_away == 1 and april.dues_lost == 1000
}

test "it's too late to turn a ship away from the minute that a tug sets off for her" {
  // She needs a tug at the Bar. If it blows a gale until 15:00, she waits at anchor for that.
  tall = ship(:boxes, :box_quay)
  (gale_hours, stage) = each((0, Stage.expected), (15, Stage.anchored))
  (gale, breeze) = (Wind { from: :northwest, knots: 40 }, Wind { from: :north, knots: 16 })
  winds = List.filled_by(48, index => if index < gale_hours { gale } else { breeze })
  var harbor = harbor_with([tall], Weather.hourly(winds))
  for tug in 0..tugs.count { harbor.station_tug(tug, :town_quay) }
  while [0, 1, 2].all(tug => harbor.diary.job_of(tug, harbor.now) is none) {
    expect harbor.can_turn_away(tall)
    harbor.advance(1)
  }

  expect harbor.stage(tall) == stage
  while not harbor.calls.is_empty() {
    expect not harbor.can_turn_away(tall)
    harbor.advance(1)
  }
}

test "the ships that follow one that's turned away come as they would have" {
  var harbor = Harbor.new(7), usual = Harbor.new(7)
  index = each(0, 3, 6)
  gone = harbor.calls[index].ship
  harbor.turn_away(index)
  expect week_of_ships(edit harbor) == week_of_ships(edit usual).difference(Set.of([gone]))
}
