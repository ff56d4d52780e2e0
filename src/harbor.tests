import ./calendar { day }
import ./testing/samples { harbor_with, ship }
import ./testing/watching { accounts_after }

// The year's ships for a seed, in other weather.
pub fn in_weather(seed: Int, weather: Weather) -> Harbor {
  var harbor = Harbor { ..Harbor.new(seed), diary: Diary.new(weather) }
  harbor.replan()
  harbor
}

// Has the pilot plan when he isn't due to.
pub fn plan_again(edit harbor: Harbor) { harbor.replan() }

// Each stage that a ship goes through, and the minute when it starts.
fn story(caller: Ship) -> List<(Stage, Minute)> {
  var harbor = harbor_with([caller]), stages = List<(Stage, Minute)>()
  while not harbor.calls.is_empty() {
    stages.push((harbor.stage(caller), harbor.now))
    harbor.advance(1)
  }

  stages.dedup_by(((stage, _)) => stage)
  stages
}

test "a coaster comes in, works her cargo and sails" {
  expect story(ship(:coaster, :town_quay))
    == [(:expected, 0), (:inbound, 600), (:working, 725), (:outbound, 1030), (:sailed, 1155)]
}

test "a deep ship waits for high water both ways" {
  expect story(ship(:ore, :ore_jetty, 1000)).map(((stage, _)) => stage)
    == [:expected, :anchored, :inbound, :working, :ready, :outbound, :sailed]
}

test "a ship that can't get in gives up after two days" {
  var harbor = harbor_with([ship(:ore, :ore_jetty, 1200)])
  harbor.advance(600 + 2 * day - 1)
  expect harbor.calls.size == 1
  harbor.advance(1)
  expect harbor.calls.is_empty()
}

test "a ship that never waits pays her dues, and costs only her tug's fuel" {
  accounts = accounts_after([ship(:coaster, :town_quay)])
  expect accounts.ships_served == 1 and accounts.delays.is_empty()
  expect accounts.closing() == accounts.opening + 1000 - 20 * ledger.fuel_per_minute
}

test "the books close after 30 days" {
  var harbor = harbor_with([])
  harbor.advance(30 * day - 1)
  expect harbor.ledger.closed.is_empty()
  harbor.advance(1)
  expect harbor.ledger.closed.size == 1 and harbor.ledger.current.month is :may
}

test "dredging in time saves a ship that would have given up" {
  grain = Ship { ..ship(:grain, :town_quay, 950), arrives: 2 * day }
  expect accounts_after([grain]).ships_lost == 1

  var harbor = harbor_with([grain])
  for channel in [Channel.south_cut, :south_cut, :town_reach, :town_reach] {
    harbor.order_deeper(channel)
  }

  harbor.advance(6 * day)
  expect harbor.ledger.current.ships_served == 1 and harbor.ledger.current.spent(:dredging) > 10_000
}

test "dredging costs what was quoted" {
  var harbor = harbor_with([])
  harbor.advance(25)
  harbor.order_deeper(:bar)
  quote = harbor.dredger.orders[0].estimate(harbor.diary.seabed, harbor.now)
  harbor.advance(quote.hours * hour)
  expect harbor.dredger.orders.is_empty() and harbor.ledger.current.spent(:dredging) == quote.cost
}

test "a tug finishes her job before she changes station" {
  var harbor = harbor_with([ship(:coaster, :town_quay)])
  harbor.advance(700)
  harbor.station_tug(2, :bar)
  expect harbor.diary.fleet[2].moves == [tugs.Move { from: :town_quay, to: :bar, leaves: 725 }]
  harbor.advance(2 * hour)
  expect harbor.tug_position(2) == tugs.mooring(:bar)
  expect harbor.ledger.current.spent(:fuel) == (10 + 95) * ledger.fuel_per_minute
}
