import ./calendar { day }
import ./lookout { Lookout }
import ./samples { blowing, calm, ship }

// A harbor where only these ships call, for the first weeks.
fn harbor_with(callers: [Ship], weather: Weather = calm()) -> Harbor {
  var traffic = Traffic.new(random.new(0))
  while traffic.announce(3 * calendar.month) is not none {}
  var harbor = Harbor { weather, traffic, calls: callers.map(caller => Call { ship: caller }) }
  harbor.replan()
  harbor
}

// Each stage that a ship goes through, and the minute when it starts.
fn story(caller: Ship) -> List<(Stage, Minute)> {
  var harbor = harbor_with([caller]), stages = List<(Stage, Minute)>()
  while not harbor.calls.is_empty() {
    stages.push((harbor.stage(caller), harbor.now))
    harbor.advance(1)
  }

  stages.dedup_by(((stage, _)) => stage)
  stages
}

test "a coaster comes in, works her cargo and sails" {
  expect story(ship(:coaster, :town_quay))
    == [(:expected, 0), (:inbound, 600), (:working, 725), (:outbound, 1030), (:sailed, 1155)]
}

test "a deep ship waits for high water both ways" {
  expect story(ship(:ore, :ore_jetty, 1000)).map(((stage, _)) => stage)
    == [:expected, :anchored, :inbound, :working, :ready, :outbound, :sailed]
}

test "a ship that can't get in gives up after two days" {
  var harbor = harbor_with([ship(:ore, :ore_jetty, 1200)])
  harbor.advance(600 + 2 * day - 1)
  expect harbor.calls.size == 1
  harbor.advance(1)
  expect harbor.calls.is_empty()
}

test "the rules hold in a busy harbor, in a stiff crosswind" {
  var harbor = Harbor { ..Harbor.new(each(1, 2)), weather: blowing(:north, 22) }
  var lookout = Lookout.new()
  harbor.replan()
  lookout.watch(edit harbor, 12 * day)
  expect lookout.sailed.size >= 20 and lookout.crosswind_minutes > 500
}
