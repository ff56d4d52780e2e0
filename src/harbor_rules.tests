// The lookout checks every rule, minute by minute, in harbors where they're hard to keep.
import random
import ./calendar { day, hour }
import ./fairway
import ./harbor { Harbor, in_weather }
import ./ships { Ship, slot }
import ./testing/lookout { Lookout }
import ./testing/meddler { Habits, Meddling, meddle, meddle_until }
import ./testing/samples { blowing, harbor_with, in_april, ship }
import ./tugs { Station }
import ./weather { Weather }

test "the rules hold in a busy harbor, in a stiff crosswind" {
  var harbor = in_weather(each(1, 2), blowing(:north, 22))
  var lookout = Lookout.new(harbor)
  lookout.watch(edit harbor, 12 * day)
  expect lookout.sailed.size >= 20 and lookout.crosswind_minutes > 500
}

test "the rules hold for two months in a harbor that's left to silt up" {
  set_time_limit(120s)
  var harbor = Harbor.new(each(2, 6)), lookout = Lookout.new(harbor)
  lookout.watch(edit harbor, 2 * calendar.month)
}

type Orders = List<(Meddling, u8)> where it.size <= 24

test "the rules hold whatever orders are given, and whenever" (seed: u8, orders: Orders) {
  set_time_limit(120s)
  var harbor = Harbor.new(seed), lookout = Lookout.new(harbor)
  lookout.watch(edit harbor, 12 * hour)
  for (order, pause) in orders {
    meddle(edit harbor, order, edit lookout)
    lookout.watch(edit harbor, pause)
  }

  lookout.watch(edit harbor, 6 * hour)
}

test "the rules hold through a month of gales and constant meddling" {
  set_time_limit(120s)
  var rng = random.new(each(1..=4))
  var harbor = in_weather(rng.below(1000), blowing(:north, 26))
  var lookout = Lookout.new(harbor)
  habits = Habits { deeper: 1, policy: 1, prioritize: 3, station: 3, pause_below: 120 }
  meddle_until(edit harbor, 32 * day, habits, edit rng, edit lookout)
  expect lookout.sailed.size >= 50
}

test "the rules hold through a month in which ships are turned away at any minute" {
  set_time_limit(120s)
  var rng = random.new(each(1, 2))
  var harbor = in_weather(rng.below(1000), blowing(:north, 16))
  var lookout = Lookout.new(harbor)
  habits = Habits { turn_away: 1, pause_below: day }
  meddle_until(edit harbor, 32 * day, habits, edit rng, edit lookout)
  expect lookout.turned_away.size >= 30 and lookout.sailed.size >= 30
}

// Ships this deep have water for only part of a tide, and at neaps many have none.
data DeepCaller { kind: ships.Kind, berth: fairway.Berth, depth: Neapable, arrival_slot: u8 }
type Neapable = Int where 850 <= it <= 1050
type DeepCallers = List<DeepCaller> where it.size <= 5

test "the rules hold for deep ships as the neaps come on" (wind: weather.Wind, deep: DeepCallers) {
  set_time_limit(120s)
  var callers = List<Ship>()
  for id, caller in deep.sorted_by(caller => caller.arrival_slot) {
    arrives = 3 * day + slot * Int(caller.arrival_slot)
    callers.push(Ship { ..ship(caller.kind, caller.berth, caller.depth, id), arrives })
  }

  var harbor = harbor_with(callers, Weather.steady(wind)), lookout = Lookout.new(harbor)
  lookout.watch(edit harbor, 9 * day)
}

// Her last water before the neaps is at 19:20. Ships at the other berths are ready at about then.
test "the rules hold whatever is ordered as a ship's last water comes" (seed: Int) {
  set_time_limit(120s)
  var rng = random.new(seed), callers: List<Ship> = [samples.last_before_neaps()]
  for berth in [fairway.Berth.ore_jetty, :car_pier, :town_quay] {
    rival = ship(ships.Kind.all[rng.below(ships.Kind.all.size)], berth, id: callers.size)
    stay = 8 * hour + slot * rng.below(12)
    callers.push(Ship { ..rival, arrives: in_april(6, 8, 0), stay })
  }

  var harbor = harbor_with(callers)
  harbor.advance(in_april(5, 21, 0))
  var lookout = Lookout.new(harbor)
  lookout.watch(edit harbor, 19 * hour)
  habits = Habits { policy: 1, prioritize: 2, station: 2, pause_below: 30 }
  meddle_until(edit harbor, in_april(6, 20, 0), habits, edit rng, edit lookout)
  expect lookout.sailed.has(0)
}

// A tall ship in a crosswind needs a tug at the Bar, which may have to set off long before she
// does.
data Crossing { berth: fairway.Berth, depth: Neapable, stations: [Station; 3], rival_slot: u8 }

test "the rules hold for a tall ship whose berth is kept for another" (crossing: Crossing) {
  set_time_limit(120s)
  due = 10 * hour + slot * Int(crossing.rival_slot)
  rival = Ship { ..ship(:coaster, crossing.berth, id: 1), arrives: due }
  var harbor =
    harbor_with([ship(:cars, crossing.berth, crossing.depth), rival], blowing(:north, 16))
  harbor.set_priority(1, :first)
  for tug, station in crossing.stations { harbor.station_tug(tug, station) }
  var lookout = Lookout.new(harbor)
  lookout.watch(edit harbor, 3 * day)
}
