import ./calendar { day }
import ./pilot { Obstacle }
import ./testing/lookout { Lookout }
import ./testing/samples { blowing, calm, harbor_with, in_april, ship }
import ./testing/second_opinion
import ./weather { Wind }

// Each stage that a ship goes through, and the minute when it starts.
fn story(caller: Ship) -> List<(Stage, Minute)> {
  var harbor = harbor_with([caller]), stages = List<(Stage, Minute)>()
  while not harbor.calls.is_empty() {
    stages.push((harbor.stage(caller), harbor.now))
    harbor.advance(1)
  }

  stages.dedup_by(((stage, _)) => stage)
  stages
}

test "a coaster comes in, works her cargo and sails" {
  expect story(ship(:coaster, :town_quay))
    == [(:expected, 0), (:inbound, 600), (:working, 725), (:outbound, 1030), (:sailed, 1155)]
}

test "a deep ship waits for high water both ways" {
  expect story(ship(:ore, :ore_jetty, 1000)).map(((stage, _)) => stage)
    == [:expected, :anchored, :inbound, :working, :ready, :outbound, :sailed]
}

test "a ship that can't get in gives up after two days" {
  var harbor = harbor_with([ship(:ore, :ore_jetty, 1200)])
  harbor.advance(600 + 2 * day - 1)
  expect harbor.calls.size == 1
  harbor.advance(1)
  expect harbor.calls.is_empty()
}

fn Harbor.ship_named(self, name: Str) -> Ship {
  @calls.first_where(caller => caller.ship.name() == name)?.ship else panic("{name} isn't here")
}

// Lets a ship wait until she starts in or gives up, and returns what each slot was charged to.
fn Harbor.wait_at_anchor(edit self, waiting: Ship) -> Map<Minute, ledger.Cause> {
  var charges = Map<Minute, ledger.Cause>()
  while @stage(waiting) is :expected | :anchored {
    start = @now
    @advance(1)
    if @calls.first_where(caller => caller.ship == waiting)?.held_by is some(cause) {
      charges[start] = cause
    }

    @advance(slot - 1)
  }

  charges
}

test "a ship that would have no way out is left at anchor, and gives up" {
  var harbor = Harbor.new(7)
  dunlin = harbor.ship_named("Dunlin")
  while harbor.now < dunlin.gives_up_at() {
    expect harbor.diary.visit_of(dunlin) is none
    harbor.advance(slot)
  }

  expect harbor.calls.all(caller => caller.ship != dunlin)
}

test "her wait goes to the mud that would shut her in, unless her berth is taken" {
  var harbor = Harbor.new(7)
  charges = harbor.wait_at_anchor(harbor.ship_named("Dunlin")).values()
  expect charges.size * slot == 48 * hour
  expect charges.count(cause => cause is :mud(_)) * slot == 43 * hour + 20
  expect charges.count(cause => cause is :berth(_)) * slot == 4 * hour + 40
}

test "mud that would shut a ship in is put down to the shallowest channel on her route" {
  var harbor = Harbor.new(7)
  dunlin = harbor.ship_named("Dunlin")
  start = in_april(2, 3, 20)
  expect Passage { ship: dunlin, way: :inbound, start }.has_water(harbor.diary.seabed)
  depths = [Channel.bar, :narrows, :north_cut, :long_reach].map(channel => {
    harbor.diary.seabed.least_depth(channel, start)
  })

  expect depths.min() == depths[2] and harbor.wait_at_anchor(dunlin)[start] == :mud(:north_cut)
}

test "no priority or policy brings in a ship that has no way out" {
  var harbor = Harbor.new(7)
  dunlin = harbor.ship_named("Dunlin")
  harbor.set_priority(dunlin.id, each(Priority.all))
  harbor.set_policy(each(Policy.all))
  _ = harbor.wait_at_anchor(dunlin)
  expect harbor.stage(dunlin) is :gave_up
}

test "once dredging has opened a way out, the next plan books her" {
  var harbor = Harbor.new(7)
  dunlin = harbor.ship_named("Dunlin")
  harbor.order_deeper(:long_reach)
  expect harbor.dredger.orders[0].target == 700
  while harbor.diary.visit_of(dunlin) is none and harbor.now < 2 * day { harbor.advance(1) }

  visit = harbor.diary.visit_of(dunlin) else panic("she wasn't booked")
  expect harbor.now == in_april(2, 3, 0) and visit.inbound.start == in_april(2, 3, 20)
  harbor.advance(13 * hour)
  expect harbor.diary.visit_of(dunlin)?.outbound?.start == in_april(2, 15, 50)
}

test "the rules hold in a busy harbor, in a stiff crosswind" {
  var harbor = Harbor { ..Harbor.new(each(1, 2)), diary: Diary.new(blowing(:north, 22)) }
  harbor.replan()
  var lookout = Lookout.new(harbor)
  lookout.watch(edit harbor, 12 * day)
  expect lookout.sailed.size >= 20 and lookout.crosswind_minutes > 500
}

fn accounts_after(callers: [Ship], weather: Weather = calm()) -> ledger.Accounts {
  var harbor = harbor_with(callers, weather)
  harbor.advance(6 * day)
  harbor.ledger.current
}

test "a ship that never waits pays her dues, and costs only her tug's fuel" {
  accounts = accounts_after([ship(:coaster, :town_quay)])
  expect accounts.ships_served == 1 and accounts.delays.is_empty()
  expect accounts.closing() == accounts.opening + 1000 - 20 * ledger.fuel_per_minute
}

test "a ship that gives up over mud pays nothing, and the shallowest channel is named" {
  accounts = accounts_after([ship(:grain, :town_quay, 950)])
  expect accounts.ships_lost == 1 and accounts.dues == 0 and accounts.dues_lost == 1000
  expect accounts.total_delay() == 2 * day and accounts.worst(:mud) == :mud(:town_reach)

  // Until the first flood, she couldn't have come in even over bare rock.
  expect 0 < accounts.delay_from(:tide) < 4 * hour
}

test "waiting behind another ship is charged to the berth" {
  accounts = accounts_after([ship(:coaster, :town_quay, id: 1), ship(:coaster, :town_quay, id: 2)])
  expect accounts.delays == Map.of_pairs([(ledger.Cause.berth(:town_quay), 450)])
}

// What the first ship's wait is charged to at a minute, if her berth is kept for one that's `due`.
fn charge_ahead_of(early: Ship, due: Minute, minute: Minute) -> ledger.Cause? {
  favored = Ship { ..ship(:coaster, early.berth, id: 1), arrives: due }
  var harbor = harbor_with([early, favored])
  harbor.set_priority(1, :first)
  harbor.advance(minute + 1)
  expect harbor.stage(favored) is :expected
  harbor.calls[0].held_by
}

test "an empty berth is charged if it's booked before the ship's cargo would be done" {
  coaster = ship(:coaster, :ore_jetty)
  expect charge_ahead_of(coaster, 1040, 600) == :berth(:ore_jetty)
  expect charge_ahead_of(coaster, 1050, 600) is none
}

test "an empty berth is charged if it's booked before the ship would have water to sail" {
  // She has water to come in at 850. Her cargo would be done at 1280, and she could sail at 1670.
  ore = ship(:ore, :ore_jetty, 1000)
  expect charge_ahead_of(ore, 1680, 840) is some(:mud(_))
  expect charge_ahead_of(ore, 1680, 850) == :berth(:ore_jetty)
  expect charge_ahead_of(ore, 1690, 850) is none
}

test "idle tugs aren't blamed for a wait that her berth would have caused anyway" {
  // Her berth is kept for another ship from before she'd have water to sail, so no tug is sent to
  // meet her at the Bar. When the pilot plans again at 900, it's too late to send one for an hour.
  favored = Ship { ..ship(:coaster, :box_quay, id: 1), arrives: 1600 }
  var harbor = harbor_with([ship(:boxes, :box_quay, 1000), favored], blowing(:north, 16))
  harbor.set_priority(1, :first)
  harbor.station_tug(0, :box_quay)
  harbor.advance(900)

  // Her water lasts until 980.
  expect harbor.charged_in_next(80, :berth) == 80 and harbor.charged_in_next(40, :mud) == 40
  expect harbor.ledger.current.delay_from(:tugs) == 0
}

test "free tugs aren't blamed for not setting off while her berth was still taken" {
  // Her berth is free from 16:00 on 3 April, but a tug would have had to set off before that. At
  // 17:20 the tugs are really busy, with Kittiwake and Nereid.
  var harbor = Harbor.new(1)
  freed = in_april(3, 16, 0)
  harbor.advance(freed)
  lodestar = harbor.ship_named("Lodestar")
  charges = harbor.wait_at_anchor(lodestar).values()
  expect charges[..8].all(cause => cause == :berth(:box_quay)) and charges[8] == :tugs(:box_quay)
  expect harbor.stage(lodestar) is :inbound and harbor.now == freed + 90
}

test "a berth is still blamed after the ship that held it has gone to sea" {
  // For the tall ship to start at 1110, a tug has to set off at 1005, and the coaster isn't swung
  // off until 1010. A squall stops the next starts. The pilot plans at 1080, as the coaster leaves.
  winds = List.filled_by(48, index => {
    if index == 20 {
      Wind { from: :northwest, knots: 40 }
    } else {
      Wind { from: :north, knots: 16 }
    }
  })

  tall = ship(:boxes, :box_quay, id: 1)
  var harbor = harbor_with([ship(:coaster, :box_quay), tall], Weather.hourly(winds))
  for tug in 0..tugs.count { harbor.station_tug(tug, :town_quay) }
  harbor.advance(1079)
  expect harbor.calls[1].reasons[1110] == :berth
  harbor.advance(1)
  expect harbor.calls.size == 1
  expect harbor.wait_at_anchor(tall)[1110] == :berth(:box_quay)
}

test "a tide that's missed for want of tugs is charged to the tugs" {
  late = Ship { ..ship(:ore, :ore_jetty, 950, id: 2), arrives: 990 }
  expect accounts_after([late]).delay_from(:tugs) == 0

  var harbor = harbor_with([Ship { ..ship(:liner, :car_pier, id: 1), arrives: 990 }, late])
  while harbor.stage(late) is :expected | :anchored { harbor.advance(1) }
  expect harbor.ledger.current.delays.keys() == [ledger.Cause.tugs(:ore_jetty)]
  expect harbor.ledger.current.total_delay() > 8 * hour
}

test "a gale is charged to the wind" {
  accounts = accounts_after([ship(:boxes, :box_quay)], blowing(:northwest, 40))
  expect accounts.delays == Map.of_pairs([(ledger.Cause.wind, 2 * day)])
}

// Lets some time pass, and returns the minutes of waiting that were charged to an obstacle in it.
fn Harbor.charged_in_next(edit self, minutes: Size, obstacle: Obstacle) -> Int {
  before = @ledger.current.delay_from(obstacle)
  @advance(minutes)
  @ledger.current.delay_from(obstacle) - before
}

test "a ship that mud keeps in is charged to tugs for only 13 hours after they last stopped her" {
  var harbor = samples.kept_by_mud()
  expect harbor.charged_in_next(70, :tugs) == 0
  reasons = harbor.calls[0].reasons
  expect reasons[harbor.now] == :tugs and reasons[harbor.now + slot] == :mud
  expect harbor.charged_in_next(13 * hour, :tugs) == 13 * hour
  expect harbor.charged_in_next(2 * day, :mud) == 2 * day
}

test "a ship that's put off keeps her berth, and sails when there's water again" {
  deep = samples.nearly_neaped()
  var harbor = harbor_with([deep]), lookout = Lookout.new(harbor)
  lookout.watch(edit harbor, samples.kept_by_mud().now)
  harbor.meddle(:station(0, :ore_jetty), edit lookout)
  harbor.meddle(:station(2, :bar), edit lookout)
  lookout.watch(edit harbor, in_april(12, 0, 0) - harbor.now)
  expect harbor.stage(deep) is :ready and not harbor.diary.has_berth(:box_quay, 0, harbor.now)
  lookout.watch(edit harbor, hour)
  expect lookout.sailed.has(deep.id)
}

test "the tugs that a ship needs for her last water can't be sent away" {
  deep = samples.last_before_neaps()
  var harbor = harbor_with([deep])
  harbor.advance(in_april(6, 18, 10))
  harbor.station_tug(0, :ore_jetty)
  expect harbor.shut_in_by(2, :bar) == deep
}

test "a gale that costs a ship her last high water isn't charged with the days of mud after it" {
  tall = samples.nearly_neaped()
  last_chance = in_april(9, 9, 40)
  var harbor = harbor_with([tall], samples.gale_between(last_chance - 6 * hour, last_chance + 1))
  harbor.advance(last_chance)
  expect harbor.stage(tall) is :ready and harbor.charged_in_next(slot, :wind) == slot
  expect harbor.charged_in_next(13 * hour - slot, :wind) == 13 * hour - slot

  var twin = copy harbor
  expect harbor.charged_in_next(2 * day, :wind) == 0 and harbor.stage(tall) is :ready
  expect twin.charged_in_next(2 * day, :mud) == 2 * day
}

test "the books close after 30 days" {
  var harbor = harbor_with([])
  harbor.advance(30 * day - 1)
  expect harbor.ledger.closed.is_empty()
  harbor.advance(1)
  expect harbor.ledger.closed.size == 1 and harbor.ledger.current.month is :may
}

// Four ships arrive together for one berth.
fn four_rivals() -> Harbor {
  usual = Ship { ..ship(:coaster, :town_quay), stay: 6 * hour }
  harbor_with([
    usual,
    Ship { ..usual, id: 1, depth: 450 },
    Ship { ..usual, id: 2, dues: 2000 },
    Ship { ..usual, id: 3, stay: 5 * hour },
  ])
}

fn order_in(harbor: Harbor) -> List<Size> {
  harbor.diary.visits.sorted_by(visit => visit.inbound.start).map(visit => visit.ship.id)
}

test "the policy decides who gets a berth first" {
  var harbor = four_rivals()
  harbor.advance(9 * hour)
  for policy in Policy.all {
    harbor.set_policy(policy)
    expect order_in(harbor) == match policy {
      :earliest => [0, 1, 2, 3]
      :deepest => [1, 0, 2, 3]
      :richest => [2, 0, 1, 3]
      :quickest => [3, 0, 1, 2]
    }
  }
}

test "a ship's own priority outranks the policy, but doesn't turn back a ship that has started" {
  var harbor = four_rivals()
  harbor.advance(9 * hour)
  harbor.set_policy(:deepest)
  harbor.set_priority(1, :last)
  harbor.set_priority(2, :first)
  expect order_in(harbor) == [2, 0, 3, 1]

  harbor.advance(hour)
  harbor.set_priority(2, :last)
  harbor.set_priority(3, :first)
  expect order_in(harbor) == [2, 3, 0, 1]
}

test "dredging in time saves a ship that would have given up" {
  grain = Ship { ..ship(:grain, :town_quay, 950), arrives: 2 * day }
  expect accounts_after([grain]).ships_lost == 1

  var harbor = harbor_with([grain])
  for channel in [Channel.south_cut, :south_cut, :town_reach, :town_reach] {
    harbor.order_deeper(channel)
  }

  harbor.advance(6 * day)
  expect harbor.ledger.current.ships_served == 1 and harbor.ledger.current.spent(:dredging) > 10_000
}

test "dredging costs what was quoted" {
  var harbor = harbor_with([])
  harbor.advance(25)
  harbor.order_deeper(:bar)
  quote = harbor.dredger.orders[0].estimate(harbor.diary.seabed, harbor.now)
  harbor.advance(quote.hours * hour)
  expect harbor.dredger.orders.is_empty() and harbor.ledger.current.spent(:dredging) == quote.cost
}

test "a tug finishes her job before she changes station" {
  var harbor = harbor_with([ship(:coaster, :town_quay)])
  harbor.advance(700)
  harbor.station_tug(2, :bar)
  expect harbor.diary.fleet[2].moves == [tugs.Move { from: :town_quay, to: :bar, leaves: 725 }]
  harbor.advance(2 * hour)
  expect harbor.tug_position(2) == tugs.mooring(:bar)
  expect harbor.ledger.current.spent(:fuel) == (10 + 95) * ledger.fuel_per_minute
}

test "a ship that's turned away leaves her berth to the next at once, and costs only her fee" {
  var harbor = harbor_with([ship(:coaster, :town_quay), ship(:coaster, :town_quay, id: 1)])
  harbor.turn_away(0)
  expect order_in(harbor) == [1] and harbor.diary.visits[0].inbound.start == 10 * hour
  harbor.advance(6 * day)
  expect harbor.ledger.purse() == accounts_after([ship(:coaster, :town_quay)]).closing() - 200
}

test "the slots that a ship has begun to wait stay on the books when she's turned away" {
  (waited, charged) = each((0, 0), (1, 10), (9, 10), (10, 10), (2 * day - 1, 2 * day))
  var harbor = harbor_with([ship(:ore, :ore_jetty, 1200)])
  harbor.advance(10 * hour + waited)
  harbor.turn_away(0)
  harbor.advance(3 * day)
  april = harbor.ledger.current
  expect april.total_delay() == charged and april.costs() == 200 + 2 * charged / 10
  expect april.ships_lost == 0 and april.ships_turned_away == 1 and april.dues_lost == 1000
}

test "it's too late to turn a ship away from the minute that a tug sets off for her" {
  // She needs a tug at the Bar. If it blows a gale until 15:00, she waits at anchor for that.
  tall = ship(:boxes, :box_quay)
  (gale_hours, stage) = each((0, Stage.expected), (15, Stage.anchored))
  (gale, breeze) = (Wind { from: :northwest, knots: 40 }, Wind { from: :north, knots: 16 })
  winds = List.filled_by(48, index => if index < gale_hours { gale } else { breeze })
  var harbor = harbor_with([tall], Weather.hourly(winds))
  for tug in 0..tugs.count { harbor.station_tug(tug, :town_quay) }
  while [0, 1, 2].all(tug => harbor.diary.job_of(tug, harbor.now) is none) {
    expect harbor.can_turn_away(tall)
    harbor.advance(1)
  }

  expect harbor.stage(tall) == stage
  while not harbor.calls.is_empty() {
    expect not harbor.can_turn_away(tall)
    harbor.advance(1)
  }
}

// Every ship that's listed in the next week.
fn Harbor.week_of_ships(edit self) -> Set<Ship> {
  var seen = Set<Ship>()
  for _ in 0..7 * 24 {
    seen.extend(@calls.map(caller => caller.ship))
    @advance(hour)
  }

  seen
}

test "the ships that follow one that's turned away come as they would have" {
  var harbor = Harbor.new(7), usual = Harbor.new(7)
  index = each(0, 3, 6)
  gone = harbor.calls[index].ship
  harbor.turn_away(index)
  expect harbor.week_of_ships() == usual.week_of_ships().difference(Set.of([gone]))
}

type Meddling =
  | station(TugId, Station)
  | prioritize(u8, Priority)
  | policy(Policy)
  | deeper(Channel)
  | shallower(Channel)
  | hurry(Channel)
  | turn_away(u8)

fn Harbor.meddle(edit self, order: Meddling, edit lookout: Lookout) {
  match order {
    :station(tug, station) => {
      shut_in = @shut_in_by(tug, station)
      expect shut_in == second_opinion.shut_in_by(self, tug, station)
      if shut_in is not none { return }
      @station_tug(tug, station)
    }
    :prioritize(_, _) | :turn_away(_) if @calls.is_empty() => return
    :prioritize(index, chosen) => @set_priority(index % @calls.size, chosen)
    :policy(policy) => @set_policy(policy)
    :deeper(channel) => @order_deeper(channel)
    :shallower(channel) => @order_shallower(channel)
    :hurry(channel) => @hurry_order(channel)
    :turn_away(index) => {
      caller = @calls[index % @calls.size].ship
      expect @can_turn_away(caller) == not lookout.has_seen_start(self, caller)
      if not @can_turn_away(caller) { return }
      @turn_away(index % @calls.size)
      lookout.note_turning_away(self, caller)
    }
  }

  if order is :station(_, _) | :prioritize(_, _) | :policy(_) | :turn_away(_) {
    lookout.note_plan(self)
  }
}

type Orders = List<(Meddling, u8)> where it.size <= 24

test "the rules hold whatever orders are given, and whenever" (seed: u8, orders: Orders) {
  set_time_limit(120s)
  var harbor = Harbor.new(seed), lookout = Lookout.new(harbor)
  lookout.watch(edit harbor, 12 * hour)
  for (order, pause) in orders {
    harbor.meddle(order, edit lookout)
    lookout.watch(edit harbor, pause)
  }

  lookout.watch(edit harbor, 6 * hour)
}

test "the rules hold through a month of gales and constant meddling" {
  set_time_limit(120s)
  var rng = random.new(each(1..=4))
  var harbor = Harbor { ..Harbor.new(rng.below(1000)), diary: Diary.new(blowing(:north, 26)) }
  harbor.replan()
  var lookout = Lookout.new(harbor)
  while harbor.now < 32 * day {
    order: Meddling = match rng.below(8) {
      0 => :deeper(Channel.all[rng.below(6)])
      1 => :policy(Policy.all[rng.below(4)])
      2 | 3 | 4 => :prioritize(u8(rng.below(256)), Priority.all[rng.below(3)])
      else => :station(rng.below(3), Station.all[rng.below(5)])
    }

    harbor.meddle(order, edit lookout)
    lookout.watch(edit harbor, rng.below(120))
  }

  expect lookout.sailed.size >= 50
}

test "the rules hold through a month in which ships are turned away at any minute" {
  set_time_limit(120s)
  var rng = random.new(each(1, 2))
  var harbor = Harbor { ..Harbor.new(rng.below(1000)), diary: Diary.new(blowing(:north, 16)) }
  harbor.replan()
  var lookout = Lookout.new(harbor)
  while harbor.now < 32 * day {
    harbor.meddle(:turn_away(u8(rng.below(256))), edit lookout)
    lookout.watch(edit harbor, rng.below(day))
  }

  expect lookout.turned_away.size >= 30 and lookout.sailed.size >= 30
}

// Ships this deep have water for only part of a tide, and at neaps many have none.
data DeepCaller { kind: ships.Kind, berth: fairway.Berth, depth: Neapable, arrival_slot: u8 }
type Neapable = Int where 850 <= it <= 1050
type DeepCallers = List<DeepCaller> where it.size <= 5

test "the rules hold for deep ships as the neaps come on" (wind: weather.Wind, deep: DeepCallers) {
  set_time_limit(120s)
  var callers = List<Ship>()
  for id, caller in deep.sorted_by(caller => caller.arrival_slot) {
    arrives = 3 * day + slot * Int(caller.arrival_slot)
    callers.push(Ship { ..ship(caller.kind, caller.berth, caller.depth, id), arrives })
  }

  var harbor = harbor_with(callers, Weather.steady(wind)), lookout = Lookout.new(harbor)
  lookout.watch(edit harbor, 9 * day)
}

// Her last water before the neaps is at 19:20. Ships at the other berths are ready at about then.
test "the rules hold whatever is ordered as a ship's last water comes" (seed: Int) {
  set_time_limit(120s)
  var rng = random.new(seed), callers: List<Ship> = [samples.last_before_neaps()]
  for berth in [fairway.Berth.ore_jetty, :car_pier, :town_quay] {
    rival = ship(ships.Kind.all[rng.below(ships.Kind.all.size)], berth, id: callers.size)
    stay = 8 * hour + slot * rng.below(12)
    callers.push(Ship { ..rival, arrives: in_april(6, 8, 0), stay })
  }

  var harbor = harbor_with(callers)
  harbor.advance(in_april(5, 21, 0))
  var lookout = Lookout.new(harbor)
  lookout.watch(edit harbor, 19 * hour)
  while harbor.now < in_april(6, 20, 0) {
    order: Meddling = match rng.below(5) {
      0 => :policy(Policy.all[rng.below(4)])
      1 | 2 => :prioritize(u8(rng.below(256)), Priority.all[rng.below(3)])
      else => :station(rng.below(3), Station.all[rng.below(5)])
    }

    harbor.meddle(order, edit lookout)
    lookout.watch(edit harbor, rng.below(30))
  }

  expect lookout.sailed.has(0)
}

// A tall ship in a crosswind needs a tug at the Bar, which may have to set off long before she
// does.
data Crossing { berth: fairway.Berth, depth: Neapable, stations: [Station; 3], rival_slot: u8 }

test "the rules hold for a tall ship whose berth is kept for another" (crossing: Crossing) {
  set_time_limit(120s)
  due = 10 * hour + slot * Int(crossing.rival_slot)
  rival = Ship { ..ship(:coaster, crossing.berth, id: 1), arrives: due }
  var harbor =
    harbor_with([ship(:cars, crossing.berth, crossing.depth), rival], blowing(:north, 16))
  harbor.set_priority(1, :first)
  for tug, station in crossing.stations { harbor.station_tug(tug, station) }
  var lookout = Lookout.new(harbor)
  lookout.watch(edit harbor, 3 * day)
}

// A tall ship in a crosswind follows a coaster to her berth.
data Following { berth: fairway.Berth, depth: Middling, stations: [Station; 3], lag: Lag }
type Middling = Int where 400 <= it <= 950
type Lag = Int where 0 <= it <= 60

test "a wait is charged to the same cause, whenever the pilot plans again" (drawn: Following) {
  set_time_limit(120s)
  arrives = 10 * hour + slot * drawn.lag
  tall = Ship { ..ship(:cars, drawn.berth, drawn.depth, id: 1), arrives }
  var harbor = harbor_with([ship(:coaster, drawn.berth), tall], blowing(:north, 16))
  for tug, station in drawn.stations { harbor.station_tug(tug, station) }
  var steady = copy harbor
  usual = steady.wait_at_anchor(tall)

  // He plans in the last minute before each slot. He may send her sooner, with a nearer tug.
  harbor.advance(slot - 1)
  while harbor.stage(tall) is :expected | :anchored {
    harbor.replan()
    start = harbor.now + 1
    harbor.advance(slot)
    if harbor.calls.first_where(caller => caller.ship == tall)?.held_by is some(cause)
        and usual.has(start) {
      expect cause == usual[start]
    }
  }
}

test "the rules hold for two months in a harbor that's left to silt up" {
  set_time_limit(120s)
  var harbor = Harbor.new(each(2, 6)), lookout = Lookout.new(harbor)
  lookout.watch(edit harbor, 2 * calendar.month)
}

test "a berth is kept empty for a ship that's far off only on the player's word" {
  rich = Ship { ..ship(:coaster, :town_quay, id: 1), dues: 9000, arrives: 15 * hour }
  var harbor = harbor_with([ship(:coaster, :town_quay), rich])
  harbor.set_policy(:richest)
  harbor.advance(9 * hour)
  expect order_in(harbor) == [0, 1]
  harbor.set_priority(1, :first)
  expect order_in(harbor) == [1, 0]
}
