// What stops a ship, worked out slowly from the rules in NOTES.md. The lookout compares the pilot's
// word with this, so it mustn't use the pilot's tests of water, tugs or berths, or his jobs' times.
import ../calendar { Minute, day }
import ../call { Call }
import ../diary { Booking, Diary, Visit }
import ../fairway { Point, Way, places }
import ../harbor { Harbor }
import ../pilot { Obstacle }
import ../priority
import ../ships { Ship }
import ../tugs { Crew, Job, TugId }
import ../weather { Wind }

pub fn tugs_wanted(ship: Ship, point: Point, wind: Wind) -> Int {
  crosswind = if ship.kind.is_tall { wind.across(places[point].channel) } else { 0 }
  is_near_berth = fairway.steps_between(point, ship.berth.channel.inner_end()) <= 2
  extra = if crosswind > 25 { 2 } else if crosswind > 15 { 1 } else { 0 }
  extra + if is_near_berth { ship.kind.tugs } else { 0 }
}

// The harbor just after the pilot planned, and what was booked when he came to each ship inside.
pub type Plan { pub readonly harbor: Harbor, ahead_of_departure: Map<Size, List<Visit>> }

// Works out the departures, and checks that they're the pilot's. `held` is his plan before this.
pub fn Plan.checked(harbor: Harbor, held: Diary) -> Plan {
  var round = fresh_round(harbor, harbor.diary)
  if round.visits.any(visit => visit.outbound is none) {
    holding = round.visits.map(visit => held.visit_of(visit.ship) else panic("she had begun"))
    round = take_turns(harbor, harbor.diary, holding)
  }

  expect round.visits == harbor.diary.visits.filter(visit => visit.inbound.begins() <= harbor.now)
  Plan { harbor, ahead_of_departure: round.ahead }
}

// The first ship in the list that would have no way out after a change of station.
pub fn shut_in_by(harbor: Harbor, tug: TugId, station: tugs.Station) -> Ship? {
  var moved = copy harbor.diary
  moved.station_tug(tug, station, harbor.now)
  visits = fresh_round(harbor, moved).visits
  harbor.calls.first_where(caller => {
    visits.any(visit => visit.ship == caller.ship and visit.outbound is none)
  })?.ship
}

// The visits once each ship inside has had her turn, and the others' as each turn came.
data Round { visits: List<Visit>, ahead: Map<Size, List<Visit>> = Map() }

// A round that starts from only the passages that have begun.
fn fresh_round(harbor: Harbor, diary: Diary) -> Round {
  var visits = diary.visits.filter(visit => visit.inbound.begins() <= harbor.now)
  for edit visit in visits {
    if not is_sailing(visit, harbor.now) { visit.outbound = none }
  }

  take_turns(harbor, diary, visits)
}

fn is_sailing(visit: Visit, now: Minute) -> Bool {
  visit.outbound is some(out) and out.begins() <= now
}

// By rank, each ship inside takes the earliest passage out that fits around all the others'.
fn take_turns(harbor: Harbor, diary: Diary, take visits: List<Visit>) -> Round {
  var round = Round { visits }
  for caller in harbor.calls.sorted_by(caller => rank(harbor, caller)) {
    ship = caller.ship
    index = round.visits.find_where(visit => visit.ship == ship) else continue
    if is_sailing(round.visits[index], harbor.now) { continue }
    ahead = round.visits.filter(visit => visit.ship != ship)
    inquiry = Inquiry { diary, ship, ahead, told: harbor.now }
    round.visits[index].outbound = inquiry.first_way_out(round.visits[index].inbound.start)
    round.ahead[ship.id] = ahead
  }

  round
}

fn rank(harbor: Harbor, caller: Call) -> (Int, Bool, Int, Int) {
  priority.rank(caller.ship, caller.priority, harbor.policy, harbor.now)
}

// The seabed, weather and fleet that the pilot planned for, and what was booked when he came to
// this ship. A tug can only set off after she's `told`.
data Inquiry { diary: read Diary, ship: Ship, ahead: List<Visit>, told: Minute }

// What stood in the way of a passage at `start` when `plan` was made, or none if she could have
// gone.
pub fn obstacle(plan: Plan, ship: Ship, way: Way, start: Minute) -> Obstacle? {
  ahead = match way {
    :inbound => ahead_of_arrival(plan.harbor, ship)
    :outbound => copy plan.ahead_of_departure[ship.id]
  }

  inquiry = Inquiry { diary: plan.harbor.diary, ship, ahead, told: plan.harbor.now }
  found = inquiry.against(way, start)
  if way is :outbound { return found }
  if inquiry.is_berth_booked(start, inquiry.cargo_done(start) + 20) { return :berth }
  if found is some(:tide | :mud | :wind) { return found }

  until = inquiry.berth_cleared(start) catch shut_in_by { return shut_in_by }
  picked = inquiry.picked_crew(way, start) catch _ {
    // It's the berth if that would have stopped the crew that he'd pick with time enough.
    in_good_time = Inquiry { ..inquiry, told: 0 }.picked_crew(way, start) catch _ { return :tugs }
    return if inquiry.is_berth_booked(in_good_time.sets_off, until) { :berth } else { :tugs }
  }

  if inquiry.is_berth_booked(picked.sets_off, until) { :berth } else { none }
}

// First come the visits that have begun, with their departures, and then the others by rank.
fn ahead_of_arrival(harbor: Harbor, ship: Ship) -> List<Visit> {
  ranks = Map.of(harbor.calls, caller => (caller.ship.id, rank(harbor, caller)))
  harbor.diary.visits.filter(visit => {
    visit.inbound.begins() <= harbor.now or ranks[visit.ship.id] < ranks[ship.id]
  })
}

// The first passage out in the next three days, or in the three after her cargo is done.
fn Inquiry.first_way_out(self, start_in: Minute) -> Booking? {
  from = max(@cargo_done(start_in), (@told + 1).round_up(10))
  for start in from..from + 3 * day by 10 {
    picked = @picked_crew(:outbound, start) catch _ { continue }
    return Booking { start, crew: picked.jobs }
  }

  none
}

fn Inquiry.cargo_done(self, start: Minute) -> Minute {
  (start + 5 * fairway.route(@ship.berth, :inbound).size + @ship.stay).round_up(10)
}

fn Inquiry.is_berth_booked(self, from: Int, until: Int) -> Bool {
  @ahead.any(visit => {
    visit.ship.berth == @ship.berth
      and visit.inbound.begins() < until
      and not (visit.outbound is some(out) and out.start + 20 <= from)
  })
}

// What there is against a passage, apart from the berth.
fn Inquiry.against(self, way: Way, start: Minute) -> Obstacle? {
  _ = @picked_crew(way, start) catch found { return found }
  none
}

// When she'd be swung off her berth by her first passage out, if she started in at `start`. If
// there's none in three days, it fails with what keeps her from sailing.
fn Inquiry.berth_cleared(self, start: Minute) -> Int {
  var seen = Set<Obstacle>()
  for out in @cargo_done(start)..@cargo_done(start) + 3 * day by 10 {
    seen.add(@against(:outbound, out) else return out + 20)
  }

  if seen.has(:tugs) { fail Obstacle.tugs }
  if seen.has(:wind) { fail Obstacle.wind }
  fail if seen.has(:mud) { Obstacle.mud } else { Obstacle.tide }
}

// The free crew that has least running to do. A tie goes to the tugs that come first in the list.
// It fails with what there is against the passage, apart from the berth.
fn Inquiry.picked_crew(self, way: Way, start: Minute) -> FreeCrew {
  track = fairway.route(@ship.berth, way).flat_map(point => List.filled(5, point))
  var is_muddy = false, needs = List<Int>()
  for offset, point in track {
    wanted = @ship.depth - fairway.tide_at(point, start + offset)
    if places[point].channel.rock < wanted { fail Obstacle.tide }
    if @diary.seabed.depth(point, start + offset) < wanted { is_muddy = true }
  }

  if is_muddy { fail Obstacle.mud }
  for offset, point in track {
    needs.push(tugs_wanted(@ship, point, @diary.weather.wind(start + offset)))
  }

  if needs.any(need => need > 3) { fail Obstacle.wind }
  crews = @free_crews(track, needs, start)
  crews.min_by(crew => (crew.running, crew.members[..])) else fail Obstacle.tugs
}

data FreeCrew { members: List<TugId>, running: Int, sets_off: Int, jobs: Crew = [none; 3] }

// Adds each free tug to each crew so far, until the crews are as large as the greatest need.
fn Inquiry.free_crews(self, track: [Point], needs: [Int], start: Minute) -> List<FreeCrew> {
  var crews: List<FreeCrew> = [FreeCrew { members: [], running: 0, sets_off: start }]
  for size in 1..=3 {
    first = needs.find_where(need => need >= size) else break
    last = needs.find_last_where(need => need >= size) else break
    var larger = List<FreeCrew>()
    for tug in 0..3 {
      station = @diary.fleet[tug].station
      home = tugs.mooring(station)
      out = 5 * fairway.steps_between(home, track[first])
      back = 5 * fairway.steps_between(track[last], home)
      (leaves, parts) = (start + first - out, start + last + 1)
      if not @is_free(tug, leaves, parts + back) { continue }
      for crew in crews.filter(crew => not crew.members.has(tug)) {
        var jobs = crew.jobs
        jobs[tug] = Job { station, leaves, joins: start + first, parts, back: parts + back }
        larger.push(FreeCrew {
          members: crew.members + [TugId(tug)],
          running: crew.running + out + back,
          sets_off: min(crew.sets_off, leaves),
          jobs,
        })
      }
    }

    crews = larger
  }

  crews
}

fn Inquiry.is_free(self, tug: TugId, from: Int, until: Int) -> Bool {
  if from <= @told { return false }
  for move in @diary.fleet[tug].moves {
    run = 5 * fairway.steps_between(tugs.mooring(move.from), tugs.mooring(move.to))
    if from < move.leaves + run { return false }
  }

  @ahead.all(visit => {
    Way.all.all(way => {
      not (visit.booking(way)?.crew[tug] is some(job) and job.leaves < until and from < job.back)
    })
  })
}
