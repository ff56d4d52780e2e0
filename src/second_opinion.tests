// What stops a ship, worked out slowly from the rules in NOTES.md. The lookout compares the pilot's
// word with this, so it mustn't use the pilot's tests of water, tugs or berths, or his jobs' times.
import ./calendar { Minute, day }
import ./diary { Booking, Visit }
import ./fairway { Point, Way, places }
import ./harbor { Harbor }
import ./pilot { Obstacle }
import ./priority
import ./ships { Ship }
import ./tugs { TugId }
import ./weather { Wind }

pub fn tugs_wanted(ship: Ship, point: Point, wind: Wind) -> Int {
  crosswind = if ship.kind.is_tall { wind.across(places[point].channel) } else { 0 }
  is_near_berth = fairway.steps_between(point, ship.berth.channel.inner_end()) <= 2
  extra = if crosswind > 25 { 2 } else if crosswind > 15 { 1 } else { 0 }
  extra + if is_near_berth { ship.kind.tugs } else { 0 }
}

// The harbor just after the pilot planned, and what he had booked when he came to this ship. A tug
// can only set off after she's `told`.
data Inquiry { plan: read Harbor, ship: Ship, ahead: List<Visit>, told: Minute }

// What stood in the way of a passage at `start` when `plan` was made, or none if she could have
// gone.
pub fn obstacle(plan: Harbor, ship: Ship, way: Way, start: Minute) -> Obstacle? {
  inquiry = Inquiry { plan, ship, ahead: booked_ahead(plan, ship, way), told: plan.now }
  found = inquiry.against(way, start)
  if way is :outbound { return found }
  if inquiry.is_berth_booked(start, inquiry.cargo_done(start) + 20) { return :berth }
  if found is some(:tide | :mud | :wind) { return found }

  until = inquiry.berth_cleared(start) catch shut_in_by { return shut_in_by }
  set_off = inquiry.set_off_time(way, start) catch _ {
    // It's the berth if that would have stopped the crew that he'd pick with time enough.
    in_good_time = Inquiry { ..inquiry, told: 0 }.set_off_time(way, start) catch _ { return :tugs }
    return if inquiry.is_berth_booked(in_good_time, until) { :berth } else { :tugs }
  }

  if inquiry.is_berth_booked(set_off, until) { :berth } else { none }
}

// First comes all that has begun, then the departures by rank, and then whole visits by rank.
fn booked_ahead(plan: Harbor, ship: Ship, way: Way) -> List<Visit> {
  ranks = Map.of(plan.calls, caller => {
    (caller.ship.id, priority.rank(caller.ship, caller.priority, plan.policy, plan.now))
  })

  plan.diary.visits.filter_map(visit => {
    if visit.ship == ship { return none }
    outranks = ranks.get(visit.ship.id) is some(rank) and rank < ranks[ship.id]
    if visit.inbound.begins() > plan.now {
      return if way is :inbound and outranks { visit } else { none }
    }

    is_sailing = visit.outbound is some(out) and out.begins() <= plan.now
    if way is :inbound or outranks or is_sailing {
      visit
    } else {
      Visit { ..visit, outbound: none }
    }
  })
}

fn Inquiry.cargo_done(self, start: Minute) -> Minute {
  (start + 5 * fairway.route(@ship.berth, :inbound).size + @ship.stay).round_up(10)
}

fn Inquiry.is_berth_booked(self, from: Int, until: Int) -> Bool {
  @ahead.any(visit => {
    visit.ship.berth == @ship.berth
      and visit.inbound.begins() < until
      and not (visit.outbound is some(out) and out.start + 20 <= from)
  })
}

// What there is against a passage, apart from the berth.
fn Inquiry.against(self, way: Way, start: Minute) -> Obstacle? {
  _ = @set_off_time(way, start) catch found { return found }
  none
}

// When she'd be swung off her berth by her first passage out, if she started in at `start`. If
// there's none in three days, it fails with what keeps her from sailing.
fn Inquiry.berth_cleared(self, start: Minute) -> Int {
  var seen = Set<Obstacle>()
  for out in @cargo_done(start)..@cargo_done(start) + 3 * day by 10 {
    seen.add(@against(:outbound, out) else return out + 20)
  }

  if seen.has(:tugs) { fail Obstacle.tugs }
  if seen.has(:wind) { fail Obstacle.wind }
  fail if seen.has(:mud) { Obstacle.mud } else { Obstacle.tide }
}

// When the passage would begin, with the free crew that has least running to do. A tie goes to the
// tugs that come first in the list. It fails with what there is against it, apart from the berth.
fn Inquiry.set_off_time(self, way: Way, start: Minute) -> Int {
  track = fairway.route(@ship.berth, way).flat_map(point => List.filled(5, point))
  var is_muddy = false, needs = List<Int>()
  for offset, point in track {
    wanted = @ship.depth - fairway.tide_at(point, start + offset)
    if places[point].channel.rock < wanted { fail Obstacle.tide }
    if @plan.diary.seabed.depth(point, start + offset) < wanted { is_muddy = true }
  }

  if is_muddy { fail Obstacle.mud }
  for offset, point in track {
    needs.push(tugs_wanted(@ship, point, @plan.diary.weather.wind(start + offset)))
  }

  if needs.any(need => need > 3) { fail Obstacle.wind }
  crews = @free_crews(track, needs, start)
  picked = crews.min_by(crew => (crew.running, crew.members[..])) else fail Obstacle.tugs
  picked.sets_off
}

data FreeCrew { members: List<TugId>, running: Int, sets_off: Int }

// Adds each free tug to each crew so far, until the crews are as large as the greatest need.
fn Inquiry.free_crews(self, track: [Point], needs: [Int], start: Minute) -> List<FreeCrew> {
  var crews: List<FreeCrew> = [FreeCrew { members: [], running: 0, sets_off: start }]
  for size in 1..=3 {
    first = needs.find_where(need => need >= size) else break
    last = needs.find_last_where(need => need >= size) else break
    var larger = List<FreeCrew>()
    for tug in 0..3 {
      home = tugs.mooring(@plan.diary.fleet[tug].station)
      out = 5 * fairway.steps_between(home, track[first])
      back = 5 * fairway.steps_between(track[last], home)
      leaves = start + first - out
      if not @is_free(tug, leaves, start + last + 1 + back) { continue }
      for crew in crews.filter(crew => not crew.members.has(tug)) {
        larger.push(FreeCrew {
          members: crew.members + [TugId(tug)],
          running: crew.running + out + back,
          sets_off: min(crew.sets_off, leaves),
        })
      }
    }

    crews = larger
  }

  crews
}

fn Inquiry.is_free(self, tug: TugId, from: Int, until: Int) -> Bool {
  if from <= @told { return false }
  for move in @plan.diary.fleet[tug].moves {
    run = 5 * fairway.steps_between(tugs.mooring(move.from), tugs.mooring(move.to))
    if from < move.leaves + run { return false }
  }

  @ahead.all(visit => {
    Way.all.all(way => {
      not (visit.booking(way)?.crew[tug] is some(job) and job.leaves < until and from < job.back)
    })
  })
}
