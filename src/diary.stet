// The pilot's diary: every passage that's booked, and the seabed, weather and tugs that it was
// booked for.
//
// Ships and tugs move only as the diary says, and only this module can write in it. So its claims
// are the harbor's safety rules.
import ./calendar { Minute, day }
import ./fairway { Berth, Depth, Point, Way, minutes_per_step, places }
import ./passage { Passage, stays_afloat }
import ./seabed { Seabed }
import ./ships { Ship }
import ./tugs { Crew, Fleet, Job, Station, TugId, is_crewed }
import ./weather { Weather }

// When a ship starts a passage, and the tugs that will help her.
pub data Booking { start: Minute, crew: Crew }

// The minute when the ship or the first of her tugs sets off. From then on it can't be withdrawn.
pub fn Booking.begins(self) -> Minute {
  claim result <= @start
  claim every job in @crew {
    if job is some(booked) { result <= booked.leaves }
  }

  claim result == @start or any job in @crew { job?.leaves == result }

  var first = @start
  for job in @crew {
    if job is some(booked) { first = min(first, booked.leaves) }
  }

  first
}

// A berth stays booked while the departing ship is swung off it.
pub const leaving_time = fairway.swinging_steps * minutes_per_step

// A ship's passages in and out. She's only without one out while the pilot is drafting a plan.
pub data Visit { ship: Ship, inbound: Booking, outbound: Booking? = none }

pub fn Visit.booking(self, way: Way) -> Booking? {
  match way {
    :inbound => @inbound
    :outbound => @outbound
  }
}

pub fn Visit.passage(self, way: Way) -> Passage? {
  Passage { ship: @ship, way, start: (try @booking(way)).start }
}

// Her berth is booked from when her passage in begins. If she has no passage out, it's for good.
pub fn Visit.holds_berth(self, minute: Minute) -> Bool {
  minute >= @inbound.begins()
    and not (@outbound is some(out) and minute >= out.start + leaving_time)
}

pub fn Booking.holds_tug(self, tug: TugId, minute: Minute) -> Bool {
  @crew[tug] is some(job) and job.leaves <= minute < job.back
}

pub fn Visit.holds_tug(self, tug: TugId, minute: Minute) -> Bool {
  @inbound.holds_tug(tug, minute) or (@outbound is some(out) and out.holds_tug(tug, minute))
}

pub spec fn is_safe(visit: Visit, seabed: Seabed) -> Bool {
  stays_afloat(Passage { ship: visit.ship, way: :inbound, start: visit.inbound.start }, seabed)
    and if visit.outbound is some(out) {
      stays_afloat(Passage { ship: visit.ship, way: :outbound, start: out.start }, seabed)
    }
}

pub spec fn has_her_tugs(visit: Visit, weather: Weather) -> Bool {
  every way: Way {
    if visit.booking(way) is some(booked) {
      is_crewed(Passage { ship: visit.ship, way, start: booked.start }, booked.crew, weather)
    }
  }
}

pub spec fn has_done_her_cargo(visit: Visit, minute: Minute) -> Bool {
  arrival = Passage { ship: visit.ship, way: :inbound, start: visit.inbound.start }
  minute >= arrival.end() + visit.ship.stay
}

// She's booked to sail within the three days after her cargo is done.
pub spec fn sails_within_three_days(visit: Visit) -> Bool {
  arrival = Passage { ship: visit.ship, way: :inbound, start: visit.inbound.start }
  visit.outbound is some(out) and out.start < arrival.end() + visit.ship.stay + 3 * day
}

// Nobody is stranded.
pub spec fn books_all_out(visits: [Visit]) -> Bool {
  every visit in visits { visit.outbound is not none }
}

pub spec fn have_all_begun(visits: [Visit], now: Minute) -> Bool {
  every visit in visits { visit.inbound.begins() <= now }
}

// Only a ship whose passage in has begun can be kept for longer than those three days.
pub spec fn arrivals_sail_within_three_days(visits: [Visit], now: Minute) -> Bool {
  every visit in visits {
    sails_within_three_days(visit) or visit.inbound.begins() <= now
  }
}

pub spec fn share_no_tug(a: Visit, b: Visit) -> Bool {
  every tug: TugId, minute: Minute { not (a.holds_tug(tug, minute) and b.holds_tug(tug, minute)) }
}

pub spec fn spares_moves(visit: Visit, fleet: Fleet) -> Bool {
  every tug: TugId, minute: Minute {
    not (visit.holds_tug(tug, minute) and fleet[tug].is_moving(minute))
  }
}

pub spec fn share_no_berth(a: Visit, b: Visit) -> Bool {
  a.ship.berth != b.ship.berth
    or every minute: Minute { not (a.holds_berth(minute) and b.holds_berth(minute)) }
}

pub spec fn is_booked(visits: [Visit], ship: Ship, way: Way, booking: Booking) -> Bool {
  any visit in visits { visit.ship == ship and visit.booking(way) == booking }
}

pub spec fn is_unbooked(visits: [Visit], ship_id: Size) -> Bool {
  every visit in visits { visit.ship.id != ship_id }
}

pub spec fn stays_unbooked(was: [Visit], visits: [Visit], ship_id: Size) -> Bool {
  if is_unbooked(was, ship_id) { is_unbooked(visits, ship_id) }
}

pub spec fn books_no_new_ship(was: [Visit], visits: [Visit]) -> Bool {
  every ship_id: Size { stays_unbooked(was, visits, ship_id) }
}

// The ship has stopped, and her tugs are home.
pub spec fn is_over(ship: Ship, way: Way, booking: Booking, now: Minute) -> Bool {
  Passage { ship, way, start: booking.start }.end() <= now and every job in booking.crew {
    if job is some(booked) { booked.back <= now }
  }
}

// Each passage that had begun by `then` is still booked just as it was, unless it's over by `now`.
pub spec fn keeps_begun(was: [Visit], then: Minute, visits: [Visit], now: Minute) -> Bool {
  every visit in was, way: Way {
    if visit.booking(way) is some(booking) and booking.begins() <= then {
      is_booked(visits, visit.ship, way, booking) or is_over(visit.ship, way, booking, now)
    }
  }
}

// No ship whose passage in has begun is dropped, even if that passage is over.
pub spec fn keeps_ships_inside(was: [Visit], visits: [Visit], now: Minute) -> Bool {
  every visit in was {
    if visit.inbound.begins() <= now { is_booked(visits, visit.ship, :inbound, visit.inbound) }
  }
}

// Nothing has been booked since `then` that would already have had to begin.
pub spec fn backdates_nothing(was: [Visit], then: Minute, visits: [Visit]) -> Bool {
  every visit in visits, way: Way {
    if visit.booking(way) is some(booking) and booking.begins() <= then {
      is_booked(was, visit.ship, way, booking)
    }
  }
}

pub spec fn respects_begun(was: [Visit], then: Minute, visits: [Visit], now: Minute) -> Bool {
  then <= now and keeps_begun(was, then, visits, now) and backdates_nothing(was, then, visits)
}

pub type Diary {
  pub readonly seabed: Seabed,
  pub readonly weather: Weather,
  pub readonly fleet: Fleet,
  pub readonly visits: List<Visit>,
}
  // No ship has a second visit that could stand in for her first.
  claim every i in 0..@visits.size, j in 0..i { @visits[i].ship.id != @visits[j].ship.id }

  // No ship runs aground.
  claim every visit in @visits { is_safe(visit, @seabed) }

  // No ship moves without the tugs she needs.
  claim every visit in @visits { has_her_tugs(visit, @weather) }

  // No ship sails before her cargo is done.
  claim every visit in @visits {
    if visit.outbound is some(out) { has_done_her_cargo(visit, out.start) }
  }

  // No tug is booked for two ships in the same minute.
  claim every i in 0..@visits.size, j in 0..i { share_no_tug(@visits[i], @visits[j]) }

  // No tug is booked for a ship while she's changing station.
  claim every visit in @visits { spares_moves(visit, @fleet) }

  // No berth is booked for two ships in the same minute.
  claim every i in 0..@visits.size, j in 0..i { share_no_berth(@visits[i], @visits[j]) }

// Where the ship is, if she's under way. The map draws her there.
pub fn Visit.position(self, minute: Minute) -> Point? {
  @passage(:inbound)?.position(minute) else @passage(:outbound)?.position(minute)
}

pub proof fn no_ship_is_ever_aground(diary: Diary, index: Size, minute: Minute) {
  require index < diary.visits.size
  claim if diary.visits[index].position(minute) is some(point) {
    diary.seabed.depth(point, minute) + fairway.tide_at(point, minute)
      >= diary.visits[index].ship.depth
  }
}

// A ship's tugs are all home from her passage in before any sets off for her passage out.
pub proof fn jobs_in_and_out_never_overlap(diary: Diary, index: Size, tug: TugId) {
  require index < diary.visits.size

  spec visit = diary.visits[index]
  claim if visit.inbound.crew[tug] is some(job) and visit.outbound is some(out) {
    job.back <= out.begins()
  }
}

// This doesn't go by the rule for how many she needs.
pub proof fn no_ship_leaves_her_berth_alone(diary: Diary, index: Size) {
  require index < diary.visits.size
  claim if diary.visits[index].outbound is some(out) { tugs.tugs_beside(out.crew, out.start) > 0 }
}

// This doesn't go by what's booked. A ship needs her berth from starting in until she starts out.
pub proof fn no_ship_finds_her_berth_taken(diary: Diary, i: Size, j: Size, minute: Minute) {
  require j < i < diary.visits.size

  spec (a, b) = (diary.visits[i], diary.visits[j])
  claim if a.ship.berth == b.ship.berth { not (is_in_port(a, minute) and is_in_port(b, minute)) }
}

spec fn is_in_port(visit: Visit, minute: Minute) -> Bool {
  visit.inbound.start <= minute and if visit.outbound is some(out) { minute <= out.start }
}

pub fn Diary.new(weather: Weather, fleet: Fleet = tugs.starting_fleet()) -> Diary {
  Diary { seabed: Seabed.inherited(), weather, fleet, visits: [] }
}

pub fn Diary.visit_of(self, ship: Ship) -> Visit? {
  @visits.first_where(visit => visit.ship.id == ship.id)
}

// Of the ships that have no passage out, the first that was announced.
pub fn Diary.first_shut_in(self) -> Ship? {
  claim (result is none) == books_all_out(@visits)

  @visits.filter(visit => visit.outbound is none).min_by(visit => visit.ship.id)?.ship
}

// The job that a tug is out on, and the passage that it's for.
pub fn Diary.job_of(self, tug: TugId, minute: Minute) -> (Job, Passage)? {
  for visit in @visits {
    for way in Way.all {
      booking = visit.booking(way) else continue
      if booking.crew[tug] is some(job) and job.leaves <= minute < job.back {
        return (job, Passage { ship: visit.ship, way, start: booking.start })
      }
    }
  }

  none
}

// When a tug will be back from the last job that's booked, or 0 if there's none.
fn Diary.booked_until(self, tug: TugId) -> Minute {
  claim every visit in @visits, minute: Minute {
    if visit.holds_tug(tug, minute) { minute < result }
  }

  ends = @visits.map(
    visit => max(visit.inbound.crew[tug]?.back else 0, visit.outbound?.crew[tug]?.back else 0)
  )
  ends.max() else 0
}

fn Booking.spares_tug(self, tug: TugId, from: Minute, until: Minute) -> Bool {
  not (@crew[tug] is some(job) and job.leaves < until and from < job.back)
}

fn Visit.spares_tug(self, tug: TugId, from: Minute, until: Minute) -> Bool {
  @inbound.spares_tug(tug, from, until)
    and not (@outbound is some(out) and not out.spares_tug(tug, from, until))
}

// Whether every tug in the crew is free for the whole of her job.
pub fn Diary.has_tugs_for(self, crew: Crew) -> Bool {
  claim if result {
    every visit in @visits, tug: TugId, minute: Minute {
      not (visit.holds_tug(tug, minute)
        and crew[tug] is some(job)
        and job.leaves <= minute < job.back)
    }
  }

  for tug, job in crew {
    if job is some(wanted)
        and not @visits.all(visit => visit.spares_tug(tug, wanted.leaves, wanted.back)) {
      return false
    }
  }

  true
}

// Whether a berth is free from one minute to just before another, or for good if `until` is none.
pub fn Diary.has_berth(self, berth: Berth, from: Minute, until: Int?) -> Bool {
  claim if result {
    every visit in @visits, minute: Minute {
      not (visit.ship.berth == berth
        and visit.holds_berth(minute)
        and from <= minute
        and not (until is some(end) and minute >= end))
    }
  }

  @visits.all(visit => {
    visit.ship.berth != berth
      or (until is some(end) and end <= visit.inbound.begins())
      or (visit.outbound is some(out) and out.start + leaving_time <= from)
  })
}

pub fn Diary.has_berth_for(self, visit: Visit) -> Bool {
  until: Int? = if visit.outbound is some(out) { out.start + leaving_time } else { none }
  @has_berth(visit.ship.berth, visit.inbound.begins(), until)
}

// All that a passage needs before it's booked, apart from a berth.
pub spec fn allows(diary: Diary, ship: Ship, way: Way, booking: Booking) -> Bool {
  wanted = Passage { ship, way, start: booking.start }
  stays_afloat(wanted, diary.seabed)
    and is_crewed(wanted, booking.crew, diary.weather)
    and tugs.starts_on_station(booking.crew, diary.fleet)
    and diary.has_tugs_for(booking.crew)
}

pub spec fn allows_visit(diary: Diary, visit: Visit) -> Bool {
  diary.has_berth_for(visit)
    and sails_within_three_days(visit)
    and allows(diary, visit.ship, :inbound, visit.inbound)
    and if visit.outbound is some(out) {
      allows(diary, visit.ship, :outbound, out) and has_done_her_cargo(visit, out.start)
    }
}

pub fn Diary.book(edit self, visit: Visit) {
  proved require @visit_of(visit.ship) is none and allows_visit(self, visit)

  claim @visits == old @visits + [visit] and @seabed == old @seabed

  @visits.push(visit)
}

// Gives a passage out to a ship that has none.
pub fn Diary.book_outbound(edit self, index: Size, outbound: Booking) {
  require index < @visits.size and @visits[index].outbound is none

  proved require allows(self, @visits[index].ship, :outbound, outbound)
  proved require has_done_her_cargo(@visits[index], outbound.start)

  claim @visits == (old @visits).with_item_at(index, Visit { ..(old @visits)[index], outbound })

  @visits[index].outbound = outbound
}

// Withdraws every booking that hasn't begun, so that the pilot can plan afresh.
pub fn Diary.withdraw_unbegun(edit self, now: Minute) {
  claim @seabed == old @seabed and have_all_begun(@visits, now)
  claim respects_begun(old @visits, now, @visits, now)

  // A passage that has begun is kept as it was.
  claim every was in old @visits {
    if was.inbound.begins() <= now {
      any visit in @visits {
        visit.ship == was.ship
          and visit.inbound == was.inbound
          and if was.outbound is some(out) and out.begins() <= now {
            visit.outbound == was.outbound
          }
      }
    }
  }

  begun = @visits.filter(visit => visit.inbound.begins() <= now)
  prove every i in 0..begun.size, j in 0..i {
    share_no_berth(begun[i].as_begun(now), begun[j].as_begun(now))
  } by {
    berth_stays_unshared(begun[i], begun[j], now)
  }

  @visits = begun.map(visit => visit.as_begun(now))
}

// Withdraws the visits that haven't begun. The ships that are inside hold their passages out.
pub fn Diary.withdraw_arrivals(edit self, now: Minute) {
  claim respects_begun(old @visits, now, @visits, now)

  @visits.retain(visit => visit.inbound.begins() <= now)
}

// Withdraws one ship's passage out, unless it has begun.
pub fn Diary.withdraw_departure(edit self, index: Size, now: Minute) {
  require index < @visits.size

  // Otherwise her berth might be booked for another ship after her.
  proved require have_all_begun(@visits, now)

  claim respects_begun(old @visits, now, @visits, now)

  @visits[index] = @visits[index].as_begun(now)
}

fn Visit.as_begun(self, now: Minute) -> Visit {
  if @outbound is some(out) and out.begins() > now {
    Visit { ..self, outbound: none }
  } else {
    self
  }
}

// A ship that loses her passage out holds her berth for longer. That's safe because she holds it
// now, so any other ship that has begun a visit to it has already left.
proof fn berth_stays_unshared(a: Visit, b: Visit, now: Minute) {
  require share_no_berth(a, b), a.inbound.begins() <= now, b.inbound.begins() <= now
  claim share_no_berth(a.as_begun(now), b.as_begun(now))
}

// The tug finishes the jobs that have begun. Her others would start from the wrong station, so all
// that hasn't begun is withdrawn.
pub fn Diary.station_tug(edit self, tug: TugId, station: Station, now: Minute) {
  claim respects_begun(old @visits, now, @visits, now)

  @withdraw_unbegun(now)
  @fleet[tug].send(station, now, @booked_until(tug))
}

// Forgets the ships that have sailed, once their tugs have been home for a while. Until then, the
// pilot may have to look back at what kept a tug from setting off.
pub fn Diary.forget_finished(edit self, now: Minute) {
  claim respects_begun(old @visits, now, @visits, now)

  // A ship at her berth isn't forgotten, though her passage in is over.
  claim every was in old @visits {
    @visits.has(was) or (was.outbound is some(out) and is_over(was.ship, :outbound, out, now))
  }

  // Nor is any booking that could have kept a tug from setting off for a passage that's to come.
  claim every was in old @visits, tug: TugId, minute: Minute {
    if minute > now - tugs.longest_run and (was.holds_berth(minute) or was.holds_tug(tug, minute)) {
      @visits.has(was)
    }
  }

  @visits.retain(visit => not visit.is_finished(now - tugs.longest_run))
}

// Whether she has sailed, and her tugs are home.
pub fn Visit.is_finished(self, now: Int) -> Bool {
  out = @outbound else return false
  Passage { ship: @ship, way: :outbound, start: out.start }.end() <= now
    and out.crew.all(job => not (job is some(booked) and booked.back > now))
}

pub fn Diary.dredge(edit self, point: Point, target: Depth, now: Minute) {
  require target <= places[point].channel.rock
  claim @visits == old @visits

  @seabed.dredge(point, target, now)
}
