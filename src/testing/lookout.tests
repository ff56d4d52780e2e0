// A lookout watches a harbor minute by minute, and checks the rules against what he sees happen. He
// doesn't use the pilot's tests of water, tugs or berths.
import ../calendar { Minute, day, hour }
import ../diary { Booking }
import ../fairway { Berth, Point, Way, places }
import ../harbor { Harbor }
import ../ledger
import ../passage { Passage }
import ../pilot { Obstacle }
import ../ships { Ship, slot }
import ../tugs
import ./purser { Purser }
import ./samples { calm }
import ./second_opinion { Plan }

pub type Lookout {
  ship_points: Map<Size, Point> = Map(),
  tug_points: List<Point> = [],
  begun: Map<(Size, Way), Booking> = Map(),
  berthed_at: Map<Size, Int> = Map(),
  waited: Int = 0,
  last_stopped: Map<(Size, Obstacle), Minute> = Map(),
  // The harbor as it was each time that the pilot planned lately, oldest first.
  plans: List<Plan>,
  // The passage that each tug was towing a minute ago.
  tows: List<Passage?> = [],
  // The ships that have been announced, and haven't sailed, given up or been turned away.
  callers: Set<Ship> = Set(),
  purser: Purser,
  pub readonly sailed: Set<Size> = Set(),
  pub readonly turned_away: Set<Size> = Set(),
  pub readonly crosswind_minutes: Int = 0,
}

pub fn Lookout.new(harbor: Harbor) -> Lookout {
  Lookout { plans: [Plan.checked(harbor, held: harbor.diary)], purser: Purser.new(harbor) }
}

// Tells him that the pilot must have planned again, as after an order. He sees the other times.
pub fn Lookout.note_plan(edit self, harbor: Harbor) {
  @plans.push(Plan.checked(harbor, held: @plans[@plans.size - 1].harbor.diary))
  @plans.retain(plan => plan.harbor.now >= harbor.now - 6 * hour)
}

// Whether he has seen her under way, or a tug setting off for her.
pub fn Lookout.has_seen_start(self, harbor: Harbor, ship: Ship) -> Bool {
  @berthed_at.has(ship.id)
    or [0, 1, 2].any(
      tug => harbor.diary.job_of(tug, harbor.now) is some((_, helped)) and helped.ship == ship
    )
}

pub fn Lookout.note_turning_away(edit self, harbor: Harbor, ship: Ship) {
  @turned_away.add(ship.id)
  _ = @callers.swap_remove(ship)
  @purser.see_turning_away(ship)
  @check_turned_away(harbor)
  if harbor.now < ship.arrives { return }

  // He has counted her wait to the end of this minute. The books have each slot that has begun.
  @waited += harbor.now.round_up(10) - (harbor.now + 1)
  if harbor.now % 10 is 1..=8 { @purser.see_slot_waited(ship) }
}

fn Lookout.check_turned_away(self, harbor: Harbor) {
  expect not harbor.calls.any(caller => @turned_away.has(caller.ship.id))
  expect not harbor.diary.visits.any(visit => @turned_away.has(visit.ship.id))
}

pub fn Lookout.watch(edit self, edit harbor: Harbor, minutes: Int) {
  for _ in 0..minutes {
    match harbor.now % slot {
      0 => @watch_charges(edit harbor)
      9 => @watch_planning(edit harbor)
      else => harbor.advance(1)
    }

    @check_ships(harbor)
    @check_tugs(harbor)
    check_berths(harbor)
    check_ways_out(harbor)
    @check_begun_bookings(harbor)
    @check_turned_away(harbor)
    @check_delays(harbor)
    if harbor.now % slot == 0 { @check_money(harbor) }
  }
}

fn Lookout.check_ships(edit self, harbor: Harbor) {
  var points = Map<Size, Point>()
  for visit in harbor.diary.visits {
    ship = visit.ship
    point = visit.position(harbor.now) else continue
    expect harbor.diary.seabed.depth(point, harbor.now) + fairway.tide_at(point, harbor.now)
      >= ship.depth
    expect harbor.now >= ship.arrives and harbor.calls.any(caller => caller.ship == ship)

    // She moves a point at a time, and only starts from the sea or her berth.
    quay = ship.berth.channel.inner_end()
    if @ship_points.get(ship.id) is some(last) {
      expect fairway.steps_between(last, point) <= 1
    } else {
      expect point == 0 or point == quay
      if point == quay { @sailed.add(ship.id) }
    }

    points[ship.id] = point
    wanted = second_opinion.tugs_wanted(ship, point, harbor.diary.weather.wind(harbor.now))
    expect helpers(harbor, ship, point) >= wanted
    if wanted > second_opinion.tugs_wanted(ship, point, calm().wind(0)) { @crosswind_minutes += 1 }
  }

  // She only stops at one end or the other.
  for id, last in @ship_points {
    expect points.has(id) or last == 0 or Berth.all.any(berth => berth.channel.inner_end() == last)
  }

  @ship_points = points
}

// The tugs that are working for a ship, and are really beside her.
fn helpers(harbor: Harbor, ship: Ship, point: Point) -> Int {
  [0, 1, 2].count(tug => {
    harbor.diary.job_of(tug, harbor.now) is some((_, helped))
      and helped.ship == ship
      and harbor.tug_position(tug) == point
  })
}

fn Lookout.check_tugs(edit self, harbor: Harbor) {
  points = List.filled_by(tugs.count, tug => harbor.tug_position(tug))
  tows = List.filled_by(tugs.count, tug => tow(harbor, tug))
  for tug, last in @tug_points {
    is_towing = tows[tug] is not none and tows[tug] == @tows[tug]
    if last != points[tug] and not is_towing { @purser.see_light_step() }
    expect fairway.steps_between(last, points[tug]) <= 1
    expect harbor.diary.visits.count(visit => visit.holds_tug(tug, harbor.now)) <= 1
  }

  (@tug_points, @tows) = (points, tows)
}

fn tow(harbor: Harbor, tug: tugs.TugId) -> Passage? {
  (job, helped) = try harbor.diary.job_of(tug, harbor.now)
  if job.joins <= harbor.now < job.parts { helped } else { none }
}

fn check_berths(harbor: Harbor) {
  users = harbor.calls.filter_map(caller => {
    if harbor.stage(caller.ship) is :inbound | :working | :ready { caller.ship.berth } else { none }
  })

  expect Set.of(users).size == users.size
}

// Every ship that's booked in is booked out. If she could still be left at anchor, that's within
// three days of her cargo.
fn check_ways_out(harbor: Harbor) {
  for visit in harbor.diary.visits {
    ship = visit.ship
    out = visit.outbound else panic("{ship.name()} is booked in with no way out")
    if visit.inbound.begins() <= harbor.now { continue }
    berthed = visit.inbound.start + 5 * fairway.route(ship.berth, :inbound).size
    expect 0 <= out.start - (berthed + ship.stay) < 3 * day
  }
}

fn Lookout.check_begun_bookings(edit self, harbor: Harbor) {
  var begun = Map<(Size, Way), Booking>()
  for visit in harbor.diary.visits {
    for way in Way.all {
      if visit.booking(way) is some(booking) and booking.begins() <= harbor.now {
        // None is backdated.
        expect @begun.has((visit.ship.id, way)) or booking.begins() == harbor.now
        begun[(visit.ship.id, way)] = booking
      }
    }
  }

  for key, booking in @begun {
    if begun.get(key) is some(current) {
      expect current == booking
    } else {
      expect @sailed.has(key.0)
    }
  }

  @begun = begun
}

// Counts each minute that a ship lies still when she could be moving, and compares the books.
fn Lookout.check_delays(edit self, harbor: Harbor) {
  for caller in harbor.calls {
    ship = caller.ship
    if @ship_points.has(ship.id) {
      @berthed_at[ship.id] = harbor.now + 1
    } else if not @sailed.has(ship.id) {
      ready = if @berthed_at.get(ship.id) is some(time) {
        (time + ship.stay).round_up(10)
      } else {
        ship.arrives
      }

      if harbor.now >= ready {
        @waited += 1
        if harbor.now % 10 == 9 { @purser.see_slot_waited(ship) }
      }
    }
  }

  if harbor.now % 10 == 9 {
    books = harbor.ledger
    expect books.closed.sum(accounts => accounts.total_delay()) + books.current.total_delay()
      == @waited
  }
}

// A ship pays once he has seen her out to sea, and is lost if she hasn't stirred in two days.
fn Lookout.check_money(edit self, harbor: Harbor) {
  listed = Set.of(harbor.calls.map(caller => caller.ship))
  for ship in @callers {
    has_sailed = @sailed.has(ship.id) and not @ship_points.has(ship.id)
    is_lost = not @berthed_at.has(ship.id) and harbor.now >= ship.arrives + 2 * day
    if has_sailed { @purser.see_sailing(ship) }
    if is_lost { @purser.see_loss(ship) }
    expect listed.has(ship) == not (has_sailed or is_lost)
  }

  @callers = listed
  are_tugs_home = [0, 1, 2].all(tug => {
    harbor.diary.job_of(tug, harbor.now) is none
      and harbor.diary.fleet[tug].ready_at() <= harbor.now
  })

  @purser.audit(harbor, are_tugs_home)
}

// Lets the last minute of a slot pass, and sees whether the pilot is due to plan again.
fn Lookout.watch_planning(edit self, edit harbor: Harbor) {
  (seabed, dredger) = (copy harbor.diary.seabed, copy harbor.dredger)
  known = harbor.calls.map(caller => caller.ship.id)
  harbor.advance(1)

  var is_due =
    harbor.now % (3 * hour) == 0 or harbor.calls.any(caller => not known.has(caller.ship.id))
  for order in dredger.orders {
    for point in order.channel.points() {
      depth = harbor.diary.seabed.depth(point, harbor.now)
      if seabed.depth(point, harbor.now) < depth and depth == order.target { is_due = true }
    }
  }

  if is_due { @note_plan(harbor) }
}

// What stops a ship from starting now. It was settled by the last plan that could have sent her.
fn Lookout.obstacle(self, ship: Ship, way: Way, now: Minute) -> Obstacle {
  plan = @plans.last_where(plan => {
    plan.harbor.now < now
      and not (plan.harbor.diary.visit_of(ship)?.booking(way) is some(booked)
        and booked.begins() <= plan.harbor.now)
  }) else panic("the pilot plans every three hours")

  second_opinion.obstacle(plan, ship, way, now) else panic("{ship.name()} could have gone at {now}")
}

// Lets the first minute of a slot pass, which is when waits are charged. He works out what's
// stopping each ship, and checks that neither her row nor the books blame anything else unfairly.
fn Lookout.watch_charges(edit self, edit harbor: Harbor) {
  start = harbor.now
  var waiting = Set<Size>(), delays = copy harbor.ledger.current.delays
  for caller in harbor.calls {
    stage = harbor.stage(caller.ship)
    if stage is :anchored | :ready {
      found = @obstacle(caller.ship, if stage is :anchored { :inbound } else { :outbound }, start)
      expect caller.reasons[start] == found
      waiting.add(caller.ship.id)
      @last_stopped[(caller.ship.id, found)] = start
    }
  }

  harbor.advance(1)
  for caller in harbor.calls {
    expect (caller.held_by is not none) == waiting.has(caller.ship.id)
    cause = caller.held_by else continue
    blamed = ledger.obstacle_of(cause)
    stopped = @last_stopped.get((caller.ship.id, blamed)) else panic("it never stopped her")
    expect if blamed is :berth | :tide { stopped == start } else { start - stopped < 13 * hour }
    delays.get_or_insert(cause, 0) += slot
  }

  expect harbor.ledger.current.delays == delays
}
