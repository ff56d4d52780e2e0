// The harbor pilot, who books each ship the earliest passage that's safe and that he has tugs for.
// plan.stet says which ships he books, and in what order.
import ./calendar { Minute, day }
import ./diary {
  Booking, Diary, Visit, allows, allows_visit, arrivals_sail_within_three_days, books_all_out,
  books_no_new_ship, have_all_begun, keeps_ships_inside, leaving_time, respects_begun,
  sails_within_three_days, stays_unbooked,
}
import ./fairway { Way }
import ./passage { Passage, stays_afloat }
import ./ships { Ship, slot }
import ./tugs { Crew, Job, TugId, is_crewed }

// Why a passage can't start. It's the tide only if there'd be too little water even with no mud,
// and the wind only if she'd need more tugs than the harbor has.
pub type Obstacle = mud | berth | tugs | tide | wind

// What was in a ship's way at each slot that the pilot passed over.
pub type Reasons = Map<Minute, Obstacle>

// A start that he refuses because she'd have no way out, and what would keep her from sailing.
type NoWayOut { obstacle: Obstacle }

// How far he looks for a passage out. He brings a ship in only if he finds one.
const outlook = 3 * day

spec fn can_be_held(wanted: Passage, diary: Diary) -> Bool {
  wanted.start % slot == 0 and every minute: Minute {
    passage.tugs_due(wanted, diary.weather, minute) <= tugs.count
  }
}

spec fn sets_off_after(crew: Crew, now: Minute) -> Bool {
  every job in crew {
    if job is some(booked) { booked.leaves > now }
  }
}

// Whether she'd need more tugs than the harbor has.
pub fn is_too_windy(wanted: Passage, diary: Diary) -> Bool {
  wanted.tugs_needed(diary.weather).any(need => need > tugs.count)
}

// What the water and the wind have against a passage, whatever else is booked.
pub fn natural_obstacle(wanted: Passage, diary: Diary) -> Obstacle? {
  // She's turned down for depth if, and only if, she'd run aground.
  claim (result is some(:mud | :tide)) == not stays_afloat(wanted, diary.seabed)

  // That's put down to the tide only if no dredging would do, and otherwise to mud.
  claim if result is some(:mud | :tide) { (result == :mud) == passage.clears_the_rock(wanted) }

  // If she has water, she's turned down only for a wind that all the tugs together couldn't hold.
  claim if stays_afloat(wanted, diary.seabed) and wanted.start % slot == 0 {
    if can_be_held(wanted, diary) { result is none } else { result == :wind }
  }

  if not wanted.has_water(diary.seabed) {
    return if wanted.has_tide() { :mud } else { :tide }
  }

  if is_too_windy(wanted, diary) { return :wind }
  none
}

type PeckingOrder = [TugId; tugs.count] where it[0] != it[1] and it[0] != it[2] and it[1] != it[2]

const pecking_orders: [PeckingOrder; 6] = [
  [0, 1, 2],
  [0, 2, 1],
  [1, 0, 2],
  [1, 2, 0],
  [2, 0, 1],
  [2, 1, 0],
]

// The first tug in `order` attends from the first step that needs a tug to the last, the second
// from the first that needs two to the last, and so on. It's none if one can't get there in time.
fn crew_in_order(wanted: Passage, order: PeckingOrder, diary: Diary, now: Minute) -> Crew? {
  claim if result is some(crew) {
    tugs.starts_on_station(crew, diary.fleet) and sets_off_after(crew, now)
  }

  claim if result is some(crew) and can_be_held(wanted, diary) {
    is_crewed(wanted, crew, diary.weather)
  }

  needs = wanted.tugs_needed(diary.weather)
  var crew: Crew = [none; tugs.count]
  for rank, tug in order {
    invariant tugs.starts_on_station(crew, diary.fleet) and sets_off_after(crew, now)
    invariant every job in crew {
      if job is some(booked) { tugs.fits(booked, wanted) }
    }

    invariant every done in 0..rank, step in 0..needs.size {
      if needs[step] > done {
        crew[order[done]] is some(job)
          and job.joins <= wanted.start + step * 5
          and wanted.start + step * 5 + 5 <= job.parts
      }
    }

    first = needs.find_where(need => need > rank) else break
    last = needs.find_last_where(need => need > rank) else panic("there's a first")
    job = try Job.helping(wanted, first, last, diary.fleet[tug].station)
    if job.leaves <= now or job.leaves < diary.fleet[tug].ready_at() { return none }
    crew[tug] = job
  }

  crew
}

fn running_minutes(crew: Crew) -> Int {
  crew.sum(job => if job is some(booked) { booked.running_minutes() } else { 0 })
}

// Of the crews that are free, this is the one with the least running to do.
fn best_crew(wanted: Passage, diary: Diary, now: Minute) -> Crew? {
  proved require can_be_held(wanted, diary)

  claim if result is some(crew) {
    diary.has_tugs_for(crew)
      and sets_off_after(crew, now)
      and tugs.starts_on_station(crew, diary.fleet)
      and is_crewed(wanted, crew, diary.weather)
  }

  pecking_orders
    .filter_map(order => crew_in_order(wanted, order, diary, now))
    .filter(crew => diary.has_tugs_for(crew))
    .min_by(crew => running_minutes(crew))
}

// Fails with the obstacle, if there's one.
fn arrange(wanted: Passage, diary: Diary, now: Minute) -> Booking {
  proved require wanted.start % slot == 0 and wanted.start > now

  claim if succeeds {
    result.start == wanted.start
      and result.begins() > now
      and allows(diary, wanted.ship, wanted.way, result)
  }

  if natural_obstacle(wanted, diary) is some(obstacle) { fail obstacle }
  crew = best_crew(wanted, diary, now) else fail Obstacle.tugs
  Booking { start: wanted.start, crew }
}

fn first_slot(ready: Minute, now: Minute) -> Minute { max(ready, now + 1).round_up(slot) }

// When her cargo will be done, if she starts in at `start`.
pub fn ready_to_sail(ship: Ship, start: Minute) -> Minute {
  (Passage { ship, way: :inbound, start }.end() + ship.stay).round_up(slot)
}

// The first passage out for a ship that starts in at `start_in`. `refused` has those that he has
// turned down since the diary last changed, so he needn't try them again, and he adds to it.
fn find_outbound(
  ship: Ship,
  start_in: Minute,
  diary: Diary,
  now: Minute,
  edit refused: Reasons,
) -> Booking? {
  spec earliest = first_slot(ready_to_sail(ship, start_in), now)
  claim if result is some(found) {
    found.begins() > now
      and allows(diary, ship, :outbound, found)
      and earliest <= found.start <= earliest + outlook - slot
  }

  first = first_slot(ready_to_sail(ship, start_in), now)
  for start in first..first + outlook by slot {
    if refused.has(start) { continue }
    return arrange(Passage { ship, way: :outbound, start }, diary, now) catch obstacle {
      refused[start] = obstacle
      continue
    }
  }

  none
}

// What keeps a ship from sailing, when every passage out from `ready` on has been refused. It's
// what stopped the one that came nearest to going.
fn what_shuts_her_in(ready: Minute, refused: Reasons) -> Obstacle {
  obstacles = List.filled_by(outlook / slot, index => refused[ready + index * slot])
  [Obstacle.tugs, :wind, :mud].first_where(obstacle => obstacles.has(obstacle)) else :tide
}

// What to blame when he can't get tugs for a passage in. If free ones are only too late to reach
// her, it's the berth if that would have stopped the crew that he'd have picked with time enough.
fn blame_for_no_crew(wanted: Passage, outbound: Booking, diary: Diary) -> Obstacle {
  proved require can_be_held(wanted, diary)

  crew = best_crew(wanted, diary, now: 0) else return :tugs
  visit = Visit { ship: wanted.ship, inbound: Booking { start: wanted.start, crew }, outbound }
  if diary.has_berth_for(visit) { :tugs } else { :berth }
}

// A visit that starts in at `start`. It has to be over before the berth's next booking.
fn arrange_visit(
  ship: Ship,
  start: Minute,
  diary: Diary,
  now: Minute,
  edit refused_out: Reasons,
) -> Visit {
  proved require start % slot == 0 and start > now

  claim if succeeds { result.ship == ship and allows_visit(diary, result) }
  claim if succeeds {
    every way: Way {
      if result.booking(way) is some(booked) { booked.begins() > now }
    }
  }

  // A taken berth is reported ahead of any other obstacle, since nothing else would help her.
  ready = ready_to_sail(ship, start)
  if not diary.has_berth(ship.berth, start, ready + leaving_time) { fail Obstacle.berth }

  wanted = Passage { ship, way: :inbound, start }
  if natural_obstacle(wanted, diary) is some(obstacle) { fail obstacle }

  // This comes before her tugs in, since free ones wouldn't help a ship that has no way out.
  outbound = find_outbound(ship, start, diary, now, edit refused_out)
    else fail NoWayOut { obstacle: what_shuts_her_in(ready, refused_out) }

  crew = best_crew(wanted, diary, now) else fail blame_for_no_crew(wanted, outbound, diary)
  visit = Visit { ship, inbound: Booking { start, crew }, outbound }
  if not diary.has_berth_for(visit) { fail Obstacle.berth }
  visit
}

// Books a ship both in and out, if he can do so with a start before she gives up. He notes the
// reasons for her wait at anchor. Those for her wait to sail come from his later plans.
//
// Returns the last start that he refused for lack of a way out.
pub fn book_visit(edit diary: Diary, ship: Ship, now: Minute, edit reasons: Reasons) -> Minute? {
  proved require diary.visit_of(ship) is none

  claim respects_begun((old diary).visits, now, diary.visits, now)

  claim every other: Size {
    if other != ship.id { stays_unbooked((old diary).visits, diary.visits, other) }
  }

  // He never books her in without booking her out.
  claim every visit in diary.visits {
    (old diary).visits.has(visit) or sails_within_three_days(visit)
  }

  var refused_out = Reasons(), last_dead_end: Minute? = none
  for start in first_slot(ship.arrives, now)..ship.gives_up_at() by slot {
    visit = arrange_visit(ship, start, diary, now, edit refused_out) catch refusal {
      match refusal {
        Obstacle(obstacle) => reasons[start] = obstacle
        NoWayOut(found) => (reasons[start], last_dead_end) = (found.obstacle, start)
      }

      continue
    }

    diary.book(visit)
    break
  }

  last_dead_end
}

// Books a passage out, if the ship has one in and none out.
pub fn book_departure(edit diary: Diary, ship: Ship, now: Minute, edit reasons: Reasons) {
  claim respects_begun((old diary).visits, now, diary.visits, now)
  claim if arrivals_sail_within_three_days((old diary).visits, now) {
    arrivals_sail_within_three_days(diary.visits, now)
  }

  claim books_no_new_ship((old diary).visits, diary.visits)

  index = diary.visits.find_where(visit => visit.ship.id == ship.id and visit.outbound is none)
    else return
  visit = diary.visits[index]
  var refused = Reasons()
  found = find_outbound(visit.ship, visit.inbound.start, diary, now, edit refused)
  for start, obstacle in refused { reasons[start] = obstacle }
  if found is some(outbound) { diary.book_outbound(index, outbound) }
}

// Swaps a ship's passage out for the earliest that fits around the others', unless it has begun.
// She only gives up the one that she holds once she has the other.
pub fn swap_departure(edit diary: Diary, ship: Ship, now: Minute, edit reasons: Reasons) {
  proved require have_all_begun(diary.visits, now)

  claim have_all_begun(diary.visits, now)
  claim keeps_ships_inside((old diary).visits, diary.visits, now)
  claim respects_begun((old diary).visits, now, diary.visits, now)
  claim if books_all_out((old diary).visits) { books_all_out(diary.visits) }
  claim books_no_new_ship((old diary).visits, diary.visits)

  index = diary.visits.find_where(visit => visit.ship.id == ship.id) else return
  var draft = copy diary
  draft.withdraw_departure(index, now)
  book_departure(edit draft, ship, now, edit reasons)
  if draft.first_shut_in() is none { diary = draft }
}
