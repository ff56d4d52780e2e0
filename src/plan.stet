// The pilot's plan for all the ships: what he withdraws, and in what order he books them again.
// pilot.stet finds each ship her passages.
import ./calendar { Minute }
import ./call { Call, is_unlisted, lists_no_more }
import ./diary {
  Diary, Visit, arrivals_sail_within_three_days, books_all_out, have_all_begun, is_unbooked,
  keeps_ships_inside, respects_begun, stays_unbooked,
}
import ./pilot
import ./priority { Policy }
import ./ships { Ship }
import ./tugs { Station, TugId }

// He plans again at least this often, so that each ship is ranked before she arrives.
pub const interval = priority.nearly_here

pub data StationChange { tug: TugId, station: Station }

spec fn has_not_begun(visits: [Visit], ship_id: Size, now: Minute) -> Bool {
  every visit in visits {
    if visit.ship.id == ship_id { visit.inbound.begins() > now }
  }
}

// No step of a plan touches a passage that has begun, the seabed or the forecast.
spec fn keeps_what_is_settled(was: Diary, diary: Diary, now: Minute) -> Bool {
  respects_begun(was.visits, now, diary.visits, now)
    and keeps_ships_inside(was.visits, diary.visits, now)
    and diary.seabed == was.seabed
    and diary.weather == was.weather
}

// Until he books the arrivals, only the ships whose passages in had begun are booked.
spec fn has_withdrawn_arrivals(was: Diary, diary: Diary, now: Minute) -> Bool {
  have_all_begun(diary.visits, now) and every ship_id: Size {
    if has_not_begun(was.visits, ship_id, now) { is_unbooked(diary.visits, ship_id) }
  }
}

// This holds of a finished plan, though not of a draft.
spec fn has_ways_out(diary: Diary, now: Minute) -> Bool {
  books_all_out(diary.visits) and arrivals_sail_within_three_days(diary.visits, now)
}

// Books again every passage that hasn't begun, after any change of station. Departures come first,
// since they free the berths.
pub fn make(
  edit diary: Diary,
  edit calls: List<Call>,
  policy: Policy,
  now: Minute,
  change: StationChange?,
) {
  claim keeps_what_is_settled(old diary, diary, now) and lists_no_more(calls, old calls)
  claim if has_ways_out(old diary, now) { has_ways_out(diary, now) }

  // He keeps no visit that hasn't begun for a ship that isn't listed.
  claim every ship_id: Size {
    if is_unlisted(old calls, ship_id) and has_not_begun((old diary).visits, ship_id, now) {
      is_unbooked(diary.visits, ship_id)
    }
  }

  turns = queue(calls, policy, now)
  draft = draft_departures(diary, edit calls, turns, now, change)
  if draft.first_shut_in() is none {
    diary = draft
  } else {
    swap_departures(edit diary, edit calls, turns, now)
  }

  book_arrivals(edit diary, edit calls, turns, now)
}

// The first ship in the list that a change of station would leave with no way out. She can't hold
// the one that she has, as in other plans, since it may need the tug at her old station. So such a
// change has to be refused, and not given to `make`.
pub fn shut_in_by(
  diary: Diary,
  take calls: List<Call>,
  policy: Policy,
  now: Minute,
  change: StationChange,
) -> Ship? {
  turns = queue(calls, policy, now)
  draft_departures(diary, edit calls, turns, now, change).first_shut_in()
}

// The calls' places in the list, in the order that the pilot takes them.
fn queue(calls: [Call], policy: Policy, now: Minute) -> List<Int> {
  List
    .filled_by(calls.size, index => index)
    .sorted_by(index => priority.rank(calls[index].ship, calls[index].priority, policy, now))
}

// A ship may find that those ahead of her have left her no way out, so this is only a draft.
fn draft_departures(
  diary: Diary,
  edit calls: List<Call>,
  turns: [Int],
  now: Minute,
  change: StationChange?,
) -> Diary {
  claim keeps_what_is_settled(diary, result, now) and lists_no_more(calls, old calls)
  claim has_withdrawn_arrivals(diary, result, now)

  var draft = copy diary
  match change {
    some(sent) => draft.station_tug(sent.tug, sent.station, now)
    none => draft.withdraw_unbegun(now)
  }

  for index in turns {
    edit caller = calls[index]
    pilot.book_departure(edit draft, caller.ship, now, edit caller.reasons)
  }

  draft
}

// Every ship inside holds her passage out, and then each in turn looks for an earlier one.
fn swap_departures(edit diary: Diary, edit calls: List<Call>, turns: [Int], now: Minute) {
  claim keeps_what_is_settled(old diary, diary, now) and lists_no_more(calls, old calls)
  claim if has_ways_out(old diary, now) { has_ways_out(diary, now) }
  claim has_withdrawn_arrivals(old diary, diary, now)

  diary.withdraw_arrivals(now)
  for index in turns {
    edit caller = calls[index]
    pilot.swap_departure(edit diary, caller.ship, now, edit caller.reasons)
  }
}

fn book_arrivals(edit diary: Diary, edit calls: List<Call>, turns: [Int], now: Minute) {
  claim keeps_what_is_settled(old diary, diary, now) and lists_no_more(calls, old calls)
  claim if has_ways_out(old diary, now) { has_ways_out(diary, now) }
  claim every ship_id: Size {
    if is_unlisted(old calls, ship_id) { stays_unbooked((old diary).visits, diary.visits, ship_id) }
  }

  for index in turns {
    edit caller = calls[index]
    if diary.visit_of(caller.ship) is none {
      caller.last_dead_end = pilot.book_visit(edit diary, caller.ship, now, edit caller.reasons)
    }
  }
}
