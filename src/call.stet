// One ship's call at the harbor, from her announcement until she's gone.
import ./calendar { Minute, hour }
import ./diary { Visit }
import ./ledger { Cause }
import ./passage { Passage }
import ./pilot { Obstacle, Reasons }
import ./priority { Priority }
import ./seabed { Seabed }
import ./ships { Ship, slot }

pub data Call {
  ship: Ship,
  priority: Priority = :normal,
  reasons: Reasons = Map(),
  // The last start that the pilot refused for lack of a way out, when he last planned for her.
  last_dead_end: Minute? = none,
  // What her wait is being charged to, or none if she isn't waiting.
  held_by: Cause? = none,
  // The start of the last slot in which that cause itself stopped her.
  stopped_at: Minute = 0,
  minutes_waited: Size = 0,
}

pub spec fn is_unlisted(calls: [Call], ship_id: Size) -> Bool {
  every caller in calls { caller.ship.id != ship_id }
}

pub spec fn lists_no_more(calls: [Call], was: [Call]) -> Bool {
  every ship_id: Size {
    if is_unlisted(was, ship_id) { is_unlisted(calls, ship_id) }
  }
}

// A ship is `ready` when her cargo is done and she's waiting to sail.
pub type Stage = expected | anchored | inbound | working | ready | outbound | sailed | gave_up

// `booked` is what the diary has for her.
pub fn stage(ship: Ship, booked: Visit?, now: Minute) -> Stage {
  if now < ship.arrives { return :expected }
  visit = booked else return if now < ship.gives_up_at() { :anchored } else { :gave_up }
  if now < visit.inbound.start { return :anchored }
  if visit.passage(:outbound) is some(out) and now >= out.start {
    return if now < out.end() { :outbound } else { :sailed }
  }

  if visit.position(now) is not none { return :inbound }
  if now < pilot.ready_to_sail(ship, visit.inbound.start) { :working } else { :ready }
}

// A ship that misses her water has to sit out the low tide that follows. That wait is the fault of
// whatever made her miss it.
table is_knock_on(earlier: Obstacle, present: Obstacle) -> Bool {
  :tugs or :wind | :mud or :tide => true
  :mud           | :tide         => true
  _              | _             => false
}

// A knock-on lasts for one tide, counted from when its cause last stopped her.
const longest_knock_on = 13 * hour

// Has her sit out the slot in which she'd have liked to start `missed`, and returns the cause.
pub fn Call.wait(edit self, missed: Passage, seabed: Seabed) -> Cause {
  claim @held_by == result and @minutes_waited == old @minutes_waited + slot

  // The blame goes to what stops her now, or stays with what stopped her under 13 hours ago.
  claim if (old @reasons).get(missed.start) == ledger.obstacle_of(result) {
    @stopped_at == missed.start
  } else {
    old @held_by == result
      and @stopped_at == old @stopped_at
      and missed.start - @stopped_at < 13 * hour
  }

  obstacle =
    @reasons.swap_remove(missed.start) else panic("the pilot tried every slot that she waits")
  @minutes_waited += slot
  if @held_by is some(earlier)
      and is_knock_on(ledger.obstacle_of(earlier), obstacle)
      and missed.start - @stopped_at < longest_knock_on {
    return earlier
  }

  cause: Cause = match obstacle {
    :mud => :mud(missed.worst_shoal(seabed))
    :berth => :berth(@ship.berth)
    :tugs => :tugs(@ship.berth)
    :tide => :tide
    :wind => :wind
  }

  @held_by = cause
  @stopped_at = missed.start
  cause
}
