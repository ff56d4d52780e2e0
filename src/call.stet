// One ship's call at the harbor, from her announcement until she's gone.
import ./calendar { Minute }
import ./diary { Visit }
import ./pilot { Reasons }
import ./ships { Ship }

pub data Call { ship: Ship, reasons: Reasons = Map() }

// A ship is `ready` when her cargo is done and she's waiting to sail.
pub type Stage = expected | anchored | inbound | working | ready | outbound | sailed | gave_up

// `booked` is what the diary has for her.
pub fn stage(ship: Ship, booked: Visit?, now: Minute) -> Stage {
  if now < ship.arrives { return :expected }
  visit = booked else return if now < ship.gives_up_at() { :anchored } else { :gave_up }
  if now < visit.inbound.start { return :anchored }
  if visit.passage(:outbound) is some(out) and now >= out.start {
    return if now < out.end() { :outbound } else { :sailed }
  }

  if visit.position(now) is not none { return :inbound }
  if now < pilot.ready_to_sail(ship, visit.inbound.start) { :working } else { :ready }
}
