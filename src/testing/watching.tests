// Looks things up in a harbor, or lets it run and says what happened.
import ../calendar { Minute, day }
import ../harbor { Harbor }
import ../ledger
import ../ships { Ship, slot }
import ../weather { Weather }
import ./samples { calm, harbor_with }

pub fn ship_named(harbor: Harbor, name: Str) -> Ship {
  harbor.calls.first_where(caller => caller.ship.name() == name)?.ship
    else panic("{name} isn't here")
}

pub fn order_in(harbor: Harbor) -> List<Size> {
  harbor.diary.visits.sorted_by(visit => visit.inbound.start).map(visit => visit.ship.id)
}

// Lets a ship wait until she starts in or gives up, and returns what each slot was charged to.
pub fn wait_at_anchor(edit harbor: Harbor, waiting: Ship) -> Map<Minute, ledger.Cause> {
  var charges = Map<Minute, ledger.Cause>()
  while harbor.stage(waiting) is :expected | :anchored {
    start = harbor.now
    harbor.advance(1)
    if harbor.calls.first_where(caller => caller.ship == waiting)?.held_by is some(cause) {
      charges[start] = cause
    }

    harbor.advance(slot - 1)
  }

  charges
}

pub fn accounts_after(callers: [Ship], weather: Weather = calm()) -> ledger.Accounts {
  var harbor = harbor_with(callers, weather)
  harbor.advance(6 * day)
  harbor.ledger.current
}
