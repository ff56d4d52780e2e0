// What a change to the rules does to the games that players have saved.
//
// A save holds a seed and orders, and resuming plays those again under today's rules. It's refused
// unless it has `this_edition`, and leads to the same harbor as it did when it was saved. That
// shows that its past is the same, but not that the rest of its year will be. So:
// - If the same seed and orders could now play out differently, raise `this_edition`. That refuses
//   every game that was saved before.
// - If the owner wants saved games to go on under the new rule, leave it. Then only those whose
//   past the rule changes are refused.
// - If such a rule refuses an order that used to be allowed, a game that has one is refused too,
//   unless you add its kind to `may_drop` and loosen the claim of `History.replay` to match.
// - A new kind of order needs no new edition, so long as the games without it keep their
//   fingerprints. Put what it adds to the books in `later_numbers`.
//
// Two checks may tell you that you've made such a change: the real saves in compatibility.tests,
// and the year's purse in balance.tests. If one fails, choose from the above before you update it.
import bytes
import crc
import ./fairway { Way }
import ./game { Given, Order }
import ./harbor { Harbor }
import ./ledger { Accounts, Expense }
import ./pilot { Obstacle }
import ./tugs

pub const this_edition = 1

// Whether a saved order that's now refused is left out. A change of station used to be allowed even
// if it shut a ship in. The game still leads to the same harbor if a later change undid it.
pub fn may_drop(order: Order) -> Bool { order is :station(_, _) }

// What has been added to a month's books since the edition began. It's left out of the fingerprint
// unless it has been used, as it never was in the games that were saved before.
fn later_numbers(accounts: Accounts) -> List<Int> {
  if accounts.ships_turned_away == 0 { return [] }
  [accounts.ships_turned_away, accounts.spent(:turning_away)]
}

// Whether this is the harbor that was saved. The fingerprint leaves out the tugs' stations, so each
// has to be where the saved orders last sent her, including any that were dropped.
pub fn is_same_harbor(harbor: Harbor, saved_fingerprint: u32, saved_orders: [Given]) -> Bool {
  var stations = tugs.starting_fleet().map(tug => tug.station)
  for given in saved_orders {
    if given.order is :station(tug, station) { stations[tug] = station }
  }

  fingerprint(harbor) == saved_fingerprint
    and harbor.diary.fleet.map(tug => tug.station) == stations
}

// A checksum of the books, bookings, ships and depths. It's of plain numbers, so that renaming or
// adding a field doesn't disown the games that are saved.
pub fn fingerprint(harbor: Harbor) -> u32 {
  var numbers = List<Int>()
  for accounts in harbor.ledger.closed + [harbor.ledger.current] {
    numbers.extend([accounts.dues, accounts.ships_served, accounts.ships_lost])
    expenses = [Expense.waiting, :fuel, :dredging, :upkeep]
    numbers.extend(expenses.map(expense => accounts.spent(expense)))
    numbers.extend(Obstacle.all.map(obstacle => accounts.delay_from(obstacle)))
    numbers.extend(later_numbers(accounts))
  }

  for visit in harbor.diary.visits {
    for way in Way.all {
      booking = visit.booking(way) else continue
      numbers.extend([visit.ship.id, booking.start])
      for job in booking.crew { numbers.extend([job?.leaves else 0, job?.back else 0]) }
    }
  }

  for caller in harbor.calls {
    ship = caller.ship
    numbers.extend([ship.id, ship.depth, ship.arrives, ship.stay, ship.dues, caller.minutes_waited])
  }

  for point in 0..fairway.point_count { numbers.push(harbor.diary.seabed.depth(point, harbor.now)) }
  crc.crc32(0, bytes.encode(numbers))
}
