// A game written down as its seed and its orders, from which it can be played again.
//
// A history holds no bookings, depths or money. Those come from running the harbor, so no history
// can make them break its rules.
import bytes
import crc
import ./calendar { Minute }
import ./fairway { Way }
import ./game { Game, Given }
import ./harbor { Harbor }
import ./ledger { Expense }
import ./pilot { Obstacle }

pub data History {
  seed: Int,
  orders: List<Given>,
  now: Minute,
  months_played_again: Size,
  // Tells whether the orders have led to the same harbor as they did the first time.
  fingerprint: u32,
}

pub fn History.of(played: Game) -> History {
  History {
    seed: played.seed,
    orders: played.orders,
    now: played.harbor.now,
    months_played_again: played.months_played_again,
    fingerprint: fingerprint(played.harbor),
  }
}

// It's none if nobody could have played this, or if it now turns out differently.
pub fn History.replay(self) -> Game? {
  claim if result is some(played) {
    played.seed == @seed
      and played.orders == @orders
      and played.harbor.now == @now
      and played.months_played_again == @months_played_again
  }

  var played = Game.new(@seed, @months_played_again)
  for given in @orders {
    if not (play_until(edit played, given.at) and played.allows(given.order)) { return none }
    played.give(given.order)
  }

  if not play_until(edit played, @now) or fingerprint(played.harbor) != @fingerprint { return none }
  played
}

// Returns false if that minute has gone, or the game ends before it.
fn play_until(edit played: Game, minute: Minute) -> Bool {
  while played.harbor.now < minute and not played.is_over() {
    played.advance(minute - played.harbor.now)
  }

  played.harbor.now == minute
}

// A checksum of the books, bookings, ships and depths. It's of plain numbers, so that renaming or
// adding a field doesn't disown the games that are saved.
fn fingerprint(harbor: Harbor) -> u32 {
  var numbers = List<Int>()
  for accounts in harbor.ledger.closed + [harbor.ledger.current] {
    numbers.extend([accounts.dues, accounts.ships_served, accounts.ships_lost])
    expenses = [Expense.waiting, :fuel, :dredging, :upkeep]
    numbers.extend(expenses.map(expense => accounts.spent(expense)))
    numbers.extend(Obstacle.all.map(obstacle => accounts.delay_from(obstacle)))

    // Games that were saved before ships could be turned away have no numbers for that.
    if accounts.ships_turned_away > 0 {
      numbers.extend([accounts.ships_turned_away, accounts.spent(:turning_away)])
    }
  }

  for visit in harbor.diary.visits {
    for way in Way.all {
      booking = visit.booking(way) else continue
      numbers.extend([visit.ship.id, booking.start])
      for job in booking.crew { numbers.extend([job?.leaves else 0, job?.back else 0]) }
    }
  }

  for caller in harbor.calls {
    ship = caller.ship
    numbers.extend([ship.id, ship.depth, ship.arrives, ship.stay, ship.dues, caller.minutes_waited])
  }

  for point in 0..fairway.point_count { numbers.push(harbor.diary.seabed.depth(point, harbor.now)) }
  crc.crc32(0, bytes.encode(numbers))
}
