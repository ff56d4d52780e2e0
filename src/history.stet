// A game written down as its seed and its orders, from which it can be played again.
//
// A history holds no bookings, depths or money. Those come from running the harbor, so no history
// can make them break its rules.
import bytes
import crc
import ./calendar { Minute }
import ./fairway { Way }
import ./game { Game, Given }
import ./harbor { Harbor }
import ./ledger { Expense }
import ./pilot { Obstacle }
import ./tugs

pub data History {
  seed: Int,
  orders: List<Given>,
  now: Minute,
  months_played_again: Size,
  // Tells whether the orders have led to the same harbor as they did the first time.
  fingerprint: u32,
}

pub fn History.of(played: Game) -> History {
  History {
    seed: played.seed,
    orders: played.orders,
    now: played.harbor.now,
    months_played_again: played.months_played_again,
    fingerprint: fingerprint(played.harbor),
  }
}

// It's none if nobody could have played this, or if it now turns out differently.
//
// An earlier version made, and saved, changes of station that are now refused. Those are left out,
// and the game still resumes if later orders undid them.
pub fn History.replay(self) -> Game? {
  claim if result is some(played) {
    played.seed == @seed
      and played.harbor.now == @now
      and played.months_played_again == @months_played_again
  }

  claim if result is some(played) {
    without_stations(played.orders) == without_stations(@orders)
      and every given in played.orders { @orders.has(given) }
  }

  var played = Game.new(@seed, @months_played_again)
  for index, given in @orders {
    // The prover needs a long search without this.
    invariant without_stations(played.orders) == without_stations(@orders[..index])

    if not play_until(edit played, given.at) or played.is_over() { return none }
    if played.allows(given.order) {
      played.give(given.order)
    } else if given.order is not :station(_, _) {
      return none
    }
  }

  if not play_until(edit played, @now) or not @leads_to(played.harbor) { return none }
  played
}

spec fn without_stations(orders: [Given]) -> [Given] {
  orders.filter(given => given.order is not :station(_, _))
}

// The fingerprint leaves out the tugs' stations, so those are checked against the orders.
fn History.leads_to(self, harbor: Harbor) -> Bool {
  var stations = tugs.starting_fleet().map(tug => tug.station)
  for given in @orders {
    if given.order is :station(tug, station) { stations[tug] = station }
  }

  fingerprint(harbor) == @fingerprint and harbor.diary.fleet.map(tug => tug.station) == stations
}

// Returns false if that minute has gone, or the game ends before it.
fn play_until(edit played: Game, minute: Minute) -> Bool {
  while played.harbor.now < minute and not played.is_over() {
    played.advance(minute - played.harbor.now)
  }

  played.harbor.now == minute
}

// A checksum of the books, bookings, ships and depths. It's of plain numbers, so that renaming or
// adding a field doesn't disown the games that are saved.
fn fingerprint(harbor: Harbor) -> u32 {
  var numbers = List<Int>()
  for accounts in harbor.ledger.closed + [harbor.ledger.current] {
    numbers.extend([accounts.dues, accounts.ships_served, accounts.ships_lost])
    expenses = [Expense.waiting, :fuel, :dredging, :upkeep]
    numbers.extend(expenses.map(expense => accounts.spent(expense)))
    numbers.extend(Obstacle.all.map(obstacle => accounts.delay_from(obstacle)))

    // Games that were saved before ships could be turned away have no numbers for that.
    if accounts.ships_turned_away > 0 {
      numbers.extend([accounts.ships_turned_away, accounts.spent(:turning_away)])
    }
  }

  for visit in harbor.diary.visits {
    for way in Way.all {
      booking = visit.booking(way) else continue
      numbers.extend([visit.ship.id, booking.start])
      for job in booking.crew { numbers.extend([job?.leaves else 0, job?.back else 0]) }
    }
  }

  for caller in harbor.calls {
    ship = caller.ship
    numbers.extend([ship.id, ship.depth, ship.arrives, ship.stay, ship.dues, caller.minutes_waited])
  }

  for point in 0..fairway.point_count { numbers.push(harbor.diary.seabed.depth(point, harbor.now)) }
  crc.crc32(0, bytes.encode(numbers))
}
