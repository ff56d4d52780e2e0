// A game written down as its seed and its orders, from which it can be played again.
//
// A history holds no bookings, depths or money. Those come from running the harbor, so no history
// can make them break its rules.
import ./calendar { Minute }
import ./compatibility { fingerprint, is_same_harbor, may_drop }
import ./game { Game, Given }

pub data History {
  seed: Int,
  orders: List<Given>,
  now: Minute,
  months_played_again: Size,
  // Tells whether the orders have led to the same harbor as they did the first time.
  fingerprint: u32,
}

pub fn History.of(played: Game) -> History {
  History {
    seed: played.seed,
    orders: played.orders,
    now: played.harbor.now,
    months_played_again: played.months_played_again,
    fingerprint: fingerprint(played.harbor),
  }
}

// It's none if nobody could have played this, or if it now turns out differently.
// compatibility.stet says what's allowed for in a game that an older version saved.
pub fn History.replay(self) -> Game? {
  claim if result is some(played) {
    played.seed == @seed
      and played.harbor.now == @now
      and played.months_played_again == @months_played_again
  }

  claim if result is some(played) {
    without_stations(played.orders) == without_stations(@orders)
      and every given in played.orders { @orders.has(given) }
  }

  var played = Game.new(@seed, @months_played_again)
  for index, given in @orders {
    // The prover needs a long search without this.
    invariant without_stations(played.orders) == without_stations(@orders[..index])

    if not play_until(edit played, given.at) or played.is_over() { return none }
    if played.allows(given.order) {
      played.give(given.order)
    } else if not may_drop(given.order) {
      return none
    }
  }

  if not play_until(edit played, @now) { return none }
  if is_same_harbor(played.harbor, @fingerprint, @orders) { played } else { none }
}

spec fn without_stations(orders: [Given]) -> [Given] {
  orders.filter(given => given.order is not :station(_, _))
}

// Returns false if that minute has gone, or the game ends before it.
fn play_until(edit played: Game, minute: Minute) -> Bool {
  while played.harbor.now < minute and not played.is_over() {
    played.advance(minute - played.harbor.now)
  }

  played.harbor.now == minute
}
