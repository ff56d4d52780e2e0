// One player's year: the harbor, and every order that has been given in it.
//
// The harbor changes only through this module, so the seed and the orders say all that happened.
import ./calendar { Minute, month }
import ./diary { respects_begun }
import ./fairway { Channel }
import ./harbor { Harbor, is_gone }
import ./ledger { fees_paid }
import ./priority { Policy, Priority }
import ./tugs { Station, TugId }

pub type Order =
  | priority(ship_id: Size, Priority)
  | policy(Policy)
  | station(TugId, Station)
  | deeper(Channel)
  | shallower(Channel)
  | hurry(Channel)
  | turn_away(ship_id: Size)

pub data Given { at: Minute, order: Order }

pub type Game {
  pub readonly seed: Int,
  pub readonly harbor: Harbor,
  // Oldest first.
  pub readonly orders: List<Given> = [],
  pub readonly months_played_again: Size = 0,
  // The harbor as each month began, before any order was given in that minute.
  month_starts: List<Frozen<Harbor>>,
}
  claim @harbor.ledger.closed.size == @harbor.now / month
  claim @month_starts.size == @harbor.ledger.closed.size + 1
  claim every index, start in @month_starts {
    start.now == index * month
      and start.ledger.closed.size == index
      and start.ledger.closed.is_prefix_of(@harbor.ledger.closed)
  }

  // A ship that has been turned away is gone, and was at the start of each month since.
  claim every given in @orders {
    if given.order is :turn_away(ship_id) {
      is_gone(@harbor, ship_id) and every start in @month_starts {
        if given.at < start.now { is_gone(start.value, ship_id) }
      }
    }
  }

  // No ship is turned away twice.
  claim every i in 0..@orders.size, j in 0..i {
    if @orders[i].order is :turn_away(_) { @orders[j].order != @orders[i].order }
  }

  claim every method {
    @seed == old @seed and @months_played_again >= old @months_played_again
  }

  // Only going back undoes a passage that has begun or a month that's closed, and it's counted.
  claim every method {
    spec was = old @harbor
    if @months_played_again == old @months_played_again {
      respects_begun(was.diary.visits, was.now, @harbor.diary.visits, @harbor.now)
        and was.ledger.closed.is_prefix_of(@harbor.ledger.closed)
    }
  }

pub fn Game.new(seed: Int, months_played_again: Size = 0) -> Game {
  harbor = Harbor.new(seed)
  Game { seed, harbor, months_played_again, month_starts: [Frozen.of(harbor)] }
}

pub fn Game.is_over(self) -> Bool { @harbor.ledger.ending() is not none }

fn Game.find_call(self, ship_id: Size) -> Size? {
  @harbor.calls.find_where(caller => caller.ship.id == ship_id)
}

pub fn Game.allows(self, order: Order) -> Bool {
  not @is_over() and match order {
    :priority(ship_id, _) => @find_call(ship_id) is not none
    :station(tug, station) => @harbor.shut_in_by(tug, station) is none
    :turn_away(ship_id) =>
      @find_call(ship_id) is some(index) and @harbor.can_turn_away(@harbor.calls[index].ship)
    else => true
  }
}

pub fn Game.give(edit self, order: Order) {
  require @allows(order)

  // Turning a ship away costs a fifth of her dues, and no other order pays such a fee.
  spec paid = fees_paid((old @harbor).ledger)
  claim if order is :turn_away(ship_id) {
    any caller in (old @harbor).calls {
      caller.ship.id == ship_id and fees_paid(@harbor.ledger) == paid + caller.ship.dues / 5
    }
  } else {
    fees_paid(@harbor.ledger) == paid
  }

  match order {
    :priority(ship_id, chosen) =>
      @harbor.set_priority(@find_call(ship_id) else panic("she's on the list"), chosen)
    :policy(policy) => @harbor.set_policy(policy)
    // allow(slow-guard): it plans a few departures, once for each change of station.
    :station(tug, station) => @harbor.station_tug(tug, station)
    :deeper(channel) => @harbor.order_deeper(channel)
    :shallower(channel) => @harbor.order_shallower(channel)
    :hurry(channel) => @harbor.hurry_order(channel)
    :turn_away(ship_id) => @harbor.turn_away(@find_call(ship_id) else panic("she's on the list"))
  }

  @orders.push(Given { at: @harbor.now, order })
}

// Lets time pass, but stops at the month's end.
pub fn Game.advance(edit self, minutes: Size) {
  require not @is_over()

  claim fees_paid(@harbor.ledger) == fees_paid((old @harbor).ledger)

  month_end = (@harbor.now / month + 1) * month
  @harbor.advance(min(minutes, month_end - @harbor.now))
  if @harbor.now == month_end { @month_starts.push(Frozen.of(@harbor)) }
}

// Goes back to the start of the month that has `index` months before it.
pub fn Game.go_back(edit self, index: Size) {
  require index <= @harbor.ledger.closed.size

  claim @harbor.now == index * month and @months_played_again == old @months_played_again + 1

  // The earlier books and orders stand, and the rest are gone.
  claim @harbor.ledger.closed == (old @harbor).ledger.closed[..index]
  claim @orders == (old @orders).filter(given => given.at < @harbor.now)

  @harbor = @month_starts[index].value
  @month_starts.truncate(index + 1)
  @orders.retain(given => given.at < index * month)
  @months_played_again += 1
}
