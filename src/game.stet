// One player's year: the harbor, and every order that has been given in it.
//
// The harbor changes only through this module, so the seed and the orders say all that happened.
import ./calendar { Minute, month }
import ./fairway { Channel }
import ./harbor { Harbor }
import ./priority { Policy, Priority }
import ./tugs { Station, TugId }

pub type Order =
  | priority(ship_id: Size, Priority)
  | policy(Policy)
  | station(TugId, Station)
  | deeper(Channel)
  | shallower(Channel)
  | hurry(Channel)

pub data Given { at: Minute, order: Order }

pub type Game {
  pub readonly seed: Int,
  pub readonly harbor: Harbor,
  // Oldest first.
  pub readonly orders: List<Given> = [],
}

pub fn Game.new(seed: Int) -> Game { Game { seed, harbor: Harbor.new(seed) } }

pub fn Game.is_over(self) -> Bool { @harbor.ledger.ending() is not none }

fn Game.find_call(self, ship_id: Size) -> Size? {
  @harbor.calls.find_where(caller => caller.ship.id == ship_id)
}

pub fn Game.give(edit self, order: Order) {
  require not @is_over()

  match order {
    :priority(ship_id, chosen) =>
      @harbor.set_priority(@find_call(ship_id) else panic("she's on the list"), chosen)
    :policy(policy) => @harbor.set_policy(policy)
    :station(tug, station) => @harbor.station_tug(tug, station)
    :deeper(channel) => @harbor.order_deeper(channel)
    :shallower(channel) => @harbor.order_shallower(channel)
    :hurry(channel) => @harbor.hurry_order(channel)
  }

  @orders.push(Given { at: @harbor.now, order })
}

// Lets time pass, but stops at the month's end.
pub fn Game.advance(edit self, minutes: Size) {
  require not @is_over()

  @harbor.advance(min(minutes, month - @harbor.now % month))
}
