// Gives orders to a harbor that a lookout is watching, and checks which ones have to be refused.
import random
import ../calendar { Minute }
import ../fairway { Channel }
import ../harbor { Harbor }
import ../priority { Policy, Priority }
import ../tugs { Station, TugId }
import ./lookout { Lookout }
import ./second_opinion

pub type Meddling =
  | station(TugId, Station)
  | prioritize(u8, Priority)
  | policy(Policy)
  | deeper(Channel)
  | shallower(Channel)
  | hurry(Channel)
  | turn_away(u8)

pub fn meddle(edit harbor: Harbor, order: Meddling, edit lookout: Lookout) {
  match order {
    :station(tug, station) => {
      shut_in = harbor.shut_in_by(tug, station)
      expect shut_in == second_opinion.shut_in_by(harbor, tug, station)
      if shut_in is not none { return }
      harbor.station_tug(tug, station)
    }
    :prioritize(_, _) | :turn_away(_) if harbor.calls.is_empty() => return
    :prioritize(index, chosen) => harbor.set_priority(index % harbor.calls.size, chosen)
    :policy(policy) => harbor.set_policy(policy)
    :deeper(channel) => harbor.order_deeper(channel)
    :shallower(channel) => harbor.order_shallower(channel)
    :hurry(channel) => harbor.hurry_order(channel)
    :turn_away(index) => {
      caller = harbor.calls[index % harbor.calls.size].ship
      expect harbor.can_turn_away(caller) == not lookout.has_seen_start(harbor, caller)
      if not harbor.can_turn_away(caller) { return }
      harbor.turn_away(index % harbor.calls.size)
      lookout.note_turning_away(harbor, caller)
    }
  }

  if order is :station(_, _) | :prioritize(_, _) | :policy(_) | :turn_away(_) {
    lookout.note_plan(harbor)
  }
}

// Each kind of order's share of the draws, and the limit on the minutes between two orders.
pub data Habits {
  deeper: Size = 0,
  policy: Size = 0,
  prioritize: Size = 0,
  station: Size = 0,
  turn_away: Size = 0,
  pause_below: Size,
}

type Kind = deeper | policy | prioritize | station | turn_away

fn Habits.draw(self, edit rng: random.Rng) -> Meddling {
  kinds = List.filled(@deeper, Kind.deeper)
    + List.filled(@policy, Kind.policy)
    + List.filled(@prioritize, Kind.prioritize)
    + List.filled(@station, Kind.station)
    + List.filled(@turn_away, Kind.turn_away)
  match if kinds.size == 1 { kinds[0] } else { kinds[rng.below(kinds.size)] } {
    :deeper => :deeper(Channel.all[rng.below(6)])
    :policy => :policy(Policy.all[rng.below(4)])
    :prioritize => :prioritize(u8(rng.below(256)), Priority.all[rng.below(3)])
    :station => :station(rng.below(3), Station.all[rng.below(5)])
    :turn_away => :turn_away(u8(rng.below(256)))
  }
}

pub fn meddle_until(
  edit harbor: Harbor,
  until: Minute,
  habits: Habits,
  edit rng: random.Rng,
  edit lookout: Lookout,
) {
  while harbor.now < until {
    meddle(edit harbor, habits.draw(edit rng), edit lookout)
    lookout.watch(edit harbor, rng.below(habits.pause_below))
  }
}
