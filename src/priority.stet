// The order in which the pilot takes the ships. Whoever he books first has her pick of the tides,
// tugs and berths.
import ./calendar { Minute, hour }
import ./ships { Ship }

// The player's word on one ship, which outranks the policy.
pub table Priority | mark: Str {
  first            | "+"
  normal           | " "
  last             | "-"
}

pub table raised(priority: Priority) -> Priority {
  :last => :normal
  else  => :first
}

pub table lowered(priority: Priority) -> Priority {
  :first => :normal
  else   => :last
}

// The standing order for ships of equal priority.
pub table Policy | title: Str {
  earliest       | "first come, first served"
  deepest        | "deepest first"
  richest        | "richest first"
  quickest       | "shortest stay first"
}

// The policy only ranks ships that have arrived, or will within this long. Otherwise a berth would
// stand empty for a rich ship that's still a day away. Only the player's own word can do that.
pub const nearly_here = 3 * hour

// Ships with lower ranks are booked first. A tie goes to the one that arrived first.
pub fn rank(ship: Ship, priority: Priority, policy: Policy, now: Minute) -> (Int, Bool, Int, Int) {
  by_policy: Int = match policy {
    :earliest => 0
    :deepest => -ship.depth
    :richest => -ship.dues
    :quickest => ship.stay
  }

  is_far_off = ship.arrives > now + nearly_here
  (Int(priority), is_far_off, if is_far_off { 0 } else { by_policy }, ship.id)
}

expect raised(:last) == :normal and raised(:normal) == :first and raised(:first) == :first
expect lowered(:first) == :normal and lowered(:normal) == :last and lowered(:last) == :last
