// The order in which the pilot takes the ships. Whoever he books first has her pick of the tides,
// tugs and berths.
import ./ships { Ship }

// The player's word on one ship, which outranks the policy.
pub table Priority | mark: Str {
  first            | "+"
  normal           | " "
  last             | "-"
}

pub table raised(priority: Priority) -> Priority {
  :last => :normal
  else  => :first
}

pub table lowered(priority: Priority) -> Priority {
  :first => :normal
  else   => :last
}

// The standing order for ships of equal priority.
pub table Policy | title: Str {
  earliest       | "first come, first served"
  deepest        | "deepest first"
  richest        | "richest first"
  quickest       | "shortest stay first"
}

// Ships with lower ranks are booked first. A tie goes to the one that arrived first.
pub fn rank(ship: Ship, priority: Priority, policy: Policy) -> (Int, Int, Int) {
  by_policy: Int = match policy {
    :earliest => 0
    :deepest => -ship.depth
    :richest => -ship.dues
    :quickest => ship.stay
  }

  (Int(priority), by_policy, ship.id)
}

expect raised(:last) == :normal and raised(:normal) == :first and raised(:first) == :first
expect lowered(:first) == :normal and lowered(:normal) == :last and lowered(:last) == :last
