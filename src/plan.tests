// Who is booked first. way_out.tests has the rest of a plan.
import ./calendar { hour }
import ./harbor { Harbor }
import ./testing/samples { harbor_with, ship }
import ./testing/watching { order_in }

// Four ships arrive together for one berth.
fn four_rivals() -> Harbor {
  usual = Ship { ..ship(:coaster, :town_quay), stay: 6 * hour }
  harbor_with([
    usual,
    Ship { ..usual, id: 1, depth: 450 },
    Ship { ..usual, id: 2, dues: 2000 },
    Ship { ..usual, id: 3, stay: 5 * hour },
  ])
}

test "the policy decides who gets a berth first" {
  var harbor = four_rivals()
  harbor.advance(9 * hour)
  for policy in Policy.all {
    harbor.set_policy(policy)
    expect order_in(harbor) == match policy {
      :earliest => [0, 1, 2, 3]
      :deepest => [1, 0, 2, 3]
      :richest => [2, 0, 1, 3]
      :quickest => [3, 0, 1, 2]
    }
  }
}

test "a ship's own priority outranks the policy, but doesn't turn back a ship that has started" {
  var harbor = four_rivals()
  harbor.advance(9 * hour)
  harbor.set_policy(:deepest)
  harbor.set_priority(1, :last)
  harbor.set_priority(2, :first)
  expect order_in(harbor) == [2, 0, 3, 1]

  harbor.advance(hour)
  harbor.set_priority(2, :last)
  harbor.set_priority(3, :first)
  expect order_in(harbor) == [2, 3, 0, 1]
}

test "a berth is kept empty for a ship that's far off only on the player's word" {
  rich = Ship { ..ship(:coaster, :town_quay, id: 1), dues: 9000, arrives: 15 * hour }
  var harbor = harbor_with([ship(:coaster, :town_quay), rich])
  harbor.set_policy(:richest)
  harbor.advance(9 * hour)
  expect order_in(harbor) == [0, 1]
  harbor.set_priority(1, :first)
  expect order_in(harbor) == [1, 0]
}
