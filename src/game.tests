import ./calendar { day }

// A game that carries on from a harbor that a test has set up.
pub fn around(take harbor: Harbor) -> Game { Game { seed: 0, harbor } }

test "each order is carried out, and recorded with its minute" {
  var game = Game.new(7)
  game.give(:deeper(:long_reach))
  game.advance(day)
  last_ship = game.harbor.calls[game.harbor.calls.size - 1].ship
  game.give(:priority(last_ship.id, :first))

  expect game.orders == [
    Given { at: 0, order: :deeper(:long_reach) },
    Given { at: day, order: :priority(last_ship.id, :first) },
  ]
  expect game.harbor.ledger.current.spent(:dredging) > 0
  expect game.harbor.calls.filter(caller => caller.priority is :first).map(caller => caller.ship)
    == [last_ship]
}

test "time stops at the month's end" {
  var game = Game.new(7)
  game.advance(day)
  game.advance(month)
  expect game.harbor.now == month
}
