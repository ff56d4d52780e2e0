import ./testing/samples { ship }

test "a month's closing balance opens the next" {
  var books = Ledger.new()
  books.record_sailing(ship(:ore, :ore_jetty))
  books.record_loss(ship(:ore, :ore_jetty))
  books.record_wait(ship(:ore, :ore_jetty), :tide)
  books.pay(:fuel, 30)
  books.close_month(:may)
  expect books.closed[0].closing() == starting_purse + 1000 - 2 - 30 - monthly_upkeep
  expect books.current == Accounts { month: :may, opening: books.closed[0].closing() }
}

test "a ship that's turned away costs a fifth of her dues, even in debt" {
  var books = Ledger.new()
  books.pay(:fuel, starting_purse + 1)
  books.record_loss(ship(:ore, :ore_jetty))
  books.record_turning_away(ship(:ore, :ore_jetty))
  april = books.current
  expect books.purse() == -201 and april.spent(:turning_away) == 200
  expect april.ships_lost == 1 and april.ships_turned_away == 1 and april.dues_lost == 2000
}

test "the kinds of delay add up to the whole" (causes: List<Cause>) {
  var books = Ledger.new()
  for cause in causes { books.record_wait(ship(:ore, :ore_jetty), cause) }
  expect books.current.total_delay() == 10 * causes.size
  expect Obstacle.all.sum(obstacle => books.current.delay_from(obstacle)) == 10 * causes.size
  expect books.current.delay_from(:mud) == 10 * causes.count(cause => cause is :mud(_))
}

test "the worst place is found for each kind of delay" {
  var books = Ledger.new()
  for cause in [Cause.mud(:narrows), :mud(:bar), :mud(:bar), :tide, :tide, :tide] {
    books.record_wait(ship(:ore, :ore_jetty), cause)
  }

  expect books.current.worst(:mud) == :mud(:bar) and books.current.worst(:tugs) is none
}

// The ending after months that close with these balances.
fn ending_after(balances: [Int]) -> Ending? {
  closed = balances.map(opening => Accounts { month: :april, opening })
  Ledger { ..Ledger.new(), closed }.ending()
}

test "two months running in debt end the game, and so does the twelfth" {
  expect ending_after([]) is none and ending_after([-1]) is none
  expect ending_after([-1, 0, -1]) is none and ending_after([5, -1, -1]) == :dismissed
  expect ending_after([1; 11]) is none and ending_after([1; 12]) == :year_complete
}

test "each title starts at its own purse" {
  expect [199_999, 200_000, 449_999].map(purse => title_for(purse))
    == ["Mudlark", "Dock Hand", "Dock Hand"]
  expect title_for(450_000) == "Harbor Master" and title_for(699_999) == "Harbor Master"
  expect title_for(700_000) == "Admiral of the Tides"
}
