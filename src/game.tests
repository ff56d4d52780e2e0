import random
import ./calendar { day, hour }

// A game that carries on from a harbor that a test has set up.
pub fn around(take harbor: Harbor) -> Game { Game { ..Game.new(0), harbor } }

test "each order is carried out, and recorded with its minute" {
  var game = Game.new(7)
  game.give(:deeper(:long_reach))
  game.advance(day)
  last_ship = game.harbor.calls[game.harbor.calls.size - 1].ship
  game.give(:priority(last_ship.id, :first))

  expect game.orders == [
    Given { at: 0, order: :deeper(:long_reach) },
    Given { at: day, order: :priority(last_ship.id, :first) },
  ]
  expect game.harbor.ledger.current.spent(:dredging) > 0
  expect game.harbor.calls.filter(caller => caller.priority is :first).map(caller => caller.ship)
    == [last_ship]
}

test "a ship can only be turned away once, and only while she's listed and hasn't started in" {
  var game = Game.new(7)
  expect game.allows(:turn_away(0)) and not game.allows(:turn_away(7))
  game.advance(6 * hour)
  game.give(:turn_away(3))
  expect game.orders == [Given { at: 6 * hour, order: :turn_away(3) }]
  expect not game.allows(:turn_away(3)) and not game.allows(:turn_away(0))
}

test "a fee in a month's first minute is that month's, and going back to it undoes only that one" {
  var game = Game.new(7)
  game.give(:turn_away(3))
  game.advance(month)
  may = copy game
  last_ship = game.harbor.calls[game.harbor.calls.size - 1].ship
  game.give(:turn_away(last_ship.id))
  expect game.harbor.ledger.closed[0].spent(:turning_away) == 1130
  expect game.harbor.ledger.current.spent(:turning_away) * 5 == last_ship.dues

  game.go_back(1)
  expect_same_play(game, may)
}

test "time stops at the month's end" {
  var game = Game.new(7)
  game.advance(day)
  game.advance(month)
  expect game.harbor.now == month
}

fn random_order(edit rng: random.Rng, harbor: Harbor) -> Order {
  channel = Channel.all[rng.below(Channel.all.size)]
  match rng.below(7) {
    0 if rng.choice(harbor.calls) is some(caller) =>
      :priority(caller.ship.id, Priority.all[rng.below(3)])
    1 => :policy(Policy.all[rng.below(4)])
    2 => :station(rng.below(3), Station.all[rng.below(5)])
    3 => :shallower(channel)
    4 => :hurry(channel)
    5 if rng.choice(harbor.calls) is some(caller) and harbor.can_turn_away(caller.ship) =>
      :turn_away(caller.ship.id)
    else => :deeper(channel)
  }
}

// Plays until a minute, with orders of every kind. Several often share a minute, and there's one at
// the start of each month.
pub fn meddle(edit played: Game, until: Minute, seed: Int) {
  var rng = random.new(seed)
  while played.harbor.now < until and not played.is_over() {
    for _ in 0..=rng.below(3) { played.give(random_order(edit rng, played.harbor)) }
    played.advance(min(rng.below(day), until - played.harbor.now))
  }
}

// Compares all but the ships that are yet to be announced, which playing on will show.
pub fn expect_same_play(a: Game, b: Game) {
  expect a.seed == b.seed and a.orders == b.orders and a.month_starts.size == b.month_starts.size
  expect_same_harbor(a.harbor, b.harbor)
  for index, start in a.month_starts {
    expect_same_harbor(start.value, b.month_starts[index].value)
  }
}

fn expect_same_harbor(a: Harbor, b: Harbor) {
  expect a.now == b.now and a.policy == b.policy and a.dredger == b.dredger
  expect a.calls == b.calls and a.ledger == b.ledger and a.diary == b.diary
}

test "going back restores the whole game as the month began, and counts one" {
  var game = Game.new(each(1, 7))
  meddle(edit game, month, seed: 1)
  may = copy game
  meddle(edit game, each(month + 1, 2 * month, 2 * month + day), seed: 2)
  expect game.orders.any(given => given.at == month)

  game.go_back(1)
  expect_same_play(game, may)
  expect game.months_played_again == 1
  game.go_back(0)
  expect_same_play(game, Game.new(game.seed))
  expect game.months_played_again == 2
}

test "a month that's played again with the same orders goes the same way" {
  var game = Game.new(3)
  meddle(edit game, month + 2 * day, seed: 1)
  first_time = copy game
  game.go_back(0)
  meddle(edit game, month + 2 * day, seed: 1)
  expect_same_play(game, first_time)
}

test "dredging that was under way as the month began carries on" {
  var game = Game.new(7)
  game.advance(month - 2 * hour)
  game.give(:deeper(:bar))
  game.advance(2 * hour)
  game.give(:shallower(:bar))
  game.go_back(1)
  game.advance(2 * hour)
  expect game.harbor.ledger.current.spent(:dredging) > 0
}

test "going back a second time doesn't bring back the month that was played first" {
  var game = Game.new(7)
  game.advance(month)
  game.go_back(0)
  meddle(edit game, month, seed: 1)
  may = copy game.harbor
  game.advance(day)
  game.go_back(1)
  expect_same_harbor(game.harbor, may)
}
