import ./calendar { day, hour, month, year }
import ./game { Order, expect_same_play, meddle }

fn resumed(played: Game) -> Game { History.of(played).replay() else panic("it was refused") }

type EarlyMinute = Int where 0 <= it <= 4 * day

test "a resumed game goes on as if it had never stopped" (seed: Int, stop: EarlyMinute) {
  set_time_limit(120s)
  var played = Game.new(seed)
  meddle(edit played, stop, seed)
  played.give(:station(0, :car_pier))
  var again = resumed(played)
  expect_same_play(again, played)

  meddle(edit played, stop + 2 * day, seed: 1)
  meddle(edit again, stop + 2 * day, seed: 1)
  expect_same_play(again, played)
}

test "going back works the same in a resumed game, and the count is kept" {
  set_time_limit(120s)
  var played = Game.new(7)
  meddle(edit played, month + day, seed: 1)
  played.go_back(1)
  meddle(edit played, each(month, month + 1, 2 * month), seed: 2)
  var again = resumed(played)
  expect_same_play(again, played)

  played.go_back(1)
  again.go_back(1)
  expect_same_play(again, played)
  expect resumed(again).months_played_again == 2
}

test "a history that turns out differently is refused" {
  var played = Game.new(7)
  played.give(:deeper(:long_reach))
  played.advance(2 * day)
  true_history = History.of(played)
  altered = each(
    History { ..true_history, seed: 8 },
    History { ..true_history, orders: [] },
    History { ..true_history, now: 2 * day + hour },
  )

  expect altered.replay() is none
}

test "orders that are out of turn, or for a ship that isn't listed, are refused" {
  var played = Game.new(7)
  played.advance(hour)
  harmless = Order.hurry(:bar)
  with_orders = History { ..History.of(played), orders: [Given { at: hour, order: harmless }] }
  expect with_orders.replay() is not none

  orders: List<Given> = each(
    [Given { at: 20, order: harmless }, Given { at: 10, order: harmless }],
    [Given { at: hour + 1, order: harmless }],
    [Given { at: 0, order: :priority(99, :normal) }],
  )

  expect History { ..with_orders, orders }.replay() is none
}

test "a history that turns a ship away twice, or too late, is refused" {
  var played = Game.new(7)
  played.advance(6 * hour)
  played.give(:turn_away(3))
  expect_same_play(resumed(played), played)

  orders = played.orders + [Given { at: 6 * hour, order: :turn_away(each(3, 0)) }]
  expect History { ..History.of(played), orders }.replay() is none
}

test "a finished game resumes, but no history goes on past its end" {
  set_time_limit(120s)
  var played = Game.new(7)
  expect not play_until(edit played, year) and played.harbor.now == 4 * month
  finished = History.of(played)
  expect resumed(played).is_over()

  var overtime = copy played.harbor
  overtime.advance(hour)
  expect History { ..finished, now: overtime.now, fingerprint: fingerprint(overtime) }.replay()
    is none
  for order in [Order.hurry(:bar), :station(0, :bar)] {
    expect History { ..finished, orders: [Given { at: 4 * month, order }] }.replay() is none
  }
}

type Forged = List<(u8, Order)> where it.size <= 12

test "a made-up history is refused, or resumes just as it says" (seed: Int, forged: Forged) {
  set_time_limit(120s)
  orders = forged.map(((at, order)) => Given { at: Int(at), order })

  // A forger can work out the fingerprint, from the orders that a player could have given.
  var played = Game.new(seed)
  for given in orders {
    if play_until(edit played, given.at) and played.allows(given.order) { played.give(given.order) }
  }

  found = History { ..History.of(played), orders }.replay()
  expect (found is not none) == (played.orders == orders)
  if found is some(again) { expect_same_play(again, played) }
}
