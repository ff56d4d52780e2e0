import ./calendar { month }

test "a wind along a channel isn't a crosswind, and the inner harbor is sheltered" {
  expect Wind { from: each(:east, :west), knots: 40 }.across(:bar) == 0
  expect Wind { from: each(:north, :south), knots: 40 }.across(:bar) == 40
  expect Wind { from: :southwest, knots: 40 }.across(:bar) == 28
  expect Wind { from: :southwest, knots: 40 }.across(:north_cut) == 0
  expect Wind { from: :southwest, knots: 40 }.across(:south_cut) == 36
  expect Wind { from: :north, knots: 40 }.across(:long_reach) == 28
}

test "the wind builds gradually, and gales come in winter" {
  var rng = random.new(each(0..10))
  weather = Weather.roll(edit rng)
  knots = List.filled_by(year / hour, index => Int(weather.wind(index * hour).knots))
  for index in 1..knots.size { expect (knots[index] - knots[index - 1]).abs() <= 4 }

  hours = month / hour
  expect knots[3 * hours..5 * hours].all(strength => strength <= 26)
  expect knots[7 * hours..10 * hours].any(strength => strength >= 40)
}
