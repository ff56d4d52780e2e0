import ./calendar { day, month }
import ./testing/samples { blowing, calm, ship }

fn ore_carrier(depth: Int, way: Way, start: Minute) -> Passage {
  Passage { ship: ship(:ore, :ore_jetty, depth), way, start }
}

test "a ship passes a point every five minutes" {
  inbound = ore_carrier(900, :inbound, 100)
  expect inbound.position(99) is none and inbound.position(100) == 0
  expect inbound.position(104) == 0 and inbound.position(105) == 1
  expect inbound.position(224) == 21 and inbound.position(225) is none
  expect ore_carrier(900, :outbound, 100).position(100) == 21
}

test "a ship isn't sent in on a tide that will have fallen before she arrives" {
  seabed = Seabed.inherited()
  late = ore_carrier(950, :inbound, 280)
  expect late.route().all(point => seabed.water(point, late.start) >= 950)
  expect not late.has_water(seabed)
}

test "a ship is sent in on a tide that will have risen when she arrives" {
  seabed = Seabed.inherited()
  early = ore_carrier(950, :inbound, 90)
  expect not early.route().all(point => seabed.water(point, early.start) >= 950)
  expect early.has_water(seabed)
}

test "just enough water is enough" {
  seabed = Seabed.inherited()
  trial = ore_carrier(0, :inbound, 200)
  least = List
      .filled_by(125, offset => { seabed.water(trial.route()[offset / 5], 200 + offset) })
      .min()
    else panic("there are minutes")
  expect ore_carrier(least, :inbound, 200).has_water(seabed)
  expect not ore_carrier(least + 1, :inbound, 200).has_water(seabed)
}

fn has_a_chance(seabed: Seabed, first: Minute) -> Bool {
  List
    .filled_by(day / 10, index => ore_carrier(1000, :inbound, first + 10 * index))
    .any(passage => passage.has_water(seabed))
}

test "the prediction allows for mud that hasn't settled yet" {
  expect has_a_chance(Seabed.inherited(), 2 * day)
  expect not has_a_chance(Seabed.inherited(), 2 * month + day)  // The tides are as high.
}

test "the deepest ships need high water even over bare rock" {
  expect ore_carrier(1150, :inbound, 160).has_tide()
  expect not ore_carrier(1150, :inbound, 530).has_tide()
}

test "the shallowest channel is blamed, even if the tide will be lower at another" {
  var seabed = Seabed.inherited()
  for point in Channel.north_cut.points() { seabed.dredge(point, 700, 0) }
  expect ore_carrier(1000, each(Way.all), 300).worst_shoal(seabed) == :long_reach
  expect ore_carrier(900, :inbound, 160).worst_shoal(seabed) == :long_reach
}

test "in a calm, a ship needs tugs only near her berth" {
  boxes = ship(:boxes, :box_quay)
  needs = Passage { ship: boxes, way: :inbound, start: 0 }.tugs_needed(calm())
  expect needs == List.filled(12, Size(0)) + List.filled(6, Size(2))
  expect Passage { ship: boxes, way: :outbound, start: 0 }.tugs_needed(calm()) == needs.reversed()
}

test "only a tall ship needs extra tugs, and only where the wind is across her" {
  cars = Passage { ship: ship(:cars, :car_pier), way: :inbound, start: 0 }
  expect cars.tugs_needed(blowing(:north, 26))
    == [2, 2, 2, 2, 2, 2, 1, 1, 1, 1, 1, 1, 2, 2, 2, 2, 2, 2]
  expect cars.tugs_needed(blowing(:north, 16))
    == [1, 1, 1, 1, 1, 1, 0, 0, 0, 0, 0, 0, 1, 1, 1, 1, 1, 1]
  expect cars.tugs_needed(blowing(:north, 15)) == cars.tugs_needed(calm())
  expect cars.tugs_needed(blowing(:west, 25)) == cars.tugs_needed(calm())

  ore = ore_carrier(900, :inbound, 0)
  expect ore.tugs_needed(blowing(:north, 60)) == ore.tugs_needed(calm())
}
