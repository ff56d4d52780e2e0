fn ships_of_the_year(seed: Int) -> List<Ship> {
  var traffic = Traffic.new(random.new(seed)), ships = List<Ship>()
  while traffic.announce(calendar.year - notice) is some(ship) { ships.push(ship) }
  ships
}

test "three or four ships arrive each day, in order and on the pilot's slots" {
  ships = ships_of_the_year(each(0..5))
  expect 3 * 360 < ships.size < 4 * 360
  expect ships.map(ship => ship.arrives).is_sorted()
  expect ships.all(ship => ship.arrives % slot == 0 and ship.stay % slot == 0)
}

test "a seed always brings the same ships" {
  expect ships_of_the_year(1) == ships_of_the_year(1)
  expect ships_of_the_year(1) != ships_of_the_year(2)
}

test "every ship could reach her berth at a neap high water, if the mud were gone" {
  expect ships_of_the_year(each(0..5)).all(ship => ship.depth <= ship.berth.channel.rock + 300)
}

test "a season's trade is busier than usual" {
  grain = ships_of_the_year(1).filter(ship => ship.kind is :grain)
  expect grain.count(ship => calendar.month_of(ship.arrives) is :september)
    > grain.count(ship => calendar.month_of(ship.arrives) is :may) * 3 / 2
}

test "a ship is announced a day ahead, and no sooner" {
  var traffic = Traffic.new(random.new(1))
  while traffic.announce(0) is not none {}
  due = traffic.upcoming.arrives
  expect traffic.announce(due - day - 1) is none
  expect traffic.announce(due - day)?.arrives == due
}

test "names go through the alphabet" {
  expect names.size == 52
  for index, name in names { expect name[0] - 'A' == index % 26 }
}
