import ./testing/samples { ship }

fn ore_inbound(start: Minute) -> Passage {
  Passage { ship: ship(:ore, :ore_jetty), way: :inbound, start }
}

test "a job is short from the nearest station, and long from the other arm" {
  expect Job.helping(ore_inbound(1000), 19, 24, :ore_jetty)
    == Job { station: :ore_jetty, leaves: 1085, joins: 1095, parts: 1125, back: 1125 }
  expect Job.helping(ore_inbound(1000), 19, 24, :town_quay)
    == Job { station: :town_quay, leaves: 1005, joins: 1095, parts: 1125, back: 1225 }
}

test "no job starts before the year does" {
  expect Job.helping(ore_inbound(10), 0, 24, :town_quay) is none
}

test "a tug goes out and home without jumping" {
  helped = ore_inbound(1000)
  station = each(Station.all)
  job = Job.helping(helped, each(0, 6, 19), each(19, 24), station) else panic("it's late enough")
  expect job.position(helped, job.leaves - 1) is none and job.position(helped, job.back) is none

  var last = mooring(station)
  for minute in job.leaves..job.back {
    point = job.position(helped, minute) else panic("she's out")
    expect fairway.steps_between(last, point) <= 1
    last = point
  }

  expect last == mooring(station)
}

test "a move that hasn't begun is replaced, and one that has is finished first" {
  var tug = Tug { station: :bar }
  tug.send(:town_quay, 0, 0)
  tug.send(:bar, 0, 0)
  expect tug == Tug { station: :bar }

  tug.send(:box_quay, 0, 30)
  expect tug.position(29) == mooring(:bar) and tug.ready_at() == 90
  tug.send(:car_pier, 40, 0)
  expect tug.position(90) == mooring(:box_quay) and tug.ready_at() == 120
  expect tug.position(120) == mooring(:car_pier)
}

test "a move is kept if a job that she's committed to starts from its end" {
  var tug = Tug { station: :bar }
  tug.send(:box_quay, 0, 30)
  tug.send(:bar, 10, 200)
  expect tug.position(100) == mooring(:box_quay) and tug.ready_at() == 260
}
