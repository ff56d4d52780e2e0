import ./testing/samples { calm, ship }
import ./tugs { Job }

// A booking in which the first tug is out from `leaves` to just before `back`.
fn booking(start: Minute, leaves: Minute, back: Minute) -> Booking {
  job = Job { station: :bar, leaves, joins: start, parts: start + 10, back }
  Booking { start, crew: [job, none, none] }
}

// A coaster holds the Box Quay from 90 to 520, and the first tug from 90 to 200 and 480 to 600.
fn with_one_visit() -> Diary {
  var diary = Diary.new(calm())
  (inbound, outbound) = (booking(100, 90, 200), booking(500, 480, 600))
  diary.book(Visit { ship: ship(:coaster, :box_quay), inbound, outbound })
  diary
}

test "a tug is free up to the minute that she leaves, and from the minute that she's back" {
  diary = with_one_visit()
  expect diary.has_tugs_for(booking(300, 200, 480).crew)
  expect not diary.has_tugs_for(booking(300, 199, 480).crew)
  expect not diary.has_tugs_for(booking(300, 200, 481).crew)
  expect diary.has_tugs_for([none, booking(100, 90, 200).crew[0], none])
}

test "a berth is free before a visit begins, and once the ship is swung off it" {
  diary = with_one_visit()
  expect diary.has_berth(:box_quay, 0, 90) and not diary.has_berth(:box_quay, 0, 91)
  expect diary.has_berth(:box_quay, 520, none) and not diary.has_berth(:box_quay, 519, none)
  expect diary.has_berth(:car_pier, 0, none)
}

test "a booking can be withdrawn until its first tug leaves" {
  var diary = with_one_visit()
  diary.withdraw_unbegun(480)
  expect diary.visits == with_one_visit().visits

  diary.withdraw_unbegun(each(90, 479))
  expect diary.visits.size == 1 and diary.visits[0].outbound is none
  expect not diary.has_berth(:box_quay, 100_000, none)

  diary.withdraw_unbegun(89)
  expect diary.visits.is_empty()
}

test "a visit is kept until her tugs have been home for as long as a tug's longest run" {
  var diary = with_one_visit()
  diary.forget_finished(704)
  expect diary.visits.size == 1
  diary.forget_finished(705)
  expect diary.visits.is_empty()
}

test "of the ships with no passage out, the first announced is named, and not the first booked" {
  var diary = with_one_visit()
  expect diary.first_shut_in() is none
  for (berth, id) in [(Berth.car_pier, 2), (:town_quay, 1), (:ore_jetty, 3)] {
    diary.book(Visit { ship: ship(:coaster, berth, id: id), inbound: booking(700, 690, 800) })
  }

  expect diary.first_shut_in()?.id == 1
}
