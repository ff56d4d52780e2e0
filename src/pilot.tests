import ./calendar { hour }
import ./fairway { Channel }
import ./testing/samples { blowing, calm, gale_between, in_april, last_before_neaps, ship }
import ./tugs { Fleet, Station, Tug }
import ./weather { Weather }

// The sample ships all arrive at this minute, near low water.
const arrival = 600

type Desk { diary: Diary, now: Minute = 0, reasons: Reasons = Map() }

fn desk(weather: Weather = calm(), fleet: Fleet = tugs.starting_fleet()) -> Desk {
  Desk { diary: Diary.new(weather, fleet) }
}

fn all_at(station: Station) -> Fleet { [Tug(station); tugs.count] }

fn Desk.ask(edit self, caller: Ship) -> Visit? {
  @reasons = Map()
  _ = book_visit(edit @diary, caller, @now, edit @reasons)
  @diary.visit_of(caller)
}

fn Desk.booked(edit self, caller: Ship) -> Visit { @ask(caller) else panic("she wasn't booked") }

fn tugs_in(booking: Booking) -> List<Int> { [0, 1, 2].filter(tug => booking.crew[tug] is not none) }

test "a shallow ship goes straight in and out, with the nearest tug" {
  var office = desk()
  visit = office.booked(ship(:coaster, :town_quay))
  expect visit.inbound.start == arrival and tugs_in(visit.inbound) == [2]
  expect visit.outbound?.start == 1030
  expect office.reasons.is_empty()
}

test "a deep ship waits for the first slot that has water" {
  var office = desk()
  ore = ship(:ore, :ore_jetty, 1000)
  start = office.booked(ore).inbound.start
  expect start > arrival
    and Passage { ship: ore, way: :inbound, start }.has_water(office.diary.seabed)
  for earlier in arrival..start by slot {
    expect not Passage { ship: ore, way: :inbound, start: earlier }.has_water(office.diary.seabed)
  }

  expect office.reasons[arrival] == :tide and office.reasons[start - slot] == :mud
}

test "a ship that no tide can bring in isn't booked, until the channel is dredged" {
  var office = desk()
  grain = ship(:grain, :town_quay, 950)
  expect office.ask(grain) is none and office.reasons.size == ships.patience / slot

  for point in Channel.south_cut.points() + Channel.town_reach.points() {
    office.diary.dredge(point, 700, 0)
  }

  expect office.ask(grain) is not none
}

test "the second ship for a berth starts in when the first is swung off it" {
  var office = desk()
  _ = office.booked(ship(:coaster, :town_quay, id: 1))
  expect office.booked(ship(:coaster, :town_quay, id: 2)).inbound.start == 1030 + leaving_time
  expect office.reasons.values().all(obstacle => obstacle is :berth)
}

test "a ship slips in ahead of a later booking only if she'll be gone in time" {
  var office = desk()
  _ = office.booked(Ship { ..ship(:coaster, :town_quay, id: 1), arrives: 1050 })
  expect office.booked(Ship { ..ship(:coaster, :town_quay, id: 2), stay: 310 }).inbound.start > 1050
  expect office.booked(ship(:coaster, :town_quay, id: 3)).inbound.start == arrival
}

test "two ships that need two tugs each can't berth together" {
  var office = desk()
  expect office.booked(ship(:boxes, :box_quay, id: 1)).inbound.start == arrival
  expect office.booked(ship(:liner, :car_pier, id: 2)).inbound.start > arrival
  expect office.reasons[arrival] == :tugs
}

test "tugs that are stationed nearby are free again sooner" {
  starts = [Station.box_quay, Station.ore_jetty].map(station => {
    var office = desk(fleet: all_at(station))
    _ = office.booked(ship(:boxes, :box_quay, id: 1))
    office.booked(ship(:liner, :car_pier, id: 2)).inbound.start
  })

  expect starts == [650, 720]
}

test "a tug isn't booked for a job that she'd already have to be on her way to" {
  var office = desk(blowing(:north, 16), all_at(:town_quay))
  office.now = arrival - 1
  inbound = office.booked(ship(:cars, :car_pier)).inbound
  expect inbound.start == 710 and inbound.begins() == 605
}

test "tugs that are too late are blamed, unless the berth was booked when they'd have set off" {
  // The coaster is swung off at 1010. A tug has to leave 105 minutes before the tall ship starts.
  var office = desk(blowing(:north, 16), all_at(:town_quay))
  _ = office.booked(ship(:coaster, :car_pier, id: 1))
  office.now = 1100
  expect office.booked(ship(:cars, :car_pier)).inbound.start == 1210
  expect office.reasons[1110] == :berth and office.reasons[1120] == :tugs
}

test "a tall ship gets extra tugs in a crosswind, and waits if three aren't enough" {
  var breezy = desk(blowing(:north, 26))
  expect tugs_in(breezy.booked(ship(:boxes, :box_quay)).inbound) == [0, 1, 2]

  var stormy = desk(blowing(:northwest, 30))
  expect stormy.ask(ship(:boxes, :box_quay)) is none and stormy.reasons[arrival] == :wind
  expect tugs_in(stormy.booked(ship(:ore, :ore_jetty)).inbound).size == 2
}

test "a withdrawn passage out is booked again" {
  var office = desk()
  visit = office.booked(ship(:coaster, :town_quay))
  office.now = 800
  office.diary.withdraw_unbegun(800)
  book_departure(edit office.diary, visit.ship, office.now, edit office.reasons)
  expect office.diary.visits == [visit]
}

test "a ship waits at anchor until her cargo would be done within three days of a way out" {
  // Her cargo is done 390 minutes after she starts in.
  var office = desk(gale_between(16 * hour, 90 * hour))
  visit = office.booked(ship(:boxes, :box_quay))
  expect visit.inbound.start == 90 * hour - (3 * day - slot) - 390
  expect visit.outbound?.start == 90 * hour
  expect office.reasons.size == 10 and office.reasons.values().all(obstacle => obstacle is :wind)
}

test "what would shut a ship in is named, even if the tugs are too busy to bring her in" {
  var calm_office = desk(), office = desk(gale_between(16 * hour, 10 * day))
  _ = calm_office.booked(ship(:ore, :car_pier, id: 1))
  _ = office.booked(ship(:ore, :car_pier, id: 1))
  expect calm_office.ask(ship(:boxes, :box_quay)) is not none
    and calm_office.reasons[arrival] == :tugs
  expect office.ask(ship(:boxes, :box_quay)) is none and office.reasons[arrival] == :wind
}

test "tugs shut a ship in if one passage out lacks only them, though wind stops others" {
  // She has water to come in from 6780, and to sail from 7590 to 7630 and at 8360.
  var office = desk(gale_between(7500, 7800))
  deep = Ship { ..last_before_neaps(), arrives: 6480 }
  _ = office.booked(Ship { ..ship(:ore, :car_pier, id: 1), arrives: 8300 })
  expect office.ask(deep) is none and office.reasons[6780] == :tugs
}

test "wind shuts a ship in if one passage out has water, though mud stops others" {
  var office = desk(gale_between(8300, 8500))
  expect office.ask(last_before_neaps()) is none and office.reasons[7530] == :wind
}

test "the tide shuts a ship in only if no passage out would have water over bare rock" {
  // The tides are falling off. She has water to come in at 7530, with all the channels just dug.
  (depth, obstacle) = each((1091, Obstacle.mud), (1092, Obstacle.tide))
  var office = desk()
  deep = Ship { ..ship(:grain, :town_quay, depth), arrives: in_april(6, 0, 0), stay: day }
  for point, place in fairway.places {
    office.diary.dredge(point, place.channel.rock, in_april(6, 0, 0))
  }

  expect Passage { ship: deep, way: :inbound, start: 7530 }.has_water(office.diary.seabed)
  expect office.ask(deep) is none and office.reasons[7530] == obstacle
}
