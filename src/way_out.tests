// A ship is only brought in if she has a way out, and no order or plan takes that from her.
import ./calendar { day, hour }
import ./harbor { Harbor }
import ./priority { Policy, Priority }
import ./ships { slot }
import ./testing/lookout { Lookout }
import ./testing/meddler { meddle }
import ./testing/samples { harbor_with, in_april }
import ./testing/watching { ship_named, wait_at_anchor }

test "a ship that would have no way out is left at anchor, and gives up" {
  var harbor = Harbor.new(7)
  dunlin = ship_named(harbor, "Dunlin")
  while harbor.now < dunlin.gives_up_at() {
    expect harbor.diary.visit_of(dunlin) is none
    harbor.advance(slot)
  }

  expect harbor.calls.all(caller => caller.ship != dunlin)
}

test "no priority or policy brings in a ship that has no way out" {
  var harbor = Harbor.new(7)
  dunlin = ship_named(harbor, "Dunlin")
  harbor.set_priority(dunlin.id, each(Priority.all))
  harbor.set_policy(each(Policy.all))
  _ = wait_at_anchor(edit harbor, dunlin)
  expect harbor.stage(dunlin) is :gave_up
}

test "once dredging has opened a way out, the next plan books her" {
  var harbor = Harbor.new(7)
  dunlin = ship_named(harbor, "Dunlin")
  harbor.order_deeper(:long_reach)
  expect harbor.dredger.orders[0].target == 700
  while harbor.diary.visit_of(dunlin) is none and harbor.now < 2 * day { harbor.advance(1) }

  visit = harbor.diary.visit_of(dunlin) else panic("she wasn't booked")
  expect harbor.now == in_april(2, 3, 0) and visit.inbound.start == in_april(2, 3, 20)
  harbor.advance(13 * hour)
  expect harbor.diary.visit_of(dunlin)?.outbound?.start == in_april(2, 15, 50)
}

test "a ship that's put off keeps her berth, and sails when there's water again" {
  deep = samples.nearly_neaped()
  var harbor = harbor_with([deep]), lookout = Lookout.new(harbor)
  lookout.watch(edit harbor, samples.kept_by_mud().now)
  meddle(edit harbor, :station(0, :ore_jetty), edit lookout)
  meddle(edit harbor, :station(2, :bar), edit lookout)
  lookout.watch(edit harbor, in_april(12, 0, 0) - harbor.now)
  expect harbor.stage(deep) is :ready and not harbor.diary.has_berth(:box_quay, 0, harbor.now)
  lookout.watch(edit harbor, hour)
  expect lookout.sailed.has(deep.id)
}

test "the tugs that a ship needs for her last water can't be sent away" {
  deep = samples.last_before_neaps()
  var harbor = harbor_with([deep])
  harbor.advance(in_april(6, 18, 10))
  harbor.station_tug(0, :ore_jetty)
  expect harbor.shut_in_by(2, :bar) == deep
}
