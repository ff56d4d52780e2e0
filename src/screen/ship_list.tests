import ../calendar { day, hour }
import ../samples { harbor_with, ship }
import ../ships { Ship }

fn is_red(caller: Ship, now: Minute) -> Bool {
  var port = harbor_with([caller])
  port.advance(now)
  status(port, port.calls[0]).1 == paint.alarm
}

test "a ship is red if she has no way in, and not if she only has to wait" {
  now = each(0, 11 * hour)
  expect is_red(ship(:ore, :ore_jetty, 1200), now)
  expect not is_red(ship(:ore, :ore_jetty, 1000), now)
}

test "a ship that's booked in is red if she has no way out" {
  var port = Harbor.new(6)
  port.advance(26 * day)
  juno = port.calls.first_where(caller => caller.ship.name() == "Juno") else panic("she's in")
  expect port.stage(juno.ship) is :ready and status(port, juno).1 == paint.alarm
}
