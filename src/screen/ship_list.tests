import ../calendar { day, hour }
import ../samples { harbor_with, ship, shut_in }
import ../ships { Ship }

fn is_red(caller: Ship, now: Minute) -> Bool {
  var port = harbor_with([caller])
  port.advance(now)
  status(port, port.calls[0]).1 == paint.alarm
}

test "a ship is red if she has no way in, and not if she only has to wait" {
  now = each(0, 11 * hour)
  expect is_red(ship(:ore, :ore_jetty, 1200), now)
  expect not is_red(ship(:ore, :ore_jetty, 1000), now)
}

test "a ship that's booked in is red if she has no way out" {
  var port = shut_in()
  port.advance(each(0, 4 * day))
  expect port.stage(port.calls[0].ship) is :ready and status(port, port.calls[0]).1 == paint.alarm
}
