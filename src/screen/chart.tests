import ../samples { blowing, calm, harbor_with, ship }
import ../ships { Ship }
import ../weather { Weather }

// The chart's row for a ship that arrives in its eleventh hour.
fn row_for(caller: Ship, weather: Weather = calm()) -> Text {
  port = harbor_with([caller], weather)
  var frame = Frame.new((left + 61, 1))
  draw_ship(edit frame, 0, port, port.calls[0])
  frame.text()[left + 10..].trim_end()
}

test "a shallow ship's row has her passage in, her stay and her passage out" {
  expect row_for(ship(:coaster, :town_quay)) == ">>>════<<<"
}

test "a deep ship's row shows the mud that she waits for" {
  expect row_for(ship(:ore, :ore_jetty, 1000)) == " ···>>>═════   ··<<<"
}

test "a ship with no way in shows why, and when she'll give up" {
  expect row_for(ship(:boxes, :box_quay), blowing(:northwest, 40)) == "w".repeat(48) + "x"
}

test "a ship that's waiting for a berth shows the water that she can't use" {
  port = harbor_with([ship(:coaster, :town_quay, id: 1), ship(:coaster, :town_quay, id: 2)])
  var frame = Frame.new((left + 30, 1))
  draw_ship(edit frame, 0, port, port.calls[1])
  expect frame.text().trim() == "░░░░░░░>>>════<<<"
}

test "water that will have gone before a ship arrives isn't shown as her chance" {
  // The last passage on this tide starts at 16:10.
  deep = ship(:boxes, :box_quay, 1000)
  expect row_for(Ship { ..deep, arrives: 16 * hour + 20 }).trim().starts_with("·")
}
