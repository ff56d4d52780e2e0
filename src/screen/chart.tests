import ../testing/samples { Deep, Early, blowing, calm, harbor_with, kept_by_mud, ship }
import ../weather { Weather }

// The chart's row for a ship that arrives in its eleventh hour.
fn row_for(caller: Ship, weather: Weather = calm()) -> Text {
  port = harbor_with([caller], weather)
  var frame = Frame.new((left + 61, 1))
  draw_ship(edit frame, 0, port, port.calls[0])
  frame.text()[left + 10..].trim_end()
}

test "a shallow ship's row has her passage in, her stay and her passage out" {
  expect row_for(ship(:coaster, :town_quay)) == ">>>════<<<"
}

test "a deep ship's row shows the mud that she waits for" {
  expect row_for(ship(:ore, :ore_jetty, 1000)) == " ···>>>═════   ··<<<"
}

test "a ship with no way in shows why, and when she'll give up" {
  expect row_for(ship(:boxes, :box_quay), blowing(:northwest, 40)) == "w".repeat(48) + "x"
}

test "a ship with no way out still shows her water for coming in" {
  gale = samples.gale_between(16 * hour, 30 * day)
  expect row_for(ship(:boxes, :box_quay), gale) == "░".repeat(5) + "w".repeat(43) + "x"
}

test "a ship that's waiting for a berth shows the water that she can't use" {
  port = harbor_with([ship(:coaster, :town_quay, id: 1), ship(:coaster, :town_quay, id: 2)])
  var frame = Frame.new((left + 30, 1))
  draw_ship(edit frame, 0, port, port.calls[1])
  expect frame.text().trim() == "░░░░░░░>>>════<<<"
}

test "water that will have gone before a ship arrives isn't shown as her chance" {
  // The last passage on this tide starts at 16:10.
  deep = ship(:boxes, :box_quay, 1000)
  expect row_for(Ship { ..deep, arrives: 16 * hour + 20 }).trim().starts_with("·")
}

test "mud isn't shown as all that's in a ship's way, if a gale would stop her too" {
  row = row_for(ship(:boxes, :box_quay, 1000), blowing(:northwest, 40))
  expect row.contains("w") and not row.contains("·")
}

test "a ship that's kept at her berth doesn't give up, and her chances out go on" {
  var port = kept_by_mud(), frame = Frame.new((left + 25, 1))
  port.advance(36 * hour)
  caller = port.calls[0]
  draw_ship(edit frame, 0, port, caller)
  expect port.stage(caller.ship) is :ready and port.now > caller.ship.gives_up_at()
  expect frame.text().count("·") > 12
}

// A ship that isn't booked, and how long the game has run.
data Unbooked { kind: ships.Kind, berth: fairway.Berth, depth: Deep, arrival_slot: u8, now: Early }
type Winds = List<weather.Wind> where 1 <= it.size <= 6

// What an hour's cell has to show, going by the passages that she could still start in it.
fn fair_glyph(caller: Ship, port: Harbor, from: Minute) -> Char {
  leaves = caller.arrives + 2 * day
  if from >= leaves {
    return if from - leaves < hour { 'x' } else { ' ' }
  }

  passages = List
    .filled_by(6, index => Passage { ship: caller, way: :inbound, start: from + 10 * index })
    .filter(wanted => caller.arrives <= wanted.start < leaves and port.now < wanted.start + 10)
  held = passages.filter(wanted => wanted.tugs_needed(port.diary.weather).all(need => need <= 3))
  if held.any(wanted => wanted.has_water(port.diary.seabed)) { return '░' }

  // Only mud is in the way if dredging would give her a passage.
  if held.any(wanted => wanted.has_tide()) { return '·' }
  if passages.any(wanted => wanted.has_tide()) { 'w' } else { ' ' }
}

test "each hour shows the best passage that a ship could start in it" (
  drawn: Unbooked,
  winds: Winds,
) {
  arrives = slot * Int(drawn.arrival_slot)
  caller = Ship { ..ship(drawn.kind, drawn.berth, drawn.depth), arrives }
  var port = harbor_with([], Weather.hourly(winds)), frame = Frame.new((left + 101, 1))
  port.advance(drawn.now)
  draw_ship(edit frame, 0, port, Call { ship: caller })
  expect frame.text().trim_end().pad_end(left + 100).char_list()[left..]
    == List.filled_by(100, column => fair_glyph(caller, port, (drawn.now / 60 + column) * 60))
}

test "the tide's curve is tallest in the hour of high water, and lowest in that of low water" {
  var frame = Frame.new((left + 13, 3))
  draw_tide(edit frame, 3, 0)
  rows = frame.text().lines().map(line => line.pad_end(frame.columns).char_list())
  eighths = List.filled_by(12, column => {
    rows.sum(row => " ▁▂▃▄▅▆▇█".char_list().find(row[left + column]) else panic("it's a block"))
  })

  heights = List.filled_by(12 * hour, minute => tide.height(minute))
  expect heights.find_max_by(height => height) is some(high)
    and eighths[high / hour] == eighths.max()
  expect heights.find_min_by(height => height) is some(low) and eighths[low / hour] == eighths.min()
}
