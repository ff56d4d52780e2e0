// The tide table: on which days, and at what times, a ship of some depth could start in for a
// berth. It allows for the mud that will settle, but not for wind or for dredging that isn't done
// yet.
import extra/tui { Frame }
import ../app { Query }
import ../calendar { Minute, day, hour }
import ../harbor { Harbor }
import ../passage { Passage }
import ../ships { Ship, slot }
import ../tide { meters }
import ./chart { Chance }
import ./paint { bold, ink }

// This is a whole cycle of springs and neaps, and a little more.
const days = 16
const minutes_per_column = 30
const left = 10
const right = left + day / minutes_per_column + 1

fn trial(query: Query, start: Minute) -> Passage {
  // Only her depth and her berth matter.
  ship = Ship {
    id: 0,
    kind: :ore,
    depth: query.depth,
    berth: query.berth,
    arrives: 0,
    stay: day,
    dues: 0,
  }

  Passage { ship, way: :inbound, start }
}

fn chance(harbor: Harbor, query: Query, from: Minute) -> Chance {
  starts = chart.coming_slots(from, from + minutes_per_column, harbor.now)
  passages = starts.map(start => trial(query, start))
  if passages.any(passage => passage.has_water(harbor.diary.seabed)) { return :open }
  if passages.any(passage => passage.has_tide()) { :too_muddy } else { :too_low }
}

fn draw_day(edit frame: Frame, row: Int, harbor: Harbor, query: Query, midnight: Minute) {
  frame.put(2, row, calendar.date(midnight).pad_start(6), ink(paint.plain))
  frame.put(left - 1, row, "│", ink(paint.faint))
  frame.put(right - 1, row, "│", ink(paint.faint))
  for column in 0..day / minutes_per_column {
    offered = chance(harbor, query, midnight + column * minutes_per_column)
    frame.put(left + column, row, offered.glyph, offered.style)
  }

  high = List.filled_by(day / slot, index => tide.height(midnight + index * slot)).max()
    else panic("a day has slots")
  note = if high >= 390 { "springs" } else if high <= 315 { "neaps" } else { "" }
  frame.put(right + 1, row, "{meters(high)}m {note}", ink(paint.water))
}

pub fn draw(edit frame: Frame, harbor: Harbor, query: Query) {
  title = "When a ship that needs {meters(query.depth)}m can start in for the {query.berth.title}"
  frame.put(2, 1, title, bold(paint.bright))
  for time in 0..day by 3 * hour {
    frame.put(left + time / minutes_per_column, 3, "{(time / hour).zero_pad(2)}h", ink(paint.faint))
  }

  frame.put(right + 1, 3, "High water", ink(paint.faint))
  today = harbor.now / day
  for index in 0..days {
    draw_day(edit frame, 4 + index, harbor, query, (today + index) * day)
  }

  chart.draw_legend(edit frame, left, 5 + days, [:open, :too_muddy])
}
