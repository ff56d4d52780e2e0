// The tide chart. Each column is an hour, and the first is the present one.
import extra/tui { Frame, Style }
import ../calendar { Minute, day, hour }
import ../call { Call }
import ../diary { Visit }
import ../fairway { Way }
import ../harbor { Harbor }
import ../passage { Passage }
import ../pilot
import ../ships { Ship, slot }
import ../tide
import ./paint { bold, ink }

// The chart takes the width from this column on, and the lists have what's to its left.
pub const left = 38

pub fn hours(frame: Frame) -> Int { frame.columns - left - 1 }

pub fn hour_start(now: Minute, column: Int) -> Minute { (now / hour + column) * hour }

// Draws the tide in the frame's first `height` rows, and the times in the row below.
pub fn draw_tide(edit frame: Frame, height: Int, now: Minute) {
  for column in 0..hours(frame) {
    start = hour_start(now, column)
    eighths = 1 + tide.height(start + hour / 2) * (8 * height - 1) / tide.highest
    style = ink(if column == 0 { paint.bright } else { paint.water })
    for level in 0..height {
      frame.put(left + column, height - 1 - level, paint.block(eighths - 8 * level), style)
    }

    if column + "|30 Apr".size > hours(frame) + 1 { continue }
    if start % day == 0 {
      frame.put(left + column, height, "|{calendar.date(start)}", ink(paint.plain, paint.panel))
    } else if start % day == 12 * hour {
      frame.put(left + column, height, "|noon", ink(paint.faint, paint.panel))
    }
  }

  frame.put(left - 3, 0, "4m", ink(paint.faint))
  frame.put(left - 3, height - 1, "0m", ink(paint.faint))
}

// What an hour offers a ship, from worst to best. Mud is better than wind, since it can be dredged.
pub table Chance | glyph: Str | style: Style                      | meaning: Str {
  too_low        | " "        | ink(paint.faint)                  | "the tide is too low"
  too_windy      | "w"        | bold(paint.wind)                  | "too much wind"
  too_muddy      | "·"        | bold(paint.mud)                   | "only mud is in the way"
  open           | "░"        | ink(paint.open, paint.open_water) | "enough water"
}

pub fn draw_legend(edit frame: Frame, first_column: Int, row: Int, chances: [Chance]) {
  var column = first_column
  for shown in chances {
    frame.put(column, row, shown.glyph, shown.style)
    frame.put(column + 2, row, shown.meaning, ink(paint.plain))
    column += shown.meaning.size + 5
  }
}

// The slots from one minute to just before another, apart from those that are over.
pub fn coming_slots(from: Minute, until: Int, now: Minute) -> List<Minute> {
  var starts = List<Minute>()
  for start in from.round_up(slot)..until by slot {
    if start + slot > now { starts.push(start) }
  }

  starts
}

// The best of the passages that she could start in this hour.
fn chance(harbor: Harbor, ship: Ship, way: Way, from: Minute) -> Chance {
  until = if way is :inbound { min(from + hour, ship.gives_up_at()) } else { from + hour }
  var best = Chance.too_low
  for start in coming_slots(max(from, ship.arrives), until, harbor.now) {
    wanted = Passage { ship, way, start }
    found: Chance = match pilot.natural_obstacle(wanted, harbor.diary) {
      none => return :open
      some(:wind) => :too_windy
      some(:mud) => if pilot.is_too_windy(wanted, harbor.diary) { :too_windy } else { :too_muddy }
      else => :too_low
    }

    if Int(found) > Int(best) { best = found }
  }

  best
}

fn moves_in_hour(visit: Visit, way: Way, from: Minute) -> Bool {
  visit.passage(way) is some(booked) and booked.start < from + hour and from < booked.end()
}

// Her chances in until she's booked, then her stay, and then her chances out.
fn ship_cell(harbor: Harbor, caller: Call, booked: Visit?, from: Minute) -> (Str, Style) {
  ship = caller.ship
  color = paint.hull(ship.kind)
  if from + hour <= ship.arrives { return (" ", ink(color)) }

  var way = Way.inbound
  if booked is some(visit) and from + hour > visit.inbound.start {
    if moves_in_hour(visit, :inbound, from) { return (">", bold(paint.night, color)) }
    if moves_in_hour(visit, :outbound, from) { return ("<", bold(paint.night, color)) }
    if visit.outbound is some(out) and from > out.start { return (" ", ink(color)) }
    if from < pilot.ready_to_sail(ship, visit.inbound.start) { return ("═", ink(color)) }
    way = :outbound
  } else if booked is none and from >= ship.gives_up_at() {
    return (if from < ship.gives_up_at() + hour { "x" } else { " " }, bold(paint.alarm))
  }

  offered = chance(harbor, ship, way, from)
  (offered.glyph, offered.style)
}

pub fn draw_ship(edit frame: Frame, row: Int, harbor: Harbor, caller: Call) {
  booked = harbor.diary.visit_of(caller.ship)
  for column in 0..hours(frame) {
    (glyph, style) = ship_cell(harbor, caller, booked, hour_start(harbor.now, column))
    frame.put(left + column, row, glyph, style)
  }
}
