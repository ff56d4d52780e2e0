// The list of ships, each with her chances and her bookings.
import extra/tui { Color, Frame }
import ../app { App }
import ../calendar { date_and_time }
import ../call { Call }
import ../harbor { Harbor }
import ../ledger
import ../tide
import ./chart
import ./paint { bold, ink }

pub const heading = "  Ship       Needs Berth Now"

// A few words for what she's doing. They're red if the pilot has found no passage for her.
fn status(harbor: Harbor, caller: Call) -> (Text, Color) {
  stage = harbor.stage(caller.ship)
  is_stuck = harbor.diary.visit_of(caller.ship) is none
  if stage is :anchored | :ready and caller.held_by is some(cause) {
    obstacle = ledger.obstacle_of(cause)
    color = if is_stuck { paint.alarm } else { paint.obstacle(obstacle) }
    return ("{obstacle.name} {caller.minutes_waited / calendar.hour}h", color)
  }

  words = match stage {
    :expected => "due {calendar.time_of_day(caller.ship.arrives)}"
    :anchored | :ready => "waiting"
    :inbound => "coming in"
    :working => "at berth"
    :outbound | :sailed | :gave_up => "sailing"
  }

  (
    words,
    if is_stuck { paint.alarm } else if stage is :expected { paint.faint } else { paint.plain },
  )
}

pub fn draw(edit frame: Frame, state: App) {
  calls = state.game.harbor.calls
  selected = state.selected_call() else return
  first = (selected - frame.rows / 2).clamp(0, max(calls.size - frame.rows, 0))
  for row, caller in calls[first..].first_items(frame.rows) {
    ship = caller.ship
    background = paint.start_row(edit frame, row, chart.left - 1, first + row == selected)
    frame.put(1, row, caller.priority.mark, bold(paint.bright, background))
    frame.put(3, row, ship.name(), bold(paint.hull(ship.kind), background))
    wants = "{tide.meters(ship.depth).pad_start(4)}m {ship.berth.title.cut(' ').0}"
    frame.put(14, row, wants, ink(paint.plain, background))
    (words, color) = status(state.game.harbor, caller)
    frame.put(26, row, words, ink(color, background))
    chart.draw_ship(edit frame, row, state.game.harbor, caller)
  }

  if first > 0 { frame.put(chart.left - 2, 0, "↑", ink(paint.faint)) }
  if first + frame.rows < calls.size {
    frame.put(chart.left - 2, frame.rows - 1, "↓", ink(paint.faint))
  }
}

// A line about the selected ship, and the pilot's plan for her.
pub fn detail(state: App) -> Text {
  caller = state.game.harbor.calls[state.selected_call() else return "No ships are expected."]
  ship = caller.ship
  plan = match state.game.harbor.diary.visit_of(ship) {
    none if caller.last_dead_end is some(start) and start > state.game.harbor.now =>
      "No way out! She gives up {date_and_time(ship.gives_up_at())}."
    none => "No way in! She gives up {date_and_time(ship.gives_up_at())}."
    some(visit) => {
      out = visit.outbound else panic("a ship that's booked in is booked out")
      "In {date_and_time(visit.inbound.start)}, out {date_and_time(out.start)}."
    }
  }

  height = if ship.kind.is_tall { ", tall" } else { "" }
  "{ship.kind.title}{height}, {ship.kind.tugs.with_noun("tug", "tugs")}, pays {paint.money(ship.dues)}. {plan}"
}
