// The list of tugs, with their stations. The berths are below them, so that the chart shows which
// ship has booked each of either.
import extra/tui { Frame }
import ../app { App }
import ../calendar { Minute, hour }
import ../diary { Visit }
import ../fairway { Berth }
import ../harbor { Harbor }
import ../ships { slot }
import ../tugs { TugId }
import ./chart
import ./paint { bold, ink }

pub const heading = "  Tug     Station    Now"

fn status(harbor: Harbor, tug: TugId) -> Text {
  (job, helped) = harbor.diary.job_of(tug, harbor.now) else {
    return if harbor.diary.fleet[tug].ready_at() > harbor.now { "moving" } else { "idle" }
  }

  if harbor.now < job.joins { return "run to {helped.ship.letter()}" }
  if job.is_alongside(harbor.now) { "towing {helped.ship.letter()}" } else { "run home" }
}

// Marks each hour with the ship that holds something for most of it.
fn draw_bookings(edit frame: Frame, row: Int, harbor: Harbor, holds: fn(Visit, Minute) -> Bool) {
  visits = harbor.diary.visits.filter(visit => not visit.is_finished(harbor.now / slot * slot))
  for column in 0..chart.hours(frame) {
    start = chart.hour_start(harbor.now, column)
    shares = visits.map(visit => {
      List.filled_by(hour / 5, step => holds(visit, start + 5 * step)).count(is_held => is_held)
    })

    if shares.find_max_by(share => share) is some(index) and shares[index] > 0 {
      ship = visits[index].ship
      frame.put(chart.left + column, row, ship.letter(), ink(paint.night, paint.hull(ship.kind)))
    }
  }
}

pub fn draw(edit frame: Frame, state: App) {
  harbor = state.game.harbor
  for tug in 0..tugs.count {
    background = paint.start_row(edit frame, tug, chart.left - 1, tug == state.selected_tug)
    frame.put(1, tug, "{tugs.initial(tug)} {tugs.names[tug]}", bold(paint.tug, background))
    frame.put(11, tug, harbor.diary.fleet[tug].station.title, ink(paint.plain, background))
    frame.put(22, tug, status(harbor, tug), ink(paint.plain, background))
    draw_bookings(edit frame, tug, harbor, (visit, minute) => visit.holds_tug(tug, minute))
  }

  for index, berth in Berth.all {
    row = tugs.count + 1 + index
    frame.put(3, row, berth.title, ink(paint.faint))
    draw_bookings(edit frame, row, harbor, (visit, minute) => {
      visit.ship.berth == berth and visit.holds_berth(minute)
    })
  }
}

// A line about how far the selected tug's station is from the others.
pub fn detail(state: App) -> Text {
  home = tugs.mooring(state.game.harbor.diary.fleet[state.selected_tug].station)
  runs = tugs.Station.all.map(station => {
    "{station.title.trim_prefix("The ").cut(' ').0} {tugs.running_time(home, tugs.mooring(station))}"
  })

  "Minutes from her station: {runs.join(", ")}."
}
