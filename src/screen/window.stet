// The whole window: the header, the page that's open and the bottom line.
import extra/tui { Frame }
import ../app { App }
import ./bottom_line { Line }
import ./desk
import ./header
import ./help
import ./map
import ./paint { ink }
import ./replacing
import ./report
import ./tide_table

const least_columns = map.columns
const least_rows = 24

pub fn has_room(columns: Int, rows: Int) -> Bool { columns >= least_columns and rows >= least_rows }

pub fn draw(edit frame: Frame, state: App) {
  frame.put_frame(0, 0, paint.blank_frame(frame.columns, frame.rows))
  if not has_room(frame.columns, frame.rows) {
    frame.put(0, 0, "Needs {least_columns}x{least_rows}.", ink(paint.plain))
    frame.put(0, 1, "Please enlarge the window.", ink(paint.plain))
  } else {
    header.draw(edit frame, state)
    var page = paint.blank_frame(
      if state.page is :harbor { frame.columns } else { least_columns },
      frame.rows - 2,
    )
    match state.page {
      :help => help.draw(edit page, state.game.seed)
      :tides(query) => tide_table.draw(edit page, state.game.harbor, query)
      :replacing(new_seed) => replacing.draw(edit page, state.game, new_seed)
      :harbor => draw_harbor(edit page, state)
      :report(index) =>
        report.draw(edit page, state.game.harbor.ledger, index, state.game.months_played_again)
    }

    frame.put_frame((frame.columns - page.columns) / 2, 1, page)
  }

  if state.saving.notice is some(notice) { header.draw_notice(edit frame, notice) }
  if frame.rows > 2 { bottom_line.draw(edit frame, bottom_line.line_for(state)) }
}

fn draw_harbor(edit frame: Frame, state: App) {
  map.draw(edit frame, state.game.harbor)
  var lower = paint.blank_frame(frame.columns, frame.rows - map.rows)
  desk.draw(edit lower, state)
  frame.put_frame(0, map.rows, lower)
}

pub fn draw_working(edit frame: Frame) {
  frame.put_frame(0, 0, paint.blank_frame(frame.columns, frame.rows))
  frame.put(2, 2, "Working out where your game had got to…", ink(paint.plain))
  bottom_line.draw(edit frame, Line { hints: [("q", "quit")] })
}
