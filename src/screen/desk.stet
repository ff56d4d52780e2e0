// The lower half of the screen: a list on the left, beside the tide chart.
import extra/tui { Frame }
import ../app { App }
import ./chart
import ./paint { ink }
import ./ship_list

pub fn draw(edit frame: Frame, state: App) {
  tide_rows = (frame.rows / 4).clamp(3, 6)
  paint.fill_row(edit frame, tide_rows, paint.panel)
  chart.draw_tide(edit frame, tide_rows, state.harbor.now)
  frame.put(1, 1, "Pilot: {state.harbor.policy.title}", ink(paint.plain))

  var list = paint.blank_frame(frame.columns, frame.rows - tide_rows - 2)
  ship_list.draw(edit list, state)
  frame.put(1, tide_rows, ship_list.heading, ink(paint.faint, paint.panel))
  frame.put_frame(0, tide_rows + 1, list)
  frame.put(1, frame.rows - 1, ship_list.detail(state), ink(paint.bright))
}
