// What the screen shows, and what each key does.
import extra/term_ui as ui
import extra/tui { Frame }
import ./app { App, Speed }
import ./calendar
import ./screen/desk
import ./screen/map
import ./screen/paint { bold, ink }
import ./tide

const least_columns = map.columns
const least_rows = 24

// This runs again after every key or timer, so the state only changes inside a handler.
pub fn show(edit state: App) {
  ui.canvas((edit frame) => draw(edit frame, state))
  if state.is_running() and ui.every("clock", app.beat) { state.run_one_beat() }
  if ui.is_pressed(:char(' ')) { state.is_paused = not state.is_paused }
  for index, key in "1234".char_list() {
    if ui.is_pressed(:char(key)) { state.set_speed(Speed.all[index]) }
  }

  if ui.is_pressed(:up) { state.move_selection(-1) }
  if ui.is_pressed(:down) { state.move_selection(1) }
  if ui.is_pressed(:right) { state.change_priority(true) }
  if ui.is_pressed(:left) { state.change_priority(false) }
  if ui.is_pressed(:char('p')) { state.next_policy() }
  if ui.is_pressed(:char('q')) { ui.quit() }
}

fn draw(edit frame: Frame, state: App) {
  frame.put_frame(0, 0, paint.blank_frame(frame.columns, frame.rows))
  if frame.columns < least_columns or frame.rows < least_rows {
    frame.put(0, 0, "Needs {least_columns}x{least_rows}.", ink(paint.plain))
    frame.put(0, 1, "Please enlarge the window.", ink(paint.plain))
    return
  }

  draw_header(edit frame, state)

  var picture = Frame.new((frame.columns, map.rows))
  map.draw(edit picture, state.harbor)
  frame.put_frame(0, 1, picture)

  var lower = paint.blank_frame(frame.columns, frame.rows - map.rows - 2)
  desk.draw(edit lower, state)
  frame.put_frame(0, 1 + map.rows, lower)
}

fn draw_header(edit frame: Frame, state: App) {
  now = state.harbor.now
  paint.fill_row(edit frame, 0, paint.panel)
  clock = "{calendar.date(now)} {calendar.time_of_day(now)}"
  frame.put(1, 0, clock.pad_start(12), bold(paint.bright, paint.panel))
  pace = if state.is_paused { "paused" } else { state.speed.mark }
  frame.put(14, 0, pace, ink(paint.plain, paint.panel))

  trend = if tide.is_rising(now) { "↑" } else { "↓" }
  frame.put(22, 0, "Tide {tide.meters(tide.height(now))} m {trend}", ink(paint.water, paint.panel))
  wind = state.harbor.weather.wind(now)
  frame.put(36, 0, "Wind {wind.from.mark} {wind.knots} kn", ink(paint.plain, paint.panel))

  purse = state.harbor.ledger.purse()
  style = bold(if purse < 0 { paint.alarm } else { paint.open }, paint.panel)
  frame.put(frame.columns - 13, 0, paint.money(purse).pad_start(12), style)
}
