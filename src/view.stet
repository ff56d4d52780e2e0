// What the screen shows, and what each key does.
import extra/term_ui as ui
import extra/tui { Frame }
import ./app { App, Speed, Tab }
import ./calendar
import ./screen/desk
import ./screen/map
import ./screen/paint { bold, ink }
import ./tide

const least_columns = map.columns
const least_rows = 24

// This runs again after every key or timer, so the state only changes inside a handler.
pub fn show(edit state: App) {
  ui.canvas((edit frame) => draw(edit frame, state))
  if state.is_running() and ui.every("clock", app.beat) { state.run_one_beat() }
  if ui.is_pressed(:char(' ')) { state.is_paused = not state.is_paused }
  for index, key in "1234".char_list() {
    if ui.is_pressed(:char(key)) { state.set_speed(Speed.all[index]) }
  }

  if ui.is_pressed(:tab) { state.change_tab(1) }
  if ui.is_pressed(:tab, mods: :shift) { state.change_tab(-1) }
  if ui.is_pressed(:up) { state.move_selection(-1) }
  if ui.is_pressed(:down) { state.move_selection(1) }
  if ui.is_pressed(:right) { state.adjust(true) }
  if ui.is_pressed(:left) { state.adjust(false) }
  if state.tab is :channels and ui.is_pressed(:enter) { state.hurry_order() }
  if ui.is_pressed(:char('p')) { state.next_policy() }
  if ui.is_pressed(:char('q')) { ui.quit() }
}

fn draw(edit frame: Frame, state: App) {
  frame.put_frame(0, 0, paint.blank_frame(frame.columns, frame.rows))
  if frame.columns < least_columns or frame.rows < least_rows {
    frame.put(0, 0, "Needs {least_columns}x{least_rows}.", ink(paint.plain))
    frame.put(0, 1, "Please enlarge the window.", ink(paint.plain))
    return
  }

  draw_header(edit frame, state)

  var picture = Frame.new((frame.columns, map.rows))
  map.draw(edit picture, state.harbor)
  frame.put_frame(0, 1, picture)

  var lower = paint.blank_frame(frame.columns, frame.rows - map.rows - 2)
  desk.draw(edit lower, state)
  frame.put_frame(0, 1 + map.rows, lower)
  draw_keys(edit frame, keys_for(state.tab))
}

table keys_for(tab: Tab) -> Str {
  :ships    => "Tab list|←→ priority|p policy|Space pause|1-4 speed"
  :channels => "Tab list|←→ dredge|Enter first|Space pause|1-4 speed"
  :tugs     => "Tab list|←→ station|Space pause|1-4 speed"
}

// Each entry is a key and what it does, and bars separate the entries.
fn draw_keys(edit frame: Frame, entries: Str) {
  paint.fill_row(edit frame, frame.rows - 1, paint.panel)
  var column = 1
  for entry in entries.split('|') {
    frame.put(column, frame.rows - 1, entry, ink(paint.faint, paint.panel))
    frame.put(column, frame.rows - 1, entry.cut(' ').0, bold(paint.bright, paint.panel))
    column += entry.char_count() + 2
  }
}

fn draw_header(edit frame: Frame, state: App) {
  now = state.harbor.now
  paint.fill_row(edit frame, 0, paint.panel)
  clock = "{calendar.date(now)} {calendar.time_of_day(now)}"
  frame.put(1, 0, clock.pad_start(12), bold(paint.bright, paint.panel))
  pace = if state.is_paused { "paused" } else { state.speed.mark }
  frame.put(14, 0, pace, ink(paint.plain, paint.panel))

  trend = if tide.is_rising(now) { "↑" } else { "↓" }
  frame.put(22, 0, "Tide {tide.meters(tide.height(now))} m {trend}", ink(paint.water, paint.panel))
  wind = state.harbor.weather.wind(now)
  frame.put(36, 0, "Wind {wind.from.mark} {wind.knots} kn", ink(paint.plain, paint.panel))

  purse = state.harbor.ledger.purse()
  style = bold(if purse < 0 { paint.alarm } else { paint.open }, paint.panel)
  frame.put(frame.columns - 13, 0, paint.money(purse).pad_start(12), style)
}
