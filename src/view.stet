// What the screen shows, and what each key does.
import extra/term_ui as ui
import ./app { App, Speed }
import ./calendar
import ./tide

// This runs again after every key or timer, so the state only changes inside a handler.
pub fn show(edit state: App) {
  trend = if tide.is_rising(state.now) { "↑" } else { "↓" }
  ui.label("{calendar.date(state.now)} {calendar.time_of_day(state.now)}")
  ui.label("Tide {tide.meters(tide.height(state.now))} m {trend}")
  ui.label(if state.is_paused { "paused" } else { state.speed.mark })

  if state.is_running() and ui.every("clock", app.beat) { state.run_one_beat() }
  if ui.is_pressed(:char(' ')) { state.is_paused = not state.is_paused }
  for index, key in "1234".char_list() {
    if ui.is_pressed(:char(key)) { state.set_speed(Speed.all[index]) }
  }

  if ui.is_pressed(:char('q')) { ui.quit() }
}
