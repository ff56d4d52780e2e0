// One pass of the interface, which draws the window, runs the timers and then handles the keys.
import extra/term_ui as ui
import ./app { App }
import ./keys
import ./pace
import ./saver { Saver }
import ./screen/window

const save_check_interval = 20ms
const saved_shows_for = 2s
const refusal_shows_for = 2s

// This runs again after every key or timer, so the state only changes inside a handler.
pub fn show(edit state: App) {
  ui.with_size((columns, rows) => {
    ui.canvas((edit frame) => window.draw(edit frame, state))
    if window.has_room(columns, rows) and state.is_running() and ui.every("clock", pace.beat) {
      state.run_one_beat()
    }
  })

  follow_save(edit state)
  if state.refusal is not none { time_out_refusal(edit state) }
  keys.handle(edit state)
}

// What shows while a saved game is being worked out.
pub fn show_working() {
  ui.canvas((edit frame) => window.draw_working(edit frame))
  if ui.is_pressed(:char('q')) { ui.quit() }
}

fn follow_save(edit state: App) {
  if state.saving.is_under_way() and ui.every("saving", save_check_interval) {
    match state.saving.follow(Saver.progress()) {
      :carry_on => {}
      :quit => ui.quit()
      :ask_to_quit_anyway => state.question = :quit_anyway
    }
  }

  if state.saving.notice is some(:saved) and ui.after("saved", saved_shows_for) {
    state.saving.clear_notice()
  }
}

// Any key ends it early, since that may select another ship. The key still does its own job.
fn time_out_refusal(edit state: App) {
  ui.intercept_keys(_ => {
    state.refusal = none
    false
  })

  // The count gives each refusal a timer of its own.
  if ui.after("refusal {state.times_refused}", refusal_shows_for) { state.refusal = none }
}
