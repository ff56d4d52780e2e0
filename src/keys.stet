// What each key does.
import extra/term_ui as ui
import ./app { App, Question }
import ./pace { Speed }

pub fn handle(edit state: App) {
  // While the last save is being written, all that the player can do is play on after all.
  if state.saving.is_quitting() {
    if is_answering_no() { state.saving.call_off_quitting() }
    return
  }

  if state.question is some(question) {
    handle_question(edit state, question)
    return
  }

  if ui.is_pressed(:char('q')) {
    match state.page {
      :replacing(_) => ui.quit()
      _ if state.game.is_over() => state.save_and_quit()
      else => state.question = :quit
    }
  }

  if state.page is not :replacing(_) and ui.is_pressed(:char('s')) { state.save(:asked_for) }

  match state.page {
    :help => if is_closing('?') { state.page = :harbor }
    :tides(_) => handle_tide_table(edit state)
    :harbor => handle_harbor(edit state)
    :report(index) => handle_report(edit state, index)
    :replacing(new_seed) => {
      if is_answering_no() { state.open_game() }
      if ui.is_pressed(:char('y')) { state = App.new(new_seed) }
    }
  }
}

fn is_answering_no() -> Bool { ui.is_pressed(:char('n')) or ui.is_pressed(:escape) }

fn handle_question(edit state: App, question: Question) {
  if is_answering_no() { state.question = none }
  if ui.is_pressed(:char('y')) {
    match question {
      :quit => state.save_and_quit()
      :quit_anyway => ui.quit()
      :go_back(index) => state.go_back(index)
      :turn_away(ship) => state.turn_away(ship)
    }
  }
}

fn handle_harbor(edit state: App) {
  if ui.is_pressed(:char(' ')) { state.is_paused = not state.is_paused }
  for index, key in "1234".char_list() {
    if ui.is_pressed(:char(key)) { state.set_speed(Speed.all[index]) }
  }

  if ui.is_pressed(:tab) { state.change_tab(1) }
  if ui.is_pressed(:tab, mods: :shift) { state.change_tab(-1) }
  if ui.is_pressed(:up) { state.move_selection(-1) }
  if ui.is_pressed(:down) { state.move_selection(1) }
  if ui.is_pressed(:right) { state.adjust(true) }
  if ui.is_pressed(:left) { state.adjust(false) }
  if state.tab is :channels and ui.is_pressed(:enter) { state.hurry_order() }
  if state.tab is :ships and ui.is_pressed(:char('x')) { state.ask_to_turn_away() }
  if ui.is_pressed(:char('p')) { state.next_policy() }
  if ui.is_pressed(:char('t')) { state.open_tide_table() }
  if ui.is_pressed(:char('?')) { state.page = :help }
  if ui.is_pressed(:char('r')) { state.page = :report(state.game.harbor.ledger.closed.size) }
}

fn is_closing(own_key: Char) -> Bool {
  ui.is_pressed(:enter) or ui.is_pressed(:escape) or ui.is_pressed(:char(own_key))
}

fn handle_tide_table(edit state: App) {
  if ui.is_pressed(:up) { state.change_query(centimeters: 10) }
  if ui.is_pressed(:down) { state.change_query(centimeters: -10) }
  if ui.is_pressed(:right) { state.change_query(berths: 1) }
  if ui.is_pressed(:left) { state.change_query(berths: -1) }
  if is_closing('t') { state.page = :harbor }
}

fn handle_report(edit state: App, index: Size) {
  if ui.is_pressed(:char('b')) { state.question = :go_back(index) }
  if ui.is_pressed(:left) { state.turn_report(-1) }
  if ui.is_pressed(:right) { state.turn_report(1) }
  if not state.game.is_over() and is_closing('r') { state.page = :harbor }
}
