// What the screen shows, and what each key does.
import extra/term_ui as ui
import extra/tui { Frame }
import ./app { App, Notice, Question, Refusal }
import ./calendar { Month }
import ./ledger
import ./pace { Speed }
import ./screen/desk
import ./screen/help
import ./screen/map
import ./screen/paint { bold, ink }
import ./screen/replacing
import ./screen/report
import ./screen/tide_table
import ./tide

const least_columns = map.columns
const least_rows = 24

const save_check_interval = 20ms
const saved_shows_for = 2s
const refusal_shows_for = 2s

fn has_room(columns: Int, rows: Int) -> Bool { columns >= least_columns and rows >= least_rows }

// This runs again after every key or timer, so the state only changes inside a handler.
pub fn show(edit state: App) {
  ui.with_size((columns, rows) => {
    ui.canvas((edit frame) => draw(edit frame, state))
    if has_room(columns, rows) and state.is_running() and ui.every("clock", pace.beat) {
      state.run_one_beat()
    }
  })

  if state.is_saving and ui.every("saving", save_check_interval) { check_on_save(edit state) }
  if state.notice is some(:saved) and ui.after("saved", saved_shows_for) { state.notice = none }
  if state.refusal is not none { time_out_refusal(edit state) }

  if state.question is some(question) {
    question_keys(edit state, question)
    return
  }

  if ui.is_pressed(:char('q')) {
    match state.page {
      :replacing(_) => ui.quit()
      _ if state.game.is_over() => state.save_to_quit()
      else => state.question = :quit
    }
  }

  if state.page is not :replacing(_) and ui.is_pressed(:char('s')) { state.save_and_say_so() }

  match state.page {
    :help => if is_closing('?') { state.page = :harbor }
    :tides(_) => tide_table_keys(edit state)
    :harbor => harbor_keys(edit state)
    :report(index) => report_keys(edit state, index)
    :replacing(new_seed) => {
      if is_answering_no() { state.open_game() }
      if ui.is_pressed(:char('y')) { state = App.new(new_seed) }
    }
  }
}

// What shows while a saved game is being worked out.
pub fn show_working() {
  ui.canvas((edit frame) => {
    frame.put_frame(0, 0, paint.blank_frame(frame.columns, frame.rows))
    frame.put(2, 2, "Working out where your game had got to…", ink(paint.plain))
    draw_keys(edit frame, "q quit")
  })

  if ui.is_pressed(:char('q')) { ui.quit() }
}

fn check_on_save(edit state: App) {
  state.check_on_save()
  if state.question is some(:saving_to_quit) and not state.is_saving {
    if state.notice is some(:failed(_)) { state.question = :quit_anyway } else { ui.quit() }
  }
}

// Any key ends it early, since that may select another ship. The key still does its own job.
fn time_out_refusal(edit state: App) {
  ui.intercept_keys(_ => {
    state.refusal = none
    false
  })

  // The count gives each refusal a timer of its own.
  if ui.after("refusal {state.times_refused}", refusal_shows_for) { state.refusal = none }
}

fn is_answering_no() -> Bool { ui.is_pressed(:char('n')) or ui.is_pressed(:escape) }

fn question_keys(edit state: App, question: Question) {
  if is_answering_no() { state.question = none }
  if ui.is_pressed(:char('y')) {
    match question {
      :quit => state.save_to_quit()
      :saving_to_quit => {}
      :quit_anyway => ui.quit()
      :go_back(index) => state.go_back(index)
      :turn_away(ship) => state.turn_away(ship)
    }
  }
}

fn harbor_keys(edit state: App) {
  if ui.is_pressed(:char(' ')) { state.is_paused = not state.is_paused }
  for index, key in "1234".char_list() {
    if ui.is_pressed(:char(key)) { state.set_speed(Speed.all[index]) }
  }

  if ui.is_pressed(:tab) { state.change_tab(1) }
  if ui.is_pressed(:tab, mods: :shift) { state.change_tab(-1) }
  if ui.is_pressed(:up) { state.move_selection(-1) }
  if ui.is_pressed(:down) { state.move_selection(1) }
  if ui.is_pressed(:right) { state.adjust(true) }
  if ui.is_pressed(:left) { state.adjust(false) }
  if state.tab is :channels and ui.is_pressed(:enter) { state.hurry_order() }
  if state.tab is :ships and ui.is_pressed(:char('x')) { state.ask_to_turn_away() }
  if ui.is_pressed(:char('p')) { state.next_policy() }
  if ui.is_pressed(:char('t')) { state.open_tide_table() }
  if ui.is_pressed(:char('?')) { state.page = :help }
  if ui.is_pressed(:char('r')) { state.page = :report(state.game.harbor.ledger.closed.size) }
}

fn is_closing(own_key: Char) -> Bool {
  ui.is_pressed(:enter) or ui.is_pressed(:escape) or ui.is_pressed(:char(own_key))
}

fn tide_table_keys(edit state: App) {
  if ui.is_pressed(:up) { state.change_query(centimeters: 10) }
  if ui.is_pressed(:down) { state.change_query(centimeters: -10) }
  if ui.is_pressed(:right) { state.change_query(berths: 1) }
  if ui.is_pressed(:left) { state.change_query(berths: -1) }
  if is_closing('t') { state.page = :harbor }
}

fn report_keys(edit state: App, index: Size) {
  if ui.is_pressed(:char('b')) { state.question = :go_back(index) }
  if ui.is_pressed(:left) { state.turn_report(-1) }
  if ui.is_pressed(:right) { state.turn_report(1) }
  if not state.game.is_over() and is_closing('r') { state.page = :harbor }
}

fn draw(edit frame: Frame, state: App) {
  frame.put_frame(0, 0, paint.blank_frame(frame.columns, frame.rows))
  if not has_room(frame.columns, frame.rows) {
    frame.put(0, 0, "Needs {least_columns}x{least_rows}.", ink(paint.plain))
    frame.put(0, 1, "Please enlarge the window.", ink(paint.plain))
  } else {
    draw_header(edit frame, state)
    var page = paint.blank_frame(
      if state.page is :harbor { frame.columns } else { least_columns },
      frame.rows - 2,
    )
    match state.page {
      :help => help.draw(edit page, state.game.seed)
      :tides(query) => tide_table.draw(edit page, state.game.harbor, query)
      :replacing(new_seed) => replacing.draw(edit page, state.game, new_seed)
      :harbor => draw_harbor(edit page, state)
      :report(index) =>
        report.draw(edit page, state.game.harbor.ledger, index, state.game.months_played_again)
    }

    frame.put_frame((frame.columns - page.columns) / 2, 1, page)
  }

  if state.notice is some(notice) { draw_notice(edit frame, notice) }
  if frame.rows > 2 { draw_keys(edit frame, keys_for(state)) }
}

// A reason is too long for the header. Its row is blank on every page but the harbor's.
fn draw_notice(edit frame: Frame, notice: Notice) {
  match notice {
    :saving => frame.put(54, 0, "Saving…", ink(paint.plain, paint.panel))
    :saved => frame.put(54, 0, "Saved", bold(paint.open, paint.panel))
    :failed(reason) => frame.put(1, 3, " Can't save: {reason}. ", bold(paint.night, paint.alarm))
  }
}

fn draw_harbor(edit frame: Frame, state: App) {
  map.draw(edit frame, state.game.harbor)
  var lower = paint.blank_frame(frame.columns, frame.rows - map.rows)
  desk.draw(edit lower, state)
  frame.put_frame(0, map.rows, lower)
}

fn keys_for_question(question: Question) -> Text {
  match question {
    :quit => "Quit?|y save and quit|n play on"
    :saving_to_quit => "Saving…|n play on"
    :quit_anyway => "Quit anyway, and lose all since the last save?|y quit|n play on"
    :go_back(index) =>
      "Go back to 1 {Month.all[index].title}, and lose all that came after?|y go back|n stay"
    :turn_away(ship) => {
      fee = paint.money(ledger.turning_away_fee(ship))
      "Turn {ship.name()} away, for a fee of {fee}?|y turn her away|n keep her"
    }
  }
}

fn words_for_refusal(refusal: Refusal) -> Text {
  match refusal {
    :too_late => "Too late to turn her away."
    :tug_has_set_off => "Too late to turn her away: a tug has set off for her."
    :would_shut_in(ship) => "Not now: {ship.name()} could lose her way out."
  }
}

pub fn keys_for(state: App) -> Text {
  if state.question is some(question) { return keys_for_question(question) }
  match state.page {
    :replacing(_) => "y replace it|n resume it|q quit"
    :help => "Enter play|s save|q quit"
    :tides(_) => "↑↓ depth|←→ berth|s save|Enter back to the harbor"
    :harbor if state.refusal is some(refusal) => words_for_refusal(refusal)
    :harbor => {
      orders = match state.tab {
        :ships => "←→ priority"
        :channels => "←→ dredge"
        :tugs => "←→ station"
      }

      "Tab list|{orders}|Space pause|1-4 speed|t tides|r report|s save|? help"
    }
    :report(_) if state.game.is_over() => "←→ month|b play this month again|s save|q quit"
    :report(_) => "←→ month|b play this month again|s save|Enter back to the harbor"
  }
}

// Each entry is a key and what it does, and bars separate the entries.
fn draw_keys(edit frame: Frame, entries: Str) {
  paint.fill_row(edit frame, frame.rows - 1, paint.panel)

  // The longest line needs its margin too, in the smallest window.
  var column = if entries.char_count() + entries.count("|") < frame.columns { 1 } else { 0 }
  for entry in entries.split('|') {
    frame.put(column, frame.rows - 1, entry, ink(paint.faint, paint.panel))
    frame.put(column, frame.rows - 1, entry.cut(' ').0, bold(paint.bright, paint.panel))
    column += entry.char_count() + 2
  }
}

fn draw_header(edit frame: Frame, state: App) {
  now = state.game.harbor.now
  paint.fill_row(edit frame, 0, paint.panel)
  clock = "{calendar.date(now)} {calendar.time_of_day(now)}"
  frame.put(1, 0, clock.pad_start(12), bold(paint.bright, paint.panel))
  mark = if state.is_running() { state.speed.mark } else { "paused" }
  frame.put(14, 0, mark, ink(paint.plain, paint.panel))

  trend = if tide.is_rising(now) { "↑" } else { "↓" }
  frame.put(22, 0, "Tide {tide.meters(tide.height(now))} m {trend}", ink(paint.water, paint.panel))
  wind = state.game.harbor.diary.weather.wind(now)
  frame.put(36, 0, "Wind {wind.from.mark} {wind.knots} kn", ink(paint.plain, paint.panel))

  purse = state.game.harbor.ledger.purse()
  style = bold(if purse < 0 { paint.alarm } else { paint.open }, paint.panel)
  frame.put(frame.columns - 13, 0, paint.money(purse).pad_start(12), style)
}
