// The screen's last row, which has the keys that work now, and any question or refusal.
import extra/tui { Frame }
import ../app { App, Question, Refusal, Tab }
import ../calendar { Month }
import ../ledger
import ./paint { bold, ink }

// A key, and what it does.
pub type Hint = (Str, Str)

pub data Line { message: Text? = none, hints: List<Hint> = [] }

pub fn line_for(state: App) -> Line {
  if state.saving.is_quitting() {
    return Line { message: "Saving…", hints: [("n", "play on")] }
  }

  if state.question is some(question) { return asking(question) }
  if state.page is :harbor and state.refusal is some(refusal) {
    return Line { message: words_for(refusal) }
  }

  Line { hints: hints_for_page(state) }
}

fn asking(question: Question) -> Line {
  match question {
    :quit => yes_or_no("Quit?", "save and quit", "play on")
    :quit_anyway => yes_or_no("Quit anyway, and lose all since the last save?", "quit", "play on")
    :go_back(index) => {
      month = Month.all[index].title
      yes_or_no("Go back to 1 {month}, and lose all that came after?", "go back", "stay")
    }
    :turn_away(ship) => {
      fee = paint.money(ledger.turning_away_fee(ship))
      yes_or_no("Turn {ship.name()} away, for a fee of {fee}?", "turn her away", "keep her")
    }
  }
}

fn yes_or_no(take question: Text, yes: Str, no: Str) -> Line {
  Line { message: question, hints: [("y", yes), ("n", no)] }
}

fn words_for(refusal: Refusal) -> Text {
  match refusal {
    :too_late => "Too late to turn her away."
    :tug_has_set_off => "Too late to turn her away: a tug has set off for her."
    :would_shut_in(ship) => "Not now: {ship.name()} could lose her way out."
  }
}

table order_in(tab: Tab) -> Str {
  :ships    => "priority"
  :channels => "dredge"
  :tugs     => "station"
}

fn hints_for_page(state: App) -> List<Hint> {
  save: Hint = ("s", "save")
  quit: Hint = ("q", "quit")
  back: Hint = ("Enter", "back to the harbor")
  match state.page {
    :replacing(_) => [("y", "replace it"), ("n", "resume it"), quit]
    :help => [("Enter", "play"), save, quit]
    :tides(_) => [("↑↓", "depth"), ("←→", "berth"), save, back]
    :report(_) => {
      leave = if state.game.is_over() { quit } else { back }
      [("←→", "month"), ("b", "play this month again"), save, leave]
    }
    :harbor => [
      ("Tab", "list"),
      ("←→", order_in(state.tab)),
      ("Space", "pause"),
      ("1-4", "speed"),
      ("t", "tides"),
      ("r", "report"),
      save,
      ("?", "help"),
    ]
  }
}

const gap = 2

fn Line.width(self) -> Int {
  message = if @message is some(words) { words.char_count() + gap } else { 0 }
  message + @hints.sum(((key, action)) => key.char_count() + 1 + action.char_count() + gap) - gap
}

pub fn draw(edit frame: Frame, line: Line) {
  paint.fill_row(edit frame, frame.rows - 1, paint.panel)

  // The longest line needs its margin too, in the smallest window.
  var column: Int = if line.width() < frame.columns { 1 } else { 0 }

  // A message's first word is bold, to catch the eye.
  if line.message is some(words) { put(edit frame, edit column, words, words.cut(' ').0) }
  for (key, action) in line.hints { put(edit frame, edit column, "{key} {action}", key) }
}

// Writes some text, and moves `column` on to where the next goes.
fn put(edit frame: Frame, edit column: Int, text: Str, bold_start: Str) {
  frame.put(column, frame.rows - 1, text, ink(paint.faint, paint.panel))
  frame.put(column, frame.rows - 1, bold_start, bold(paint.bright, paint.panel))
  column += text.char_count() + gap
}
