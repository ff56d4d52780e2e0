// The page that asks whether a new game should replace the one that's saved.
import extra/tui { Frame }
import ../calendar
import ../game { Game }
import ./paint { bold, ink }

pub fn draw(edit frame: Frame, saved: Game, new_seed: Int) {
  stage = if saved.is_over() { "finished on" } else { "at" }
  when = calendar.date_and_time(saved.harbor.now)
  frame.put(2, 1, "You have a game of seed {saved.seed}, {stage} {when}.", ink(paint.plain))
  frame.put(2, 3, "Replace it with a new game of seed {new_seed}?", bold(paint.bright))
}
