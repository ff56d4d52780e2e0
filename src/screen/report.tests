import ../calendar { Month }
import ../ledger { Cause }

// Even 20 ships that wait for a whole month come to less than this.
type Minutes = Int where 10 <= it <= 15_000 * hour

// The lines of the report's delays, in a frame that's too wide to cut any off.
fn delay_lines(delays: [(Cause, Minutes)]) -> List<Text> {
  var frame = Frame.new((160, 12)), accounts = Accounts { month: Month.april, opening: 0 }
  for (cause, minutes) in delays { accounts.delays[cause] = minutes }
  draw_delays(edit frame, 0, accounts)
  frame.text().lines().map(line => "{line.trim_end()}")
}

test "every line about delays fits the smallest window" (delays: List<(Cause, Minutes)>) {
  for line in delay_lines(delays) { expect line.char_count() <= 80 }
}
