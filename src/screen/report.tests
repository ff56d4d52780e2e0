import ../calendar { Month }
import ../ledger { Cause }

// Even 20 ships that wait for a whole month come to less than this.
type Minutes = Int where 10 <= it <= 15_000 * hour

// The lines of the report's delays, in a frame that's too wide to cut any off.
fn delay_lines(delays: [(Cause, Minutes)]) -> List<Text> {
  var frame = Frame.new((160, 12)), accounts = Accounts { month: Month.april, opening: 0 }
  for (cause, minutes) in delays { accounts.delays[cause] = minutes }
  draw_delays(edit frame, 0, accounts)
  frame.text().lines().map(line => "{line.trim_end()}")
}

test "every line about delays fits the smallest window" (delays: List<(Cause, Minutes)>) {
  for line in delay_lines(delays) { expect line.char_count() <= 80 }
}

test "the advice is whole, even after a thousand hours at one berth" {
  var frame = Frame.new((80, 12)), accounts = Accounts { month: Month.april, opening: 0 }
  accounts.delays[:berth(:ore_jetty)] = 1153 * hour
  draw_delays(edit frame, 0, accounts)
  expect frame.text().contains("Ore Jetty was worst, at 1,153 h. Get ships out sooner.")
}

test "each kind of delay has its own worst place and advice below it" {
  lines = delay_lines([
    (:mud(:bar), 60),
    (:mud(:narrows), 120),
    (:berth(:car_pier), 180),
    (:tugs(:box_quay), 240),
    (:tide, 300),
    (:wind, 360),
  ])

  expect [2, 4, 6, 8, 10].map(row => "{lines[row].trim()}") == [
    "Narrows was worst, at 2 h. Dredge it.",
    "Car Pier was worst, at 3 h. Get ships out sooner.",
    "Box Quay was worst, at 4 h. Station a tug nearer.",
    "Too little water even over bare rock.",
    "More crosswind than three tugs can hold.",
  ]
}
