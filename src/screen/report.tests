import ../calendar { Month }
import ../ships { Ship }
import ../testing/samples

// Even 20 ships that wait for a whole month come to less than this.
type Minutes = Int where 10 <= it <= 15_000 * hour

// The lines of the report's delays, in a frame that's too wide to cut any off.
fn delay_lines(delays: [(Cause, Minutes)]) -> List<Text> {
  var frame = Frame.new((160, 12)), accounts = Accounts { month: Month.april, opening: 0 }
  for (cause, minutes) in delays { accounts.delays[cause] = minutes }
  draw_delays(edit frame, 0, accounts)
  frame.text().lines().map(line => "{line.trim_end()}")
}

test "every line about delays fits the smallest window" (delays: List<(Cause, Minutes)>) {
  for line in delay_lines(delays) { expect line.char_count() <= 80 }
}

type Slots = Int where 1 <= it <= 6

test "a cause has a bar, a share and advice just when it shows some hours" (
  waits: List<(Cause, Slots)>,
) {
  lines = delay_lines(waits.map(((cause, slots)) => (cause, Minutes(10 * slots))))
  for row in 1..=9 by 2 {
    (figure, some(rest)) = lines[row].cut_text(" h") else panic("it has no hours")
    if figure.ends_with(" 0") {
      expect rest.is_empty() and lines[row + 1].is_empty()
    } else {
      expect rest.starts_with(" ▆") and rest.ends_with("%") and not lines[row + 1].is_empty()
    }
  }
}

test "the advice is whole, even after a thousand hours at one berth" {
  var frame = Frame.new((80, 12)), accounts = Accounts { month: Month.april, opening: 0 }
  accounts.delays[:berth(:ore_jetty)] = 1153 * hour
  draw_delays(edit frame, 0, accounts)
  expect frame.text().contains("Ore Jetty was worst, at 1,153 h. Get ships out sooner.")
}

test "each kind of delay has its own worst place and advice below it" {
  lines = delay_lines([
    (:mud(:bar), 60),
    (:mud(:narrows), 120),
    (:berth(:car_pier), 180),
    (:tugs(:box_quay), 240),
    (:tide, 300),
    (:wind, 360),
  ])

  expect [2, 4, 6, 8, 10].map(row => "{lines[row].trim()}") == [
    "Narrows was worst, at 2 h. Dredge it.",
    "Car Pier was worst, at 3 h. Get ships out sooner.",
    "Box Quay was worst, at 4 h. Station a tug nearer.",
    "Too little water even over bare rock.",
    "More crosswind than three tugs can hold.",
  ]
}

// April's report in the smallest window, if each ship's dues are $4,000.
fn report_of(sailed: Size, gave_up: Size, turned_away: Size) -> List<Text> {
  var frame = Frame.new((80, 22)), books = Ledger.new()
  ship = Ship { ..samples.ship(:ore, :ore_jetty), dues: 4000 }
  for _ in 0..sailed { books.record_sailing(ship) }
  for _ in 0..gave_up { books.record_loss(ship) }
  for _ in 0..turned_away { books.record_turning_away(ship) }
  books.close_month(:may)
  draw(edit frame, books, 0, months_played_again: 0)
  frame.text().lines().map(line => line.words().list().join(" "))
}

test "ships that were turned away are counted apart, unless there were none" {
  (gave_up, turned_away, words) = each(
    (0, 0, "None gave up."),
    (2, 0, "2 gave up, taking $8,000 in dues elsewhere."),
    (0, 1, "None gave up, 1 turned away, taking $4,000 elsewhere."),
    (2, 1, "2 gave up, 1 turned away, taking $12,000 elsewhere."),
    (0, 150, "None gave up, 150 turned away, taking $600,000 elsewhere."),
    (150, 150, "150 gave up, 150 turned away, taking $1,200,000 elsewhere."),
  )

  expect report_of(100, gave_up, turned_away)[1] == "100 ships sailed. {words}"
}

test "the fees have a line among the costs, which add up" {
  expect report_of(1, 1, 3)[15..21] == [
    "Opening purse $150,000 Paid for delays $0",
    "Harbor dues $4,000 Tug fuel $0",
    "Costs -$82,400 Dredging $0",
    "Closing purse $71,600 Upkeep -$80,000",
    "Turning away -$2,400",
    "May: A box line tries out the Box Quay.",
  ]
}

test "the twelfth report gives the board's verdict" {
  var books = ledger.Ledger.new()
  for month in calendar.Month.all[1..] + [calendar.Month.april] {
    books.record_sailing(Ship { ..samples.ship(:ore, :ore_jetty), dues: 130_000 })
    books.close_month(month)
  }

  var frame = Frame.new((80, 22))
  draw(edit frame, books, 11, months_played_again: 12)
  expect frame.text().contains("Report for March")
    and frame.text().contains("with $750,000 in the purse")
  expect frame.text().contains("Admiral of the Tides")
  expect frame.text().contains("Months played again: 12")
}
