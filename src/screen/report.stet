// A month's report: where the delays came from, and where the money went.
import extra/tui { Frame }
import ../calendar { hour }
import ../ledger { Accounts, Cause, Expense, Ledger }
import ../pilot { Obstacle }
import ../ships
import ./paint { bold, ink, money }

table obstacle_title(obstacle: Obstacle) -> Str {
  :mud   => "Mud"
  :berth => "Berths"
  :tugs  => "Busy tugs"
  :tide  => "Low tide"
  :wind  => "Wind"
}

table expense_title(expense: Expense) -> Str {
  :waiting      => "Paid for delays"
  :fuel         => "Tug fuel"
  :dredging     => "Dredging"
  :upkeep       => "Upkeep"
  :turning_away => "Turning away"
}

fn nearest_hours(minutes: Int) -> Int { (minutes + hour / 2) / hour }

fn hours(minutes: Int) -> Text { "{nearest_hours(minutes).with_commas()} h" }

// The ships that went elsewhere. It has to fit on one row, since a failed save may need the next.
fn losses(accounts: Accounts) -> Text {
  dues = money(accounts.dues_lost)
  match (accounts.ships_lost, accounts.ships_turned_away) {
    (0, 0) => "None gave up"
    (lost, 0) => "{lost} gave up, taking {dues} in dues elsewhere"
    (0, turned) => "None gave up, {turned} turned away, taking {dues} elsewhere"
    (lost, turned) => "{lost} gave up, {turned} turned away, taking {dues} elsewhere"
  }
}

// Where a kind of delay was worst, and what the player can do about it.
fn advice(worst: Cause, minutes: Int) -> Text {
  match worst {
    :mud(channel) => "{channel.title} was worst, at {hours(minutes)}. Dredge it."
    :berth(berth) => "{berth.title} was worst, at {hours(minutes)}. Get ships out sooner."
    :tugs(berth) => "{berth.title} was worst, at {hours(minutes)}. Station a tug nearer."
    :tide => "Too little water even over bare rock."
    :wind => "More crosswind than three tugs can hold."
  }
}

const bar_columns = 50

fn draw_delays(edit frame: Frame, top: Int, accounts: Accounts) {
  total = accounts.total_delay()
  frame.put(2, top, "Ships waited {hours(total)} in all", bold(paint.bright))
  for index, obstacle in Obstacle.all {
    row = top + 1 + 2 * index
    minutes = accounts.delay_from(obstacle)
    color = paint.obstacle(obstacle)
    frame.put(4, row, obstacle_title(obstacle), bold(color))
    frame.put(14, row, hours(minutes).pad_start(8), ink(paint.plain))
    if nearest_hours(minutes) == 0 { continue }
    worst = accounts.worst(obstacle) else panic("some ship waited for it")
    bar = "▆".repeat((minutes * bar_columns).ceil_div(total))
    frame.put(23, row, "{bar} {(200 * minutes + total) / (2 * total)}%", ink(color))
    frame.put(23, row + 1, advice(worst, accounts.delays[worst]), ink(paint.faint))
  }
}

fn draw_sum(edit frame: Frame, column: Int, row: Int, title: Str, amount: Int) {
  frame.put(column, row, title, ink(paint.plain))
  frame.put(
    column + 16,
    row,
    money(amount).pad_start(12),
    ink(if amount < 0 { paint.alarm } else { paint.open }),
  )
}

fn draw_money(edit frame: Frame, top: Int, accounts: Accounts) {
  draw_sum(edit frame, 4, top, "Opening purse", accounts.opening)
  draw_sum(edit frame, 4, top + 1, "Harbor dues", accounts.dues)
  draw_sum(edit frame, 4, top + 2, "Costs", -accounts.costs())
  draw_sum(edit frame, 4, top + 3, "Closing purse", accounts.closing())
  for index, expense in Expense.all {
    draw_sum(edit frame, 42, top + index, expense_title(expense), -accounts.spent(expense))
  }
}

// How the game ended, if this is its last report.
fn ending_in(books: Ledger, index: Size) -> ledger.Ending? {
  if index == books.closed.size - 1 { books.ending() } else { none }
}

// What the board has to say, in two lines.
fn outlook(books: Ledger, index: Size) -> (Text, Text) {
  accounts = books.month(index)
  if index == books.closed.size {
    return (
      ships.season(accounts.month).news,
      "Upkeep of {money(ledger.monthly_upkeep)} is due at the month's end.",
    )
  }

  if ending_in(books, index) is some(ending) {
    return match ending {
      :dismissed =>
        ("Two months in debt! The board has dismissed you.", "The mud will see to the rest.")
      :year_complete => (
        "Your year is up, with {money(books.purse())} in the purse.",
        "The board names you {ledger.title_for(books.purse())}.",
      )
    }
  }

  next = books.month(index + 1).month
  warning = if accounts.closing() < 0 {
    "You're in debt. End {next.title} in debt too, and you'll be dismissed."
  } else {
    ""
  }

  ("{next.title}: {ships.season(next).news}", warning)
}

// `index` counts the months from the first, and may be that of the one that's under way.
pub fn draw(edit frame: Frame, books: Ledger, index: Size, months_played_again: Size) {
  accounts = books.month(index)
  so_far = if index == books.closed.size { ", so far" } else { "" }
  frame.put(2, 0, "Report for {accounts.month.title}{so_far}", bold(paint.bright))
  served = accounts.ships_served.with_noun("ship", "ships")
  frame.put(4, 1, "{served} sailed. {losses(accounts)}.", ink(paint.plain))
  draw_delays(edit frame, 3, accounts)
  draw_money(edit frame, 15, accounts)

  (first, second) = outlook(books, index)
  frame.put(2, 20, first, bold(paint.bright))
  frame.put(2, 21, second, bold(paint.tug))
  if ending_in(books, index) is none { return }

  frame.put(52, 21, "Start again with --new.", ink(paint.plain))
  if months_played_again > 0 {
    frame.put(52, 20, "Months played again: {months_played_again}", ink(paint.plain))
  }
}
