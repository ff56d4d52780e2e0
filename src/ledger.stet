// The harbor's money and delays, month by month.
import ./calendar { Month }
import ./fairway { Berth, Channel }
import ./pilot { Obstacle }
import ./ships { Ship, slot }

const starting_purse = 150_000
pub const monthly_upkeep = 80_000

// A tug burns this much in each minute that she runs without a ship.
pub const fuel_per_minute = 2

// An obstacle, with the place to put it right: the shallowest channel, or the berth that the ship
// wanted.
pub type Cause = mud(Channel) | berth(Berth) | tugs(Berth) | tide | wind

pub table obstacle_of(cause: Cause) -> Obstacle {
  :mud(_)   => :mud
  :berth(_) => :berth
  :tugs(_)  => :tugs
  :tide     => :tide
  :wind     => :wind
}

pub type Expense = waiting | fuel | dredging | upkeep | turning_away

pub data Accounts {
  month: Month,
  opening: Int,
  dues: Int = 0,
  expenses: Map<Expense, Int> = Map(),
  ships_served: Int = 0,
  ships_lost: Int = 0,
  ships_turned_away: Int = 0,
  // The dues of the ships that gave up, and of those that were turned away.
  dues_lost: Int = 0,
  // The minutes that ships waited.
  delays: Map<Cause, Int> = Map(),
}

pub fn Accounts.spent(self, expense: Expense) -> Int { @expenses.get(expense) else 0 }

pub fn Accounts.costs(self) -> Int { @expenses.values().sum() }

pub fn Accounts.closing(self) -> Int { @opening + @dues - @costs() }

pub fn Accounts.total_delay(self) -> Int { @delays.values().sum() }

pub fn Accounts.delay_from(self, obstacle: Obstacle) -> Int {
  @delays.entry_list()
    .sum(entry => if obstacle_of(entry.key) == obstacle { entry.value } else { 0 })
}

// The cause of this kind that cost the most time.
pub fn Accounts.worst(self, obstacle: Obstacle) -> Cause? {
  @delays.keys().filter(cause => obstacle_of(cause) == obstacle).max_by(cause => @delays[cause])
}

pub type Ending = dismissed | year_complete

pub spec fn profit(accounts: Accounts) -> Int { accounts.dues - accounts.expenses.values().sum() }

pub spec fn balance(accounts: Accounts) -> Int { accounts.opening + profit(accounts) }

pub spec fn purse_after(months: [Accounts]) -> Int {
  starting_purse + months.sum(accounts => profit(accounts))
}

// All that has been paid this year for turning ships away.
pub spec fn fees_paid(books: Ledger) -> Int {
  books.closed.sum(accounts => accounts.spent(:turning_away)) + books.current.spent(:turning_away)
}

pub type Ledger { pub readonly current: Accounts, pub readonly closed: List<Accounts> = [] }
  // Each month opens with the starting purse, plus all the dues so far, less all the costs.
  claim every index, accounts in @closed { accounts.opening == purse_after(@closed[..index]) }
  claim @current.opening == purse_after(@closed)

  // A month that's closed is never changed.
  claim every method { (old @closed).is_prefix_of(@closed) }

// The report has a line for each expense and each obstacle, and a total of each.
pub proof fn the_lines_add_up(accounts: Accounts) {
  claim accounts.costs()
    == accounts.spent(:waiting)
      + accounts.spent(:fuel)
      + accounts.spent(:dredging)
      + accounts.spent(:upkeep)
      + accounts.spent(:turning_away)
  claim accounts.total_delay()
    == accounts.delay_from(:mud)
      + accounts.delay_from(:berth)
      + accounts.delay_from(:tugs)
      + accounts.delay_from(:tide)
      + accounts.delay_from(:wind)

  spent_adds_up(accounts.expenses.entry_list())
  prove every expense: Expense {
    spent_on(accounts.expenses.entry_list(), expense) == accounts.spent(expense)
  }
}

spec fn spent_on(entries: [MapEntry<Expense, Int>], expense: Expense) -> Int {
  entries.sum(entry => if entry.key == expense { entry.value } else { 0 })
}

proof fn spent_adds_up(entries: [MapEntry<Expense, Int>]) {
  claim entries.sum(entry => entry.value)
    == spent_on(entries, :waiting)
      + spent_on(entries, :fuel)
      + spent_on(entries, :dredging)
      + spent_on(entries, :upkeep)
      + spent_on(entries, :turning_away)
}

pub fn Ledger.new() -> Ledger {
  Ledger { current: Accounts { month: :april, opening: starting_purse } }
}

pub fn Ledger.purse(self) -> Int {
  claim result == balance(@current)

  @current.closing()
}

// The accounts of a month that's closed, or of the one after those.
pub fn Ledger.month(self, index: Size) -> read Accounts {
  require index <= @closed.size

  if index == @closed.size { @current } else { @closed[index] }
}

pub fn Ledger.pay(edit self, expense: Expense, amount: Size) {
  claim balance(@current) == balance(old @current) - amount
  claim every kind: Expense {
    @current.spent(kind) == (old @current).spent(kind) + if kind == expense { amount } else { 0 }
  }

  @current.expenses.get_or_insert(expense, 0) += amount
}

// The harbor pays a waiting ship about a hundredth of her dues for each hour.
pub fn waiting_cost_per_slot(ship: Ship) -> Size { ship.dues.ceil_div(600) }

pub fn Ledger.record_wait(edit self, ship: Ship, cause: Cause) {
  claim balance(@current) == balance(old @current) - waiting_cost_per_slot(ship)

  // The slot is charged to this cause, and to no other.
  claim every any_cause: Cause {
    (@current.delays.get(any_cause) else 0)
      == ((old @current).delays.get(any_cause) else 0) + if any_cause == cause { slot } else { 0 }
  }

  @current.delays.get_or_insert(cause, 0) += slot
  @pay(:waiting, waiting_cost_per_slot(ship))
}

pub fn Ledger.record_sailing(edit self, ship: Ship) {
  claim balance(@current) == balance(old @current) + ship.dues

  @current.ships_served += 1
  @current.dues += ship.dues
}

pub fn Ledger.record_loss(edit self, ship: Ship) {
  claim balance(@current) == balance(old @current)

  @current.ships_lost += 1
  @current.dues_lost += ship.dues
}

pub fn turning_away_fee(ship: Ship) -> Size { ship.dues / 5 }

pub fn Ledger.record_turning_away(edit self, ship: Ship) {
  claim balance(@current) == balance(old @current) - ship.dues / 5

  @current.ships_turned_away += 1
  @current.dues_lost += ship.dues
  @pay(:turning_away, turning_away_fee(ship))
}

pub fn Ledger.close_month(edit self, next: Month) {
  claim balance(@current) == balance(old @current) - monthly_upkeep
  claim @closed.size == (old @closed).size + 1

  @pay(:upkeep, monthly_upkeep)
  opening = @purse()
  @closed.push(replace(edit @current, Accounts { month: next, opening }))
}

// The board puts up with one month that ends in debt, but not with two in a row.
pub fn Ledger.ending(self) -> Ending? {
  if @closed.last_items(2).count(accounts => accounts.closing() < 0) == 2 { return :dismissed }
  if @closed.size >= Month.all.size { :year_complete } else { none }
}

// What the board calls a harbor master who ends the year with this much.
pub fn title_for(purse: Int) -> Str {
  if purse < 200_000 { return "Mudlark" }
  if purse < 450_000 { return "Dock Hand" }
  if purse < 700_000 { "Harbor Master" } else { "Admiral of the Tides" }
}
