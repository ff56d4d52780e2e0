// The purser keeps his own books from what the lookout sees, and compares them with the harbor's.
// His prices are written out here, so that he doesn't share a slip with the ledger.
import ../calendar { month }
import ../fairway { places }
import ../harbor { Harbor }
import ../ledger { Accounts }
import ../seabed { Seabed }
import ../ships { Ship }

// The sums are for the whole game so far.
pub type Purser {
  seabed: Seabed,
  served: List<Ship> = [],
  lost: List<Ship> = [],
  turned_away: List<Ship> = [],
  waiting: Int = 0,
  fuel: Int = 0,
  dredging: Int = 0,
}

pub fn Purser.new(harbor: Harbor) -> Purser { Purser { seabed: harbor.diary.seabed } }

pub fn Purser.see_sailing(edit self, ship: Ship) { @served.push(ship) }

pub fn Purser.see_loss(edit self, ship: Ship) { @lost.push(ship) }

pub fn Purser.see_turning_away(edit self, ship: Ship) { @turned_away.push(ship) }

// Ten minutes cost a sixth of 1% of her dues.
pub fn Purser.see_slot_waited(edit self, ship: Ship) { @waiting += (ship.dues + 599) / 600 }

// A tug has run from one point to the next without a ship, which takes five minutes at $2.
pub fn Purser.see_light_step(edit self) { @fuel += 10 }

// Each centimeter that's gone from the seabed has to be paid for.
fn Purser.sound_channels(edit self, harbor: Harbor) {
  for point, place in places {
    (was, depth) = (@seabed.depth(point, harbor.now), harbor.diary.seabed.depth(point, harbor.now))
    expect was <= depth <= place.channel.rock
    for lifted in was..depth {
      @dredging += 8 + (lifted - place.channel.shoal).pow(2) / 1200
    }
  }

  @seabed = harbor.diary.seabed
}

fn total(harbor: Harbor, amount: fn(Accounts) -> Int) -> Int {
  harbor.ledger.closed.sum(amount) + amount(harbor.ledger.current)
}

// Fuel is paid for by the minute but seen by the point, so a tug that is out may be a step apart.
pub fn Purser.audit(edit self, harbor: Harbor, are_tugs_home: Bool) {
  @sound_channels(harbor)
  dues = @served.sum(ship => ship.dues)
  fees = @turned_away.sum(ship => ship.dues * 20 / 100)
  upkeep = 80_000 * (harbor.now / month)
  fuel = total(harbor, accounts => accounts.spent(:fuel))
  expect (fuel - @fuel).abs() <= if are_tugs_home { 0 } else { 3 * 10 }
  expect total(harbor, accounts => accounts.dues) == dues
  expect total(harbor, accounts => accounts.ships_served) == @served.size
  expect total(harbor, accounts => accounts.ships_lost) == @lost.size
  expect total(harbor, accounts => accounts.ships_turned_away) == @turned_away.size
  expect total(harbor, accounts => accounts.dues_lost)
    == (@lost + @turned_away).sum(ship => ship.dues)
  expect total(harbor, accounts => accounts.spent(:waiting)) == @waiting
  expect total(harbor, accounts => accounts.spent(:dredging)) == @dredging
  expect total(harbor, accounts => accounts.spent(:upkeep)) == upkeep
  expect total(harbor, accounts => accounts.spent(:turning_away)) == fees
  expect harbor.ledger.purse() == 150_000 + dues - @waiting - fuel - @dredging - upkeep - fees

  // A month opens with nothing on its books, so all of that was put down to the right one.
  expect harbor.ledger.closed.size == harbor.now / month
  if harbor.now % month == 0 {
    current = harbor.ledger.current
    expect current == Accounts { month: calendar.month_of(harbor.now), opening: current.opening }
  }
}
