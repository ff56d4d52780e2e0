// Plays whole years with simple strategies, to check that the game rewards good judgment.
import ./calendar { day, year }
import ./fairway { Channel }
import ./harbor { Harbor }
import ./ledger { Ledger }
import ./tugs { Station }

const sensible_depths: [Int; 6] = [750, 780, 750, 750, 600, 570]
const sensible_stations: [Station; 3] = [:box_quay, :box_quay, :car_pier]

// Each day, it orders dredging wherever a channel is shallower than it likes. It likes them a
// little deeper as the ships grow.
fn play(depths: [Int], stations: [Station]) -> Ledger {
  var harbor = Harbor.new(1)
  for tug, station in stations { harbor.station_tug(tug, station) }
  while harbor.ledger.ending() is none {
    for index, channel in Channel.all {
      wanted = depths[index] + 60 * harbor.now / year
      if harbor.dredger.order_for(channel) is none
          and harbor.diary.seabed.least_depth(channel, harbor.now) < wanted {
        harbor.order_deeper(channel)
      }
    }

    harbor.advance(day)
  }

  harbor.ledger
}

test "steady dredging and tugs near the work make an Admiral of the Tides" {
  set_time_limit(120s)
  books = play(sensible_depths, sensible_stations)
  expect books.ending() == :year_complete
    and ledger.title_for(books.purse()) == "Admiral of the Tides"

  // If this changes, see compatibility.stet.
  expect books.purse() == 726_963
  for accounts in books.closed {
    expect accounts.delay_from(:mud) > 0
      and accounts.delay_from(:berth) > 0
      and accounts.delay_from(:tugs) > 0
  }
}

test "dredging everything to the rock is ruinous" {
  set_time_limit(120s)
  expect play([950; 6], sensible_stations).ending() == :dismissed
}

test "tugs that are stationed far from the work eat the profit" {
  set_time_limit(120s)
  expect play(sensible_depths, [Station.bar; 3]).purse() < 100_000
}
