import ./calendar { day }
import ./game { Game, Order }
import ./testing/saved_games { from_hex }

// A game on 3 April that has had one order of each kind that the first version knew.
fn sample() -> Save {
  var played = Game.new(7)
  for order in [
    Order.deeper(:bar),
    :deeper(:long_reach),
    :hurry(:long_reach),
    :shallower(:bar),
    :priority(4, :first),
    :policy(:richest),
    :station(0, :car_pier),
  ] {
    played.give(order)
    played.advance(30)
  }

  played.advance(2 * day)
  Save.new(History.of(played), :fast)
}

test "a save reads back as it was written" (history: History, speed: Speed) {
  saved = Save.new(history, speed)
  expect Save.from_bytes(saved.to_bytes()) == saved
}

test "a save that's cut short at any length, or has more after it, is refused" {
  whole = sample().to_bytes()
  expect Save.from_bytes([]) fails Flaw.empty
  for size in 1..whole.size { expect Save.from_bytes(whole[..size]) fails Flaw.damaged }
  expect Save.from_bytes(whole + [0]) fails Flaw.damaged
}

fn flaw_in(contents: [u8]) -> Flaw? {
  _ = Save.from_bytes(contents) catch flaw { return flaw }
  none
}

test "a save that has any one byte changed is refused" {
  whole = sample().to_bytes()
  for at in 0..whole.size {
    flaw: Flaw = if at < heading.size { :not_a_save } else { :damaged }
    for flipped in 1..256 {
      var changed = copy whole
      changed[at] ^= u8(flipped)
      expect flaw_in(changed) == flaw
    }
  }
}

test "other files are refused" {
  expect Save.from_bytes("hello") fails Flaw.not_a_save
  expect Save.from_bytes(Save { ..sample(), edition: 2 }.to_bytes()) fails Flaw.other_edition
  expect Save.from_bytes(sealed(bytes.encode([1, 2, 3]))) fails Flaw.other_edition
}

const first_edition_sample = """
  5468726565205475677320616e64206120546964650a3514e0a283190500bcaecb01c03b0085fb9bb2
  a446b2e9ecf7fe00a702ad42bb6300c1bf45c0ad0b181ec1bf45c0f327183cc18cb1c0f327185ac1df
  03c0ad0b1878c2ed7704c0c0901896c1bf34c06d3418b4c2c48200c03ba419120c071b1ce38dc4
  """

// If this fails, players' games won't resume. Mend that, or raise `this_edition` to disown them.
test "a game that this edition has saved still resumes" {
  saved = Save.from_bytes(from_hex(first_edition_sample))
  expect saved == sample() and saved.history.replay() is not none
}
