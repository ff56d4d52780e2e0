import ./calendar { day }
import ./game { Game, Order }

// A game on 3 April that has had one order of each kind but turning away.
pub fn sample() -> Save {
  var played = Game.new(7)
  for order in [
    Order.deeper(:bar),
    :deeper(:long_reach),
    :hurry(:long_reach),
    :shallower(:bar),
    :priority(4, :first),
    :policy(:richest),
    :station(0, :car_pier),
  ] {
    played.give(order)
    played.advance(30)
  }

  played.advance(2 * day)
  Save.new(History.of(played), :fast)
}

test "a save reads back as it was written" (history: History, speed: Speed) {
  saved = Save.new(history, speed)
  expect Save.from_bytes(saved.to_bytes()) == saved
}

test "a save that's cut short at any length, or has more after it, is refused" {
  whole = sample().to_bytes()
  expect Save.from_bytes([]) fails Flaw.empty
  for size in 1..whole.size { expect Save.from_bytes(whole[..size]) fails Flaw.damaged }
  expect Save.from_bytes(whole + [0]) fails Flaw.damaged
}

fn flaw_in(contents: [u8]) -> Flaw? {
  _ = Save.from_bytes(contents) catch flaw { return flaw }
  none
}

test "a save that has any one byte changed is refused" {
  whole = sample().to_bytes()
  for at in 0..whole.size {
    flaw: Flaw = if at < heading.size { :not_a_save } else { :damaged }
    for flipped in 1..256 {
      var changed = copy whole
      changed[at] ^= u8(flipped)
      expect flaw_in(changed) == flaw
    }
  }
}

test "other files are refused" {
  expect Save.from_bytes("hello") fails Flaw.not_a_save
  expect Save.from_bytes(Save { ..sample(), edition: 2 }.to_bytes()) fails Flaw.other_edition
  expect Save.from_bytes(sealed(bytes.encode([1, 2, 3]))) fails Flaw.other_edition
}
