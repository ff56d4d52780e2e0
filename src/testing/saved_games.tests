// Saved games for the tests on a simulated machine to start from.
import codec
import server/scenarios { write_file }
import ./keystrokes { down, right }
import ./terminal_player { TerminalPlayer, resume, start_seed_7 }

pub fn from_hex(lines: Str) -> List<u8> {
  codec.from_hex(lines.lines().join("")) else panic("it's hex")
}

// Orders Long Reach dredged in the first minute, and quits.
pub fn save_with_an_order() {
  var player = start_seed_7()
  _ = player.press("\t" + down.repeat(3) + right, "7.0m #1")
  player.quit()
}

// Plays on from there until Dunlin is coming in, and quits.
pub fn save_with_dunlin_coming_in() {
  save_with_an_order()
  var player = resume("1 Apr 00:00")
  _ = player.press(" ", "2 Apr 03:30 >>")
  player.quit()
}

// What `save_with_dunlin_coming_in` wrote, in a version that couldn't turn a ship away.
pub const dunlin_coming_in = """
  5468726565205475677320616e64206120546964650ae643bb5a83190500bcaecb01c0d85c85fb9bb2
  a446b2e9ecf7fe00a102ad42bb6300c1bf45c0f327197206071bbcfdba19
  """

// Seed 7 with no orders, at 00:00 on 2 April, as saved by a version that could shut a ship in.
// Today's writes the same bytes.
pub const idle_day = """
  5468726565205475677320616e64206120546964650a6959ba0683190500bcaecb01c0d85c85fb9bb2
  a446b2e9ecf7fe006019a005071ba69610f8
  """

pub fn resume_idle_day() -> TerminalPlayer {
  write_file("game", from_hex(idle_day))
  resume("2 Apr 00:00 paused")
}

pub fn resume_and_turn_dunlin_away() -> TerminalPlayer {
  var player = resume_idle_day()
  _ = player.press("x", "Turn Dunlin away, for a fee of $1,130?")
  _ = player.press("y", "$152,114")
  player
}
