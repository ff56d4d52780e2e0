// Games that this version and older ones have saved. If one fails, see compatibility.stet.
import server/scenarios { write_file }
import ./game { Game }
import ./history { History }
import ./save { Save }
import ./testing/reading { figure }
import ./testing/samples { in_april }
import ./testing/saved_games { dunlin_coming_in, from_hex, idle_day }
import ./testing/terminal_player { expect_refusal, on_a_machine, resume }

const first_edition_sample = """
  5468726565205475677320616e64206120546964650a3514e0a283190500bcaecb01c03b0085fb9bb2
  a446b2e9ecf7fe00a702ad42bb6300c1bf45c0ad0b181ec1bf45c0f327183cc18cb1c0f327185ac1df
  03c0ad0b1878c2ed7704c0c0901896c1bf34c06d3418b4c2c48200c03ba419120c071b1ce38dc4
  """

test "a game that this edition has saved still resumes" {
  saved = Save.from_bytes(from_hex(first_edition_sample))
  expect saved == save.sample() and saved.history.replay() is not none
}

test "a game that was saved before ships could be turned away still resumes" with scenarios {
  set_time_limit(120s)
  on_a_machine(() => {
    write_file("game", from_hex(dunlin_coming_in))
    var player = resume("2 Apr 03:30 paused")
    expect player.screen().contains("$145,802")
    expect figure(player.finish_month("April"), "Closing purse") == "$144,599"
  })
}

// These four were saved by a version that could shut a ship in.
// Seed 85 with "shortest stay first", at 12:00 on 1 April, and then at 00:00 on the 3rd.
const before_bonny_kate_was_shut_in = """
  5468726565205475677320616e64206120546964650abb245ee283190500bcaecb01c0d85c85fb9bb2
  a446b2e9ecf7fe00a302ad42bb6300c1bf34c081a400c1bf34c06d3400c1bf34c036db19d00218551b
  facbc218
  """

const with_bonny_kate_shut_in = """
  5468726565205475677320616e64206120546964650a73a8dd9c83190500bcaecb01c0d85c85fb9bb2
  a446b2e9ecf7fe00a302ad42bb6300c1bf34c081a400c1bf34c06d3400c1bf34c036db19400b18551b
  2f6917e3
  """

// Seed 3 at 16:40 on 20 April, with Hector sent to the Town Quay, and then sent back.
const with_nereid_shut_in = """
  5468726565205475677320616e64206120546964650aba522b2c83190500bcaecb01c0d85c85fb9bb2
  a446b2e9ecf7fe00a102ad42bb6319c86ec2c48200c0e7d419c86e031b4425a431
  """

const with_nereid_let_out_again = """
  5468726565205475677320616e64206120546964650aee6ed08383190500bcaecb01c0d85c85fb9bb2
  a446b2e9ecf7fe00a202ad42bb6319c86ec2c48200c0e7d419c86ec2c48200c0ad0b19c86e031b39eb
  42c8
  """

test "a game from when ships could be shut in resumes, if it leads to the same harbor"
    with scenarios {
  set_time_limit(120s)
  (written, header, purse, closing) = each(
    (idle_day, "2 Apr 00:00 paused", "$153,244", "$140,866"),
    (before_bonny_kate_was_shut_in, "1 Apr 12:00 paused", "$149,198", "$149,998"),
    (with_nereid_let_out_again, "20 Apr 16:40 paused", "$229,662", "$180,538"),
  )

  on_a_machine(() => {
    write_file("game", from_hex(written))
    var player = resume(header)
    expect player.screen().contains(purse)
    expect figure(player.finish_month("April"), "Closing purse") == closing
  })
}

test "a game that was saved with a ship shut in is refused" with scenarios {
  on_a_machine(() => {
    write_file("game", from_hex(each(with_bonny_kate_shut_in, with_nereid_shut_in)))
    expect_refusal("this version can't continue it exactly")
  })
}

test "a change of station that's now refused is left out, but only if a later one undid it" {
  var played = Game.new(3)
  played.advance(in_april(20, 16, 40))
  sent = Given { at: played.harbor.now, order: :station(0, :town_quay) }
  expect History { ..History.of(played), orders: [sent] }.replay() is none

  played.give(:station(0, :bar))
  again = History { ..History.of(played), orders: [sent] + played.orders }.replay()
  game.expect_same_play(again else panic("it was refused"), played)
}

test "a save that would play out differently is refused" with scenarios {
  on_a_machine(() => {
    write_file("game", Save.new(History { ..History.of(Game.new(7)), seed: 8 }, :slow).to_bytes())
    expect_refusal("this version can't continue it exactly")
  })
}
