// Saving and resuming, from the player's side.
import unix { SignalKind }
import server/scenarios { read_file_bytes, remove_file, run_command, write_file }
import ./game { Game }
import ./history { History }
import ./main
import ./save { Save }
import ./testing/keystrokes { down, left, right }
import ./testing/reading { figure, figures }
import ./testing/samples { in_april }
import ./testing/saved_games {
  dunlin_coming_in, from_hex, idle_day, resume_and_turn_dunlin_away, resume_idle_day,
  save_with_an_order, save_with_dunlin_coming_in,
}
import ./testing/terminal_player {
  expect_refusal, on_a_machine, resume, saved_game, start, start_seed_7,
}

test "an order that's given in the minute of the save is kept" with scenarios {
  on_a_machine(() => {
    save_with_an_order()
    var player = resume("1 Apr 00:00 paused")
    expect player.press("\t", "7.0m #1").contains("$150,000")
  })
}

test "a passage that's under way carries on, and the month ends as it would have" with scenarios {
  set_time_limit(120s)
  on_a_machine(() => {
    save_with_dunlin_coming_in()
    var player = resume("2 Apr 03:30 paused")
    screen = player.screen()
    expect screen.contains("$145,802")
    expect screen.contains("Dunlin     10.4m Ore   coming in")
    leaving = player.press(" ", "2 Apr 15:54 >>")
    expect leaving.contains("Dunlin     10.4m Ore   sailing")
      and leaving.contains("out 2 Apr 15:50")

    april = player.finish_month("April")
    expect april.contains("92 ships sailed. 19 gave up")
    expect figures(april, ["Mud", "Berths", "Busy tugs", "Dredging", "Closing purse"])
      == ["1,160", "852", "41", "-$7,777", "$144,599"]
  })
}

test "a game that was saved before ships could be turned away still resumes" with scenarios {
  set_time_limit(120s)
  on_a_machine(() => {
    write_file("game", from_hex(dunlin_coming_in))
    var player = resume("2 Apr 03:30 paused")
    expect player.screen().contains("$145,802")
    expect figure(player.finish_month("April"), "Closing purse") == "$144,599"
  })
}

test "Ctrl-C and signals save the game, with its speed" with scenarios {
  on_a_machine(() => {
    var first = start_seed_7()
    _ = first.press("3", "1 Apr 01:00 >>>")
    (signal, code) = each((none, 130), (some(SignalKind.term), 143), (some(SignalKind.hup), 129))
    if signal is some(kind) { first.program.signal(kind) } else { first.program.type_text("\x03") }
    expect first.exit_code() == code
    var second = resume("1 Apr 01:00 paused")
    _ = second.press(" ", "1 Apr 01:20 >>>")
  })
}

test "the game is kept in the home folder unless a file is named" with scenarios {
  on_a_machine(() => {
    write_file("/home/pat/notes", "")
    start("--seed 7", "THREE TUGS").quit()
    expect read_file_bytes("/home/pat/.three-tugs") is not none
    var player = start("", "1 Apr 00:00 paused")
    _ = player.press("?", "seed 7")
  })
}

test "a file that isn't a good save is refused, and left as it was" with scenarios {
  on_a_machine(() => {
    save_with_dunlin_coming_in()
    good = saved_game()
    var changed = copy good
    changed[good.size - 1] ^= 1
    for (contents, reason) in [
      (List<u8>(), "it's empty"),
      (copy good[..good.size - 1], "it's damaged or cut short"),
      (changed, "it's damaged or cut short"),
      (copy "hello".bytes, "it isn't a saved game"),
    ] {
      write_file("game", contents)
      expect_refusal(reason)
    }
  })
}

test "a save that would play out differently is refused" with scenarios {
  on_a_machine(() => {
    write_file("game", Save.new(History { ..History.of(Game.new(7)), seed: 8 }, :slow).to_bytes())
    expect_refusal("this version can't continue it exactly")
  })
}

test "a file is refused while another copy is playing it, unless that was killed" with scenarios {
  on_a_machine(() => {
    save_with_dunlin_coming_in()
    var first = resume("2 Apr 03:30")
    expect_refusal("another running copy is using it")
    _ = first.press(" ", "2 Apr 04:00 >>")
    first.quit()

    second = resume("2 Apr 04:00 paused")
    second.program.signal(:kill)
    _ = second.exit_code()
    resume("2 Apr 04:00 paused").quit()
  })
}

test "a save that fails on the way out says why" with scenarios {
  on_a_machine(() => {
    save_with_an_order()
    var player = resume("1 Apr 00:00")
    _ = player.press(" ", "1 Apr 01:00 >>")
    scenarios.set_disk_fault(:full)
    player.program.type_text("\x03")
    expect player.exit_code() == 130
    expect player.program.stderr() == "tugs: game: can't save: the disk is full\n"
    scenarios.set_disk_fault(:ok)
    _ = resume("1 Apr 00:00 paused")
  })
}

test "a new game asks before it replaces the saved one" with scenarios {
  on_a_machine(() => {
    save_with_dunlin_coming_in()
    var player = start("--seed 3 --game game", "You have a game of seed 7, at 2 Apr 03:30.")
    screen = player.press("n", "[Ships]")
    expect screen.contains("2 Apr 03:30 paused") and screen.contains("$145,802")
    player.quit()

    player = start("--seed 3 --game game", "Replace it with a new game of seed 3?")
    expect player.press("y", "THREE TUGS AND A TIDE   seed 3").contains("1 Apr 00:00")
    player.quit()

    player = resume("1 Apr 00:00 paused")
    _ = player.press("?", "seed 3")
  })
}

test "quitting at that question doesn't write to the file" with scenarios {
  on_a_machine(() => {
    save_with_an_order()
    player = start("--new --game game", "Replace it")
    changes = scenarios.main_host().edit_disk(disk => disk.changes_tried)
    if each(some("q"), some("\x03"), none) is some(keys) {
      player.program.type_text(keys)
    } else {
      player.program.signal(:term)
    }

    expect player.exit_code() is not none
    expect scenarios.main_host().edit_disk(disk => disk.changes_tried) == changes
  })
}

test "--new doesn't ask if there's no saved game" with scenarios {
  on_a_machine(() => start("--new --game game", "THREE TUGS").quit())
}

test "a game that's killed resumes at the month's start, and one that's stopped where it was"
    with scenarios {
  set_time_limit(120s)
  on_a_machine(() => {
    var player = start_seed_7()
    _ = player.finish_month("April")
    _ = player.press("\r", "10 May 00:00 >>>>")
    (signal, resumes) =
      each((SignalKind.kill, " 1 May 00:00 paused"), (:term, "10 May 00:00 paused"))
    player.program.signal(signal)
    _ = player.exit_code()

    player = resume(resumes)
    if signal is :kill { expect player.screen().contains("$140,866") }
    expect player.press("r" + left, "Report for April").contains("90 ships sailed")
    _ = player.press("\r", "[Ships]")
    expect figure(player.finish_month("May"), "Closing purse") == "$44,262"
  })
}

test "a dismissal is lifted by playing May again, twice" with scenarios {
  set_time_limit(240s)
  on_a_machine(() => {
    var player = start_seed_7()
    expect figure(player.finish_months(["April", "May", "June", "July"]), "Closing purse")
      == "-$240,426"
    player.program.type_text("q")
    expect player.exit_code() == 0

    player = resume("Report for July")
    expect player.press(left + left + "by", "1 May 00:00 paused").contains("$140,866")
    _ = player.press("r" + right + right, "Report for May, so far")
    expect player.press(left, "Report for April").contains("90 ships sailed")
    _ = player.press("\r\t" + down + down + right + right, "6.5m #1")
    may = player.finish_month("May")
    expect may.contains("58 ships sailed. 43 gave up")
    expect figure(may, "Dredging") == "-$2,364" and figure(may, "Closing purse") == "$53,436"

    expect player.press("by", "1 May 00:00 paused").contains("Dredger: idle")
    expect figure(player.finish_month("May"), "Closing purse") == "$44,262"
    _ = player.press("\r", "2 Jun 00:00")
    player.quit()

    player = resume("2 Jun 00:00 paused")
    july = player.finish_months(["June", "July"])
    expect july.contains("dismissed you.  Months played again: 2")
    expect figure(july, "Closing purse") == "-$240,426"
  })
}

test "a ship that's turned away stays gone in a resumed game, until going back" with scenarios {
  set_time_limit(120s)
  on_a_machine(() => {
    var player = start_seed_7()
    _ = player.press("3", "2 Apr 00:00 >>>")
    _ = player.press(" " + down + "x", "Turn Eider away")
    _ = player.press("y", "$152,534")
    player.quit()

    player = resume("2 Apr 00:00 paused")
    screen = player.screen()
    expect screen.contains("$152,534")
      and screen.contains("Gannet")
      and not screen.contains("Eider")
    expect figure(player.finish_month("April"), "Closing purse") == "$139,806"

    expect player.press("by", "1 Apr 00:00 paused").contains("$150,000")
    expect player.press(down.repeat(4), "▸  Eider").contains("Eider       9.1m Box   due 11:20")
    expect figure(player.finish_month("April"), "Closing purse") == "$140,866"
  })
}

test "going back is saved at once" with scenarios {
  on_a_machine(() => {
    save_with_dunlin_coming_in()
    var player = resume("2 Apr 03:30")
    _ = player.press("rby", "1 Apr 00:00 paused")
    scenarios.wait(100ms)
    scenarios.power_loss()
    player = resume("1 Apr 00:00 paused")
    expect player.screen().contains("Dredger: idle")
    expect Save.from_bytes(saved_game()).history.months_played_again == 1
  })
}

test "a full disk costs only what came after the last good save" with scenarios {
  on_a_machine(() => {
    var player = start_seed_7()
    _ = player.press("3", "2 Apr 00:00 >>>")
    _ = player.press("s", "Saved")
    _ = player.press("", "3 Apr 00:00 >>>")
    scenarios.set_disk_fault(:full)
    expect not player.press("s", "Can't save: the disk is full.").contains("Saved")
    _ = player.press("qy", "Quit anyway")

    // The player chose not to save, so it isn't tried again.
    scenarios.set_disk_fault(:ok)
    player.program.type_text("y")
    expect player.exit_code() == 0
    _ = resume("2 Apr 00:00 paused")
  })
}

// These four were saved by a version that could shut a ship in.
// Seed 85 with "shortest stay first", at 12:00 on 1 April, and then at 00:00 on the 3rd.
const before_bonny_kate_was_shut_in = """
  5468726565205475677320616e64206120546964650abb245ee283190500bcaecb01c0d85c85fb9bb2
  a446b2e9ecf7fe00a302ad42bb6300c1bf34c081a400c1bf34c06d3400c1bf34c036db19d00218551b
  facbc218
  """

const with_bonny_kate_shut_in = """
  5468726565205475677320616e64206120546964650a73a8dd9c83190500bcaecb01c0d85c85fb9bb2
  a446b2e9ecf7fe00a302ad42bb6300c1bf34c081a400c1bf34c06d3400c1bf34c036db19400b18551b
  2f6917e3
  """

// Seed 3 at 16:40 on 20 April, with Hector sent to the Town Quay, and then sent back.
const with_nereid_shut_in = """
  5468726565205475677320616e64206120546964650aba522b2c83190500bcaecb01c0d85c85fb9bb2
  a446b2e9ecf7fe00a102ad42bb6319c86ec2c48200c0e7d419c86e031b4425a431
  """

const with_nereid_let_out_again = """
  5468726565205475677320616e64206120546964650aee6ed08383190500bcaecb01c0d85c85fb9bb2
  a446b2e9ecf7fe00a202ad42bb6319c86ec2c48200c0e7d419c86ec2c48200c0ad0b19c86e031b39eb
  42c8
  """

test "a game from when ships could be shut in resumes, if it leads to the same harbor"
    with scenarios {
  set_time_limit(120s)
  (written, header, purse, closing) = each(
    (idle_day, "2 Apr 00:00 paused", "$153,244", "$140,866"),
    (before_bonny_kate_was_shut_in, "1 Apr 12:00 paused", "$149,198", "$149,998"),
    (with_nereid_let_out_again, "20 Apr 16:40 paused", "$229,662", "$180,538"),
  )

  on_a_machine(() => {
    write_file("game", from_hex(written))
    var player = resume(header)
    expect player.screen().contains(purse)
    expect figure(player.finish_month("April"), "Closing purse") == closing
  })
}

test "a game that was saved with a ship shut in is refused" with scenarios {
  on_a_machine(() => {
    write_file("game", from_hex(each(with_bonny_kate_shut_in, with_nereid_shut_in)))
    expect_refusal("this version can't continue it exactly")
  })
}

test "a change of station that's refused isn't saved" with scenarios {
  set_time_limit(120s)
  on_a_machine(() => {
    var played = Game.new(3)
    played.advance(in_april(20, 16, 40))
    before = Save.new(History.of(played), :steady).to_bytes()
    write_file("game", before)
    var player = resume("20 Apr 16:40 paused")
    _ = player.press("\t\t" + left, "Not now: Nereid could lose her way out.")
    player.quit()
    expect saved_game() == before

    player = resume("20 Apr 16:40 paused")
    expect figure(player.finish_month("April"), "Closing purse") == "$180,538"
  })
}

const file_changed = "Can't save: something else has changed the file."

test "a save leaves alone what I've put in the game's file, until I move it away" with scenarios {
  on_a_machine(() => {
    var player = resume_idle_day()
    mine = each(copy "my notes".bytes, from_hex(dunlin_coming_in))
    write_file("game", mine)
    _ = player.press("s", file_changed)
    _ = player.press("qy", "Quit anyway")
    _ = player.press("n", "Tab list")
    expect saved_game() == mine

    remove_file("game")
    for _ in 0..2 {
      _ = player.press("s", "Saved")
      scenarios.wait(3s)
      expect not player.screen().contains("Saved") and saved_game() == from_hex(idle_day)
    }
  })
}

test "if the lock is deleted, the last copy to quit doesn't wipe out the other's" with scenarios {
  on_a_machine(() => {
    var first = resume_idle_day()
    remove_file("game.lock")
    var second = resume("2 Apr 00:00 paused")
    _ = first.press("4", "5 Apr 00:00 >>>>")
    first.quit()

    expect second.press("qy", "Quit anyway").contains(file_changed)
    second.program.type_text("y")
    expect second.exit_code() == 0
    _ = resume("5 Apr 00:00 paused")
  })
}

test "SIGTERM waits for a slow disk, and no longer" with scenarios {
  on_a_machine(() => {
    var player = resume_and_turn_dunlin_away()
    scenarios.set_disk_fault(:slow(6s))
    player.program.signal(:term)
    expect player.program.wait_for_exit(13s) == 143 and player.program.stderr() == ""

    scenarios.set_disk_fault(:ok)
    player = resume("$152,114")
    expect not player.screen().contains("Dunlin")
  })
}

const disk_too_slow = "tugs: game: can't save: the disk took too long\n"

test "SIGTERM gives up on a disk that never answers after 30 seconds, and says so" with scenarios {
  on_a_machine(() => {
    player = resume_and_turn_dunlin_away()
    scenarios.set_disk_fault(:stalled("game"))
    player.program.signal(:term)
    expect player.program.wait_for_exit(29.9s) is none
    expect player.program.wait_for_exit(200ms) == 143 and player.program.stderr() == disk_too_slow

    scenarios.set_disk_fault(:ok)
    expect saved_game() == from_hex(idle_day)
  })
}

// What the player has just done when the signal comes.
table Lead     | keys: Str {
  nothing      | ""
  saving       | "s"
  quitting     | "qy"
  interrupting | "\x03"
}

test "whichever signal stops the game, and when, it saves the last order or says that it couldn't"
    with scenarios {
  set_time_limit(120s)
  (signal, lead) = (each(SignalKind.term, :int, :hup, :quit), each(Lead.all))
  (is_repeated, does_disk_answer) = (each(false, true), each(true, false))
  on_a_machine(() => {
    player = resume_and_turn_dunlin_away()
    scenarios.set_disk_fault(:stalled("game"))
    player.program.type_text(lead.keys)
    scenarios.wait(2s)
    player.program.signal(signal)
    scenarios.wait(10s)
    if is_repeated { player.program.signal(signal) }
    expect player.program.wait_for_exit(19.5s) is none

    if does_disk_answer { scenarios.set_disk_fault(:ok) }
    expect player.program.wait_for_exit(if does_disk_answer { 100ms } else { 600ms })
      == Int(signal.exit_code())
    expect player.program.stderr() == if does_disk_answer { "" } else { disk_too_slow }
    scenarios.set_disk_fault(:ok)
    expect Save.from_bytes(saved_game()).history.orders.size == if does_disk_answer { 1 } else { 0 }
  })
}

test "with no HOME, a file has to be named" with scenarios {
  scenarios.run(main.main, autostart: false, () => {
    ended = run_command("", has_terminal: true)
    expect ended.exit_code == 1 and ended.stdout == ""
    expect ended.stderr == "tugs: HOME isn't set, so name a file for the game with --game\n"
  })
}

test "quitting anyway prints why the save failed, and is a success" with scenarios {
  on_a_machine(() => {
    write_file("g", from_hex(idle_day))
    var player = start("--game g", "2 Apr 00:00 paused")
    write_file("g", "my notes")
    _ = player.press("qy", "Quit anyway")
    player.program.type_text("y")
    expect player.exit_code() == 0
    expect player.program.stderr() == "tugs: g: can't save: something else has changed the file\n"
    expect scenarios.read_file("g") == "my notes"
  })
}

test "n plays on while q is waiting for its save, and that save is still made" with scenarios {
  on_a_machine(() => {
    var player = resume_and_turn_dunlin_away()
    scenarios.set_disk_fault(:slow(2s))
    expect player.press("qy", "Saving…").lines()[23].trim() == "Saving…  n play on"
    player.program.type_text("n")
    expect player.program.wait_for_exit(6s) is none
    expect player.screen().lines()[23].trim()
      == "Tab list  ←→ priority  Space pause  1-4 speed  t tides  r report  s save  ? help"

    player.program.signal(:kill)
    _ = player.exit_code()
    _ = resume("$152,114")
  })
}
