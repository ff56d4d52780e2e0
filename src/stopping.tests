import io
import system { FakeDisk }
import server/scenarios { write_file }
import ./save { Save }
import ./save_file { game_of, opened }
import ./testing/keystrokes { left }
import ./testing/reading { figure }
import ./testing/saved_games { from_hex, idle_day, resume_and_turn_dunlin_away, save_with_an_order }
import ./testing/terminal_player { on_a_machine, resume, saved_game, start, start_seed_7 }

test "the parting save is written at a cancel, though play is stuck"
    with Fs, Disk, FileInfo, FileControl = FakeDisk.new() {
  var file = opened()
  _ = saver.run(edit file, () => {
    _ = tasks.within(1s, () => with_parting_save(() => {
      Saver.set_parting(game_of(1))
      Saver.set_parting(game_of(2))
      tasks.uncanceled(forever, () => {
        _ = tasks.sleep(2s)
        expect (io.read("game") catch _ { [] }) == game_of(2).to_bytes()
      })
    }))
  })
}

test "Ctrl-C and signals save the game, with its speed" with scenarios {
  on_a_machine(() => {
    var first = start_seed_7()
    _ = first.press("3", "1 Apr 01:00 >>>")
    (signal, code) = each((none, 130), (some(SignalKind.term), 143), (some(SignalKind.hup), 129))
    if signal is some(kind) { first.program.signal(kind) } else { first.program.type_text("\x03") }
    expect first.exit_code() == code
    var second = resume("1 Apr 01:00 paused")
    _ = second.press(" ", "1 Apr 01:20 >>>")
  })
}

test "a game that's killed resumes at the month's start, and one that's stopped where it was"
    with scenarios {
  set_time_limit(120s)
  on_a_machine(() => {
    var player = start_seed_7()
    _ = player.finish_month("April")
    _ = player.press("\r", "10 May 00:00 >>>>")
    (signal, resumes) =
      each((SignalKind.kill, " 1 May 00:00 paused"), (:term, "10 May 00:00 paused"))
    player.program.signal(signal)
    _ = player.exit_code()

    player = resume(resumes)
    if signal is :kill { expect player.screen().contains("$140,866") }
    expect player.press("r" + left, "Report for April").contains("90 ships sailed")
    _ = player.press("\r", "[Ships]")
    expect figure(player.finish_month("May"), "Closing purse") == "$44,262"
  })
}

test "a save that fails on the way out says why" with scenarios {
  on_a_machine(() => {
    save_with_an_order()
    var player = resume("1 Apr 00:00")
    _ = player.press(" ", "1 Apr 01:00 >>")
    scenarios.set_disk_fault(:full)
    player.program.type_text("\x03")
    expect player.exit_code() == 130
    expect player.program.stderr() == "tugs: game: can't save: the disk is full\n"
    scenarios.set_disk_fault(:ok)
    _ = resume("1 Apr 00:00 paused")
  })
}

test "quitting anyway prints why the save failed, and is a success" with scenarios {
  on_a_machine(() => {
    write_file("g", from_hex(idle_day))
    var player = start("--game g", "2 Apr 00:00 paused")
    write_file("g", "my notes")
    _ = player.press("qy", "Quit anyway")
    player.program.type_text("y")
    expect player.exit_code() == 0
    expect player.program.stderr() == "tugs: g: can't save: something else has changed the file\n"
    expect scenarios.read_file("g") == "my notes"
  })
}

test "n plays on while q is waiting for its save, and that save is still made" with scenarios {
  on_a_machine(() => {
    var player = resume_and_turn_dunlin_away()
    scenarios.set_disk_fault(:slow(2s))
    expect player.press("qy", "Saving…").lines()[23].trim() == "Saving…  n play on"
    player.program.type_text("n")
    expect player.program.wait_for_exit(6s) is none
    expect player.screen().lines()[23].trim()
      == "Tab list  ←→ priority  Space pause  1-4 speed  t tides  r report  s save  ? help"

    player.program.signal(:kill)
    _ = player.exit_code()
    _ = resume("$152,114")
  })
}

test "SIGTERM waits for a slow disk, and no longer" with scenarios {
  on_a_machine(() => {
    var player = resume_and_turn_dunlin_away()
    scenarios.set_disk_fault(:slow(6s))
    player.program.signal(:term)
    expect player.program.wait_for_exit(13s) == 143 and player.program.stderr() == ""

    scenarios.set_disk_fault(:ok)
    player = resume("$152,114")
    expect not player.screen().contains("Dunlin")
  })
}

const disk_too_slow = "tugs: game: can't save: the disk took too long\n"

test "SIGTERM gives up on a disk that never answers after 30 seconds, and says so" with scenarios {
  on_a_machine(() => {
    player = resume_and_turn_dunlin_away()
    scenarios.set_disk_fault(:stalled("game"))
    player.program.signal(:term)
    expect player.program.wait_for_exit(29.9s) is none
    expect player.program.wait_for_exit(200ms) == 143 and player.program.stderr() == disk_too_slow

    scenarios.set_disk_fault(:ok)
    expect saved_game() == from_hex(idle_day)
  })
}

// What the player has just done when the signal comes.
table Lead     | keys: Str {
  nothing      | ""
  saving       | "s"
  quitting     | "qy"
  interrupting | "\x03"
}

test "whichever signal stops the game, and when, it saves the last order or says that it couldn't"
    with scenarios {
  set_time_limit(120s)
  (signal, lead) = (each(SignalKind.term, :int, :hup, :quit), each(Lead.all))
  (is_repeated, does_disk_answer) = (each(false, true), each(true, false))
  on_a_machine(() => {
    player = resume_and_turn_dunlin_away()
    scenarios.set_disk_fault(:stalled("game"))
    player.program.type_text(lead.keys)
    scenarios.wait(2s)
    player.program.signal(signal)
    scenarios.wait(10s)
    if is_repeated { player.program.signal(signal) }
    expect player.program.wait_for_exit(19.5s) is none

    if does_disk_answer { scenarios.set_disk_fault(:ok) }
    expect player.program.wait_for_exit(if does_disk_answer { 100ms } else { 600ms })
      == Int(signal.exit_code())
    expect player.program.stderr() == if does_disk_answer { "" } else { disk_too_slow }
    scenarios.set_disk_fault(:ok)
    expect Save.from_bytes(saved_game()).history.orders.size == if does_disk_answer { 1 } else { 0 }
  })
}
