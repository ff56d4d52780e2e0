// The game's file, from the player's side: where it is, and when it's refused or can't be saved.
import server/scenarios { read_file_bytes, remove_file, run_command, write_file }
import ./main
import ./testing/saved_games {
  dunlin_coming_in, from_hex, idle_day, resume_idle_day, save_with_dunlin_coming_in,
}
import ./testing/terminal_player {
  expect_refusal, on_a_machine, resume, saved_game, start, start_seed_7,
}

test "the game is kept in the home folder unless a file is named" with scenarios {
  on_a_machine(() => {
    write_file("/home/pat/notes", "")
    start("--seed 7", "THREE TUGS").quit()
    expect read_file_bytes("/home/pat/.three-tugs") is not none
    var player = start("", "1 Apr 00:00 paused")
    _ = player.press("?", "seed 7")
  })
}

test "with no HOME, a file has to be named" with scenarios {
  scenarios.run(main.main, autostart: false, () => {
    ended = run_command("", has_terminal: true)
    expect ended.exit_code == 1 and ended.stdout == ""
    expect ended.stderr == "tugs: HOME isn't set, so name a file for the game with --game\n"
  })
}

test "a file that isn't a good save is refused, and left as it was" with scenarios {
  on_a_machine(() => {
    save_with_dunlin_coming_in()
    good = saved_game()
    var changed = copy good
    changed[good.size - 1] ^= 1
    for (contents, reason) in [
      (List<u8>(), "it's empty"),
      (copy good[..good.size - 1], "it's damaged or cut short"),
      (changed, "it's damaged or cut short"),
      (copy "hello".bytes, "it isn't a saved game"),
    ] {
      write_file("game", contents)
      expect_refusal(reason)
    }
  })
}

test "a file is refused while another copy is playing it, unless that was killed" with scenarios {
  on_a_machine(() => {
    save_with_dunlin_coming_in()
    var first = resume("2 Apr 03:30")
    expect_refusal("another running copy is using it")
    _ = first.press(" ", "2 Apr 04:00 >>")
    first.quit()

    second = resume("2 Apr 04:00 paused")
    second.program.signal(:kill)
    _ = second.exit_code()
    resume("2 Apr 04:00 paused").quit()
  })
}

test "a full disk costs only what came after the last good save" with scenarios {
  on_a_machine(() => {
    var player = start_seed_7()
    _ = player.press("3", "2 Apr 00:00 >>>")
    _ = player.press("s", "Saved")
    _ = player.press("", "3 Apr 00:00 >>>")
    scenarios.set_disk_fault(:full)
    expect not player.press("s", "Can't save: the disk is full.").contains("Saved")
    _ = player.press("qy", "Quit anyway")

    // The player chose not to save, so it isn't tried again.
    scenarios.set_disk_fault(:ok)
    player.program.type_text("y")
    expect player.exit_code() == 0
    _ = resume("2 Apr 00:00 paused")
  })
}

const file_changed = "Can't save: something else has changed the file."

test "a save leaves alone what I've put in the game's file, until I move it away" with scenarios {
  on_a_machine(() => {
    var player = resume_idle_day()
    mine = each(copy "my notes".bytes, from_hex(dunlin_coming_in))
    write_file("game", mine)
    _ = player.press("s", file_changed)
    _ = player.press("qy", "Quit anyway")
    _ = player.press("n", "Tab list")
    expect saved_game() == mine

    remove_file("game")
    for _ in 0..2 {
      _ = player.press("s", "Saved")
      scenarios.wait(3s)
      expect not player.screen().contains("Saved") and saved_game() == from_hex(idle_day)
    }
  })
}

test "if the lock is deleted, the last copy to quit doesn't wipe out the other's" with scenarios {
  on_a_machine(() => {
    var first = resume_idle_day()
    remove_file("game.lock")
    var second = resume("2 Apr 00:00 paused")
    _ = first.press("4", "5 Apr 00:00 >>>>")
    first.quit()

    expect second.press("qy", "Quit anyway").contains(file_changed)
    second.program.type_text("y")
    expect second.exit_code() == 0
    _ = resume("5 Apr 00:00 paused")
  })
}
