// A player who runs the real main on a simulated machine, and reads its terminal.
import extra/tui
import server/scenarios { HostProcess, read_file_bytes, run_command, start_command }
import ../main
import ../pace

pub type TerminalPlayer { pub readonly program: HostProcess, pane: tui.Pane, bytes_read: Size = 0 }

pub fn on_a_machine(scene: fn()) {
  scenarios.run(main.main, autostart: false, settings: ["HOME=/home/pat"], scene)
}

// Starts the program, and waits for the screen to show the text.
pub fn start(arguments: Str, expected: Str) -> TerminalPlayer {
  program = start_command(arguments, has_terminal: true)
  var player = TerminalPlayer { program, pane: tui.Pane.new(80, 24, 0) }
  _ = player.wait_for(expected)
  player
}

// A new game of seed 7, at the harbor and paused at its first minute.
pub fn start_seed_7() -> TerminalPlayer {
  var player = start("--seed 7 --game game", "THREE TUGS")
  _ = player.press("\r ", "[Ships]")
  player
}

pub fn resume(expected: Str) -> TerminalPlayer { start("--game game", expected) }

pub fn TerminalPlayer.screen(edit self) -> Text {
  output = @program.terminal_output()
  _ = @pane.push(output.bytes[@bytes_read..])
  @bytes_read = output.size
  @pane.frame(0).text()
}

fn TerminalPlayer.wait_for(edit self, expected: Str, step: Duration = pace.beat / 2) -> Text {
  for _ in 0..2000 {
    scenarios.wait(step)
    screen = @screen()
    if screen.contains(expected) { return screen }
  }

  screen = @screen()
  expect screen.contains(expected)
  screen
}

// Types the keys, and returns the screen once it shows the text.
pub fn TerminalPlayer.press(edit self, keys: Str, expected: Str) -> Text {
  @program.type_text(keys)
  @wait_for(expected)
}

// Plays at the top speed, from the harbor, and returns the month's report.
pub fn TerminalPlayer.finish_month(edit self, title: Str) -> Text {
  @program.type_text("4")
  @wait_for("Report for {title}\n", step: 1s)
}

// Plays from the harbor to the end of the last of these months.
pub fn TerminalPlayer.finish_months(edit self, titles: [Str]) -> Text {
  for title in titles[..titles.size - 1] {
    _ = @finish_month(title)
    @program.type_text("\r")
  }

  @finish_month(titles[titles.size - 1])
}

pub fn TerminalPlayer.exit_code(self) -> Int? { @program.wait_for_exit(10s) }

pub fn TerminalPlayer.quit(self) {
  @program.type_text("qy")
  expect @exit_code() == 0
}

pub fn saved_game() -> List<u8> { read_file_bytes("game") else panic("nothing was saved") }

pub fn expect_refusal(reason: Str) {
  before = saved_game()
  for arguments in ["--game game", "--game game --new"] {
    ended = run_command(arguments, has_terminal: true)
    expect ended.exit_code == 1 and ended.stderr == "tugs: game: {reason}\n"
    expect saved_game() == before
  }
}
