// A player who runs the real main on a simulated machine, and reads its terminal.
import extra/tui
import server/scenarios { HostProcess, start_command }
import ../pace

pub type Player { pub readonly program: HostProcess, pane: tui.Pane, bytes_read: Size = 0 }

// Starts the program, and waits for the screen to show the text.
pub fn start(arguments: Str, expected: Str) -> Player {
  program = start_command(arguments, has_terminal: true)
  var player = Player { program, pane: tui.Pane.new(80, 24, 0) }
  _ = player.wait_for(expected)
  player
}

// A new game of seed 7, at the harbor and paused at its first minute.
pub fn start_seed_7() -> Player {
  var player = start("--seed 7 --game game", "THREE TUGS")
  _ = player.press("\r ", "[Ships]")
  player
}

pub fn Player.screen(edit self) -> Text {
  output = @program.terminal_output()
  _ = @pane.push(output.bytes[@bytes_read..])
  @bytes_read = output.size
  @pane.frame(0).text()
}

fn Player.wait_for(edit self, expected: Str, step: Duration = pace.beat / 2) -> Text {
  for _ in 0..2000 {
    scenarios.wait(step)
    screen = @screen()
    if screen.contains(expected) { return screen }
  }

  screen = @screen()
  expect screen.contains(expected)
  screen
}

// Types the keys, and returns the screen once it shows the text.
pub fn Player.press(edit self, keys: Str, expected: Str) -> Text {
  @program.type_text(keys)
  @wait_for(expected)
}

// Plays at the top speed, from the harbor, and returns the month's report.
pub fn Player.finish_month(edit self, title: Str) -> Text {
  @program.type_text("4")
  @wait_for("Report for {title}\n", step: 1s)
}

pub fn Player.exit_code(self) -> Int? { @program.wait_for_exit(10s) }

pub fn Player.quit(self) {
  @program.type_text("qy")
  expect @exit_code() == 0
}

// What follows a title on the screen, such as a sum of money or a count of hours.
pub fn figure(screen: Str, title: Str) -> Text {
  screen.cut_text("{title}  ").1?.words().first() else panic("no {title} in\n{screen}")
}
