// Runs the built program, PROGRAM, on a terminal of its own.
import exec
import net
import settings
import tasks
import extra/tui

// `screen` is a terminal emulator, on which the program's output is played.
pub type Terminal { child: exec.Child, screen: tui.Pane }

// The game is kept in the script's own folder, which starts empty.
pub fn Terminal.new() -> Terminal {
  program = settings.program("PROGRAM") else panic("PROGRAM isn't set")
  options = exec.Start {
    input: :terminal,
    output: :terminal,
    rows: 24,
    columns: 80,
    input_permit: exec.any_input(),
    settings: [exec.EnvVar { name: "HOME", value: "." }],
  }

  :started(child) = exec.start(program, options) else panic("it didn't start")
  Terminal { child, screen: tui.Pane.new(80, 24, 0) }
}

fn Terminal.stream(self) -> net.ConnId {
  Exec.stream(@child, :input) else panic("it has no terminal")
}

pub fn Terminal.wait_for(edit self, text: Str) {
  while not @screen.frame(0).text().contains(text) {
    output = tasks.limit_waits(10s, () => @stream().next()) catch _ { none }
    _ = @screen.push(output else panic("it didn't show {text}, but {@screen.frame(0).text()}"))
  }
}

pub fn Terminal.press(edit self, keys: Str, expected: Str) {
  @stream().add(keys.bytes)
  @wait_for(expected)
}

pub fn Terminal.quit(self) {
  @stream().add("qy".bytes)

  // Read to the end, since it can't end while the terminal's buffer is full.
  while tasks.limit_waits(10s, () => @stream().next()) is not none {}
  if not exec.wait_for_end(@child) is :exited(0) { panic("it didn't end cleanly") }
}

pub fn Terminal.close_window(self) {
  Net.close(@stream())
  _ = exec.wait_for_end(@child)
}
