// Keeps a terminal that has stopped taking output from holding up the last save after a signal.
import screen_io { ScreenIo }
import tasks

// A canceled view writes its last frame, and resets the terminal's modes, in a way that blocks
// every task. Neither is needed, since the screen is about to close and that resets them too.
pub data QuietOnceCanceled {}

pub QuietOnceCanceled is ScreenIo {
  forward size, palette, is_full_screen, hold, release, draw, read, wait_for_resize, suspend

  fn write(self, text: Str) {
    if not tasks.is_canceled() { ScreenIo.write(text) }
  }
}

const plain_style = "\x1b[0m"

// Closing the screen blocks every task too. This lets them run until the terminal takes output.
pub fn wait_for_terminal() {
  _ = tasks.uncanceled(forever, () => ScreenIo.draw(plain_style))
}
