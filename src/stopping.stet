// Runs the game on the terminal, and stops it without losing the player's last order.
//
// It's stopped by `q`, by the Ctrl-C key or by a signal, and then these happen in order:
// 1. The view ends, or the signal cancels it. A parting save is asked for at once, unless `q` has
//    seen to that (`play`).
// 2. The screen closes, as soon as the terminal takes output (`play_on_screen`).
// 3. The program waits for the last save. That has no limit until there's a signal (`run`).
// 4. It says so if the save failed, and exits, by the signal if there was one (`finish`).
//
// A terminal that has stopped taking output never gets past step 2. So after a signal, another task
// gives that step `time_to_close`, and then takes the last two itself (`quit_if_screen_is_stuck`).
//
// Signals are caught in two ways. While the screen is open, one cancels the view and starts the
// runtime's own timer, and a second SIGINT ends the program at once (`catching_signals`). Once it
// has closed they're only queued, so that none cuts the last save short (`run`).
import screen_io { ScreenIo }
import sockets
import system
import tasks
import terminal
import unix { SignalKind }
import extra/term_ui as ui
import ./app { App }
import ./opening { Opening }
import ./save_file { Problem, SaveFile }
import ./saver { Saver }
import ./view

const stop_signals = [SignalKind.term, :int, :hup, :quit]

// These three limits all count from the signal.
const time_to_close = 1s
const time_to_save = 30s

// At this one the runtime ends the program, with no word about the save. Keep it longer than
// `time_to_save`. No test would notice if it weren't, since the simulated machine doesn't enforce
// it, so check any change by signaling the built program on a slow disk.
const time_to_stop = time_to_save + 5s

table exit_code(ending: ui.Ending) -> u8 {
  :quit        => 0
  :interrupted => 130  // as a shell reports Ctrl-C
}

pub fn complain(path: Path, reason: Str) {
  Log.line("tugs: {path}: {system.unquoted_line(reason)}")
}

// Plays until the game is stopped, and returns the exit code. `path` is the file's, for messages.
pub fn run(opening: Opening, edit file: SaveFile, path: Path) -> u8 {
  sockets.receive_signals(stop_signals, queued => saver.run(edit file, () => {
    (code, caught) = catching_signals(path, () => {
      exit_code(play_on_screen(opening)) catch e {
        match e {
          Problem(problem) => complain(path, problem.reason)
          else => Log.line("tugs: can't use the terminal: {e}")
        }

        1
      }
    })

    received = caught else tasks.race(() => queued.next(), () => saver.wait_for_last()).0
    finish(path, received, time_to_save)
    code
  }))
}

// Runs `show`, and also returns the signal that stopped it, if one did.
fn catching_signals(path: Path, show: fn() -> u8) -> (u8, SignalKind?) {
  // A muted signal would be dropped, and wouldn't start the timer for `time_to_stop`.
  :held(level, _) =
    Signals.catch(stop_signals, mutes: false, ms: time_to_stop.ms()) else return (show(), none)
  code = tasks.cancel_when(show, () => {
    :ok(signal) = Signals.received(level, forever.ms()) else return
    quit_if_screen_is_stuck(path, signal)
  })

  // With `failed`, the runtime would turn a nonzero exit into the signal. `finish` sees to that.
  (code, Signals.release(level, failed: false))
}

// If the screen closes in time, that cancels the sleep.
fn quit_if_screen_is_stuck(path: Path, signal: SignalKind) {
  if tasks.sleep(time_to_close) is not :woke { return }
  tasks.uncanceled(forever, () => finish(path, signal, time_to_save - time_to_close))
  tasks.quit(signal.exit_code())
}

// Waits for the last save, and says so unless it worked. If a signal stopped the game, the program
// will exit by that.
fn finish(path: Path, received: SignalKind?, limit: Duration) {
  if saver.wait_for_last(limit) is :failed(reason) { complain(path, "can't save: {reason}") }
  if received is some(signal) { Signals.exit_with_signal(signal) }
}

// Takes over the terminal, plays, and then puts the terminal back. A signal cancels the play.
fn play_on_screen(opening: Opening) -> ui.Ending {
  terminal.full_screen(time_to_stop, screen => with ScreenIo = screen.io() {
    ending = with ScreenIo = QuietOnceCanceled {} {
      match take opening.run() {
        :ready(app) => play(app)
        :left(early) => early
      }
    }

    wait_for_terminal()
    ending
  }).0
}

fn play(take start: App) -> ui.Ending {
  var app = start
  with_parting_save(() => {
    ending = ui.run(edit app, (edit draft, edit provider) => with ui.View = edit provider {
      view.show(edit draft)
      Saver.set_parting(draft.parting_save())
    })

    // After `q`, the game has been saved, or the player has chosen to quit anyway.
    if ending is :quit { Saver.set_parting(none) }
    ending
  })
}

// Asks for the save that `show` last gave to `set_parting`, as soon as it ends or is canceled.
// After a signal, it may be stuck on a terminal that has stopped taking output, and never return.
fn with_parting_save<R: Owned>(show: fn() -> R) -> R {
  tasks.cancel_when(show, () => {
    _ = tasks.sleep(forever)
    Saver.request_parting()
  })
}

// A canceled view writes its last frame, and resets the terminal's modes, in a way that blocks
// every task. Neither is needed, since the screen is about to close and that resets them too.
data QuietOnceCanceled {}

QuietOnceCanceled is ScreenIo {
  forward size, palette, is_full_screen, hold, release, draw, read, wait_for_resize, suspend

  fn write(self, text: Str) {
    if not tasks.is_canceled() { ScreenIo.write(text) }
  }
}

const plain_style = "\x1b[0m"

// Closing the screen blocks every task too. This lets them run until the terminal takes output.
fn wait_for_terminal() {
  _ = tasks.uncanceled(forever, () => ScreenIo.draw(plain_style))
}
