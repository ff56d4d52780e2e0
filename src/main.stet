// tugs
//
// Three Tugs and a Tide: a game about running a tidal harbor.
import cli
import cores
import io
import screen_io { ScreenIo }
import settings
import sockets
import system
import tasks
import terminal
import unix { SignalKind }
import extra/term_ui as ui
import ./app { App }
import ./save { Save }
import ./save_file { Problem, SaveFile }
import ./saver { Saver }
import ./screen/output
import ./view

// Run a tidal harbor for a year, with three tugs and a dredger.
data Options {
  seed: Int?,       // play the year of ships and weather that has this number
  new: Bool,        // start a new game, even if one is saved
  game: cli.File?,  // keep the game in this file, and not in .three-tugs in the home folder
}

Options is cli.Cli { seed as "--seed N", game as "--game FILE" }

const stop_signals = [SignalKind.term, :int, :hup, :quit]

// After one of those, the screen has this long to close, and the save this long to be written.
const time_to_close = 1s
const time_to_save = 30s

// If the program hasn't ended itself by then, the signal does, with no word about the save.
const time_to_stop = time_to_save + 5s

table exit_code(ending: ui.Ending) -> u8 {
  :quit        => 0
  :interrupted => 130  // as a shell reports Ctrl-C
}

// Runs the view until it ends, and asks for a last save unless `q` has seen to that.
fn play(take start: App) -> ui.Ending {
  var app = start
  saver.with_parting_save(() => {
    ending = ui.run(edit app, (edit draft, edit provider) => with ui.View = edit provider {
      view.show(edit draft)
      Saver.set_parting(draft.parting_save())
    })

    if ending is :quit { Saver.set_parting(none) }
    ending
  })
}

// Works out the saved game's harbor, which can take some seconds, and then plays on.
fn resume(saved: Save, new_seed: Int?) -> ui.Ending {
  (ending, replayed) = tasks.race(
    () => ui.run_without_undo((edit provider) => with ui.View = edit provider {
      view.show_working()
    }),
    () => cores.compute(() => Frozen.of(saved.history.replay())),
  )

  if ending is :quit { return ending }
  found = replayed else return ending
  game = found.value else fail Problem { reason: save.Flaw.other_edition.reason }
  play(App.resuming(game, saved.speed, new_seed))
}

fn start_or_resume(found: Save?, options: Options) -> ui.Ending {
  seed = options.seed else Random.below(100_000)
  is_new_wanted = options.new or options.seed is not none
  saved = found else return play(App.new(seed))
  resume(saved, if is_new_wanted { seed } else { none })
}

// Takes over the terminal, plays, and then puts the terminal back.
fn run_on_screen(found: Save?, options: Options) -> ui.Ending {
  terminal.full_screen(time_to_stop, screen => with ScreenIo = screen.io() {
    ending = with ScreenIo = output.QuietOnceCanceled {} { start_or_resume(found, options) }
    output.wait_for_terminal()
    ending
  }).0
}

fn complain(path: Path, reason: Str) { Log.line("tugs: {path}: {system.unquoted_line(reason)}") }

// Waits for the last save, and says so unless it worked. If a signal stopped the game, the program
// will exit by that.
fn finish(path: Path, received: SignalKind?, limit: Duration) {
  if saver.wait_for_last(limit) is :failed(reason) { complain(path, "can't save: {reason}") }
  if received is some(signal) { Signals.exit_with_signal(signal) }
}

// Runs `show`, and also returns the signal that stopped it, if one did. It can't close a screen
// whose terminal has stopped taking output, so in that case the program is ended from here.
fn watching_for_signal(path: Path, show: fn() -> u8) -> (u8, SignalKind?) {
  :held(level, _) = Signals.catch(stop_signals, false, time_to_stop.ms()) else return (show(), none)
  code = tasks.cancel_when(show, () => {
    :ok(signal) = Signals.received(level, forever.ms()) else return
    if tasks.sleep(time_to_close) is not :woke { return }
    tasks.uncanceled(forever, () => finish(path, signal, time_to_save - time_to_close))
    tasks.quit(signal.exit_code())
  })

  (code, Signals.release(level, false))
}

fn run(path: Path, options: Options) -> u8 {
  var (file, found) = SaveFile.open(path) catch problem {
    complain(path, problem.reason)
    return 1
  }

  // Once the screen has closed, signals are only queued, so that none cuts the last save short.
  sockets.receive_signals(stop_signals, later => saver.run(edit file, () => {
    (code, on_screen) = watching_for_signal(path, () => {
      exit_code(run_on_screen(found, options)) catch e {
        match e {
          Problem(problem) => complain(path, problem.reason)
          else => Log.line("tugs: can't use the terminal: {e}")
        }

        1
      }
    })

    // Until there's a signal, the save has as long as it takes.
    received = on_screen else tasks.race(() => later.next(), () => saver.wait_for_last()).0
    finish(path, received, time_to_save)
    code
  }))
}

pub fn main() -> u8 {
  options = cli.read<Options>("tugs") catch e { return cli.report(e) }
  path = options.game?.path()
    else settings.path("HOME/.three-tugs")
    else return io.report(1, "tugs: HOME isn't set, so name a file for the game with --game")
  run(path, options)
}
