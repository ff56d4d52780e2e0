// Saves in the background, so that a slow disk doesn't hold up play.
//
// One task does all the writing, so an older save can never land on top of a newer one.
import tasks
import ./save { Save }
import ./save_file { SaveFile }

// How the latest save that was asked for has gone. It's `done` if there has been none.
pub type Progress = under_way | done | failed(reason: Text)

pub shared port Saver = Tray { request, progress, take_next, finish, set_parting, request_parting }

default Saver = Tray {}

type Tray { waiting: Save? = none, latest: Progress = :done, parting: Save? = none }

const tray_changed = tasks.Notify.new()

// It takes the place of any save that's still waiting its turn.
fn Tray.request(edit self, take saved: Save) {
  (@waiting, @latest) = (saved, :under_way)
  tray_changed.wake_all()
}

fn Tray.progress(self) -> Progress { @latest }

fn Tray.take_next(edit self) -> Save? { @waiting.take() }

fn Tray.finish(edit self, take outcome: Progress) {
  if @waiting is none { @latest = outcome }
  tray_changed.wake_all()
}

// The parting save is the one to make if the game is stopped now. See stopping.stet.
fn Tray.set_parting(edit self, take saved: Save?) { @parting = saved }

fn Tray.request_parting(edit self) {
  if @parting.take() is some(saved) { @request(saved) }
}

// Runs `play`, while another task writes the saves that it asks for. One that isn't done when
// `play` returns is abandoned, so end with `wait_for_last`.
pub fn run<R: Owned>(edit file: SaveFile, play: fn() -> R) -> R {
  tasks.cancel_when_with(edit file, play, lent => keep_writing(edit lent))
}

// Waits for the latest save that was asked for, and returns how it went.
pub fn wait_for_last(limit: Duration = forever) -> Progress {
  _ = tray_changed.wait_until(limit, () => Saver.progress() is not :under_way)
  match Saver.progress() {
    :under_way => :failed("the disk took too long")
    outcome => outcome
  }
}

fn keep_writing(edit file: SaveFile) {
  while tray_changed.wait_for_item(() => Saver.take_next()) is :ok(saved) {
    file.write(saved) catch problem {
      Saver.finish(:failed(problem.reason))
      continue
    }

    Saver.finish(:done)
  }
}
