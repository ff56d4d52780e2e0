// How a game opens: a new one at once, and a saved one once its harbor has been worked out.
import cores
import tasks
import extra/term_ui as ui
import ./app { App }
import ./save { Save }
import ./save_file { Problem }
import ./view

// With a `new_seed`, the player is asked whether a new game should replace the saved one.
pub type Opening = new(seed: Int) | resume(Save, new_seed: Int?)

// The player may leave while a saved game is being worked out.
pub type Outcome = ready(App) | left(ui.Ending)

pub fn Opening.run(self) -> Outcome {
  match self {
    :new(seed) => :ready(App.new(seed))
    :resume(saved, new_seed) => resume(saved, new_seed)
  }
}

// This can take some seconds, so the screen says that it's working.
fn resume(saved: Save, new_seed: Int?) -> Outcome {
  (ending, replayed) = tasks.race(
    () => ui.run_without_undo((edit provider) => with ui.View = edit provider {
      view.show_working()
    }),
    () => cores.compute(() => Frozen.of(saved.history.replay())),
  )

  if ending is :quit { return :left(ending) }
  found = replayed else return :left(ending)
  game = found.value else fail Problem { reason: save.Flaw.other_edition.reason }
  :ready(App.resuming(game, saved.speed, new_seed))
}
