// tugs
//
// Three Tugs and a Tide: a game about running a tidal harbor.
import cli
import io
import settings
import ./opening { Opening }
import ./save { Save }
import ./save_file { SaveFile }
import ./stopping

// Run a tidal harbor for a year, with three tugs and a dredger.
data Options {
  seed: Int?,       // play the year of ships and weather that has this number
  new: Bool,        // start a new game, even if one is saved
  game: cli.File?,  // keep the game in this file, and not in .three-tugs in the home folder
}

Options is cli.Cli { seed as "--seed N", game as "--game FILE" }

fn Options.opening(self, found: Save?) -> Opening {
  seed = @seed else Random.below(100_000)
  saved = found else return :new(seed)
  :resume(saved, if @new or @seed is not none { seed } else { none })
}

pub fn main() -> u8 {
  options = cli.read<Options>("tugs") catch e { return cli.report(e) }
  path = options.game?.path()
    else settings.path("HOME/.three-tugs")
    else return io.report(1, "tugs: HOME isn't set, so name a file for the game with --game")
  var (file, found) = SaveFile.open(path) catch problem {
    stopping.complain(path, problem.reason)
    return 1
  }

  stopping.run(options.opening(found), edit file, path)
}
