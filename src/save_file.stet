// The file that a game is kept in, which one running copy has to itself.
import cores
import file_details
import io
import ./save { Save }

// Why the file can't be used, or can't be saved, in words for the player.
pub data Problem { reason: Text }

pub type SaveFile {
  path: Path,
  // The system lets go of this if the program is killed. It's none until it could be had.
  lock: io.Lock?,
  // What the file held when it was opened.
  first_contents: List<u8>?,
}

// Also returns the file's game, unless it's missing.
pub fn SaveFile.open(take path: Path) -> (SaveFile, Save?) {
  // Whatever it finds, it only reads and takes the lock.
  claim never uses files except [files.read, io.lock]

  {
    // This first look spares a file that was named by mistake from having a lock left beside it.
    _ = read_contents(path)

    // A folder that's missing or can't be written to is no reason not to play. Each save will say
    // what's wrong.
    lock: io.Lock? = take_lock(path) catch io.Error(_) { none }
    contents = read_contents(path)
    found: Save? = if contents is some(held) { Save.from_bytes(held) } else { none }
    (SaveFile { path, lock, first_contents: contents }, found)
  } catch e {
    fail match e {
      io.Error(error) => Problem { reason: "it can't be read: {error.reason}" }
      save.Flaw(flaw) => Problem { reason: flaw.reason }
      Problem(problem) => problem
    }
  }
}

// Replaces the file whole, so after a failure or a crash it has either the old game or the new.
pub fn SaveFile.write(edit self, saved: Save) {
  // Nothing is written but by `io.save`, and it only succeeds if that has.
  claim never uses files except [files.read, io.lock, io.save]
  claim if succeeds { io.save returned _ }

  {
    if @lock is none {
      lock = take_lock(@path)
      if read_contents(@path) != @first_contents { fail changed_meanwhile() }
      @lock = lock
    }

    // Other tasks carry on meanwhile, even if the disk has stopped answering.
    cores.without_blocking(() => io.save(@path, saved.to_bytes()))
  } catch e {
    fail match e {
      io.Error(error) => Problem { reason: "{error.reason}" }
      cores.Interrupted(_) => Problem { reason: "it was stopped" }
      save.Flaw(_) => changed_meanwhile()
      Problem(problem) => problem
    }
  }
}

fn changed_meanwhile() -> Problem { Problem { reason: "something else has changed the file" } }

// Each save puts a new file at the game's name, so the lock has to be on another. It's beside the
// file itself, in case two copies reach that by different links.
fn take_lock(path: Path) -> io.Lock {
  io.lock("{file_details.resolve_link(path)}.lock", wait: 0s) catch io.Error { reason: :busy, .. } {
    fail Problem { reason: "another running copy is using it" }
  }
}

// It's none if the file is missing. One that isn't a save may be huge, so it isn't read whole.
fn read_contents(path: Path) -> List<u8>? {
  file = file_details.open_regular_file(path) catch io.Error { reason: :missing, .. } {
    return none
  }

  save.check_heading(file.reader(max_bytes: save.heading.size).read_all())
  file.read_all()
}
