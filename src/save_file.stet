// The file that a game is kept in, which one running copy has to itself.
import cores
import file_details
import io
import ./save { Save }

// Why the file can't be used, or can't be saved, in words for the player.
pub data Problem { reason: Text }

pub type SaveFile {
  path: Path,
  // The system lets go of this if the program is killed. It's none until it could be had.
  lock: io.Lock?,
  // What this copy found in the file, or last put there. After a save that failed partway, it may
  // not know which of several that is.
  own_contents: List<List<u8>>,
}

// Also returns the file's game, unless it's missing.
pub fn SaveFile.open(take path: Path) -> (SaveFile, Save?) {
  // Whatever it finds, it only reads and takes the lock.
  claim never uses files except [files.read, io.lock]

  {
    // This first look spares a file that was named by mistake from having a lock left beside it.
    _ = read_contents(path)

    // A folder that's missing or can't be written to is no reason not to play. Each save will say
    // what's wrong.
    lock: io.Lock? = take_lock(path) catch io.Error(_) { none }
    match read_contents(path) {
      none => (SaveFile { path, lock, own_contents: [] }, none)
      some(held) => (SaveFile { path, lock, own_contents: [held] }, Save.from_bytes(held))
    }
  } catch e {
    fail match e {
      io.Error(error) => Problem { reason: "it can't be read: {error.reason}" }
      save.Flaw(flaw) => Problem { reason: flaw.reason }
      Problem(problem) => problem
    }
  }
}

// Replaces the file whole, so after a failure or a crash it has either the old game or the new.
// It leaves alone anything that something else has put there. Other tasks carry on meanwhile, even
// if the disk has stopped answering.
pub fn SaveFile.write(edit self, saved: Save) {
  // Nothing is written but by `io.save`, and it only succeeds if that has.
  claim never uses files except [files.read, io.lock, io.save]
  claim if succeeds { io.save returned _ }

  claim before io.save(_, _, _) { last SaveFile.check_unchanged returned _ }

  {
    new_lock: io.Lock? = if @lock is none {
      cores.without_blocking(() => take_lock(@path))
    } else {
      none
    }

    @check_unchanged()
    if new_lock is not none { @lock = new_lock }

    contents = saved.to_bytes()
    @own_contents.push_unique(contents)
    cores.without_blocking(() => io.save(@path, contents)) catch e {
      // This finds out whether it got as far as replacing the file. If it can't, the next save
      // will.
      @check_unchanged() catch _ {}
      fail e
    }

    @own_contents = [contents]
  } catch e {
    fail match e {
      io.Error(error) => Problem { reason: "{error.reason}" }
      cores.Interrupted(_) => Problem { reason: "it was stopped" }
      save.Flaw(_) => changed_meanwhile()
      Problem(problem) => problem
    }
  }
}

// Fails unless the file is missing or is this copy's own. In that case, it now knows which it is.
fn SaveFile.check_unchanged(edit self) {
  claim if succeeds {
    any read_contents(_) returned found {
      if found is some(held) { (old @own_contents).has(held) }
    }
  }

  contents = cores.without_blocking(() => read_contents(@path)) else return
  if not @own_contents.has(contents) { fail changed_meanwhile() }
  @own_contents = [contents]
}

fn changed_meanwhile() -> Problem { Problem { reason: "something else has changed the file" } }

// Each save puts a new file at the game's name, so the lock has to be on another. It's beside the
// file itself, in case two copies reach that by different links.
fn take_lock(path: Path) -> io.Lock {
  io.lock("{file_details.resolve_link(path)}.lock", wait: 0s) catch io.Error { reason: :busy, .. } {
    fail Problem { reason: "another running copy is using it" }
  }
}

// It's none if the file is missing. One that isn't a save may be huge, so it isn't read whole.
fn read_contents(path: Path) -> List<u8>? {
  file = file_details.open_regular_file(path) catch io.Error { reason: :missing, .. } {
    return none
  }

  save.check_heading(file.reader(max_bytes: save.heading.size).read_all())
  file.read_all()
}
