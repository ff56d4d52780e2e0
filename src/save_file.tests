import system { FakeDisk }
import ./history { History }

with Fs, Disk, FileInfo, FileControl = FakeDisk.new()

pub fn game_of(seed: Int) -> Save {
  Save.new(History { seed, orders: [], now: 0, months_played_again: 0, fingerprint: 0 }, :slow)
}

pub fn opened(take path: Path = "game") -> SaveFile { SaveFile.open(path).0 }

fn game_in(take path: Path = "game") -> Save? { SaveFile.open(path).1 }

fn keep(saved: Save, take path: Path = "game") {
  var file = opened(path)
  file.write(saved)
}

test "a missing file has no game until one is written" {
  expect game_in() is none and not io.exists("game")
  keep(game_of(1))
  expect game_in() == game_of(1)
}

test "a file that isn't a good save is refused with the reason, and left as it was" {
  (contents, reason) = each(
    (List<u8>(), "it's empty"),
    (copy "hello".bytes, "it isn't a saved game"),
    (copy game_of(1).to_bytes()[..40], "it's damaged or cut short"),
  )

  Fs.files["game"] = contents
  expect opened() fails Problem { reason }
  expect io.read("game") == contents
}

test "no lock is left beside a file that was named by mistake" {
  Fs.files["game"] = copy "A shopping list, which is longer than a heading.".bytes
  expect opened() fails Problem { .. }
  expect io.list_names(".") == ["game"]
}

test "a file that can't be read isn't taken for a missing one" {
  keep(game_of(1))
  Fs.denied = ["game"]
  expect opened() fails Problem { reason: "it can't be read: access is denied" }
  io.make_folders("folder")
  expect opened("folder") fails Problem { reason: "it can't be read: it's a folder" }
}

test "a file is in use from before its first save until it's dropped, by any link" {
  file_details.make_symlink("game", "link")
  var first = opened()
  for seed in 0..2 {
    expect opened() fails Problem { reason: "another running copy is using it" }
    expect opened("link") fails Problem { reason: "another running copy is using it" }
    first.write(game_of(seed))
  }

  expect game_in("other") is none
  _ = take first
  expect game_in("link") == game_of(1)
}

test "a game starts in a missing folder, and is saved once that's there" {
  var file = opened("games/one")
  expect file.write(game_of(1)) fails Problem { reason: "no such file or folder" }
  io.make_folders("games")
  file.write(game_of(1))
  expect opened("games/one") fails Problem { reason: "another running copy is using it" }
}

test "a copy that had no lock doesn't overwrite a game that was saved meanwhile" {
  var late = opened("games/one")
  io.make_folders("games")
  keep(game_of(2), "games/one")
  expect late.write(game_of(1)) fails Problem { reason: "something else has changed the file" }
  expect game_in("games/one") == game_of(2)
}

test "a full disk keeps the last good save, and the next save can work" {
  var file = opened()
  file.write(game_of(1))
  Fs.free_bytes = each(0, 30)
  expect file.write(game_of(2)) fails Problem { reason: "the disk is full" }
  expect io.read("game") == game_of(1).to_bytes()

  Fs.free_bytes = 1000
  file.write(game_of(3))
  expect io.read("game") == game_of(3).to_bytes()
}

// Tries to save a second game over the first, and returns whether that was said to have worked.
fn replace_game() -> Bool {
  keep(game_of(2)) catch _ { return false }
  true
}

test "a disk error at any step of a save leaves the old game or the new" {
  keep(game_of(1))
  Fs.failing_changes = [each(0..10)]
  was_saved = replace_game()
  Fs.failing_changes = []
  expect game_in() == game_of(2) or (not was_saved and game_in() == game_of(1))
}

test "a power cut at any step of a save leaves the old game or the new" {
  keep(game_of(1))
  Disk.power_loss_after = each(0..10)
  was_saved = replace_game()
  Disk.restart(each(0..10))
  expect game_in() == game_of(2) or (not was_saved and game_in() == game_of(1))
}

// What can happen to the file while a copy has it open. A backup is anything that it has held.
type Event = save | save_with_error(Step) | remove | put(List<u8>) | put_save | put_backup(u8)
type Step = Int where 0 <= it <= 6

fn on_disk() -> List<u8>? {
  io.read("game") catch io.Error { reason: :missing, .. } { none }
}

fn why_not_saved(edit file: SaveFile, saved: Save) -> Text? {
  file.write(saved) catch problem { return problem.reason }
  none
}

test "a save replaces this copy's own game, and nothing else" (is_new: Bool, events: List<Event>) {
  if not is_new { keep(game_of(-1)) }
  var file = opened(), own = on_disk(), backups = List<List<u8>>()
  for index, event in events {
    before = on_disk()
    if before is some(held) { backups.push_unique(held) }
    match event {
      :save | :save_with_error(_) if before is not none and before != own => {
        expect why_not_saved(edit file, game_of(index)) == "something else has changed the file"
        expect on_disk() == before
      }
      :save => {
        file.write(game_of(index))
        own = game_of(index).to_bytes()
        expect on_disk() == own
      }
      :save_with_error(step) => {
        Fs.failing_changes = [step]
        expect why_not_saved(edit file, game_of(index)) != "something else has changed the file"
        Fs.failing_changes = []
        if on_disk() != before { own = on_disk() }
      }
      :remove => io.remove("game")
      :put(contents) => io.save("game", contents)
      :put_save => io.save("game", game_of(index).to_bytes())
      :put_backup(_) if backups.is_empty() => {}
      :put_backup(choice) => io.save("game", backups[choice % backups.size])
    }
  }
}

test "saves that fail partway aren't taken for a change, even if the disk can't be read then" {
  var file = opened()
  file.write(game_of(1))
  for seed, calls in [each(0..40), each(0..40)] {
    Fs.failing_calls = [calls] + List.filled(20, 0)
    _ = why_not_saved(edit file, game_of(2 + seed))
  }

  Fs.failing_calls = []
  file.write(game_of(4))
  expect on_disk() == game_of(4).to_bytes()
}
