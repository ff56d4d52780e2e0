import io
import system { FakeDisk }
import ./save_file { game_of, opened }

with Fs, Disk, FileInfo, FileControl = FakeDisk.new()

test "however saves overlap and fail, a good one is kept, and the last if it's said to be done" {
  var file = opened(), outcome = Progress.under_way
  file.write(game_of(0))
  simulate(() => {
    outcome = run(edit file, () => {
      for seed in 1..=4 {
        Saver.request(game_of(seed))
        expect Saver.progress() is :under_way
        _ = tasks.sleep(0s)
      }

      wait_for_last()
    })
  })

  kept = Save.from_bytes(io.read("game"))
  expect outcome is :failed(_) or (outcome is :done and kept == game_of(4))
}

test "a save isn't said to be done while a newer one is waiting" {
  var tray = Tray {}
  tray.request(game_of(1))
  expect tray.take_next() == game_of(1)
  tray.request(game_of(2))
  tray.finish(:done)
  expect tray.progress() is :under_way and tray.take_next() == game_of(2)
}

test "a failure is reported, and doesn't stop the next save" {
  var file = opened()
  Fs.free_bytes = 0
  outcome = run(edit file, () => {
    Saver.request(game_of(1))
    _ = tasks.sleep(1s)
    expect Saver.progress() == :failed("the disk is full")
    Fs.free_bytes = 1000
    Saver.request(game_of(2))
    wait_for_last()
  })

  expect outcome is :done and io.read("game") == game_of(2).to_bytes()
}

test "nothing is written unless it's asked for" {
  var file = opened()
  expect run(edit file, () => (5, wait_for_last())) == (5, :done) and not io.exists("game")
}
