import io
import system { FakeDisk }
import ./save_file { game_of, opened }

test "the parting save is written at a cancel, though play is stuck"
    with Fs, Disk, FileInfo, FileControl = FakeDisk.new() {
  var file = opened()
  _ = saver.run(edit file, () => {
    _ = tasks.within(1s, () => with_parting_save(() => {
      Saver.set_parting(game_of(1))
      Saver.set_parting(game_of(2))
      tasks.uncanceled(forever, () => {
        _ = tasks.sleep(2s)
        expect (io.read("game") catch _ { [] }) == game_of(2).to_bytes()
      })
    }))
  })
}
