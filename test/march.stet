// Times the built program as it resumes a game at the end of March with over a thousand orders
// given, and as it goes back in that game.
import /src/calendar { day, year }
import /src/fairway { Channel }
import /src/game { Game }
import /src/history { History }
import /src/priority { Policy }
import /src/save { Save }
import /src/save_file { SaveFile }
import ./terminal { Terminal }

const depths: [Int; 6] = [750, 780, 750, 750, 600, 570]

// Steady dredging keeps the harbor solvent, and each change of policy has the pilot plan again.
fn save_long_game() {
  var played = Game.new(1)
  while played.harbor.now < year - day {
    for index, channel in Channel.all {
      if played.harbor.dredger.order_for(channel) is none
          and played.harbor.diary.seabed.least_depth(channel, played.harbor.now) < depths[index] {
        // allow(slow-guard): this only sets up the test.
        played.give(:deeper(channel))
      }
    }

    // allow(slow-guard): this only sets up the test.
    for policy in [Policy.deepest, :quickest, :earliest] { played.give(:policy(policy)) }

    // allow(slow-guard): this only sets up the test.
    played.advance(day)
  }

  var (file, _) = SaveFile.open(".three-tugs")
  file.write(Save.new(History.of(played), :steady))
}

fn check_time<E>(what: Str, work: fn() fails E) {
  started = Clock.monotonic()
  work()
  taken = Clock.monotonic() - started
  Console.print("{what} took {taken}")
  if taken > 15s { panic("that's too slow") }
}

fn main() {
  save_long_game()
  var stopped = Terminal.new()
  stopped.wait_for("Working")
  stopped.close_window()

  var player = Terminal.new()
  check_time("resuming", () => player.wait_for("30 Mar 00:00 paused"))
  check_time("going back", () => player.press("rby", " 1 Mar 00:00 paused"))
  player.quit()
}
