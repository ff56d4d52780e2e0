// What the screen says while a save is written, and afterward.
import ./testing/view_player { ViewPlayer }

test "s says that the game is saved once it is, on any page, and then stops saying so" {
  var player = ViewPlayer {}
  _ = player.press(each("", "?", "t", "r") + "s")
  expect not player.wait(5).contains("Saved")
  expect player.finish_save(:done).contains("Saved")
  expect not player.wait(20).contains("Saved")
}

test "play goes on while a save is being written" {
  var player = ViewPlayer {}
  _ = player.press("s")
  expect player.wait(10).contains("1 Apr 01:00 >>") and player.press("p").contains("deepest first")
}

test "a save that fails says why, until one works" {
  var player = ViewPlayer {}
  _ = player.press("s")
  _ = player.finish_save(:done)
  expect not player.press("s").contains("Saved")
  screen = player.finish_save(:failed("the disk is full"))
  expect screen.contains("Can't save: the disk is full.") and not screen.contains("Saved")
  expect player.wait(30).contains("Can't save") and player.state.is_running()

  _ = player.press("rby")
  expect not player.finish_save(:done).contains("Can't save")
}

test "a month's end saves the game, and its report says so only if that fails" {
  var player = ViewPlayer {}
  _ = player.press("4")
  report = player.finish_month()
  if each(true, false) {
    expect player.finish_save(:done) == report
  } else {
    lines = player.finish_save(:failed("access is denied")).lines()
    expect lines[3].trim() == "Can't save: access is denied." and report.lines()[3].is_blank()
  }
}

test "q waits for its save, and asks whether to quit anyway if that fails" {
  var player = ViewPlayer {}
  _ = player.press("qyy")
  expect player.wait(5).contains("1 Apr 00:00 paused") and not player.session.has_quit()
  screen = player.finish_save(:failed("the disk is full"))
  expect screen.contains("Quit anyway") and screen.contains("the disk is full")
  expect not player.session.has_quit()

  _ = player.press("n")
  expect player.wait(10).contains("1 Apr 01:00") and not player.session.has_quit()
  _ = player.press("qy")
  _ = player.finish_save(:failed("the disk is full"))
  _ = player.press("y")
  expect player.session.has_quit()
}
