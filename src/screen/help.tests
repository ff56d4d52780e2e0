import ../app
import ../testing/view_player { ViewPlayer }

test "the help and each line of keys tell how to save and go back, and fit" {
  var player = ViewPlayer {}
  for _ in app.Tab.all {
    expect player.press("\t").contains("t tides  r report  s save  ? help")
  }

  expect player.press("r").contains("b play this month again  s save  Enter back to the harbor")
  help_page = player.press("r?")
  expect help_page.contains("b plays that month again.") and help_page.contains("when you quit.")
  expect help_page.contains("Keys 1 to 4") and help_page.contains("x gives up")
}

test "the help tells of x" {
  var player = ViewPlayer {}
  expect player.press("?")
    .contains("x     turn the selected ship away, for a fee of a fifth of her dues")
}
