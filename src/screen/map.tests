import ../testing/view_player { ViewPlayer }

test "the map names each channel with its depth, and each berth" {
  var player = ViewPlayer {}
  screen = player.press("")
  expect screen.contains("The Bar 7.0") and screen.contains("Town Reach 5.0")
  expect screen.contains("Ore Jetty [ ]")
}

test "the map follows a ship in, to her berth and out again" {
  var player = ViewPlayer {}, seen = List<Text>()
  for _ in 0..300 {
    player.state.game.advance(10)
    screen = player.press("")
    for hull in [" A>", "[A]", "<A "] {
      if screen.contains(hull) { seen.push_unique(hull) }
    }
  }

  expect seen == [" A>", "[A]", "<A "]
}
