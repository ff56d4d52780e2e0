// A Session runs the view with no terminal.
import ./harbor { Harbor }

type Player {
  state: App = App { harbor: Harbor.new(1) },
  session: ui.Session = ui.Session.new((80, 24)),
}

// Types the keys, and returns the text on the screen.
fn Player.press(edit self, keys: Str) -> Text {
  @session.send_keys(keys)
  @session.render((edit provider) => with ui.View = edit provider { show(edit @state) }).text()
}

fn Player.wait(edit self, beats: Int) -> Text {
  for _ in 0..beats {
    @session.advance(app.beat)
    _ = @press("")
  }

  @press("")
}

test "the clock runs at the chosen speed, and Space stops it" {
  var player = Player {}
  expect player.press("").contains("1 Apr 00:00")
  expect player.wait(10).contains("1 Apr 01:00")
  expect player.press(" ").contains("paused")
  expect player.wait(10).contains("1 Apr 01:00")
  _ = player.press("3")
  expect player.wait(3).contains("1 Apr 02:00")
}

test "the map names each channel with its depth, and each berth" {
  var player = Player {}
  screen = player.press("")
  expect screen.contains("The Bar 7.0") and screen.contains("Town Reach 5.0")
  expect screen.contains("Ore Jetty [ ]")
}

test "the map follows a ship in, to her berth and out again" {
  var player = Player {}, seen = List<Text>()
  for _ in 0..300 {
    player.state.harbor.advance(10)
    screen = player.press("")
    for hull in [" A>", "[A]", "<A "] {
      if screen.contains(hull) { seen.push_unique(hull) }
    }
  }

  expect seen == [" A>", "[A]", "<A "]
}
