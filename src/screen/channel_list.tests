import ../testing/view_player { at_ship }

test "each channel's row says how fast it silts" {
  var player = at_ship("Albatross", 0)
  rates = player.press(" \t").words().filter(word => word.ends_with("/mo")).join(" ")
  expect rates == "1.1/mo 0.3/mo 0.7/mo 0.5/mo 0.9/mo 0.6/mo"
}
