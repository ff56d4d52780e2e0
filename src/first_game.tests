import server/scenarios
import ./testing/keystrokes { down, right }
import ./testing/reading { figures, line_with }
import ./testing/terminal_player { on_a_machine, start }

test "the first game in README.md runs as it's shown there" with scenarios {
  set_time_limit(120s)
  on_a_machine(() => {
    var player = start("--seed 7 --game first-game", "THREE TUGS AND A TIDE   seed 7")
    _ = player.press("\r", "1 Apr 03:00")
    idle = player.finish_month("April")
    expect idle.contains("90 ships sailed. 21 gave up")
    expect figures(idle, ["Mud", "Closing purse"]) == ["1,204", "$140,866"]

    _ = player.press("by", "1 Apr 00:00 paused")
    expect player.press(down.repeat(3), "▸  Dunlin")
      .contains("No way out! She gives up 3 Apr 04:50.")
    ordered = player.press("\t" + down.repeat(3) + right, "Dredger: Long Reach")
    expect line_with(ordered, "▸").contains("7.0m #1")

    dredged = player.finish_month("April")
    expect dredged.contains("92 ships sailed. 19 gave up")
    expect figures(dredged, ["Mud", "Closing purse"]) == ["1,160", "$144,599"]
    player.quit()
    _ = start("--game first-game", "1 May 00:00 paused")
  })
}
