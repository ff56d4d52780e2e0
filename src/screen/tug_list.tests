import ../game
import ../testing/reading { line_with }
import ../testing/samples { blowing, harbor_with, in_april, ship }
import ../testing/view_player { at_ship }

test "each tug's and berth's row shows the ship that has booked it" {
  port = harbor_with([ship(:coaster, :town_quay), ship(:coaster, :box_quay, id: 1)])
  var frame = Frame.new((chart.left + 25, 8))
  draw(edit frame, App { game: game.around(port) })

  // The ships start in at 10:00, and Mabel sets off from the Box Quay at 10:50.
  rows = frame.text().lines().map(line => {
    "{line.replace("▸", " ").pad_end(frame.columns)[chart.left + 10..].trim_end()}"
  })

  expect rows == ["", "BB    BB", " AA    A", "", "BBBBBBB", "", "", "AAAAAAAA"]
}

test "a ship's bookings go from the rows once she has sailed and her tugs are home" {
  // The ship is out at 18:00, and Hector is home from the Bar at 18:10.
  var port = harbor_with([ship(:boxes, :box_quay)], blowing(:north, 16))
  (now, is_shown) = each((18 * hour + 9, true), (18 * hour + 10, false))
  port.advance(now)
  var frame = Frame.new((chart.left + 25, 8))
  draw(edit frame, App { game: game.around(port) })
  expect frame.text().lines()[0].trim_end().ends_with(" A") == is_shown
}

test "each tug's row says what she's doing" {
  var player = at_ship("Vega", in_april(6, 5, 40))
  screen = player.press("\t\t")
  for (name, doing) in [("Hector", " towing U "), ("Mabel", " run to V "), ("Titch", " idle ")] {
    expect line_with(screen, name).contains(doing)
  }
}
