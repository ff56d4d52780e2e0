import ../samples { harbor_with }

// The table's cells for each day, as it's drawn at `now`.
fn cells_at(now: Minute, query: Query) -> List<List<Char>> {
  var port = harbor_with([]), frame = Frame.new((80, 22))
  port.advance(now)
  draw(edit frame, port, query)
  frame.text().lines().filter_map(line => line.cut_text("│").1?.cut_text("│").0.char_list())
}

test "water that has gone isn't shown as a chance" {
  // The last passage on this tide starts at 16:10, in the day's 33rd half hour.
  query = Query { depth: 1000, berth: :box_quay }
  expect cells_at(16 * hour + 19, query)[0][32] == '░'
  expect cells_at(16 * hour + 20, query)[0][32] == '·'
}
