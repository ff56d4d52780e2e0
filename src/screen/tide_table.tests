import ../fairway
import ../testing/reading { line_with }
import ../testing/samples { Deep, Early, harbor_with }
import ../testing/view_player { ViewPlayer }

// The table's cells for each day, as it's drawn at `now`.
fn cells_at(now: Minute, query: Query) -> List<List<Char>> {
  var port = harbor_with([]), frame = Frame.new((80, 22))
  port.advance(now)
  draw(edit frame, port, query)
  frame.text().lines().filter_map(line => line.cut_text("│").1?.cut_text("│").0.char_list())
}

test "water that has gone isn't shown as a chance" {
  // The last passage on this tide starts at 16:10, in the day's 33rd half hour.
  query = Query { depth: 1000, berth: :box_quay }
  expect cells_at(16 * hour + 19, query)[0][32] == '░'
  expect cells_at(16 * hour + 20, query)[0][32] == '·'
}

data Reading { depth: Deep, berth: fairway.Berth, now: Early }

test "each half hour shows the best of the passages that could still start in it" (drawn: Reading) {
  caller = samples.ship(:coaster, drawn.berth, drawn.depth)
  seabed = harbor_with([]).diary.seabed
  rows = cells_at(drawn.now, Query { depth: drawn.depth, berth: drawn.berth })
  expect rows.size == 16
  for row, cells in rows {
    expect cells == List.filled_by(48, column => {
      from = (drawn.now / day + row) * day + 30 * column
      passages = List
        .filled_by(3, index => Passage { ship: caller, way: :inbound, start: from + 10 * index })
        .filter(wanted => drawn.now < wanted.start + 10)
      if passages.any(wanted => wanted.has_water(seabed)) { return '░' }
      if passages.any(wanted => wanted.has_tide()) { '·' } else { ' ' }
    })
  }
}

test "the tide table shows a deep ship's chances at springs, and none at neaps" {
  var player = ViewPlayer {}
  player.state.page = :tides(app.Query { depth: 1000, berth: :ore_jetty })
  screen = player.press("")
  expect line_with(screen, "springs").contains("·░") and line_with(screen, "springs").contains("░·")
  expect line_with(screen, "neaps").contains("·") and not line_with(screen, "neaps").contains("░")
}
