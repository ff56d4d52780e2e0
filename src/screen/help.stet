// The first page, which says how to play.
import extra/tui { Frame }
import ./chart
import ./paint { bold, ink }

const story = """
  You run a shallow port for a year. Deep ships need high water and tugs, and
  tall ones need extra tugs in a crosswind. The pilot books every passage, and
  never risks a ship. You pay for each hour that one waits, and after two days
  at anchor she takes her dues elsewhere. Don't end two months running in debt.
  """

const keys = """
  Tab   ↑↓ picks a row in each of three lists, and ←→ gives the order:
          Ships      book her first or last. Red means she has no passage.
          Channels   dredge deeper or less. The mud will always come back.
          Tugs       change her station. A short run frees her sooner.
  x     turn the selected ship away, for a fee of a fifth of her dues
  p     the pilot's policy for ships of equal priority
  t     the tide table for the next 16 days
  r     the monthly reports. On any of them, b plays that month again.
  s     save. The game also saves at each month's end, and when you quit.
  Space pause. Keys 1 to 4 set the speed.
  """

pub fn draw(edit frame: Frame, seed: Int) {
  frame.put(2, 1, "THREE TUGS AND A TIDE", bold(paint.tug))
  frame.put(26, 1, "seed {seed}", ink(paint.faint))
  for row, line in story.lines() { frame.put(2, 3 + row, line, ink(paint.plain)) }
  for row, line in keys.lines() {
    frame.put(2, 8 + row, line, ink(paint.plain))
    frame.put(2, 8 + row, line.cut(' ').0, bold(paint.tug))
  }

  frame.put(2, 18, "Beside each ship, the tide chart has her coming hours:", ink(paint.plain))
  chart.draw_legend(edit frame, 4, 19, [:open, :too_muddy, :too_windy])
  frame.put(4, 20, "> coming in   ═ at her berth   < sailing   x gives up", ink(paint.plain))
  frame.put(
    2,
    21,
    "Start by dredging the way to the Box Quay and the Ore Jetty.",
    bold(paint.bright),
  )
}
