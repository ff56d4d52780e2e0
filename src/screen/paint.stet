// The colors that the screens share, and small helpers for drawing.
import extra/tui { Color, Frame, Style }
import ../pilot { Obstacle }
import ../ships { Kind }

pub const night: Color = :numbered(233)
pub const panel: Color = :numbered(237)
const selection: Color = :numbered(236)
pub const plain: Color = :numbered(252)
pub const faint: Color = :numbered(245)
pub const bright: Color = :numbered(231)
pub const water: Color = :numbered(39)
pub const mud: Color = :numbered(137)

pub const tug: Color = :numbered(220)
pub const wind: Color = :numbered(159)
pub const open: Color = :numbered(77)
pub const open_water: Color = :numbered(22)
pub const alarm: Color = :numbered(203)

pub table obstacle(of: Obstacle) -> Color {
  :mud   => mud
  :berth => :numbered(141)
  :tugs  => tug
  :tide  => water
  :wind  => wind
}

pub table hull(kind: Kind) -> Color {
  :coaster => :numbered(250)
  :grain   => :numbered(186)
  :cars    => :numbered(123)
  :liner   => :numbered(231)
  :boxes   => :numbered(213)
  :ore     => :numbered(209)
}

pub fn ink(color: Color, background: Color = night) -> Style { Style { color, background } }

pub fn bold(color: Color, background: Color = night) -> Style {
  Style { color, background, bold: true }
}

pub fn fill_row(edit frame: Frame, row: Int, background: Color) {
  frame.put(0, row, " ".repeat(frame.columns), ink(plain, background))
}

pub fn blank_frame(columns: Int, rows: Int) -> Frame {
  var frame = Frame.new((columns, rows))
  for row in 0..rows { fill_row(edit frame, row, night) }
  frame
}

// Marks a list's row if it's selected, and returns the background to write on.
pub fn start_row(edit frame: Frame, row: Int, width: Size, is_selected: Bool) -> Color {
  if not is_selected { return night }
  frame.put(0, row, "▸".pad_end(width), bold(bright, selection))
  selection
}

pub fn money(amount: Int) -> Text {
  "{if amount < 0 { "-" } else { "" }}${amount.abs().with_commas()}"
}

const blocks: [Str; 9] = [" ", "▁", "▂", "▃", "▄", "▅", "▆", "▇", "█"]

// A cell that's filled from the bottom. It's empty below 0 eighths, and full above 8.
pub fn block(eighths: Int) -> Str { blocks[eighths.clamp(0, 8)] }
