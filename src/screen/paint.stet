// The colors that the screens share, and small helpers for drawing.
import extra/tui { Color, Frame, Style }
import ../ships { Kind }

pub const night: Color = :numbered(233)
pub const panel: Color = :numbered(237)
pub const plain: Color = :numbered(252)
pub const faint: Color = :numbered(245)
pub const bright: Color = :numbered(231)
pub const water: Color = :numbered(39)
pub const mud: Color = :numbered(137)

pub const tug: Color = :numbered(220)

pub table hull(kind: Kind) -> Color {
  :coaster => :numbered(250)
  :grain   => :numbered(186)
  :cars    => :numbered(123)
  :liner   => :numbered(231)
  :boxes   => :numbered(213)
  :ore     => :numbered(209)
}

pub fn ink(color: Color, background: Color = night) -> Style { Style { color, background } }

pub fn bold(color: Color, background: Color = night) -> Style {
  Style { color, background, bold: true }
}

pub fn fill_row(edit frame: Frame, row: Int, background: Color) {
  frame.put(0, row, " ".repeat(frame.columns), ink(plain, background))
}

pub fn blank_frame(columns: Int, rows: Int) -> Frame {
  var frame = Frame.new((columns, rows))
  for row in 0..rows { fill_row(edit frame, row, night) }
  frame
}

const blocks: [Str; 9] = [" ", "▁", "▂", "▃", "▄", "▅", "▆", "▇", "█"]

// A cell that's filled from the bottom. It's empty below 0 eighths, and full above 8.
pub fn block(eighths: Int) -> Str { blocks[eighths.clamp(0, 8)] }
