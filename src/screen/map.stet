// The harbor from above. Mud is drawn as a heap in each channel, and the flats cover and dry with
// the tide.
import extra/tui { Color, Frame }
import ../calendar { Minute }
import ../fairway { Berth, Channel, Point, places }
import ../seabed { Seabed }
import ../tide
import ./paint { bold, ink }

pub const columns = 80
pub const rows = 9

// # is land. A colon is a flat that dries at half tide, and a dot one that dries at low water.
const coast: [Str; rows] = [
  "                  ..::##########################################################",
  "                 ..:::##############################::                        ##",
  "                   ..:::##########################::                         :##",
  "                      ...::::###############::..         ..::###################",
  "                                                       ..::#####################",
  "                                                         ..::###################",
  "                ....:::::.....::::############::..                           :##",
  "              ...::::###############################::                        ##",
  "             ..:::##############################################################",
]

const sea: Color = :numbered(17)
const deep: Color = :numbered(25)
const land: Color = :numbered(22)
const sand: Color = :numbered(101)

// Each point is this many columns wide.
const point_width = 3

// Where a channel's first point is, how many rows it moves at each point, and where its name is.
data Drawing { column: Int, row: Int, slope: Int, label: (Int, Int) }

table drawing(channel: Channel) -> Drawing {
  :bar        => Drawing { column: 12, row: 4, slope: 0, label: (13, 3) }
  :narrows    => Drawing { column: 30, row: 4, slope: 0, label: (30, 3) }
  :north_cut  => Drawing { column: 48, row: 3, slope: -1, label: (34, 1) }
  :long_reach => Drawing { column: 57, row: 1, slope: 0, label: (62, 3) }
  :south_cut  => Drawing { column: 48, row: 5, slope: 1, label: (34, 7) }
  :town_reach => Drawing { column: 57, row: 7, slope: 0, label: (62, 5) }
}

// The column and row of a point's left end.
fn cell_of(point: Point) -> (Int, Int) {
  place = places[point]
  line = drawing(place.channel)
  (line.column + point_width * place.offset, line.row + line.slope * place.offset)
}

fn berth_cell(berth: Berth) -> (Int, Int) {
  (column, row) = cell_of(berth.channel.inner_end())
  (column, if row < rows / 2 { row - 1 } else { row + 1 })
}

// What the coast has at a cell. Past its edges, the sea and the land go on.
fn terrain(column: Int, row: Size) -> u8 { coast[row][column.clamp(0, columns - 1)] }

fn is_dry(flat: u8, now: Minute) -> Bool {
  tide.height(now) < if flat == ':' { 230 } else { 120 }
}

fn draw_coast(edit frame: Frame, left: Int, now: Minute) {
  drift = now / 20
  for row in 0..rows {
    for column in 0..frame.columns {
      ground = terrain(column - left, row)
      (glyph, style) = match ground {
        '#' => ("░", ink(:numbered(28), land))
        ':' | '.' if is_dry(ground, now) => ("·", ink(paint.mud, sand))
        _ if (column + row * row * 7 + drift) % 19 == 0 => ("~", ink(deep, sea))
        else => (" ", ink(deep, sea))
      }

      frame.put(column, row, glyph, style)
    }
  }
}

fn draw_channels(edit frame: Frame, left: Int, bed: Seabed, now: Minute) {
  for point, place in places {
    (column, row) = cell_of(point)
    heap = paint.block((place.channel.rock - bed.depth(point, now)).ceil_div(65))
    frame.put(left + column, row, heap.repeat(point_width), ink(paint.mud, deep))
  }

  for channel in Channel.all {
    (column, row) = drawing(channel).label
    label = " {channel.title} {tide.meters(bed.least_depth(channel, now))} "
    frame.put(left + column, row, label, ink(paint.plain, if channel is :bar { sea } else { land }))
  }

  for berth in Berth.all {
    (column, row) = berth_cell(berth)
    frame.put(left + column - berth.title.size - 2, row, " {berth.title} ", bold(paint.plain, land))
    frame.put(left + column, row, "[ ]", ink(paint.plain, sea))
  }
}

// Fills the frame's width, with the harbor in the middle.
pub fn draw(edit frame: Frame, bed: Seabed, now: Minute) {
  left = (frame.columns - columns) / 2
  draw_coast(edit frame, left, now)
  draw_channels(edit frame, left, bed, now)
}

expect coast.all(line => line.size == columns)
