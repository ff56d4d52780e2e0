// The harbor from above. Mud is drawn as a heap in each channel, and the flats cover and dry with
// the tide.
import extra/tui { Color, Frame }
import ../calendar { Minute }
import ../fairway { Berth, Channel, Point, places }
import ../harbor { Harbor }
import ../seabed { Seabed }
import ../ships { Ship }
import ../tide
import ../tugs
import ./paint { bold, ink }

pub const columns = 80
pub const rows = 9

// # is land. A colon is a flat that dries at half tide, and a dot one that dries at low water.
const coast: [Str; rows] = [
  "                  ..::##########################################################",
  "                 ..:::##############################::                        ##",
  "                   ..:::##########################::                         :##",
  "                      ...::::###############::..         ..::###################",
  "                                                       ..::#####################",
  "                                                         ..::###################",
  "                ....:::::.....::::############::..                           :##",
  "              ...::::###############################::                        ##",
  "             ..:::##############################################################",
]

const sea: Color = :numbered(17)
const deep: Color = :numbered(25)
const land: Color = :numbered(22)
const sand: Color = :numbered(101)

// Each point is this many columns wide.
const point_width = 3

// Where a channel's first point is, how many rows it moves at each point, and where its name is.
data Drawing { column: Int, row: Int, slope: Int, label: (Int, Int) }

table drawing(channel: Channel) -> Drawing {
  :bar        => Drawing { column: 12, row: 4, slope: 0, label: (13, 3) }
  :narrows    => Drawing { column: 30, row: 4, slope: 0, label: (30, 3) }
  :north_cut  => Drawing { column: 48, row: 3, slope: -1, label: (34, 1) }
  :long_reach => Drawing { column: 57, row: 1, slope: 0, label: (62, 3) }
  :south_cut  => Drawing { column: 48, row: 5, slope: 1, label: (34, 7) }
  :town_reach => Drawing { column: 57, row: 7, slope: 0, label: (62, 5) }
}

// The column and row of a point's left end.
fn cell_of(point: Point) -> (Int, Int) {
  place = places[point]
  line = drawing(place.channel)
  (line.column + point_width * place.offset, line.row + line.slope * place.offset)
}

fn berth_cell(berth: Berth) -> (Int, Int) {
  (column, row) = cell_of(berth.channel.inner_end())
  (column, if row < rows / 2 { row - 1 } else { row + 1 })
}

// What the coast has at a cell. Past its edges, the sea and the land go on.
fn terrain(column: Int, row: Size) -> u8 { coast[row][column.clamp(0, columns - 1)] }

fn is_dry(flat: u8, now: Minute) -> Bool {
  tide.height(now) < if flat == ':' { 230 } else { 120 }
}

fn draw_coast(edit frame: Frame, left: Int, now: Minute) {
  drift = now / 20
  for row in 0..rows {
    for column in 0..frame.columns {
      ground = terrain(column - left, row)
      (glyph, style) = match ground {
        '#' => ("░", ink(:numbered(28), land))
        ':' | '.' if is_dry(ground, now) => ("·", ink(paint.mud, sand))
        _ if (column + row * row * 7 + drift) % 19 == 0 => ("~", ink(deep, sea))
        else => (" ", ink(deep, sea))
      }

      frame.put(column, row, glyph, style)
    }
  }
}

fn draw_channels(edit frame: Frame, left: Int, bed: Seabed, now: Minute) {
  for point, place in places {
    (column, row) = cell_of(point)
    heap = paint.block((place.channel.rock - bed.depth(point, now)).ceil_div(65))
    frame.put(left + column, row, heap.repeat(point_width), ink(paint.mud, deep))
  }

  for channel in Channel.all {
    (column, row) = drawing(channel).label
    label = " {channel.title} {tide.meters(bed.least_depth(channel, now))} "
    frame.put(left + column, row, label, ink(paint.plain, if channel is :bar { sea } else { land }))
  }

  for berth in Berth.all {
    (column, row) = berth_cell(berth)
    frame.put(left + column - berth.title.size - 2, row, " {berth.title} ", bold(paint.plain, land))
    frame.put(left + column, row, "[ ]", ink(paint.plain, sea))
  }
}

// Ships at anchor gather nearest the Bar first.
fn anchorage(place: Size) -> (Int, Int) {
  lanes = [4, 2, 6, 0, 8, 3, 5, 1, 7]
  (8 - 4 * (place / lanes.size), lanes[place % lanes.size])
}

fn draw_ship(edit frame: Frame, left: Int, cell: (Int, Int), ship: Ship, hull: Str) {
  frame.put(left + cell.0, cell.1, hull, bold(paint.night, paint.hull(ship.kind)))
}

fn draw_ships(edit frame: Frame, left: Int, harbor: Harbor) {
  var anchored = 0
  for caller in harbor.calls {
    ship = caller.ship
    letter = ship.letter()
    stage = harbor.stage(ship)
    if harbor.diary.visit_of(ship)?.position(harbor.now) is some(point) {
      hull = if stage is :inbound { " {letter}>" } else { "<{letter} " }
      draw_ship(edit frame, left, cell_of(point), ship, hull)
    } else if stage is :working | :ready {
      draw_ship(edit frame, left, berth_cell(ship.berth), ship, "[{letter}]")
    } else if stage is :anchored {
      draw_ship(edit frame, left, anchorage(anchored), ship, " {letter} ")
      anchored += 1
    }
  }
}

// Each tug has a column of her own, in the water beside the channel.
fn draw_tugs(edit frame: Frame, left: Int, harbor: Harbor) {
  for tug in 0..tugs.count {
    (column, row) = cell_of(harbor.tug_position(tug))
    beside = if row <= rows / 2 { row + 1 } else { row - 1 }
    is_out = harbor.diary.job_of(tug, harbor.now) is not none
    style = if is_out { bold(paint.night, paint.tug) } else { bold(paint.tug, sea) }
    frame.put(left + column + tug, beside, tugs.initial(tug), style)
  }
}

fn draw_dredger(edit frame: Frame, left: Int, harbor: Harbor) {
  point = harbor.dredger.position(harbor.diary.seabed, harbor.now) else return
  (column, row) = cell_of(point)
  bucket = if harbor.now / 20 % 2 == 0 { "╒▼╕" } else { "╒▲╕" }
  frame.put(left + column, row, bucket, bold(paint.tug, deep))
}

// Fills the frame's width, with the harbor in the middle.
pub fn draw(edit frame: Frame, harbor: Harbor) {
  left = (frame.columns - columns) / 2
  draw_coast(edit frame, left, harbor.now)
  draw_channels(edit frame, left, harbor.diary.seabed, harbor.now)
  draw_dredger(edit frame, left, harbor)
  draw_tugs(edit frame, left, harbor)
  draw_ships(edit frame, left, harbor)
}

expect coast.all(line => line.size == columns)
