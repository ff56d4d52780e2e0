// The harbor's geography: its channels, the points along them, and the routes to the berths.
//
//                                   Box Quay          Ore Jetty
//                         North Cut  ,---- Long Reach ----'
//     sea --- Bar --- Narrows --- fork
//                         South Cut  `---- Town Reach ----,
//                                   Car Pier          Town Quay
import ./calendar { Minute }
import ./tide

// Centimeters of water.
pub type Depth = Int where 0 <= it <= 2000

// `shoal` is the depth at the lowest tide that a channel silts up to, and `rock` is where the mud
// ends and no dredger can go deeper. `silting` is the minutes that a centimeter of mud takes to
// settle on the shoal.
pub table Channel | title: Str   | length: Size | shoal: Depth | rock: Depth | silting: Size {
  bar             | "The Bar"    | 6            | 500          | 950         | 400
  narrows         | "Narrows"    | 6            | 650          | 950         | 1400
  north_cut       | "North Cut"  | 3            | 550          | 950         | 600
  long_reach      | "Long Reach" | 7            | 550          | 900         | 900
  south_cut       | "South Cut"  | 3            | 450          | 800         | 500
  town_reach      | "Town Reach" | 7            | 400          | 750         | 700
}

// The channel that a ship passes just before this one, on her way in.
table seaward_of(channel: Channel) -> Channel? {
  :bar                     => none
  :narrows                 => :bar
  :north_cut or :south_cut => :narrows
  :long_reach              => :north_cut
  :town_reach              => :south_cut
}

// Each berth is at the inner end of a channel.
pub table Berth | title: Str  | channel: Channel {
  box_quay      | "Box Quay"  | :north_cut
  ore_jetty     | "Ore Jetty" | :long_reach
  car_pier      | "Car Pier"  | :south_cut
  town_quay     | "Town Quay" | :town_reach
}

pub type Way = inbound | outbound

pub const point_count = 32

// A place in a channel where the depth is measured. They're numbered channel by channel.
pub type Point = Int where 0 <= it < point_count

// Ships and tugs both take this many minutes to pass a point.
pub const minutes_per_step = 5

// A ship spends this many steps at the point off her berth, since she has to be swung there.
pub const swinging_steps = 4

// A channel's points, from the seaward end.
pub fn Channel.points(self) -> List<Point> {
  first = Channel.all[..Int(self)].sum(channel => channel.length)
  List.filled_by(@length, offset => Point(first + offset))
}

pub fn Channel.inner_end(self) -> Point { @points()[@length - 1] }

// `offset` counts the points from the channel's seaward end, and `distance` from the sea.
pub data Place { channel: Channel, offset: Size, distance: Size }

// Every point from the sea to the inner end of a channel.
fn path_through(channel: Channel) -> List<Point> {
  before: List<Point> = if seaward_of(channel) is some(outer) { path_through(outer) } else { [] }
  before + channel.points()
}

fn survey() -> List<Place> {
  var found = List<Place>()
  for channel in Channel.all {
    entrance = path_through(channel).size - channel.length
    for offset in 0..channel.length {
      found.push(Place { channel, offset, distance: entrance + offset })
    }
  }

  found
}

pub const places: List<Place> = survey()

fn inbound_route(berth: Berth) -> List<Point> {
  path_through(berth.channel) + List.filled(swinging_steps - 1, berth.channel.inner_end())
}

const inbound_routes: List<List<Point>> = Berth.all.map(berth => inbound_route(berth))
const outbound_routes: List<List<Point>> = inbound_routes.map(points => points.reversed())

// Where a ship is at each step of her passage.
pub fn route(berth: Berth, way: Way) -> [Point] {
  match way {
    :inbound => inbound_routes[Int(berth)][..]
    :outbound => outbound_routes[Int(berth)][..]
  }
}

fn path_from_sea(point: Point) -> List<Point> {
  place = places[point]
  copy path_through(place.channel)[..place.distance + 1]
}

// The points from one to another, including both.
pub fn path(from: Point, to: Point) -> List<Point> {
  (out, back) = (path_from_sea(from), path_from_sea(to))
  shared = out.count(point => back.has(point))
  out[shared - 1..].reversed() + back[shared..]
}

// No two points are further apart than the sea and the innermost berths.
pub type Steps = Int where 0 <= it <= 21

const steps: List<List<Steps>> = List.filled_by(point_count, from => {
  List.filled_by(point_count, to => Steps(path(from, to).size - 1))
})

pub fn steps_between(from: Point, to: Point) -> Steps { steps[from][to] }

// The tide takes time to run up the harbor, so the Ore Jetty has high water 42 minutes late.
pub fn tide_at(point: Point, minute: Minute) -> tide.Height {
  tide.height(minute - 2 * places[point].distance)
}
