// The mud in the channels. It settles at a steady rate, so the depth at any later minute can be
// predicted exactly, and only the dredger can make that prediction wrong, by deepening it.
import ./calendar { Minute }
import ./fairway { Channel, Depth, Point, places, point_count }

// How one point silts up: to what depth, and how many minutes each centimeter takes.
data Silting { floor: Depth, pace: Pace }
type Pace = Int where 1 <= it <= 10_000

// A channel is shallowest in the middle, and silts up fastest there.
fn silting_at(place: fairway.Place) -> Silting {
  from_middle = (place.offset - place.channel.length / 2).abs()
  Silting {
    floor: place.channel.shoal + 25 * from_middle,
    pace: place.channel.silting * (4 + from_middle) / 4,
  }
}

const siltings: List<Silting> = places.map(place => silting_at(place))

// For each point, the minute by which all that was dredged there will have filled in again.
pub type Seabed { filled_in_at: [Minute; point_count] }

pub fn Seabed.undredged() -> Seabed { Seabed { filled_in_at: [0; point_count] } }

// The depth at the lowest tide.
pub fn Seabed.depth(self, point: Point, minute: Minute) -> Size {
  silting = siltings[point]
  silting.floor + max(@filled_in_at[point] - minute, 0) / silting.pace
}

// The predicted depth of water, with the tide and the mud that there will be at that minute.
pub fn Seabed.water(self, point: Point, minute: Minute) -> Size {
  @depth(point, minute) + fairway.tide_at(point, minute)
}

pub fn Seabed.least_depth(self, channel: Channel, minute: Minute) -> Size {
  channel.points().map(point => @depth(point, minute)).min() else panic("a channel has points")
}

pub spec fn is_no_shallower(seabed: Seabed, was: Seabed) -> Bool {
  every point: Point, minute: Minute { seabed.depth(point, minute) >= was.depth(point, minute) }
}

// Digs a point down to `target`, unless it's that deep already.
pub fn Seabed.dredge(edit self, point: Point, target: Depth, now: Minute) {
  require target <= places[point].channel.rock

  claim @depth(point, now) == max((old self).depth(point, now), target)

  // Dredging never makes any place shallower, now or later.
  claim is_no_shallower(self, old self)

  if @depth(point, now) >= target { return }
  silting = siltings[point]
  @filled_in_at[point] = now + (target - silting.floor) * silting.pace
}

pub proof fn mud_never_deepens(seabed: Seabed, point: Point, earlier: Minute, later: Minute) {
  require earlier <= later
  claim seabed.depth(point, later) <= seabed.depth(point, earlier)
}

// What the last harbor master left behind.
table inherited_depth(channel: Channel) -> Depth {
  :bar or :narrows          => 700
  :north_cut or :long_reach => 650
  :south_cut                => 550
  :town_reach               => 500
}

pub fn Seabed.inherited() -> Seabed {
  var seabed = Seabed.undredged()
  for point, place in places { seabed.dredge(point, inherited_depth(place.channel), 0) }
  seabed
}
