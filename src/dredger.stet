// The harbor's one dredger. She takes her orders in turn, and works along each channel from the
// seaward end, an hour at a time. She's paid as she digs.
import ./calendar { Minute, hour }
import ./fairway { Channel, Depth, Point }
import ./seabed { Seabed }

// She deepens one point by this many centimeters in an hour.
const hourly_cut = 15

// Orders are given in steps of half a meter.
const order_step = 50

// `passed` counts the points that she has finished. She doesn't go back to those, or she'd chase
// the fresh mud for ever.
pub data Order { channel: Channel, target: Depth, passed: Size = 0 }

// An hour's digging, which leaves a point at `depth`.
pub data Cut { point: Point, depth: Depth, cost: Size, finishes_point: Bool }

pub data Estimate { cost: Int = 0, hours: Int = 0 }

// The deeper the mud lies, the more each centimeter costs to lift.
fn price(channel: Channel, from: Size, to: Size) -> Size {
  var total = 0
  for depth in from..to { total += 8 + (depth - channel.shoal).pow(2) / 1200 }
  total
}

// What the rest of an order would take if she started on it now, with the mud that will settle
// while she works.
pub fn Order.estimate(self, seabed: Seabed, now: Minute) -> Estimate {
  var trial = Dredger { orders: [self] }, dug = copy seabed, total = Estimate {}
  loop {
    minute = (now / hour + 1 + total.hours) * hour
    cut = trial.work(dug, minute) else return total
    dug.dredge(cut.point, cut.depth, minute)
    total = Estimate { cost: total.cost + cut.cost, hours: total.hours + 1 }
  }
}

pub type Dredger { pub readonly orders: List<Order> = [] }

pub fn Dredger.new() -> Dredger { Dredger {} }

pub fn Dredger.order_for(self, channel: Channel) -> Order? {
  @orders.first_where(order => order.channel == channel)
}

// The shallowest order that's worth giving. It's none if the channel is as good as bare.
pub fn first_target(channel: Channel, seabed: Seabed, now: Minute) -> Depth? {
  target = (seabed.least_depth(channel, now) + 10).round_up(order_step)
  if target <= channel.rock { Depth(target) } else { none }
}

// Orders a channel dredged, or makes its order one step deeper. An order keeps its place in turn.
pub fn Dredger.deepen(edit self, channel: Channel, seabed: Seabed, now: Minute) {
  if edit @orders.first_where(order => order.channel == channel) is some(order) {
    if order.target < channel.rock { order = Order { channel, target: order.target + order_step } }
  } else if first_target(channel, seabed, now) is some(target) {
    @orders.push(Order { channel, target })
  }
}

// Makes a channel's order one step shallower, and cancels it if that leaves nothing to dig.
pub fn Dredger.ease(edit self, channel: Channel, seabed: Seabed, now: Minute) {
  index = @orders.find_where(order => order.channel == channel) else return
  @orders[index].target -= order_step
  if @orders[index].target < seabed.least_depth(channel, now) + 10 { _ = @orders.remove(index) }
}

// Moves a channel's order to the head of the queue.
pub fn Dredger.hurry(edit self, channel: Channel) {
  index = @orders.find_where(order => order.channel == channel) else return
  order = @orders.remove(index)
  @orders.insert(0, order)
}

// The first point of an order that's still too shallow.
fn Order.next_point(self, seabed: Seabed, now: Minute) -> Point? {
  @channel.points()[@passed..].first_where(point => seabed.depth(point, now) < @target)
}

pub fn Dredger.position(self, seabed: Seabed, now: Minute) -> Point? {
  @orders.first()?.next_point(seabed, now)
}

// Returns the hour's cut, for the caller to make and pay for.
pub fn Dredger.work(edit self, seabed: Seabed, now: Minute) -> Cut? {
  @orders.retain(order => order.next_point(seabed, now) is not none)
  point = try @position(seabed, now)
  edit order = @orders[0]
  from = seabed.depth(point, now)
  depth = min(from + hourly_cut, order.target)
  cut = Cut {
    point,
    depth,
    cost: price(order.channel, from, depth),
    finishes_point: depth == order.target,
  }

  if cut.finishes_point { order.passed = fairway.places[point].offset + 1 }
  if order.next_point(seabed, now) is none { _ = @orders.remove(0) }
  cut
}
