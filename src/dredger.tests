type Site { dredger: Dredger = Dredger.new(), seabed: Seabed = Seabed.inherited(), now: Minute = 0 }

fn Site.deepen(edit self, channel: Channel, times: Int = 1) {
  for _ in 0..times { @dredger.deepen(channel, @seabed, @now) }
}

// Works until there are no orders left, and returns what that took.
fn Site.finish(edit self) -> Estimate {
  var total = Estimate {}
  while @dredger.work(@seabed, @now + hour) is some(cut) {
    @now += hour
    @seabed.dredge(cut.point, cut.depth, @now)
    total = Estimate { cost: total.cost + cut.cost, hours: total.hours + 1 }
  }

  total
}

test "an order goes down by half meters, as far as the rock" {
  var site = Site {}
  site.deepen(:bar)
  expect site.dredger.orders == [Order { channel: :bar, target: 750 }]
  site.deepen(:bar, 20)
  expect site.dredger.orders == [Order { channel: :bar, target: 950 }]
}

test "easing an order far enough cancels it" {
  var site = Site {}
  site.deepen(:bar, 2)
  site.dredger.ease(:bar, site.seabed, 0)
  expect site.dredger.order_for(:bar)?.target == 750
  site.dredger.ease(:bar, site.seabed, 0)
  expect site.dredger.orders.is_empty()
}

test "orders are taken in turn, unless one is hurried" {
  var site = Site {}
  for channel in [Channel.bar, :narrows, :south_cut, :bar] { site.deepen(channel) }
  expect site.dredger.orders.map(order => order.channel) == [:bar, :narrows, :south_cut]
  site.dredger.hurry(:south_cut)
  expect site.dredger.position(site.seabed, 0) == Channel.south_cut.points()[0]
}

test "an order gets finished, just as it was estimated" {
  var site = Site {}
  channel = each(Channel.all)
  site.deepen(channel, each(1, 3, 20))
  order = site.dredger.orders[0]
  estimate = order.estimate(site.seabed, 0)
  actual = site.finish()
  expect order.target - 10 <= site.seabed.least_depth(channel, site.now) <= order.target
  expect actual == estimate
}

test "a channel that's dug to the rock takes no more orders" {
  var site = Site {}
  site.deepen(:narrows, 20)
  _ = site.finish()
  site.deepen(:narrows)
  expect site.dredger.orders.is_empty()
}

expect price(:bar, 500, 510) == 80 and price(:bar, 900, 901) == 141
