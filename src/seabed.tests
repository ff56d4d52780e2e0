import ./calendar { month, year }

test "the Bar loses about a meter a month, and the Narrows much less" {
  seabed = Seabed.inherited()
  expect seabed.least_depth(:bar, 0) == 700 and seabed.least_depth(:bar, month) == 592
  expect seabed.least_depth(:narrows, 0) == 700 and seabed.least_depth(:narrows, month) == 669
}

test "a channel that's left alone silts up to its shoal, and no further" {
  channel = each(Channel.all)
  expect Seabed.inherited().least_depth(channel, year) == channel.shoal
}

test "dredging deepens only the point that's dug, which then silts up again" {
  var seabed = Seabed.undredged()
  seabed.dredge(3, 800, month)
  expect seabed.depth(3, month) == 800 and seabed.depth(2, month) == 525
  expect seabed.depth(3, 2 * month) == 692
}

test "the water is the depth and the tide together" {
  expect Seabed.undredged().water(3, 500) == 500 + fairway.tide_at(3, 500)
}
