expect places.size == point_count

test "a route passes every point between the sea and the berth, in order" {
  expect route(:box_quay, :inbound)
    == [0, 1, 2, 3, 4, 5, 6, 7, 8, 9, 10, 11, 12, 13, 14, 14, 14, 14]
  expect route(:town_quay, :outbound)
    == [31, 31, 31, 31, 30, 29, 28, 27, 26, 25, 24, 23, 22, 11, 10, 9, 8, 7, 6, 5, 4, 3, 2, 1, 0]

  berth = each(Berth.all)
  points = route(berth, :inbound)
  arrival = points.size - swinging_steps
  for step in 0..=arrival { expect places[points[step]].distance == step }
  expect points[arrival] == berth.channel.inner_end()
  expect route(berth, :outbound) == points.reversed()
}

test "the inner harbor has the mouth's tide, later" (minute: u16) {
  expect tide_at(0, minute) == tide.height(minute)
  expect tide_at(Channel.long_reach.inner_end(), Int(minute) + 42) == tide.height(minute)
}

test "a path between the arms goes by the fork" {
  expect path(13, 23) == [13, 12, 11, 22, 23] and steps_between(13, 23) == 4
  expect path(4, 2) == [4, 3, 2] and path(7, 7) == [7]
}
