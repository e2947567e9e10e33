import ./samples { block }

test "times follow one-way links" {
  expect block().times_from(0, [0, 1, 2, 3]) == [0, 10, 30, out_of_reach]
  expect block().times_to(0, [0, 1, 2, 3]) == [0, 25, 5, out_of_reach]
}

test "a route lists its links in order" {
  expect block().quickest_route(0, 2) is some(route) and route == [1, 2]
  expect block().seconds([1, 2]) == 30
  expect block().quickest_route(3, 3) is some(stay) and stay.is_empty()
  expect block().quickest_route(0, 3) is none
}

test "a place that's more than a day away is out of reach" {
  network = Network.new(3, [
    Link { from: 0, to: 1, seconds: clock.day_seconds },
    Link { from: 1, to: 2, seconds: clock.day_seconds },
  ])
  expect network.times_from(0, [1, 2]) == [clock.day_seconds, out_of_reach]
}
