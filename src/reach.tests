import ./network { Link }
import ./samples { block }

test "a place is reached if there's just enough time" {
  expect time_left(block(), [Start { place: 0, seconds: 30 }]) == [30, 20, 0, too_far]
  expect time_left(block(), [Start { place: 0, seconds: 29 }]) == [29, 19, too_far, too_far]
}

test "each place goes by the start that leaves it the most time" {
  starts = [
    Start { place: 1, seconds: 30 },
    Start { place: 0, seconds: 8 },
    Start { place: 3, seconds: -5 },
  ]
  expect time_left(block(), starts) == [8, 30, 10, too_far]
}

type Few = Int where 0 <= it <= 4

// The answer is proved right, so this is about the panic. Links that take no time make loops.
test "any network gets an answer" (links: List<(Few, Few, Few)>, starts: List<(Few, i8)>) {
  network = Network.new(5, links.map(((from, to, seconds)) => Link { from, to, seconds }))
  expect time_left(network, starts.map(((place, seconds)) => Start { place, seconds })).size == 5
}
