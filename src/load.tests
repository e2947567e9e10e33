import ./samples { day_of, street }

const west = 0

// The first two parcels are for A, and the third is for B.
fn two_calls() -> (Problem, List<Item>) {
  problem = Problem(day_of(street(parcels: "a,A,1\na2,A,1\nb,B,1\nc,C,1")))
  items = problem.addresses[0].items + problem.addresses[1].items
  (problem, items)
}

test "a loop has a leg for each call, and one back to the van" {
  (problem, items) = two_calls()
  var legs = List<Leg>()
  for_each_leg(problem, west, items, leg => legs.push(leg))
  expect legs == [
    Leg { to: 0, position: 0, sets_out: 60, seconds: 60 },
    Leg { to: 1, position: 2, sets_out: 240, seconds: 60 },
    Leg { to: none, position: 3, sets_out: 420, seconds: 120 },
  ]

  expect Load(problem, west, items).seconds == 540
}

test "an address joins its own call, or else the first leg that it lengthens least" {
  (problem, items) = two_calls()
  load = Load(problem, west, items)
  expect load.cheapest_call(problem, west, 1) == (2, 0)
  expect load.cheapest_call(problem, west, 2) == (2, 1200 + 120)
}
