import ./samples { day_of, street, with_promises }

test "an address's parcels are packed into full loads" {
  problem = Problem(day_of(street(parcels: "a,A,10\nb,A,20\nc,A,30\nd,A,40")))
  batches = packed(problem.addresses[0].items, 50)
  expect batches.map(batch => batch.map(item => item.parcel)) == [[3, 0], [2, 1]]
}

test "they can be packed by their promises" {
  problem =
    Problem(day_of(with_promises(street(), "a,A,10,\nb,A,20,12:00\nc,A,30,9:00\nd,A,40,12:00")))
  batches = packed_by_promise(problem.addresses[0].items, 50)
  expect batches.map(batch => batch.map(item => item.parcel)) == [List.filled(1, 2), [3], [1], [0]]
}
