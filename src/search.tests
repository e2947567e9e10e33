import ./input { Files }
import ./samples { at, day_of, random_day, street }

fn best(files: Files) -> Draft { best_draft(Problem(day_of(files)), usual_effort) }

fn zones_used(draft: Draft) -> List<Size> { draft.timetable.stays.map(stay => stay.zone) }

test "an address's parcels are packed into full loads" {
  problem = Problem(day_of(street(parcels: "a,A,10\nb,A,20\nc,A,30\nd,A,40")))
  batches = packed(problem.addresses[0].items, 50)
  expect batches.map(batch => batch.map(item => item.parcel)) == [[3, 0], [2, 1]]
}

test "the driver reloads when that's quicker than moving the van, and not otherwise" {
  near = best(street(parcels: "a,A,40\nb,B,40"))
  expect zones_used(near) == [0] and near.loads[0].size == 2
  expect zones_used(best(street(parcels: "a,A,40\nc,C,40"))) == [0, 1]
}

test "the van drives the long way round to catch a zone before it closes" {
  draft = best(street(zones: "W,West,07:00,19:00,15\nE,East,07:00,08:20,15"))
  expect zones_used(draft) == [1, 0] and draft.delivered() == 3
}

test "when there's only time for one load, it has as many parcels as it can" {
  draft = best(street(zones: "W,West,08:00,08:20,", parcels: "big,A,45\na,A,20\nb,A,15\nc,A,15"))
  expect draft.delivered() == 3
}

test "a far zone is used when all the near ones are closed" {
  near = List.filled_by(15, i => "W{i},West,08:00,08:20,").join("\n")
  draft = best(street(zones: "{near}\nE,East,07:00,19:00,", parcels: "a,A,50\na2,A,50"))
  expect draft.delivered() == 2 and zones_used(draft)[1] == 15
}

test "no parcel is left out if it could still be added" (seed: u32) {
  problem = Problem(random_day(seed, 8, 3, 25))
  var draft = best_draft(problem, 1)
  for item in draft.left_out(problem) {
    expect not draft.add(problem, [item], problem.addresses[item.address].zones, () => false)
  }
}
