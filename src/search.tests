import ./input { Files }
import ./samples { at, day_of, random_day, street, with_promises }

fn best(files: Files, effort: Size = usual_effort) -> Draft {
  best_draft(Problem(day_of(files)), effort)
}

fn zones_used(draft: Draft) -> List<Size> { draft.timetable.stays.map(stay => stay.zone) }

test "two promises are kept at the cost of one, and that parcel still goes" {
  draft = best(with_promises(street(), "a,A,1,08:17\nc,C,1,08:17\nc2,C,1,08:17"))
  expect zones_used(draft) == [1, 0] and draft.kept() == 2 and draft.delivered() == 3
}

test "of two promises that clash, the one that's kept lets the van finish first" {
  draft = best(with_promises(street(), "c,C,1,08:17\na,A,1,08:17"))
  expect zones_used(draft) == [0, 1] and draft.kept() == 1
}

test "the driver reloads when that's quicker than moving the van, and not otherwise" {
  near = best(street(parcels: "a,A,40\nb,B,40"))
  expect zones_used(near) == [0] and near.loads[0].size == 2
  expect zones_used(best(street(parcels: "a,A,40\nc,C,40"))) == [0, 1]
}

test "the van drives the long way round to catch a zone before it closes" {
  draft = best(street(zones: "W,West,07:00,19:00,15\nE,East,07:00,08:20,15"))
  expect zones_used(draft) == [1, 0] and draft.delivered() == 3
}

test "when there's only time for one load, it has as many parcels as it can" {
  draft = best(street(zones: "W,West,08:00,08:20,", parcels: "big,A,45\na,A,20\nb,A,15\nc,A,15"))
  expect draft.delivered() == 3
}

test "a far zone is used when all the near ones are closed" {
  near = List.filled_by(15, i => "W{i},West,08:00,08:20,").join("\n")
  draft = best(street(zones: "{near}\nE,East,07:00,19:00,", parcels: "a,A,50\na2,A,50"))
  expect draft.delivered() == 2 and zones_used(draft)[1] == 15
}

test "no parcel is left out if it could still be added" (seed: u32) {
  problem = Problem(random_day(seed, 8, 3, 25))
  var draft = best_draft(problem, 1)
  for item in draft.left_out(problem) {
    expect not draft.add(problem, [item], problem.addresses[item.address].zones, () => false)
  }
}

// The doors could fill the day twice over, at one parcel to a stop.
test "a full day makes room for a far mailroom that has most of the parcels" {
  var drive = "from,to,seconds,one_way\nDepot,s0,300,\nDepot,Far,3600,\n"
  var walk = "from,to,seconds\nFar,Mailroom,60\n"
  var zones = "zone,place,opens,closes,limit_minutes\nF,Far,07:00,19:00,30\n"
  var parcels = "parcel,address,kg\n"
  for door in 0..100 {
    drive.add("s{door},s{door + 1},120,\n")
    walk.add("s{door},d{door},60\ns{door},s{door + 1},600\n")
    zones.add("Z{door},s{door},07:00,19:00,30\n")
    parcels.add("p{door},d{door},2\n")
  }

  for letter in 0..200 { parcels.add("m{letter},Mailroom,0.1\n") }
  expect best(Files { drive, walk, zones, parcels }, effort: 1).delivered() > 200
}

// There's time for about 70 loops, and the 450 parcels of up to 9 kg would fill about 50.
test "one address's heavy parcels don't crowd out the others' light ones" {
  parcels = List.filled_by(1000, n => "p{n},{["A", "B", "C"][n % 3]},{1 + n % 20}")
  expect best(street(parcels: parcels.join("\n")), effort: 1).delivered() > 450
}
