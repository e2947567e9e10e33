import ./doors { Doors }
import ./input { Files }
import ./problem { Address }
import ./samples { at, day_of, random_timed_day, street, with_hours, with_promises }

fn filled(files: Files) -> Draft {
  problem = Problem(day_of(files))
  var draft = Draft.empty(problem)
  draft.fill(problem)
  draft
}

// The parcels of each loop, for each stop.
fn Draft.layout(self) -> Text {
  "{@loads.map(loads => loads.map(load => load.items.map(item => item.parcel).sorted()))}"
}

test "neighbors share a loop, and a distant address gets its own stop" {
  draft = filled(street())
  expect draft.layout() == "[[[0, 1]], [[2]]]"
  expect draft.timetable.stays.map(stay => stay.zone) == [0, 1]
  expect draft.timetable.returns == at("08:42")
}

test "the driver reloads if the hand truck is full" {
  expect filled(street(parcels: "a,A,20\nb,B,30")).layout() == "[[[0, 1]]]"
  expect filled(street(parcels: "a,A,20\nb,B,30.001")).layout() == "[[[0], [1]]]"
}

test "a second parcel for an address takes no more time" {
  expect filled(street(parcels: "a,A,1\nb,B,1\na2,A,1")).timetable
    == filled(street(parcels: "a,A,1\nb,B,1")).timetable
}

test "the van comes back later if a reload would break the time limit" {
  draft = filled(street(zones: "W,West,07:00,19:00,12", parcels: "a,A,50\na2,A,50"))
  expect draft.timetable.stays.map(stay => stay.parks) == [at("08:10"), at("08:48")]
}

test "a parcel is left out if there's no room for it" {
  files = street(zones: "W,West,08:00,08:20,", parcels: "a,A,40\na2,A,40\na3,A,10")
  expect filled(files).delivered() == 2
  expect filled(files).left_out(Problem(day_of(files))).map(item => item.parcel) == [1]
}

// It takes 10 minutes to drive each way, and 8 to serve A.
test "parcels are only added if they're within the budget" {
  problem = Problem(day_of(street(parcels: "a,A,10")))
  Address { items, zones, .. } = problem.addresses[0]
  var draft = Draft.empty(problem)
  expect not draft.add(problem, items, zones, () => false, budget: 28 * 60 - 1)
  expect draft.add(problem, items, zones, () => false, budget: 28 * 60)
}

test "withdrawing an address takes all its parcels, and the loops and stops that they needed" {
  files = street(parcels: "a,A,30\nb,B,10\nc,C,10\na2,A,30")
  var draft = filled(files)
  draft.withdraw(Problem(day_of(files)), [0, 2])
  expect draft.layout() == "[[[1]]]"
  expect draft.timetable == filled(street(parcels: "b,B,10")).timetable
}

fn Draft.zones(self) -> List<ZoneId> { @timetable.stays.map(stay => stay.zone) }

test "an empty stay attracts parcels, and is dropped if it gets none" {
  problem = Problem(day_of(street(parcels: "b,B,10")))
  var draft = Draft.empty(problem)
  draft.add_empty_stay(problem, 0)
  draft.add_empty_stay(problem, 1)
  draft.fill(problem)
  expect draft.zones() == [0, 1] and draft.layout() == "[[[0]], []]"
  draft.drop_empty_stays(problem)
  expect draft.zones() == [0]
}

test "stays keep their loops when they're reversed" {
  reversed = filled(street()).reordered(Problem(day_of(street())), 0, 2, is_reversed: true)
  expect reversed?.zones() == [1, 0] and reversed?.layout() == "[[[2]], [[0, 1]]]"
}

test "a stay can move to another zone, if its loops fit that zone's limit" {
  files = street(zones: "W,West,07:00,19:00,15\nE,East,07:00,19:00,")
  problem = Problem(day_of(files))
  moved = filled(files).reparked(problem, 0, 1) else panic("East has no limit")
  expect moved.zones() == [1, 1] and moved.delivered() == 3
  expect filled(files).reparked(problem, 1, 0) is none
}

// The parcels in the order that they're handed over.
fn Draft.order(self) -> List<Size> {
  @loads.flat_map(loads => loads.flat_map(load => load.items.map(item => item.parcel)))
}

test "a call goes where it keeps its promise, and the others" {
  expect filled(with_promises(street(), "a,A,1,\nb,B,1,08:18")).order() == [1, 0]
  expect filled(with_promises(street(), "a,A,1,08:17\nb,B,1,")).order() == [0, 1]
  expect filled(with_promises(street(), "a,A,50,\nb,B,50,08:18")).order() == [1, 0]
}

test "a door that opens late is called at last" {
  files = street(parcels: "a,A,1\nb,B,1")
  expect filled(with_hours(files, "A,08:20,17:00")).order() == [1, 0]
  expect filled(with_hours(files, "B,08:20,17:00")).order() == [0, 1]
}

test "a parcel isn't added at the cost of a promise, but may be late itself" {
  files = with_hours(with_promises(street(), "a,A,1,08:17\nb,B,1,"), "B,08:00,08:18")
  expect filled(files).order() == [0]

  both = filled(with_promises(street(), "a,A,1,08:17\nb,B,1,08:18"))
  expect both.delivered() == 2 and both.kept() == 1
}

test "on a day of only the promised parcels, none goes late" {
  files = with_promises(street(), "a,A,1,08:17\nb,B,1,08:18\nc,C,1,")
  problem = Problem(day_of(files)).promised_only()
  var draft = Draft.empty(problem)
  draft.fill(problem)
  expect draft.order() == [0]
}

test "a parcel that's spared isn't withdrawn" {
  files = street(parcels: "a,A,30\nb,B,10\na2,A,30")
  var draft = filled(files)
  draft.withdraw(Problem(day_of(files)), [0, 1], spared: Set.of([Size(2)]))
  expect draft.order() == [2]
}

test "loops follow the parcels file, unless their order matters" {
  promise = each("", "08:30", "08:18")
  files = with_promises(street(), "a,A,50,\nb,B,50,{promise}")
  var draft = filled(files)
  draft.sort_loops(Problem(day_of(files)))
  expect draft.order() == if promise == "08:18" { [1, 0] } else { [0, 1] }
}

test "a stay's doors are those of its loops, however the parcels were added" (seed: u32) {
  problem = Problem(random_timed_day(seed, 6, 3, 20))
  var draft = Draft.empty(problem)
  draft.fill(problem)
  stays =
    List.filled_by(draft.loads.size, at => stay_for(problem, draft.zones()[at], draft.loads[at]))
  afresh = Timetable.of(problem, stays) else panic("the draft fits the day")
  expect afresh.stays.map(stay => Stay { ..stay, doors: Doors() })
    == draft.timetable.stays.map(stay => Stay { ..stay, doors: Doors() })
  expect afresh.stays.map(stay => Set.of(stay.doors.list().map(door => (door.call, door.offset))))
    == draft.timetable.stays.map(
      stay => Set.of(stay.doors.list().map(door => (door.call, door.offset)))
    )
}
