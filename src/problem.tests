import ./input { Files }
import ./samples { at, day_of, shift, street, with_hours, with_promises }

fn reasons(today: Day) -> List<Reason> { Problem(today).undeliverable.map(left => left.reason) }

test "an address has its parcels, its zones and its walks" {
  problem = Problem(day_of(street(parcels: "c1,C,30\nb,B,5\nc2,C,10")))
  expect problem.addresses[0].items.map(item => item.parcel) == [2, 0]
  expect problem.addresses[0].zones == [1, 0] and problem.addresses[1].zones == [0, 1]
  expect problem.addresses[0].to_zones == [720, 60]
  expect problem.addresses[0].to_addresses == [0, 600]
  expect problem.drive(0, 1) == 120 and problem.drive(1, 0) == 1200
  expect problem.drive(problem.depot(), 1) == 600
}

test "an address that can't be served is left out of the tables" {
  problem = Problem(day_of(street(zones: "W,West,07:00,19:00,15", parcels: "c,C,1\na,A,1\nb,B,1")))
  expect problem.undeliverable == [Undeliverable { parcel: 0, reason: :no_legal_stay }]
  expect problem.addresses.map(address => address.to_addresses) == [[0, 60], [60, 0]]
  expect problem.addresses[1].items == [Item { parcel: 2, address: 1, weight: 1 }]
}

test "a parcel may weigh just what the hand truck holds" {
  expect reasons(day_of(street(parcels: "a,A,50\nb,B,50.001\nc,Nowhere,1")))
    == [:too_heavy, :unknown_address]
}

test "a parcel needs a walk from a zone that the van can get to and from" {
  files = street(zones: "W,West,07:00,19:00,30", parcels: "a,A,1")
  expect reasons(day_of(street(zones: "", parcels: "a,A,1"))) == [:no_walk]
  expect reasons(day_of(Files { ..files, walk: "from,to,seconds\nWest,B,1\nA,C,1" })) == [:no_walk]

  drive = "from,to,seconds,one_way\n" + each("Depot,West,60,yes", "West,Depot,60,yes")
  expect reasons(day_of(Files { ..files, drive })) == [:no_drive]
}

// It takes 10 minutes to drive each way, and 8 to serve A.
test "the stay has to fit the zone's hours, its limit and the shift" {
  expect reasons(day_of(street(zones: "W,West,08:10,08:18,8", parcels: "a,A,1"))).is_empty()
  expect reasons(day_of(street(zones: "W,West,17:42,19:00,", parcels: "a,A,1"))).is_empty()

  sign = each("07:00,19:00,7", "07:00,08:17,", "12:00,12:07,", "17:43,19:00,")
  expect reasons(day_of(street(zones: "W,West,{sign}", parcels: "a,A,1"))) == [:no_legal_stay]
}

// From West, a handover at A can begin from 08:15 to 09:57.
test "an address is closed if only its hours stand in the way" {
  files = street(zones: "W,West,07:00,10:00,8\nE,East,07:00,19:00,8", parcels: "a,A,1\nb,B,1")
  expect reasons(day_of(with_hours(files, "A,{each("22:00,08:17", "09:57,17:00")}")))
    == [:no_legal_stay]

  hours = each("22:00,08:16", "09:58,17:00", "09:00,09:01")
  expect reasons(day_of(with_hours(files, "A,{hours}\nB,{hours}"))) == [:closed, :no_legal_stay]
}

test "hours and promises only make time matter if they could rule something out" {
  (hours, promise, is_timed) = each(
    ("08:00,18:00", "18:00", false),
    ("08:01,18:00", "", true),
    ("08:00,17:59", "", true),
    ("00:00,24:00", "17:59", true),
  )
  problem = Problem(day_of(with_hours(with_promises(street(), "a,A,1,{promise}"), "A,{hours}")))
  expect problem.is_timed(problem.addresses[0].items[0]) == is_timed
}

test "a promise is left off if it couldn't be kept even alone" {
  files = with_promises(street(), "a,A,1,08:16\na2,A,1,08:17\nc,C,1,09:01\nc2,C,1,09:02")
  problem = Problem(day_of(with_hours(files, "C,09:00,17:00")))
  expect problem.addresses.flat_map(address => address.items.map(item => item.promise))
    == [none, at("08:17"), none, at("09:02")]
}
