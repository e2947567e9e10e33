import ./check
import ./input { Files }
import ./model { Model }
import ./plan { Reason, Undeliverable }
import ./planner
import ./samples { at, day_of, random_day, random_timed_day, street, with_hours }

// The reasons that the check would accept for the last parcel, if it were left out of this plan.
fn accepted(today: Day, planned: Plan) -> List<Reason> {
  Reason.all.filter(reason => {
    left = Undeliverable { parcel: today.parcels.size - 1, reason }
    are_true(today, Plan { ..planned, undeliverable: [left] })
  })
}

fn idle() -> Plan {
  Plan { departs: at("08:00"), stops: [], way_home: [], returns: at("08:00"), undeliverable: [] }
}

test "the van can't stay at the depot and give one reason for everything" {
  reason = each(Reason.all)
  undeliverable = List.filled_by(3, parcel => Undeliverable { parcel, reason })
  expect not check.is_sound(day_of(street()), Plan { ..idle(), undeliverable })
}

test "only the first obstacle is accepted" {
  files = street(zones: "W,West,07:00,19:00,7", parcels: "a,A,1")
  expect accepted(day_of(files), idle()) == [:no_legal_stay]

  drive = "from,to,seconds,one_way\n" + each("Depot,West,60,yes", "West,Depot,60,yes")
  expect accepted(day_of(Files { ..files, drive }), idle()) == [:no_drive]

  walk = "from,to,seconds\nWest,B,1\nA,C,1"
  expect accepted(day_of(Files { ..files, drive, walk }), idle()) == [:no_walk]
}

// It takes 10 minutes to drive each way, and 8 to serve A.
test "a stay that fits to the second rules out every reason" {
  sign = each("08:10,08:18,", "07:00,19:00,8", "17:42,19:00,", "22:00,08:18,")
  var today = day_of(street(zones: "W,West,{sign}", parcels: "a,A,1"))
  expect accepted(today, idle()).is_empty()
  today.shift.load += 1
  expect accepted(today, idle()) == [:no_legal_stay]
}

test "the day is only full if there's no time for one more stop" {
  zones = "W,West,07:00,19:00,8"
  one_stop = planner.plan_day(day_of(street(zones, parcels: "a,A,50")))
  var today = day_of(street(zones, parcels: "a,A,50\na2,A,50"))
  today.shift.ends = at("09:06")  // The van leaves at 08:18, and can park again at 08:48.
  expect accepted(today, one_stop).is_empty()
  today.shift.ends -= 1
  expect accepted(today, one_stop) == [:day_is_full]
}

// The handover can begin from 08:15 to 11:57, and no stay is legal after noon.
test "an address is only closed if no handover fits, to the second" {
  hours = each("22:00,08:17", "11:57,17:00", "09:00,09:02", "07:00,08:00\nA,10:00,10:02")
  var today =
    day_of(with_hours(street(zones: "W,West,07:00,12:00,10", parcels: "a,A,1"), "A,{hours}"))
  expect accepted(today, idle()).is_empty()
  today.shift.handover += 1
  expect accepted(today, idle()) == [:closed]
  today.shift.handover = 600
  expect accepted(today, idle()) == [:no_legal_stay]
}

test "the day is full if the address closes before one more stop could get there" {
  zones = "W,West,07:00,19:00,10"
  one_stop = planner.plan_day(day_of(street(zones, parcels: "a,A,50")))
  var today = day_of(with_hours(street(zones, parcels: "a,A,50\na2,A,50"), "A,08:00,08:55"))
  expect accepted(today, one_stop).is_empty()
  today.shift.away += 1
  expect accepted(today, one_stop) == [:day_is_full]
}

test "the check accepts the model's reason, and no other" (seed: u32) {
  today = each(random_day(seed, 8, 3, 1), random_timed_day(seed, 8, 3, 1))
  reason = Model(today).reason(0)
  expect accepted(today, idle()) == if reason is :day_is_full { [] } else { List.filled(1, reason) }
}
