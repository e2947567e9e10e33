import ./late
import ./steps
import ./model { Model, Score }
import ./samples { at, day_of, random_day, random_timed_day, street }

test "a plan has the time of every call" {
  planned = plan_day(day_of(street(parcels: "a,A,10\nc,C,10\nc2,C,10")))
  expect (planned.departs, planned.returns) == (at("08:00"), at("08:38"))
  expect planned.stops.map(stop => (stop.parks, stop.leaves))
    == [(at("08:10"), at("08:18")), (at("08:20"), at("08:28"))]
  expect planned.stops[1].loops[0].calls.map(call => (call.begins, call.parcels))
    == [(at("08:25"), [1, 2])]
}

test "the van waits at the depot for the first zone to open" {
  planned = plan_day(day_of(street(zones: "W,West,10:00,11:00,", parcels: "a,A,10")))
  expect planned.departs == at("09:50") and planned.stops[0].parks == at("10:00")
}

test "with no parcels, the van stays at the depot" {
  expect plan_day(day_of(street(parcels: ""))) == Plan {
    departs: at("08:00"),
    stops: [],
    way_home: [],
    returns: at("08:00"),
    undeliverable: [],
  }
}

type Few = Int where 1 <= it <= 8
type Parcels = Int where 0 <= it <= 25

test "any town gets a sound plan, with no empty stop or loop" (
  seed: u32,
  corners: Few,
  zone_count: Few,
  parcel_count: Parcels,
) {
  today = if each(false, true) {
    random_timed_day(seed, corners, zone_count, parcel_count)
  } else {
    random_day(seed, corners, zone_count, parcel_count)
  }

  planned = plan_day(today, effort: 1)
  expect check.is_sound(today, planned)
  expect planned.stops.all(
    stop => stop.loops.size > 0 and stop.loops.all(walk => walk.calls.size > 0)
  )
}

test "each undeliverable parcel has the model's reason" (seed: u32, zone_count: Few) {
  today = each(random_day(seed, 8, zone_count, 12), random_timed_day(seed, 8, zone_count, 12))
  model = Model(today)
  for left in plan_day(today, effort: 0).undeliverable {
    expect left.reason == model.reason(left.parcel)
  }
}

fn score(today: Day, planned: Plan) -> Score {
  left_out = planned.undeliverable.count(left => today.parcels[left.parcel].promise is not none)
  missed = left_out + late.parcels(today, steps.of_plan(today, planned)).size
  Score { missed, undelivered: planned.undeliverable.size, returns: planned.returns }
}

// The search doesn't promise the best plan, so these days are fixed and not generated. The last
// three need it to pass over the cheapest place for a parcel, or to try for longer.
test "on tiny days, no plan is better than the one that's found" {
  set_time_limit(120s)
  var reasons = Set<plan.Reason>()
  for seed in List.filled_by(150, i => i) + [306, 463, 661] {
    today = random_day(seed, 5, 3, 5)
    planned = plan_day(today)
    expect (seed, score(today, planned)) == (seed, Model(today).best())
    reasons.extend(planned.undeliverable.map(left => left.reason))
  }

  expect reasons == Set.of(plan.Reason.all.filter(reason => reason is not :closed))
}

test "nor is one better on tiny days with hours and promises" {
  set_time_limit(120s)
  var reasons = Set<plan.Reason>()
  for seed in 0..150 {
    today = random_timed_day(seed, 5, 3, 5)
    planned = plan_day(today)
    expect (seed, score(today, planned)) == (seed, Model(today).best())
    reasons.extend(planned.undeliverable.map(left => left.reason))
  }

  expect reasons.size == plan.Reason.all.size
}
