// A plan as the driver's sheet gives it: one step after another.
import ./clock { Time }
import ./day { Day, Kilograms, ParcelId, ZoneId }
import ./driver { Driver, after, can_follow }
import ./network { Place, Route }
import ./plan { Call, Loop, Plan, Stop }
import ./rules
import ./time_window { Window }

// A delivery's time is when its handover begins, and that of a walk back is when the walk ends. Any
// other step begins at its time.
pub data Step { time: Time, action: Action }

pub type Action =
  | start
  | drive(route: Route, to: Place, wait: Int)
  | park(number: Int, zone: ZoneId, window: Window)
  | load(number: Int, parcels: List<ParcelId>, weight: Kilograms)
  | deliver(route: Route, place: Place, parcels: List<ParcelId>, wait: Int, hours: Window?)
  | walk_back(route: Route)
  | finish

pub fn of_plan(day: Day, plan: Plan) -> List<Step> {
  proved require rules.is_sound(day, plan)

  // The driver can take each step in turn, and the last is to finish at the depot.
  claim can_follow(day, result)
  claim result.last() is some(last) and last.action is :finish

  // Rule 1, for the parcels that the steps say to take.
  claim every parcel in 0..day.parcels.size {
    after(day, result).taken.count(each => each == parcel) + rules.times_listed(plan, parcel) == 1
  }

  var steps = List<Step>(), leaves = plan.departs
  add(edit steps, day, plan.departs, :start)
  for at, stop in plan.stops {
    // The driver has got this far, and is ready to pull out.
    invariant can_follow(day, steps) and can_leave(after(day, steps), leaves)
    invariant leaves == if at == 0 { plan.departs } else { plan.stops[at - 1].leaves }
    invariant if at == 0 {
      after(day, steps).place == day.depot
    } else {
      plan.stops[at - 1].zone < day.zones.size
        and after(day, steps).place == day.zones[plan.stops[at - 1].zone].place
    }

    invariant has_left(after(day, steps).departures_by(leaves), plan.stops[..at])
    invariant every parcel: ParcelId {
      times_taken(day, steps, parcel)
        == plan.stops[..at].sum(done => rules.times_at_stop(done, parcel))
    }

    add_drive(edit steps, day, leaves, stop.route, day.zones[stop.zone].place, stop.parks)
    add_stop(edit steps, day, at + 1, stop)
    leaves = stop.leaves
  }

  add_drive(edit steps, day, leaves, plan.way_home, day.depot, plan.returns)
  add(edit steps, day, plan.returns, :finish)
  steps
}

spec fn times_taken(day: Day, steps: [Step], parcel: Int) -> Int {
  after(day, steps).taken.count(each => each == parcel)
}

spec fn has_left(departures: [driver.Departure], stops: [Stop]) -> Bool {
  departures.size == stops.size and every at, gone in departures {
    gone.zone == stops[at].zone and gone.time == stops[at].leaves
  }
}

spec fn can_leave(now: Driver, time: Int) -> Bool {
  not now.is_walking
    and now.free <= time
    and if now.stay is some(stay) { rules.is_allowed([stay.window], stay.parks, time) }
}

// Every step is added here, so each has to be one that the driver can take.
fn add(edit steps: List<Step>, day: Day, time: Time, action: Action) {
  spec step = Step { time, action }
  proved require can_follow(day, steps) and after(day, steps).can_take(day, step)
  claim can_follow(day, steps) and steps.last() == step
  claim after(day, steps) == after(day, old steps).after(day, step)

  steps.push(Step { time, action })
}

// Any wait comes before `arrives`.
fn add_drive(
  edit steps: List<Step>,
  day: Day,
  leaves: Time,
  route: Route,
  to: Place,
  arrives: Time,
) {
  spec before = after(day, old steps)
  proved require can_follow(day, steps) and can_leave(before, leaves)
  proved require rules.is_trip(day.drive, route, before.place, to, arrives - leaves)
  claim can_follow(day, steps)
  claim after(day, steps) == Driver {
    ..before,
    place: to,
    free: arrives,
    stay: none,
    departures: before.departures_by(leaves),
  }

  wait = arrives - leaves - day.drive.seconds(route)
  add(edit steps, day, leaves, :drive(route, to, wait))
}

fn add_stop(edit steps: List<Step>, day: Day, number: Int, stop: Stop) {
  spec before = after(day, old steps)
  proved require can_follow(day, steps) and rules.is_sound_stop(day, stop)
  proved require before.stay is none and not before.is_walking and before.free == stop.parks
  proved require stop.zone < day.zones.size and before.place == day.zones[stop.zone].place
  proved require every gone in before.departures {
    if gone.zone == stop.zone { stop.parks >= gone.time + day.shift.away }
  }

  claim can_follow(day, steps) and is_parked(after(day, steps), before, stop)
  claim after(day, steps).free <= stop.leaves
  claim every parcel: ParcelId {
    times_taken(day, steps, parcel)
      == times_taken(day, old steps, parcel) + rules.times_at_stop(stop, parcel)
  }

  spec earlier = steps
  window = day.zones[stop.zone].sign.windows.first_where(
    each => each.allows(stop.parks, stop.leaves)
  ) else panic("a sound plan obeys the signs")
  add(edit steps, day, stop.parks, :park(number, stop.zone, window))
  for at, walk in stop.loops {
    invariant can_follow(day, steps) and is_parked(after(day, steps), before, stop)
    invariant after(day, steps).free == if at == 0 { stop.parks } else { stop.loops[at - 1].ends }
    invariant every parcel: ParcelId {
      times_taken(day, steps, parcel)
        == times_taken(day, earlier, parcel)
          + stop.loops[..at].sum(done => rules.times_in_loop(done, parcel))
    }

    add_loop(edit steps, day, at + 1, walk)
  }
}

// Whether the driver is at the van during this stop, having got to it as `arrived`.
spec fn is_parked(now: Driver, arrived: Driver, stop: Stop) -> Bool {
  not now.is_walking
    and now.place == arrived.place
    and now.departures == arrived.departures
    and now.stay is some(stay)
    and stay.zone == stop.zone
    and stay.parks == stop.parks
    and rules.is_allowed([stay.window], stop.parks, stop.leaves)
}

fn add_loop(edit steps: List<Step>, day: Day, number: Int, walk: Loop) {
  spec before = after(day, old steps)
  proved require can_follow(day, steps) and not before.is_walking and before.free <= walk.starts
  proved require before.stay is some(stay) and stay.parks + day.shift.park <= walk.starts
  proved require before.stay is some(stay)
    and stay.zone < day.zones.size
    and before.place == before.van(day)
  proved require rules.fits_hand_truck(day, walk) and rules.is_round_trip(day, before.place, walk)
  proved require rules.keeps_to_hours(day, walk)
  claim can_follow(day, steps)
  claim after(day, steps)
    == Driver { ..before, free: walk.ends, truck: [], taken: before.taken + load_of(walk.calls) }
  claim every parcel: ParcelId {
    times_taken(day, steps, parcel)
      == times_taken(day, old steps, parcel) + rules.times_in_loop(walk, parcel)
  }

  parcels = walk.calls.flat_map(call => call.parcels)
  weight = parcels.sum(parcel => day.parcels[parcel].weight)
  proof load_adds_up(day, walk.calls)
  add(edit steps, day, walk.starts, :load(number, parcels, weight))
  spec loaded = after(day, steps)
  var free = walk.starts + day.shift.load
  for at, call in walk.calls {
    invariant can_follow(day, steps)
    invariant after(day, steps) == Driver {
      ..loaded,
      place: if at == 0 { loaded.place } else { walk.calls[at - 1].place },
      free,
      truck: load_of(walk.calls[at..]),
    }

    invariant free
      == if at == 0 { loaded.free } else { walk.calls[at - 1].begins + day.shift.handover }

    prove load_of(walk.calls[at..]) == call.parcels + load_of(walk.calls[at + 1..])
    wait = call.begins - free - day.walk.seconds(call.route)
    hours = hours_shown(day, call)
    add(edit steps, day, call.begins, :deliver(call.route, call.place, call.parcels, wait, hours))
    free = call.begins + day.shift.handover
  }

  add(edit steps, day, walk.ends, :walk_back(walk.way_back))
}

// The joined hours that the call falls in, or none if its address is always open.
fn hours_shown(day: Day, call: Call) -> Window? {
  sign = try day.hours.get(call.place)
  open = sign.windows.first_where(
    each => each.allows(call.begins, call.begins + day.shift.handover)
  ) else panic("a sound plan keeps to the hours")
  open
}

spec fn load_of(calls: [Call]) -> [ParcelId] { calls.flat_map(call => call.parcels) }

proof fn load_adds_up(day: Day, calls: [Call]) {
  claim load_of(calls).sum(parcel => rules.grams(day, parcel))
    == calls.sum(call => call.parcels.sum(parcel => rules.grams(day, parcel)))
  claim every parcel: ParcelId {
    load_of(calls).count(each => each == parcel)
      == calls.sum(call => call.parcels.count(each => each == parcel))
  }

  if calls.size > 0 { load_adds_up(day, calls[..calls.size - 1]) }
}
