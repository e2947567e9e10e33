// The rules that a plan has to keep, numbered as in NOTES.md. Nothing here runs: check.stet tests
// a plan, and is proved to accept just those that keep these rules.
import ./clock { Time, day_seconds }
import ./day { Day, ParcelId, Shift, Zone, ZoneId }
import ./network { Network, Place }
import ./plan { Call, Loop, Plan, Stop, Undeliverable }
import ./sign
import ./time_window { Window, all_day }

pub spec fn is_sound(day: Day, plan: Plan) -> Bool {
  lists_each_parcel_once(day, plan)
    and (every stop in plan.stops { is_sound_stop(day, stop) })
    and stays_away(day, plan.stops)
    and can_be_driven(day, plan)
    and every left in plan.undeliverable { has_true_reason(day, plan.stops, left) }
}

pub spec fn is_sound_stop(day: Day, stop: Stop) -> Bool {
  stop.zone < day.zones.size
    and obeys_sign(day.zones[stop.zone], stop)
    and holds_its_loops(day, stop)
    and delivers_something(stop)
    and every walk in stop.loops {
      fits_hand_truck(day, walk)
        and is_round_trip(day, day.zones[stop.zone].place, walk)
        and keeps_to_hours(day, walk)
    }
}

// Rule 1. Every parcel is in exactly one loop, or is listed once as undeliverable.
pub spec fn lists_each_parcel_once(day: Day, plan: Plan) -> Bool {
  every parcel in 0..day.parcels.size {
    times_loaded(plan, parcel) + times_listed(plan, parcel) == 1
  }
}

pub spec fn times_listed(plan: Plan, parcel: Int) -> Int {
  plan.undeliverable.count(left => left.parcel == parcel)
}

pub spec fn times_loaded(plan: Plan, parcel: Int) -> Int {
  claim every stop in plan.stops { times_at_stop(stop, parcel) <= result }

  plan.stops.sum(stop => times_at_stop(stop, parcel))
}

pub spec fn times_at_stop(stop: Stop, parcel: Int) -> Int {
  claim every walk in stop.loops { times_in_loop(walk, parcel) <= result }
  claim result >= 0

  stop.loops.sum(walk => times_in_loop(walk, parcel))
}

pub spec fn times_in_loop(walk: Loop, parcel: Int) -> Int {
  claim every call in walk.calls {
    if call.parcels.any(each => each == parcel) { result > 0 }
  }

  claim result >= 0

  walk.calls.sum(call => call.parcels.count(each => each == parcel))
}

// Rule 2. No loop overloads the hand truck.
pub spec fn fits_hand_truck(day: Day, walk: Loop) -> Bool {
  walk.calls.sum(call => call.parcels.sum(parcel => grams(day, parcel))) <= day.shift.capacity.units
}

// `is_delivery` rules out a parcel that doesn't exist.
pub spec fn grams(day: Day, parcel: ParcelId) -> Int {
  if parcel < day.parcels.size { day.parcels[parcel].weight.units } else { 0 }
}

// Rule 3. A loop starts at the van, takes each parcel to its address, and ends back at the van.
pub spec fn is_round_trip(day: Day, van: Place, walk: Loop) -> Bool {
  (every i, call in walk.calls {
    is_delivery(day, call) and reaches(day, van, walk, i, call.route, call.place, call.begins)
  }) and reaches(day, van, walk, walk.calls.size, walk.way_back, van, walk.ends)
}

pub spec fn is_delivery(day: Day, call: Call) -> Bool {
  every parcel in call.parcels {
    parcel < day.parcels.size and day.parcels[parcel].place == call.place
  }
}

// Whether the driver, having made `done` of the loop's calls, can walk this route to `to` in time.
pub spec fn reaches(
  day: Day,
  van: Place,
  walk: Loop,
  done: Int,
  route: [Size],
  to: Place,
  by: Int,
) -> Bool {
  if 1 <= done <= walk.calls.size {
    last = walk.calls[done - 1]
    is_trip(day.walk, route, last.place, to, by - last.begins - day.shift.handover)
  } else {
    is_trip(day.walk, route, van, to, by - walk.starts - day.shift.load)
  }
}

// Rule 4. The van is in a zone only during its hours, and within its time limit.
pub spec fn obeys_sign(zone: Zone, stop: Stop) -> Bool {
  is_allowed(zone.sign.windows, stop.parks, stop.leaves)
}

pub spec fn is_allowed(windows: [Window], parks: Int, leaves: Int) -> Bool {
  any window in windows {
    window.opens <= parks <= leaves <= window.closes
      and if window.limit is some(limit) { leaves - parks <= limit }
  }
}

// Nor does it get around the limit by pulling out and coming straight back.
pub spec fn stays_away(day: Day, stops: [Stop]) -> Bool {
  every later in 0..stops.size {
    every earlier in 0..later {
      if stops[earlier].zone == stops[later].zone {
        stops[later].parks >= stops[earlier].leaves + day.shift.away
      }
    }
  }
}

// Rule 5. The times can be kept. The loops come one after another while the van is parked.
pub spec fn holds_its_loops(day: Day, stop: Stop) -> Bool {
  every i, walk in stop.loops {
    stop.parks + day.shift.park <= walk.starts
      and walk.ends <= stop.leaves
      and if i > 0 { stop.loops[i - 1].ends <= walk.starts }
  }
}

// The van gets from the depot to each stop in turn, and back, within the shift.
pub spec fn can_be_driven(day: Day, plan: Plan) -> Bool {
  day.shift.starts <= plan.departs
    and plan.returns <= day.shift.ends
    and (every i, stop in plan.stops {
      stop.zone < day.zones.size
        and drives(day, plan, i, stop.route, day.zones[stop.zone].place, stop.parks)
    })
    and drives(day, plan, plan.stops.size, plan.way_home, day.depot, plan.returns)
}

// Whether the van, having made `done` of its stops, can drive this route to `to` in time.
pub spec fn drives(day: Day, plan: Plan, done: Int, route: [Size], to: Place, by: Int) -> Bool {
  if 1 <= done <= plan.stops.size {
    last = plan.stops[done - 1]
    last.zone < day.zones.size
      and is_trip(day.drive, route, day.zones[last.zone].place, to, by - last.leaves)
  } else {
    is_trip(day.drive, route, day.depot, to, by - plan.departs)
  }
}

// Whether the route's links join up, lead from one place to the other, and take at most this long.
pub spec fn is_trip(network: Network, route: [Size], from: Place, to: Place, seconds: Int) -> Bool {
  (every i, link in route {
    link < network.links.size and network.links[link].from == place_after(network, route, from, i)
  })
    and place_after(network, route, from, route.size) == to
    and route_seconds(network, route) <= seconds
}

pub spec data Way { links: List<Size> }

// Whether any route at all leads from one place to the other in this long.
pub spec fn is_within(network: Network, from: Place, to: Place, seconds: Int) -> Bool {
  claim if result { seconds >= 0 }

  any way: Way { is_trip(network, way.links, from, to, seconds) }
}

pub spec fn place_after(network: Network, route: [Size], from: Place, steps: Int) -> Place {
  if 1 <= steps <= route.size and route[steps - 1] < network.links.size {
    network.links[route[steps - 1]].to
  } else {
    from
  }
}

pub spec fn route_seconds(network: Network, route: [Size]) -> Int {
  claim result >= 0

  route.sum(link => link_seconds(network, link))
}

pub spec fn link_seconds(network: Network, link: Size) -> Int {
  if link < network.links.size { network.links[link].seconds } else { 0 }
}

// Rule 6. An undeliverable parcel's reason is the first thing that stands in its way.
pub spec fn has_true_reason(day: Day, stops: [Stop], left: Undeliverable) -> Bool {
  parcel = day.parcels.get(left.parcel) else return false
  if parcel.weight > day.shift.capacity { return left.reason is :too_heavy }
  place = parcel.place else return left.reason is :unknown_address
  if not has_walk_from_zone(day, place) { return left.reason is :no_walk }
  if not has_drive_and_walk(day, place) { return left.reason is :no_drive }
  if not has_room_after(day, [], place, all_day) { return left.reason is :no_legal_stay }
  if not has_room_after(day, [], place, hours_at(day, place)) { return left.reason is :closed }

  // It could be delivered alone. A better plan might fit it in, but this one has no time to spare.
  left.reason is :day_is_full and not has_room_after(day, stops, place, hours_at(day, place))
}

// So that it's deliveries that fill a day, and not stops with nothing to do.
pub spec fn delivers_something(stop: Stop) -> Bool {
  any walk in stop.loops {
    any call in walk.calls { call.parcels.size > 0 }
  }
}

pub spec fn has_walk_from_zone(day: Day, place: Place) -> Bool {
  any zone in day.zones { is_within(day.walk, zone.place, place, day_seconds) }
}

pub spec fn has_drive_and_walk(day: Day, place: Place) -> Bool {
  any zone in day.zones {
    is_within(day.drive, day.depot, zone.place, day_seconds)
      and is_within(day.drive, zone.place, day.depot, day_seconds)
      and is_within(day.walk, zone.place, place, day_seconds)
  }
}

// Whether the van, having made these stops, could make one more for this address alone, if it had
// these hours.
pub spec fn has_room_after(day: Day, stops: [Stop], place: Place, hours: [Window]) -> Bool {
  any zone in 0..day.zones.size { can_serve_after(day, stops, zone, place, hours) }
}

// The times of a stop that has just one handover.
pub data Visit { parks: Time, begins: Time, leaves: Time }

pub spec fn can_serve_after(
  day: Day,
  stops: [Stop],
  zone: ZoneId,
  place: Place,
  hours: [Window],
) -> Bool {
  any visit: Visit {
    can_stay_after(day, stops, zone, visit.parks, visit.leaves)
      and is_allowed(hours, visit.begins, visit.begins + day.shift.handover)
      and is_within(day.walk, day.zones[zone].place, place, walk_seconds(day.shift, visit))
  }
}

// The walk there has to fit both before and after the handover, since the walk back takes as long.
pub spec fn walk_seconds(shift: Shift, visit: Visit) -> Int {
  min(
    visit.begins - visit.parks - shift.park - shift.load,
    visit.leaves - visit.begins - shift.handover,
  )
}

// Whether the van could get to this stay after these stops, obey the sign, and be back in time.
pub spec fn can_stay_after(day: Day, stops: [Stop], id: ZoneId, parks: Int, leaves: Int) -> Bool {
  zone = day.zones.get(id) else return false
  can_get_there = if stops.last() is some(last) {
    last.zone < day.zones.size
      and is_within(day.drive, day.zones[last.zone].place, zone.place, parks - last.leaves)
  } else {
    is_within(day.drive, day.depot, zone.place, parks - day.shift.starts)
  }

  can_get_there
    and (every stop in stops {
      if stop.zone == id { parks >= stop.leaves + day.shift.away }
    })
    and is_allowed(zone.sign.windows, parks, leaves)
    and is_within(day.drive, zone.place, day.depot, day.shift.ends - leaves)
}

// Rule 7. Each handover lies within its address's hours.
pub spec fn keeps_to_hours(day: Day, walk: Loop) -> Bool {
  every call in walk.calls {
    is_allowed(hours_at(day, call.place), call.begins, call.begins + day.shift.handover)
  }
}

pub spec fn hours_at(day: Day, place: Place) -> [Window] {
  if day.hours.get(place) is some(sign) { sign.windows } else { all_day }
}

// What follows states the harms that the rules are there to prevent, and shows that they do.

// Whenever an officer comes by, the zone is open and the van hasn't been there too long.
pub proof fn no_ticket(day: Day, plan: Plan, stop: Stop, now: Int) {
  require is_sound(day, plan), plan.stops.has(stop), stop.parks <= now <= stop.leaves
  claim any window in day.zones[stop.zone].sign.windows {
    window.opens <= now <= window.closes
      and if window.limit is some(limit) { now - stop.parks <= limit }
  }
}

// The officer goes by the rows on the sign. One of them covers each second of the stay, and the
// whole stay is within the limit of any that does.
pub proof fn no_row_is_broken(day: Day, plan: Plan, stop: Stop, now: Int) {
  require is_sound(day, plan), plan.stops.has(stop), stop.parks <= now < stop.leaves

  spec rows = day.zones[stop.zone].sign.rows
  claim any row in rows { row.covers(now) }
  claim every row in rows {
    if row.covers(now) and row.limit is some(limit) { stop.leaves - stop.parks <= limit }
  }

  sign.windows_match_rows(day.zones[stop.zone].sign, stop.parks, stop.leaves)
}

// The sheet drops the seconds. A van that comes and goes at the printed times is legal too.
pub proof fn printed_times_are_legal(day: Day, plan: Plan, stop: Stop) {
  require is_sound(day, plan), day.has_signs_in_minutes(), plan.stops.has(stop)

  spec rows = day.zones[stop.zone].sign.rows
  claim sign.rows_allow(rows, clock.on_watch(stop.parks), clock.on_watch(stop.leaves))

  prove is_sound_stop(day, stop)
  if stop.parks < stop.leaves {
    sign.windows_match_rows(day.zones[stop.zone].sign, stop.parks, stop.leaves)
  }
}

// The shopkeeper goes by the rows of the hours file. One of them covers each second of a handover.
pub proof fn no_door_is_closed(day: Day, plan: Plan, stop: Stop, walk: Loop, call: Call, now: Int) {
  require is_sound(day, plan), plan.stops.has(stop), stop.loops.has(walk), walk.calls.has(call)
  require call.begins <= now < call.begins + day.shift.handover
  claim if day.hours.get(call.place) is some(hours) {
    any row in hours.rows { row.covers(now) }
  }

  prove keeps_to_hours(day, walk)

  if day.hours.get(call.place) is some(hours) {
    sign.windows_match_rows(hours, call.begins, call.begins + day.shift.handover)
  }
}

// The van is never due at a stop before it has left the last one.
pub proof fn never_in_two_places(day: Day, plan: Plan) {
  require is_sound(day, plan)
  claim every i in 1..plan.stops.size { plan.stops[i - 1].leaves <= plan.stops[i].parks }
}

// The driver is never told to leave behind a parcel that's also on a loop's list.
pub proof fn undeliverable_is_never_loaded(day: Day, plan: Plan, left: Undeliverable) {
  require is_sound(day, plan), plan.undeliverable.has(left)
  claim every stop in plan.stops {
    every walk in stop.loops {
      every call in walk.calls { not call.parcels.has(left.parcel) }
    }
  }

  prove times_listed(plan, left.parcel) >= 1
}
