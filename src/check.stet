// Tests a finished plan against rules.stet. It shares no tables and no timing code with the search.
import ./day { Day, Zone }
import ./network { Network, Place }
import ./plan { Call, Loop, Plan, Stop }
import ./reasons
import ./rules

pub fn is_sound(day: Day, plan: Plan) -> Bool {
  claim result == rules.is_sound(day, plan)

  lists_each_parcel_once(day, plan)
    and plan.stops.all(stop => is_sound_stop(day, stop))
    and stays_away(day, plan.stops)
    and can_be_driven(day, plan)
    and reasons.are_true(day, plan)
}

fn is_sound_stop(day: Day, stop: Stop) -> Bool {
  claim result == rules.is_sound_stop(day, stop)

  zone = day.zones.get(stop.zone) else return false
  zone.sign.windows.any(window => window.allows(stop.parks, stop.leaves))
    and holds_its_loops(day, stop)
    and stop.loops.any(walk => walk.calls.any(call => not call.parcels.is_empty()))
    and stop.loops.all(walk => is_round_trip(day, zone.place, walk) and fits_hand_truck(day, walk))
    and stop.loops.all(walk => keeps_to_hours(day, walk))
}

fn lists_each_parcel_once(day: Day, plan: Plan) -> Bool {
  claim result == rules.lists_each_parcel_once(day, plan)

  for parcel in 0..day.parcels.size {
    var times = plan.undeliverable.count(left => left.parcel == parcel)
    for stop in plan.stops { times += times_at_stop(stop, parcel) }
    if times != 1 { return false }
  }

  true
}

fn times_at_stop(stop: Stop, parcel: Int) -> Int {
  claim result == rules.times_at_stop(stop, parcel)

  var times = 0
  for walk in stop.loops {
    for call in walk.calls { times += call.parcels.count(each => each == parcel) }
  }

  times
}

fn fits_hand_truck(day: Day, walk: Loop) -> Bool {
  claim result == rules.fits_hand_truck(day, walk)

  var grams: i128 = 0
  for call in walk.calls {
    for parcel in call.parcels { grams += day.parcels[parcel].weight.units }
  }

  grams <= day.shift.capacity.units
}

fn is_round_trip(day: Day, van: Place, walk: Loop) -> Bool {
  claim result == rules.is_round_trip(day, van, walk)

  var here = van, now = walk.starts + day.shift.load
  for call in walk.calls {
    if not is_delivery(day, call) { return false }
    if not is_trip(day.walk, call.route, here, call.place, call.begins - now) { return false }
    here = call.place
    now = call.begins + day.shift.handover
  }

  is_trip(day.walk, walk.way_back, here, van, walk.ends - now)
}

fn is_delivery(day: Day, call: Call) -> Bool {
  claim result == rules.is_delivery(day, call)

  call.parcels.all(id => day.parcels.get(id) is some(parcel) and parcel.place == call.place)
}

fn keeps_to_hours(day: Day, walk: Loop) -> Bool {
  claim result == rules.keeps_to_hours(day, walk)

  walk.calls.all(call => {
    day.hours_at(call.place).any(open => open.allows(call.begins, call.begins + day.shift.handover))
  })
}

fn stays_away(day: Day, stops: [Stop]) -> Bool {
  claim result == rules.stays_away(day, stops)

  for at, stop in stops {
    for earlier in stops[..at] {
      if earlier.zone == stop.zone and stop.parks - earlier.leaves < day.shift.away { return false }
    }
  }

  true
}

fn holds_its_loops(day: Day, stop: Stop) -> Bool {
  claim result == rules.holds_its_loops(day, stop)

  for at, walk in stop.loops {
    if walk.starts < stop.parks + day.shift.park or walk.ends > stop.leaves { return false }
    if at > 0 and walk.starts < stop.loops[at - 1].ends { return false }
  }

  true
}

fn can_be_driven(day: Day, plan: Plan) -> Bool {
  claim result == rules.can_be_driven(day, plan)

  if plan.departs < day.shift.starts or plan.returns > day.shift.ends { return false }
  var here = day.depot, now = plan.departs
  for stop in plan.stops {
    zone = day.zones.get(stop.zone) else return false
    if not is_trip(day.drive, stop.route, here, zone.place, stop.parks - now) { return false }
    here = zone.place
    now = stop.leaves
  }

  is_trip(day.drive, plan.way_home, here, day.depot, plan.returns - now)
}

fn is_trip(network: Network, route: [Size], from: Place, to: Place, seconds: Int) -> Bool {
  claim result == rules.is_trip(network, route, from, to, seconds)

  var here = from, taken = 0
  for id in route {
    link = network.links.get(id) else return false
    if link.from != here { return false }
    here = link.to
    taken += link.seconds
  }

  here == to and taken <= seconds
}
