// What rule 6 is there to prevent: a parcel that stays behind when a driver could have taken it.
// These compare a plan with every other plan for the same day.
import ./clock { day_seconds }
import ./day { Day, ParcelId }
import ./network { Place }
import ./plan { Loop, Plan, Undeliverable }
import ./rules { Way, is_sound, is_within }
import ./trips

// Unless its reason is that the day is full, no plan at all could deliver the parcel.
pub proof fn no_plan_delivers(day: Day, plan: Plan, left: Undeliverable, other: Plan) {
  require day.has_two_way_walks(), is_sound(day, plan), is_sound(day, other)
  require plan.undeliverable.has(left), left.reason is not :day_is_full
  claim every stop in other.stops {
    every walk in stop.loops {
      every call in walk.calls { not call.parcels.has(left.parcel) }
    }
  }

  prove rules.has_true_reason(day, plan.stops, left)
  prove every at, stop in other.stops {
    every walk in stop.loops {
      every i, call in walk.calls { not call.parcels.has(left.parcel) }
    }
  } by {
    if call.parcels.has(left.parcel) { could_go_alone(day, other, at, walk, i, left.parcel) }
  }
}

// The van only stays at the depot if every plan would leave it there.
pub proof fn never_idle_for_nothing(day: Day, plan: Plan, other: Plan) {
  require day.has_two_way_walks(), is_sound(day, plan), is_sound(day, other)
  claim plan.stops.is_empty() == other.stops.is_empty()

  if plan.stops.is_empty() and not other.stops.is_empty() { must_go_out(day, plan, other) }
  if other.stops.is_empty() and not plan.stops.is_empty() { must_go_out(day, other, plan) }
}

proof fn must_go_out(day: Day, plan: Plan, other: Plan) {
  require day.has_two_way_walks(), is_sound(day, plan), is_sound(day, other), other.stops.size > 0
  claim plan.stops.size > 0

  prove rules.delivers_something(other.stops[0])
  prove every walk in other.stops[0].loops {
    every i, call in walk.calls {
      if call.parcels.size > 0 { plan.stops.size > 0 }
    }
  } by {
    if call.parcels.size > 0 {
      parcel = call.parcels[0]
      could_go_alone(day, other, 0, walk, i, parcel)
      prove rules.times_loaded(plan, parcel) + rules.times_listed(plan, parcel) == 1
      if plan.undeliverable.first_where(left => left.parcel == parcel) is some(left) {
        prove rules.has_true_reason(day, plan.stops, left)
      }
    }
  }
}

// Leaving out the rest of a plan gives a way to deliver just one of its parcels.
proof fn could_go_alone(day: Day, plan: Plan, at: Size, walk: Loop, i: Size, parcel: ParcelId) {
  require day.has_two_way_walks(), is_sound(day, plan), at < plan.stops.size
  require plan.stops[at].loops.has(walk), i < walk.calls.size, walk.calls[i].parcels.has(parcel)

  spec place = walk.calls[i].place
  claim parcel < day.parcels.size
    and day.parcels[parcel].weight <= day.shift.capacity
    and day.parcels[parcel].place == place
  claim rules.has_walk_from_zone(day, place) and rules.has_drive_and_walk(day, place)
  claim rules.has_room_after(day, [], place)

  stop = plan.stops[at]
  prove rules.is_sound_stop(day, stop)
  van = day.zones[stop.zone].place
  fits_alone(day, walk, i, parcel)
  drives_out(day, plan, at)
  drives_home(day, plan, at)
  walks_out(day, van, walk, i)
  walks_back(day, van, walk, i)

  // The quicker of the walks there and back takes at most half of the time for both.
  out = walk.calls[i].arrives - walk.starts - day.shift.load
  back = walk.ends - walk.calls[i].arrives - day.shift.handover
  trips.retrace(day.walk, day.walk, place, van, back)
  standing = day.shift.park + day.shift.load + day.shift.handover
  half = (stop.leaves - stop.parks - standing).floor_div(2)
  prove min(out, back) <= half
  prove is_within(day.walk, van, place, half)
  prove is_within(day.walk, van, place, day_seconds)
  prove is_within(day.drive, day.depot, van, day_seconds)
  prove is_within(day.drive, van, day.depot, day_seconds)
  prove rules.can_stay_after(day, [], stop.zone, stop.parks, stop.leaves)
  prove rules.can_serve_after(day, [], stop.zone, place)
}

proof fn fits_alone(day: Day, walk: Loop, i: Size, parcel: ParcelId) {
  require rules.fits_hand_truck(day, walk), i < walk.calls.size, walk.calls[i].parcels.has(parcel)
  claim rules.grams(day, parcel) <= day.shift.capacity.units

  prove every call in walk.calls { call.parcels.sum(each => rules.grams(day, each)) >= 0 }
  prove rules.grams(day, parcel) <= walk.calls[i].parcels.sum(each => rules.grams(day, each))
}

spec fn van_at(day: Day, plan: Plan, at: Int) -> Place {
  if plan.stops.get(at) is some(stop) and stop.zone < day.zones.size {
    day.zones[stop.zone].place
  } else {
    day.depot
  }
}

proof fn drives_out(day: Day, plan: Plan, at: Size) {
  require is_sound(day, plan), at < plan.stops.size

  spec stop = plan.stops[at]
  claim is_within(day.drive, day.depot, van_at(day, plan, at), stop.parks - day.shift.starts)

  (way, van) = (Way { links: stop.route }, van_at(day, plan, at))
  if at == 0 {
    trips.by_way_of(day.drive, way, day.depot, van, stop.parks - day.shift.starts)
  } else {
    (last, before) = (plan.stops[at - 1], van_at(day, plan, at - 1))
    prove rules.is_sound_stop(day, last)
    drives_out(day, plan, at - 1)
    trips.by_way_of(day.drive, way, before, van, stop.parks - last.parks)
    trips.join(
      day.drive,
      day.depot,
      before,
      van,
      last.parks - day.shift.starts,
      stop.parks - last.parks,
    )
  }
}

proof fn drives_home(day: Day, plan: Plan, at: Size) {
  require is_sound(day, plan), at < plan.stops.size

  spec stop = plan.stops[at]
  claim is_within(day.drive, van_at(day, plan, at), day.depot, day.shift.ends - stop.leaves)

  decreases plan.stops.size - at

  van = van_at(day, plan, at)
  if plan.stops.get(at + 1) is some(next) {
    after = van_at(day, plan, at + 1)
    prove rules.is_sound_stop(day, next)
    drives_home(day, plan, at + 1)
    trips.by_way_of(day.drive, Way { links: next.route }, van, after, next.leaves - stop.leaves)
    trips.join(
      day.drive,
      van,
      after,
      day.depot,
      next.leaves - stop.leaves,
      day.shift.ends - next.leaves,
    )
  } else {
    trips.by_way_of(
      day.drive,
      Way { links: plan.way_home },
      van,
      day.depot,
      day.shift.ends - stop.leaves,
    )
  }
}

proof fn walks_out(day: Day, van: Place, walk: Loop, i: Size) {
  require rules.is_round_trip(day, van, walk), i < walk.calls.size

  spec call = walk.calls[i]
  spec loaded = walk.starts + day.shift.load
  claim is_within(day.walk, van, call.place, call.arrives - loaded)

  way = Way { links: call.route }
  if i == 0 {
    trips.by_way_of(day.walk, way, van, call.place, call.arrives - loaded)
  } else {
    last = walk.calls[i - 1]
    walks_out(day, van, walk, i - 1)
    trips.by_way_of(day.walk, way, last.place, call.place, call.arrives - last.arrives)
    trips.join(
      day.walk,
      van,
      last.place,
      call.place,
      last.arrives - loaded,
      call.arrives - last.arrives,
    )
  }
}

proof fn walks_back(day: Day, van: Place, walk: Loop, i: Size) {
  require rules.is_round_trip(day, van, walk), i < walk.calls.size

  spec call = walk.calls[i]
  spec due = walk.ends - day.shift.handover
  claim is_within(day.walk, call.place, van, due - call.arrives)

  decreases walk.calls.size - i

  if walk.calls.get(i + 1) is some(next) {
    walks_back(day, van, walk, i + 1)
    trips.by_way_of(
      day.walk,
      Way { links: next.route },
      call.place,
      next.place,
      next.arrives - call.arrives,
    )
    trips.join(
      day.walk,
      call.place,
      next.place,
      van,
      next.arrives - call.arrives,
      due - next.arrives,
    )
  } else {
    trips.by_way_of(day.walk, Way { links: walk.way_back }, call.place, van, due - call.arrives)
  }
}
