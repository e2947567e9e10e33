// What rule 6 is there to prevent: a parcel that stays behind when a driver could have taken it.
// These compare a plan with every other plan for the same day.
import ./day { Day, ParcelId }
import ./network { Place }
import ./plan { Loop, Plan, Undeliverable }
import ./rules { is_sound, is_within }
import ./time_window
import ./trips

// Unless its reason is that the day is full, no plan at all could deliver the parcel.
pub proof fn no_plan_delivers(day: Day, plan: Plan, left: Undeliverable, other: Plan) {
  require day.has_two_way_walks(), is_sound(day, plan), is_sound(day, other)
  require plan.undeliverable.has(left), left.reason is not :day_is_full
  claim every stop in other.stops {
    every walk in stop.loops {
      every call in walk.calls { not call.parcels.has(left.parcel) }
    }
  }

  prove every at, stop in other.stops {
    every walk in stop.loops {
      every i, call in walk.calls { not call.parcels.has(left.parcel) }
    }
  } by {
    if call.parcels.has(left.parcel) { could_go_alone(day, other, at, walk, i, left.parcel) }
  }
}

// The van only stays at the depot if every plan would leave it there.
pub proof fn never_idle_for_nothing(day: Day, plan: Plan, other: Plan) {
  require day.has_two_way_walks(), is_sound(day, plan), is_sound(day, other)
  claim plan.stops.is_empty() == other.stops.is_empty()

  if plan.stops.is_empty() and not other.stops.is_empty() { must_go_out(day, plan, other) }
  if other.stops.is_empty() and not plan.stops.is_empty() { must_go_out(day, other, plan) }
}

proof fn must_go_out(day: Day, plan: Plan, other: Plan) {
  require day.has_two_way_walks(), is_sound(day, plan), is_sound(day, other), other.stops.size > 0
  claim plan.stops.size > 0

  prove every walk in other.stops[0].loops {
    every i, call in walk.calls {
      if call.parcels.size > 0 { plan.stops.size > 0 }
    }
  } by {
    if call.parcels.size > 0 {
      parcel = call.parcels[0]
      could_go_alone(day, other, 0, walk, i, parcel)
      prove rules.times_loaded(plan, parcel) + rules.times_listed(plan, parcel) == 1
      if plan.undeliverable.first_where(left => left.parcel == parcel) is some(left) {
        prove rules.has_true_reason(day, plan.stops, left)
      }
    }
  }
}

// Leaving out the rest of a plan gives a way to deliver just one of its parcels.
proof fn could_go_alone(day: Day, plan: Plan, at: Size, walk: Loop, i: Size, parcel: ParcelId) {
  require day.has_two_way_walks(), is_sound(day, plan), at < plan.stops.size
  require plan.stops[at].loops.has(walk), i < walk.calls.size, walk.calls[i].parcels.has(parcel)

  spec place = walk.calls[i].place
  claim parcel < day.parcels.size
    and day.parcels[parcel].weight <= day.shift.capacity
    and day.parcels[parcel].place == place
  claim rules.has_walk_from_zone(day, place) and rules.has_drive_and_walk(day, place)
  claim rules.has_room_after(day, [], place, time_window.all_day)
  claim rules.has_room_after(day, [], place, rules.hours_at(day, place))

  stop = plan.stops[at]
  prove rules.is_sound_stop(day, stop)
  van = day.zones[stop.zone].place
  fits_alone(day, walk, i, parcel)
  drives_out(day, plan, at)
  drives_home(day, plan, at)
  walks_out(day, van, walk, i)
  walks_back(day, van, walk, i)

  // The quicker of the walks there and back fits on either side of the handover.
  back = walk.ends - walk.calls[i].begins - day.shift.handover
  trips.retrace(day.walk, day.walk, place, van, back)
  visit = rules.Visit { parks: stop.parks, begins: walk.calls[i].begins, leaves: stop.leaves }
  prove is_within(day.walk, van, place, rules.walk_seconds(day.shift, visit))
}

proof fn fits_alone(day: Day, walk: Loop, i: Size, parcel: ParcelId) {
  require rules.fits_hand_truck(day, walk), i < walk.calls.size, walk.calls[i].parcels.has(parcel)
  claim rules.grams(day, parcel) <= day.shift.capacity.units
}

spec fn van_at(day: Day, plan: Plan, at: Int) -> Place {
  if plan.stops.get(at) is some(stop) and stop.zone < day.zones.size {
    day.zones[stop.zone].place
  } else {
    day.depot
  }
}

proof fn drives_out(day: Day, plan: Plan, at: Size) {
  require is_sound(day, plan), at < plan.stops.size

  spec stop = plan.stops[at]
  claim is_within(day.drive, day.depot, van_at(day, plan, at), stop.parks - day.shift.starts)

  if at > 0 {
    (last, before) = (plan.stops[at - 1], van_at(day, plan, at - 1))
    (first, second) = (last.parks - day.shift.starts, stop.parks - last.parks)
    drives_out(day, plan, at - 1)
    trips.join(day.drive, day.depot, before, van_at(day, plan, at), first, second)
  }
}

proof fn drives_home(day: Day, plan: Plan, at: Size) {
  require is_sound(day, plan), at < plan.stops.size

  spec stop = plan.stops[at]
  claim is_within(day.drive, van_at(day, plan, at), day.depot, day.shift.ends - stop.leaves)

  decreases plan.stops.size - at

  if plan.stops.get(at + 1) is some(next) {
    (van, after) = (van_at(day, plan, at), van_at(day, plan, at + 1))
    (first, second) = (next.leaves - stop.leaves, day.shift.ends - next.leaves)
    drives_home(day, plan, at + 1)
    trips.join(day.drive, van, after, day.depot, first, second)
  }
}

proof fn walks_out(day: Day, van: Place, walk: Loop, i: Size) {
  require rules.is_round_trip(day, van, walk), i < walk.calls.size

  spec call = walk.calls[i]
  spec loaded = walk.starts + day.shift.load
  claim is_within(day.walk, van, call.place, call.begins - loaded)

  if i > 0 {
    last = walk.calls[i - 1]
    (first, second) = (last.begins - loaded, call.begins - last.begins)
    walks_out(day, van, walk, i - 1)
    trips.join(day.walk, van, last.place, call.place, first, second)
  }
}

proof fn walks_back(day: Day, van: Place, walk: Loop, i: Size) {
  require rules.is_round_trip(day, van, walk), i < walk.calls.size

  spec call = walk.calls[i]
  spec due = walk.ends - day.shift.handover
  claim is_within(day.walk, call.place, van, due - call.begins)

  decreases walk.calls.size - i

  if walk.calls.get(i + 1) is some(next) {
    (first, second) = (next.begins - call.begins, due - next.begins)
    walks_back(day, van, walk, i + 1)
    trips.join(day.walk, call.place, next.place, van, first, second)
  }
}
