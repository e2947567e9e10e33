// The part of the check that tests why each parcel was left out. Each question is answered for the
// whole city at once, by setting out from all the zones. It's only asked again for an address that
// has hours of its own.
import parallel
import ./clock { Seconds, Time, day_seconds }
import ./day { Day, Shift, ZoneId }
import ./network { Network, Place }
import ./plan { Plan, Stop }
import ./reach { Start }
import ./rules { Visit, is_within, walk_seconds }
import ./time_window { Window, all_day }
import ./trips

pub fn are_true(day: Day, plan: Plan) -> Bool {
  claim result == every left in plan.undeliverable { rules.has_true_reason(day, plan.stops, left) }

  if plan.undeliverable.is_empty() { return true }
  home = times_to(day.drive, day.depot)
  has_walk = has_walk_from_zone(day)
  has_drive = has_drive_and_walk(day, home)
  alone = gaps_after(day, home, [])
  last = gaps_after(day, home, plan.stops)
  fits_alone = has_room_after(day, [], alone, all_day)
  fits_last = has_room_after(day, plan.stops, last, all_day)
  doors = doors_left_out(day, plan)
  door_fits_alone = has_room_at_doors(day, [], alone, doors)
  door_fits_last = has_room_at_doors(day, plan.stops, last, doors)
  plan.undeliverable.all(left => {
    parcel = day.parcels.get(left.parcel) else return false
    if parcel.weight > day.shift.capacity { return left.reason is :too_heavy }
    place = parcel.place else return left.reason is :unknown_address
    if not has_walk[place] { return left.reason is :no_walk }
    if not has_drive[place] { return left.reason is :no_drive }
    if not fits_alone[place] { return left.reason is :no_legal_stay }
    if not day.hours.has(place) { return left.reason is :day_is_full and not fits_last[place] }
    door = doors.find(place) else panic("it has hours, and this parcel is left out")
    if not door_fits_alone[door] { return left.reason is :closed }
    left.reason is :day_is_full and not door_fits_last[door]
  })
}

// The addresses that have hours, and a parcel that's left out.
fn doors_left_out(day: Day, plan: Plan) -> List<Place> {
  places = Set.of(plan.undeliverable.filter_map(left => day.parcels.get(left.parcel)?.place))
  day.hours.keys().filter(place => places.has(place))
}

spec fn are_times_from(network: Network, from: Place, times: [Int]) -> Bool {
  every place, time in times {
    time >= 0 and every seconds: Seconds {
      is_within(network, from, place, seconds) == (time <= seconds)
    }
  }
}

spec fn are_times_to(network: Network, to: Place, times: [Int]) -> Bool {
  every place, time in times {
    time >= 0
      and every seconds: Seconds { is_within(network, place, to, seconds) == (time <= seconds) }
  }
}

// The quickest time to each place, or more than a day if there's none.
fn times_from(network: Network, from: Place) -> List<Int> {
  claim are_times_from(network, from, result)

  starts = [Start { place: from, seconds: day_seconds }]
  left = reach.time_left(network, starts)
  prove every place, most in left {
    every seconds: Seconds {
      reach.can_spare(network, starts, place, day_seconds - seconds)
        == (day_seconds - seconds <= most)
    }
  }

  left.map(most => day_seconds - most)
}

fn times_to(network: Network, to: Place) -> List<Int> {
  claim are_times_to(network, to, result)

  backward = network.reversed()

  // A trip on either network can be retraced on the other.
  prove every place: Place {
    every seconds: Seconds {
      is_within(network, place, to, seconds) == is_within(backward, to, place, seconds)
    }
  } by {
    if is_within(network, place, to, seconds) {
      trips.retrace(network, backward, place, to, seconds)
    }

    // The prover can find this half for itself, but it's the other half of the reason.
    if is_within(backward, to, place, seconds) {
      trips.retrace(backward, network, to, place, seconds)
    }
  }

  times_from(backward, to)
}

// Whether each place can be walked to from a zone, given the longest walk from each.
fn in_walking_range(day: Day, ranges: [Int]) -> List<Bool> {
  require ranges.size == day.zones.size
  claim every place, is_in_range in result {
    is_in_range == any id, zone in day.zones { is_within(day.walk, zone.place, place, ranges[id]) }
  }

  starts =
    List.filled_by(ranges.size, id => Start { place: day.zones[id].place, seconds: ranges[id] })
  left = reach.time_left(day.walk, starts)
  prove every place, most in left { reach.can_spare(day.walk, starts, place, 0) == (most >= 0) }
  left.map(most => most >= 0)
}

const no_range = -1

fn has_walk_from_zone(day: Day) -> List<Bool> {
  claim every place, has in result { has == rules.has_walk_from_zone(day, place) }

  in_walking_range(day, List.filled(day.zones.size, day_seconds))
}

fn has_drive_and_walk(day: Day, home: [Int]) -> List<Bool> {
  proved require are_times_to(day.drive, day.depot, home)
  claim every place, has in result { has == rules.has_drive_and_walk(day, place) }

  out = times_from(day.drive, day.depot)
  ranges = day.zones.map(zone => {
    if max(out[zone.place], home[zone.place]) <= day_seconds { day_seconds } else { no_range }
  })

  in_walking_range(day, ranges)
}

// When one more stay in a zone could begin, and when it would have to be over.
data Gap { ready: Int, due: Int }

spec fn are_gaps_after(day: Day, stops: [Stop], gaps: [Gap]) -> Bool {
  gaps.size == day.zones.size and every id, gap in gaps { is_gap(day, stops, id, gap) }
}

spec fn is_gap(day: Day, stops: [Stop], id: ZoneId, gap: Gap) -> Bool {
  id < day.zones.size and every parks: Time {
    every leaves: Time {
      rules.can_stay_after(day, stops, id, parks, leaves)
        == is_legal(day.zones[id].sign.windows, gap, parks, leaves)
    }
  }
}

fn gaps_after(day: Day, home: [Int], stops: [Stop]) -> List<Gap> {
  proved require are_times_to(day.drive, day.depot, home)
  claim are_gaps_after(day, stops, result)

  (here, free) = if stops.last() is some(last) {
    (day.zones[last.zone].place, last.leaves)
  } else {
    (day.depot, day.shift.starts)
  }

  out = times_from(day.drive, here)
  var gaps = List<Gap>()
  for id, zone in day.zones {
    invariant gaps.size == id
    invariant every done, gap in gaps { is_gap(day, stops, done, gap) }

    ready = ready_to_return(stops, id, free + out[zone.place], day.shift.away)
    gap = Gap { ready, due: day.shift.ends - home[zone.place] }
    gaps.push(gap)
  }

  gaps
}

// Whether each of these addresses could be served within its own hours, after these stops.
fn has_room_at_doors(day: Day, stops: [Stop], gaps: [Gap], doors: [Place]) -> List<Bool> {
  proved require are_gaps_after(day, stops, gaps)
  claim result.size == doors.size
  claim every at, has in result {
    has == rules.has_room_after(day, stops, doors[at], rules.hours_at(day, doors[at]))
  }

  parallel.map(doors, place => has_room_after(day, stops, gaps, day.hours_at(place))[place])
}

// Whether each place could be served after these stops, if it had these hours.
fn has_room_after(day: Day, stops: [Stop], gaps: [Gap], hours: [Window]) -> List<Bool> {
  proved require are_gaps_after(day, stops, gaps)
  claim every place, has in result { has == rules.has_room_after(day, stops, place, hours) }

  var ranges = List<Int>()
  for id, zone in day.zones {
    invariant ranges.size == id
    invariant every done, range in ranges { is_range(day, stops, done, hours, range) }

    range = longest_walk(day.shift, zone.sign.windows, gaps[id], hours)
    ranges.push(range)
  }

  in_walking_range(day, ranges)
}

// Whether this is the longest walk that one more stop, in this zone, leaves time for.
spec fn is_range(day: Day, stops: [Stop], zone: ZoneId, hours: [Window], range: Int) -> Bool {
  zone < day.zones.size and every place: Place {
    is_within(day.walk, day.zones[zone].place, place, range)
      == rules.can_serve_after(day, stops, zone, place, hours)
  }
}

// The first time, from `arrives` on, at which the van has been gone from the zone for long enough.
fn ready_to_return(stops: [Stop], zone: ZoneId, arrives: Int, away: Seconds) -> Int {
  claim result >= arrives
  claim every stop in stops {
    if stop.zone == zone { result >= stop.leaves + away }
  }

  claim result == arrives
    or any stop in stops { stop.zone == zone and result == stop.leaves + away }

  var ready = arrives
  for stop in stops {
    if stop.zone == zone { ready = max(ready, stop.leaves + away) }
  }

  ready
}

spec fn is_legal(windows: [Window], gap: Gap, parks: Int, leaves: Int) -> Bool {
  gap.ready <= parks and leaves <= gap.due and rules.is_allowed(windows, parks, leaves)
}

spec fn is_possible(
  shift: Shift,
  windows: [Window],
  gap: Gap,
  hours: [Window],
  visit: Visit,
) -> Bool {
  is_legal(windows, gap, visit.parks, visit.leaves)
    and rules.is_allowed(hours, visit.begins, visit.begins + shift.handover)
}

spec fn allows_walk(
  shift: Shift,
  windows: [Window],
  gap: Gap,
  hours: [Window],
  seconds: Int,
) -> Bool {
  any visit: Visit {
    is_possible(shift, windows, gap, hours, visit) and walk_seconds(shift, visit) == seconds
  }
}

// The longest walk, each way, that a legal stay in the gap allows to an address with these hours.
fn longest_walk(shift: Shift, windows: [Window], gap: Gap, hours: [Window]) -> Int {
  claim result == no_range or allows_walk(shift, windows, gap, hours, result)
  claim every visit: Visit {
    if is_possible(shift, windows, gap, hours, visit) { walk_seconds(shift, visit) <= result }
  }

  setting_out = shift.park + shift.load
  var longest = no_range
  for window in windows {
    invariant longest == no_range or allows_walk(shift, windows, gap, hours, longest)

    (first, last) = (max(gap.ready, window.opens), min(gap.due, window.closes))
    stay = min(last - first, window.limit else day_seconds)
    for open in hours {
      invariant longest == no_range or allows_walk(shift, windows, gap, hours, longest)

      if not open.allows(open.opens, open.opens + shift.handover) { continue }
      before_closing = open.closes - shift.handover - setting_out - first
      after_opening = last - shift.handover - open.opens
      half_of_stay = (stay - setting_out - shift.handover).floor_div(2)
      walk = min(half_of_stay, min(before_closing, after_opening))
      if walk <= longest { continue }

      // The van can park just in time for the earliest handover.
      spec begins = max(open.opens, first + setting_out + walk)
      spec visit = Visit {
        parks: begins - walk - setting_out,
        begins,
        leaves: begins + shift.handover + walk,
      }

      prove is_possible(shift, windows, gap, hours, visit) and walk_seconds(shift, visit) == walk
      longest = walk
    }
  }

  longest
}
