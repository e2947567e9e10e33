// The part of the check that tests why each parcel was left out. It never looks at one address at a
// time: each question is answered for the whole city at once, by setting out from all the zones.
import ./clock { Seconds, Time, day_seconds }
import ./day { Day, ZoneId }
import ./network { Network, Place }
import ./plan { Plan, Stop }
import ./reach { Start }
import ./rules { is_within }
import ./trips
import ./zones { Window }

pub fn are_true(day: Day, plan: Plan) -> Bool {
  claim result == every left in plan.undeliverable { rules.has_true_reason(day, plan.stops, left) }

  if plan.undeliverable.is_empty() { return true }
  home = times_to(day.drive, day.depot)
  has_walk = has_walk_from_zone(day)
  has_drive = has_drive_and_walk(day, home)
  fits_alone = has_room_after(day, home, [])
  fits_last = has_room_after(day, home, plan.stops)
  plan.undeliverable.all(left => {
    parcel = day.parcels.get(left.parcel) else return false
    if parcel.weight > day.shift.capacity { return left.reason is :too_heavy }
    place = parcel.place else return left.reason is :unknown_address
    if not has_walk[place] { return left.reason is :no_walk }
    if not has_drive[place] { return left.reason is :no_drive }
    if not fits_alone[place] { return left.reason is :no_legal_stay }
    left.reason is :day_is_full and not fits_last[place]
  })
}

spec fn are_times_from(network: Network, from: Place, times: [Int]) -> Bool {
  every place, time in times {
    time >= 0 and every seconds: Seconds {
      is_within(network, from, place, seconds) == (time <= seconds)
    }
  }
}

spec fn are_times_to(network: Network, to: Place, times: [Int]) -> Bool {
  every place, time in times {
    time >= 0
      and every seconds: Seconds { is_within(network, place, to, seconds) == (time <= seconds) }
  }
}

// The quickest time to each place, or more than a day if there's none.
fn times_from(network: Network, from: Place) -> List<Int> {
  claim are_times_from(network, from, result)

  starts = [Start { place: from, seconds: day_seconds }]
  left = reach.time_left(network, starts)
  prove every place, most in left {
    every seconds: Seconds {
      reach.can_spare(network, starts, place, day_seconds - seconds)
        == (day_seconds - seconds <= most)
    }
  }

  left.map(most => day_seconds - most)
}

fn times_to(network: Network, to: Place) -> List<Int> {
  claim are_times_to(network, to, result)

  backward = network.reversed()

  // A trip on either network can be retraced on the other.
  prove every place: Place {
    every seconds: Seconds {
      is_within(network, place, to, seconds) == is_within(backward, to, place, seconds)
    }
  } by {
    if is_within(network, place, to, seconds) {
      trips.retrace(network, backward, place, to, seconds)
    }

    if is_within(backward, to, place, seconds) {
      trips.retrace(backward, network, to, place, seconds)
    }
  }

  times_from(backward, to)
}

// Whether each place can be walked to from a zone, given the longest walk from each.
fn in_walking_range(day: Day, ranges: [Int]) -> List<Bool> {
  require ranges.size == day.zones.size
  claim every place, is_in_range in result {
    is_in_range == any id, zone in day.zones { is_within(day.walk, zone.place, place, ranges[id]) }
  }

  starts =
    List.filled_by(ranges.size, id => Start { place: day.zones[id].place, seconds: ranges[id] })
  left = reach.time_left(day.walk, starts)
  prove every place, most in left { reach.can_spare(day.walk, starts, place, 0) == (most >= 0) }
  left.map(most => most >= 0)
}

const no_range = -1

fn has_walk_from_zone(day: Day) -> List<Bool> {
  claim every place, has in result { has == rules.has_walk_from_zone(day, place) }

  in_walking_range(day, List.filled(day.zones.size, day_seconds))
}

fn has_drive_and_walk(day: Day, home: [Int]) -> List<Bool> {
  proved require are_times_to(day.drive, day.depot, home)
  claim every place, has in result { has == rules.has_drive_and_walk(day, place) }

  out = times_from(day.drive, day.depot)
  ranges = day.zones.map(zone => {
    if max(out[zone.place], home[zone.place]) <= day_seconds { day_seconds } else { no_range }
  })

  in_walking_range(day, ranges)
}

fn has_room_after(day: Day, home: [Int], stops: [Stop]) -> List<Bool> {
  proved require are_times_to(day.drive, day.depot, home)
  claim every place, has in result { has == rules.has_room_after(day, stops, place) }

  (here, free) = if stops.last() is some(last) {
    (day.zones[last.zone].place, last.leaves)
  } else {
    (day.depot, day.shift.starts)
  }

  out = times_from(day.drive, here)
  var ranges = List<Int>()
  for id, zone in day.zones {
    invariant ranges.size == id
    invariant every done, range in ranges { is_range(day, stops, done, range) }

    ready = ready_to_return(stops, id, free + out[zone.place], day.shift.away)
    due = day.shift.ends - home[zone.place]
    prove every parks: Time {
      every leaves: Time {
        rules.can_stay_after(day, stops, id, parks, leaves)
          == is_legal(zone.sign.windows, ready, due, parks, leaves)
      }
    }

    stay = longest_stay(zone.sign.windows, ready, due)
    range = if stay is some((parks, leaves)) {
      (leaves - parks - day.shift.park - day.shift.load - day.shift.handover).floor_div(2)
    } else {
      no_range
    }

    prove is_range(day, stops, id, range)
    ranges.push(range)
  }

  in_walking_range(day, ranges)
}

// Whether this is the longest walk that one more stop, in this zone, leaves time for.
spec fn is_range(day: Day, stops: [Stop], zone: ZoneId, range: Int) -> Bool {
  zone < day.zones.size and every place: Place {
    is_within(day.walk, day.zones[zone].place, place, range)
      == rules.can_serve_after(day, stops, zone, place)
  }
}

// The first time, from `arrives` on, at which the van has been gone from the zone for long enough.
fn ready_to_return(stops: [Stop], zone: ZoneId, arrives: Int, away: Seconds) -> Int {
  claim result >= arrives
  claim every stop in stops {
    if stop.zone == zone { result >= stop.leaves + away }
  }

  claim result == arrives
    or any stop in stops { stop.zone == zone and result == stop.leaves + away }

  var ready = arrives
  for stop in stops {
    if stop.zone == zone { ready = max(ready, stop.leaves + away) }
  }

  ready
}

spec fn is_legal(windows: [Window], ready: Int, due: Int, parks: Int, leaves: Int) -> Bool {
  ready <= parks and leaves <= due and rules.is_allowed(windows, parks, leaves)
}

// When the longest legal stay between `ready` and `due` begins and ends.
fn longest_stay(windows: [Window], ready: Int, due: Int) -> (Time, Time)? {
  claim if result is some((parks, leaves)) { is_legal(windows, ready, due, parks, leaves) }
  claim every parks: Time {
    every leaves: Time {
      if is_legal(windows, ready, due, parks, leaves) {
        result is some((from, to)) and leaves - parks <= to - from
      }
    }
  }

  var longest: (Time, Time)? = none
  for window in windows {
    parks = max(ready, window.opens)
    if parks > min(due, window.closes) { continue }
    leaves = min(min(due, window.closes), parks + (window.limit else day_seconds))
    if longest is some((from, to)) and to - from >= leaves - parks { continue }
    longest = (parks, leaves)
  }

  longest
}
