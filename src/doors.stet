// When a stay can begin, if some of its calls have to keep to receiving hours or promises.
//
// Parking later never makes a handover earlier. So the earliest legal stay also keeps the most
// promises, and is over first.
import ./clock { Time }
import ./day { ZoneId }
import ./problem { AddressId, Problem }
import ./time_window { Window }

// A call whose time matters. It has an entry for each parcel that could be late, and at least one.
pub data Door {
  call: Size,   // its position among all the stay's calls
  offset: Int,  // how long after parking the driver gets there, apart from any waits
  address: AddressId,
  promise: Time? = none,
}

// A stay's doors, in the order of its calls. The search copies stays all the time, so the copies
// share one list, and a stay with no doors has none.
pub type Doors { frozen: Frozen<List<Door>>? = none }

pub fn Doors.new(take list: List<Door> = []) -> Doors {
  Doors { frozen: if list.is_empty() { none } else { Frozen.of(list) } }
}

pub fn Doors.is_empty(self) -> Bool { @frozen is none }

pub fn Doors.list(self) -> [Door] {
  if @frozen is some(list) { list.value } else { [] }
}

// `door_wait` is for all the stay's doors, and `late` counts the promises that it misses.
pub data Timing { parks: Int, door_wait: Int = 0, late: Int = 0 }

// How long the driver has to wait on getting to an address, or none if it has closed for the day.
pub inline fn wait_at(problem: Problem, address: AddressId, arrives: Int) -> Int? {
  hours = problem.addresses[address].hours else return 0
  for open in hours {
    if max(arrives, open.opens) + problem.shift.handover > open.closes { continue }
    return if arrives < open.opens { open.opens - arrives } else { 0 }
  }

  none
}

// Makes the calls in turn, or returns none if an address has closed for the day. If the first door
// isn't open yet, the van parks that much later.
fn from_parking(problem: Problem, doors: [Door], ready: Int) -> Timing? {
  var timing = Timing { parks: ready }
  for door in doors {
    arrives = timing.parks + timing.door_wait + door.offset
    wait = try wait_at(problem, door.address, arrives)
    if door.call == 0 { timing.parks += wait } else { timing.door_wait += wait }
    if door.promise is some(promise) and arrives + wait + problem.shift.handover > promise {
      timing.late += 1
    }
  }

  timing
}

// The earliest legal stay, from `ready` on, that has this many seconds of work and these doors.
pub fn earliest(
  problem: Problem,
  zone: ZoneId,
  seconds: Int,
  doors: [Door],
  ready: Int,
) -> Timing? {
  var parks = ready
  loop {
    parks = try time_window.earliest_start(problem.windows[zone], parks, seconds)
    timing = try from_parking(problem, doors, parks)
    length = seconds + timing.door_wait
    if time_window.earliest_start(problem.windows[zone], timing.parks, length) == timing.parks {
      return timing
    }

    // No later stay is over any sooner, so it has to begin late enough to last until then.
    parks = try first_to_last_until(problem.windows[zone], timing.parks, timing.parks + length)
  }
}

// The first time, from `ready` on, at which a stay that's over no sooner than `leaves` could begin.
fn first_to_last_until(windows: [Window], ready: Int, leaves: Int) -> Int? {
  window = try windows.first_where(each => each.closes >= leaves)
  max(max(ready, window.opens), leaves - (window.limit else clock.day_seconds))
}
