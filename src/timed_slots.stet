// Finds the cheapest place for a batch in a stay where time matters, because of receiving hours or
// promises. The slot that adds the least work may miss a promise or cause a wait, so every slot is
// listed, each gets a quick estimate, and only the most hopeful are priced in full.
import ./day { Shift }
import ./doors { Door, wait_at }
import ./draft { Draft }
import ./load { add_doors, for_each_leg }
import ./placement { Batch, Placement, Slot }
import ./problem { Problem }
import ./timetable { Stay, Timetable }

// A slot, and when the driver would get to it.
data TimedSlot {
  slot: Slot,
  call: Size,                // its position among all the stay's calls
  offset: Int,               // how long after parking, apart from any waits
  work: Int,                 // how much longer the stay would take, apart from any waits
  is_new_call: Bool = true,  // false if the batch joins a call at its own address
}

// What's known of a slot without timing the calls after it.
data Estimate {
  timed: TimedSlot,
  late: Int,    // how many of the batch's own promises it misses
  leaves: Int,  // the van couldn't leave any sooner
}

// Every slot in one of the stays that has room for the batch, in the order of its calls.
fn slots_in(
  problem: Problem,
  draft: Draft,
  stay: Size,
  batch: Batch,
  overlooks: fn() -> Bool,
) -> List<TimedSlot> {
  Shift { park, load: loading, handover, capacity, .. } = problem.shift
  zone = draft.timetable.stays[stay].zone
  loads = draft.loads[stay]
  address = problem.addresses[batch.address]
  (from_van, lone) = (address.walk_to(none, zone), address.lone_loop_seconds(problem.shift, zone))
  var found = List<TimedSlot>(), call = 0, starts: Int = park
  found.reserve(loads.sum(load => load.items.size + 2) + 1)
  for at in 0..=loads.size {
    found.push(TimedSlot {
      slot: :new_loop(stay, at),
      call,
      offset: starts + loading + from_van,
      work: lone,
    })

    load = loads.get(at) else break
    has_room = batch.weight <= capacity - load.weight and not overlooks()
    can_add_call = has_room and not load.items.any(item => item.address == batch.address)

    var inward = from_van
    for_each_leg(problem, zone, load.items, leg => {
      onward = address.walk_to(leg.to, zone)
      on_leg = TimedSlot {
        slot: :in_loop(stay, at, leg.position),
        call,
        offset: starts + leg.sets_out + inward,
        work: inward + handover + onward - leg.seconds,
      }

      if can_add_call { found.push(on_leg) }
      if has_room and leg.to == batch.address {
        found.push(TimedSlot { ..on_leg, work: 0, is_new_call: false })
      }

      if leg.to is not none { call += 1 }
      inward = onward
    })

    starts += load.seconds
  }

  found
}

// The stay, with the batch in one of its slots.
fn with_batch(problem: Problem, stay: Stay, timed: TimedSlot, batch: Batch) -> Stay {
  before = stay.doors.list()
  moved = if timed.is_new_call { timed.call } else { timed.call + 1 }
  unmoved = before.partition_point(door => door.call < moved)
  var doors = List<Door>()
  doors.reserve(before.size + batch.items.size)
  doors.extend(before[..unmoved])
  add_doors(edit doors, problem, batch.items, timed.call, timed.offset)
  for door in before[unmoved..] {
    doors.push(Door {
      ..door,
      call: door.call + Int(timed.is_new_call),
      offset: door.offset + timed.work,
    })
  }

  Stay(stay.zone, stay.seconds + timed.work, doors)
}

// An estimate for each of a stay's slots, apart from those that come after the address has closed.
fn estimates(
  problem: Problem,
  timetable: Timetable,
  at: Size,
  slots: [TimedSlot],
  batch: Batch,
) -> List<Estimate> {
  stay = timetable.stays[at]
  soonest = timetable.soonest(problem, at)
  var found = List<Estimate>(), ahead = stay.doors.list(), waited = 0
  found.reserve(slots.size)
  for timed in slots {
    while waited < stay.door_wait and ahead[0].call < timed.call {
      waited += wait_at(problem, ahead[0].address, stay.parks + waited + ahead[0].offset)
        else panic("the stay's doors are open")
      ahead = ahead[1..]
    }

    start = if timed.call == 0 { soonest } else { stay.parks + waited }
    wait = wait_at(problem, batch.address, start + timed.offset) else continue
    ends = start + timed.offset + wait + problem.shift.handover
    found.push(Estimate {
      timed,
      late: batch.items.count(item => item.promise is some(promise) and ends > promise),
      leaves: start + wait + timed.work + stay.seconds,
    })
  }

  found
}

// Whether the other is as much work, misses as many of its own promises, and holds up all the same
// calls for as long. It could then only do better if the van had to park later for them both.
fn Estimate.outdoes(self, other: Estimate) -> Bool {
  @timed.work <= other.timed.work
    and @late <= other.late
    and @timed.call >= other.timed.call
    and @leaves <= other.leaves
}

// The cheapest place in one of the stays, if it costs less than `to_beat`. Trying a slot means
// timing all the stay's calls, so each try rules out the ones that it outdoes. Even of hundreds,
// only a few get tried.
pub fn in_timed_stay(
  problem: Problem,
  draft: Draft,
  at: Size,
  batch: Batch,
  overlooks: fn() -> Bool,
  to_beat: Int,
) -> Placement? {
  timetable = draft.timetable
  slots = slots_in(problem, draft, at, batch, overlooks)
  var untried = estimates(problem, timetable, at, slots, batch)
  var best: Placement? = none, best_cost = to_beat
  while untried.min_by(each => (each.late, each.timed.work, -each.timed.call)) is some(found) {
    next = copy found
    if timetable.might_lengthen(problem, at, next.timed.work, next.leaves, next.late, best_cost) {
      fuller = with_batch(problem, timetable.stays[at], next.timed, batch)
      if timetable.cost_if_lengthened(problem, at, fuller, best_cost) is some(cost) {
        (best, best_cost) = (Placement { slot: next.timed.slot, stay: fuller, cost }, cost)
      }
    }

    untried.retain(other => {
      not next.outdoes(other)
        and timetable.might_lengthen(
          problem, at, other.timed.work, other.leaves, other.late, best_cost,
        )
    })
  }

  best
}
