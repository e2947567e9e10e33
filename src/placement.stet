// Finds the cheapest place in a draft for some more parcels. Nothing here changes the draft.
import ./day { Weight, ZoneId }
import ./doors { Door }
import ./draft { Draft }
import ./load { add_doors }
import ./problem { AddressId, Item, Problem }
import ./timed_slots
import ./timetable { Stay, Timetable, late_weight }

// Some parcels for one address, which go together. It's timed if it matters when they get there.
pub data Batch { items: [Item], address: AddressId, weight: Weight, is_timed: Bool }

pub fn Batch.new(problem: Problem, items: [Item]) -> Batch {
  from items

  Batch {
    items,
    address: items[0].address,
    weight: items.sum(item => item.weight),
    is_timed: items.any(item => problem.is_timed(item)),
  }
}

// Where in a draft a batch could go.
pub type Slot =
  | in_loop(stay: Size, load: Size, position: Size)
  | new_loop(stay: Size, load: Size)
  | new_stay(stay: Size)

// A slot that the batch fits in, with the stay and the timetable's cost that would result.
pub data Placement { slot: Slot, stay: Stay, cost: Int }

// What a timetable has to cost less than, once these parcels are added. They can't lose more
// promises than they bring.
fn cost_limit(problem: Problem, timetable: Timetable, batch: Batch, budget: Int?) -> Int {
  one_more_late = late_weight * (timetable.late + 1)
  limit = if budget is some(seconds) {
    min(timetable.cost_after(seconds) + 1, one_more_late)
  } else {
    one_more_late
  }

  if problem.allows_late {
    limit + late_weight * batch.items.count(item => item.is_promised())
  } else {
    limit
  }
}

// The cheapest place in a stay where no call's time matters, if it costs less than `to_beat`.
// That's just the slot that adds the least work.
inline fn in_plain_stay(
  problem: Problem,
  draft: Draft,
  at: Size,
  batch: Batch,
  overlooks: fn() -> Bool,
  to_beat: Int,
) -> Placement? {
  address = problem.addresses[batch.address]
  Stay { zone, seconds, .. } = draft.timetable.stays[at]
  loads = draft.loads[at]
  var slot = Slot.new_loop(at, loads.size), work = address.lone_loop_seconds(problem.shift, zone)
  for number, load in loads {
    if batch.weight > problem.shift.capacity - load.weight or overlooks() { continue }
    (position, extra) = load.cheapest_call(problem, zone, batch.address)
    if extra <= work { (slot, work) = (:in_loop(at, number, position), extra) }
  }

  if not draft.timetable.might_afford(problem, at, work, to_beat) { return none }
  fuller = Stay { zone, seconds: seconds + work }
  cost = try draft.timetable.cost_if_lengthened(problem, at, fuller, to_beat)
  Placement { slot, stay: fuller, cost }
}

// The cheapest new stay at one of these zones, if it costs less than `to_beat`.
inline fn in_new_stay(
  problem: Problem,
  timetable: Timetable,
  batch: Batch,
  zones: [ZoneId],
  overlooks: fn() -> Bool,
  to_beat: Int,
) -> Placement? {
  address = problem.addresses[batch.address]
  var best: Placement? = none, best_cost = to_beat
  for zone in zones {
    seconds = problem.shift.park + address.lone_loop_seconds(problem.shift, zone)

    // The rest are farther.
    if not timetable.might_afford(problem, 0, seconds, best_cost) { break }
    if overlooks() { continue }
    var doors = List<Door>()
    if batch.is_timed {
      offset = problem.shift.park + problem.shift.load + address.walk_to(none, zone)
      add_doors(edit doors, problem, batch.items, 0, offset)
    }

    run = [Stay(zone, seconds, doors)]
    (at, cost) = timetable.cheapest_position(problem, run, best_cost) else continue
    (best, best_cost) = (Placement { slot: :new_stay(at), stay: run[0], cost }, cost)
  }

  best
}

// The cheapest place in any of the draft's stays, or in a new one. `Draft.add` explains the rest.
pub fn cheapest_placement(
  problem: Problem,
  draft: Draft,
  batch: Batch,
  zones: [ZoneId],
  overlooks: fn() -> Bool,
  budget: Int?,
) -> Placement? {
  timetable = draft.timetable
  address = problem.addresses[batch.address]
  var best: Placement? = none, to_beat = cost_limit(problem, timetable, batch, budget)
  for at, stay in timetable.stays {
    // However the address is added, the stay takes at least as long as one for it alone.
    least = problem.shift.park + address.lone_loop_seconds(problem.shift, stay.zone) - stay.seconds
    if not timetable.might_afford(problem, at, least, to_beat) or overlooks() { continue }
    cheaper = if batch.is_timed or not stay.doors.is_empty() {
      timed_slots.in_timed_stay(problem, draft, at, batch, overlooks, to_beat) else continue
    } else {
      in_plain_stay(problem, draft, at, batch, overlooks, to_beat) else continue
    }

    to_beat = cheaper.cost
    best = cheaper
  }

  in_new_stay(problem, timetable, batch, zones, overlooks, to_beat) else best
}
