// A plan in the making: the van's stays, and what goes on the hand truck at each.
import ./day { ParcelId, Shift, Weight, ZoneId }
import ./doors { Door }
import ./load { Load, add_doors, for_each_leg, stay_for }
import ./problem { Address, AddressId, Item, Problem }
import ./timetable { Stay, Timetable, late_weight }

// `loads` has an entry for each of the timetable's stays.
pub type Draft { pub readonly timetable: Timetable, pub readonly loads: List<List<Load>> }

// Where some parcels could go, and the stay that would result.
data Placement { slot: Slot, stay: Stay }

type Slot =
  | in_loop(stay: Size, load: Size, position: Size)
  | new_loop(stay: Size, load: Size)
  | new_stay(stay: Size)

// A slot in a stay, where that is among the stay's calls, and the work that it adds.
data Opening { slot: Slot, call: Size, offset: Int, work: Int, is_new_call: Bool = true }

// What some parcels would do in an opening, as far as that's known without timing the calls after
// it. `late` counts their own promises that it misses, and the van couldn't leave before `leaves`.
data Prospect { opening: Opening, late: Int, leaves: Int }

const any_cost = Int.max_value()

pub fn Draft.empty(problem: Problem) -> Draft {
  Draft { timetable: Timetable.empty(problem), loads: [] }
}

pub fn Draft.delivered(self) -> Int { @loads.sum(loads => loads.sum(load => load.items.size)) }

// How many promises it keeps.
pub fn Draft.kept(self) -> Int {
  @loads.sum(loads => loads.sum(load => load.items.count(item => item.is_promised())))
    - @timetable.late
}

pub fn Draft.parcels(self) -> Set<ParcelId> {
  var loaded = Set<ParcelId>()
  for loads in @loads {
    for load in loads { loaded.extend(load.items.map(item => item.parcel)) }
  }

  loaded
}

// The parcels that could be delivered on a quieter day, but aren't in any loop.
pub fn Draft.left_out(self, problem: Problem) -> List<Item> {
  loaded = @parcels()
  problem.addresses.flat_map(address => address.items.filter(item => not loaded.has(item.parcel)))
}

// The quickest way to deliver to an address from one of the stays, and the time that it adds.
fn Draft.cheapest_slot(
  self,
  problem: Problem,
  stay: Size,
  id: AddressId,
  weight: Weight,
  overlooks: fn() -> Bool,
) -> (Slot, Int) {
  zone = @timetable.stays[stay].zone
  lone = problem.lone_loop_seconds(id, zone)
  var slot = Slot.new_loop(stay, @loads[stay].size), work = lone
  for at, load in @loads[stay] {
    if weight > problem.shift.capacity - load.weight or overlooks() { continue }
    (position, extra) = load.cheapest_call(problem, zone, id)
    if extra <= work { (slot, work) = (:in_loop(stay, at, position), extra) }
  }

  (slot, work)
}

// Every way to deliver to an address from one of the stays, in the order of its calls.
fn Draft.openings(
  self,
  problem: Problem,
  stay: Size,
  id: AddressId,
  weight: Weight,
  overlooks: fn() -> Bool,
) -> List<Opening> {
  Shift { park, load: loading, handover, capacity, .. } = problem.shift
  zone = @timetable.stays[stay].zone
  address = problem.addresses[id]
  (from_van, lone) = (Int(address.to_zones[zone]), problem.lone_loop_seconds(id, zone))
  var found = List<Opening>(), call = 0, starts: Int = park
  found.reserve(@loads[stay].sum(load => load.items.size + 2) + 1)
  for at in 0..=@loads[stay].size {
    found.push(Opening {
      slot: :new_loop(stay, at),
      call,
      offset: starts + loading + from_van,
      work: lone,
    })

    load = @loads[stay].get(at) else break
    has_room = weight <= capacity - load.weight and not overlooks()
    can_add_call = has_room and not load.items.any(item => item.address == id)

    var inward = from_van
    for_each_leg(problem, zone, load.items, leg => {
      onward = address.walk_to(leg.to, zone)
      opening = Opening {
        slot: :in_loop(stay, at, leg.position),
        call,
        offset: starts + leg.sets_out + inward,
        work: inward + handover + onward - leg.seconds,
      }

      if can_add_call { found.push(opening) }
      if has_room and leg.to == id {
        found.push(Opening { ..opening, work: 0, is_new_call: false })
      }

      if leg.to is not none { call += 1 }
      inward = onward
    })

    starts += load.seconds
  }

  found
}

// The stay, with these parcels in one of its openings.
fn with_batch(problem: Problem, stay: Stay, opening: Opening, batch: [Item]) -> Stay {
  moved = if opening.is_new_call { opening.call } else { opening.call + 1 }
  unmoved = stay.doors.list().partition_point(door => door.call < moved)
  var timed = List<Door>()
  timed.reserve(stay.doors.list().size + batch.size)
  timed.extend(stay.doors.list()[..unmoved])
  add_doors(edit timed, problem, batch, opening.call, opening.offset)
  for door in stay.doors.list()[unmoved..] {
    timed.push(Door {
      ..door,
      call: door.call + Int(opening.is_new_call),
      offset: door.offset + opening.work,
    })
  }

  Stay(stay.zone, stay.seconds + opening.work, timed)
}

// The prospects of a stay's openings, apart from those that come after the address has closed.
fn Draft.prospects(
  self,
  problem: Problem,
  at: Size,
  openings: [Opening],
  batch: [Item],
) -> List<Prospect> {
  stay = @timetable.stays[at]
  soonest = @timetable.soonest(problem, at)
  var found = List<Prospect>(), ahead = stay.doors.list(), waited = 0
  found.reserve(openings.size)
  for opening in openings {
    while waited < stay.door_wait and ahead[0].call < opening.call {
      waited += doors.wait_at(problem, ahead[0].address, stay.parks + waited + ahead[0].offset)
        else panic("the stay's doors are open")
      ahead = ahead[1..]
    }

    start = if opening.call == 0 { soonest } else { stay.parks + waited }
    wait = doors.wait_at(problem, batch[0].address, start + opening.offset) else continue
    ends = start + opening.offset + wait + problem.shift.handover
    found.push(Prospect {
      opening,
      late: batch.count(item => item.promise is some(promise) and ends > promise),
      leaves: start + wait + opening.work + stay.seconds,
    })
  }

  found
}

// Whether the other is as much work, misses as many of its own promises, and holds up all the same
// calls for as long. It could then only do better if the van had to park later for them both.
fn Prospect.outdoes(self, other: Prospect) -> Bool {
  @opening.work <= other.opening.work
    and @late <= other.late
    and @opening.call >= other.opening.call
    and @leaves <= other.leaves
}

// The best place for some parcels in a stay where time matters, and its cost, if that's less than
// `to_beat`. Trying an opening means timing all the stay's calls, so each try rules out the ones
// that it outdoes. Even of hundreds, only a few get tried.
fn Draft.cheapest_opening(
  self,
  problem: Problem,
  at: Size,
  openings: [Opening],
  batch: [Item],
  to_beat: Int,
) -> (Placement, Int)? {
  var untried = @prospects(problem, at, openings, batch)
  var best: (Placement, Int)? = none, best_cost = to_beat
  while untried.min_by(each => (each.late, each.opening.work, -each.opening.call)) is some(found) {
    next = copy found
    if @timetable.might_lengthen(
      problem, at, next.opening.work, next.leaves, next.late, best_cost,
    ) {
      fuller = with_batch(problem, @timetable.stays[at], next.opening, batch)
      if @timetable.cost_if_lengthened(problem, at, fuller, best_cost) is some(cost) {
        (best, best_cost) = ((Placement { slot: next.opening.slot, stay: fuller }, cost), cost)
      }
    }

    untried.retain(other => {
      not next.outdoes(other)
        and @timetable.might_lengthen(
          problem, at, other.opening.work, other.leaves, other.late, best_cost,
        )
    })
  }

  best
}

// What a timetable has to cost less than, once these parcels are added. They can't lose more
// promises than they bring.
fn Draft.cost_limit(self, problem: Problem, batch: [Item], budget: Int?) -> Int {
  one_more_late = late_weight * (@timetable.late + 1)
  limit = if budget is some(seconds) {
    min(@timetable.cost_after(seconds) + 1, one_more_late)
  } else {
    one_more_late
  }

  if problem.allows_late {
    limit + late_weight * batch.count(item => item.is_promised())
  } else {
    limit
  }
}

fn Draft.cheapest_placement(
  self,
  problem: Problem,
  batch: [Item],
  zones: [ZoneId],
  overlooks: fn() -> Bool,
  budget: Int?,
) -> Placement? {
  id = batch[0].address
  weight: Weight = batch.sum(item => item.weight)
  is_timed = batch.any(item => problem.is_timed(item))
  var best: Placement? = none, to_beat = @cost_limit(problem, batch, budget)
  for at, stay in @timetable.stays {
    // However the address is added, the stay takes at least as long as one for it alone.
    least = problem.shift.park + problem.lone_loop_seconds(id, stay.zone) - stay.seconds
    if not @timetable.might_afford(problem, at, least, to_beat) or overlooks() { continue }
    if is_timed or not stay.doors.is_empty() {
      openings = @openings(problem, at, id, weight, overlooks)
      (placement, cost) = @cheapest_opening(problem, at, openings, batch, to_beat) else continue
      (best, to_beat) = (placement, cost)
      continue
    }

    // If no call's time matters, the quickest slot is the best.
    (slot, work) = @cheapest_slot(problem, at, id, weight, overlooks)
    if not @timetable.might_afford(problem, at, work, to_beat) { continue }
    fuller = Stay { zone: stay.zone, seconds: stay.seconds + work }
    to_beat = @timetable.cost_if_lengthened(problem, at, fuller, to_beat) else continue
    best = Placement { slot, stay: fuller }
  }

  for zone in zones {
    seconds = problem.shift.park + problem.lone_loop_seconds(id, zone)
    if not @timetable.might_afford(problem, 0, seconds, to_beat) { break }  // The rest are farther.
    if overlooks() { continue }
    var timed = List<Door>()
    if is_timed {
      offset = problem.shift.park + problem.shift.load + Int(problem.addresses[id].to_zones[zone])
      add_doors(edit timed, problem, batch, 0, offset)
    }

    run = [Stay(zone, seconds, timed)]
    (at, cost) = @timetable.cheapest_position(problem, run, to_beat) else continue
    to_beat = cost
    best = Placement { slot: :new_stay(at), stay: run[0] }
  }

  best
}

// Adds some parcels for one address wherever that costs least: to a loop, as a reload, or at a new
// stop. They go together, so they have to fit on the hand truck. Returns false if there's no room,
// or if fewer promises would be kept.
//
// A new stop can be at any of `zones`, which have to be nearest first. `overlooks` is asked about
// each loop, stay and zone, which is passed over if it says so. With a budget, they're only added
// if they keep one more promise, or cost no more than that many seconds of work would.
pub fn Draft.add(
  edit self,
  problem: Problem,
  batch: [Item],
  zones: [ZoneId],
  overlooks: fn() -> Bool,
  budget: Int? = none,
) -> Bool {
  require batch.size > 0

  Placement { slot, stay: fuller } =
    @cheapest_placement(problem, batch, zones, overlooks, budget) else return false
  match slot {
    :in_loop(stay, at, position) => {
      var items = replace(edit @loads[stay][at].items, [])
      for offset, item in batch { items.insert(position + offset, item) }
      @loads[stay][at] = Load(problem, fuller.zone, items)
      @timetable.splice(problem, stay, stay + 1, [fuller])
    }
    :new_loop(stay, at) => {
      @loads[stay].insert(at, Load(problem, fuller.zone, copy batch))
      @timetable.splice(problem, stay, stay + 1, [fuller])
    }
    :new_stay(stay) => {
      @loads.insert(stay, [Load(problem, fuller.zone, copy batch)])
      @timetable.splice(problem, stay, stay, [fuller])
    }
  }

  true
}

// Adds each parcel that's been left out, if there's room for it. One pass is enough, since a
// parcel that doesn't fit won't fit once there are more, and nor will a heavier one for its
// address, unless its promise is traded for another.
pub fn Draft.fill(edit self, problem: Problem) {
  for items in @left_out(problem).chunks_by(item => item.address) {
    zones = problem.addresses[items[0].address].zones
    for item in items {
      if not @add(problem, [item], zones, () => false) { break }
    }
  }
}

// Takes out every parcel for these addresses that isn't spared, and then any loop or stay that has
// nothing to do.
pub fn Draft.withdraw(
  edit self,
  problem: Problem,
  addresses: [AddressId],
  spared: Set<ParcelId> = Set(),
) {
  var is_withdrawn = List.filled(problem.addresses.size, false)
  for id in addresses { is_withdrawn[id] = true }

  var stays = List<Stay>()
  for at, edit loads in @loads {
    stay = @timetable.stays[at]
    var has_changed = false
    for edit load in loads {
      if not load.items.any(item => is_withdrawn[item.address]) { continue }
      load.items.retain(item => not is_withdrawn[item.address] or spared.has(item.parcel))
      if not load.items.is_empty() {
        load = Load(problem, stay.zone, replace(edit load.items, []))
      }

      has_changed = true
    }

    loads.retain(load => not load.items.is_empty())
    if loads.is_empty() { continue }
    stays.push(if has_changed { stay_for(problem, stay.zone, loads) } else { stay })
  }

  @loads.retain(loads => not loads.is_empty())
  @timetable = Timetable.of(problem, stays) else panic("doing less never takes longer")
}

// Adds a stay with nothing to do yet, if there's room for it. No one address may be worth a new
// stop, but once the parking is paid for, several may move to it.
pub fn Draft.add_empty_stay(edit self, problem: Problem, zone: ZoneId) {
  run = [stay_for(problem, zone, [])]
  (at, _) = @timetable.cheapest_position(problem, run, any_cost) else return
  @timetable.splice(problem, at, at, run)
  @loads.insert(at, [])
}

// Drops each stay that was added empty, and has been given nothing to do.
pub fn Draft.drop_empty_stays(edit self, problem: Problem) {
  while @loads.find_where(loads => loads.is_empty()) is some(at) {
    @loads.remove_range(at, at + 1)
    @timetable = @timetable.without(problem, at, at + 1)
  }
}

// The draft with the stays in `from..to` replaced by a run of others, at their cheapest position.
fn Draft.with_replaced(
  self,
  problem: Problem,
  from: Size,
  to: Size,
  run: [Stay],
  loads: [List<Load>],
) -> Draft? {
  var timetable = @timetable.without(problem, from, to)
  (at, _) = try timetable.cheapest_position(problem, run, any_cost)
  timetable.splice(problem, at, at, run)
  var all_loads = @loads[..from] + @loads[to..]
  for offset, each in loads { all_loads.insert(at + offset, each) }
  Draft { timetable, loads: all_loads }
}

// Moves the stays in `from..to`, as they are or in reverse, to their cheapest position.
pub fn Draft.reordered(self, problem: Problem, from: Size, to: Size, is_reversed: Bool) -> Draft? {
  var run = copy @timetable.stays[from..to], loads = copy @loads[from..to]
  if is_reversed {
    run.reverse()
    loads.reverse()
  }

  @with_replaced(problem, from, to, run, loads)
}

// Walks one stay's loops from another zone, and moves the stay to its cheapest position.
pub fn Draft.reparked(self, problem: Problem, at: Size, zone: ZoneId) -> Draft? {
  loads = @loads[at].map(load => load.from_zone(problem, zone))
  @with_replaced(problem, at, at + 1, [stay_for(problem, zone, loads)], [loads])
}

fn first_parcel(load: Load) -> Size {
  load.items.map(item => item.parcel).min() else panic("a loop has a parcel")
}

// Puts each stay's loops in the order of the parcels file, unless their order makes a difference.
pub fn Draft.sort_loops(edit self, problem: Problem) {
  for at, edit loads in @loads {
    in_order = loads.sorted_by(load => first_parcel(load))
    var stays = copy @timetable.stays
    stays[at] = stay_for(problem, stays[at].zone, in_order)
    timetable = Timetable.of(problem, stays) else continue
    (was, now) = (@timetable.stays[at], timetable.stays[at])
    if now.leaves() != was.leaves() or now.late_so_far > was.late_so_far { continue }
    (loads, @timetable) = (in_order, timetable)
  }
}
