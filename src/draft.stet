// A plan in the making: the van's stays, and what goes on the hand truck at each.
import ./day { ParcelId, ZoneId }
import ./load { Load, stay_for }
import ./placement { Batch, Placement, cheapest_placement }
import ./problem { AddressId, Item, Problem }
import ./timetable { Stay, Timetable }

// `loads` has an entry for each of the timetable's stays.
pub type Draft { pub readonly timetable: Timetable, pub readonly loads: List<List<Load>> }

const any_cost = Int.max_value()

pub fn Draft.empty(problem: Problem) -> Draft {
  Draft { timetable: Timetable.empty(problem), loads: [] }
}

pub fn Draft.delivered(self) -> Int { @loads.sum(loads => loads.sum(load => load.items.size)) }

// How many promises it keeps.
pub fn Draft.kept(self) -> Int {
  @loads.sum(loads => loads.sum(load => load.items.count(item => item.is_promised())))
    - @timetable.late
}

pub fn Draft.parcels(self) -> Set<ParcelId> {
  var loaded = Set<ParcelId>()
  for loads in @loads {
    for load in loads { loaded.extend(load.items.map(item => item.parcel)) }
  }

  loaded
}

// The parcels that could be delivered on a quieter day, but aren't in any loop.
pub fn Draft.left_out(self, problem: Problem) -> List<Item> {
  loaded = @parcels()
  problem.addresses.flat_map(address => address.items.filter(item => not loaded.has(item.parcel)))
}

// Adds some parcels for one address wherever that costs least: to a loop, as a reload, or at a new
// stop. They go together, so they have to fit on the hand truck. Returns false if there's no room,
// or if fewer promises would be kept.
//
// A new stop can be at any of `zones`, which have to be nearest first. `overlooks` is asked about
// each loop, stay and zone, which is passed over if it says so. With a budget, they're only added
// if they keep one more promise, or cost no more than that many seconds of work would.
pub fn Draft.add(
  edit self,
  problem: Problem,
  items: [Item],
  zones: [ZoneId],
  overlooks: fn() -> Bool,
  budget: Int? = none,
) -> Bool {
  require items.size > 0

  batch = Batch(problem, items)
  Placement { slot, stay: fuller, .. } =
    cheapest_placement(problem, self, batch, zones, overlooks, budget) else return false
  match slot {
    :in_loop(stay, at, position) => {
      var carried = replace(edit @loads[stay][at].items, [])
      for offset, item in items { carried.insert(position + offset, item) }
      @loads[stay][at] = Load(problem, fuller.zone, carried)
      @timetable.splice(problem, stay, stay + 1, [fuller])
    }
    :new_loop(stay, at) => {
      @loads[stay].insert(at, Load(problem, fuller.zone, copy items))
      @timetable.splice(problem, stay, stay + 1, [fuller])
    }
    :new_stay(stay) => {
      @loads.insert(stay, [Load(problem, fuller.zone, copy items)])
      @timetable.splice(problem, stay, stay, [fuller])
    }
  }

  true
}

// Adds each parcel that's been left out, if there's room for it. One pass is enough, since a
// parcel that doesn't fit won't fit once there are more, and nor will a heavier one for its
// address, unless its promise is traded for another.
pub fn Draft.fill(edit self, problem: Problem) {
  for items in @left_out(problem).chunks_by(item => item.address) {
    zones = problem.addresses[items[0].address].zones
    for item in items {
      if not @add(problem, [item], zones, () => false) { break }
    }
  }
}

// Takes out every parcel for these addresses that isn't spared, and then any loop or stay that has
// nothing to do.
pub fn Draft.withdraw(
  edit self,
  problem: Problem,
  addresses: [AddressId],
  spared: Set<ParcelId> = Set(),
) {
  var is_withdrawn = List.filled(problem.addresses.size, false)
  for id in addresses { is_withdrawn[id] = true }

  var stays = List<Stay>()
  for at, edit loads in @loads {
    stay = @timetable.stays[at]
    var has_changed = false
    for edit load in loads {
      if not load.items.any(item => is_withdrawn[item.address]) { continue }
      load.items.retain(item => not is_withdrawn[item.address] or spared.has(item.parcel))
      if not load.items.is_empty() {
        load = Load(problem, stay.zone, replace(edit load.items, []))
      }

      has_changed = true
    }

    loads.retain(load => not load.items.is_empty())
    if loads.is_empty() { continue }
    stays.push(if has_changed { stay_for(problem, stay.zone, loads) } else { stay })
  }

  @loads.retain(loads => not loads.is_empty())
  @timetable = Timetable.of(problem, stays) else panic("doing less never takes longer")
}

// Adds a stay with nothing to do yet, if there's room for it. No one address may be worth a new
// stop, but once the parking is paid for, several may move to it.
pub fn Draft.add_empty_stay(edit self, problem: Problem, zone: ZoneId) {
  run = [stay_for(problem, zone, [])]
  (at, _) = @timetable.cheapest_position(problem, run, any_cost) else return
  @timetable.splice(problem, at, at, run)
  @loads.insert(at, [])
}

// Drops each stay that was added empty, and has been given nothing to do.
pub fn Draft.drop_empty_stays(edit self, problem: Problem) {
  while @loads.find_where(loads => loads.is_empty()) is some(at) {
    @loads.remove_range(at, at + 1)
    @timetable = @timetable.without(problem, at, at + 1)
  }
}

// The draft with the stays in `from..to` replaced by a run of others, at their cheapest position.
fn Draft.with_replaced(
  self,
  problem: Problem,
  from: Size,
  to: Size,
  run: [Stay],
  loads: [List<Load>],
) -> Draft? {
  var timetable = @timetable.without(problem, from, to)
  (at, _) = try timetable.cheapest_position(problem, run, any_cost)
  timetable.splice(problem, at, at, run)
  var all_loads = @loads[..from] + @loads[to..]
  for offset, each in loads { all_loads.insert(at + offset, each) }
  Draft { timetable, loads: all_loads }
}

// Moves the stays in `from..to`, as they are or in reverse, to their cheapest position.
pub fn Draft.reordered(self, problem: Problem, from: Size, to: Size, is_reversed: Bool) -> Draft? {
  var run = copy @timetable.stays[from..to], loads = copy @loads[from..to]
  if is_reversed {
    run.reverse()
    loads.reverse()
  }

  @with_replaced(problem, from, to, run, loads)
}

// Walks one stay's loops from another zone, and moves the stay to its cheapest position.
pub fn Draft.reparked(self, problem: Problem, at: Size, zone: ZoneId) -> Draft? {
  loads = @loads[at].map(load => load.from_zone(problem, zone))
  @with_replaced(problem, at, at + 1, [stay_for(problem, zone, loads)], [loads])
}

fn first_parcel(load: Load) -> Size {
  load.items.map(item => item.parcel).min() else panic("a loop has a parcel")
}

// Puts each stay's loops in the order of the parcels file, unless their order makes a difference.
pub fn Draft.sort_loops(edit self, problem: Problem) {
  for at, edit loads in @loads {
    in_order = loads.sorted_by(load => first_parcel(load))
    var stays = copy @timetable.stays
    stays[at] = stay_for(problem, stays[at].zone, in_order)
    timetable = Timetable.of(problem, stays) else continue
    (was, now) = (@timetable.stays[at], timetable.stays[at])
    if now.leaves() != was.leaves() or now.late_so_far > was.late_so_far { continue }
    (loads, @timetable) = (in_order, timetable)
  }
}
