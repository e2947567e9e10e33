// A plan in the making: the van's stays, and what goes on the hand truck at each.
import ./day { Weight, ZoneId }
import ./problem { Address, AddressId, Item, Problem }
import ./timetable { Stay, Timetable }

// A loop's parcels, in the order that they're handed over. Those for one address are together.
pub data Load { items: List<Item>, weight: Weight, seconds: Int }

// `loads` has an entry for each of the timetable's stays.
pub type Draft { pub readonly timetable: Timetable, pub readonly loads: List<List<Load>> }

// Where some parcels could go, and the timetable that would result.
data Placement { slot: Slot, timetable: Timetable }

type Slot =
  | in_loop(stay: Size, load: Size, position: Size)
  | new_loop(stay: Size)
  | new_stay(stay: Size)

const any_cost = Int.max_value()

pub fn Draft.empty(problem: Problem) -> Draft {
  Draft { timetable: Timetable.empty(problem), loads: [] }
}

pub fn Draft.delivered(self) -> Int { @loads.sum(loads => loads.sum(load => load.items.size)) }

// The parcels that could be delivered on a quieter day, but aren't in any loop.
pub fn Draft.left_out(self, problem: Problem) -> List<Item> {
  var loaded = Set<Size>()
  for loads in @loads {
    for load in loads { loaded.extend(load.items.map(item => item.parcel)) }
  }

  problem.addresses.flat_map(address => address.items.filter(item => not loaded.has(item.parcel)))
}

// How long it takes to load these parcels, deliver them in order and walk back to the van.
fn loop_seconds(problem: Problem, zone: ZoneId, items: [Item]) -> Int {
  require items.size > 0

  var here = items[0].address
  var seconds = problem.shift.load + Int(problem.addresses[here].to_zones[zone])
  for item in items {
    if item.address == here { continue }
    seconds += problem.shift.handover + Int(problem.addresses[here].to_addresses[item.address])
    here = item.address
  }

  seconds + problem.shift.handover + Int(problem.addresses[here].to_zones[zone])
}

fn Load.new(problem: Problem, zone: ZoneId, take items: List<Item>) -> Load {
  weight: Weight = items.sum(item => item.weight)
  Load { seconds: loop_seconds(problem, zone, items), items, weight }
}

// The best position in this loop for an address, and the time that it adds.
fn Load.cheapest_call(self, problem: Problem, zone: ZoneId, id: AddressId) -> (Size, Int) {
  address = problem.addresses[id]
  first = problem.addresses[@items[0].address]
  var position = 0
  var detour = Int(address.to_zones[zone])
    + Int(address.to_addresses[@items[0].address])
    - Int(first.to_zones[zone])
  for at, item in @items {
    if item.address == id { return (at, 0) }
    before = problem.addresses[item.address]
    onward = if @items.get(at + 1) is some(next) {
      if next.address == item.address { continue }
      Int(address.to_addresses[next.address]) - Int(before.to_addresses[next.address])
    } else {
      Int(address.to_zones[zone]) - Int(before.to_zones[zone])
    }

    extra = Int(address.to_addresses[item.address]) + onward
    if extra < detour { (position, detour) = (at + 1, extra) }
  }

  (position, detour + problem.shift.handover)
}

// The quickest way to deliver to an address from one of the stays, and the time that it adds.
fn Draft.cheapest_slot(
  self,
  problem: Problem,
  stay: Size,
  id: AddressId,
  weight: Weight,
  overlooks: fn() -> Bool,
) -> (Slot, Int) {
  zone = @timetable.stays[stay].zone
  lone = problem.lone_loop_seconds(id, zone)
  var slot = Slot.new_loop(stay), work = lone
  for at, load in @loads[stay] {
    if weight > problem.shift.capacity - load.weight or overlooks() { continue }
    (position, extra) = load.cheapest_call(problem, zone, id)
    if extra <= work { (slot, work) = (:in_loop(stay, at, position), extra) }
  }

  (slot, work)
}

fn Draft.cheapest_placement(
  self,
  problem: Problem,
  id: AddressId,
  weight: Weight,
  zones: [ZoneId],
  overlooks: fn() -> Bool,
  budget: Int?,
) -> Placement? {
  var best: Placement? = none
  var to_beat = if budget is some(seconds) { @timetable.cost_after(seconds) + 1 } else { any_cost }
  for at, stay in @timetable.stays {
    // However the address is added, the stay takes at least as long as one for it alone.
    least = problem.shift.park + problem.lone_loop_seconds(id, stay.zone) - stay.seconds
    if not @timetable.might_afford(problem, at, least, to_beat) or overlooks() { continue }
    (slot, work) = @cheapest_slot(problem, at, id, weight, overlooks)
    timetable = @timetable.lengthened(
      problem,
      at,
      Stay { ..stay, seconds: stay.seconds + work },
      to_beat,
    ) else continue
    to_beat = timetable.cost()
    best = Placement { slot, timetable }
  }

  for zone in zones {
    seconds = problem.shift.park + problem.lone_loop_seconds(id, zone)
    if not @timetable.might_afford(problem, 0, seconds, to_beat) { break }  // The rest are farther.
    if overlooks() { continue }
    (at, timetable) = @timetable.with_run(problem, [Stay { zone, seconds }], to_beat) else continue
    to_beat = timetable.cost()
    best = Placement { slot: :new_stay(at), timetable }
  }

  best
}

// Adds some parcels for one address wherever that costs least: to a loop, as a reload, or at a new
// stop. They go together, so they have to fit on the hand truck. Returns false if there's no room.
//
// A new stop can be at any of `zones`, which have to be nearest first. `overlooks` is asked about
// each loop, stay and zone, which is passed over if it says so. With a budget, they're only added
// if they cost no more than that many seconds of work would.
pub fn Draft.add(
  edit self,
  problem: Problem,
  batch: [Item],
  zones: [ZoneId],
  overlooks: fn() -> Bool,
  budget: Int? = none,
) -> Bool {
  require batch.size > 0

  weight: Weight = batch.sum(item => item.weight)
  Placement { slot, timetable } = @cheapest_placement(
    problem,
    batch[0].address,
    weight,
    zones,
    overlooks,
    budget,
  ) else return false
  @timetable = timetable
  match slot {
    :in_loop(stay, at, position) => {
      items = @loads[stay][at].items[..position] + batch + @loads[stay][at].items[position..]
      @loads[stay][at] = Load(problem, @timetable.stays[stay].zone, items)
    }
    :new_loop(stay) => @loads[stay].push(Load(problem, @timetable.stays[stay].zone, copy batch))
    :new_stay(stay) => @loads.insert(stay, [Load(problem, @timetable.stays[stay].zone, copy batch)])
  }

  true
}

// Adds each parcel that's been left out, if there's room for it. One pass is enough, since a
// parcel that doesn't fit won't fit once there are more, and nor will a heavier one for its
// address.
pub fn Draft.fill(edit self, problem: Problem) {
  for items in @left_out(problem).chunks_by(item => item.address) {
    zones = problem.addresses[items[0].address].zones
    for item in items {
      if not @add(problem, [item], zones, () => false) { break }
    }
  }
}

fn stay_for(problem: Problem, zone: ZoneId, loads: [Load]) -> Stay {
  Stay { zone, seconds: problem.shift.park + loads.sum(load => load.seconds) }
}

// Takes out every parcel for these addresses, and then any loop or stay that has nothing to do.
pub fn Draft.withdraw(edit self, problem: Problem, addresses: [AddressId]) {
  var is_withdrawn = List.filled(problem.addresses.size, false)
  for id in addresses { is_withdrawn[id] = true }

  var stays = List<Stay>()
  for at, edit loads in @loads {
    zone = @timetable.stays[at].zone
    for edit load in loads {
      if not load.items.any(item => is_withdrawn[item.address]) { continue }
      load.items.retain(item => not is_withdrawn[item.address])
      if not load.items.is_empty() { load = Load(problem, zone, load.items) }
    }

    loads.retain(load => not load.items.is_empty())
    if not loads.is_empty() { stays.push(stay_for(problem, zone, loads)) }
  }

  @loads.retain(loads => not loads.is_empty())
  @timetable = Timetable.of(problem, stays) else panic("doing less never takes longer")
}

// Adds a stay with nothing to do yet, if there's room for it. No one address may be worth a new
// stop, but once the parking is paid for, several may move to it. `withdraw` drops it if none do.
pub fn Draft.open_stay(edit self, problem: Problem, zone: ZoneId) {
  (at, timetable) =
    @timetable.with_run(problem, [stay_for(problem, zone, [])], any_cost) else return
  @timetable = timetable
  @loads.insert(at, [])
}

// The draft with the stays in `from..to` replaced by a run of others, at their cheapest position.
fn Draft.with_replaced(
  self,
  problem: Problem,
  from: Size,
  to: Size,
  run: [Stay],
  loads: [List<Load>],
) -> Draft? {
  rest = Timetable.of(problem, @timetable.stays[..from] + @timetable.stays[to..])
    else panic("doing less never takes longer")
  (at, timetable) = try rest.with_run(problem, run, any_cost)
  var all_loads = @loads[..from] + @loads[to..]
  for offset, each in loads { all_loads.insert(at + offset, each) }
  Draft { timetable, loads: all_loads }
}

// Moves the stays in `from..to`, as they are or in reverse, to their cheapest position.
pub fn Draft.reordered(self, problem: Problem, from: Size, to: Size, is_reversed: Bool) -> Draft? {
  var run = copy @timetable.stays[from..to], loads = copy @loads[from..to]
  if is_reversed {
    run.reverse()
    loads.reverse()
  }

  @with_replaced(problem, from, to, run, loads)
}

// The same circuit of addresses, entered wherever is quickest from this zone.
fn Load.from_zone(self, problem: Problem, zone: ZoneId) -> Load {
  var best = Load(problem, zone, @items)
  for at in 1..@items.size {
    if @items[at].address == @items[at - 1].address { continue }
    turned = Load(problem, zone, @items[at..] + @items[..at])
    if turned.seconds < best.seconds { best = turned }
  }

  best
}

// Walks one stay's loops from another zone, and moves the stay to its cheapest position.
pub fn Draft.reparked(self, problem: Problem, at: Size, zone: ZoneId) -> Draft? {
  loads = @loads[at].map(load => load.from_zone(problem, zone))
  @with_replaced(problem, at, at + 1, [stay_for(problem, zone, loads)], [loads])
}
