// One load of the hand truck, and the loop that delivers it.
import ./day { Weight, ZoneId }
import ./doors { Door }
import ./problem { AddressId, Item, Problem }
import ./timetable { Stay }

// A loop's parcels, in the order that they're handed over. Those for one address are together.
// `seconds` is how long it takes to load them, deliver them and walk back to the van.
pub data Load { items: List<Item>, weight: Weight, seconds: Int }

// One of a loop's walks.
pub data Leg {
  to: AddressId?,  // none for the van
  position: Size,  // how many of the loop's parcels have been handed over
  sets_out: Int,   // how long after the loop starts, apart from any waits
  seconds: Int,
}

pub fn Leg.arrives(self) -> Int { @sets_out + @seconds }

// Steps through the loop that delivers these parcels from a zone. It has a leg to each call, and
// then one back to the van.
pub inline fn for_each_leg(problem: Problem, zone: ZoneId, items: [Item], visit: fn(Leg)) {
  require items.size > 0

  var here = items[0].address
  from_van = Int(problem.addresses[here].to_zones[zone])
  visit(Leg { to: here, position: 0, sets_out: problem.shift.load, seconds: from_van })
  var now = problem.shift.load + from_van + problem.shift.handover
  for position, item in items {
    if item.address == here { continue }
    seconds = Int(problem.addresses[here].to_addresses[item.address])
    visit(Leg { to: item.address, position, sets_out: now, seconds })
    (here, now) = (item.address, now + seconds + problem.shift.handover)
  }

  to_van = Int(problem.addresses[here].to_zones[zone])
  visit(Leg { to: none, position: items.size, sets_out: now, seconds: to_van })
}

pub fn Load.new(problem: Problem, zone: ZoneId, take items: List<Item>) -> Load {
  weight: Weight = items.sum(item => item.weight)
  var seconds = 0
  for_each_leg(problem, zone, items, leg => { seconds = leg.arrives() })
  Load { items, weight, seconds }
}

// The best position in this loop for an address, and the time that it adds.
pub fn Load.cheapest_call(self, problem: Problem, zone: ZoneId, id: AddressId) -> (Size, Int) {
  if @items.find_where(item => item.address == id) is some(own_call) { return (own_call, 0) }

  address = problem.addresses[id]
  var position = 0, least = Int.max_value(), inward = address.walk_to(none, zone)
  for_each_leg(problem, zone, @items, leg => {
    onward = address.walk_to(leg.to, zone)
    detour = inward + onward - leg.seconds
    if detour < least { (position, least) = (leg.position, detour) }
    inward = onward
  })

  (position, least + problem.shift.handover)
}

// The same circuit of addresses, entered wherever is quickest from this zone.
pub fn Load.from_zone(self, problem: Problem, zone: ZoneId) -> Load {
  var best = Load(problem, zone, @items)
  for at in 1..@items.size {
    if @items[at].address == @items[at - 1].address { continue }
    turned = Load(problem, zone, @items[at..] + @items[..at])
    if turned.seconds < best.seconds { best = turned }
  }

  best
}

// Adds the entries for the first call that these parcels need, if its time matters.
pub fn add_doors(edit doors: List<Door>, problem: Problem, items: [Item], call: Size, offset: Int) {
  address = items[0].address
  for item in items {
    if item.address != address { break }
    if problem.deadline(item) is some(promise) {
      doors.push(Door { call, offset, address, promise })
    }
  }

  if doors.last()?.call != call and problem.addresses[address].hours is not none {
    doors.push(Door { call, offset, address })
  }
}

// The stay that walks these loops in turn from a zone.
pub fn stay_for(problem: Problem, zone: ZoneId, loads: [Load]) -> Stay {
  var doors = List<Door>(), call = 0, starts: Int = problem.shift.park
  for load in loads {
    for_each_leg(problem, zone, load.items, leg => {
      if leg.to is none { return }
      add_doors(edit doors, problem, load.items[leg.position..], call, starts + leg.arrives())
      call += 1
    })

    starts += load.seconds
  }

  Stay(zone, starts, doors)
}
