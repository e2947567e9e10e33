// The changes that the search tries on a draft. Most take a few addresses out and put them back.
// Each is drawn at random, and it's for the caller to judge whether the result is any better.
import parallel
import random { Rng }
import ./day { ParcelId, Weight, ZoneId }
import ./draft { Draft }
import ./load { Load }
import ./problem { Address, AddressId, Item, Problem }

// A round takes out at most this many neighbors.
const max_neighbors = 16

// Nor does it take out more than this many of a stop's calls. Placing hundreds afresh is slow, and
// hardly ever beats the order that they've been worked into.
const max_calls = 24

// A new stop is usually tried at just this many of the nearest zones. On a full day, most of the
// time would otherwise go on finding that the far ones don't fit either.
const usual_zone_count = 10

// How often it's tried at them all, since the near ones may be shut or already used.
const far_zone_chance = 0.02

// When one of an address's zones is drawn, how often each is passed over for the next nearest.
const next_zone_chance = 0.7

// How often a possible place for a parcel is passed over. Some good plans can't be reached by
// always taking the cheapest place, in any order.
const overlook_chance = 0.03

// How often a round takes addresses out and puts them back. The others move whole stops.
const rebuild_chance = 0.7

// How often such a round serves a whole district again, and not just a neighborhood.
const gather_chance = 0.01

// How often a stop's calls are taken out along with the neighborhood.
const whole_stop_chance = 0.2

// How often an empty stay is added nearby, before the addresses are put back.
const empty_stay_chance = 0.3

// A district's size is the number of addresses to a random power, from 0 up to this. So it's as
// likely to have 2 to 4 of them as 20 to 40. The part above 1 makes one in six take them all.
const max_district_power = 1.2

// The addresses that have parcels, in order of their walks from this one, which comes first.
fn nearest_first(problem: Problem, id: AddressId) -> List<AddressId> {
  walks = problem.addresses[id].to_addresses
  var nearest = problem.with_parcels()
  nearest.sort_by_int(other => if other == id { -1 } else { Int(walks[other]) })
  nearest
}

// For each address that has parcels, itself and the few that are nearest.
pub fn neighborhoods(problem: Problem) -> List<List<AddressId>> {
  parallel.map(
    problem.with_parcels(),
    id => copy nearest_first(problem, id).first_items(max_neighbors),
  )
}

// Packs an address's parcels into few hand truck loads, placing the heaviest first.
fn packed(items: [Item], capacity: Weight) -> List<List<Item>> {
  var batches = List<List<Item>>(), room = List<Weight>()
  for item in reverse items {
    at = room.find_where(left => item.weight <= left) else batches.size
    if at == batches.size {
      batches.push([])
      room.push(capacity)
    }

    batches[at].push(item)
    room[at] -= item.weight
  }

  batches
}

// Packs each promised time's parcels apart from the rest, with the most urgent first.
fn packed_by_promise(items: [Item], capacity: Weight) -> List<List<Item>> {
  in_order = items.sorted_by(item => (not item.is_promised(), item.promise else 0))
  in_order.chunks_by(item => item.promise).list().flat_map(alike => packed(alike, capacity))
}

// The ways to add an address's parcels, and how many times in ten each is drawn. It's usually best
// to keep them together, but apart they can fill the gaps in other loops.
table Packing    | share: Int {
  lightest_first | 1  // one at a time, to fit as many as possible into a full day
  shuffled       | 1  // one at a time, so that a heavy one gets its turn
  by_promise     | 4  // so that the urgent ones can go ahead of the rest
  fewest_loads   | 4
}

fn draw_packing(edit rng: Rng) -> Packing {
  var draw = rng.below(Packing.all.sum(packing => packing.share))
  for packing in Packing.all {
    if draw < packing.share { return packing }
    draw -= packing.share
  }

  panic("the draw is less than the sum of the shares")
}

// Adds as many of an address's parcels as there's room for.
fn serve(problem: Problem, edit draft: Draft, items: [Item], all_zones: [ZoneId], edit rng: Rng) {
  if items.is_empty() { return }
  zones = all_zones.first_items(
    if rng.chance(far_zone_chance) { all_zones.size } else { usual_zone_count }
  )
  var batches = List<List<Item>>(), singles = List<Item>()
  match draw_packing(edit rng) {
    :lightest_first => singles = copy items
    :shuffled => {
      batches = items.map(item => List.filled(1, item))
      rng.shuffle(edit batches)
    }
    :by_promise if items.any(item => item.is_promised()) =>
      batches = packed_by_promise(items, problem.shift.capacity)
    :by_promise | :fewest_loads => batches = packed(items, problem.shift.capacity)
  }

  for batch in batches {
    if not draft.add(problem, batch, zones, () => rng.chance(overlook_chance)) and batch.size > 1 {
      singles.extend(batch)
    }
  }

  // If there's no room for one, there's none for a heavier one, unless it was only out of time.
  for item in singles.sorted_by(each => each.weight) {
    if not draft.add(problem, [item], zones, () => false) and not item.is_promised() { break }
  }
}

// Serves these addresses in a random order, apart from their parcels that were spared.
pub fn serve_all(
  problem: Problem,
  edit draft: Draft,
  take addresses: List<AddressId>,
  spared: Set<ParcelId>,
  edit rng: Rng,
) {
  rng.shuffle(edit addresses)
  for id in addresses {
    Address { items, zones, .. } = problem.addresses[id]

    // The filter would keep them all, but it would copy the list, and this is a hot loop.
    if spared.is_empty() {
      serve(problem, edit draft, items, zones, edit rng)
    } else {
      serve(problem, edit draft, items.filter(item => not spared.has(item.parcel)), zones, edit rng)
    }
  }
}

// The addresses that these loops call at, in order.
fn addresses_of(loads: [Load]) -> List<AddressId> {
  var calls = loads.flat_map(load => load.items.map(item => item.address))
  calls.dedup()
  calls
}

// Picks some addresses to place again: a neighborhood, and sometimes a stop, or part of a long one.
// Giving up a stop elsewhere is how a full day finds time for an address that's been left out.
fn pick_addresses(draft: Draft, neighborhood: [AddressId], edit rng: Rng) -> List<AddressId> {
  var picked = copy neighborhood[..rng.between(1, neighborhood.size)]
  if not draft.loads.is_empty() and rng.chance(whole_stop_chance) {
    var calls = addresses_of(draft.loads[rng.below(draft.loads.size)])
    first = if calls.size > max_calls { rng.between(0, calls.size - max_calls) } else { 0 }
    for id in calls[first..].first_items(max_calls) { _ = picked.push_unique(id) }
  }

  picked
}

// Takes out some addresses around a neighborhood, and puts them back wherever costs least.
fn rebuilt(
  problem: Problem,
  draft: Draft,
  neighborhood: [AddressId],
  spared: Set<ParcelId>,
  edit rng: Rng,
) -> Draft {
  addresses = pick_addresses(draft, neighborhood, edit rng)
  var next = copy draft
  next.withdraw(problem, addresses, spared)
  has_empty_stay = rng.chance(empty_stay_chance)
  if has_empty_stay {
    next.add_empty_stay(problem, one_near(problem.addresses[neighborhood[0]].zones, edit rng))
  }

  serve_all(problem, edit next, addresses, spared, edit rng)
  if has_empty_stay { next.drop_empty_stays(problem) }
  next
}

// Some of the addresses around this one, from a few to all of them, and any others that share a
// short stop with those. The nearest come first.
fn pick_district(
  problem: Problem,
  draft: Draft,
  center: AddressId,
  edit rng: Rng,
) -> List<AddressId> {
  nearest = nearest_first(problem, center)
  count = F64(nearest.size).pow(max_district_power * rng.float()).to_int_clamped(1, nearest.size)
  around = Set.of(nearest[..count])
  var picked = copy around
  for loads in draft.loads {
    calls = addresses_of(loads)
    if calls.size <= max_calls and calls.any(id => around.has(id)) { picked.extend(calls) }
  }

  nearest.filter(id => picked.has(id))
}

// Serves a district again as if the zones with shorter limits were crossed off, and only uses those
// for what's left. A dock may be the best place for a whole building, but is too far for any one
// address to move there. It's none if the zones are all alike.
fn gathered(
  problem: Problem,
  draft: Draft,
  center: AddressId,
  spared: Set<ParcelId>,
  edit rng: Rng,
) -> Draft? {
  time = rng.between(problem.shift.starts, problem.shift.ends - 1)
  lengths = Set.of(problem.addresses[center].zones.map(zone => problem.longest_stay(zone, time)))
  seconds = try rng.choice(lengths.keys().sorted()[1..])
  addresses = pick_district(problem, draft, center, edit rng)
  var next = copy draft
  next.withdraw(problem, addresses, spared)
  for is_promised in [true, false] {
    for id in addresses {
      Address { items, zones, .. } = problem.addresses[id]
      waiting =
        items.filter(item => item.is_promised() == is_promised and not spared.has(item.parcel))
      if waiting.is_empty() { continue }
      roomy = zones.filter(zone => problem.longest_stay(zone, time) >= seconds)
      serve(problem, edit next, waiting, roomy, edit rng)
    }
  }

  serve_all(problem, edit next, addresses, next.parcels(), edit rng)
  next
}

// One of these zones. An earlier one is likelier.
fn one_near(zones: [ZoneId], edit rng: Rng) -> ZoneId {
  var at = 0
  while rng.chance(next_zone_chance) { at += 1 }
  zones[at % zones.size]
}

// A draft that differs a little from this one, or none if the change that was tried doesn't fit.
// Half of the time, a rebuild leaves the parcels in `settled` where they are.
pub fn varied(
  problem: Problem,
  draft: Draft,
  nearby: [List<AddressId>],
  settled: Set<ParcelId>,
  edit rng: Rng,
) -> Draft? {
  stay_count = draft.loads.size
  if stay_count == 0 or rng.chance(rebuild_chance) {
    neighborhood = nearby[rng.below(nearby.size)]
    nothing = Set<ParcelId>()
    spared = if settled.is_empty() or rng.chance(0.5) { settled } else { nothing }
    if rng.chance(gather_chance) {
      return gathered(problem, draft, neighborhood[0], spared, edit rng)
    }

    return rebuilt(problem, draft, neighborhood, spared, edit rng)
  }

  at = rng.below(stay_count)
  if rng.chance(0.5) {
    to = rng.between(at + 1, stay_count)
    return draft.reordered(problem, at, to, is_reversed: rng.chance(0.5))
  }

  items = draft.loads[at][rng.below(draft.loads[at].size)].items
  zones = problem.zones_for(items[rng.below(items.size)].address, draft.timetable.stays[at].seconds)
  draft.reparked(problem, at, one_near(zones, edit rng))
}

// The first of these parcels, up to a full hand truck.
fn first_load(items: [Item], capacity: Weight) -> [Item] {
  var room = capacity
  for at, item in items {
    if item.weight > room { return items[..at] }
    room -= item.weight
  }

  items
}

// Fills the day with what's been left out, beginning with the parcels that take the least time
// each. Every pass allows half as long again for a parcel as the last one did.
pub fn serve_quickest(problem: Problem, edit draft: Draft, edit rng: Rng) {
  var seconds_each = 2
  while seconds_each <= problem.shift.ends - problem.shift.starts {
    left_out = draft.left_out(problem)
    var waiting = left_out.chunks_by(item => item.address).list()
    rng.shuffle(edit waiting)
    for items in waiting {
      zones = problem.addresses[items[0].address].zones.first_items(usual_zone_count)
      var served = 0
      while served < items.size {
        batch = first_load(items[served..], problem.shift.capacity)
        if not draft.add(problem, batch, zones, () => false, seconds_each * batch.size) { break }
        served += batch.size
      }
    }

    seconds_each += seconds_each / 2
  }
}

// Gives up a run of stops, which may be all of them, to make room for a parcel that's left out.
// Once the van is going there, the parcels around it are quick to add too. Those in `spared` stay.
pub fn overhauled(
  problem: Problem,
  draft: Draft,
  wanted: Item,
  spared: Set<ParcelId>,
  edit rng: Rng,
) -> Draft {
  from = if rng.chance(0.5) { 0 } else { rng.between(0, draft.loads.size) }
  to = if rng.chance(0.5) { draft.loads.size } else { rng.between(from, draft.loads.size) }
  var next = copy draft, given_up = List<AddressId>()
  for loads in draft.loads[from..to] {
    for load in loads { given_up.extend(load.items.map(item => item.address)) }
  }

  next.withdraw(problem, given_up, spared)
  _ = next.add(problem, [wanted], problem.addresses[wanted.address].zones, () => false)
  serve_quickest(problem, edit next, edit rng)
  next
}
