// A day as the search sees it: the addresses that can be served, and tables of travel times.
import parallel
import ./clock { Time }
import ./day { Day, Parcel, ParcelId, Shift, Weight, ZoneId }
import ./network { Place, TravelTime, out_of_reach }
import ./plan { Reason, Undeliverable }
import ./time_window { Window, all_day }

pub type AddressId = Size

// Somewhere that the van can be: a zone, by its id, or the depot, which comes after the zones.
pub type Spot = Size

// A promise that no plan could keep is left off, since the parcel then goes like any other.
pub data Item { parcel: ParcelId, address: AddressId, weight: Weight, promise: Time? = none }

pub fn Item.is_promised(self) -> Bool { @promise is not none }

pub data Address {
  place: Place,
  items: List<Item>,           // lightest first
  zones: List<ZoneId>,         // those that it could be served from, nearest first
  to_zones: List<TravelTime>,  // walks take as long in either direction
  to_addresses: List<TravelTime>,
  hours: List<Window>?,  // none if it's open all through the shift
}

// The walk, either way, between this address and another, or the van in its zone if that's none.
pub inline fn Address.walk_to(self, other: AddressId?, zone: ZoneId) -> Int {
  Int(if other is some(id) { @to_addresses[id] } else { @to_zones[zone] })
}

pub data Problem {
  shift: Shift,
  windows: List<List<Window>>,  // for each zone
  addresses: List<Address>,
  drives: List<List<TravelTime>>,      // between spots, with no row for a zone that's of no use
  undeliverable: List<Undeliverable>,  // the parcels that no plan could deliver
  allows_late: Bool = true,
}

pub fn Problem.depot(self) -> Spot { @windows.size }

// The parcel's promised time, unless any handover in the shift would keep it.
pub fn Problem.deadline(self, item: Item) -> Time? {
  if item.promise is some(time) and time < @shift.ends { time } else { none }
}

// Whether it matters when this parcel is handed over.
pub fn Problem.is_timed(self, item: Item) -> Bool {
  @deadline(item) is not none or @addresses[item.address].hours is not none
}

pub fn Problem.with_parcels(self) -> List<AddressId> {
  @addresses.filter_map(address => address.items.first()?.address)
}

// The longest stay that a zone allows around this time of the shift, or 0 if it's shut then.
pub fn Problem.longest_stay(self, zone: ZoneId, time: Int) -> Int {
  window = @windows[zone].first_where(each => each.opens <= time < each.closes) else return 0
  open = min(window.closes, @shift.ends) - max(window.opens, @shift.starts)
  min(open, window.limit else open)
}

// The zones that could serve an address and allow a stay of this length, nearest first.
pub fn Problem.zones_for(self, address: AddressId, seconds: Int) -> List<ZoneId> {
  @addresses[address].zones.filter(zone => {
    time_window.earliest_start(@windows[zone], @shift.starts, seconds) is not none
  })
}

pub fn Problem.drive(self, from: Spot, to: Spot) -> Int { @drives[from][to] }

// How long a loop takes if it goes to one address, which is this far from the van.
fn out_and_back(shift: Shift, walk: TravelTime) -> Int {
  shift.load + 2 * Int(walk) + shift.handover
}

pub fn Address.lone_loop_seconds(self, shift: Shift, zone: ZoneId) -> Int {
  out_and_back(shift, @to_zones[zone])
}

// The drives between the depot and each zone.
data DepotDrives { out: List<TravelTime>, back: List<TravelTime> }

fn DepotDrives.reaches(self, zone: ZoneId) -> Bool {
  @out[zone] < out_of_reach and @back[zone] < out_of_reach
}

// The soonest that a handover could be over, at an address that's this far from the zone, if the
// van had nothing else to do. If there's no such time, then no plan serves it from there.
fn soonest_alone(
  day: Day,
  depot: DepotDrives,
  zone: ZoneId,
  walk: TravelTime,
  hours: [Window],
) -> Int? {
  shift = day.shift
  stay = shift.park + out_and_back(shift, walk)
  to_door = shift.park + shift.load + Int(walk)
  for window in day.zones[zone].sign.windows {
    ready = max(shift.starts + Int(depot.out[zone]), window.opens)
    begins = try time_window.earliest_start(hours, ready + to_door, shift.handover)
    parks = begins - to_door
    if window.allows(parks, parks + stay) and parks + stay + Int(depot.back[zone]) <= shift.ends {
      return begins + shift.handover
    }
  }

  none
}

// Why no zone can serve an address that's these distances from them.
fn obstacle(day: Day, depot: DepotDrives, to_zones: [TravelTime]) -> Reason {
  var reason = Reason.no_walk
  for zone, walk in to_zones {
    if walk == out_of_reach { continue }
    if soonest_alone(day, depot, zone, walk, all_day) is not none { return :closed }
    if depot.reaches(zone) { reason = :no_legal_stay }
    if reason is :no_walk { reason = :no_drive }
  }

  reason
}

fn can_keep(day: Day, depot: DepotDrives, address: Address, promise: Time) -> Bool {
  hours = day.hours_at(address.place)
  address.zones.any(zone => {
    soonest_alone(day, depot, zone, address.to_zones[zone], hours) is some(ends) and ends <= promise
  })
}

// Groups the parcels by address, apart from those that are ruled out on sight.
fn group_parcels(day: Day, edit undeliverable: List<Undeliverable>) -> Map<Place, List<ParcelId>> {
  var by_place = Map<Place, List<ParcelId>>()
  for id, parcel in day.parcels {
    if parcel.weight > day.shift.capacity {
      undeliverable.push(Undeliverable { parcel: id, reason: :too_heavy })
    } else if parcel.place is some(place) {
      by_place.get_or_insert(place, []).push(id)
    } else {
      undeliverable.push(Undeliverable { parcel: id, reason: :unknown_address })
    }
  }

  by_place
}

// Works out the walks from each place, and the zones that could serve it. It adds no items.
fn survey(day: Day, depot: DepotDrives, places: [Place]) -> List<Address> {
  targets = day.zones.map(zone => zone.place) + places
  parallel.map(places, place => {
    walks = day.walk.times_from(place, targets)
    hours = day.hours_at(place)
    var usable = List<ZoneId>()
    for zone in 0..day.zones.size {
      if soonest_alone(day, depot, zone, walks[zone], hours) is not none { usable.push(zone) }
    }

    usable.sort_by(zone => walks[zone])
    is_always_open = hours.any(open => open.allows(day.shift.starts, day.shift.ends))
    Address {
      place,
      items: [],
      zones: usable,
      to_zones: copy walks[..day.zones.size],
      to_addresses: copy walks[day.zones.size..],
      hours: if is_always_open { none } else { copy hours },
    }
  })
}

fn drive_table(day: Day, addresses: [Address]) -> List<List<TravelTime>> {
  spots = day.zones.map(zone => zone.place) + [day.depot]
  var is_used = List.filled(day.zones.size, false) + [true]
  for address in addresses {
    for zone in address.zones { is_used[zone] = true }
  }

  parallel.filled_by(spots.size, spot => {
    if is_used[spot] { day.drive.times_from(spots[spot], spots) } else { List<TravelTime>() }
  })
}

pub fn Problem.new(day: Day) -> Problem {
  zone_places = day.zones.map(zone => zone.place)
  depot = DepotDrives {
    out: day.drive.times_from(day.depot, zone_places),
    back: day.drive.times_to(day.depot, zone_places),
  }

  var undeliverable = List<Undeliverable>()
  by_place = group_parcels(day, edit undeliverable)
  var addresses = List<Address>(), kept = List<Size>()
  for at, address in take survey(day, depot, by_place.keys()) {
    parcels = by_place.get(address.place) else panic("the places are this map's keys")
    if address.zones.is_empty() {
      reason = obstacle(day, depot, address.to_zones)
      for parcel in parcels { undeliverable.push(Undeliverable { parcel, reason }) }
      continue
    }

    items = parcels.map(parcel => {
      Parcel { weight, promise, .. } = day.parcels[parcel]
      is_possible = promise is some(time) and can_keep(day, depot, address, time)
      Item {
        parcel,
        address: addresses.size,
        weight,
        promise: if is_possible { promise } else { none },
      }
    })

    addresses.push(Address { ..address, items: items.sorted_by(item => item.weight) })
    kept.push(at)
  }

  // The addresses that were dropped lose their columns too.
  for edit address in addresses {
    address.to_addresses = kept.map(at => address.to_addresses[at])
  }

  Problem {
    shift: day.shift,
    windows: day.zones.map(zone => zone.sign.windows),
    drives: drive_table(day, addresses),
    addresses,
    undeliverable,
  }
}

// The same day with only its promised parcels, which go on time or not at all. Some addresses are
// left with none.
pub fn Problem.promised_only(self) -> Problem {
  var only = Problem { ..self, allows_late: false }
  for edit address in only.addresses { address.items.retain(item => item.is_promised()) }
  only
}
