// A day as the search sees it: the addresses that can be served, and tables of travel times.
import parallel
import ./day { Day, Parcel, ParcelId, Shift, Weight, ZoneId }
import ./network { Place, TravelTime, out_of_reach }
import ./plan { Reason, Undeliverable }
import ./zones { Window }

pub type AddressId = Size

// Somewhere that the van can be: a zone, by its id, or the depot, which comes after the zones.
pub type Spot = Size

pub data Item { parcel: ParcelId, address: AddressId, weight: Weight }

pub data Address {
  place: Place,
  items: List<Item>,           // lightest first
  zones: List<ZoneId>,         // those that it could be served from, nearest first
  to_zones: List<TravelTime>,  // walks take as long in either direction
  to_addresses: List<TravelTime>,
}

pub data Problem {
  shift: Shift,
  windows: List<List<Window>>,  // for each zone
  addresses: List<Address>,
  drives: List<List<TravelTime>>,      // between spots, with no row for a zone that's of no use
  undeliverable: List<Undeliverable>,  // the parcels that no plan could deliver
}

pub fn Problem.depot(self) -> Spot { @windows.size }

pub fn Problem.drive(self, from: Spot, to: Spot) -> Int { @drives[from][to] }

// How long a loop takes if it goes to one address, which is this far from the van.
fn out_and_back(shift: Shift, walk: TravelTime) -> Int {
  shift.load + 2 * Int(walk) + shift.handover
}

pub fn Problem.lone_loop_seconds(self, address: AddressId, zone: ZoneId) -> Int {
  out_and_back(@shift, @addresses[address].to_zones[zone])
}

// The drives between the depot and each zone.
data DepotDrives { out: List<TravelTime>, back: List<TravelTime> }

fn DepotDrives.reaches(self, zone: ZoneId) -> Bool {
  @out[zone] < out_of_reach and @back[zone] < out_of_reach
}

// Whether an address that's this far from the zone could be served if the van had nothing else to
// do. If it couldn't, then no plan serves it from there.
fn can_serve_alone(day: Day, depot: DepotDrives, zone: ZoneId, walk: TravelTime) -> Bool {
  stay = day.shift.park + out_and_back(day.shift, walk)
  ready = day.shift.starts + Int(depot.out[zone])
  parks = zones.earliest_start(day.zones[zone].sign.windows, ready, stay) else return false
  parks + stay + Int(depot.back[zone]) <= day.shift.ends
}

// Why no zone can serve an address that's these distances from them.
fn obstacle(depot: DepotDrives, to_zones: [TravelTime]) -> Reason {
  var reason = Reason.no_walk
  for zone, walk in to_zones {
    if walk == out_of_reach { continue }
    if depot.reaches(zone) { return :no_legal_stay }
    reason = :no_drive
  }

  reason
}

// Groups the parcels by address, apart from those that are ruled out on sight.
fn group_parcels(day: Day, edit undeliverable: List<Undeliverable>) -> Map<Place, List<ParcelId>> {
  var by_place = Map<Place, List<ParcelId>>()
  for id, parcel in day.parcels {
    if parcel.weight > day.shift.capacity {
      undeliverable.push(Undeliverable { parcel: id, reason: :too_heavy })
    } else if parcel.place is some(place) {
      by_place.get_or_insert(place, []).push(id)
    } else {
      undeliverable.push(Undeliverable { parcel: id, reason: :unknown_address })
    }
  }

  by_place
}

// Works out the walks from each place, and the zones that could serve it. It adds no items.
fn survey(day: Day, depot: DepotDrives, places: [Place]) -> List<Address> {
  targets = day.zones.map(zone => zone.place) + places
  parallel.map(places, place => {
    walks = day.walk.times_from(place, targets)
    var usable = List<ZoneId>()
    for zone in 0..day.zones.size {
      if can_serve_alone(day, depot, zone, walks[zone]) { usable.push(zone) }
    }

    usable.sort_by(zone => walks[zone])
    Address {
      place,
      items: [],
      zones: usable,
      to_zones: copy walks[..day.zones.size],
      to_addresses: copy walks[day.zones.size..],
    }
  })
}

fn drive_table(day: Day, addresses: [Address]) -> List<List<TravelTime>> {
  spots = day.zones.map(zone => zone.place) + [day.depot]
  var is_used = List.filled(day.zones.size, false) + [true]
  for address in addresses {
    for zone in address.zones { is_used[zone] = true }
  }

  parallel.filled_by(spots.size, spot => {
    if is_used[spot] { day.drive.times_from(spots[spot], spots) } else { List<TravelTime>() }
  })
}

pub fn Problem.new(day: Day) -> Problem {
  zone_places = day.zones.map(zone => zone.place)
  depot = DepotDrives {
    out: day.drive.times_from(day.depot, zone_places),
    back: day.drive.times_to(day.depot, zone_places),
  }

  var undeliverable = List<Undeliverable>()
  by_place = group_parcels(day, edit undeliverable)
  var addresses = List<Address>(), kept = List<Size>()
  for at, address in take survey(day, depot, by_place.keys()) {
    parcels = by_place.get(address.place) else panic("the places are this map's keys")
    if address.zones.is_empty() {
      reason = obstacle(depot, address.to_zones)
      for parcel in parcels { undeliverable.push(Undeliverable { parcel, reason }) }
      continue
    }

    items = parcels.map(parcel => {
      Item { parcel, address: addresses.size, weight: day.parcels[parcel].weight }
    })

    addresses.push(Address { ..address, items: items.sorted_by(item => item.weight) })
    kept.push(at)
  }

  // The addresses that were dropped lose their columns too.
  for edit address in addresses {
    address.to_addresses = kept.map(at => address.to_addresses[at])
  }

  Problem {
    shift: day.shift,
    windows: day.zones.map(zone => zone.sign.windows),
    drives: drive_table(day, addresses),
    addresses,
    undeliverable,
  }
}
