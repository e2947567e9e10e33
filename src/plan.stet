// A day's plan. It spells out every route, so it can be checked without trusting the search.
import ./clock { Time }
import ./day { ParcelId, ZoneId }
import ./network { Place, Route }

// A walk to one address, and the parcels to hand over there. The handover `begins` after any wait
// at the door.
pub data Call { route: Route, place: Place, begins: Time, parcels: List<ParcelId> }

// One load of the hand truck. It starts as the driver begins to load.
pub data Loop { starts: Time, calls: List<Call>, way_back: Route, ends: Time }

// A drive to a zone, and the stay there. The van is in the zone from `parks` until `leaves`.
pub data Stop { route: Route, zone: ZoneId, parks: Time, loops: List<Loop>, leaves: Time }

pub table Reason  | message: Str {
  too_heavy       | "too heavy for the hand truck"
  unknown_address | "the address isn't on the walking network"
  no_walk         | "there's no way to walk there from a loading zone"
  no_drive        | "the van can't get to and from any zone that leads there"
  no_legal_stay   | "no zone's hours and time limit allow the walk during the shift"
  closed          | "the address is closed whenever it can be reached"
  day_is_full     | "no room was found among the other deliveries"
}

pub data Undeliverable { parcel: ParcelId, reason: Reason }

// The van departs from the depot, and returns to it.
pub data Plan {
  departs: Time,
  stops: List<Stop>,
  way_home: Route,
  returns: Time,
  undeliverable: List<Undeliverable>,
}
