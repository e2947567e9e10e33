// Everything that a plan is made from.
import ./clock { Seconds, Time }
import ./network { Network, Place }
import ./sign { Sign }
import ./time_window { Window }

pub type Kilograms = Decimal(3)
pub type Weight = Kilograms where it >= 0

// Positions in a Day's lists.
pub type ParcelId = Size
pub type ZoneId = Size

pub data Parcel {
  name: Text,
  address: Text,
  place: Place?,  // none if the address isn't on the walking network
  weight: Weight,
  promise: Time? = none,  // when its handover should be over
}

pub data Zone { name: Text, place: Place, sign: Sign }

// The driver's hours and hand truck, and how long each part of the job takes.
pub data Shift {
  starts: Time,
  ends: Time,
  capacity: Weight,
  park: Seconds,      // to pull in and out, at each stop
  load: Seconds,      // to load the hand truck, for each loop
  handover: Seconds,  // at each address on a loop, however many parcels it gets
  away: Seconds,      // how long the van has to be gone before it uses a zone again
} where starts < ends

pub data Day {
  place_names: List<Text>,
  drive: Network,
  walk: Network,
  depot: Place,
  zones: List<Zone>,
  parcels: List<Parcel>,
  hours: Map<Place, Sign>,  // the receiving hours of each address that isn't always open
  shift: Shift,
}

pub fn Day.hours_at(self, place: Place) -> [Window] {
  if @hours.get(place) is some(sign) { sign.windows } else { time_window.all_day }
}

// Reading a day guarantees these, which some of the proofs need.
pub spec fn Day.has_two_way_walks(self) -> Bool { network.are_mirrored(@walk.links, @walk.links) }

pub spec fn Day.has_signs_in_minutes(self) -> Bool {
  every zone in @zones { zone.sign.is_in_minutes() }
}
