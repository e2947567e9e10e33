// Plans overfull days in towns whose districts are unlike each other, with the built program.
//
// A plan for some of the parcels is also a plan for the whole day, so nobody should do much better
// by crossing parcels off the list. The search doesn't promise the best plan, so the days are fixed
// and not generated, and a tenth is left for luck. The same goes for the promises that are kept.
import random
import ./audit { Case }
import ./trial { Outcome }

const day_count = 24
const promised_day_count = 12
const district_count = 3

// What a district is like: its zones, each zone's doors, and each door's parcels.
table District | zones: Int | doors: Int | parcels: Int {
  suburb       | 50         | 1          | 1
  shops        | 5          | 15         | 1
  offices      | 2          | 1          | 120
}

data Parcel { district: Int, address: Text, tenths_of_kg: Int, deliver_by: Text = "" }

// The case has no parcels, so that any part of the list can be planned.
data Town { seed: Int, case: Case, parcels: List<Parcel> }

// Suburbs, shops or offices, each at its own distance and with its own hours. No parcel is
// promised.
fn unlike_districts(seed: Int) -> Town {
  var rng = random.new(seed), case = trial.blank_case(50), parcels = List<Parcel>()
  for district in 0..district_count {
    kind = District.all[rng.below(District.all.size)]
    heaviest = [5, 50, 200, 400][rng.below(4)]
    sign = ["07:00,19:00,30", "07:00,19:00,", "07:00,12:00,60", "11:00,16:00,20"][rng.below(4)]
    case.drive.add("Depot,{district}-0,{[300, 1800, 3600, 4500][rng.below(4)]},\n")
    for zone in 0..kind.zones {
      (corner, next) = ("{district}-{zone}", "{district}-{zone + 1}")
      case.drive.add("{corner},{next},{rng.between(60, 180)},\n")
      case.walk.add("{corner},{next},{rng.between(300, 700)}\n")
      case.zones.add("Z{corner},{corner},{sign}\n")
      for door in 0..kind.doors {
        address = "{corner}-{door}"
        case.walk.add("{corner},{address},{rng.between(5, 60)}\n")
        for _ in 0..kind.parcels {
          parcels.push(Parcel { district, address, tenths_of_kg: rng.between(1, heaviest) })
        }
      }
    }
  }

  Town { seed, case, parcels }
}

// What the plan for just these parcels achieves.
fn Town.plan(self, parcels: [Parcel]) -> Outcome {
  var case = copy @case
  for number, parcel in parcels {
    kg = "{parcel.tenths_of_kg / 10}.{parcel.tenths_of_kg % 10}"
    case.parcels.add("P{number},{parcel.address},{kg},{parcel.deliver_by}\n")
  }

  trial.plan("day {@seed}, with {parcels.size} parcels", case, effort: 1).outcome
}

// Promises a fifth of a town's parcels, and says whether a plan for some of those keeps far more.
fn misses_promises(seed: Int) -> Bool {
  town = unlike_districts(seed)
  var parcels = copy town.parcels, rng = random.stream(seed, 1)
  for edit parcel in parcels {
    if rng.chance(0.2) {
      parcel.deliver_by = ["10:00", "10:30", "12:00"][rng.below(3)]
    }
  }

  whole = town.plan(parcels).kept
  promised = parcels.filter(parcel => not parcel.deliver_by.is_empty())
  var part = town.plan(promised).kept
  for district in 0..district_count {
    part = max(part, town.plan(promised.filter(parcel => parcel.district == district)).kept)
    part = max(part, town.plan(promised.filter(parcel => parcel.district != district)).kept)
  }

  if 10 * whole >= 9 * part { return false }
  Console.print("day {seed} keeps {whole} promises, but a part of it alone keeps {part}")
  true
}

// The most that's delivered of one district, all but one, or the lighter half of the parcels.
fn best_part(town: Town) -> Int {
  parcels = town.parcels
  var best =
    town.plan(parcels.sorted_by(parcel => parcel.tenths_of_kg)[..parcels.size / 2]).delivered
  for district in 0..district_count {
    best = max(best, town.plan(parcels.filter(parcel => parcel.district == district)).delivered)
    best = max(best, town.plan(parcels.filter(parcel => parcel.district != district)).delivered)
  }

  best
}

fn main() -> u8 {
  var has_failed = false
  for seed in 0..day_count {
    town = unlike_districts(seed)
    whole = town.plan(town.parcels).delivered
    if whole == town.parcels.size { continue }
    part = best_part(town)
    if 10 * whole < 9 * part {
      Console.print("day {seed} delivers {whole} parcels, but a part of it alone delivers {part}")
      has_failed = true
    }
  }

  for seed in 0..promised_day_count {
    if misses_promises(seed) { has_failed = true }
  }

  if has_failed { 1 } else { 0 }
}
