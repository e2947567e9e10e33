// Plans overfull days in towns whose districts are unlike each other, with the built program.
//
// A plan for some of the parcels is also a plan for the whole day, so nobody should do much better
// by crossing parcels off the list. The search doesn't promise the best plan, so the days are fixed
// and not generated, and a tenth is left for luck. The same goes for the promises that are kept.
import exec
import io
import random

const day_count = 24
const promised_day_count = 12
const district_count = 3

// What a district is like: its zones, each zone's doors, and each door's parcels.
table District | zones: Int | doors: Int | parcels: Int {
  suburb       | 50         | 1          | 1
  shops        | 5          | 15         | 1
  offices      | 2          | 1          | 120
}

data Parcel { district: Int, address: Text, tenths_of_kg: Int, deliver_by: Text = "" }

// Writes a town's files to the current folder, and returns its parcels.
fn make_town(seed: Int) -> List<Parcel> {
  var rng = random.new(seed), parcels = List<Parcel>()
  var drive = "from,to,seconds,one_way\n", walk = "from,to,seconds\n"
  var zones = "zone,place,opens,closes,limit_minutes\n"
  for district in 0..district_count {
    kind = District.all[rng.below(District.all.size)]
    heaviest = [5, 50, 200, 400][rng.below(4)]
    sign = ["07:00,19:00,30", "07:00,19:00,", "07:00,12:00,60", "11:00,16:00,20"][rng.below(4)]
    drive.add("Depot,{district}-0,{[300, 1800, 3600, 4500][rng.below(4)]},\n")
    for zone in 0..kind.zones {
      (corner, next) = ("{district}-{zone}", "{district}-{zone + 1}")
      drive.add("{corner},{next},{rng.between(60, 180)},\n")
      walk.add("{corner},{next},{rng.between(300, 700)}\n")
      zones.add("Z{corner},{corner},{sign}\n")
      for door in 0..kind.doors {
        address = "{corner}-{door}"
        walk.add("{corner},{address},{rng.between(5, 60)}\n")
        for _ in 0..kind.parcels {
          parcels.push(Parcel { district, address, tenths_of_kg: rng.between(1, heaviest) })
        }
      }
    }
  }

  io.save("drive.csv", drive, durable: false)
  io.save("walk.csv", walk, durable: false)
  io.save("zones.csv", zones, durable: false)
  parcels
}

fn sheet_for(parcels: [Parcel]) -> Text {
  var file = "parcel,address,kg,deliver_by\n"
  for number, parcel in parcels {
    kg = "{parcel.tenths_of_kg / 10}.{parcel.tenths_of_kg % 10}"
    file.add("P{number},{parcel.address},{kg},{parcel.deliver_by}\n")
  }

  io.save("parcels.csv", file, durable: false)
  program = Env.get("PROGRAM") else panic("stet test names the program")
  run = exec.run("{program} . parcels.csv --depot Depot --capacity 50 --effort 1", timeout: 5m)
  run.unchecked_output.utf8_lossy()
}

fn first_number(text: Str) -> Int {
  text.cut(' ').0.to_int() else panic("the summary has its counts")
}

fn delivered(parcels: [Parcel]) -> Int { first_number(sheet_for(parcels)) }

fn kept(parcels: [Parcel]) -> Int {
  if parcels.is_empty() { return 0 }
  first_number(
    sheet_for(parcels).cut_text("Promised times kept: ").1 else panic("a parcel is promised")
  )
}

// Promises a fifth of a town's parcels, and says whether a plan for some of those keeps far more.
fn misses_promises(seed: Int) -> Bool {
  var parcels = make_town(seed), rng = random.stream(seed, 1)
  for edit parcel in parcels {
    if rng.chance(0.2) {
      parcel.deliver_by = ["10:00", "10:30", "12:00"][rng.below(3)]
    }
  }

  whole = kept(parcels)
  promised = parcels.filter(parcel => not parcel.deliver_by.is_empty())
  var part = kept(promised)
  for district in 0..district_count {
    part = max(part, kept(promised.filter(parcel => parcel.district == district)))
    part = max(part, kept(promised.filter(parcel => parcel.district != district)))
  }

  if 10 * whole >= 9 * part { return false }
  Console.print("day {seed} keeps {whole} promises, but a part of it alone keeps {part}")
  true
}

// The most that's delivered of one district, all but one, or the lighter half of the parcels.
fn best_part(parcels: [Parcel]) -> Int {
  var best = delivered(parcels.sorted_by(parcel => parcel.tenths_of_kg)[..parcels.size / 2])
  for district in 0..district_count {
    best = max(best, delivered(parcels.filter(parcel => parcel.district == district)))
    best = max(best, delivered(parcels.filter(parcel => parcel.district != district)))
  }

  best
}

fn main() -> u8 {
  var has_failed = false
  for seed in 0..day_count {
    parcels = make_town(seed)
    whole = delivered(parcels)
    if whole == parcels.size { continue }
    part = best_part(parcels)
    if 10 * whole < 9 * part {
      Console.print("day {seed} delivers {whole} parcels, but a part of it alone delivers {part}")
      has_failed = true
    }
  }

  for seed in 0..promised_day_count {
    if misses_promises(seed) { has_failed = true }
  }

  if has_failed { 1 } else { 0 }
}
