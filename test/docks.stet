// Plans days whose large buildings have a dock, and many short-stay zones that are a little nearer.
//
// A plan that only uses the docks is also a plan for the whole town, so crossing off the other
// zones should gain little. The search doesn't promise the best plan, so the seeds are fixed.
import random
import ./audit { Case }
import ./trial { Outcome, minutes }

fn building(zone_count: Int, tenants: Int) -> Case {
  var case = trial.blank_case(50)
  case.drive.add("Depot,C1,600,\nDepot,Dock,600,\nC1,Dock,120,\n")
  case.walk.add("Dock,Lobby,90\n")
  case.zones.add("Dock,Dock,07:00,19:00,\n")
  for zone in 1..=zone_count {
    case.drive.add("C{zone},C{zone % zone_count + 1},60,\n")
    case.walk.add("C{zone},Lobby,{30 + zone}\n")
    case.zones.add("Z{zone},C{zone},07:00,19:00,10\n")
  }

  for tenant in 1..=tenants {
    case.walk.add("Lobby,S{tenant},{10 + tenant % 20}\n")
    case.parcels.add("P{tenant},S{tenant},{1 + tenant % 5},\n")
  }

  case
}

// When the docks can be used, and when the tenants are open. At other times, the nearer zones have
// no limit.
table Kind  | dock: Str        | hours: Str    | off_peak: Str {
  all_day   | "07:00,19:00,"   | "07:00,19:00" | "19:00,07:00"
  limited   | "07:00,19:00,90" | "07:00,19:00" | "19:00,07:00"
  morning   | "07:00,12:00,"   | "07:00,12:00" | "12:00,07:00"
  afternoon | "13:00,17:00,"   | "13:00,17:00" | "17:00,13:00"
}

// A grid of streets with a short-stay zone at each corner, and up to three buildings. Each has a
// dock at some corner. The short-stay zones' names begin with Z.
fn grid(seed: Int) -> Case {
  var rng = random.new(seed), case = trial.blank_case(50)
  kind = Kind.all[seed % Kind.all.size]
  side = rng.between(5, 7)
  case.drive.add("Depot,c0,600,\n")
  for corner in 0..side * side {
    for next in [corner + 1, corner + side] {
      if next >= side * side or (next == corner + 1 and next % side == 0) { continue }
      case.drive.add("c{corner},c{next},{rng.between(25, 70)},\n")
      case.walk.add("c{corner},c{next},{rng.between(20, 50)}\n")
    }

    case.zones.add("Z{corner},c{corner},{kind.hours},{rng.between(10, 14)}\n")
    case.zones.add("Z{corner},c{corner},{kind.off_peak},\n")
  }

  buildings = rng.between(1, 3)
  for lobby in 0..buildings {
    case.walk.add("c{rng.below(side * side)},L{lobby},{rng.between(10, 40)}\n")
    case.zones.add("D{lobby},c{rng.below(side * side)},{kind.dock}\n")
    for tenant in 0..rng.between(50, 120) / buildings {
      address = "S{lobby}-{tenant}"
      promise = if seed % 3 == 0 and rng.chance(0.2) { "15:00" } else { "" }
      case.walk.add("L{lobby},{address},{rng.between(5, 30)}\n")
      case.hours.add("{address},{kind.hours}\n")
      case.parcels.add("P{address},{address},{rng.between(1, 5)},{promise}\n")
    }
  }

  case
}

fn main() {
  for (zone_count, tenants, time) in [(15, 150, "15:35"), (20, 60, "11:18")] {
    name = "a building with {tenants} tenants"
    known = Outcome { kept: 0, delivered: tenants, returns: minutes(time) }
    trial.expect_as_good(name, trial.plan(name, building(zone_count, tenants)).outcome, known)
  }

  for seed in 0..12 {
    town = grid(seed)
    docks = town.zones.lines().filter(row => not row.starts_with("Z")).join("\n")
    known = trial.plan("the docks of grid {seed}", Case { ..town, zones: docks }).outcome
    trial.expect_as_good("grid {seed}", trial.plan("grid {seed}", town).outcome, known)
  }
}
