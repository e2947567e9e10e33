// Times the built program on long stops with any mix of hours and promises. The gate doesn't run
// this, so build it, and run it in an empty folder with the program's path in PROGRAM.
import random
import /test/audit { Case }
import /test/towers { tower }
import /test/trial

// A tower with any mix of hours and promises. Its dock may have a limit, or close early, and
// some tenants may be in an annex that's best served by a later stop.
fn drawn_tower(seed: Int) -> Case {
  var rng = random.new(seed)
  promises = List.filled_by(rng.between(1, 4), _ => {
    ["", "", "10:30", "12:00", "14:00", "17:00"][rng.below(6)]
  })

  tenants = [150, 250][rng.below(2)]
  var case = tower(tenants, 60 * rng.between(1, 2), none, promises)
  sign = ["06:00,20:00,", "06:00,20:00,240", "09:00,14:00,"][seed % 3]
  case.zones = case.zones.replace("06:00,20:00,", sign)
  for tenant in 1..=tenants {
    opens = audit.watch(8 * 3600 + 1800 * rng.below(1 + seed % 4))
    if seed % 2 == 0 {
      case.hours.add("S{tenant},{opens},12:00\nS{tenant},13:00,17:00\n")
    } else {
      case.hours.add("S{tenant},{opens},{rng.between(13, 17)}:00\n")
    }
  }

  if rng.chance(0.5) {
    case.drive.add("Dock,Annex,300,\n")
    case.zones.add("Annex,Annex,13:00,20:00,\n")
    for tenant in 0..30 {
      case.walk.add("Annex,A{tenant},{20 + tenant}\n")
      case.parcels.add("Q{tenant},A{tenant},2,15:00\n")
    }
  }

  case
}

fn main() {
  // No such day should take over a minute at the usual effort, which is five times this one.
  for seed in 0..8 {
    _ = trial.plan("tower {seed}", drawn_tower(seed), seconds: 12, effort: 1)
  }
}
