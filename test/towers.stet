// Times the built program on days that are one long stop, with receiving hours or promises.
import random
import ./audit { Case }
import ./trial { Outcome, minutes }

// A tower with one dock, and 250 parcels that are promised for these times in turn.
fn tower(tenants: Int, handover: Int, hours: Str?, promises: [Str]) -> Case {
  var case = Case { ..trial.blank_case(100), handover }
  case.drive.add("Depot,Dock,600,\n")
  case.zones.add("Dock,Dock,06:00,20:00,\n")
  case.walk.add("Dock,F0,40\n")
  for floor in 0..20 { case.walk.add("F{floor},F{floor + 1},8\n") }
  for tenant in 1..=tenants {
    case.walk.add("F{tenant % 20},S{tenant},{5 + tenant % 16}\n")
    if hours is some(span) { case.hours.add("S{tenant},{span}\n") }
  }

  for parcel in 1..=250 {
    promise = promises[parcel % promises.size]
    case.parcels.add("P{parcel},S{(parcel - 1) % tenants + 1},{1 + parcel % 7},{promise}\n")
  }

  case
}

// The same tower with any mix of hours and promises. Its dock may have a limit, or close early, and
// some tenants may be in an annex that's best served by a later stop.
fn drawn_tower(seed: Int) -> Case {
  var rng = random.new(seed)
  promises = List.filled_by(rng.between(1, 4), _ => {
    ["", "", "10:30", "12:00", "14:00", "17:00"][rng.below(6)]
  })

  tenants = [150, 250][rng.below(2)]
  var case = tower(tenants, 60 * rng.between(1, 2), none, promises)
  sign = ["06:00,20:00,", "06:00,20:00,240", "09:00,14:00,"][seed % 3]
  case.zones = case.zones.replace("06:00,20:00,", sign)
  for tenant in 1..=tenants {
    opens = audit.watch(8 * 3600 + 1800 * rng.below(1 + seed % 4))
    if seed % 2 == 0 {
      case.hours.add("S{tenant},{opens},12:00\nS{tenant},13:00,17:00\n")
    } else {
      case.hours.add("S{tenant},{opens},{rng.between(13, 17)}:00\n")
    }
  }

  if rng.chance(0.5) {
    case.drive.add("Dock,Annex,300,\n")
    case.zones.add("Annex,Annex,13:00,20:00,\n")
    for tenant in 0..30 {
      case.walk.add("Annex,A{tenant},{20 + tenant}\n")
      case.parcels.add("Q{tenant},A{tenant},2,15:00\n")
    }
  }

  case
}

fn main() {
  open = trial.plan("open all shift", tower(250, 60, "08:00,18:00", [""]), seconds: 15)
  known = Outcome { kept: 0, delivered: 250, returns: minutes("15:09") }
  trial.expect_as_good("open all shift", open, known)

  promised = trial.plan("promised for 18:00", tower(150, 120, none, ["18:00"]), seconds: 15)
  known_promised = Outcome { kept: 250, delivered: 250, returns: minutes("15:18") }
  trial.expect_as_good("promised for 18:00", promised, known_promised)

  mixed = tower(250, 60, "09:00,17:00", ["10:30", "12:00", "17:00"])
  _ = trial.plan("hours and mixed promises", mixed, seconds: 60)

  // No such day should take over a minute at the usual effort, which is five times this one.
  for seed in 0..8 {
    _ = trial.plan("tower {seed}", drawn_tower(seed), seconds: 12, effort: 1)
  }
}
