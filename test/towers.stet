// Times the built program on days that are one long stop, with receiving hours or promises.
import ./audit { Case }
import ./trial { Outcome, minutes }

// A tower with one dock, and 250 parcels that are promised for these times in turn.
pub fn tower(tenants: Int, handover: Int, hours: Str?, promises: [Str]) -> Case {
  var case = Case { ..trial.blank_case(100), handover }
  case.drive.add("Depot,Dock,600,\n")
  case.zones.add("Dock,Dock,06:00,20:00,\n")
  case.walk.add("Dock,F0,40\n")
  for floor in 0..20 { case.walk.add("F{floor},F{floor + 1},8\n") }
  for tenant in 1..=tenants {
    case.walk.add("F{tenant % 20},S{tenant},{5 + tenant % 16}\n")
    if hours is some(span) { case.hours.add("S{tenant},{span}\n") }
  }

  for parcel in 1..=250 {
    promise = promises[parcel % promises.size]
    case.parcels.add("P{parcel},S{(parcel - 1) % tenants + 1},{1 + parcel % 7},{promise}\n")
  }

  case
}

fn main() {
  open = trial.plan("open all shift", tower(250, 60, "08:00,18:00", [""]), seconds: 15).outcome
  known = Outcome { kept: 0, delivered: 250, returns: minutes("15:09") }
  trial.expect_as_good("open all shift", open, known)

  promised = trial.plan("promised for 18:00", tower(150, 120, none, ["18:00"]), seconds: 15).outcome
  known_promised = Outcome { kept: 250, delivered: 250, returns: minutes("15:18") }
  trial.expect_as_good("promised for 18:00", promised, known_promised)

  mixed = tower(250, 60, "09:00,17:00", ["10:30", "12:00", "17:00"])
  _ = trial.plan("hours and mixed promises", mixed, seconds: 60)
}
