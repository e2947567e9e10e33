// Plans days on which the van can only keep one district's promises, and has to choose which.
import ./audit { Case }
import ./trial { Outcome, minutes }

// Each district has 12 promises. B is a minute farther, and has 120 other parcels.
fn twins() -> Case {
  var case = trial.blank_case(50)
  case.drive.add("Depot,A1,3600,\nDepot,B1,3660,\n")
  for district in ["A", "B"] {
    for door in 1..=12 {
      corner = "{district}{door}"
      case.drive.add("{corner},{district}{door + 1},30,\n")
      case.walk.add("{corner},door{corner},60\n")
      case.zones.add("Z{corner},{corner},07:00,11:00,30\n")
      case.parcels.add("p{corner},door{corner},2,12:00\n")
    }
  }

  for other in 1..=120 { case.parcels.add("m{other},doorB{other % 12 + 1},1,\n") }
  case
}

fn main() {
  known = Outcome { kept: 12, delivered: 132, returns: minutes("11:49") }
  trial.expect_as_good("twin districts", trial.plan("twin districts", twins()), known)
}
