// Plans days whose large buildings have a dock, and many short-stay zones that are a little nearer.
import ./audit { Case }
import ./trial { Outcome, minutes }

fn building(zone_count: Int, tenants: Int) -> Case {
  var case = trial.blank_case(50)
  case.drive.add("Depot,C1,600,\nDepot,Dock,600,\nC1,Dock,120,\n")
  case.walk.add("Dock,Lobby,90\n")
  case.zones.add("Dock,Dock,07:00,19:00,\n")
  for zone in 1..=zone_count {
    case.drive.add("C{zone},C{zone % zone_count + 1},60,\n")
    case.walk.add("C{zone},Lobby,{30 + zone}\n")
    case.zones.add("Z{zone},C{zone},07:00,19:00,10\n")
  }

  for tenant in 1..=tenants {
    case.walk.add("Lobby,S{tenant},{10 + tenant % 20}\n")
    case.parcels.add("P{tenant},S{tenant},{1 + tenant % 5},\n")
  }

  case
}

fn main() {
  for (zone_count, tenants, time) in [(15, 150, "15:35"), (20, 60, "11:18")] {
    name = "a building with {tenants} tenants"
    known = Outcome { kept: 0, delivered: tenants, returns: minutes(time) }
    trial.expect_as_good(name, trial.plan(name, building(zone_count, tenants)), known)
  }
}
