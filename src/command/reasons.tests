// The reason that the command gives for an undeliverable parcel.
import server/scenarios { CommandResult, run_command }
import /src/input { Files }
import /src/main { in_town, usual, with_files }
import /src/samples { narrow_town, street, town, weekly_town, with_weekly_hours, with_weekly_zones }

test "each reason has its own words" with scenarios {
  files = street(
    zones: "W,West,08:00,08:20,\nE,East,07:00,19:00,\nF,Far,07:00,19:00,",
    parcels: "a,A,50\na2,A,1\na3,A,1\nb,B,1\nc,C,1\nisle,Isle,1",
  )
  drive = "from,to,seconds,one_way\nDepot,West,600,\nWest,East,120,yes\nWest,Far,20000,"
  walk = "from,to,seconds\nWest,A,60\nFar,B,60\nC,East,60\nIsle,Pier,60"
  with_files(Files { ..files, drive, walk }, () => {
    reasons = """
      Undeliverable:
        a (A, 50 kg): no room was found among the other deliveries
        b (B, 1 kg): no zone's hours and time limit allow the walk during the shift
        c (C, 1 kg): the van can't get to and from any zone that leads there
        isle (Isle, 1 kg): there's no way to walk there from a loading zone

      """
    expect run_command(usual).stdout.ends_with(reasons)
  })
}

test "an address is closed on a day that none of its rows cover" with scenarios {
  with_files(
    with_weekly_hours(town("P1,Shop,5,\nP2,Office,2,"), "Shop,09:00,17:00,Mon-Fri"),
    () => {
      outcome = run_command("{in_town} --hours hours.csv --day Sun")
      expect outcome.exit_code == 1 and outcome.stdout.contains("08:15      Office: P2\n")
      expect outcome.stdout.ends_with(
        "Undeliverable:\n  P1 (Shop, 5 kg): the address is closed whenever it can be reached\n"
      )
    },
  )
}

test "an address in another case is unknown, and a blank days cell means every day" with scenarios {
  plain = Files {
    ..narrow_town(""),
    parcels: "parcel,address,kg\nP1,Shop,5\nP2,Office,2\nP3,office,1.4\n",
  }

  zones = "N1,North,07:00,18:00,30,\nS1,South,07:00,18:00,20,"
  files = with_weekly_hours(with_weekly_zones(plain, zones), "Shop,09:00,17:00,Mon-Fri")
  with_files(files, () => {
    stdout = """
      1 of 3 parcels to deliver, in 1 stop and 1 loop.
      28 min in all: 20 min driving, 8 min parked.

      08:00  Start at Depot
      08:00  Drive to North

      08:10  Stop 1: park in zone N1 at North (07:00-18:00, 30 min limit)
      08:13    Loop 1: take P2 (2 kg)
      08:15      Office: P2
      08:18      Back at the van
      08:18  Drive to Depot

      08:28  Finish at Depot

      Undeliverable:
        P1 (Shop, 5 kg): the address is closed whenever it can be reached
        P3 (office, 1.4 kg): the address isn't on the walking network

      """
    expect run_command("{in_town} --hours hours.csv --day Sun")
      == CommandResult { exit_code: 1, stdout }
  })
}

test "a zone that's shut all day is still a zone when the reason is chosen" with scenarios {
  with_files(weekly_town("N1,North,07:00,18:00,30,Mon-Fri"), () => {
    stdout = """
      0 of 1 parcel to deliver, so the van stays at the depot.

      Undeliverable:
        P1 (Shop, 5 kg): no zone's hours and time limit allow the walk during the shift

      """
    expect run_command("{in_town} --day Sun") == CommandResult { exit_code: 1, stdout }
  })
}

test "the reasons keep their order when some zones are shut all day" with scenarios {
  files = Files {
    drive: "{town("").drive}East,Depot,300,yes\nWest,Depot,300,yes\n",
    walk: "from,to,seconds\nNorth,Shop,100\nEast,Shop,50\nWest,Bank,60\nSouth,Cafe,60\nKiosk,Pier,30\n",
    zones: "",
    parcels: "parcel,address,kg\nP1,Shop,5\nP2,Bank,2\nP3,Kiosk,1\nP4,Cafe,3\n",
  }

  zones = """
    N1,North,07:00,18:00,30,Mon-Fri
    E1,East,07:00,18:00,30,
    W1,West,07:00,18:00,30,Sat
    S1,South,07:00,18:00,20,Sun
    """
  with_files(with_weekly_zones(files, zones), () => {
    stdout = """
      1 of 4 parcels to deliver, in 1 stop and 1 loop.
      38 min in all: 30 min driving, 8 min parked.

      08:00  Start at Depot
      08:00  Drive to South

      08:15  Stop 1: park in zone S1 at South (07:00-18:00, 20 min limit)
      08:18    Loop 1: take P4 (3 kg)
      08:20      Cafe: P4
      08:23      Back at the van
      08:23  Drive to Depot

      08:38  Finish at Depot

      Undeliverable:
        P1 (Shop, 5 kg): no zone's hours and time limit allow the walk during the shift
        P2 (Bank, 2 kg): the van can't get to and from any zone that leads there
        P3 (Kiosk, 1 kg): there's no way to walk there from a loading zone

      """
    expect run_command("{in_town} --day Sun") == CommandResult { exit_code: 1, stdout }
  })
}
