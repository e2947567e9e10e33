// How the command keeps to an address's receiving hours.
import server/scenarios { CommandResult, run_command }
import /src/input { Files }
import /src/main { in_town, usual, with_files }
import /src/samples { street, town, with_hours }

test "the van parks later than wait at its first door, and touching hours are joined"
    with scenarios {
  files = Files { ..town(""), parcels: "parcel,address,kg\nP1,Shop,5\n" }
  with_files(with_hours(files, "Shop,07:00,08:17\nShop,13:01,17:00\nShop,13:00,13:01"), () => {
    stdout = """
      1 of 1 parcel to deliver, in 1 stop and 1 loop.
      30 min in all: 20 min driving, 9 min parked, 20 s waiting.

      12:44  Start at Depot
      12:44  Drive to North
             Wait 20 s, outside any loading zone

      12:54  Stop 1: park in zone N1 at North (07:00-18:00, 30 min limit)
      12:57    Loop 1: take P1 (5 kg)
      13:00      Shop (open 13:00-17:00): P1
      13:03      Back at the van
      13:03  Drive to Depot

      13:13  Finish at Depot

      """
    expect run_command("{in_town} --hours hours.csv") == CommandResult { stdout }
  })
}

test "hours past midnight apply at both ends of the day" with scenarios {
  files = town("P1,Shop,5,12:00\nP2,Office,2,\nP3,Shop,41,")
  with_files(with_hours(files, "Shop,19:00,06:00\nOffice,22:00,08:17"), () => {
    stdout = """
      1 of 3 parcels to deliver, in 1 stop and 1 loop.
      28 min in all: 20 min driving, 8 min parked.
      Promised times kept: 0 of 1.

      08:00  Start at Depot
      08:00  Drive to North

      08:10  Stop 1: park in zone N1 at North (07:00-18:00, 30 min limit)
      08:13    Loop 1: take P2 (2 kg)
      08:15      Office (open 00:00-08:17): P2
      08:18      Back at the van
      08:18  Drive to Depot

      08:28  Finish at Depot

      Undeliverable:
        P1 (Shop, 5 kg): the address is closed whenever it can be reached
        P3 (Shop, 41 kg): too heavy for the hand truck

      """
    expect run_command("{in_town} --hours hours.csv") == CommandResult { exit_code: 1, stdout }
  })
}

test "the driver waits at a door, after keeping a promise" with scenarios {
  files = town("P1,Shop,5,\nP2,Office,2,08:18\nP3,Office,1.5,")
  with_files(with_hours(files, "Shop,08:20,17:00"), () => {
    stdout = """
      3 of 3 parcels to deliver, in 1 stop and 1 loop.
      34 min in all: 20 min driving, 14 min parked.
      Promised times kept: 1 of 1.

      08:00  Start at Depot
      08:00  Drive to North

      08:10  Stop 1: park in zone N1 at North (07:00-18:00, 30 min limit)
      08:13    Loop 1: take P2, P3, P1 (8.5 kg)
      08:15      Office: P2 (by 08:18), P3
                 Wait 1 min 50 s at the door
      08:20      Shop (open 08:20-17:00): P1
      08:23      Back at the van
      08:23  Drive to Depot

      08:33  Finish at Depot

      """
    expect run_command("{in_town} --hours hours.csv") == CommandResult { stdout }
  })
}

test "a wait at a door counts toward the zone's limit" with scenarios {
  files = town("P1,Shop,30,\nP2,Office,20,08:30")
  with_files(with_hours(files, "Shop,08:45,17:00"), () => {
    stdout = """
      2 of 2 parcels to deliver, in 1 stop and 2 loops.
      51 min in all: 20 min driving, 30 min parked, 40 s waiting.
      Promised times kept: 1 of 1.

      08:08  Start at Depot
      08:08  Drive to North
             Wait 40 s, outside any loading zone

      08:18  Stop 1: park in zone N1 at North (07:00-18:00, 30 min limit)
      08:21    Loop 1: take P2 (20 kg)
      08:23      Office: P2 (by 08:30)
      08:26      Back at the van
      08:26    Loop 2: take P1 (30 kg)
                 Wait 15 min 40 s at the door
      08:45      Shop (open 08:45-17:00): P1
      08:48      Back at the van
      08:48  Drive to Depot

      08:58  Finish at Depot

      """
    expect run_command("{in_town} --hours hours.csv") == CommandResult { stdout }
  })
}

test "a wait at a door comes after the directions to it" with scenarios {
  with_files(with_hours(street(parcels: "a,A,50\nb,B,50"), "A,08:00,08:17\nB,08:22,09:00"), () => {
    directions = """
      08:18    Loop 2: take b (50 kg)
                   via A
                 Wait 1 min at the door
      08:22      B (open 08:22-09:00): b
      """
    expect run_command("{usual} --hours hours.csv --directions").stdout.contains(directions)
  })
}
