// How the command keeps promised times, and lists the parcels that are late.
import server/scenarios { CommandResult, run_command }
import /src/input { Files }
import /src/main { in_town, usual, with_files }
import /src/samples { narrow_town, street, town, with_promises }

test "a promise is kept or missed to the second" with scenarios {
  with_files(with_promises(street(), "a,A,1,08:17"), () => {
    kept = run_command(usual)
    expect kept.exit_code == 0 and kept.stdout.contains("Promised times kept: 1 of 1.\n")
    expect kept.stdout.ends_with("Finish at Depot\n")

    missed = run_command("{usual} --handover 121s")
    expect missed.exit_code == 1 and missed.stdout.contains("Promised times kept: 0 of 1.\n")
    expect missed.stdout.ends_with("\n\nLate:\n  a (A): promised by 08:17, 1 s late\n")
  })
}

test "of two stays in one zone, the promised parcel goes on the first" with scenarios {
  zones = "zone,place,opens,closes,limit_minutes\nN1,North,07:00,18:00,10\n"
  files = Files { ..narrow_town("P1,Office,40,\nP2,Office,40,08:17"), zones }
  with_files(files, () => {
    stdout = """
      2 of 2 parcels to deliver, in 2 stops and 2 loops.
      41 min in all: 20 min driving, 16 min parked, 5 min waiting.
      Promised times kept: 1 of 1.

      08:00  Start at Depot
      08:00  Drive to North

      08:10  Stop 1: park in zone N1 at North (07:00-18:00, 10 min limit)
      08:13    Loop 1: take P2 (40 kg)
      08:15      Office: P2 (by 08:17)
      08:18      Back at the van
      08:18  Pull out
             Wait 5 min, outside any loading zone

      08:23  Stop 2: park in zone N1 at North (07:00-18:00, 10 min limit)
      08:26    Loop 1: take P1 (40 kg)
      08:28      Office: P1
      08:31      Back at the van
      08:31  Drive to Depot

      08:41  Finish at Depot

      """
    expect run_command("{in_town} --away 5m") == CommandResult { stdout }
  })
}

test "a promise that can't be kept is listed as late" with scenarios {
  files = town("P1,Bank,3,08:15\nP2,Office,2,08:17")
  with_files(files, () => {
    stdout = """
      2 of 2 parcels to deliver, in 2 stops and 2 loops.
      46 min in all: 30 min driving, 16 min parked.
      Promised times kept: 1 of 2.

      08:00  Start at Depot
      08:00  Drive to North

      08:10  Stop 1: park in zone N1 at North (07:00-18:00, 30 min limit)
      08:13    Loop 1: take P2 (2 kg)
      08:15      Office: P2 (by 08:17)
      08:18      Back at the van
      08:18  Drive to South

      08:23  Stop 2: park in zone S1 at South (07:00-18:00, 20 min limit)
      08:26    Loop 1: take P1 (3 kg)
      08:27      Bank: P1 (by 08:15)
      08:30      Back at the van
      08:30  Drive to Depot

      08:45  Finish at Depot

      Late:
        P1 (Bank): promised by 08:15, 14 min 45 s late

      """
    expect run_command(in_town) == CommandResult { exit_code: 1, stdout }
  })
}

test "late parcels are listed in the file's order, and an undeliverable one's promise is missed"
    with scenarios {
  parcels = "c,C,1,08:00\nanvil,A,70,12:00\n\"a, 1\",A,1,08:17\na2,A,1,07:16\na3,A,1,"
  with_files(with_promises(street(), parcels), () => {
    stdout = """
      4 of 5 parcels to deliver, in 2 stops and 2 loops.
      38 min in all: 22 min driving, 16 min parked.
      Promised times kept: 1 of 4.

      08:00  Start at Depot
      08:00  Drive to West

      08:10  Stop 1: park in zone W at West (07:00-19:00, 30 min limit)
      08:13    Loop 1: take "a, 1", a2, a3 (3 kg)
      08:15      A: "a, 1" (by 08:17), a2 (by 07:16), a3
      08:18      Back at the van
      08:18  Drive to East

      08:20  Stop 2: park in zone E at East (07:00-19:00, 30 min limit)
      08:23    Loop 1: take c (1 kg)
      08:25      C: c (by 08:00)
      08:28      Back at the van
      08:28  Drive to Depot

      08:38  Finish at Depot

      Late:
        c (C): promised by 08:00, 27 min late
        a2 (A): promised by 07:16, 1 h 01 min late

      Undeliverable:
        anvil (A, 70 kg): too heavy for the hand truck

      """
    expect run_command(usual) == CommandResult { exit_code: 1, stdout }
  })
}

test "the summary counts promises even if the van stays at the depot" with scenarios {
  with_files(with_promises(street(), "anvil,A,70,12:00"), () => {
    expect run_command(usual).stdout
      .contains("stays at the depot.\nPromised times kept: 0 of 1.\n\nUndeliverable:")
  })
}

test "a promise outweighs any number of other parcels" with scenarios {
  files = town("P1,Office,1,\nP2,Office,1,\nP3,Office,1,\nP4,Bank,3,10:30")
  with_files(files, () => {
    stdout = """
      1 of 4 parcels to deliver, in 1 stop and 1 loop.
      38 min in all: 30 min driving, 8 min parked.
      Promised times kept: 1 of 1.

      08:00  Start at Depot
      08:00  Drive to South

      08:15  Stop 1: park in zone S1 at South (07:00-18:00, 20 min limit)
      08:18    Loop 1: take P4 (3 kg)
      08:19      Bank: P4 (by 10:30)
      08:22      Back at the van
      08:22  Drive to Depot

      08:37  Finish at Depot

      Undeliverable:
        P1 (Office, 1 kg): no room was found among the other deliveries
        P2 (Office, 1 kg): no room was found among the other deliveries
        P3 (Office, 1 kg): no room was found among the other deliveries

      """
    expect run_command("{in_town} --end 08:40") == CommandResult { exit_code: 1, stdout }
  })
}
