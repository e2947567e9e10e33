// These tests run the real main on a simulated machine, as do those in command/, which has a file
// for each larger subject.
import server/scenarios { CommandResult, run_command }
import ./input { Files }
import ./samples { narrow_town, street }

pub fn with_files(files: Files, scene: fn()) {
  scenarios.run(
    main,
    autostart: false,
    files: [
      ("city/drive.csv", files.drive.bytes),
      ("city/walk.csv", files.walk.bytes),
      ("city/zones.csv", files.zones.bytes),
      ("today.csv", files.parcels.bytes),
      ("hours.csv", (files.hours else "").bytes),
    ],
    scene,
  )
}

pub const usual = "city today.csv --depot Depot --capacity 50"

pub const in_town = "city today.csv --depot Depot --capacity 40"

// --- The sheet and its summary ---

test "a plan with a reload, a wait and undeliverable parcels" with scenarios {
  files = street(
    zones: "W,West,07:00,09:00,30\nE,East,09:00,19:00,",
    parcels: "anvil,A,70\na,A,30\na2,A,0.25\nc,C,50\nc2,C,50\nlost,9 Elm St,1",
  )
  with_files(files, () => {
    stdout = """
      4 of 6 parcels to deliver, in 2 stops and 3 loops.
      1 h 23 min in all: 22 min driving, 21 min parked, 40 min waiting.

      08:00  Start at Depot
      08:00  Drive to West

      08:10  Stop 1: park in zone W at West (07:00-09:00, 30 min limit)
      08:13    Loop 1: take a, a2 (30.25 kg)
      08:15      A: a, a2
      08:18      Back at the van
      08:18  Drive to East
             Wait 40 min, outside any loading zone

      09:00  Stop 2: park in zone E at East (09:00-19:00, no limit)
      09:03    Loop 1: take c (50 kg)
      09:05      C: c
      09:08      Back at the van
      09:08    Loop 2: take c2 (50 kg)
      09:10      C: c2
      09:13      Back at the van
      09:13  Drive to Depot

      09:23  Finish at Depot

      Undeliverable:
        anvil (A, 70 kg): too heavy for the hand truck
        lost (9 Elm St, 1 kg): the address isn't on the walking network

      """
    expect run_command(usual) == CommandResult { exit_code: 1, stdout }
  })
}

test "a plan for a spreadsheet's list, with a note of two lines" with scenarios {
  parcels = "\u{FEFF}KG, Parcel ,Note,Address,note\r\n1.25, P1 ,\"fragile,\r\nring twice\", Bank,x\r\n,,,,\r\n38.75,P2,,Bank,\r\n"
  files = Files { ..narrow_town(""), parcels }
  with_files(files, () => {
    stdout = """
      2 of 2 parcels to deliver, in 1 stop and 1 loop.
      38 min in all: 30 min driving, 8 min parked.

      08:00  Start at Depot
      08:00  Drive to South

      08:15  Stop 1: park in zone S1 at South (07:00-18:00, 20 min limit)
      08:18    Loop 1: take P1, P2 (40 kg)
      08:19      Bank: P1, P2
      08:22      Back at the van
      08:22  Drive to Depot

      08:37  Finish at Depot

      """
    expect run_command(in_town) == CommandResult { stdout }
  })
}

test "with no parcels there's nothing to do" with scenarios {
  only_headings = Files { ..narrow_town(""), parcels: "parcel,address,kg\n" }
  with_files(each(street(parcels: ""), only_headings), () => {
    expect run_command(each(usual, in_town))
      == CommandResult { stdout: "0 of 0 parcels to deliver, so the van stays at the depot.\n" }
  })
}

test "the summary writes both of its counts alike" with scenarios {
  with_files(street(parcels: List.filled_by(1000, n => "p{n},A,0.01").join("\n")), () => {
    expect run_command("{usual} --effort 0").stdout.starts_with("1,000 of 1,000 parcels")
  })
}

// --- Options ---

test "the options set the shift and the pace, and parcels can come on standard input"
    with scenarios {
  with_files(street(), () => {
    pace = "--start 9:30 --end 10:30 --park 1m --load 0s --handover 10m"
    outcome =
      run_command("city - --depot Depot --capacity 1.5 {pace}", input: "parcel,address,kg\nb,B,1.5")
    stdout = """
      1 of 1 parcel to deliver, in 1 stop and 1 loop.
      35 min in all: 20 min driving, 15 min parked.

      09:30  Start at Depot
      09:30  Drive to West

      09:40  Stop 1: park in zone W at West (07:00-19:00, 30 min limit)
      09:41    Loop 1: take b (1.5 kg)
      09:43      B: b
      09:55      Back at the van
      09:55  Drive to Depot

      10:05  Finish at Depot

      """
    expect outcome == CommandResult { stdout }
  })
}

test "if an option is given twice, the last counts" with scenarios {
  files = narrow_town("")
  with_files(files, () => {
    pace = "--start 9:30 --park 1m --load 0s --handover 10m"
    command = "city - --depot Depot --capacity 40 {pace} --capacity 45"
    outcome = run_command(command, input: "parcel,address,kg\nP1,Shop,45\n")
    stdout = """
      1 of 1 parcel to deliver, in 1 stop and 1 loop.
      35 min in all: 20 min driving, 15 min parked.

      09:30  Start at Depot
      09:30  Drive to North

      09:40  Stop 1: park in zone N1 at North (07:00-18:00, 30 min limit)
      09:41    Loop 1: take P1 (45 kg)
      09:43      Shop: P1
      09:55      Back at the van
      09:55  Drive to Depot

      10:05  Finish at Depot

      """
    expect outcome == CommandResult { stdout }
  })
}

test "--away sets how soon the van can use a zone again" with scenarios {
  with_files(street(zones: "W,West,07:00,19:00,10", parcels: "a,A,50\na2,A,50"), () => {
    expect run_command("{usual} --away 5m").stdout
      .contains("08:18  Pull out\n       Wait 5 min, outside any loading zone\n\n08:23  Stop 2")
  })
}

test "--directions lists the places along the way" with scenarios {
  with_files(street(zones: "W,West,07:00,19:00,15\nE,East,07:00,08:20,15"), () => {
    directions = """
      08:18  Drive to West
               via Depot

      """
    expect run_command("{usual} --directions").stdout.contains(directions)
  })
}

test "--directions covers the walks too" with scenarios {
  with_files(street(parcels: "b,B,1"), () => {
    directions = """
      08:13    Loop 1: take b (1 kg)
                   via A
      08:16      B: b
                   via A
      08:20      Back at the van
      """
    expect run_command("{usual} --directions").stdout.contains(directions)
  })
}

// --- Waits for a zone ---

test "even a wait of one second is on the sheet, and in its summary" with scenarios {
  with_files(street(zones: "W,West,07:00,19:00,10", parcels: "a,A,50\na2,A,50"), () => {
    stdout = run_command("{usual} --away 1s").stdout
    expect stdout.contains("16 min parked, 1 s waiting.") and stdout.contains("Wait 1 s, outside")
  })
}

// The van gets to East at 08:19:31.
test "a wait lasts until the zone opens" with scenarios {
  files = street(zones: "W,West,07:00,08:20,10\nE,East,08:22,19:00,10", parcels: "a,A,1\nc,C,1")
  with_files(Files { ..files, drive: files.drive.replace("East,120", "East,91") }, () => {
    expect run_command(usual).stdout
      .contains("08:18  Drive to East\n       Wait 2 min 29 s, outside any loading zone\n\n08:22")
  })
}

test "a van that sets out at the printed time doesn't park before the first zone opens"
    with scenarios {
  files = street(zones: "W,West,10:00,19:00,", parcels: "a,A,1")
  with_files(Files { ..files, drive: files.drive.replace("West,600", "West,605") }, () => {
    expect run_command(usual).stdout
      .contains("09:49  Drive to West\n       Wait 55 s, outside any loading zone\n\n10:00")
  })
}

test "there is no wait between two zones at one place" with scenarios {
  zones =
    "zone,place,opens,closes,limit_minutes\nN1,North,07:00,08:20,10\nN2,North,07:00,18:00,10\n"
  files = Files { ..narrow_town("P1,Office,40,\nP2,Office,40,08:17"), zones }
  with_files(files, () => {
    stdout = """
      2 of 2 parcels to deliver, in 2 stops and 2 loops.
      36 min in all: 20 min driving, 16 min parked.
      Promised times kept: 1 of 1.

      08:00  Start at Depot
      08:00  Drive to North

      08:10  Stop 1: park in zone N1 at North (07:00-08:20, 10 min limit)
      08:13    Loop 1: take P2 (40 kg)
      08:15      Office: P2 (by 08:17)
      08:18      Back at the van
      08:18  Pull out

      08:18  Stop 2: park in zone N2 at North (07:00-18:00, 10 min limit)
      08:21    Loop 1: take P1 (40 kg)
      08:23      Office: P1
      08:26      Back at the van
      08:26  Drive to Depot

      08:36  Finish at Depot

      """
    expect run_command(in_town) == CommandResult { stdout }
  })
}

// --- Names ---

test "a name with a comma doesn't read as two names" with scenarios {
  files = street(parcels: "\"12, 13\",B,30\n12,B,30\n13,B,15\n\"6\"\" pipe\",B,5")
  walk = "from,to,seconds\nWest,\"1 Elm St, rear\",60\n\"1 Elm St, rear\",B,60\nC,East,60"
  with_files(Files { ..files, walk }, () => {
    stdout = run_command("{usual} --directions").stdout
    expect stdout.contains(`Loop 1: take "12, 13"`) and stdout.contains(`B: "12, 13"`)
    expect stdout.contains(`, "6"" pipe"`) and stdout.contains(`via "1 Elm St, rear"`)
  })
}

test "names are quoted in directions too, on a day of one-way streets" with scenarios {
  files = Files {
    drive: "from,to,seconds,one_way\nDepot,Bridge,240,yes\nBridge,North,360,yes\nNorth,Tunnel,300,yes\nTunnel,Depot,200,yes\n",
    walk: "from,to,seconds\nNorth,\"1 Elm St, rear\",50\n\"1 Elm St, rear\",Shop,80\nNorth,Shop,131\n",
    zones: "zone,place,opens,closes,limit_minutes\nN1,North,07:00,18:00,30\n",
    parcels: "parcel,address,kg\n\"12, 13\",Shop,5\n\"6\"\" pipe\",Shop,0.25\n",
  }

  with_files(files, () => {
    stdout = """
      2 of 2 parcels to deliver, in 1 stop and 1 loop.
      29 min in all: 18 min driving, 10 min parked.

      08:00  Start at Depot
      08:00  Drive to North
               via Bridge

      08:10  Stop 1: park in zone N1 at North (07:00-18:00, 30 min limit)
      08:13    Loop 1: take "12, 13", "6"" pipe" (5.25 kg)
                   via "1 Elm St, rear"
      08:16      Shop: "12, 13", "6"" pipe"
                   via "1 Elm St, rear"
      08:20      Back at the van
      08:20  Drive to Depot
               via Tunnel

      08:28  Finish at Depot

      """
    expect run_command("{in_town} --directions") == CommandResult { stdout }
  })
}

test "a name can't forge a line of the plan" with scenarios {
  with_files(street(parcels: "\"a\n08:00  Stop 9\u{1b}[2J\",A,1"), () => {
    expect run_command(usual).stdout.contains("A: a\u{FFFD}08:00  Stop 9\u{FFFD}[2J\n")
  })
}
