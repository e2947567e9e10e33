// Days on which the best plan is far from the one that serves each address as cheaply as it can.
import server/scenarios { CommandResult, run_command }
import /src/input { Files }
import /src/main { usual, with_files }

// Files that only have their headings, to add rows to.
fn blank_files() -> Files {
  Files {
    drive: "from,to,seconds,one_way\n",
    walk: "from,to,seconds\n",
    zones: "zone,place,opens,closes,limit_minutes\n",
    parcels: "parcel,address,kg,deliver_by\n",
  }
}

test "a dock is used, though 25 short-stay zones are nearer" with scenarios {
  var files = blank_files()
  files.drive.add("Depot,C1,600,no\nDepot,Dock,600,no\nC1,Dock,120,no\n")
  files.walk.add("Dock,Lobby,90\nLobby,S1,20\n")
  files.zones.add("Dock,Dock,07:00,19:00,\n")
  files.parcels.add("P1,S1,2,08:30\n")
  for zone in 1..=25 {
    files.drive.add("C{zone},C{zone % 25 + 1},60,no\n")
    files.walk.add("C{zone},Lobby,{30 + zone}\n")
    files.zones.add("Z{zone},C{zone},07:00,19:00,10\n")
  }

  for tenant in 2..=12 {
    files.walk.add("Lobby,S{tenant},20\nS{tenant - 1},S{tenant},10\n")
    files.parcels.add("P{tenant},S{tenant},{1 + tenant % 5},\n")
  }

  with_files(files, () => {
    stdout = """
      12 of 12 parcels to deliver, in 1 stop and 1 loop.
      54 min in all: 20 min driving, 34 min parked.
      Promised times kept: 1 of 1.

      08:00  Start at Depot
      08:00  Drive to Dock

      08:10  Stop 1: park in zone Dock at Dock (07:00-19:00, no limit)
      08:13    Loop 1: take P1, P2, P3, P4, P5, P6, P7, P8, P9, P10, P11, P12 (35 kg)
      08:15      S1: P1 (by 08:30)
      08:18      S2: P2
      08:20      S3: P3
      08:22      S4: P4
      08:24      S5: P5
      08:26      S6: P6
      08:28      S7: P7
      08:31      S8: P8
      08:33      S9: P9
      08:35      S10: P10
      08:37      S11: P11
      08:39      S12: P12
      08:43      Back at the van
      08:43  Drive to Depot

      08:53  Finish at Depot

      """
    expect run_command("city today.csv --depot Depot --capacity 200") == CommandResult { stdout }
  })
}

// Each district is a one-way loop with 12 promises. B is two minutes longer, and has 120 others.
test "of two districts whose promises clash, the van goes to the one with more parcels"
    with scenarios {
  var files = blank_files()
  for (district, seconds) in [("A", 3600), ("B", 3660)] {
    files.drive.add("Depot,{district}1,{seconds},yes\n{district}12,Depot,{seconds},yes\n")
    for door in 1..=12 {
      corner = "{district}{door}"
      if door < 12 { files.drive.add("{corner},{district}{door + 1},30,yes\n") }
      files.walk.add("{corner},door{corner},60\n")
      files.zones.add("Z{corner},{corner},07:00,11:00,30\n")
      files.parcels.add("p{corner},door{corner},2,12:00\n")
    }
  }

  for other in 1..=120 { files.parcels.add("m{other},doorB{other % 12 + 1},1,\n") }
  with_files(files, () => {
    outcome = run_command("{usual} --effort 1")
    summary = """
      132 of 144 parcels to deliver, in 12 stops and 12 loops.
      3 h 44 min in all: 2 h 08 min driving, 1 h 36 min parked.
      Promised times kept: 12 of 24.
      """
    left_out = List.filled_by(12, at => {
      "  pA{at + 1} (doorA{at + 1}, 2 kg): no room was found among the other deliveries\n"
    })

    expect outcome.exit_code == 1 and outcome.stdout.starts_with(summary)
    expect outcome.stdout.ends_with("11:43  Finish at Depot\n\nUndeliverable:\n{left_out.join("")}")
  })
}
