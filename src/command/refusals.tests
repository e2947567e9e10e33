// The options and files that the command refuses, and its messages for them.
import server/scenarios { CommandResult, run_command, write_file }
import /src/input { Files }
import /src/main { in_town, usual, with_files }
import /src/samples { narrow_town, street, town, weekly_town, with_hours, with_weekly_hours }

fn refusal(arguments: Str) -> Text {
  outcome = run_command(arguments)
  expect outcome.exit_code == 2 and outcome.stdout == ""
  outcome.stderr.lines()[0]
}

test "bad options are refused" with scenarios {
  with_files(street(), () => {
    expect refusal("city today.csv --depot Depot") == "parkwalk: --capacity is needed (see --help)"
    expect refusal("city today.csv --depot Depot --capacity 0")
      == "parkwalk: --capacity: must be more than 0 (see --help)"
    expect refusal("{usual} --start 8")
      == "parkwalk: --start must be a time from 00:00 to 24:00 (see --help)"
    expect refusal("{usual} --start 18:00")
      == "parkwalk: --end has to be after --start (see --help)"
    expect refusal("{usual} --park {each("1.5s", "25h")}")
      == "parkwalk: --park: must be whole seconds, from 0s to 24h (see --help)"
    expect refusal("{usual} --away 0s")
      == "parkwalk: --away: can't be 0, or a zone's time limit would mean nothing (see --help)"
    expect refusal("city today.csv --depot A --capacity 50")
      == `parkwalk: the depot "A" isn't a place in drive.csv`
  })
}

test "a depot that's only on the walking network is refused" with scenarios {
  with_files(narrow_town("P1,Shop,5,"), () => {
    expect refusal("city today.csv --depot Office --capacity 40")
      == `parkwalk: the depot "Office" isn't a place in drive.csv`
  })
}

test "--day has to be one day, and is needed if any row gives days" with scenarios {
  with_files(weekly_town("N1,North,07:00,18:00,30,{each("Mon-Fri", "Mon-Sun")}"), () => {
    expect refusal(in_town)
      == "parkwalk: zones.csv: --day is needed, since days isn't blank, on line 2"
    expect refusal("{in_town} --day={each("Monday", "Mon-Fri", "Mon-Mon", "1", "")}")
      == "parkwalk: --day must be Mon, Tue, Wed, Thu, Fri, Sat or Sun (see --help)"
  })
}

test "bad files are refused" with scenarios {
  with_files(street(), () => {
    expect refusal("town today.csv --depot Depot --capacity 50")
      == "parkwalk: town/drive.csv: no such file or folder"
    write_file("today.csv", "parcel,address,kg\na,A,heavy")
    expect refusal(usual)
      == "parkwalk: the parcels file: kg: must be a number with at most 3 decimal places, on line 2"
    write_file("city/walk.csv", "from,to,seconds\nA,B,-1")
    expect refusal(usual) == "parkwalk: walk.csv: seconds: must be 0 to 86400, on line 2"
  })
}

test "bad hours and promises are refused" with scenarios {
  with_files(with_hours(town("P1,Shop,5,"), "Shop,09:00,17:00\nOfice,09:00,12:00"), () => {
    expect refusal("{in_town} --hours hours.csv")
      == `parkwalk: the hours file hours.csv: "Ofice" isn't on the walking network, on line 3`
    expect refusal("{in_town} --hours shops.csv") == "parkwalk: shops.csv: no such file or folder"
    write_file("today.csv", "parcel,address,kg,deliver_by\nP1,Shop,5,10:30\nP2,Office,2,noon\n")
    expect refusal(in_town)
      == "parkwalk: the parcels file: deliver_by must be a time such as 10:30, or blank, on line 3"
  })
}

test "a malformed days cell is refused" with scenarios {
  with_files(
    weekly_town("N1,North,07:00,18:00,30,Mon-Fri\nN1,North,09:00,13:00,60,Weekends"),
    () => {
      expect refusal("{in_town} --day Mon")
        == "parkwalk: zones.csv: days must be days or ranges such as Mon Wed-Fri, or blank, on line 3"
    },
  )
}

test "the hours file's days need --day, and have to be well formed" with scenarios {
  with_files(
    with_weekly_hours(town("P1,Shop,5,"), "Shop,09:00,17:00,Sat\nBank,09:00,17:00,Sat-"),
    () => {
      expect refusal("{in_town} --hours hours.csv")
        == "parkwalk: the hours file hours.csv: --day is needed, since days isn't blank, on line 2"
      expect refusal("{in_town} --hours hours.csv --day Mon")
        == "parkwalk: the hours file hours.csv: days must be days or ranges such as Mon Wed-Fri, or blank, on line 3"
    },
  )
}

test "rows are only refused on a day when they overlap" with scenarios {
  with_files(
    weekly_town("N1,North,07:00,18:00,30,Mon-Fri\nN1,North,09:00,13:00,60,Fri-Sat"),
    () => {
      expect refusal("{in_town} --day Fri")
        == `parkwalk: zones.csv: these hours overlap an earlier row of zone "N1", on line 3`
      expect run_command("{in_town} --day {each("THU", "sat")}").exit_code == 0
    },
  )
}

test "a heading that nearly names a missing column is refused" with scenarios {
  with_files(weekly_town("N1,North,07:00,18:00,30,"), () => {
    write_file("hours.csv", "address,opens,closes,DAY\nShop,08:00,17:00,Sat\n")
    expect refusal("{in_town} --hours hours.csv")
      == `parkwalk: the hours file hours.csv: the heading "DAY" should be days, on line 1`

    write_file("today.csv", "parcel,address,kg,Deliver By\nP1,Shop,5,08:05\n")
    expect refusal(in_town)
      == `parkwalk: the parcels file: the heading "Deliver By" should be deliver_by, on line 1`

    zones = "zone,place,opens,closes,limit_minutes,day\nN1,North,07:00,18:00,30,Mon-Fri\n"
    write_file("city/zones.csv", zones)
    expect refusal("{in_town} --day Sun")
      == `parkwalk: zones.csv: the heading "day" should be days, on line 1`
  })
}

test "one is ignored if the file has the column, or can't have it" with scenarios {
  parcels = "parcel,address,kg,day,due,deliver by,Deliver_By\nP1,Shop,5,Sat,08:01,08:02,09:00\n"
  with_files(Files { ..weekly_town("N1,North,07:00,18:00,30,"), parcels }, () => {
    stdout = """
      1 of 1 parcel to deliver, in 1 stop and 1 loop.
      29 min in all: 20 min driving, 9 min parked.
      Promised times kept: 1 of 1.

      08:00  Start at Depot
      08:00  Drive to North

      08:10  Stop 1: park in zone N1 at North (07:00-18:00, 30 min limit)
      08:13    Loop 1: take P1 (5 kg)
      08:15      Shop: P1 (by 09:00)
      08:19      Back at the van
      08:19  Drive to Depot

      08:29  Finish at Depot

      """
    expect run_command(in_town) == CommandResult { stdout }
  })
}
