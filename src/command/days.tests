// How the command picks the rows for the day of the week that it plans.
import server/scenarios { CommandResult, run_command, write_file }
import /src/input { Files }
import /src/main { in_town, with_files }
import /src/samples { weekly_town, with_promises, with_weekly_hours }
import /src/week { Weekday }
import /test/audit
import /test/towns

test "--day picks the sign's row" with scenarios {
  with_files(weekly_town("N1,North,07:00,18:00,30,Mon-Fri\nN1,North,09:00,13:00,60,Sat"), () => {
    stdout = """
      1 of 1 parcel to deliver, in 1 stop and 1 loop.
      29 min in all: 20 min driving, 9 min parked.

      08:50  Start at Depot
      08:50  Drive to North

      09:00  Stop 1: park in zone N1 at North (09:00-13:00, 1 h 00 min limit)
      09:03    Loop 1: take P1 (5 kg)
      09:05      Shop: P1
      09:09      Back at the van
      09:09  Drive to Depot

      09:19  Finish at Depot

      """
    expect run_command("{in_town} --day Sat") == CommandResult { stdout }
  })
}

test "--day picks an address's rows, and those are joined" with scenarios {
  town_files = with_promises(weekly_town("N1,North,07:00,18:00,30,"), "P1,Shop,5,09:30")
  hours = "Shop,08:00,17:00,Mon Wed-Fri\nShop,10:00,12:00,Tue Sat\nShop,12:00,14:00,TUE"
  with_files(with_weekly_hours(town_files, hours), () => {
    stdout = """
      1 of 1 parcel to deliver, in 1 stop and 1 loop.
      30 min in all: 20 min driving, 9 min parked, 20 s waiting.
      Promised times kept: 0 of 1.

      09:44  Start at Depot
      09:44  Drive to North
             Wait 20 s, outside any loading zone

      09:54  Stop 1: park in zone N1 at North (07:00-18:00, 30 min limit)
      09:57    Loop 1: take P1 (5 kg)
      10:00      Shop (open 10:00-14:00): P1 (by 09:30)
      10:03      Back at the van
      10:03  Drive to Depot

      10:13  Finish at Depot

      Late:
        P1 (Shop): promised by 09:30, 32 min late

      """
    expect run_command("{in_town} --hours hours.csv --day tue")
      == CommandResult { exit_code: 1, stdout }
  })
}

test "a range of days can wrap, and a zone isn't used on its days off" with scenarios {
  with_files(
    weekly_town("N1,North,07:00,18:00,30,Mon-Fri\nS1,South,07:00,18:00,20,Fri-Mon"),
    () => {
      stdout = """
        1 of 1 parcel to deliver, in 1 stop and 1 loop.
        44 min in all: 30 min driving, 14 min parked.

        08:00  Start at Depot
        08:00  Drive to South

        08:15  Stop 1: park in zone S1 at South (07:00-18:00, 20 min limit)
        08:18    Loop 1: take P1 (5 kg)
        08:23      Shop: P1
        08:29      Back at the van
        08:29  Drive to Depot

        08:44  Finish at Depot

        """
      expect run_command("{in_town} --day Sun") == CommandResult { stdout }
    },
  )
}

const sunday_night = "N1,North,22:00,06:00,30,Sun\nN1,North,09:00,12:00,20,Mon"

test "Sunday night's hours cover Monday morning" with scenarios {
  with_files(weekly_town(sunday_night), () => {
    stdout = """
      1 of 1 parcel to deliver, in 1 stop and 1 loop.
      29 min in all: 20 min driving, 9 min parked.

      05:00  Start at Depot
      05:00  Drive to North

      05:10  Stop 1: park in zone N1 at North (00:00-06:00, 30 min limit)
      05:13    Loop 1: take P1 (5 kg)
      05:15      Shop: P1
      05:19      Back at the van
      05:19  Drive to Depot

      05:29  Finish at Depot

      """
    expect run_command("{in_town} --start 05:00 --day Mon") == CommandResult { stdout }
  })
}

test "Sunday night's hours don't cover Sunday morning" with scenarios {
  with_files(weekly_town(sunday_night), () => {
    stdout = """
      1 of 1 parcel to deliver, in 1 stop and 1 loop.
      29 min in all: 20 min driving, 9 min parked.

      21:50  Start at Depot
      21:50  Drive to North

      22:00  Stop 1: park in zone N1 at North (22:00-24:00, 30 min limit)
      22:03    Loop 1: take P1 (5 kg)
      22:05      Shop: P1
      22:09      Back at the van
      22:09  Drive to Depot

      22:19  Finish at Depot

      """
    expect run_command("{in_town} --start 05:00 --end 23:00 --day Sun") == CommandResult { stdout }
  })
}

fn with_blank_days(file: Str) -> Text {
  lines = file.lines()
  "{lines[0]},days\n{lines[1..].map(row => "{row},").join("\n")}"
}

test "files that give no days get the same sheet with any --day" (seed: u32, weekday: Weekday)
    with scenarios {
  case = towns.random_timed_case(seed)
  audit.Case { drive, walk, zones, parcels, hours, .. } = case
  with_files(Files { drive, walk, zones, parcels, hours }, () => {
    command = "city today.csv {case.options()} --effort 0 --hours hours.csv"
    outcome = run_command(command)
    expect outcome.exit_code <= 1 and run_command("{command} --day {weekday}") == outcome

    write_file("city/zones.csv", with_blank_days(zones))
    write_file("hours.csv", with_blank_days(hours))
    expect run_command(command) == outcome and run_command("{command} --day {weekday}") == outcome
  })
}
