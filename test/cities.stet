// Plans made-up days of a real size and larger with the built program, and audits what it prints.
import exec
import io
import ./audit { Case }

const city_maker: [u8] = embed "city.awk"

data City {
  side: Int,
  zones: Int,
  doors: Int,
  parcels: Int,
  has_long_signs: Bool = false,
  is_timed: Bool = false,
  is_weekly: Bool = false,
}

data Failure { message: Text }

// Writes a city's files to the current folder.
fn make(city: City, start_hour: Int, end_hour: Int) -> Case {
  io.save("city.awk", city_maker)
  _ = exec.output(
    "awk -v side={city.side} -v zones={city.zones} -v doors={city.doors} -v parcels={city.parcels} -v long_signs={Int(city.has_long_signs)} -v timed={Int(city.is_timed)} -v weekly={Int(city.is_weekly)} -v seed=2 -f city.awk",
    timeout: 5m,
  )
  Case {
    drive: io.read_text("drive.csv"),
    walk: io.read_text("walk.csv"),
    zones: io.read_text("zones.csv"),
    parcels: io.read_text("parcels.csv"),
    hours: io.read_text("hours.csv"),
    kilograms: 70,
    start: 3600 * start_hour,
    end: 3600 * end_hour,
  }
}

fn audited_sheet(case: Case, exit_code: Int) -> Text {
  program = Env.get("PROGRAM") else panic("stet test names the program")
  (start, end) = (audit.watch(case.start), audit.watch(case.end))
  day = audit.day_names[case.day else 0]  // Any day will do for files that give none.
  run = exec.run(
    "{program} . parcels.csv --hours hours.csv --depot Depot --capacity 70 --start {exec.any_argument(start)} --end {exec.any_argument(end)} --day {exec.any_argument(day)} --directions",
    timeout: 5m,
  )
  sheet = run.unchecked_output.utf8_lossy()
  Console.print(sheet.cut_text("\n\n").0)
  if run.status != :exited(exit_code) { fail Failure { message: "expected exit code {exit_code}" } }
  if audit.complaint(case, sheet) is some(message) { fail Failure { message } }
  sheet
}

fn main() {
  // A long day. All 250 parcels only fit if the search does its job: its first draft has about 160.
  long_day = make(City { side: 16, zones: 60, doors: 120, parcels: 250 }, 7, 19)
  if audited_sheet(long_day, exit_code: 0) != audited_sheet(long_day, exit_code: 0) {
    fail Failure { message: "the same day got another plan" }
  }

  // A few mailrooms, with many reloads.
  _ = audited_sheet(make(City { side: 6, zones: 10, doors: 5, parcels: 800 }, 6, 20), exit_code: 0)

  // Midnight to midnight, under signs that have several rows.
  all_day =
    make(City { side: 20, zones: 12, doors: 200, parcels: 600, has_long_signs: true }, 0, 24)
  _ = audited_sheet(all_day, exit_code: 1)

  // A whole city of 120,000 places, and far more parcels than one driver can take.
  whole_city = make(City { side: 200, zones: 2000, doors: 1000, parcels: 5000 }, 8, 18)
  _ = audited_sheet(whole_city, exit_code: 1)

  // A fifth of the parcels are promised, some for as early as 09:00, and a third of the doors have
  // hours. A plan for the promised parcels alone keeps 44 of the 51, and so should this one.
  timed_day = make(City { side: 8, zones: 25, doors: 90, parcels: 250, is_timed: true }, 8, 18)
  sheet = audited_sheet(timed_day, exit_code: 1)
  kept = sheet.cut_text("Promised times kept: ").1?.cut(' ').0.to_int()
    else fail Failure { message: "the summary has no promises" }
  if not sheet.starts_with("250 of 250") or kept < 44 {
    fail Failure { message: "a better plan is known" }
  }

  // The whole city again, with hours and promises.
  timed_city = City { side: 200, zones: 2000, doors: 1000, parcels: 5000, is_timed: true }
  _ = audited_sheet(make(timed_city, 8, 18), exit_code: 1)

  // And on the Monday of a week whose days differ, from midnight, when Sunday's rows still apply.
  week = make(City { ..timed_city, has_long_signs: true, is_weekly: true }, 0, 18)
  _ = audited_sheet(Case { ..week, day: 0 }, exit_code: 1)
}
