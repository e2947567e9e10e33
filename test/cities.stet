// Plans made-up days of a real size and larger with the built program, and audits what it prints.
import exec
import io
import ./audit { Case }
import ./trial { Failure, Run }

const city_maker: [u8] = embed "city.awk"

data City {
  side: Int,
  zones: Int,
  doors: Int,
  parcels: Int,
  has_long_signs: Bool = false,
  is_timed: Bool = false,
  is_weekly: Bool = false,
}

// Makes up a city in the current folder. It's planned for a Monday, whether its files give days or
// not.
fn make(city: City, start_hour: Int, end_hour: Int) -> Case {
  io.save("city.awk", city_maker)
  _ = exec.output(
    "awk -v side={city.side} -v zones={city.zones} -v doors={city.doors} -v parcels={city.parcels} -v long_signs={Int(city.has_long_signs)} -v timed={Int(city.is_timed)} -v weekly={Int(city.is_weekly)} -v seed=2 -f city.awk",
    timeout: 5m,
  )
  Case {
    drive: io.read_text("drive.csv"),
    walk: io.read_text("walk.csv"),
    zones: io.read_text("zones.csv"),
    parcels: io.read_text("parcels.csv"),
    hours: io.read_text("hours.csv"),
    day: 0,
    kilograms: 70,
    start: 3600 * start_hour,
    end: 3600 * end_hour,
  }
}

// Shows the run's summary, and fails unless it had this exit code.
fn expect_exit(run: Run, exit_code: Int) {
  Console.print(run.sheet.cut_text("\n\n").0)
  if run.exit_code != exit_code { fail Failure { message: "expected exit code {exit_code}" } }
}

fn main() {
  // All 250 parcels only fit if the search does its job: its first draft has about 160.
  long_day = make(City { side: 16, zones: 60, doors: 120, parcels: 250 }, 7, 19)
  first = trial.plan("a long day", long_day)
  expect_exit(first, 0)
  if trial.plan("the long day again", long_day) != first {
    fail Failure { message: "the same day got another plan" }
  }

  // A few addresses, with many reloads.
  mailrooms = make(City { side: 6, zones: 10, doors: 5, parcels: 800 }, 6, 20)
  expect_exit(trial.plan("a few mailrooms", mailrooms), 0)

  // Its signs have several rows.
  all_day =
    make(City { side: 20, zones: 12, doors: 200, parcels: 600, has_long_signs: true }, 0, 24)
  expect_exit(trial.plan("midnight to midnight", all_day), 1)

  // It has 120,000 places, and far more parcels than one driver can take.
  whole_city = City { side: 200, zones: 2000, doors: 1000, parcels: 5000 }
  expect_exit(trial.plan("a whole city", make(whole_city, 8, 18)), 1)

  // A fifth of the parcels are promised, some for as early as 09:00, and a third of the doors have
  // hours. A plan for the promised parcels alone keeps 44 of the 51, and so should this one.
  timed_day = make(City { side: 8, zones: 25, doors: 90, parcels: 250, is_timed: true }, 8, 18)
  timed = trial.plan("a day with hours and promises", timed_day)
  expect_exit(timed, 1)
  if timed.outcome.delivered != 250 or timed.outcome.kept < 44 {
    fail Failure { message: "a better plan is known" }
  }

  timed_city = City { ..whole_city, is_timed: true }
  expect_exit(trial.plan("the whole city with hours and promises", make(timed_city, 8, 18)), 1)

  // From midnight, when Sunday's rows still apply.
  week = make(City { ..timed_city, has_long_signs: true, is_weekly: true }, 0, 18)
  expect_exit(trial.plan("the whole city on the Monday of a week whose days differ", week), 1)
}
