// Plans a day with the built program and audits its sheet, for all the scripts.
import exec { any_argument }
import io
import ./audit { Case }

// What a sheet achieves. `returns` is in minutes since midnight.
pub data Outcome { kept: Int, delivered: Int, returns: Int }

pub data Run { sheet: Text, exit_code: Int, outcome: Outcome }

pub data Failure { message: Text }

// A case whose files only have their headings, to add rows to.
pub fn blank_case(kilograms: Int) -> Case {
  Case {
    drive: "from,to,seconds,one_way\n",
    walk: "from,to,seconds\n",
    zones: "zone,place,opens,closes,limit_minutes\n",
    parcels: "parcel,address,kg,deliver_by\n",
    kilograms,
  }
}

// Plans the day in the current folder, and audits the sheet. The program is stopped once it has had
// as much time as four idle cores would give it in `seconds`, so a busy machine doesn't matter.
pub fn plan(name: Str, case: Case, seconds: Int = 60, effort: Int = 5) -> Run {
  limit = exec.ResourceLimit { resource: :cpu, soft: 4 * seconds, hard: 4 * seconds }
  run = exec.run(prepare(case, effort), exec.Start { limits: [limit] }, timeout: 10m)
  :exited(exit_code) = run.status else fail Failure { message: "{name} takes over {seconds} s" }
  sheet = run.unchecked_output.utf8_lossy()
  if audit.complaint(case, sheet) is some(message) { fail Failure { message: "{name}: {message}" } }
  Run { exit_code, outcome: outcome_of(case, sheet), sheet }
}

// Writes the case's files, and returns the command that plans it. Data can't name a command's
// options, so this can't use `Case.options`.
fn prepare(case: Case, effort: Int) -> Command {
  // This names every field, so that a new one can't be forgotten here.
  Case {
    drive,
    walk,
    zones,
    parcels,
    hours,
    day,
    depot,
    kilograms,
    start,
    end,
    park,
    load,
    handover,
    away,
  } = case

  io.save("drive.csv", drive, durable: false)
  io.save("walk.csv", walk, durable: false)
  io.save("zones.csv", zones, durable: false)
  io.save("parcels.csv", parcels, durable: false)
  io.save("hours.csv", hours, durable: false)
  program = Env.get("PROGRAM") else panic("stet test names the program")
  weekday: Text? = day.map(at => "{audit.day_names[at]}")
  """
    {program} . parcels.csv --hours hours.csv --day={any_argument(weekday)}
    --depot {any_argument(depot)} --capacity {kilograms}
    --start {any_argument(audit.watch(start))} --end {any_argument(audit.watch(end))}
    --park {any_argument("{park}s")} --load {any_argument("{load}s")}
    --handover {any_argument("{handover}s")} --away {any_argument("{away}s")}
    --effort {effort} --directions
    """
}

fn outcome_of(case: Case, sheet: Str) -> Outcome {
  (before_finish, finish) = sheet.cut_text("  Finish at ")
  Outcome {
    kept: first_number(sheet.cut_text("Promised times kept: ").1 else "0"),
    delivered: first_number(sheet),
    returns: if finish is none { case.start / 60 } else { minutes(before_finish.last_bytes(5)) },
  }
}

fn first_number(text: Str) -> Int {
  text.cut(' ').0.replace(",", "").to_int() else panic("the summary has its counts")
}

pub fn minutes(time: Str) -> Int {
  60 * (time[..2].to_int() else panic("a time has hours"))
    + (time[3..].to_int() else panic("a time has minutes"))
}

// Fails unless the plan is as good as one that's known, or is back at most ten minutes later.
pub fn expect_as_good(name: Str, found: Outcome, known: Outcome) {
  if (found.kept, found.delivered, 10 - found.returns)
      < (known.kept, known.delivered, -known.returns) {
    fail Failure { message: "{name} gets {found}, but {known} is possible" }
  }
}
