// Plans a day with the built program, for the scripts that judge how good a plan is, or how quick.
import exec
import io
import ./audit { Case }

// What a sheet achieves. `returns` is in minutes since midnight.
pub data Outcome { kept: Int, delivered: Int, returns: Int }

pub data Failure { message: Text }

// A case whose files only have their headings, to add rows to.
pub fn blank_case(kilograms: Int) -> Case {
  Case {
    drive: "from,to,seconds,one_way\n",
    walk: "from,to,seconds\n",
    zones: "zone,place,opens,closes,limit_minutes\n",
    parcels: "parcel,address,kg,deliver_by\n",
    kilograms,
  }
}

// Plans the day in the current folder, and audits the sheet. The program is stopped once it has had
// as much time as four idle cores would give it in `seconds`, so a busy machine doesn't matter.
pub fn plan(name: Str, case: Case, seconds: Int = 60, effort: Int = 5) -> Outcome {
  io.save("drive.csv", case.drive, durable: false)
  io.save("walk.csv", case.walk, durable: false)
  io.save("zones.csv", case.zones, durable: false)
  io.save("parcels.csv", case.parcels, durable: false)
  io.save("hours.csv", case.hours, durable: false)
  program = Env.get("PROGRAM") else panic("stet test names the program")
  (start, end) = (audit.watch(case.start), audit.watch(case.end))
  handover = "{case.handover}s"
  limit = exec.ResourceLimit { resource: :cpu, soft: 4 * seconds, hard: 4 * seconds }
  run = exec.run(
    "{program} . parcels.csv --hours hours.csv --depot Depot --capacity {case.kilograms} --start {exec.any_argument(start)} --end {exec.any_argument(end)} --handover {exec.any_argument(handover)} --effort {effort} --directions",
    exec.Start { limits: [limit] },
    timeout: 10m,
  )
  if run.status is :killed(_) { fail Failure { message: "{name} takes over {seconds} s" } }
  sheet = run.unchecked_output.utf8_lossy()
  if audit.complaint(case, sheet) is some(message) { fail Failure { message: "{name}: {message}" } }

  time = sheet.cut_text("  Finish at ").0.last_bytes(5)
  Outcome {
    kept: first_number(sheet.cut_text("Promised times kept: ").1 else "0"),
    delivered: first_number(sheet),
    returns: minutes(time),
  }
}

fn first_number(text: Str) -> Int {
  text.cut(' ').0.to_int() else panic("the summary has its counts")
}

pub fn minutes(time: Str) -> Int {
  60 * (time[..2].to_int() else panic("a time has hours"))
    + (time[3..].to_int() else panic("a time has minutes"))
}

// Fails unless the plan is as good as one that's known, or is back at most ten minutes later.
pub fn expect_as_good(name: Str, found: Outcome, known: Outcome) {
  if (found.kept, found.delivered, 10 - found.returns)
      < (known.kept, known.delivered, -known.returns) {
    fail Failure { message: "{name} gets {found}, but {known} is possible" }
  }
}
