// The command's sheets for generated towns, each followed against its files by test/audit.stet.
import server/scenarios { run_command }
import /src/input { Files }
import /src/main { with_files }
import /test/audit
import /test/towns

fn expect_passes_audit(case: audit.Case, options: Str) {
  audit.Case { drive, walk, zones, parcels, hours, .. } = case
  with_files(Files { drive, walk, zones, parcels, hours }, () => {
    command = "city today.csv {case.options()} {options}"
    outcome = run_command("{command} --directions")
    expect audit.complaint(case, outcome.stdout) == none
    falls_short = outcome.stdout.contains("Undeliverable:") or outcome.stdout.contains("Late:")
    expect outcome.exit_code == if falls_short { 1 } else { 0 }
    expect run_command(command).stdout.lines()
      == outcome.stdout.lines().filter(line => not line.trim().starts_with("via "))
  })
}

test "any town's sheet passes an audit, and says the same without directions" (seed: u32)
    with scenarios {
  expect_passes_audit(towns.random_case(seed), "--effort {seed % 2}")
}

test "so does that of a town with hours and promises" (seed: u32) with scenarios {
  expect_passes_audit(towns.random_timed_case(seed), "--effort {seed % 2} --hours hours.csv")
}

test "so does that of a town whose rows have days" (seed: u32) with scenarios {
  expect_passes_audit(towns.random_weekly_case(seed), "--effort {seed % 2} --hours hours.csv")
}
