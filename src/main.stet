// The parkwalk command: reads a city and a day's parcels, and prints the driver's plan.
import cli
import io
import system
import ./clock { Seconds, Time }
import ./day { Day, Kilograms, Shift }
import ./input
import ./late
import ./plan { Plan }
import ./planner
import ./report
import ./rules
import ./search
import ./steps
import ./week { Weekday }

// Chooses where a parcel van should park, and which parcels to walk from each spot.
data Options {
  city: cli.File,  // a folder with drive.csv, walk.csv and zones.csv
  parcels: cli.FileOrDash,  // a CSV file of the day's parcels
  depot: Text,  // the place where the van starts and finishes
  capacity: Capacity,  // how much the hand truck holds
  hours: cli.File?,  // a CSV file of the hours when addresses can receive parcels
  day: Weekday?,  // the day of the week to plan, such as Mon, if the files give days
  start: TimeOption = TimeOption { time: 8 * 3600 },  // when the shift starts
  end: TimeOption = TimeOption { time: 18 * 3600 },  // when the van has to be back
  park: Span = 3m,  // time to pull in and out, at each stop
  load: Span = 1m,  // time to load the hand truck, for each loop
  handover: Span = 2m,  // time at each address
  away: Away = 30m,  // time that the van stays out of a zone before using it again
  effort: u16 = search.usual_effort,  // how long to look for a better plan
  directions: Bool,  // list the places along each drive and walk
} where start.time < end.time, "--end has to be after --start"

Options is cli.Cli {
  city as "CITY"
  parcels as "PARCELS"
  depot as "--depot PLACE"
  capacity as "--capacity KG"
  hours as "--hours FILE"
  day as "--day DAY"
  start as "--start HH:MM"
  end as "--end HH:MM"
}

type Capacity = Kilograms where it > 0, "must be more than 0"

type Span = Duration
  where 0s <= it <= 24h and it.micros() % 1_000_000 == 0, "must be whole seconds, from 0s to 24h"

type Away = Span where it > 0s, "can't be 0, or a zone's time limit would mean nothing"

data TimeOption { time: Time }

TimeOption is Shown {
  fn text(self) -> Text { clock.text(@time) }
}

TimeOption is FromText {
  misfit = "must be a time from 00:00 to 24:00"
  fn read(text: Str) -> TimeOption? { TimeOption { time: try clock.parse(text) } }
}

fn Options.shift(self) -> Shift {
  Shift {
    starts: @start.time,
    ends: @end.time,
    capacity: @capacity,
    park: @park.seconds(),
    load: @load.seconds(),
    handover: @handover.seconds(),
    away: @away.seconds(),
  }
}

data BadInput { message: Text }

fn read_files(options: Options) -> input.Files {
  city = options.city.path()
  parcels = io.reader_or_stdin(options.parcels.path()).read_all()
  input.Files {
    drive: io.read_text("{city}/drive.csv"),
    walk: io.read_text("{city}/walk.csv"),
    zones: io.read_text("{city}/zones.csv"),
    parcels: parcels.into_text() else fail input.BadFile { file: :parcels, message: "not UTF-8" },
    hours: if options.hours is some(file) { io.read_text(file.path()) } else { none },
  }
}

fn read_day(options: Options) -> Day {
  input.read_day(read_files(options), options.depot, options.shift(), options.day) catch e {
    message: Text = match e {
      io.Error(error) => error.unquoted()
      input.BadFile { file: :parcels, message } => "the parcels file: {message}"
      input.BadFile { file: :hours, message } => {
        file = options.hours else panic("only a file that was given is read")
        "the hours file {file.text()}: {message}"
      }
      input.BadFile { file, message } => "{file.name}.csv: {message}"
      input.UnknownDepot(_) => "the depot \"{options.depot}\" isn't a place in drive.csv"
    }

    fail BadInput { message }
  }
}

fn has_late(day: Day, planned: Plan) -> Bool {
  proved require rules.is_sound(day, planned)
  claim any steps.of_plan(listed, source) returned made {
    identical(listed, day)
      and identical(source, planned)
      and result == any missed: late.Late {
        any step in made { late.is_late_at(day, step, missed.parcel, missed.seconds) }
      }
  }

  not late.parcels(day, steps.of_plan(day, planned)).is_empty()
}

fn main() -> u8 {
  // Once a day has been read, the output is its sheet and nothing else, unless that's lost. The
  // exit code says whether the plan leaves anything out, or has anything late.
  claim never uses programs
  claim after read_day(_) returned day_read {
    any report.sheet(shown, planned, _) returned text {
      identical(shown, day_read)
        and (result == 3
          or (io.printed() == text.bytes and any has_late(judged, source) returned found {
            identical(judged, shown)
              and identical(source, planned)
              and result == if planned.undeliverable.is_empty() and not found { 0 } else { 1 }
          }))
    }
  }

  options = cli.read<Options>("parkwalk") catch e { return cli.report(e) }
  today = read_day(options) catch e {
    return io.report(2, "parkwalk: {system.unquoted_line(e.message)}")
  }

  plan = planner.plan_day(today, options.effort)
  sheet = report.sheet(today, plan, options.directions)
  io.with_stdout(add => add(sheet)) catch e {
    return io.report(3, "parkwalk: the plan is incomplete: {e}")
  }

  is_late = has_late(today, plan)
  if plan.undeliverable.is_empty() and not is_late { 0 } else { 1 }
}
