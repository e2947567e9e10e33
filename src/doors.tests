import random
import ./samples { at, day_of, street, with_hours }

const a = 0
const b = 1

// East is always there, so that the addresses can be served whatever West's sign says.
fn problem_with(west: Str, hours: Str) -> Problem {
  Problem(day_of(with_hours(street(zones: "{west}\nE,East,07:00,19:00,"), hours)))
}

// It takes 12 minutes to serve A and then B from West.
fn timed(west: Str, hours: Str, promise: Time? = none) -> Timing? {
  problem = problem_with(west, hours)
  doors = [
    Door { call: 0, offset: 300, address: a, promise },
    Door { call: 1, offset: 480, address: b },
  ]
  earliest(problem, 0, 720, doors, at("08:10"))
}

test "the van parks later, and the driver doesn't wait at the first door" {
  expect timed("W,West,07:00,19:00,", "A,07:00,08:16\nA,09:00,17:00")
    == Timing { parks: at("08:55") }
}

test "the driver waits at a later door, for as long as the zone allows" {
  hours = "B,09:00,17:00"
  expect timed("W,West,07:00,19:00,", hours) == Timing { parks: at("08:10"), door_wait: 42 * 60 }
  expect timed("W,West,07:00,19:00,30", hours) == Timing { parks: at("08:34"), door_wait: 18 * 60 }
  expect timed("W,West,07:00,09:03,\nW,West,10:00,11:00,", hours) == Timing { parks: at("10:00") }
  expect timed("W,West,07:00,09:03,", hours) is none
}

test "parking later to keep within the limit can miss a promise, or a door's hours" {
  (zone, hours) = ("W,West,07:00,19:00,30", "B,09:00,17:00")
  expect timed(zone, hours, at("08:41"))?.late == 0 and timed(zone, hours, at("08:40"))?.late == 1
  expect timed(zone, "{hours}\nA,08:00,08:40\nA,13:00,17:00") == Timing { parks: at("12:55") }
  expect timed(zone, "{hours}\nA,08:00,08:40") is none
}

// Tries each minute to park, and each minute to begin each handover.
fn by_the_minute(problem: Problem, seconds: Int, doors: [Door], ready: Int) -> Timing? {
  for parks in ready..at("13:00") by 60 {
    var timing = Timing { parks }, is_legal = true
    for door in doors {
      arrives = parks + timing.door_wait + door.offset
      hours = problem.addresses[door.address].hours else panic("each address has hours")
      var begins = arrives
      while begins < at("13:00") and not hours.any(open => open.allows(begins, begins + 120)) {
        begins += 60
      }

      if door.call == 0 and begins > arrives { is_legal = false }
      if door.promise is some(promise) and begins + 120 > promise { timing.late += 1 }
      timing.door_wait += begins - arrives
    }

    leaves = parks + seconds + timing.door_wait
    if is_legal and problem.windows[0].any(window => window.allows(parks, leaves)) { return timing }
  }

  none
}

// Rows between 08:00 and 12:00, which may touch.
fn spans(edit rng: random.Rng) -> List<Text> {
  var rows = List<Text>(), opens = at("08:00")
  for _ in 0..4 {
    opens += 600 * rng.below(3)
    closes = opens + 60 * rng.between(1, 40)
    rows.push("{clock.text(opens)},{clock.text(closes)}")
    opens = closes
  }

  rows
}

test "no earlier stay is legal" (seed: u32) {
  var rng = random.new(seed)
  signs = spans(edit rng).map(span => "W,West,{span},{["", "15", "25"][rng.below(3)]}")
  hours = ["A", "B", "C"].flat_map(name => spans(edit rng).map(span => "{name},{span}"))
  problem = problem_with(signs.join("\n"), hours.join("\n"))
  if problem.addresses.is_empty() { return }

  var doors = List<Door>(), seconds = 0
  for call in rng.below(2)..rng.between(1, 4) {
    offset = seconds + 60 * rng.below(3)
    promise = at("08:00") + 60 * rng.below(200)
    doors.push(Door { call, offset, address: rng.below(problem.addresses.size), promise })
    seconds = offset + 120
  }

  ready = at("08:00") + 60 * rng.below(60)
  expect earliest(problem, 0, seconds, doors, ready)
    == by_the_minute(problem, seconds, doors, ready)
}
