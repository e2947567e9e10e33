// Small made-up towns, as the text of their files.
import random { Rng }
import ./audit { Case, day_names, watch }

const day_minutes = 24 * 60

// A sign that goes right round the clock from a random minute. So its rows often
// touch, with the same limit or another, and one usually runs past midnight.
fn sign_rows(edit rng: Rng, longest: Int = 90) -> List<Text> {
  var rows = List<Text>(), opens = if rng.chance(0.2) { 0 } else { rng.below(day_minutes) }
  last = opens + day_minutes
  while opens < last {
    closes = min(opens + rng.between(1, longest), last)
    limit = ["", "12", "12", "25"][rng.below(4)]
    closing = if closes == day_minutes { closes } else { closes % day_minutes }
    if rng.chance(0.7) {
      rows.push("{watch(opens % day_minutes * 60)},{watch(closing * 60)},{limit}")
    }

    opens = closes
  }

  rows
}

fn pace(edit rng: Rng) -> Int {
  if rng.chance(0.2) { 0 } else { rng.below(200) }
}

// A cell for a name. Some names have commas or quotes, and look like a list of the others.
fn name(letter: Str, number: Int) -> Text {
  plain = "{letter}{number}"
  awkward = ["{letter}0, {plain}", "{plain},", "{plain} 6\"", "\"{plain}\""]
  if number % 2 == 0 { plain } else { "\"{awkward[number / 2 % 4].replace(`"`, `""`)}\"" }
}

// The shift can be at any time of day, and most times aren't whole minutes.
pub fn random_case(seed: Int) -> Case {
  var rng = random.new(seed)
  corners = rng.between(1, 8)
  var drive = "from,to,seconds,one_way\nDepot,c0,{pace(edit rng)},no\n", walk = "from,to,seconds\n"
  for number in 0..corners {
    corner = name("c", number)
    drive.add("{corner},{corner},0,no\n")
    walk.add("{corner},{corner},0\n")
    for other in [name("c", (number + 1) % corners), name("c", rng.below(corners))] {
      one_way = ["yes", "no", ""][rng.below(3)]
      if rng.chance(0.9) { drive.add("{corner},{other},{pace(edit rng)},{one_way}\n") }
      if rng.chance(0.75) { walk.add("{corner},{other},{2 * pace(edit rng)}\n") }
    }
  }

  var rows = List<Text>()
  for zone in 0..rng.between(1, 4) {
    place = name("c", rng.below(corners))
    rows += sign_rows(edit rng).map(row => "Z{zone},{place},{row}")
  }

  rng.shuffle(edit rows)
  var parcels = "parcel,address,kg\n"
  for parcel in 0..rng.below(20) {
    address = name("c", rng.below(corners + 1))
    parcels.add("{name("P", parcel)},{address},{rng.below(55)}.{rng.below(200)}\n")
  }

  length = rng.between(10, 240)
  start = [0, day_minutes - length, rng.below(day_minutes - length)][rng.below(3)]
  Case {
    drive,
    walk,
    zones: "zone,place,opens,closes,limit_minutes\n{rows.join("\n")}",
    parcels,
    kilograms: 50,
    start: 60 * start,
    end: 60 * (start + length),
    park: pace(edit rng),
    load: pace(edit rng),
    handover: pace(edit rng),
    away: rng.between(1, 2400),
  }
}

fn corners_of(case: Case) -> List<Text> {
  names = List.filled_by(8, number => name("c", number))
  names.filter(corner => case.walk.contains("\n{corner},{corner},0"))
}

// The same town, where half of the corners have receiving hours and half of the parcels are
// promised.
pub fn random_timed_case(seed: Int) -> Case {
  var case = random_case(seed), rng = random.stream(seed, 1), rows = List<Text>()
  for corner in corners_of(case) {
    if rng.chance(0.5) { continue }
    rows += sign_rows(edit rng, longest: 30).map(row => "{corner},{row.cut_last(',').0}")
  }

  rng.shuffle(edit rows)
  case.hours.add(rows.join("\n"))
  var parcels = "parcel,address,kg,deliver_by\n"
  for row in case.parcels.lines()[1..] {
    promise: Text = if rng.chance(0.5) { watch(rng.between(case.start, case.end)) } else { "" }
    parcels.add("{row},{promise}\n")
  }

  Case { ..case, parcels }
}

fn days_cell(edit rng: Rng) -> Text {
  var words = List<Text>()
  for _ in 0..rng.below(3) {
    (first, last) = (day_names[rng.below(7)], day_names[rng.below(7)])
    words.push(if rng.chance(0.3) { first.upper_ascii() } else { "{first}-{last.lower_ascii()}" })
  }

  words.join(" ")
}

// Gives each row some days. Some also get a twin, which would overlap it but is for a day that's
// neither today nor yesterday.
fn with_days(edit rng: Rng, file: Str, today: Int) -> Text {
  lines = file.lines()
  var rows = List<Text>()
  for row in lines[1..] {
    rows.push("{row},{days_cell(edit rng)}")
    if rng.chance(0.3) {
      rows.push("{row},{day_names[(today + rng.between(1, 5)) % 7]}")
    }
  }

  rng.shuffle(edit rows)
  "{lines[0]},days\n{rows.join("\n")}"
}

// The town with hours and promises, on one day of a week in which its rows come and go. Some
// corners also get a zone that's only open tomorrow.
pub fn random_weekly_case(seed: Int) -> Case {
  var case = random_timed_case(seed), rng = random.stream(seed, 2)
  day = rng.below(7)
  case.zones = with_days(edit rng, case.zones, day)
  case.hours = with_days(edit rng, case.hours, day)
  for number, corner in corners_of(case) {
    if rng.chance(0.5) {
      case.zones =
        "{case.zones.trim_end()}\nShut{number},{corner},07:00,19:00,,{day_names[(day + 1) % 7]}"
    }
  }

  Case { ..case, day }
}
