import ./samples {
  at, day_of, shift, street, with_hours, with_promises, with_weekly_hours, with_weekly_zones,
}
import ./time_window { Window }

fn refusal(files: Files, weekday: Weekday? = none) -> Text {
  _ = read_day(files, "Depot", shift(), weekday) catch e {
    return match e {
      BadFile(bad) => "{bad.file.name}: {bad.message}"
      UnknownDepot(_) => "no depot"
    }
  }

  "accepted"
}

// --- The layout of any file ---

test "a spreadsheet's spaces, capitals, extra columns and empty rows are fine" {
  parcels = "\u{FEFF}KG, Parcel ,Note,Address\r\n1.25, p1 ,\"fragile, glass\", A\r\n,,,\r\n"
  expect day_of(Files { ..street(), parcels }).parcels
    == [Parcel { name: "p1", address: "A", place: 3, weight: 1.25 }]
}

test "the hours file is read like the others" {
  hours = "\u{FEFF}Closes,Note, ADDRESS,note,opens\r\n,,,,\r\n17:00,x,A,y, 9:00\r\n"
  expect day_of(Files { ..street(), hours }).hours[3].rows
    == [Row { opens: at("09:00"), closes: at("17:00") }]
  expect refusal(Files { ..street(), hours: each("", "A,09:00,17:00") })
    == "hours: expected a column named address, on line 1"
}

test "a line's number counts a heading's line breaks" {
  expect refusal(Files { ..street(), parcels: "\nparcel,\"a\nb\",address,kg\np1,,A,-1" })
    == "parcels: kg: must be at least 0, on line 4"
}

// --- Headings ---

test "a file with no header is refused" {
  expect refusal(Files { ..street(), parcels: each("", "p1,A,10\n") })
    == "parcels: expected a column named parcel, on line 1"
}

test "a missing column is never taken for a blank one" {
  expect refusal(Files { ..street(), drive: "from,to,seconds,oneway\nDepot,West,1,yes" })
    == "drive: expected a column named one_way, on line 1"
  expect refusal(Files { ..street(), zones: "zone,place,opens,closes\nW,West,7:00,9:00" })
    == "zones: expected a column named limit_minutes, on line 1"
}

test "a column that's used can't be repeated" {
  expect refusal(Files { ..street(), parcels: "parcel,address,kg,{each("kg", " KG")}\np1,A,1,2" })
    == "parcels: two columns have the same name, on line 1"
}

test "columns that aren't used can have the same heading" {
  parcels = "parcel,Note,address,{each("Note", "note")},kg\np1,fragile,A,ring twice,1"
  expect refusal(Files { ..street(), parcels }) == "accepted"
}

table Heading | cell: Str {
  word        | "note"
  capital     | " Note"
  empty       | ""
  space       | " "
  number      | "1"
  numbered    | "1 note"
  quoted      | `"a, ""b"""`
}

data Extra { heading: Heading, is_first: Bool }

fn with_columns(file: Str, extras: [Extra]) -> Text {
  var widened = ""
  for number, line in file.lines() {
    var row: Text = line
    for extra in extras {
      cell = if number == 0 { extra.heading.cell } else { "7" }
      row = if extra.is_first { "{cell},{row}" } else { "{row},{cell}" }
    }

    widened.add("{row}\n")
  }

  widened
}

test "other columns never change the day" (extras: List<Extra>) {
  plain = day_of(street())
  files = Files {
    drive: with_columns(street().drive, extras),
    walk: with_columns(street().walk, extras),
    zones: with_columns(street().zones, extras),
    parcels: with_columns(street().parcels, extras),
  }

  expect refusal(files) == "accepted"
  today = day_of(files)
  expect today.drive.links == plain.drive.links and today.walk.links == plain.walk.links
  expect today.zones.map(zone => zone.sign.rows) == plain.zones.map(zone => zone.sign.rows)
  expect today.place_names == plain.place_names and today.parcels == plain.parcels
}

test "only the zones and the hours have days" {
  expect refusal(Files { ..street(), parcels: "parcel,address,kg,days,days\np1,A,1,3,Mon" })
    == "accepted"
}

type Filler = nothing | space | tab | hard_space | hyphen | hard_hyphen | underscore
data Slip { before: Filler, is_capital: Bool }

table Filler.cell(self) -> Str {
  :nothing     => ""
  :space       => " "
  :tab         => "\t"
  :hard_space  => "\u{A0}"
  :hyphen      => "-"
  :hard_hyphen => "\u{2011}"
  :underscore  => "_"
}

// The word with some of its letters in capitals, and something before some of them or at its end.
fn misspelled(word: Str, slips: [Slip]) -> Text {
  var heading = ""
  for at in 0..=word.size {
    slip = slips.get(at) else Slip { before: :nothing, is_capital: false }
    letter = word[at..].first_bytes(1)
    heading.add(slip.before.cell())
    heading.add(if slip.is_capital { letter.upper_ascii() } else { letter })
  }

  heading
}

// The street's files, with these columns added to one of them. Each cell is one that can't be read.
fn with_headings(file: File, headings: [Text]) -> Files {
  var files = with_hours(street(), "A,09:00,17:00")
  edit text = match file {
    :drive => files.drive
    :walk => files.walk
    :zones => files.zones
    :parcels => files.parcels
    :hours => files.hours else panic("it has just been given hours")
  }

  lines = text.lines()
  rows = lines[1..].map(row => row + ",?".repeat(headings.size))
  text = "{lines[0]},{headings.join(",")}\n{rows.join("\n")}"
  files
}

test "however an optional column's name is written, it's read or refused, in just its own files" (
  slips: List<Slip>,
  has_final_s: Bool,
  is_promise: Bool,
) {
  file = each(File.all)
  (column, stem) = if is_promise { ("deliver_by", "deliverby") } else { ("days", "day") }
  heading = misspelled("{stem}{if has_final_s { "s" } else { "" }}", slips)
  outcome = refusal(with_headings(file, [heading]))
  is_own = if is_promise { file is :parcels } else { file is :zones | :hours }
  if not is_own {
    expect outcome == "accepted"
  } else if heading.trim().equals_no_case_ascii(column) {
    expect outcome.starts_with("{file.name}: {column} must be")
  } else {
    expect outcome == "{file.name}: the heading \"{heading}\" should be {column}, on line 1"
    expect refusal(with_headings(file, [heading, column])).starts_with("{file.name}: {column} must")
  }
}

test "a heading that differs in any other way is ignored" {
  heading = each("due", "deliver", "delivery_by", "deliver.by", "dayss", "sday", "weekdays", "s")
  expect refusal(with_headings(each(File.all), [heading])) == "accepted"
}

// --- The networks and the depot ---

test "the networks share their places, and only streets can be one way" {
  today = day_of(street())
  expect today.place_names == ["Depot", "West", "East", "A", "B", "C"]
  expect today.drive.times_from(1, [2]) == [120] and today.drive.times_from(2, [1]) == [1200]
  expect today.walk.times_from(1, [2]) == [780] and today.walk.times_from(2, [1]) == [780]
}

test "each row's links have its places and its time" (seconds: Seconds) {
  one_way = each("yes", "no", "")
  drive = "from,to,seconds,one_way\nDepot,West,{seconds},{one_way}"
  walk = "from,to,seconds\nWest,A,{seconds}"
  today = day_of(Files { ..street(zones: ""), drive, walk })
  (out, back) = (Link { from: 0, to: 1, seconds }, Link { from: 1, to: 0, seconds })
  expect today.drive.links == if one_way == "yes" { List.filled(1, out) } else { [out, back] }
  expect today.walk.links == [Link { from: 1, to: 2, seconds }, Link { from: 2, to: 1, seconds }]
}

test "the depot has to be on the driving network" {
  expect read_day(street(), each("A", "Nowhere"), shift()) fails UnknownDepot {}
}

// --- Zones ---

test "a zone gathers its rows" {
  today = day_of(street(zones: "W,West,10:00,12:00,30\nW,West,7:00,10:00,30\nW,West,22:00,06:00,"))
  expect today.zones.size == 1
  expect today.zones[0].sign.windows == [
    Window { opens: 0, closes: at("06:00") },
    Window { opens: at("07:00"), closes: at("12:00"), limit: 1800 },
    Window { opens: at("22:00"), closes: at("24:00") },
  ]
}

test "a bad zone is refused" {
  expect refusal(street(zones: "W,A,07:00,19:00,30"))
    == `zones: "A" isn't on the driving network, on line 2`
  expect refusal(street(zones: "W,Depot,07:00,19:00,30"))
    == `zones: "Depot" isn't on the walking network, on line 2`
  expect refusal(street(zones: "W,West,07:00,7pm,30"))
    == "zones: closes must be a time such as 18:00, on line 2"
  expect refusal(street(zones: "W,West,7am,19:00,30"))
    == "zones: opens must be a time such as 07:00, on line 2"
  expect refusal(street(zones: each("W,West,07:00,07:00,30", "W,West,24:00,00:00,30")))
    == "zones: opens and closes are the same (all day is 00:00 to 24:00), on line 2"
  expect refusal(street(zones: "W,West,07:00,10:00,30\nW,East,11:00,12:00,30"))
    == `zones: zone "W" is at another place in an earlier row, on line 3`
  expect refusal(street(zones: "W,West,07:00,10:00,30\nW,West,22:00,07:01,"))
    == `zones: these hours overlap an earlier row of zone "W", on line 3`
  expect refusal(street(zones: "W,West,07:00,10:00,0"))
    == "zones: limit_minutes: must be 1 to 1440, on line 2"
}

// With two zones and eight times of day, rows often touch, overlap and run past midnight.
const step = 3 * 3600
type Step = Int where 0 <= it <= 8
type Steps = Int where 1 <= it <= 4
type Limit = blank | one_step | two_steps
data Drawn { is_other_zone: Bool, opens: Step, length: Steps, limit: Limit }

fn Drawn.zone(self) -> Str {
  if @is_other_zone { "Other" } else { "W" }
}

// The steps of the day that the row covers, found by going round the clock.
fn Drawn.steps(self) -> List<Int> { List.filled_by(@length, i => (@opens + i) % 8) }

fn Drawn.line(self, midnight: Str) -> Text {
  closes = (@opens + @length) % 8
  minutes = match @limit {
    :blank => ""
    :one_step => "180"
    :two_steps => "360"
  }

  "{@zone()},West,{3 * @opens}:00,{if closes == 0 { midnight } else { "{3 * closes}:00" }},{minutes}"
}

// Whether the rows let a van stay for all the steps in `from..to`.
fn may_stay(rows: [Drawn], from: Int, to: Int) -> Bool {
  limit = rows.first_where(row => row.steps().has(from))?.limit else return false
  for now in from..to {
    if not rows.any(row => row.steps().has(now) and row.limit == limit) { return false }
  }

  limit is :blank or to - from <= Int(limit)
}

test "any rows are refused if they overlap, and otherwise allow just the stays that they say" (
  drawn: List<Drawn>,
  is_midnight_24: Bool,
) {
  midnight = if is_midnight_24 { "24:00" } else { "00:00" }
  var rows = List<Drawn>(), lines = ""
  for row in drawn {
    taken = rows.filter(other => other.zone() == row.zone()).flat_map(other => other.steps())
    if row.steps().any(now => taken.has(now)) {
      expect refusal(street(zones: lines + row.line(midnight))).contains("overlap an earlier row")
    } else {
      rows.push(row)
      lines.add("{row.line(midnight)}\n")
    }
  }

  today = day_of(street(zones: lines))
  expect Set.of(today.zones.map(zone => zone.name)) == Set.of(rows.map(row => "{row.zone()}"))
  for zone in today.zones {
    own = rows.filter(row => row.zone() == zone.name)
    for to in 1..=8 {
      for from in 0..to {
        expect zone.sign.windows.any(window => window.allows(from * step, to * step))
          == may_stay(own, from, to)
      }
    }
  }
}

// --- Zones whose rows have days ---

test "the day's zones are those that deleting the other days' rows would leave, then the shut ones" {
  rows = "W,West,07:00,19:00,30,Mon-Fri\nX,West,07:00,19:00,,Sun\nE,East,07:00,19:00,20, \nW,West,09:00,13:00,60,Sat"
  open = day_of(street(zones: "E,East,07:00,19:00,20\nW,West,09:00,13:00,60")).zones
  expect day_of(with_weekly_zones(street(), rows), weekday: :sat).zones
    == open + [Zone { name: "X", place: 1, sign: Sign() }]
}

test "the shut zones are in the order that they're first named" {
  rows = "Z,West,07:00,19:00,,Sun\nY,East,07:00,19:00,,Sun\nW,West,07:00,19:00,,\nZ,West,07:00,19:00,,Mon"
  today = day_of(with_weekly_zones(street(), rows), weekday: :sat)
  expect today.zones.map(zone => (zone.name, zone.place)) == [("W", 1), ("Z", 1), ("Y", 2)]
}

test "last night's row is joined to today's, or overlaps it, only on the morning after" {
  touching = with_weekly_zones(street(), "W,West,22:00,06:00,,Sun\nW,West,06:00,09:00,,")
  expect day_of(touching, weekday: :mon).zones[0].sign.windows
    == [Window { opens: 0, closes: at("09:00") }]

  overlapping = with_weekly_zones(street(), "W,West,22:00,06:00,,Sun\nW,West,05:59,09:00,,")
  expect refusal(overlapping, :mon)
    == `zones: these hours overlap an earlier row of zone "W", on line 3`
  expect refusal(overlapping, each(Weekday.sun, Weekday.tue)) == "accepted"
}

test "a zone's row for another day gets every check but the one for overlaps" {
  weekday = each(Weekday.all)
  for (row, message) in [
    ("X,A,07:00,19:00,30,Sat", `"A" isn't on the driving network`),
    ("X,Depot,07:00,19:00,30,Sat", `"Depot" isn't on the walking network`),
    ("W,West,7am,19:00,30,Sat", "opens must be a time such as 07:00"),
    ("W,West,07:00,07:00,30,Sat", "opens and closes are the same (all day is 00:00 to 24:00)"),
    ("W,West,07:00,19:00,0,Sat", "limit_minutes: must be 1 to 1440"),
    ("W,East,07:00,19:00,30,Sat", `zone "W" is at another place in an earlier row`),
    (
      "W,West,07:00,19:00,30,Sat Sunday",
      "days must be days or ranges such as Mon Wed-Fri, or blank",
    ),
  ] {
    files = with_weekly_zones(street(), "W,West,07:00,19:00,30,Mon\n{row}")
    expect refusal(files, weekday) == "zones: {message}, on line 3"
  }
}

data Weekly { row: Drawn, first: Weekday, more_days: Int where 0 <= it <= 6 }

fn Weekly.line(self, midnight: Str) -> Text {
  "{@row.line(midnight)},{@first}-{Weekday.all[(Int(@first) + @more_days) % 7]}"
}

// The rows that stand for it in a file that's kept for one day, one for each step that it covers.
fn Weekly.lines_on(self, today: Weekday) -> Text {
  var lines = ""
  for opening_day in Int(@first)..=Int(@first) + @more_days {
    for later in 0..@row.length {
      now = 8 * opening_day + @row.opens + later
      if now / 8 % 7 != Int(today) { continue }
      lines.add("{Drawn { ..@row, opens: now % 8, length: 1 }.line("24:00")}\n")
    }
  }

  lines
}

test "a week's rows give the same open zones and overlaps as a file that's kept for the day" (
  drawn: List<Weekly>,
  today: Weekday,
  is_midnight_24: Bool,
) {
  midnight = if is_midnight_24 { "24:00" } else { "00:00" }
  var weekly = "", daily = "", names = Set<Text>()
  for row in drawn {
    outcome = refusal(with_weekly_zones(street(), weekly + row.line(midnight)), today)
    if refusal(street(zones: daily + row.lines_on(today))) == "accepted" {
      expect outcome == "accepted"
      weekly.add("{row.line(midnight)}\n")
      daily.add(row.lines_on(today))
      names.add(row.row.zone())
    } else {
      expect outcome.contains("overlap an earlier row")
    }
  }

  every_zone = day_of(with_weekly_zones(street(), weekly), weekday: today).zones
  expect every_zone.map(zone => zone.name).sorted() == names.keys().sorted()

  found = every_zone.filter(zone => not zone.sign.rows.is_empty())
  expected = day_of(street(zones: daily)).zones
  expect found.map(zone => zone.name) == expected.map(zone => zone.name)
  expect found.map(zone => zone.sign.windows) == expected.map(zone => zone.sign.windows)
}

// --- Parcels ---

test "a parcel is kept even if nobody can walk to its address" {
  today = day_of(street(parcels: "a,Nowhere,1\nb,Depot,1\nc,,1"))
  expect today.parcels.size == 3 and today.parcels.all(parcel => parcel.place is none)
}

test "a promise is a time, or blank" {
  today = day_of(with_promises(street(), "a,A,1, 9:30\nb,B,1,\nc,C,1, \nd,C,1,24:00"))
  expect today.parcels.map(parcel => parcel.promise) == [at("09:30"), none, none, at("24:00")]
  expect day_of(street()).parcels.all(parcel => parcel.promise is none)
  expect refusal(with_promises(street(), "a,A,1,\nb,Nowhere,1,{each("noon", "24:01", "10:30:00")}"))
    == "parcels: deliver_by must be a time such as 10:30, or blank, on line 3"
}

test "a bad parcel is refused" {
  expect refusal(street(parcels: "a,A,1\na,B,2"))
    == `parcels: parcel "a" is listed twice, on line 3`
  expect refusal(street(parcels: "a,A,-1")) == "parcels: kg: must be at least 0, on line 2"
  expect refusal(street(parcels: "a,A,1.2345"))
    == "parcels: kg: must be a number with at most 3 decimal places, on line 2"
  expect refusal(street(parcels: ",A,1")) == "parcels: parcel: can't be blank, on line 2"
  expect refusal(street(parcels: "a,A"))
    == "parcels: a row has a different number of cells than the header, on line 2"
}

// --- Receiving hours ---

test "an address gathers its hours, and one with no row has none" {
  rows = "A,13:01,17:00\nB,9:00,10:00\nA,22:00,06:00\n A ,13:00,13:01"
  today = day_of(with_hours(street(), rows))
  expect today.hours.keys().map(place => today.place_names[place]) == ["A", "B"]
  expect today.hours[3].windows == [
    Window { opens: 0, closes: at("06:00") },
    Window { opens: at("13:00"), closes: at("17:00") },
    Window { opens: at("22:00"), closes: at("24:00") },
  ]

  expect day_of(each(street(), with_hours(street(), ""))).hours.is_empty()
}

test "bad hours are refused" {
  expect refusal(with_hours(street(), "A,{each("9am", "")},17:00"))
    == "hours: opens must be a time such as 07:00, on line 2"
  expect refusal(with_hours(street(), "A,09:00,25:00"))
    == "hours: closes must be a time such as 18:00, on line 2"
  expect refusal(with_hours(street(), each("A,09:00,9:00", "A,24:00,00:00")))
    == "hours: opens and closes are the same (all day is 00:00 to 24:00), on line 2"
  expect refusal(with_hours(street(), "A,09:00,12:00\nB,09:00,12:00\nA,22:00,09:01"))
    == `hours: these hours overlap an earlier row of "A", on line 4`
  address = each("Nowhere", "Depot")
  expect refusal(with_hours(street(), "{address},09:00,12:00"))
    == "hours: \"{address}\" isn't on the walking network, on line 2"
}

test "an address's rows are joined, or overlap, by what they cover on the day" {
  files =
    with_weekly_hours(street(), "A,22:00,06:00,Fri-Sat\nA,06:00,09:00,Sun\nA,05:00,12:00,Fri-Sat")
  expect day_of(files, weekday: :sun).hours[3].windows == [Window { opens: 0, closes: at("09:00") }]
  expect refusal(files, :fri) == "accepted"
  expect refusal(files, :sat) == `hours: these hours overlap an earlier row of "A", on line 4`
}

test "an address's row for another day is checked too" {
  expect refusal(with_weekly_hours(street(), "Nowhere,09:00,12:00,Sat"), :mon)
    == `hours: "Nowhere" isn't on the walking network, on line 2`
  expect refusal(with_weekly_hours(street(), "A,09:00,noon,Sat"), :mon)
    == "hours: closes must be a time such as 18:00, on line 2"
}
