// What each of a day's files means. csv_file.stet reads their rows.
import csv
import ./clock { Seconds, Time }
import ./csv_file { BadRow }
import ./day { Day, Parcel, Shift, Weight, Zone }
import ./network { Link, Network, Place }
import ./sign { Row, Sign }
import ./week { Weekday }

// The text of each file.
pub data Files { drive: Text, walk: Text, zones: Text, parcels: Text, hours: Text? = none }

pub type File = drive | walk | zones | parcels | hours
pub data BadFile { file: File, message: Text }
pub data UnknownDepot {}

type Name = Text where not it.is_empty(), "can't be blank"
type Minutes = Int where 1 <= it <= clock.day_seconds / 60
type YesOrNo = yes | no

data DriveRow { from: Name, to: Name, seconds: Seconds, one_way: YesOrNo? }
data WalkRow { from: Name, to: Name, seconds: Seconds }

data ZoneRow {
  zone: Name,
  place: Name,
  opens: Text,
  closes: Text,
  limit_minutes: Minutes?,
  days: Text = "",
}

data ParcelRow { parcel: Name, address: Text, kg: Weight, deliver_by: Text = "" }
data HoursRow { address: Name, opens: Text, closes: Text, days: Text = "" }

DriveRow is csv.Csv
WalkRow is csv.Csv
ZoneRow is csv.Csv
ParcelRow is csv.Csv
HoursRow is csv.Csv

const optional_columns: [Str] = ["deliver_by", "days"]

fn for_each_row<T: csv.Csv + Owned>(file: File, text: Str, handle: fn(T) fails BadRow) {
  csv_file.for_each_row<T>(text, optional_columns, handle) catch e {
    fail BadFile { file, message: e.message }
  }
}

// The places that the networks name. One that's in both networks has the same number in each.
type Places {
  all: Map<Text, Place> = Map(),
  driving: Set<Place> = Set(),
  walking: Set<Place> = Set(),
}

fn Places.number(edit self, name: Str) -> Place {
  next = @all.size
  @all.get_or_insert(name, next)
}

fn Places.on_drive(self, name: Str) -> Place? {
  place = try @all.get(name)
  if @driving.has(place) { place } else { none }
}

fn Places.on_walk(self, name: Str) -> Place? {
  place = try @all.get(name)
  if @walking.has(place) { place } else { none }
}

fn read_drive(text: Str, edit places: Places) -> List<Link> {
  var links = List<Link>()
  for_each_row<DriveRow>(:drive, text, row => {
    (from, to) = (places.number(row.from), places.number(row.to))
    places.driving.extend([from, to])
    links.push(Link { from, to, seconds: row.seconds })
    if row.one_way != :yes {
      links.push(Link { from: to, to: from, seconds: row.seconds })
    }
  })

  links
}

fn read_walk(text: Str, edit places: Places) -> List<Link> {
  claim if succeeds { network.are_mirrored(result, result) }

  var links = List<Link>()
  for_each_row<WalkRow>(:walk, text, row => {
    (from, to) = (places.number(row.from), places.number(row.to))
    places.walking.extend([from, to])
    links.push(Link { from, to, seconds: row.seconds })
    links.push(Link { from: to, to: from, seconds: row.seconds })
  })

  links
}

// Whether a sign's row has the hours and the limit that are in these cells.
spec fn says(cells: ZoneRow, row: Row) -> Bool {
  clock.parse(cells.opens) == row.opens
    and clock.parse(cells.closes) == row.closes
    and if cells.limit_minutes is some(minutes) {
      row.limit is some(seconds) and seconds == 60 * minutes
    } else {
      row.limit is none
    }
}

// A row with these hours, and no limit.
fn read_row(opens_cell: Str, closes_cell: Str) -> Row {
  claim if succeeds {
    clock.parse(opens_cell) == result.opens
      and clock.parse(closes_cell) == result.closes
      and result.limit is none
      and result.is_in_minutes()
  }

  opens = clock.parse(opens_cell) else fail BadRow { message: "opens must be a time such as 07:00" }
  closes = clock.parse(closes_cell)
    else fail BadRow { message: "closes must be a time such as 18:00" }
  if opens == closes or opens - closes == clock.day_seconds {
    fail BadRow { message: "opens and closes are the same (all day is 00:00 to 24:00)" }
  }

  Row { opens, closes }
}

fn ZoneRow.sign_row(self) -> Row {
  claim if succeeds { says(self, result) and result.is_in_minutes() }

  Row { ..read_row(@opens, @closes), limit: @limit_minutes.map(minutes => Seconds(minutes * 60)) }
}

// Whether a row that opens on these days is open at this second of the day planned.
spec fn is_open(row: Row, days: [week.Range], today: Weekday, second: Int) -> Bool {
  0 <= second < clock.day_seconds and any opening: Weekday {
    (any range in days { range.has(opening) })
      and row.lasts_through(clock.day_seconds * week.days_from(opening, today) + second)
  }
}

// Whether `part` is just what a row with this `days` cell covers on the day planned.
spec fn is_part(part: Row?, row: Row, days_cell: Str, weekday: Weekday?) -> Bool {
  if days_cell.is_blank() { return part == row }
  weekday is some(today)
    and week.parse(days_cell) is some(days)
    and if part is some(kept) {
      kept.limit == row.limit
        and (any second: Time { kept.covers(second) })
        and every second: Time { kept.covers(second) == is_open(row, days, today, second) }
    } else {
      every second: Time { not is_open(row, days, today, second) }
    }
}

// What the row covers on the day planned, if anything.
fn part_on(weekday: Weekday?, row: Row, days_cell: Str) -> Row? {
  claim succeeds
    == (days_cell.is_blank() or (week.parse(days_cell) is not none and weekday is not none))
  claim if succeeds { is_part(result, row, days_cell, weekday) }

  if days_cell.is_blank() { return row }
  days = week.parse(days_cell)
    else fail BadRow { message: "days must be days or ranges such as Mon Wed-Fri, or blank" }
  today = weekday else fail BadRow { message: "--day is needed, since days isn't blank" }
  row.part_today(
    opens_today: days.any(range => range.has(today)),
    opened_yesterday: days.any(range => range.has(today.previous())),
  )
}

// Whether `after` is the rows in `before`, and then just the part of this one that's for the day.
spec fn adds_part(
  before: [Row],
  after: [Row],
  row: Row,
  days_cell: Str,
  weekday: Weekday?,
) -> Bool {
  if is_part(none, row, days_cell, weekday) { return after == before }
  after.last() is some(added)
    and is_part(added, row, days_cell, weekday)
    and after == before + [added]
}

// What the rows so far say of a zone. If none of them covers any of the day, its sign is empty and
// it has no `first_open_row`.
data ListedZone { place: Place, sign: Sign = Sign(), first_open_row: Int? = none }

// A zone has a row for each line of its sign that covers some of the day.
fn add_zone_row(
  edit listed: Map<Text, ListedZone>,
  row: ZoneRow,
  row_number: Int,
  place: Place,
  weekday: Weekday?,
) {
  // The day's part of the row goes on its own zone's sign, after those that were there.
  claim if succeeds {
    listed.get(row.zone) is some(zone) and zone.place == place and any written: Row {
      says(row, written)
        and adds_part(rows_of(old listed, row.zone), zone.sign.rows, written, row.days, weekday)
    }
  }

  // No row moves a zone, or changes another.
  claim if (old listed).get(row.zone) is some(before) {
    listed.get(row.zone)?.place == before.place
  }

  claim every other: Text {
    other == row.zone or listed.get(other) == (old listed).get(other)
  }

  // Even a row for another day lists the zone, since it counts when a parcel's reason is chosen.
  edit zone = listed.get_or_insert(row.zone, ListedZone { place })
  if zone.place != place {
    fail BadRow { message: "zone \"{row.zone}\" is at another place in an earlier row" }
  }

  part = part_on(weekday, row.sign_row(), row.days) else return
  if not zone.sign.add(part) {
    fail BadRow { message: "these hours overlap an earlier row of zone \"{row.zone}\"" }
  }

  zone.first_open_row = zone.first_open_row else row_number
}

spec fn rows_of(listed: Map<Text, ListedZone>, name: Text) -> [Row] {
  if listed.get(name) is some(zone) { zone.sign.rows } else { [] }
}

fn read_zones(text: Str, places: Places, weekday: Weekday?) -> List<Zone> {
  claim if succeeds {
    every zone in result { zone.sign.is_in_minutes() }
  }

  var listed = Map<Text, ListedZone>(), row_count = 0
  for_each_row<ZoneRow>(:zones, text, row => {
    invariant every _, zone in listed { zone.sign.is_in_minutes() }

    place = places.on_drive(row.place)
      else fail BadRow { message: "\"{row.place}\" isn't on the driving network" }
    if not places.walking.has(place) {
      fail BadRow { message: "\"{row.place}\" isn't on the walking network" }
    }

    add_zone_row(edit listed, row, row_count, place, weekday)
    row_count += 1
  })

  // The order of the zones affects the plan. The open ones come as they would in a file that's kept
  // for the day, and the shut ones go last.
  in_order = listed.entry_list().sorted_by(entry => entry.value.first_open_row else row_count)
  in_order.map(entry => Zone { name: entry.key, place: entry.value.place, sign: entry.value.sign })
}

fn ParcelRow.promise(self) -> Time? {
  claim if succeeds {
    result == if @deliver_by.is_empty() { none } else { clock.parse(@deliver_by) }
  }

  if @deliver_by.is_empty() { return none }
  time = clock.parse(@deliver_by)
    else fail BadRow { message: "deliver_by must be a time such as 10:30, or blank" }
  time
}

fn read_parcels(text: Str, places: Places) -> List<Parcel> {
  var parcels = List<Parcel>(), names = Set<Text>()
  for_each_row<ParcelRow>(:parcels, text, row => {
    if not names.add(row.parcel) {
      fail BadRow { message: "parcel \"{row.parcel}\" is listed twice" }
    }

    place = places.on_walk(row.address)
    parcels.push(Parcel {
      name: row.parcel,
      address: row.address,
      place,
      weight: row.kg,
      promise: row.promise(),
    })
  })

  parcels
}

fn add_hours_row(edit hours: Map<Place, Sign>, row: HoursRow, place: Place, weekday: Weekday?) {
  // The day's part of the row goes on its own address's sign, after those that were there.
  claim if succeeds {
    hours.get(place) is some(sign) and any written: Row {
      clock.parse(row.opens) == written.opens
        and clock.parse(row.closes) == written.closes
        and written.limit is none
        and adds_part(rows_at(old hours, place), sign.rows, written, row.days, weekday)
    }
  }

  claim every other: Place { other == place or hours.get(other) == (old hours).get(other) }

  // Even a row for another day gives the address a sign, or it would count as always open.
  edit sign = hours.get_or_insert(place, Sign())
  part = part_on(weekday, read_row(row.opens, row.closes), row.days) else return
  if not sign.add(part) {
    fail BadRow { message: "these hours overlap an earlier row of \"{row.address}\"" }
  }
}

spec fn rows_at(hours: Map<Place, Sign>, place: Place) -> [Row] {
  if hours.get(place) is some(sign) { sign.rows } else { [] }
}

fn read_hours(text: Str, places: Places, weekday: Weekday?) -> Map<Place, Sign> {
  var hours = Map<Place, Sign>()
  for_each_row<HoursRow>(:hours, text, row => {
    place = places.on_walk(row.address)
      else fail BadRow { message: "\"{row.address}\" isn't on the walking network" }
    add_hours_row(edit hours, row, place, weekday)
  })

  hours
}

pub fn read_day(files: Files, depot: Str, shift: Shift, weekday: Weekday? = none) -> Day {
  claim if succeeds { result.has_two_way_walks() and result.has_signs_in_minutes() }
  claim if succeeds { result.shift == shift }

  var places = Places {}
  drive_links = read_drive(files.drive, edit places)
  walk_links = read_walk(files.walk, edit places)
  Day {
    place_names: places.all.keys(),
    drive: Network.new(places.all.size, drive_links),
    walk: Network.new(places.all.size, walk_links),
    depot: places.on_drive(depot) else fail UnknownDepot {},
    zones: read_zones(files.zones, places, weekday),
    parcels: read_parcels(files.parcels, places),
    hours: if files.hours is some(text) { read_hours(text, places, weekday) } else { Map() },
    shift,
  }
}
