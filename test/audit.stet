// Checks a printed plan against the input files, as a supervisor would with the sheet in hand. It
// shares no code with the program, so it doesn't trust how the day was read or the plan was
// printed.
//
// It needs a sheet that has directions, and plain files: the usual columns, and names with no
// colons or parentheses.

// The text of each file, and the options. Times are in seconds.
pub data Case {
  drive: Text,
  walk: Text,
  zones: Text,
  parcels: Text,
  depot: Text = "Depot",
  kilograms: Int,
  start: Int = 8 * 3600,
  end: Int = 18 * 3600,
  park: Int = 180,
  load: Int = 60,
  handover: Int = 120,
  away: Int = 1800,
}

// The options to run the program with.
pub fn Case.options(self) -> Text {
  shift = "--start {watch(@start)} --end {watch(@end)}"
  pace = "--park {@park}s --load {@load}s --handover {@handover}s --away {@away}s"
  "--depot {@depot} --capacity {@kilograms} {shift} {pace}"
}

// The first thing that's wrong with the sheet, if anything is.
pub fn complaint(case: Case, sheet: Str) -> Text? {
  var round = Round(case)
  (summary, rest) = sheet.cut_text("\n\n")
  for line in (rest else "").lines() {
    round.read(line) catch e { return "{e.message}: {line.trim()}" }
  }

  round.finish(summary.trim_end()) catch e { return e.message }
  none
}

data Complaint { message: Text }

fn demand(is_true: Bool, message: Str) {
  if not is_true { fail Complaint { message } }
}

// Splits a row or a list. A separator between quotes is part of a name, and so is a doubled quote.
fn cells(text: Str, separator: Str) -> List<Text> {
  var found = List<Text>()
  for piece in text.split_text(separator) {
    if edit found.last() is some(last) and last.count(`"`) % 2 == 1 {
      last.add("{separator}{piece}")
    } else {
      found.push(piece)
    }
  }

  found.map(cell => unquoted(cell))
}

fn unquoted(cell: Str) -> Text {
  inside = cell.strip_prefix(`"`)?.strip_suffix(`"`) else return cell
  inside.replace(`""`, `"`)
}

fn rows(file: Str) -> List<List<Text>> {
  file.lines()[1..].filter(line => not line.is_empty()).map(line => cells(line, ","))
}

fn number(text: Str) -> Int { text.to_int() else panic("a case's numbers are well formed") }

fn seconds(time: Str) -> Int { 3600 * number(time[..2]) + 60 * number(time[3..]) }

pub fn watch(time: Int) -> Text {
  "{(time / 3600).zero_pad(2)}:{(time % 3600 / 60).zero_pad(2)}"
}

fn span(length: Int) -> Text {
  minutes = (length + 30) / 60
  if length is 1..=59 { return "{length} s" }
  if minutes < 60 { "{minutes} min" } else { "{minutes / 60} h {(minutes % 60).zero_pad(2)} min" }
}

// Reads "1 h 02 min 29 s", or some of its parts.
fn span_seconds(text: Str) -> Int {
  var total = 0
  for part in text.split(' ').list().chunks(2) {
    total += match part {
      [count, "h"] => 3600 * number(count)
      [count, "min"] => 60 * number(count)
      [count, "s"] => number(count)
      else => fail Complaint { message: "unreadable" }
    }
  }

  total
}

fn grams(kilograms: Str) -> Int {
  (whole, fraction) = kilograms.cut('.')
  number("{whole}{(fraction else "").pad_end(3, '0')}")
}

// Splits a line in two at a phrase that it has to have.
fn around(text: Str, phrase: Str) -> (Text, Text) {
  (before, some(after)) = text.cut_text(phrase) else fail Complaint { message: "unreadable" }
  (before, after)
}

fn names(list: Str) -> List<Text> { cells(list, ", ") }

// The quickest stretch from one place to a neighbor.
type Stretches = Map<(Text, Text), Int>

fn stretches(file: Str) -> Stretches {
  var found = Stretches()
  for row in rows(file) {
    (from, to): (Text, Text) = (row[0], row[1])
    for ends in [(from, to), (to, from)].first_items(if row.last() == "yes" { 1 } else { 2 }) {
      edit quickest = found.get_or_insert(ends, number(row[2]))
      quickest = min(quickest, number(row[2]))
    }
  }

  found
}

type Rule = closed | no_limit | limit(Int)

// `rules` has an entry for each minute of the day.
data Zone { place: Text, rules: List<Rule>, left_at: Int? = none }

fn read_zones(file: Str) -> Map<Text, Zone> {
  var zones = Map<Text, Zone>()
  for row in rows(file) {
    edit zone =
      zones.get_or_insert(row[0], Zone { place: row[1], rules: List.filled(1440, Rule.closed) })
    var minute = seconds(row[2]) / 60 % 1440
    loop {
      zone.rules[minute] = if row[4].is_empty() { :no_limit } else { :limit(60 * number(row[4])) }
      minute = (minute + 1) % 1440
      if minute == seconds(row[3]) / 60 % 1440 { break }
    }
  }

  zones
}

data Parcel { address: Text, grams: Int, times_listed: Int = 0 }

// `closes` and `rule` are from the sign that the sheet shows.
data Stay { zone: Text, parks: Int, closes: Int, rule: Rule, loops: Int = 0 }

type State = not_started | at_depot | driving(to: Text) | parked | walking | finished | listing

// The driver's day so far. The sheet drops the seconds, so `now` is the earliest that it could be.
// That way, lost seconds add up, and can't hide behind each line's rounding.
type Round {
  case: Case,
  streets: Stretches,
  sidewalks: Stretches,
  zones: Map<Text, Zone>,
  parcels: Map<Text, Parcel>,
  state: State = :not_started,
  now: Int,
  here: Text,
  via: List<Text> = [],
  wait: Int? = none,
  stay: Stay? = none,
  truck: List<Text> = [],
  totals: Totals = Totals {},
}

data Totals {
  stops: Int = 0,
  loops: Int = 0,
  parcels: Int = 0,
  driving: Int = 0,
  parked: Int = 0,
  waiting: Int = 0,
}

fn Round.new(case: Case) -> Round {
  Round {
    case,
    streets: stretches(case.drive),
    sidewalks: stretches(case.walk),
    zones: read_zones(case.zones),
    parcels: Map.of(
      rows(case.parcels),
      row => ("{row[0]}", Parcel { address: row[1], grams: grams(row[2]) }),
    ),
    now: case.start,
    here: case.depot,
  }
}

fn Round.read(edit self, line: Str) {
  if line.is_empty() { return }
  if @state is :listing { return @list_undeliverable(line.trim()) }
  if line == "Undeliverable:" {
    demand(@state is :not_started | :finished, "the van isn't back")
    @state = :listing
  } else if line.trim().strip_prefix("via ") is some(places) {
    @via = names(places)
  } else if line.trim().strip_prefix("Wait ") is some(rest) {
    @wait = span_seconds(around(rest, ", outside any loading zone").0)
  } else {
    (time, action) = around(line, "  ")
    @act(seconds(time), action.trim())
  }
}

fn Round.act(edit self, time: Int, action: Str) {
  if action == "Start at {@case.depot}" {
    demand(@state is :not_started, "the day has already started")
    @keep_to(time)
    @state = :at_depot
  } else if action.strip_prefix("Drive to ") is some(place) {
    @pull_out(time, place)
  } else if action == "Pull out" {
    @pull_out(time, @here)
  } else if action.strip_prefix("Stop {@totals.stops + 1}: park in zone ") is some(rest) {
    @park(time, rest)
  } else if action.strip_prefix("Loop {(@stay?.loops else 0) + 1}: take ") is some(rest) {
    @load(time, rest)
  } else if action == "Back at the van" {
    demand(@truck.is_empty(), "a parcel wasn't handed over")
    @walk(time, @zone(@current_stay().zone).place)
    @state = :parked
  } else if action == "Finish at {@case.depot}" {
    @drive(@case.depot)
    @keep_to(time)
    demand(@now <= @case.end, "the shift is over")
    @state = :finished
  } else {
    @hand_over(time, action)
  }
}

fn Round.zone(self, name: Str) -> Zone {
  @zones.get(name) else fail Complaint { message: "there's no such zone" }
}

fn Round.current_stay(self) -> Stay {
  @stay else fail Complaint { message: "the van isn't parked" }
}

fn Round.parcel(self, name: Str) -> Parcel {
  @parcels.get(name) else fail Complaint { message: "there's no such parcel" }
}

fn Round.keep_to(edit self, time: Int) {
  demand(@now < time + 60, "there isn't time for this")
  @now = max(@now, time)
}

// Follows the directions to a place, and returns how long that takes.
fn Round.travel(edit self, is_walking: Bool, to: Str) -> Int {
  var length = 0
  network = if is_walking { @sidewalks } else { @streets }
  for next in @via + ["{to}"] {
    if next == @here { continue }
    length += network.get((@here, next)) else fail Complaint { message: "nothing leads that way" }
    @here = next
  }

  @via.clear()
  @now += length
  length
}

fn Round.drive(edit self, to: Str) {
  demand(@state == :driving(to), "the van isn't on its way there")
  length = @travel(is_walking: false, to)
  @totals.driving += length
}

fn Round.walk(edit self, time: Int, to: Str) {
  demand(@state is :walking, "no loop has begun")
  _ = @travel(is_walking: true, to)
  @keep_to(time)
}

fn Round.pull_out(edit self, time: Int, to: Str) {
  demand(@state is :at_depot | :parked, "the driver isn't at the van")
  @keep_to(time)
  @state = :driving(to)
  stay = @stay.take() else return
  demand(@now <= stay.closes, "the zone has closed")
  if stay.rule is :limit(limit) {
    demand(@now - stay.parks <= limit, "the stay is over the limit")
  }

  @zones[stay.zone].left_at = @now
  @totals.parked += @now - stay.parks
}

// Reads "LZ-2 at 2nd & Pine (07:00-10:00, 30 min limit)".
fn Round.park(edit self, time: Int, text: Str) {
  (name, rest) = around(text, " at ")
  (place, sign) = around(rest, " (")
  zone = @zone(name)
  demand(place == zone.place, "the zone is somewhere else")
  @drive(place)
  arrives = @now
  @keep_to(time)
  if zone.left_at is some(left_at) { @now = max(@now, left_at + @case.away) }
  demand(@now < time + 60, "the van is back too soon")

  // A driver who waits for as long as the sheet says is neither early nor late.
  wait = @now - arrives
  demand(@wait.take() == if wait > 0 { wait } else { none }, "the wait is wrong")

  (opens, closes) = (seconds(sign[..5]), seconds(sign[6..11]))
  rule = zone.rules[opens / 60]
  limit = if rule is :limit(length) { span(length) } else { "no" }
  is_true = rule is not :closed and zone.rules[opens / 60..closes / 60].all(each => each == rule)
  demand(is_true and sign[11..] == ", {limit} limit)", "the sign doesn't say that")
  demand(@now >= opens, "the zone isn't open yet")

  @stay = Stay { zone: name, parks: @now, closes, rule }
  @state = :parked
  @now += @case.park
  @totals.waiting += wait
  @totals.stops += 1
}

// Reads "P02, P08 (39 kg)".
fn Round.load(edit self, time: Int, text: Str) {
  demand(@state is :parked, "the loop doesn't start at the van")
  (list, weight) = around(text, " (")
  @truck = names(list)
  total = @truck.sum(name => @parcel(name).grams)
  demand(total <= 1000 * @case.kilograms, "the hand truck is overloaded")
  demand(total == grams(around(weight, " kg)").0), "the weight is wrong")
  for name in @truck { @parcels[name].times_listed += 1 }
  @keep_to(time)
  @now += @case.load
  @state = :walking
  if edit @stay is some(stay) { stay.loops += 1 }
  @totals.loops += 1
  @totals.parcels += @truck.size
}

// Reads "110 Pine St: P02, P08".
fn Round.hand_over(edit self, time: Int, text: Str) {
  (address, list) = around(text, ": ")
  @walk(time, address)
  for name in names(list) {
    demand(@truck.has(name), "a parcel isn't on the hand truck")
    demand(@parcel(name).address == address, "a parcel is for another address")
    @truck.retain(other => other != name)
  }

  @now += @case.handover
}

// Reads "P10 (220 Pine St, 85 kg): too heavy for the hand truck".
fn Round.list_undeliverable(edit self, line: Str) {
  (name, rest) = around(line, " (")
  (label, reason) = around(rest, " kg): ")
  parcel = @parcel(name)
  demand(
    label.strip_prefix("{parcel.address}, ") is some(weight) and grams(weight) == parcel.grams,
    "that isn't the parcel's label",
  )
  is_heavy = parcel.grams > 1000 * @case.kilograms
  demand(reason.starts_with("too heavy") == is_heavy, "the reason is wrong")
  @parcels[name].times_listed += 1
}

fn Round.finish(self, summary: Str) {
  demand(@state is :not_started | :finished | :listing, "the van isn't back")
  for name, parcel in @parcels {
    demand(parcel.times_listed == 1, "{name} is listed {parcel.times_listed} times")
  }

  demand(summary == @totals.summary(@parcels.size), "the summary is wrong")
}

fn Totals.summary(self, parcel_count: Int) -> Text {
  count = "{@parcels.with_commas()} of {parcel_count.with_noun("parcel", "parcels")} to deliver"
  if @stops == 0 { return "{count}, so the van stays at the depot." }
  work = "{@stops.with_noun("stop", "stops")} and {@loops.with_noun("loop", "loops")}"
  waiting = if @waiting > 0 { ", {span(@waiting)} waiting" } else { "" }
  parts = "{span(@driving)} driving, {span(@parked)} parked{waiting}"
  "{count}, in {work}.\n{span(@driving + @parked + @waiting)} in all: {parts}."
}
