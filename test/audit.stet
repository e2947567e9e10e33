// Checks a printed plan against the input files, as a supervisor would with the sheet in hand. It
// shares no code with the program, so it doesn't trust how the day was read or the plan was
// printed.
//
// It needs a sheet that has directions, and plain files: the usual columns, and names with no
// colons or parentheses.

// The text of each file, and the options. Times are in seconds.
pub data Case {
  drive: Text,
  walk: Text,
  zones: Text,
  parcels: Text,
  hours: Text = "address,opens,closes\n",
  day: Int? = none,  // a position in `day_names`
  depot: Text = "Depot",
  kilograms: Int,
  start: Int = 8 * 3600,
  end: Int = 18 * 3600,
  park: Int = 180,
  load: Int = 60,
  handover: Int = 120,
  away: Int = 1800,
}

pub const day_names: [Str] = ["Mon", "Tue", "Wed", "Thu", "Fri", "Sat", "Sun"]

// The options to run the program with.
pub fn Case.options(self) -> Text {
  shift = "--start {watch(@start)} --end {watch(@end)}"
  pace = "--park {@park}s --load {@load}s --handover {@handover}s --away {@away}s"
  day: Text = if @day is some(at) { " --day {day_names[at]}" } else { "" }
  "--depot {@depot} --capacity {@kilograms} {shift} {pace}{day}"
}

// The first thing that's wrong with the sheet, if anything is.
pub fn complaint(case: Case, sheet: Str) -> Text? {
  var round = Round(case)
  (summary, rest) = sheet.cut_text("\n\n")
  for line in (rest else "").lines() {
    round.read(line) catch e { return "{e.message}: {line.trim()}" }
  }

  round.finish(summary.trim_end()) catch e { return e.message }
  none
}

data Complaint { message: Text }

fn demand(is_true: Bool, message: Str) {
  if not is_true { fail Complaint { message } }
}

// Splits a row or a list. A separator between quotes is part of a name, and so is a doubled quote.
fn cells(text: Str, separator: Str) -> List<Text> {
  var found = List<Text>()
  for piece in text.split_text(separator) {
    if edit found.last() is some(last) and last.count(`"`) % 2 == 1 {
      last.add("{separator}{piece}")
    } else {
      found.push(piece)
    }
  }

  found.map(cell => unquoted(cell))
}

fn unquoted(cell: Str) -> Text {
  inside = cell.strip_prefix(`"`)?.strip_suffix(`"`) else return cell
  inside.replace(`""`, `"`)
}

fn rows(file: Str) -> List<List<Text>> {
  file.lines()[1..].filter(line => not line.is_empty()).map(line => cells(line, ","))
}

fn number(text: Str) -> Int { text.to_int() else panic("a case's numbers are well formed") }

fn seconds(time: Str) -> Int { 3600 * number(time[..2]) + 60 * number(time[3..]) }

pub fn watch(time: Int) -> Text {
  "{(time / 3600).zero_pad(2)}:{(time % 3600 / 60).zero_pad(2)}"
}

fn span(length: Int) -> Text {
  minutes = (length + 30) / 60
  if length is 1..=59 { return "{length} s" }
  if minutes < 60 { "{minutes} min" } else { "{minutes / 60} h {(minutes % 60).zero_pad(2)} min" }
}

// Reads "1 h 02 min 29 s", or some of its parts.
fn span_seconds(text: Str) -> Int {
  var total = 0
  for part in text.split(' ').list().chunks(2) {
    total += match part {
      [count, "h"] => 3600 * number(count)
      [count, "min"] => 60 * number(count)
      [count, "s"] => number(count)
      else => fail Complaint { message: "unreadable" }
    }
  }

  total
}

fn grams(kilograms: Str) -> Int {
  (whole, fraction) = kilograms.cut('.')
  number("{whole}{(fraction else "").pad_end(3, '0')}")
}

// Splits a line in two at a phrase that it has to have.
fn around(text: Str, phrase: Str) -> (Text, Text) {
  (before, some(after)) = text.cut_text(phrase) else fail Complaint { message: "unreadable" }
  (before, after)
}

fn names(list: Str) -> List<Text> { cells(list, ", ") }

// The quickest stretch from one place to a neighbor.
type Stretches = Map<(Text, Text), Int>

fn stretches(file: Str) -> Stretches {
  var found = Stretches()
  for row in rows(file) {
    (from, to): (Text, Text) = (row[0], row[1])
    for ends in [(from, to), (to, from)].first_items(if row.last() == "yes" { 1 } else { 2 }) {
      edit quickest = found.get_or_insert(ends, number(row[2]))
      quickest = min(quickest, number(row[2]))
    }
  }

  found
}

// The places that the stretches lead to from any of these, or lead from if `is_backward`.
fn connected(network: Stretches, take waiting: List<Text>, is_backward: Bool = false) -> Set<Text> {
  var neighbors = Map<Text, List<Text>>(), found = Set.of(waiting)
  for (from, to), _ in network {
    (near, far) = if is_backward { (to, from) } else { (from, to) }
    neighbors.get_or_insert(near, []).push(far)
  }

  while waiting.pop() is some(here) {
    for next in neighbors.get(here) else continue {
      if found.add(next) { waiting.push(next) }
    }
  }

  found
}

// For each place on the walking network that no zone leads to, open or shut, the reason to give.
fn cut_off(case: Case) -> Map<Text, Text> {
  (streets, sidewalks) = (stretches(case.drive), stretches(case.walk))
  out = connected(streets, [case.depot])
  back = connected(streets, [case.depot], is_backward: true)
  curbs: List<Text> = rows(case.zones).map(row => row[1])
  on_foot = connected(sidewalks, curbs)
  by_van = connected(sidewalks, curbs.filter(curb => out.has(curb) and back.has(curb)))
  var reasons = Map<Text, Text>()
  for (place, _), _ in sidewalks {
    if by_van.has(place) { continue }
    reasons[place] = if on_foot.has(place) { no_drive } else { no_walk }
  }

  reasons
}

const no_walk = "there's no way to walk there from a loading zone"
const no_drive = "the van can't get to and from any zone that leads there"

type Rule = closed | no_limit | limit(Int)

// `rules` has an entry for each minute of the day.
data Zone { place: Text, rules: List<Rule>, left_at: Int? = none }

fn read_zones(file: Str, day: Int?) -> Map<Text, Zone> {
  var zones = Map<Text, Zone>()
  for row in rows(file) {
    edit zone =
      zones.get_or_insert(row[0], Zone { place: row[1], rules: List.filled(1440, Rule.closed) })
    for minute in minutes_on(day, row[2], row[3], row.get(5) else "") {
      zone.rules[minute] = if row[4].is_empty() { :no_limit } else { :limit(60 * number(row[4])) }
    }
  }

  zones
}

fn day_number(name: Str) -> Int {
  day_names.find_where(each => each.equals_no_case_ascii(name))
    else panic("a case's days are well formed")
}

// The days that a cell names, found by going round the week.
fn days_named(cell: Str) -> Set<Int> {
  var days = Set<Int>()
  for word in (if cell.is_empty() { "Mon-Sun" } else { cell }).words() {
    var day = day_number(word.first_bytes(3))
    days.add(day)
    while day != day_number(word.last_bytes(3)) {
      day = (day + 1) % 7
      days.add(day)
    }
  }

  days
}

// The minutes of the day that a row covers, found by following the clock from each time that it
// opens in the week. If no day is given, they're all alike.
fn minutes_on(day: Int?, opens: Str, closes: Str, days: Str) -> List<Int> {
  var minutes = List<Int>()
  for opening_day in days_named(days) {
    var minute = 1440 * opening_day + seconds(opens) / 60
    loop {
      if minute / 1440 % 7 == (day else 0) { minutes.push(minute % 1440) }
      minute += 1
      if minute % 1440 == seconds(closes) / 60 % 1440 { break }
    }
  }

  minutes
}

// For each address that has hours, when each unbroken run of its open minutes begins and ends.
fn read_hours(file: Str, day: Int?) -> Map<Text, List<(Int, Int)>> {
  var minutes = Map<Text, List<Int>>(), hours = Map<Text, List<(Int, Int)>>()
  for row in rows(file) {
    minutes.get_or_insert(row[0], []).extend(minutes_on(day, row[1], row[2], row.get(3) else ""))
  }

  for address, open in minutes {
    edit runs = hours.get_or_insert(address, [])
    for minute in open.sorted() {
      if runs.last()?.1 != 60 * minute { runs.push((60 * minute, 60 * minute)) }
      runs[runs.size - 1].1 += 60
    }
  }

  hours
}

data Parcel {
  address: Text,
  grams: Int,
  promise: Int?,
  times_listed: Int = 0,
  handed_over: Int? = none,
}

// How long after its promised time the parcel was handed over, if it was late.
fn Parcel.delay(self) -> Int? {
  delay = (try @handed_over) - (try @promise)
  if delay > 0 { delay } else { none }
}

// `closes` and `rule` are from the sign that the sheet shows.
data Stay {
  zone: Text,
  parks: Int,
  closes: Int,
  rule: Rule,
  is_put_off: Bool,  // the van parked later than the drive, the sign and --away called for
  loops: Int = 0,
  calls: Int = 0,
  first_at_opening: Int? = none,  // the first call that began just as its address opened
}

type State =
  | not_started
  | at_depot
  | driving(to: Text)
  | parked
  | walking
  | finished
  | late
  | listing

// The driver's day so far. The sheet drops the seconds, so `now` is the earliest that it could be.
// That way, lost seconds add up, and can't hide behind each line's rounding.
type Round {
  case: Case,
  streets: Stretches,
  sidewalks: Stretches,
  cut_off: Map<Text, Text>,
  zones: Map<Text, Zone>,
  hours: Map<Text, List<(Int, Int)>>,
  parcels: Map<Text, Parcel>,
  state: State = :not_started,
  now: Int,
  here: Text,
  via: List<Text> = [],
  wait: Int? = none,
  door_wait: Int? = none,
  late: List<(Text, Int)> = [],
  stay: Stay? = none,
  truck: List<Text> = [],
  totals: Totals = Totals {},
}

data Totals {
  stops: Int = 0,
  loops: Int = 0,
  parcels: Int = 0,
  driving: Int = 0,
  parked: Int = 0,
  waiting: Int = 0,
}

fn Round.new(case: Case) -> Round {
  Round {
    case,
    streets: stretches(case.drive),
    sidewalks: stretches(case.walk),
    cut_off: cut_off(case),
    zones: read_zones(case.zones, case.day),
    hours: read_hours(case.hours, case.day),
    parcels: Map.of(rows(case.parcels), row => {
      promise = if row.size > 3 and not row[3].is_empty() { seconds(row[3]) } else { none }
      ("{row[0]}", Parcel { address: row[1], grams: grams(row[2]), promise })
    }),
    now: case.start,
    here: case.depot,
  }
}

fn Round.read(edit self, line: Str) {
  if line.is_empty() { return }
  if @state is :listing { return @list_undeliverable(line.trim()) }
  if line == "Undeliverable:" {
    demand(@state is :not_started | :finished | :late, "the van isn't back")
    @state = :listing
  } else if @state is :late {
    @list_late(line.trim())
  } else if line == "Late:" {
    demand(@state is :finished, "the van isn't back")
    @state = :late
  } else if line.trim().strip_prefix("via ") is some(places) {
    @via = names(places)
  } else if line.strip_prefix("           Wait ") is some(rest) {
    @door_wait = span_seconds(around(rest, " at the door").0)
  } else if line.trim().strip_prefix("Wait ") is some(rest) {
    @wait = span_seconds(around(rest, ", outside any loading zone").0)
  } else {
    (time, action) = around(line, "  ")
    @act(seconds(time), action.trim())
  }
}

fn Round.act(edit self, time: Int, action: Str) {
  if action == "Start at {@case.depot}" {
    demand(@state is :not_started, "the day has already started")
    @keep_to(time)
    @state = :at_depot
  } else if action.strip_prefix("Drive to ") is some(place) {
    @pull_out(time, place)
  } else if action == "Pull out" {
    @pull_out(time, @here)
  } else if action.strip_prefix("Stop {@totals.stops + 1}: park in zone ") is some(rest) {
    @park(time, rest)
  } else if action.strip_prefix("Loop {(@stay?.loops else 0) + 1}: take ") is some(rest) {
    @load(time, rest)
  } else if action == "Back at the van" {
    demand(@truck.is_empty(), "a parcel wasn't handed over")
    @walk(time, @zone(@current_stay().zone).place)
    @state = :parked
  } else if action == "Finish at {@case.depot}" {
    @drive(@case.depot)
    @keep_to(time)
    demand(@now <= @case.end, "the shift is over")
    @state = :finished
  } else {
    @hand_over(time, action)
  }
}

fn Round.zone(self, name: Str) -> Zone {
  @zones.get(name) else fail Complaint { message: "there's no such zone" }
}

fn Round.current_stay(self) -> Stay {
  @stay else fail Complaint { message: "the van isn't parked" }
}

fn Round.parcel(self, name: Str) -> Parcel {
  @parcels.get(name) else fail Complaint { message: "there's no such parcel" }
}

fn Round.keep_to(edit self, time: Int) {
  demand(@now < time + 60, "there isn't time for this")
  @now = max(@now, time)
}

// Follows the directions to a place, and returns how long that takes.
fn Round.travel(edit self, is_walking: Bool, to: Str) -> Int {
  var length = 0
  network = if is_walking { @sidewalks } else { @streets }
  for next in @via + ["{to}"] {
    if next == @here { continue }
    length += network.get((@here, next)) else fail Complaint { message: "nothing leads that way" }
    @here = next
  }

  @via.clear()
  @now += length
  length
}

fn Round.drive(edit self, to: Str) {
  demand(@state == :driving(to), "the van isn't on its way there")
  length = @travel(is_walking: false, to)
  @totals.driving += length
}

fn Round.walk(edit self, time: Int, to: Str) {
  demand(@state is :walking, "no loop has begun")
  _ = @travel(is_walking: true, to)
  @keep_to(time)
}

fn Round.pull_out(edit self, time: Int, to: Str) {
  demand(@state is :at_depot | :parked, "the driver isn't at the van")
  @keep_to(time)
  @state = :driving(to)
  stay = @stay.take() else return
  demand(@now <= stay.closes, "the zone has closed")
  if stay.rule is :limit(limit) {
    demand(@now - stay.parks <= limit, "the stay is over the limit")
  }

  // The van only puts off parking for its first door, or to keep a later door within the limit.
  is_at_limit = stay.rule == :limit(@now - stay.parks)
  is_for_door = stay.first_at_opening is some(call) and (call == 0 or is_at_limit)
  demand(is_for_door or not stay.is_put_off, "the wait is wrong")

  @zones[stay.zone].left_at = @now
  @totals.parked += @now - stay.parks
}

// Reads "LZ-2 at 2nd & Pine (07:00-10:00, 30 min limit)".
fn Round.park(edit self, time: Int, text: Str) {
  (name, rest) = around(text, " at ")
  (place, sign) = around(rest, " (")
  zone = @zone(name)
  demand(place == zone.place, "the zone is somewhere else")
  @drive(place)
  arrives = @now
  @keep_to(time)
  if zone.left_at is some(left_at) { @now = max(@now, left_at + @case.away) }
  demand(@now < time + 60, "the van is back too soon")

  // A driver who waits for as long as the sheet says is neither early nor late.
  wait = @wait else 0
  demand(@wait.take() != 0 and @now <= arrives + wait < time + 60, "the wait is wrong")
  @now = arrives + wait

  (opens, closes) = (seconds(sign[..5]), seconds(sign[6..11]))
  rule = zone.rules[opens / 60]
  limit = if rule is :limit(length) { span(length) } else { "no" }
  is_true = rule is not :closed and zone.rules[opens / 60..closes / 60].all(each => each == rule)
  demand(is_true and sign[11..] == ", {limit} limit)", "the sign doesn't say that")
  demand(@now >= opens, "the zone isn't open yet")

  soonest = if @totals.stops == 0 { @case.start + @totals.driving } else { arrives }
  is_back_on_time = zone.left_at == @now - @case.away
  is_put_off = @now > max(soonest, opens) and not is_back_on_time
  @stay = Stay { zone: name, parks: @now, closes, rule, is_put_off }
  @state = :parked
  @now += @case.park
  @totals.waiting += wait
  @totals.stops += 1
}

// Reads "P02, P08 (39 kg)".
fn Round.load(edit self, time: Int, text: Str) {
  demand(@state is :parked, "the loop doesn't start at the van")
  (list, weight) = around(text, " (")
  @truck = names(list)
  total = @truck.sum(name => @parcel(name).grams)
  demand(total <= 1000 * @case.kilograms, "the hand truck is overloaded")
  demand(total == grams(around(weight, " kg)").0), "the weight is wrong")
  for name in @truck { @parcels[name].times_listed += 1 }
  @keep_to(time)
  @now += @case.load
  @state = :walking
  if edit @stay is some(stay) { stay.loops += 1 }
  @totals.loops += 1
  @totals.parcels += @truck.size
}

// Waits until there's time for a handover, and returns the hours that it's in, if there are any.
fn Round.wait_for_door(edit self, address: Str) -> (Int, Int)? {
  arrives = @now
  var open: (Int, Int)? = none
  if @hours.get(address) is some(runs) {
    run = runs.first_where(((opens, closes)) => max(arrives, opens) + @case.handover <= closes)
      else fail Complaint { message: "the address is closed" }
    (open, @now) = (run, max(arrives, run.0))
  }

  wait = @now - arrives
  demand(@door_wait.take() == if wait > 0 { wait } else { none }, "the wait at the door is wrong")
  edit stay = @stay else panic("a loop begins at a stop")
  demand(wait == 0 or stay.calls > 0, "the driver waits at the first door")
  if open?.0 == @now and stay.first_at_opening is none { stay.first_at_opening = stay.calls }
  stay.calls += 1
  open
}

// Reads "110 Pine St (open 09:00-12:00): P02 (by 10:30), P08".
fn Round.hand_over(edit self, time: Int, text: Str) {
  (heading, list) = around(text, ": ")
  (address, shown) = heading.cut_text(" (open ")
  demand(@state is :walking, "no loop has begun")
  _ = @travel(is_walking: true, address)
  open = @wait_for_door(address)
  demand(
    shown == open.map(((opens, closes)) => "{watch(opens)}-{watch(closes)})"),
    "the hours are wrong",
  )
  @keep_to(time)
  for entry in names(list) {
    (quoted, by) = entry.cut_text(" (by ")
    name: Text = if by is none { quoted } else { unquoted(quoted) }
    demand(by == @parcel(name).promise.map(due => "{watch(due)})"), "the promise is wrong")
    demand(@truck.has(name), "a parcel isn't on the hand truck")
    demand(@parcel(name).address == address, "a parcel is for another address")
    @truck.retain(other => other != name)
    @parcels[name].handed_over = @now + @case.handover
  }

  @now += @case.handover
}

// Reads "P05 (340 Pine St): promised by 08:45, 6 min 10 s late".
fn Round.list_late(edit self, line: Str) {
  name = around(line, " (").0
  parcel = @parcel(name)
  promise = parcel.promise else fail Complaint { message: "the parcel wasn't promised" }
  delay = around(line, " ({parcel.address}): promised by {watch(promise)}, ").1
  @late.push((name, span_seconds(around(delay, " late").0)))
}

// Reads "P10 (220 Pine St, 85 kg): too heavy for the hand truck".
fn Round.list_undeliverable(edit self, line: Str) {
  (name, rest) = around(line, " (")
  (label, reason) = around(rest, " kg): ")
  parcel = @parcel(name)
  demand(
    label.strip_prefix("{parcel.address}, ") is some(weight) and grams(weight) == parcel.grams,
    "that isn't the parcel's label",
  )
  is_heavy = parcel.grams > 1000 * @case.kilograms
  demand(reason.starts_with("too heavy") == is_heavy, "the reason is wrong")
  demand(@hours.has(parcel.address) or not reason.contains("closed"), "the reason is wrong")
  if not is_heavy and @cut_off.get(parcel.address) is some(expected) {
    demand(reason == expected, "the reason is wrong")
  } else {
    demand(reason != no_walk and reason != no_drive, "the reason is wrong")
  }

  @parcels[name].times_listed += 1
}

fn Round.finish(self, summary: Str) {
  demand(@state is :not_started | :finished | :late | :listing, "the van isn't back")
  for name, parcel in @parcels {
    demand(parcel.times_listed == 1, "{name} is listed {parcel.times_listed} times")
  }

  late = @parcels.filter_map((name, parcel) => parcel.delay().map(delay => ("{name}", delay)))
  demand(@late == late, "the late list is wrong")

  promised = @parcels.values().filter(parcel => parcel.promise is not none)
  kept = promised.count(parcel => parcel.handed_over is not none and parcel.delay() is none)
  var expected = @totals.summary(@parcels.size)
  if promised.size > 0 {
    expected.add("\nPromised times kept: {kept.with_commas()} of {promised.size.with_commas()}.")
  }

  demand(summary == expected, "the summary is wrong")
}

fn Totals.summary(self, parcel_count: Int) -> Text {
  count = "{@parcels.with_commas()} of {parcel_count.with_noun("parcel", "parcels")} to deliver"
  if @stops == 0 { return "{count}, so the van stays at the depot." }
  work = "{@stops.with_noun("stop", "stops")} and {@loops.with_noun("loop", "loops")}"
  waiting = if @waiting > 0 { ", {span(@waiting)} waiting" } else { "" }
  parts = "{span(@driving)} driving, {span(@parked)} parked{waiting}"
  "{count}, in {work}.\n{span(@driving + @parked + @waiting)} in all: {parts}."
}
