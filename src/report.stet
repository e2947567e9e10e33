// Writes a plan as a sheet for the driver.
import printf
import ./clock { Time }
import ./day { Day, Kilograms, ParcelId, Zone }
import ./network { Network }
import ./plan { Loop, Plan, Stop }
import ./rules

type Sheet { has_directions: Bool, text: Text = "" }

// Names come from other people's files, so they mustn't be able to add a line or move the cursor.
fn Sheet.line(edit self, line: Str) { @text.add("{printf.replace_control_chars(line)}\n") }

fn Sheet.timed(edit self, time: Time, line: Str) { @line("{clock.text(time)}  {line}") }

fn Sheet.untimed(edit self, line: Str) { @line("       {line}") }

// Lists the places that a route passes through, if the sheet has directions and there are any.
fn Sheet.add_directions(edit self, day: Day, network: Network, route: [Size], indent: Str) {
  if not @has_directions or route.size < 2 { return }
  places = route[1..].map(link => day.place_names[network.links[link].from])
  @untimed("{indent}via {places.join(", ")}")
}

fn weight_text(weight: Kilograms) -> Text { "{weight.text().without_trailing_zeros()} kg" }

fn names(day: Day, parcels: [ParcelId]) -> Text {
  parcels.map(parcel => day.parcels[parcel].name).join(", ")
}

// The line of the zone's sign that applies to this stop.
fn sign_text(zone: Zone, stop: Stop) -> Text {
  window = zone.sign.windows.first_where(each => each.allows(stop.parks, stop.leaves))
    else panic("a sound plan obeys the signs")
  limit = if window.limit is some(seconds) { clock.span_text(seconds) } else { "no" }
  "{clock.text(window.opens)}-{clock.text(window.closes)}, {limit} limit"
}

fn Sheet.add_loop(edit self, day: Day, number: Int, walk: Loop) {
  parcels = walk.calls.flat_map(call => call.parcels)
  weight = weight_text(parcels.sum(parcel => day.parcels[parcel].weight))
  @timed(walk.starts, "  Loop {number}: take {names(day, parcels)} ({weight})")
  for call in walk.calls {
    @add_directions(day, day.walk, call.route, "      ")
    @timed(call.arrives, "    {day.place_names[call.place]}: {names(day, call.parcels)}")
  }

  @add_directions(day, day.walk, walk.way_back, "      ")
  @timed(walk.ends, "    Back at the van")
}

fn Sheet.add_stop(edit self, day: Day, number: Int, stop: Stop) {
  zone = day.zones[stop.zone]
  place = day.place_names[zone.place]
  @line("")
  @timed(stop.parks, "Stop {number}: park in zone {zone.name} at {place} ({sign_text(zone, stop)})")
  for at, walk in stop.loops { @add_loop(day, at + 1, walk) }
}

// Any wait comes before `arrives`.
fn Sheet.add_drive(edit self, day: Day, leaves: Time, route: [Size], to: Str, arrives: Time) {
  @timed(leaves, if route.is_empty() { "Pull out" } else { "Drive to {to}" })
  @add_directions(day, day.drive, route, "  ")
  wait = arrives - leaves - day.drive.seconds(route)
  if wait > 0 {
    @untimed("Wait {clock.span_text(wait)}, outside any loading zone")
  }
}

fn Sheet.add_round(edit self, day: Day, plan: Plan) {
  depot = day.place_names[day.depot]
  @timed(plan.departs, "Start at {depot}")
  var leaves = plan.departs
  for at, stop in plan.stops {
    @add_drive(day, leaves, stop.route, day.place_names[day.zones[stop.zone].place], stop.parks)
    @add_stop(day, at + 1, stop)
    leaves = stop.leaves
  }

  @add_drive(day, leaves, plan.way_home, depot, plan.returns)
  @line("")
  @timed(plan.returns, "Finish at {depot}")
}

fn Sheet.add_summary(edit self, day: Day, plan: Plan) {
  delivered = day.parcels.size - plan.undeliverable.size
  count = "{delivered} of {day.parcels.size.with_noun("parcel", "parcels")}"
  if plan.stops.is_empty() {
    return @line("{count} to deliver, so the van stays at the depot.")
  }

  stops = plan.stops.size.with_noun("stop", "stops")
  loops = plan.stops.sum(stop => stop.loops.size).with_noun("loop", "loops")
  @line("{count} to deliver, in {stops} and {loops}.")

  total = plan.returns - plan.departs
  driving = plan.stops.sum(stop => day.drive.seconds(stop.route)) + day.drive.seconds(plan.way_home)
  parked = plan.stops.sum(stop => stop.leaves - stop.parks)
  var parts: List<Text> = ["{clock.span_text(driving)} driving", "{clock.span_text(parked)} parked"]
  if total > driving + parked {
    parts.push("{clock.span_text(total - driving - parked)} waiting")
  }

  @line("{clock.span_text(total)} in all: {parts.join(", ")}.")
}

pub fn sheet(day: Day, plan: Plan, has_directions: Bool = false) -> Text {
  proved require rules.is_sound(day, plan)

  var page = Sheet { has_directions }
  page.add_summary(day, plan)
  if not plan.stops.is_empty() {
    page.line("")
    page.add_round(day, plan)
  }

  if not plan.undeliverable.is_empty() {
    page.line("")
    page.line("Undeliverable:")
  }

  for left in plan.undeliverable {
    parcel = day.parcels[left.parcel]
    weight = weight_text(parcel.weight)
    page.line("  {parcel.name} ({parcel.address}, {weight}): {left.reason.message}")
  }

  page.text
}
