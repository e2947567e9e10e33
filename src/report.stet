// Writes a plan as a sheet for the driver.
import printf
import ./clock { Time }
import ./day { Day, Kilograms, Parcel, ParcelId }
import ./late { Late }
import ./network { Network }
import ./plan { Plan }
import ./rules
import ./steps { Step }
import ./time_window { Window }

type Sheet { has_directions: Bool, text: Text = "" }

// Names come from other people's files, so they mustn't be able to add a line or move the cursor.
fn Sheet.line(edit self, line: Str) { @text.add("{printf.replace_control_chars(line)}\n") }

fn Sheet.timed(edit self, time: Time, line: Str) { @line("{clock.text(time)}  {line}") }

fn Sheet.untimed(edit self, line: Str) { @line("       {line}") }

// Lists the places that a route passes through, if the sheet has directions and there are any.
fn Sheet.add_directions(edit self, day: Day, network: Network, route: [Size], indent: Str) {
  if not @has_directions or route.size < 2 { return }
  places = route[1..].map(link => day.place_names[network.links[link].from])
  @untimed("{indent}via {list_text(places)}")
}

fn weight_text(weight: Kilograms) -> Text { "{weight.text().without_trailing_zeros()} kg" }

// A name that has a comma or a quote is quoted as in CSV, so that it can't be read as two.
fn listed(name: Str) -> Text {
  if name.has(',') or name.has('"') { `"` + name.replace(`"`, `""`) + `"` } else { name }
}

fn list_text(items: [Text]) -> Text { items.map(name => listed(name)).join(", ") }

fn names(day: Day, parcels: [ParcelId]) -> Text {
  list_text(parcels.map(parcel => day.parcels[parcel].name))
}

fn names_and_promises(day: Day, parcels: [ParcelId]) -> Text {
  parcels
    .map(id => {
      Parcel { name, promise, .. } = day.parcels[id]
      if promise is some(time) { "{listed(name)} (by {clock.text(time)})" } else { listed(name) }
    })
    .join(", ")
}

fn hours_text(window: Window) -> Text { "{clock.text(window.opens)}-{clock.text(window.closes)}" }

fn sign_text(window: Window) -> Text {
  limit = if window.limit is some(seconds) { clock.span_text(seconds) } else { "no" }
  "{hours_text(window)}, {limit} limit"
}

fn Sheet.add_step(edit self, day: Day, step: Step) {
  match step.action {
    :start => @timed(step.time, "Start at {day.place_names[day.depot]}")
    :drive(route, to, wait) => {
      @timed(
        step.time,
        if route.is_empty() { "Pull out" } else { "Drive to {day.place_names[to]}" },
      )
      @add_directions(day, day.drive, route, "  ")
      if wait > 0 {
        @untimed("Wait {clock.exact_span_text(wait)}, outside any loading zone")
      }
    }
    :park(number, id, window) => {
      zone = day.zones[id]
      place = day.place_names[zone.place]
      @line("")
      @timed(step.time, "Stop {number}: park in zone {zone.name} at {place} ({sign_text(window)})")
    }
    :load(number, parcels, weight) =>
      @timed(step.time, "  Loop {number}: take {names(day, parcels)} ({weight_text(weight)})")
    :deliver(route, place, parcels, wait, hours) => {
      @add_directions(day, day.walk, route, "      ")
      if wait > 0 {
        @untimed("    Wait {clock.exact_span_text(wait)} at the door")
      }

      open: Text = if hours is some(window) { " (open {hours_text(window)})" } else { "" }
      @timed(step.time, "    {day.place_names[place]}{open}: {names_and_promises(day, parcels)}")
    }
    :walk_back(route) => {
      @add_directions(day, day.walk, route, "      ")
      @timed(step.time, "    Back at the van")
    }
    :finish => {
      @line("")
      @timed(step.time, "Finish at {day.place_names[day.depot]}")
    }
  }
}

fn Sheet.add_summary(edit self, day: Day, plan: Plan) {
  delivered = day.parcels.size - plan.undeliverable.size
  count = "{delivered.with_commas()} of {day.parcels.size.with_noun("parcel", "parcels")}"
  if plan.stops.is_empty() {
    return @line("{count} to deliver, so the van stays at the depot.")
  }

  stops = plan.stops.size.with_noun("stop", "stops")
  loops = plan.stops.sum(stop => stop.loops.size).with_noun("loop", "loops")
  @line("{count} to deliver, in {stops} and {loops}.")

  total = plan.returns - plan.departs
  driving = plan.stops.sum(stop => day.drive.seconds(stop.route)) + day.drive.seconds(plan.way_home)
  parked = plan.stops.sum(stop => stop.leaves - stop.parks)
  var parts: List<Text> = ["{clock.span_text(driving)} driving", "{clock.span_text(parked)} parked"]
  if total > driving + parked {
    parts.push("{clock.span_text(total - driving - parked)} waiting")
  }

  @line("{clock.span_text(total)} in all: {parts.join(", ")}.")
}

fn Sheet.add_promises_kept(edit self, day: Day, plan: Plan, late_count: Int) {
  promised = day.parcels.count(parcel => parcel.promise is not none)
  if promised == 0 { return }
  left_out = plan.undeliverable.count(left => day.parcels[left.parcel].promise is not none)
  kept = promised - late_count - left_out
  @line("Promised times kept: {kept.with_commas()} of {promised.with_commas()}.")
}

fn Sheet.add_late(edit self, day: Day, late_parcels: [Late]) {
  if late_parcels.is_empty() { return }
  @line("")
  @line("Late:")
  for each in late_parcels {
    parcel = day.parcels[each.parcel]
    promise = clock.text(parcel.promise else panic("a late parcel was promised"))
    delay = clock.exact_span_text(each.seconds)
    @line("  {parcel.name} ({parcel.address}): promised by {promise}, {delay} late")
  }
}

pub fn sheet(day: Day, plan: Plan, has_directions: Bool = false) -> Text {
  proved require rules.is_sound(day, plan)

  all_steps = steps.of_plan(day, plan)
  late_parcels = late.parcels(day, all_steps)
  var page = Sheet { has_directions }
  page.add_summary(day, plan)
  page.add_promises_kept(day, plan, late_parcels.size)
  if not plan.stops.is_empty() {
    page.line("")
    for step in all_steps { page.add_step(day, step) }
  }

  page.add_late(day, late_parcels)
  if not plan.undeliverable.is_empty() {
    page.line("")
    page.line("Undeliverable:")
  }

  for left in plan.undeliverable {
    parcel = day.parcels[left.parcel]
    weight = weight_text(parcel.weight)
    page.line("  {parcel.name} ({parcel.address}, {weight}): {left.reason.message}")
  }

  page.text
}
