import ./network { Route }
import ./plan { Undeliverable }
import ./samples { at, day_of, street, with_hours }
import ./sign { Row, Sign }

fn place(today: Day, name: Str) -> Place {
  today.place_names.find_where(each => each == name) else panic("the street has that place")
}

fn route(today: Day, way: Network, from: Str, to: Str) -> Route {
  way.quickest_route(place(today, from), place(today, to)) else panic("the street is connected")
}

fn call(today: Day, from: Str, to: Str, begins: Str, parcel: Size) -> Call {
  Call {
    route: route(today, today.walk, from, to),
    place: place(today, to),
    begins: at(begins),
    parcels: [parcel],
  }
}

// Each limit is just enough for `tight_plan`.
fn tight_day() -> Day {
  files = street(
    zones: "W,West,08:10,08:22,12\nE,East,08:24,08:32,8",
    parcels: "a,A,20\nb,B,30\nc,C,10\nanvil,A,50.001\nlost,Nowhere,1",
  )
  var today = day_of(with_hours(files, "B,08:18,08:20"))
  today.shift.ends = at("08:42")
  today
}

// A plan made by hand, with no second to spare.
fn tight_plan(today: Day) -> Plan {
  west = Stop {
    route: route(today, today.drive, "Depot", "West"),
    zone: 0,
    parks: at("08:10"),
    loops: [
      Loop {
        starts: at("08:13"),
        calls: [call(today, "West", "A", "08:15", 0), call(today, "A", "B", "08:18", 1)],
        way_back: route(today, today.walk, "B", "West"),
        ends: at("08:22"),
      },
    ],
    leaves: at("08:22"),
  }

  east = Stop {
    route: route(today, today.drive, "West", "East"),
    zone: 1,
    parks: at("08:24"),
    loops: [
      Loop {
        starts: at("08:27"),
        calls: [call(today, "East", "C", "08:29", 2)],
        way_back: route(today, today.walk, "C", "East"),
        ends: at("08:32"),
      },
    ],
    leaves: at("08:32"),
  }

  Plan {
    departs: at("08:00"),
    stops: [west, east],
    way_home: route(today, today.drive, "East", "Depot"),
    returns: at("08:42"),
    undeliverable: [
      Undeliverable { parcel: 3, reason: :too_heavy },
      Undeliverable { parcel: 4, reason: :unknown_address },
    ],
  }
}

test "a plan that uses every gram and every second is sound" {
  expect is_sound(tight_day(), tight_plan(tight_day()))
}

fn sign_of(row: Row) -> Sign {
  var only = Sign()
  expect only.add(row)
  only
}

type Tightening =
  | lighter_truck
  | shorter_limit
  | opens_later
  | closes_earlier
  | door_opens_later
  | door_closes_earlier
  | starts_later
  | ends_earlier
  | slower_parking
  | slower_loading
  | slower_handover
  | one_more_parcel

test "it's unsound if the day is any tighter" {
  var today = tight_day()
  planned = tight_plan(today)
  (west, east) = (today.zones[0].sign.rows[0], today.zones[1].sign.rows[0])
  door = place(today, "B")
  hours = today.hours[door].rows[0]
  match each(Tightening.all) {
    :lighter_truck => today.shift.capacity = 49.999
    :shorter_limit => today.zones[0].sign = sign_of(Row { ..west, limit: 719 })
    :opens_later => today.zones[1].sign = sign_of(Row { ..east, opens: east.opens + 1 })
    :closes_earlier => today.zones[1].sign = sign_of(Row { ..east, closes: east.closes - 1 })
    :door_opens_later => today.hours[door] = sign_of(Row { ..hours, opens: hours.opens + 1 })
    :door_closes_earlier => today.hours[door] = sign_of(Row { ..hours, closes: hours.closes - 1 })
    :starts_later => today.shift.starts += 1
    :ends_earlier => today.shift.ends -= 1
    :slower_parking => today.shift.park += 1
    :slower_loading => today.shift.load += 1
    :slower_handover => today.shift.handover += 1
    :one_more_parcel => today.parcels.push(today.parcels[0])
  }

  expect not is_sound(today, planned)
}

type Mistake =
  | forgotten
  | delivered_twice
  | delivered_and_listed
  | wrong_address
  | no_such_parcel
  | stranded
  | skips_a_link
  | wrong_way
  | drives_too_fast
  | leaves_the_driver
  | false_reason

test "it's unsound with any one mistake" {
  today = tight_day()
  var planned = tight_plan(today)
  match each(Mistake.all) {
    :forgotten => planned.stops[1].loops[0].calls[0].parcels.clear()
    :delivered_twice => planned.stops[1].loops[0].calls[0].parcels.push(2)
    :delivered_and_listed =>
      planned.undeliverable.push(Undeliverable { parcel: 2, reason: :no_walk })
    :wrong_address => {
      planned.stops[0].loops[0].calls[0].parcels = [1]
      planned.stops[0].loops[0].calls[1].parcels = [0]
    }
    :no_such_parcel => planned.stops[1].loops[0].calls[0].parcels.push(99)
    :stranded => planned.stops[0].loops[0].way_back.truncate(1)
    :skips_a_link => planned.stops[0].loops[0].way_back.remove_range(0, 1)
    :wrong_way => planned.way_home = route(today, today.drive, "Depot", "East")
    :drives_too_fast => planned.returns -= 1
    :leaves_the_driver => planned.stops[0].leaves -= 1
    :false_reason => planned.undeliverable[1].reason = :too_heavy
  }

  expect not is_sound(today, planned)
}

test "a stop has to deliver something" {
  today = tight_day()
  stop = tight_plan(today).stops[0]
  expect is_sound_stop(today, stop) and not is_sound_stop(today, Stop { ..stop, loops: [] })
}

test "the van can't come back to a zone too soon, even by way of another" {
  today = tight_day()
  stops = tight_plan(today).stops
  back = Stop { ..stops[0], parks: at("08:52"), leaves: at("09:00") }
  expect stays_away(today, stops + [back])
  expect not stays_away(today, stops + [Stop { ..back, parks: back.parks - 1 }])
}
