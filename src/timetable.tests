import ./samples { at, day_of, street, with_hours }

const west = 0
const east = 1
const any_cost = Int.max_value()

const b = 1

fn signs(zones: Str) -> Problem {
  Problem(day_of(with_hours(street(zones), "A,08:00,12:00\nB,08:30,09:30\nB,13:00,17:00")))
}

fn stay(zone: ZoneId, minutes: Int) -> Stay { Stay { zone, seconds: minutes * 60 } }

fn times(timetable: Timetable?) -> List<Int> {
  found = timetable else return []
  found.stays.map(each => each.parks) + [found.returns]
}

test "the van waits for a zone to open" {
  problem = signs("W,West,07:00,19:00,30\nE,East,09:00,19:00,30")
  timetable = Timetable.of(problem, [stay(west, 10), stay(east, 20)])
  expect times(timetable) == [at("08:10"), at("09:00"), at("09:30")]
  expect timetable?.waited == 38 * 60
}

test "the van stays away before it uses a zone again" {
  problem = signs("W,West,07:00,19:00,30\nE,East,07:00,19:00,30")
  expect times(Timetable.of(problem, [stay(west, 30), stay(west, 30)]))
    == [at("08:10"), at("09:10"), at("09:50")]
  expect times(Timetable.of(problem, [stay(west, 30), stay(east, 5), stay(west, 30)]))
    == [at("08:10"), at("08:42"), at("09:10"), at("09:50")]
}

test "stays that break a sign or outlast the shift have no timetable" {
  problem = signs("W,West,07:00,09:00,30\nE,East,07:00,19:00,")
  expect Timetable.of(problem, [stay(west, 31)]) is none
  expect Timetable.of(problem, [stay(east, 30), stay(west, 1)]) is none
  expect times(Timetable.of(problem, [stay(east, 580)])) == [at("08:10"), at("18:00")]
  expect Timetable.of(problem, [stay(east, 581)]) is none
}

test "a wait at a door holds up the stays after it, and can make them late" {
  problem = signs("W,West,07:00,19:00,30\nE,East,07:00,19:00,30")
  first = Stay(west, 600, [Door { call: 1, offset: 300, address: b }])
  promised = Door { call: 0, offset: 300, address: 2, promise: at("08:43") }
  second = Stay(east, 480, [promised])
  timetable = Timetable.of(problem, [first, second])
  expect times(timetable) == [at("08:10"), at("08:37"), at("08:55")]
  expect timetable?.waited == 15 * 60 and timetable?.late == 1
  expect Timetable.of(problem, [stay(west, 10), second])?.late == 0
}

type Minutes = Int where 0 <= it <= 60
type Address = Int where 0 <= it <= 2
type Hour = Int where 8 <= it <= 17

// A stay may have a door at its start or at its end.
data DrawnDoor { address: Address, is_first: Bool, promise: Hour? }
data Drawn { is_east: Bool, minutes: Minutes, door: DrawnDoor? }

fn Drawn.stay(self) -> Stay {
  @added_to(stay(if @is_east { east } else { west }, 0))
}

fn Drawn.added_to(self, old_stay: Stay) -> Stay {
  var doors = copy old_stay.doors.list()
  work = @minutes * 60 + if @door is none { 0 } else { 120 }
  if @door is none or @door?.is_first == true {
    doors = doors.map(door => Door { ..door, call: door.call + 1, offset: door.offset + work })
  }

  if @door is some(DrawnDoor { address, is_first, promise }) {
    door = Door { call: 0, offset: 0, address, promise: promise.map(hour => 3600 * hour) }
    if is_first {
      doors.insert(0, door)
    } else {
      doors.push(Door { ..door, call: 9, offset: old_stay.seconds })
    }
  }

  Stay(old_stay.zone, old_stay.seconds + work, doors)
}

test "skipping what can't be afforded never misses the cheapest change" (
  drawn: List<Drawn>,
  added: Drawn,
) {
  problem = signs("W,West,07:00,10:00,30\nW,West,12:00,19:00,60\nE,East,09:00,19:00,45")
  var timetable = Timetable.empty(problem)
  for one in drawn {
    timetable = Timetable.of(problem, timetable.stays + [one.stay()]) else continue
  }

  var costs = List<Int>()
  for position in 0..=timetable.stays.size {
    var stays = copy timetable.stays
    stays.insert(position, added.stay())
    if Timetable.of(problem, stays) is some(fuller) { costs.push(fuller.cost) }
  }

  cheapest = timetable.cheapest_position(problem, [added.stay()], any_cost)
  expect cheapest?.1 == costs.min()
  if cheapest is some((position, cost)) {
    var spliced = copy timetable
    spliced.splice(problem, position, position, [added.stay()])
    expect spliced.cost == cost and Timetable.of(problem, spliced.stays) == spliced
  }

  for position in 0..timetable.stays.size {
    var stays = copy timetable.stays
    fuller = added.added_to(stays[position])
    stays[position] = fuller
    plain = Timetable.of(problem, stays)
    to_beat = if plain is some(longer) { longer.cost + 1 } else { any_cost }
    expect timetable.cost_if_lengthened(problem, position, fuller, to_beat) == plain?.cost
    if plain is not none {
      var spliced = copy timetable
      spliced.splice(problem, position, position + 1, [fuller])
      expect spliced == plain
    }
  }
}
