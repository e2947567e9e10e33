import ./samples { at, day_of, street }

const west = 0
const east = 1
const any_cost = Int.max_value()

fn signs(zones: Str) -> Problem { Problem(day_of(street(zones))) }

fn stay(zone: ZoneId, minutes: Int) -> Stay { Stay { zone, seconds: minutes * 60 } }

fn times(timetable: Timetable?) -> List<Int> {
  found = timetable else return []
  found.stays.map(each => each.parks) + [found.returns]
}

test "the van waits for a zone to open" {
  problem = signs("W,West,07:00,19:00,30\nE,East,09:00,19:00,30")
  timetable = Timetable.of(problem, [stay(west, 10), stay(east, 20)])
  expect times(timetable) == [at("08:10"), at("09:00"), at("09:30")]
  expect timetable?.waited() == 38 * 60
}

test "the van stays away before it uses a zone again" {
  problem = signs("W,West,07:00,19:00,30\nE,East,07:00,19:00,30")
  expect times(Timetable.of(problem, [stay(west, 30), stay(west, 30)]))
    == [at("08:10"), at("09:10"), at("09:50")]
  expect times(Timetable.of(problem, [stay(west, 30), stay(east, 5), stay(west, 30)]))
    == [at("08:10"), at("08:42"), at("09:10"), at("09:50")]
}

test "stays that break a sign or outlast the shift have no timetable" {
  problem = signs("W,West,07:00,09:00,30\nE,East,07:00,19:00,")
  expect Timetable.of(problem, [stay(west, 31)]) is none
  expect Timetable.of(problem, [stay(east, 30), stay(west, 1)]) is none
  expect times(Timetable.of(problem, [stay(east, 580)])) == [at("08:10"), at("18:00")]
  expect Timetable.of(problem, [stay(east, 581)]) is none
}

type Minutes = Int where 0 <= it <= 60
data Drawn { is_east: Bool, minutes: Minutes }

fn Drawn.stay(self) -> Stay {
  stay(if @is_east { east } else { west }, @minutes)
}

test "skipping what can't be afforded never misses the cheapest change" (
  drawn: List<Drawn>,
  added: Drawn,
) {
  problem = signs("W,West,07:00,10:00,30\nW,West,12:00,19:00,60\nE,East,09:00,19:00,45")
  var timetable = Timetable.empty(problem)
  for one in drawn {
    timetable = Timetable.of(problem, timetable.stays + [one.stay()]) else continue
  }

  var costs = List<Int>()
  for position in 0..=timetable.stays.size {
    var stays = copy timetable.stays
    stays.insert(position, added.stay())
    if Timetable.of(problem, stays) is some(fuller) { costs.push(fuller.cost()) }
  }

  expect timetable.with_run(problem, [added.stay()], any_cost).map(best => best.1.cost())
    == costs.min()

  for position in 0..timetable.stays.size {
    var stays = copy timetable.stays
    stays[position].seconds += added.minutes * 60
    plain = Timetable.of(problem, stays)
    to_beat = if plain is some(longer) { longer.cost() + 1 } else { any_cost }
    expect timetable.lengthened(problem, position, added.minutes * 60, to_beat) == plain
  }
}
