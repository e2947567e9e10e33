// When the van is in each zone, given the order of its stays and their lengths.
//
// Each stay begins as early as it legally can. Starting later never makes a later stay possible,
// so no other timing of the same stays is back sooner, or keeps more promises. For the same reason,
// shortening a stay or dropping one always leaves a timetable that works.
import ./clock
import ./day { ZoneId }
import ./doors { Door, Doors, Timing }
import ./problem { Problem, Spot }
import ./time_window

pub data Stay {
  zone: ZoneId,
  seconds: Int,  // of work, which leaves out any wait at a door
  doors: Doors = Doors(),
  parks: Int = 0,
  door_wait: Int = 0,
  waited_so_far: Int = 0,  // the day's waits, up to the end of this stay
  late_so_far: Int = 0,    // the day's missed promises, up to the end of this stay
  latest: Int = 0,         // parking any later than this would break a sign, or outlast the shift
}

// A stay that hasn't been given its times yet.
pub fn Stay.new(zone: ZoneId, seconds: Int, take doors: List<Door>) -> Stay {
  Stay { zone, seconds, doors: Doors(doors) }
}

pub fn Stay.leaves(self) -> Int { @parks + @seconds + @door_wait }

// The earliest that this stay can begin, from `ready` on.
pub inline fn Stay.timing(self, problem: Problem, ready: Int) -> Timing? {
  if not @doors.is_empty() {
    return doors.earliest(problem, @zone, @seconds, @doors.list(), ready)
  }

  Timing { parks: try time_window.earliest_start(problem.windows[@zone], ready, @seconds) }
}

// One that obeys every sign and all receiving hours, and is back at the depot by the end of the
// shift.
pub type Timetable {
  pub readonly stays: List<Stay>,
  pub readonly returns: Int,
  pub readonly waited: Int,  // for zones and doors
  pub readonly late: Int,    // how many of the parcels are handed over late
  pub readonly cost: Int,
}

// In the search's cost, a second of work counts once and a second of finishing later counts this
// many times. Counting work too lets the search save time that a wait would otherwise hide.
pub const finish_weight = 3

// A missed promise costs more than any day's time can.
pub const late_weight = (finish_weight + 1) * clock.day_seconds + 1

pub fn Timetable.empty(problem: Problem) -> Timetable {
  returns = problem.shift.starts
  Timetable { stays: [], returns, waited: 0, late: 0, cost: cost_of(returns, 0, 0) }
}

// Works out the times of these stays, or returns none if they don't fit in the day.
pub fn Timetable.of(problem: Problem, take stays: List<Stay>) -> Timetable? {
  count = stays.size
  retimed(problem, stays, 0, count)
}

// The timetable with the stays in `from..to` taken out.
pub fn Timetable.without(self, problem: Problem, from: Size, to: Size) -> Timetable {
  Timetable.of(problem, @stays[..from] + @stays[to..]) else panic("doing less never takes longer")
}

// Works out the times again, when only the stays in `first..end` are new.
fn retimed(problem: Problem, take stays: List<Stay>, first: Size, end: Size) -> Timetable? {
  var here = spot_before(problem, stays, first), waited = waited_before(stays, first)
  var now = free_before(problem, stays, first), late = late_before(stays, first)
  for at in first..stays.size {
    zone = stays[at].zone
    arrives = now + problem.drive(here, zone)
    ready = ready_to_return(stays[..at], zone, arrives, problem.shift.away)
    edit stay = stays[at]
    timing = try stay.timing(problem, ready)
    waited += timing.parks - arrives + timing.door_wait
    late += timing.late
    (stay.parks, stay.door_wait, stay.waited_so_far, stay.late_so_far) =
      (timing.parks, timing.door_wait, waited, late)
    here = zone
    now = stay.leaves()
  }

  returns = now + problem.drive(here, problem.depot())
  if returns > problem.shift.ends { return none }
  set_latest(problem, edit stays, end)
  Timetable { stays, returns, waited, late, cost: cost_of(returns, waited, late) }
}

// This leaves out the doors and the time that the van has to stay away, so `latest` errs on the
// late side.
fn set_latest(problem: Problem, edit stays: [Stay], end: Size) {
  var next = spot_at(problem, stays, end), due: Int = stays.get(end)?.latest else problem.shift.ends
  for at in reverse 0..end {
    edit stay = stays[at]
    deadline = due - problem.drive(stay.zone, next)
    stay.latest = time_window.latest_start(problem.windows[stay.zone], deadline, stay.seconds)
      else panic("the stay can at least begin when it does now")
    (next, due) = (stay.zone, stay.latest)
  }
}

// The first time, from `arrives` on, at which the van has been gone from the zone for long enough.
fn ready_to_return(earlier: [Stay], zone: ZoneId, arrives: Int, away: Int) -> Int {
  for stay in reverse earlier {
    if stay.leaves() + away <= arrives { break }
    if stay.zone == zone { return stay.leaves() + away }
  }

  arrives
}

fn spot_before(problem: Problem, stays: [Stay], at: Size) -> Spot {
  if at == 0 { problem.depot() } else { stays[at - 1].zone }
}

fn spot_at(problem: Problem, stays: [Stay], at: Size) -> Spot {
  if at < stays.size { stays[at].zone } else { problem.depot() }
}

fn free_before(problem: Problem, stays: [Stay], at: Size) -> Int {
  if at == 0 { problem.shift.starts } else { stays[at - 1].leaves() }
}

fn waited_before(stays: [Stay], at: Size) -> Int {
  if at == 0 { 0 } else { stays[at - 1].waited_so_far }
}

fn late_before(stays: [Stay], at: Size) -> Int {
  if at == 0 { 0 } else { stays[at - 1].late_so_far }
}

fn cost_of(returns: Int, waited: Int, late: Int) -> Int {
  late_weight * late + finish_weight * returns + (returns - waited)
}

// The cost, leaving promises aside.
pub fn Timetable.time_cost(self) -> Int { cost_of(@returns, @waited, 0) }

// The cost if there were this much more work, and the van were back that much later.
pub fn Timetable.cost_after(self, work: Int) -> Int { @cost + (finish_weight + 1) * work }

// Whether adding this much work at a position could fit in the shift and cost less than `to_beat`.
// At best, the work takes the place of the waits from there on.
pub inline fn Timetable.might_afford(
  self,
  problem: Problem,
  at: Size,
  work: Int,
  to_beat: Int,
) -> Bool {
  delay = max(work - (@waited - waited_before(@stays, at)), 0)
  @returns + delay <= problem.shift.ends and @cost + work + finish_weight * delay < to_beat
}

// Whether the stays from `at` on could still fit, and cost less than `to_beat`, if added work meant
// that the van only got there at `arrives`. This rules out most changes without timing every stay.
fn Timetable.might_resume(
  self,
  problem: Problem,
  at: Size,
  arrives: Int,
  work: Int,
  to_beat: Int,
) -> Bool {
  (latest, delay) = if @stays.get(at) is some(next) {
    (next.latest, arrives - next.parks - (@waited - next.waited_so_far + next.door_wait))
  } else {
    (Int(problem.shift.ends), arrives - @returns)
  }

  arrives <= latest and @cost + work + finish_weight * max(delay, 0) < to_beat
}

// The cost if the stays in `from..to` gave way to a run that has all their work and more, if that
// fits and is less than `to_beat`. The search tries far more changes than it makes, so this builds
// no timetable. `first` is the timing of the run's first stay, if it needn't stay away.
fn Timetable.cost_with(
  self,
  problem: Problem,
  from: Size,
  to: Size,
  run: [Stay],
  first: Timing,
  to_beat: Int,
) -> Int? {
  var here = spot_before(problem, @stays, from), now = free_before(problem, @stays, from)
  var waited = waited_before(@stays, from), late = late_before(@stays, from), moved = List<Stay>()
  moved.reserve(run.size + @stays.size - to)
  for step in 0..run.size + @stays.size - to {
    is_added = step < run.size
    stay = if is_added { run[step] } else { @stays[to + step - run.size] }
    arrives = now + problem.drive(here, stay.zone)
    var ready = ready_to_return(moved, stay.zone, arrives, problem.shift.away)
    here = stay.zone
    if is_added {
      ready = ready_to_return(@stays[..from], here, ready, problem.shift.away)
    } else if ready <= stay.parks {
      // More work never lets the van get here sooner, so a stay that isn't held up keeps its times.
      waited += stay.parks - arrives + stay.door_wait
      late += stay.late_so_far - late_before(@stays, to + step - run.size)
      now = stay.leaves()
      continue
    }

    Timing { parks, door_wait, late: missed } = if step == 0 and ready <= first.parks {
      first
    } else {
      try stay.timing(problem, ready)
    }

    waited += parks - arrives + door_wait
    late += missed
    now = parks + stay.seconds + door_wait
    moved.push(Stay { zone: here, seconds: stay.seconds, parks, door_wait })
    if not is_added
        and (parks > stay.latest or @cost + late_weight * (late - stay.late_so_far) >= to_beat) {
      return none
    }
  }

  returns = now + problem.drive(here, problem.depot())
  total = cost_of(returns, waited, late)
  if returns <= problem.shift.ends and total < to_beat { total } else { none }
}

// The soonest that a stay could begin if it had more work. With a new first call, the van may be
// able to park sooner than it does now.
pub fn Timetable.soonest(self, problem: Problem, at: Size) -> Int {
  stay = @stays[at]
  if stay.doors.is_empty() { return stay.parks }
  free_before(problem, @stays, at) + problem.drive(spot_before(problem, @stays, at), stay.zone)
}

// Whether more work in one stay could fit and cost less than `to_beat`, if the van would then leave
// no sooner than `leaves`, having missed this many more promises.
pub inline fn Timetable.might_lengthen(
  self,
  problem: Problem,
  at: Size,
  work: Int,
  leaves: Int,
  newly_late: Int,
  to_beat: Int,
) -> Bool {
  arrives = leaves + problem.drive(@stays[at].zone, spot_at(problem, @stays, at + 1))
  @might_resume(problem, at + 1, arrives, work, to_beat - late_weight * max(newly_late, 0))
}

// The cost with more work in one stay, if that fits and is less than `to_beat`.
pub fn Timetable.cost_if_lengthened(
  self,
  problem: Problem,
  at: Size,
  fuller: Stay,
  to_beat: Int,
) -> Int? {
  stay = @stays[at]
  timing = try fuller.timing(problem, @soonest(problem, at))
  leaves = timing.parks + timing.door_wait + fuller.seconds
  newly_late = late_before(@stays, at) + timing.late - stay.late_so_far
  if not @might_lengthen(problem, at, fuller.seconds - stay.seconds, leaves, newly_late, to_beat) {
    return none
  }

  @cost_with(problem, at, at + 1, [fuller], timing, to_beat)
}

// Finds the cheapest position for a run of stays and its cost, if any fits for less than `to_beat`.
pub fn Timetable.cheapest_position(
  self,
  problem: Problem,
  run: [Stay],
  to_beat: Int,
) -> (Size, Int)? {
  require run.size > 0

  var run_seconds = run.sum(stay => stay.seconds)
  for at in 1..run.size { run_seconds += problem.drive(run[at - 1].zone, run[at].zone) }

  var best: (Size, Int)? = none, best_cost = to_beat
  for at in 0..=@stays.size {
    before = spot_before(problem, @stays, at)
    after = spot_at(problem, @stays, at)
    inward = problem.drive(before, run[0].zone)
    onward = problem.drive(run[run.size - 1].zone, after)
    work = inward + run_seconds + onward - problem.drive(before, after)
    if not @might_afford(problem, at, work, best_cost) { continue }

    ready = free_before(problem, @stays, at) + inward
    first = run[0].timing(problem, ready) else continue
    arrives = first.parks + first.door_wait + run_seconds + onward
    if not @might_resume(problem, at, arrives, work, best_cost - late_weight * first.late) {
      continue
    }

    best_cost = @cost_with(problem, at, at, run, first, best_cost) else continue
    best = (at, best_cost)
  }

  best
}

// Puts a run in place of the stays in `from..to`. It has to be a change that was found to fit.
pub fn Timetable.splice(edit self, problem: Problem, from: Size, to: Size, run: [Stay]) {
  var stays = replace(edit @stays, [])
  stays.remove_range(from, to)
  for offset, stay in run { stays.insert(from + offset, stay) }
  self = retimed(problem, stays, from, from + run.size) else panic("the change was found to fit")
}
