// When the van is in each zone, given the order of its stays and their lengths.
//
// Each stay begins as early as it legally can. Starting later never makes a later stay possible,
// so no other timing of the same stays is back sooner, or keeps more promises. For the same reason,
// shortening a stay or dropping one always leaves a timetable that works.
import ./clock
import ./day { ZoneId }
import ./doors { Door, Timing }
import ./problem { Problem, Spot }
import ./zones

pub data Stay {
  zone: ZoneId,
  seconds: Int,  // of work, which leaves out any wait at a door
  doors: Frozen<List<Door>>? = none,
  parks: Int = 0,
  door_wait: Int = 0,
  waited: Int = 0,  // the time spent waiting so far, by the end of this stay
  late: Int = 0,    // the promises missed so far, by the end of this stay
  latest: Int = 0,  // parking any later than this would break a sign, or outlast the shift
}

// A stay that hasn't been given its times yet.
pub fn Stay.new(zone: ZoneId, seconds: Int, take timed: List<Door>) -> Stay {
  Stay { zone, seconds, doors: if timed.is_empty() { none } else { Frozen.of(timed) } }
}

pub fn Stay.timed(self) -> [Door] {
  if @doors is some(timed) { timed.value } else { [] }
}

pub fn Stay.leaves(self) -> Int { @parks + @seconds + @door_wait }

// The earliest that this stay can begin, from `ready` on.
pub fn Stay.timing(self, problem: Problem, ready: Int) -> Timing? {
  if @doors is some(timed) {
    return doors.earliest(problem, @zone, @seconds, timed.value, ready)
  }

  Timing { parks: try zones.earliest_start(problem.windows[@zone], ready, @seconds) }
}

// One that obeys every sign and all receiving hours, and is back at the depot by the end of the
// shift.
pub type Timetable { pub readonly stays: List<Stay>, pub readonly returns: Int }

// In the search's cost, a second of work counts once and a second of finishing later counts this
// many times. Counting work too lets the search save time that a wait would otherwise hide.
pub const finish_weight = 3

// A missed promise costs more than any day's time can.
pub const late_weight = (finish_weight + 1) * clock.day_seconds + 1

pub fn Timetable.empty(problem: Problem) -> Timetable {
  Timetable { stays: [], returns: problem.shift.starts }
}

// Works out the times of these stays, or returns none if they don't fit in the day.
pub fn Timetable.of(problem: Problem, take stays: List<Stay>) -> Timetable? {
  retimed(problem, stays, 0)
}

// Keeps the times of the stays before `first`, and works out the rest.
fn retimed(problem: Problem, take stays: List<Stay>, first: Size) -> Timetable? {
  var here = spot_before(problem, stays, first), waited = waited_before(stays, first)
  var now = free_before(problem, stays, first), late = late_before(stays, first)
  for at in first..stays.size {
    zone = stays[at].zone
    arrives = now + problem.drive(here, zone)
    ready = ready_to_return(stays[..at], zone, arrives, problem.shift.away)
    edit stay = stays[at]
    timing = try stay.timing(problem, ready)
    waited += timing.parks - arrives + timing.door_wait
    late += timing.late
    (stay.parks, stay.door_wait, stay.waited, stay.late) =
      (timing.parks, timing.door_wait, waited, late)
    here = zone
    now = stay.leaves()
  }

  returns = now + problem.drive(here, problem.depot())
  if returns > problem.shift.ends { return none }
  set_latest(problem, edit stays)
  Timetable { stays, returns }
}

// This leaves out the doors and the time that the van has to stay away, so `latest` errs on the
// late side.
fn set_latest(problem: Problem, edit stays: [Stay]) {
  var next = problem.depot(), due: Int = problem.shift.ends
  for at in reverse 0..stays.size {
    edit stay = stays[at]
    deadline = due - problem.drive(stay.zone, next)
    stay.latest = zones.latest_start(problem.windows[stay.zone], deadline, stay.seconds)
      else panic("the stay can at least begin when it does now")
    (next, due) = (stay.zone, stay.latest)
  }
}

// The first time, from `arrives` on, at which the van has been gone from the zone for long enough.
fn ready_to_return(earlier: [Stay], zone: ZoneId, arrives: Int, away: Int) -> Int {
  for stay in reverse earlier {
    if stay.leaves() + away <= arrives { break }
    if stay.zone == zone { return stay.leaves() + away }
  }

  arrives
}

fn spot_before(problem: Problem, stays: [Stay], at: Size) -> Spot {
  if at == 0 { problem.depot() } else { stays[at - 1].zone }
}

fn spot_at(problem: Problem, stays: [Stay], at: Size) -> Spot {
  if at < stays.size { stays[at].zone } else { problem.depot() }
}

fn free_before(problem: Problem, stays: [Stay], at: Size) -> Int {
  if at == 0 { problem.shift.starts } else { stays[at - 1].leaves() }
}

fn waited_before(stays: [Stay], at: Size) -> Int {
  if at == 0 { 0 } else { stays[at - 1].waited }
}

fn late_before(stays: [Stay], at: Size) -> Int {
  if at == 0 { 0 } else { stays[at - 1].late }
}

// The time that the driver spends waiting for zones and doors.
pub fn Timetable.waited(self) -> Int { waited_before(@stays, @stays.size) }

// How many of the parcels are handed over late.
pub fn Timetable.late(self) -> Int { late_before(@stays, @stays.size) }

pub fn Timetable.time_cost(self) -> Int { finish_weight * @returns + (@returns - @waited()) }

pub fn Timetable.cost(self) -> Int { late_weight * @late() + @time_cost() }

// The cost if there were this much more work, and the van were back that much later.
pub fn Timetable.cost_after(self, work: Int) -> Int { @cost() + (finish_weight + 1) * work }

// Whether adding this much work at a position could fit in the shift and cost less than `to_beat`.
// At best, the work takes the place of the waits from there on.
pub fn Timetable.might_afford(self, problem: Problem, at: Size, work: Int, to_beat: Int) -> Bool {
  delay = max(work - (@waited() - waited_before(@stays, at)), 0)
  @returns + delay <= problem.shift.ends and @cost() + work + finish_weight * delay < to_beat
}

// Whether the stays from `at` on could still fit, and cost less than `to_beat`, if added work meant
// that the van only got there at `arrives`. This rules out most changes without timing every stay.
fn Timetable.might_resume(
  self,
  problem: Problem,
  at: Size,
  arrives: Int,
  work: Int,
  to_beat: Int,
) -> Bool {
  (latest, delay) = if @stays.get(at) is some(next) {
    (next.latest, arrives - next.parks - (@waited() - next.waited + next.door_wait))
  } else {
    (Int(problem.shift.ends), arrives - @returns)
  }

  arrives <= latest and @cost() + work + finish_weight * max(delay, 0) < to_beat
}

// The timetable with more work in one stay, if that works and costs less than `to_beat`.
pub fn Timetable.lengthened(
  self,
  problem: Problem,
  at: Size,
  fuller: Stay,
  to_beat: Int,
) -> Timetable? {
  stay = @stays[at]
  work = fuller.seconds - stay.seconds

  // With a new first call, the van may be able to park sooner than it does now.
  ready = if stay.doors is none {
    stay.parks
  } else {
    free_before(problem, @stays, at) + problem.drive(spot_before(problem, @stays, at), stay.zone)
  }

  timing = try fuller.timing(problem, ready)
  onward = problem.drive(stay.zone, spot_at(problem, @stays, at + 1))
  arrives = timing.parks + timing.door_wait + fuller.seconds + onward
  newly_late = late_before(@stays, at) + timing.late - stay.late
  if not @might_resume(problem, at + 1, arrives, work, to_beat - late_weight * max(newly_late, 0)) {
    return none
  }

  var stays = copy @stays
  stays[at] = fuller
  longer = try retimed(problem, stays, at)
  if longer.cost() < to_beat { longer } else { none }
}

// Finds the cheapest position for a run of stays, if any works and costs less than `to_beat`.
pub fn Timetable.with_run(self, problem: Problem, run: [Stay], to_beat: Int) -> (Size, Timetable)? {
  require run.size > 0

  var run_seconds = run.sum(stay => stay.seconds)
  for at in 1..run.size { run_seconds += problem.drive(run[at - 1].zone, run[at].zone) }

  var best: (Size, Timetable)? = none, best_cost = to_beat
  for at in 0..=@stays.size {
    before = spot_before(problem, @stays, at)
    after = spot_at(problem, @stays, at)
    inward = problem.drive(before, run[0].zone)
    onward = problem.drive(run[run.size - 1].zone, after)
    work = inward + run_seconds + onward - problem.drive(before, after)
    if not @might_afford(problem, at, work, best_cost) { continue }

    ready = free_before(problem, @stays, at) + inward
    first = run[0].timing(problem, ready) else continue
    arrives = first.parks + first.door_wait + run_seconds + onward
    if not @might_resume(problem, at, arrives, work, best_cost - late_weight * first.late) {
      continue
    }

    fuller = retimed(problem, @stays[..at] + run + @stays[at..], at) else continue
    if fuller.cost() < best_cost {
      best_cost = fuller.cost()
      best = (at, fuller)
    }
  }

  best
}
