// A slow model that tries every plan for a tiny day. It's written from the rules, and calls none of
// the planner's code.
import ./day { Day }
import ./network { Network }
import ./plan { Reason }

const no_route = 1_000_000

fn all_pairs(network: Network, size: Size) -> List<List<Int>> {
  var times =
    List.filled_by(size, from => List.filled_by(size, to => if from == to { 0 } else { no_route }))
  for link in network.links {
    times[link.from][link.to] = min(times[link.from][link.to], link.seconds)
  }

  for via in 0..size {
    for from in 0..size {
      for to in 0..size {
        times[from][to] = min(times[from][to], times[from][via] + times[via][to])
      }
    }
  }

  times
}

pub data Model { today: Day, drives: List<List<Int>>, walks: List<List<Int>> }

pub fn Model.new(today: Day) -> Model {
  size = today.place_names.size
  Model { today, drives: all_pairs(today.drive, size), walks: all_pairs(today.walk, size) }
}

// A zone, and the parcels of each loop from it.
data Visit { zone: Size, loops: List<List<Size>> }

// A handover, and the work since the one before it began, or since the van parked.
data Handover { place: Size, parcels: List<Size>, lead: Int }

// A stop's handovers, and the work from when the last of them begins.
data Work { handovers: List<Handover>, rest: Int }

fn Model.work(self, visit: Visit) -> Work? {
  (shift, van) = (@today.shift, @today.zones[visit.zone].place)
  var handovers = List<Handover>(), rest: Int = shift.park
  for parcels in visit.loops {
    if parcels.sum(id => @today.parcels[id].weight.units) > shift.capacity.units { return none }
    var here = van
    rest += shift.load
    for at, id in parcels {
      place = try @today.parcels[id].place
      if at == 0 or place != here {
        handovers.push(Handover { place, parcels: [], lead: rest + @walks[here][place] })
        (here, rest) = (place, shift.handover)
      }

      handovers[handovers.size - 1].parcels.push(id)
    }

    rest += @walks[here][van]
  }

  Work { handovers, rest }
}

data Outcome { ends: Int, kept: Int }

// How a stop goes if the van parks at this time, and the driver waits at any door that's closed.
fn Model.outcome(self, work: Work, parks: Int) -> Outcome? {
  length = @today.shift.handover
  var now = parks, kept = 0
  for handover in work.handovers {
    now += handover.lead
    if @today.hours.get(handover.place) is some(hours) {
      now = try hours.windows
        .filter(open => max(now, open.opens) + length <= open.closes)
        .map(open => max(now, open.opens))
        .min()
    }

    kept += handover.parcels.count(
      id => @today.parcels[id].promise is some(by) and now + length <= by
    )
  }

  Outcome { ends: now + work.rest, kept }
}

// The times at which the van could leave, if a handover began just as its address opened.
fn Model.ends_after_opening(self, work: Work) -> List<Int> {
  var ends = List<Int>(), rest = work.rest
  for handover in reverse work.handovers {
    if @today.hours.get(handover.place) is some(hours) {
      ends += hours.windows.map(open => open.opens + rest)
    }

    rest += handover.lead
  }

  ends
}

// The van parks as soon as it may, or else just late enough for a wait to fit within the limit. A
// wait at the first door ends no differently from parking later.
fn Model.best_stop(self, visit: Visit, ready: Int) -> Outcome? {
  work = try @work(visit)
  var legal = List<Outcome>()
  for window in @today.zones[visit.zone].sign.windows {
    limit = window.limit else no_route
    for time in [ready] + @ends_after_opening(work).map(ends => ends - limit) {
      parks = max(time, max(ready, window.opens))
      outcome = @outcome(work, parks) else continue
      if outcome.ends <= min(window.closes, parks + limit) { legal.push(outcome) }
    }
  }

  legal.min_by(outcome => (outcome.ends, -outcome.kept))
}

// When the van is back from these visits, or none if they break a rule.
fn Model.finish(self, visits: [Visit]) -> Outcome? {
  shift = @today.shift
  var now: Int = shift.starts, here = @today.depot, allowed_from = List.filled(@today.zones.size, 0)
  var kept = 0
  for visit in visits {
    van = @today.zones[visit.zone].place
    stop = try @best_stop(visit, max(now + @drives[here][van], allowed_from[visit.zone]))
    (now, here, kept) = (stop.ends, van, kept + stop.kept)
    allowed_from[visit.zone] = now + shift.away
  }

  now += @drives[here][@today.depot]
  if now <= shift.ends { Outcome { ends: now, kept } } else { none }
}

pub data Score { missed: Int, undelivered: Int, returns: Int }
pub Score is Ordered

// The best of the plans that begin with these visits. The next parcel joins the last loop, starts
// another loop, or starts a stop at any zone.
fn Model.best_after(self, visits: [Visit], waiting: [Size]) -> Score? {
  Outcome { ends, kept } = try @finish(visits)
  promised = @today.parcels.count(parcel => parcel.promise is not none)
  var best = Score { missed: promised - kept, undelivered: waiting.size, returns: ends }
  for id in waiting {
    var choices =
      List.filled_by(@today.zones.size, zone => visits + [Visit { zone, loops: [[id]] }])
    if visits.last() is some(last) {
      var same_loop = copy visits, reload = copy visits
      same_loop[visits.size - 1].loops[last.loops.size - 1].push(id)
      reload[visits.size - 1].loops.push([id])
      choices += [same_loop, reload]
    }

    rest = waiting.filter(other => other != id)
    for choice in choices {
      if @best_after(choice, rest) is some(score) and score < best { best = score }
    }
  }

  best
}

pub fn Model.best(self) -> Score {
  @best_after([], List.filled_by(@today.parcels.size, id => Size(id)))
    else panic("the van can always stay at the depot")
}

// The reason to give if this parcel isn't delivered.
pub fn Model.reason(self, id: Size) -> Reason {
  parcel = @today.parcels[id]
  if parcel.weight > @today.shift.capacity { return :too_heavy }
  place = parcel.place else return :unknown_address
  vans = @today.zones.map(zone => zone.place).filter(van => @walks[van][place] < no_route)
  if vans.is_empty() { return :no_walk }
  depot = @today.depot
  if vans.all(van => @drives[depot][van] + @drives[van][depot] >= no_route) { return :no_drive }
  always_open = Model { ..self, today: Day { ..@today, hours: Map() } }
  if always_open.best_after([], [id])?.undelivered == 1 { return :no_legal_stay }
  if @best_after([], [id])?.undelivered == 1 { :closed } else { :day_is_full }
}
