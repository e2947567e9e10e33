// A slow model that tries every plan for a tiny day. It's written from the rules, and calls none of
// the planner's code.
import ./day { Day }
import ./network { Network }
import ./plan { Reason }

const no_route = 1_000_000

fn all_pairs(network: Network, size: Size) -> List<List<Int>> {
  var times =
    List.filled_by(size, from => List.filled_by(size, to => if from == to { 0 } else { no_route }))
  for link in network.links {
    times[link.from][link.to] = min(times[link.from][link.to], link.seconds)
  }

  for via in 0..size {
    for from in 0..size {
      for to in 0..size {
        times[from][to] = min(times[from][to], times[from][via] + times[via][to])
      }
    }
  }

  times
}

pub data Model { today: Day, drives: List<List<Int>>, walks: List<List<Int>> }

pub fn Model.new(today: Day) -> Model {
  size = today.place_names.size
  Model { today, drives: all_pairs(today.drive, size), walks: all_pairs(today.walk, size) }
}

// A zone, and the parcels of each loop from it.
data Visit { zone: Size, loops: List<List<Size>> }

fn Model.loop_seconds(self, van: Size, parcels: [Size]) -> Int? {
  if parcels.sum(id => @today.parcels[id].weight.units) > @today.shift.capacity.units {
    return none
  }

  var seconds: Int = @today.shift.load, here = van
  for at, id in parcels {
    place = try @today.parcels[id].place
    if at == 0 or place != here { seconds += @walks[here][place] + @today.shift.handover }
    here = place
  }

  seconds + @walks[here][van]
}

// When the van is back from these visits, or none if they break a rule.
fn Model.finish(self, visits: [Visit]) -> Int? {
  shift = @today.shift
  var now: Int = shift.starts, here = @today.depot, allowed_from = List.filled(@today.zones.size, 0)
  for visit in visits {
    zone = @today.zones[visit.zone]
    var length: Int = shift.park
    for parcels in visit.loops { length += try @loop_seconds(zone.place, parcels) }

    ready = max(now + @drives[here][zone.place], allowed_from[visit.zone])
    now = try zone.sign.windows
      .filter(window => length <= (window.limit else no_route))
      .filter(window => max(ready, window.opens) + length <= window.closes)
      .map(window => max(ready, window.opens) + length)
      .min()
    here = zone.place
    allowed_from[visit.zone] = now + shift.away
  }

  now += @drives[here][@today.depot]
  if now <= shift.ends { now } else { none }
}

pub data Score { undelivered: Int, returns: Int }
pub Score is Ordered

// The best of the plans that begin with these visits. The next parcel joins the last loop, starts
// another loop, or starts a stop at any zone.
fn Model.best_after(self, visits: [Visit], waiting: [Size]) -> Score? {
  var best = Score { undelivered: waiting.size, returns: try @finish(visits) }
  for id in waiting {
    var choices =
      List.filled_by(@today.zones.size, zone => visits + [Visit { zone, loops: [[id]] }])
    if visits.last() is some(last) {
      var same_loop = copy visits, reload = copy visits
      same_loop[visits.size - 1].loops[last.loops.size - 1].push(id)
      reload[visits.size - 1].loops.push([id])
      choices += [same_loop, reload]
    }

    rest = waiting.filter(other => other != id)
    for choice in choices {
      if @best_after(choice, rest) is some(score) and score < best { best = score }
    }
  }

  best
}

pub fn Model.best(self) -> Score {
  @best_after([], List.filled_by(@today.parcels.size, id => Size(id)))
    else panic("the van can always stay at the depot")
}

// The reason to give if this parcel isn't delivered.
pub fn Model.reason(self, id: Size) -> Reason {
  parcel = @today.parcels[id]
  if parcel.weight > @today.shift.capacity { return :too_heavy }
  place = parcel.place else return :unknown_address
  vans = @today.zones.map(zone => zone.place).filter(van => @walks[van][place] < no_route)
  if vans.is_empty() { return :no_walk }
  depot = @today.depot
  if vans.all(van => @drives[depot][van] + @drives[van][depot] >= no_route) { return :no_drive }
  if @best_after([], [id])?.undelivered == 1 { :no_legal_stay } else { :day_is_full }
}
