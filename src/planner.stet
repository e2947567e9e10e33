// Makes a day's plan: finds a draft, spells out its routes and times, and checks the result.
import ./check
import ./day { Day }
import ./draft { Draft }
import ./load { Load }
import ./network { Network, Place, Route }
import ./plan { Call, Loop, Plan, Stop, Undeliverable }
import ./problem { Problem }
import ./rules
import ./search
import ./time_window

pub fn plan_day(day: Day, effort: Size = search.usual_effort) -> Plan {
  claim rules.is_sound(day, result)

  problem = Problem(day)
  var best = search.best_draft(problem, effort)
  best.sort_loops(problem)
  plan = spell_out(day, problem, best)
  if not check.is_sound(day, plan) { panic("the search made a plan that breaks a rule") }
  plan
}

fn route_between(network: Network, from: Place, to: Place) -> Route {
  network.quickest_route(from, to) else panic("a draft only goes where there's a route")
}

fn spell_out_loop(day: Day, problem: Problem, van: Place, starts: Int, load: Load) -> Loop {
  var calls = List<Call>(), here = van, now = starts + day.shift.load
  for items in load.items.chunks_by(item => item.address) {
    place = problem.addresses[items[0].address].place
    route = route_between(day.walk, here, place)
    arrives = now + day.walk.seconds(route)
    begins = time_window.earliest_start(day.hours_at(place), arrives, day.shift.handover)
      else panic("a draft only calls while the address is open")
    calls.push(Call { route, place, begins, parcels: items.map(item => item.parcel).sorted() })
    here = place
    now = begins + day.shift.handover
  }

  way_back = route_between(day.walk, here, van)
  Loop { starts, calls, way_back, ends: now + day.walk.seconds(way_back) }
}

fn spell_out(day: Day, problem: Problem, draft: Draft) -> Plan {
  var stops = List<Stop>(), here = day.depot
  for at, stay in draft.timetable.stays {
    van = day.zones[stay.zone].place
    var loops = List<Loop>(), now: Int = stay.parks + day.shift.park
    for load in draft.loads[at] {
      walk = spell_out_loop(day, problem, van, now, load)
      now = walk.ends
      loops.push(walk)
    }

    route = route_between(day.drive, here, van)
    stops.push(Stop { route, zone: stay.zone, parks: stay.parks, loops, leaves: stay.leaves() })
    here = van
  }

  // If the first zone isn't open yet, the van waits at the depot. The sheet can't show a time's
  // seconds, so it only waits there for whole minutes.
  departs = if stops.first() is some(first) {
    spare = first.parks - day.drive.seconds(first.route) - day.shift.starts
    day.shift.starts + spare - spare % 60
  } else {
    day.shift.starts
  }

  left_out =
    draft.left_out(problem).map(item => Undeliverable { parcel: item.parcel, reason: :day_is_full })
  Plan {
    departs,
    stops,
    way_home: route_between(day.drive, here, day.depot),
    returns: draft.timetable.returns,
    undeliverable: (problem.undeliverable + left_out).sorted_by(left => left.parcel),
  }
}
