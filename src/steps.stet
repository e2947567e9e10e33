// A plan as the driver's sheet gives it: one step after another.
import ./clock { Time }
import ./day { Day, Kilograms, ParcelId, ZoneId }
import ./network { Place, Route }
import ./plan { Loop, Plan, Stop }
import ./zones { Window }

// The time of a walk's step is when the walk ends. Any other step begins at its time.
pub data Step { time: Time, action: Action }

pub type Action =
  | start
  | drive(route: Route, to: Place, wait: Int)
  | park(number: Int, zone: ZoneId, window: Window)
  | load(number: Int, parcels: List<ParcelId>, weight: Kilograms)
  | deliver(route: Route, place: Place, parcels: List<ParcelId>)
  | walk_back(route: Route)
  | finish

pub fn of_plan(day: Day, plan: Plan) -> List<Step> {
  var steps = List<Step>(), leaves = plan.departs
  steps.push(Step { time: plan.departs, action: :start })
  for at, stop in plan.stops {
    add_drive(edit steps, day, leaves, stop.route, day.zones[stop.zone].place, stop.parks)
    add_stop(edit steps, day, at + 1, stop)
    leaves = stop.leaves
  }

  add_drive(edit steps, day, leaves, plan.way_home, day.depot, plan.returns)
  steps.push(Step { time: plan.returns, action: :finish })
  steps
}

// Any wait comes before `arrives`.
fn add_drive(
  edit steps: List<Step>,
  day: Day,
  leaves: Time,
  route: Route,
  to: Place,
  arrives: Time,
) {
  wait = arrives - leaves - day.drive.seconds(route)
  steps.push(Step { time: leaves, action: :drive(route, to, wait) })
}

fn add_stop(edit steps: List<Step>, day: Day, number: Int, stop: Stop) {
  window = day.zones[stop.zone].sign.windows.first_where(
    each => each.allows(stop.parks, stop.leaves)
  ) else panic("a sound plan obeys the signs")
  steps.push(Step { time: stop.parks, action: :park(number, stop.zone, window) })
  for at, walk in stop.loops { add_loop(edit steps, day, at + 1, walk) }
}

fn add_loop(edit steps: List<Step>, day: Day, number: Int, walk: Loop) {
  parcels = walk.calls.flat_map(call => call.parcels)
  weight = parcels.sum(parcel => day.parcels[parcel].weight)
  steps.push(Step { time: walk.starts, action: :load(number, parcels, weight) })
  for call in walk.calls {
    steps.push(Step { time: call.arrives, action: :deliver(call.route, call.place, call.parcels) })
  }

  steps.push(Step { time: walk.ends, action: :walk_back(walk.way_back) })
}
