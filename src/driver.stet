// A driver who follows the sheet's steps from top to bottom, and never sees the plan behind them.
// Nothing here runs: steps.stet is proved to list only steps that this driver can take.
import ./day { Day, ParcelId, ZoneId }
import ./network { Place }
import ./rules { is_trip }
import ./steps { Step }
import ./time_window { Window }

// `window` is the sign that the sheet shows for the stop.
pub spec data Stay { zone: ZoneId, window: Window, parks: Int }

pub spec data Departure { zone: ZoneId, time: Int }

pub spec data Driver {
  place: Place,
  free: Int,  // when the steps so far are done
  stay: Stay?,
  is_walking: Bool,
  truck: List<ParcelId>,  // in the order that they're handed over
  taken: List<ParcelId>,  // all that have been loaded today
  departures: List<Departure>,
}

// Rules 2 to 5 and 7, as they look from one step.
pub spec fn Driver.can_take(self, day: Day, step: Step) -> Bool {
  @free <= step.time and match step.action {
    :start => @is_at_depot(day)
    :drive(route, to, wait) => not @is_walking
      and wait >= 0
      and is_trip(day.drive, route, @place, to, rules.route_seconds(day.drive, route))
      and if @stay is some(stay) { rules.is_allowed([stay.window], stay.parks, step.time) }
    // The drive and the wait bring the van to the zone just on time, and never early.
    :park(_, id, window) => @stay is none
      and step.time == @free
      and day.zones.get(id) is some(zone)
      and zone.place == @place
      and zone.sign.windows.has(window)
      and every gone in @departures {
        if gone.zone == id { step.time >= gone.time + day.shift.away }
      }
    :load(_, parcels, weight) => not @is_walking
      and @stay is some(stay)
      and step.time >= stay.parks + day.shift.park
      and weight.units == parcels.sum(parcel => rules.grams(day, parcel))
      and weight <= day.shift.capacity
    // The walk and the wait end just as the handover begins, and all of that is in the hours shown.
    :deliver(route, place, parcels, wait, hours) => @is_walking
      and is_trip(day.walk, route, @place, place, step.time - @free)
      and @free + rules.route_seconds(day.walk, route) + wait == step.time
      and (if hours is some(open) {
        day.hours.get(place) is some(sign)
          and sign.windows.has(open)
          and open.opens <= step.time <= open.closes - day.shift.handover
      } else {
        not day.hours.has(place)
      })
      and parcels.is_prefix_of(@truck)
      and every parcel in parcels {
        parcel < day.parcels.size and day.parcels[parcel].place == place
      }
    :walk_back(route) => @is_walking
      and @truck.is_empty()
      and is_trip(day.walk, route, @place, @van(day), step.time - @free)
    :finish => @is_at_depot(day) and step.time <= day.shift.ends
  }
}

pub spec fn Driver.is_at_depot(self, day: Day) -> Bool { @place == day.depot and @stay is none }

pub spec fn Driver.van(self, day: Day) -> Place {
  if @stay is some(stay) and stay.zone < day.zones.size {
    day.zones[stay.zone].place
  } else {
    @place
  }
}

pub spec fn Driver.after(self, day: Day, step: Step) -> Driver {
  time = step.time
  match step.action {
    :start | :finish => Driver { ..self, free: time }
    :drive(route, to, wait) => Driver {
      ..self,
      place: to,
      free: time + rules.route_seconds(day.drive, route) + wait,
      stay: none,
      departures: @departures_by(time),
    }
    :park(_, zone, window) => Driver {
      ..self,
      free: time,
      stay: Stay { zone, window, parks: time },
    }
    :load(_, parcels, _) => Driver {
      ..self,
      free: time + day.shift.load,
      is_walking: true,
      truck: parcels,
      taken: @taken + parcels,
    }
    :deliver(_, place, parcels, _, _) => Driver {
      ..self,
      place,
      free: time + day.shift.handover,
      truck: @truck[min(parcels.size, @truck.size)..],
    }
    :walk_back(_) => Driver { ..self, place: @van(day), free: time, is_walking: false }
  }
}

pub spec fn Driver.departures_by(self, time: Int) -> [Departure] {
  if @stay is some(stay) {
    @departures + [Departure { zone: stay.zone, time }]
  } else {
    @departures
  }
}

// Where these steps leave the driver.
pub spec fn after(day: Day, steps: [Step]) -> Driver {
  last = steps.last() else return Driver {
    place: day.depot,
    free: day.shift.starts,
    stay: none,
    is_walking: false,
    truck: [],
    taken: [],
    departures: [],
  }

  after(day, steps[..steps.size - 1]).after(day, last)
}

pub spec fn can_follow(day: Day, steps: [Step]) -> Bool {
  last = steps.last() else return true
  earlier = steps[..steps.size - 1]
  can_follow(day, earlier) and after(day, earlier).can_take(day, last)
}
