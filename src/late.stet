// Rule 8. Which promises a day's steps miss.
import ./day { Day, ParcelId }
import ./steps { Step }

// A parcel whose handover ends this many seconds after its promised time.
pub data Late { parcel: ParcelId, seconds: Int }

// Whether this step hands the parcel over, and ends that long after it was promised.
pub spec fn is_late_at(day: Day, step: Step, parcel: ParcelId, seconds: Int) -> Bool {
  step.action is :deliver(_, _, parcels, _, _)
    and parcels.has(parcel)
    and day.parcels.get(parcel) is some(handed)
    and handed.promise is some(promise)
    and seconds > 0
    and step.time + day.shift.handover == promise + seconds
}

// The late parcels, in the parcels file's order.
pub fn parcels(day: Day, steps: [Step]) -> List<Late> {
  claim every late: Late {
    result.has(late) == any step in steps { is_late_at(day, step, late.parcel, late.seconds) }
  }

  claim every at in 1..result.size { result[at - 1].parcel <= result[at].parcel }

  steps.flat_map(step => late_at(day, step)).sorted_by(late => late.parcel)
}

fn late_at(day: Day, step: Step) -> List<Late> {
  claim every late: Late {
    result.has(late) == is_late_at(day, step, late.parcel, late.seconds)
  }

  :deliver(_, _, handed, _, _) = step.action else return []
  handed.filter_map(parcel => {
    seconds = step.time + day.shift.handover - try day.parcels[parcel].promise
    if seconds > 0 { Late { parcel, seconds } } else { none }
  })
}
