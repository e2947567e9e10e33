// The hours when a zone or an address is open, and when a visit fits in them. A visit is the van's
// stay in a zone, or a handover at an address.
import ./clock { Seconds, Time }

// A stretch of the day, and the longest visit that's allowed during it. Only a zone's has a limit.
pub data Window { opens: Time, closes: Time, limit: Seconds? = none } where opens < closes

pub const all_day: [Window] = [Window { opens: 0, closes: clock.day_seconds }]

// Whether a visit lies wholly within the window, and keeps to its limit.
pub fn Window.allows(self, begins: Int, ends: Int) -> Bool {
  claim result
    == (@opens <= begins <= ends <= @closes and if @limit is some(limit) { ends - begins <= limit })

  @opens <= begins <= ends <= @closes and ends - begins <= (@limit else clock.day_seconds)
}

// The first time, from `ready` on, at which a visit of this length can begin.
pub fn earliest_start(windows: [Window], ready: Int, length: Int) -> Time? {
  require length >= 0

  // The visit is allowed.
  claim if result is some(start) {
    start >= ready and any window in windows { window.allows(start, start + length) }
  }

  // No allowed visit is missed, so nobody waits longer than they have to.
  claim every begins: Time {
    every window in windows {
      if begins >= ready
          and length <= clock.day_seconds
          and window.allows(begins, begins + length) {
        result is some(start) and start <= begins
      }
    }
  }

  var earliest: Time? = none
  for window in windows {
    start = max(ready, window.opens)
    if length > window.closes - start or not window.allows(start, start + length) { continue }
    if earliest is none or (earliest is some(other) and start < other) { earliest = start }
  }

  earliest
}

// The last time at which a visit of this length can begin, if it has to be over by `deadline`.
pub fn latest_start(windows: [Window], deadline: Int, length: Int) -> Time? {
  require length >= 0

  claim every begins: Time {
    every window in windows {
      if begins + length <= deadline
          and length <= clock.day_seconds
          and window.allows(begins, begins + length) {
        result is some(start) and start >= begins
      }
    }
  }

  var latest: Time? = none
  for window in windows {
    ends = min(deadline, window.closes)
    if ends < length or not window.allows(ends - length, ends) { continue }
    if latest is none or (latest is some(other) and ends - length > other) {
      latest = ends - length
    }
  }

  latest
}

pub fn Window.overlaps(self, other: Window) -> Bool {
  @opens < other.closes and other.opens < @closes
}
