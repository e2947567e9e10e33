// When a van may stay in a loading zone.
import ./clock { Seconds, Time }

// A stretch of the day when a zone is open, and the longest stay that's allowed during it.
pub data Window { opens: Time, closes: Time, limit: Seconds? = none } where opens < closes

pub const all_day: [Window] = [Window { opens: 0, closes: clock.day_seconds }]

pub fn Window.allows(self, parks: Int, leaves: Int) -> Bool {
  claim result
    == (@opens <= parks <= leaves <= @closes
      and if @limit is some(limit) { leaves - parks <= limit })

  @opens <= parks <= leaves <= @closes and leaves - parks <= (@limit else clock.day_seconds)
}

// The first time, from `ready` on, at which a stay of this length can begin.
pub fn earliest_start(windows: [Window], ready: Int, length: Int) -> Time? {
  require length >= 0

  // The stay is legal.
  claim if result is some(start) {
    start >= ready and any window in windows { window.allows(start, start + length) }
  }

  // No legal stay is missed, so the van never waits longer than it has to.
  claim every parks: Time {
    every window in windows {
      if parks >= ready and length <= clock.day_seconds and window.allows(parks, parks + length) {
        result is some(start) and start <= parks
      }
    }
  }

  var earliest: Time? = none
  for window in windows {
    start = max(ready, window.opens)
    if length > window.closes - start or not window.allows(start, start + length) { continue }
    if earliest is none or (earliest is some(other) and start < other) { earliest = start }
  }

  earliest
}

// The last time at which a stay of this length can begin, if it has to be over by `deadline`.
pub fn latest_start(windows: [Window], deadline: Int, length: Int) -> Time? {
  require length >= 0

  claim every parks: Time {
    every window in windows {
      if parks + length <= deadline
          and length <= clock.day_seconds
          and window.allows(parks, parks + length) {
        result is some(start) and start >= parks
      }
    }
  }

  var latest: Time? = none
  for window in windows {
    leaves = min(deadline, window.closes)
    if leaves < length or not window.allows(leaves - length, leaves) { continue }
    if latest is none or (latest is some(other) and leaves - length > other) {
      latest = leaves - length
    }
  }

  latest
}

pub fn Window.overlaps(self, other: Window) -> Bool {
  @opens < other.closes and other.opens < @closes
}
