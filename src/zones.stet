// When a van may stay in a loading zone.
import ./clock { Seconds, Time }

// One line of a zone's sign: its hours, and the longest stay that's allowed during them.
pub data Window { opens: Time, closes: Time, limit: Seconds? = none } where opens < closes

pub fn Window.allows(self, parks: Int, leaves: Int) -> Bool {
  claim result
    == (@opens <= parks <= leaves <= @closes
      and if @limit is some(limit) { leaves - parks <= limit })

  @opens <= parks <= leaves <= @closes and leaves - parks <= (@limit else clock.day_seconds)
}

// The first time, from `ready` on, at which a stay of this length can begin.
pub fn earliest_start(windows: [Window], ready: Int, length: Int) -> Time? {
  require length >= 0

  // The stay is legal.
  claim if result is some(start) {
    start >= ready and any window in windows { window.allows(start, start + length) }
  }

  // No legal stay is missed, so the van never waits longer than it has to.
  claim every parks: Time {
    every window in windows {
      if parks >= ready and length <= clock.day_seconds and window.allows(parks, parks + length) {
        result is some(start) and start <= parks
      }
    }
  }

  var earliest: Time? = none
  for window in windows {
    start = max(ready, window.opens)
    if length > window.closes - start or not window.allows(start, start + length) { continue }
    if earliest is none or (earliest is some(other) and start < other) { earliest = start }
  }

  earliest
}

// The last time at which a stay of this length can begin, if it has to be over by `deadline`.
pub fn latest_start(windows: [Window], deadline: Int, length: Int) -> Time? {
  require length >= 0

  claim every parks: Time {
    every window in windows {
      if parks + length <= deadline
          and length <= clock.day_seconds
          and window.allows(parks, parks + length) {
        result is some(start) and start >= parks
      }
    }
  }

  var latest: Time? = none
  for window in windows {
    leaves = min(deadline, window.closes)
    if leaves < length or not window.allows(leaves - length, leaves) { continue }
    if latest is none or (latest is some(other) and leaves - length > other) {
      latest = leaves - length
    }
  }

  latest
}

// The windows for a sign's hours. Hours that run past midnight, such as 22:00 to 06:00, cover both
// ends of the day.
pub fn windows_between(opens: Time, closes: Time, limit: Seconds?) -> List<Window> {
  require opens != closes

  if opens < closes { return [Window { opens, closes, limit }] }
  var windows = List<Window>()
  if closes > 0 { windows.push(Window { opens: 0, closes, limit }) }
  if opens < clock.day_seconds {
    windows.push(Window { opens, closes: clock.day_seconds, limit })
  }

  windows
}

pub fn Window.overlaps(self, other: Window) -> Bool {
  @opens < other.closes and other.opens < @closes
}

// Sorts the windows, and joins those that touch and have the same limit, so that a stay can run
// from one into the next.
pub fn joined(windows: [Window]) -> List<Window> {
  var in_order = List<Window>()
  for window in windows.sorted_by(each => each.opens) {
    if edit in_order.last() is some(last)
        and last.closes == window.opens
        and last.limit == window.limit {
      last.closes = window.closes
    } else {
      in_order.push(window)
    }
  }

  in_order
}
