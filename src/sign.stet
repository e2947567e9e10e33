// A loading zone's sign: its rows as they're written, and the windows that they add up to. An
// address's receiving hours are a sign too, whose rows have no limit.
import ./clock { Seconds, Time, day_seconds }
import ./time_window { Window }

// Hours such as 22:00 to 06:00 run past midnight, and cover both ends of the day.
pub data Row { opens: Time, closes: Time, limit: Seconds? = none } where opens != closes

// Whether the row applies during this second of the day.
pub spec fn Row.covers(self, second: Int) -> Bool {
  0 <= second < day_seconds
    and if @opens < @closes {
      @opens <= second < @closes
    } else {
      @opens <= second or second < @closes
    }
}

// Whether one opening of the row lasts through this second, which is counted from the start of the
// day on which it opens.
pub spec fn Row.lasts_through(self, second: Int) -> Bool {
  @opens <= second < if @opens < @closes { @closes } else { day_seconds + @closes }
}

pub spec fn Row.is_in_minutes(self) -> Bool {
  @opens % 60 == 0 and @closes % 60 == 0 and if @limit is some(seconds) { seconds % 60 == 0 }
}

// What's left of the row today, given whether it opens today and whether it opened yesterday. It's
// none if that's nothing.
pub fn Row.part_today(self, opens_today: Bool, opened_yesterday: Bool) -> Row? {
  claim every second in 0..day_seconds {
    (result is some(part) and part.covers(second))
      == ((opens_today and @lasts_through(second))
        or (opened_yesterday and @lasts_through(day_seconds + second)))
  }

  claim if result is some(part) {
    part.limit == @limit
      and part.covers(part.opens)
      and if @is_in_minutes() { part.is_in_minutes() }
  }

  if @opens < @closes {
    return if opens_today { self } else { none }
  }

  has_evening = opens_today and @opens < day_seconds
  has_morning = opened_yesterday and @closes > 0
  if has_evening and has_morning { return self }
  if has_evening { return Row { ..self, closes: day_seconds } }
  if has_morning { Row { ..self, opens: 0 } } else { none }
}

pub spec fn rows_say(rows: [Row], second: Int, limit: Seconds?) -> Bool {
  any row in rows { row.covers(second) and row.limit == limit }
}

spec fn windows_say(windows: [Window], second: Int, limit: Seconds?) -> Bool {
  any window in windows {
    window.opens <= second < window.closes and window.limit == limit
  }
}

// The windows are in order, and two only touch if their limits differ.
spec fn are_joined(windows: [Window]) -> Bool {
  every later in 0..windows.size {
    every earlier in 0..later {
      windows[earlier].closes <= windows[later].opens
        and if windows[earlier].closes == windows[later].opens {
          windows[earlier].limit != windows[later].limit
        }
    }
  }
}

pub type Sign { pub readonly rows: List<Row>, pub readonly windows: List<Window> }
  // At each second, the windows are open just when a row is, and have that row's limit.
  claim every second: Time {
    every limit: Seconds? {
      windows_say(@windows, second, limit) == rows_say(@rows, second, limit)
    }
  }
  claim are_joined(@windows)

pub spec fn Sign.is_in_minutes(self) -> Bool {
  every row in @rows { row.is_in_minutes() }
}

// A sign that's never open.
pub fn Sign.new() -> Sign {
  claim result.rows.is_empty()

  Sign { rows: [], windows: [] }
}

// Returns false, and adds nothing, if the row's hours overlap an earlier row's.
pub fn Sign.add(edit self, row: Row) -> Bool {
  claim result == not any second: Time {
    row.covers(second) and any earlier in old @rows { earlier.covers(second) }
  }

  claim @rows == if result { old @rows + [row] } else { old @rows }

  added = row.windows()
  if added.any(window => @windows.any(earlier => earlier.overlaps(window))) { return false }
  @windows = joined(@windows + added)
  @rows.push(row)
  true
}

fn Row.windows(self) -> List<Window> {
  claim every second: Time {
    @covers(second) == any window in result { window.opens <= second < window.closes }
  }

  claim every window in result { window.limit == @limit }
  claim are_apart(result)

  Row { opens, closes, limit } = self
  if opens < closes { return [Window { opens, closes, limit }] }
  var windows = List<Window>()
  if closes > 0 { windows.push(Window { opens: 0, closes, limit }) }
  if opens < day_seconds { windows.push(Window { opens, closes: day_seconds, limit }) }
  windows
}

spec fn are_apart(windows: [Window]) -> Bool {
  every i, one in windows {
    every j, other in windows {
      i == j or one.closes <= other.opens or other.closes <= one.opens
    }
  }
}

// Sorts the windows, and joins those that touch and have the same limit, so that a stay can run
// from one into the next.
fn joined(windows: [Window]) -> List<Window> {
  proved require are_apart(windows)
  claim are_joined(result)
  claim every second: Time {
    every limit: Seconds? {
      windows_say(result, second, limit) == windows_say(windows, second, limit)
    }
  }

  var in_order = List<Window>()
  sorted = windows.sorted_by(each => each.opens)
  prove are_apart(sorted)
  for at, window in sorted {
    invariant are_joined(in_order)

    invariant every second: Time {
      every limit: Seconds? {
        windows_say(in_order, second, limit) == windows_say(sorted[..at], second, limit)
      }
    }

    if edit in_order.last() is some(last)
        and last.closes == window.opens
        and last.limit == window.limit {
      last.closes = window.closes
    } else {
      in_order.push(window)
    }
  }

  in_order
}

// What the rows allow: each second of the stay is in a row's hours, those rows all have the same
// limit, and the stay is within it.
pub spec fn rows_allow(rows: [Row], parks: Int, leaves: Int) -> Bool {
  any limit: Seconds? {
    (every second in parks..leaves { rows_say(rows, second, limit) })
      and if limit is some(seconds) { leaves - parks <= seconds }
  }
}

// Going by the windows neither allows a stay that the rows forbid, nor forbids one that they allow.
pub proof fn windows_match_rows(sign: Sign, parks: Time, leaves: Time) {
  require parks < leaves
  claim rows_allow(sign.rows, parks, leaves)
    == any window in sign.windows { window.allows(parks, leaves) }

  // If the stay outlasted its first window, the next would touch it and have the same limit.
  prove every window in sign.windows { not windows_say(sign.windows, window.closes, window.limit) }
}
