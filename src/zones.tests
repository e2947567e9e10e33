const hour = 3600

fn window(opens: Int, closes: Int, limit: Seconds? = none) -> Window {
  Window { opens: opens * hour, closes: closes * hour, limit }
}

test "a stay may fill its limit, and end as the zone closes" {
  morning = window(7, 10, limit: 1800)
  expect morning.allows(7 * hour, 7 * hour + 1800) and morning.allows(10 * hour - 1800, 10 * hour)
  expect not morning.allows(7 * hour, 7 * hour + 1801)
  expect not morning.allows(7 * hour - 1, 7 * hour + 60)
  expect not morning.allows(10 * hour - 60, 10 * hour + 1)
}

test "a stay waits for the first window that can hold it" {
  windows = [window(13, 16, limit: 3600), window(7, 10, limit: 1800)]
  expect earliest_start(windows, 6 * hour, 1800) == 7 * hour
  expect earliest_start(windows, 8 * hour, 1800) == 8 * hour
  expect earliest_start(windows, 8 * hour, 1801) == 13 * hour
  expect earliest_start(windows, 10 * hour - 60, 61) == 13 * hour
  expect earliest_start(windows, 8 * hour, 3601) is none
  expect earliest_start(windows, 16 * hour, 1) is none
  expect earliest_start([], 0, 0) is none
}

test "the latest start is in the last window that can hold the stay" {
  windows = [window(13, 16, limit: 1800), window(7, 10, limit: 3600)]
  expect latest_start(windows, 14 * hour, 1800) == 14 * hour - 1800
  expect latest_start(windows, 18 * hour, 3600) == 9 * hour
  expect latest_start(windows, 7 * hour + 59, 60) is none
}

test "overnight hours cover both ends of the day" {
  expect windows_between(22 * hour, 6 * hour, none) == [window(0, 6), window(22, 24)]
  expect windows_between(22 * hour, 0, none) == [window(22, 24)]
  expect windows_between(24 * hour, 6 * hour, none) == [window(0, 6)]
}

test "touching windows are joined only if they have the same limit" {
  expect joined([window(10, 12), window(7, 10), window(13, 14)]) == [window(7, 12), window(13, 14)]
  expect joined([window(7, 10, limit: 60), window(10, 12)]).size == 2
  expect window(7, 10).overlaps(window(9, 11)) and not window(7, 10).overlaps(window(10, 11))
}
