import ./samples { hour, window }

test "a stay may fill its limit, and end as the zone closes" {
  morning = window(7, 10, limit: 1800)
  expect morning.allows(7 * hour, 7 * hour + 1800) and morning.allows(10 * hour - 1800, 10 * hour)
  expect not morning.allows(7 * hour, 7 * hour + 1801)
  expect not morning.allows(7 * hour - 1, 7 * hour + 60)
  expect not morning.allows(10 * hour - 60, 10 * hour + 1)
}

test "a stay waits for the first window that can hold it" {
  windows = [window(13, 16, limit: 3600), window(7, 10, limit: 1800)]
  expect earliest_start(windows, 6 * hour, 1800) == 7 * hour
  expect earliest_start(windows, 8 * hour, 1800) == 8 * hour
  expect earliest_start(windows, 8 * hour, 1801) == 13 * hour
  expect earliest_start(windows, 10 * hour - 60, 61) == 13 * hour
  expect earliest_start(windows, 8 * hour, 3601) is none
  expect earliest_start(windows, 16 * hour, 1) is none
  expect earliest_start([], 0, 0) is none
}

test "the latest start is in the last window that can hold the stay" {
  windows = [window(13, 16, limit: 1800), window(7, 10, limit: 3600)]
  expect latest_start(windows, 14 * hour, 1800) == 14 * hour - 1800
  expect latest_start(windows, 18 * hour, 3600) == 9 * hour
  expect latest_start(windows, 7 * hour + 59, 60) is none
}
