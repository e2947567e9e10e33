const hour = 3600

fn row(opens: Int, closes: Int, limit: Seconds? = none) -> Row {
  Row { opens: opens * hour, closes: closes * hour, limit }
}

fn window(opens: Int, closes: Int, limit: Seconds? = none) -> Window {
  Window { opens: opens * hour, closes: closes * hour, limit }
}

test "overnight hours cover both ends of the day" {
  expect row(22, 6).windows() == [window(0, 6), window(22, 24)]
  expect row(22, 0).windows() == [window(22, 24)]
  expect row(24, 6).windows() == [window(0, 6)]
}

test "touching windows are joined only if they have the same limit" {
  expect joined([window(10, 12), window(7, 10), window(13, 14)]) == [window(7, 12), window(13, 14)]
  expect joined([window(7, 10, limit: 60), window(10, 12)]).size == 2
  expect window(7, 10).overlaps(window(9, 11)) and not window(7, 10).overlaps(window(10, 11))
}

test "a row can fill the gap between two others, but can't overlap them" {
  var sign = Sign()
  expect sign.add(row(12, 14)) and sign.add(row(22, 10))
  expect not sign.add(each(row(9, 12), row(10, 13), row(23, 24), row(0, 24)))
  expect sign.add(row(10, 12))
  expect sign.windows == [window(0, 14), window(22, 24)]
}
