import ./samples { hour, window }

fn row(opens: Int, closes: Int, limit: Seconds? = none) -> Row {
  Row { opens: opens * hour, closes: closes * hour, limit }
}

test "overnight hours cover both ends of the day" {
  expect row(22, 6).windows() == [window(0, 6), window(22, 24)]
  expect row(22, 0).windows() == [window(22, 24)]
  expect row(24, 6).windows() == [window(0, 6)]
}

test "hours belong to the day on which they open" {
  expect row(9, 17).part_today(true, each(true, false)) == row(9, 17)
  expect row(9, 17).part_today(false, each(true, false)) is none

  night = row(22, 6, limit: 600)
  expect night.part_today(true, true) == night and night.part_today(false, false) is none
  expect night.part_today(true, false) == row(22, 24, limit: 600)
  expect night.part_today(false, true) == row(0, 6, limit: 600)
}

test "hours that open or close at midnight cover only one day" {
  expect row(22, 0).part_today(true, each(true, false)) == row(22, 24)
  expect row(24, 6).part_today(each(true, false), true) == row(0, 6)
  expect row(22, 0).part_today(false, true) is none and row(24, 6).part_today(true, false) is none
}

test "touching windows are joined only if they have the same limit" {
  expect joined([window(10, 12), window(7, 10), window(13, 14)]) == [window(7, 12), window(13, 14)]
  expect joined([window(7, 10, limit: 60), window(10, 12)]).size == 2
  expect window(7, 10).overlaps(window(9, 11)) and not window(7, 10).overlaps(window(10, 11))
}

test "a row can fill the gap between two others, but can't overlap them" {
  var sign = Sign()
  expect sign.add(row(12, 14)) and sign.add(row(22, 10))
  expect not sign.add(each(row(9, 12), row(10, 13), row(23, 24), row(0, 24)))
  expect sign.add(row(10, 12))
  expect sign.windows == [window(0, 14), window(22, 24)]
}
