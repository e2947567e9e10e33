fn named(cell: Str) -> Text {
  ranges = parse(cell) else return "malformed"
  Weekday.all.filter(day => ranges.any(range => range.has(day))).map(day => "{day}").join(" ")
}

test named {
  "Sat"             => "sat"
  "Mon Wed-Fri"     => "mon wed thu fri"
  "SUN  tUe-wed"    => "tue wed sun"
  "Fri-Mon"         => "mon fri sat sun"
  "Mon-Mon"         => "mon"
  "Tue-Mon"         => "mon tue wed thu fri sat sun"
  "Tue Mon-Wed Tue" => "mon tue wed"
}

test "anything else is malformed, even beside a day" {
  word = each(
    "Weekends",
    "Monday",
    "Mo",
    "1",
    "-",
    "Mon-",
    "-Fri",
    "Mon--Fri",
    "Mon-Wed-Fri",
    "Mon - Fri",
    "Mon,Tue",
    "Mon–Fri",
    "MonTue",
  )
  expect parse(each("{word}", "Sat {word}", "{word} Sat")) is none
}

test "the week goes round" {
  expect Weekday.all.map(day => day.previous())[..] == [:sun, :mon, :tue, :wed, :thu, :fri, :sat]
}
