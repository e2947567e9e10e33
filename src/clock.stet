// Times of day and lengths of time. A plan covers one day, and counts it in whole seconds.

pub const day_seconds = 24 * 60 * 60

// Seconds since midnight. The last value is 24:00, which is the end of the day.
pub type Time = Int where 0 <= it <= day_seconds

// A length of time that fits in the day.
pub type Seconds = Int where 0 <= it <= day_seconds

// Reads a time from 0:00 to 24:00.
pub fn parse(text: Str) -> Time? {
  claim if result is some(time) {
    text.cut(':') is (hours, some(minutes))
      and time == 3600 * value_of_digits(hours, 10) + 60 * value_of_digits(minutes, 10)
  }

  (hour_digits, some(minute_digits)) = text.cut(':') else return none
  if hour_digits.size > 2 or minute_digits.size != 2 { return none }
  hours = try hour_digits.parse_digits(10)
  minutes = try minute_digits.parse_digits(10)
  if hours > 24 or minutes > 59 { return none }
  Time.of(Int(hours) * 3600 + Int(minutes) * 60)
}

// Shows a time as a watch would, with the seconds dropped.
pub fn text(time: Time) -> Text {
  claim parse(result) == on_watch(time)

  "{(time / 3600).zero_pad(2)}:{(time / 60 % 60).zero_pad(2)}"
}

pub spec fn on_watch(time: Int) -> Int { time - time % 60 }

// Shows a length of time to the nearest minute, or in seconds if it's less than one.
pub fn span_text(seconds: Seconds) -> Text {
  if 0 < seconds < 60 { return "{seconds} s" }
  minutes = (seconds + 30) / 60
  if minutes < 60 { "{minutes} min" } else { "{minutes / 60} h {(minutes % 60).zero_pad(2)} min" }
}

// Shows a length of time to the second.
pub fn exact_span_text(seconds: Seconds) -> Text {
  odd = seconds % 60
  if odd == 0 or seconds < 60 { span_text(seconds) } else { "{span_text(seconds - odd)} {odd} s" }
}

expect parse("8:05") == 29_100 and parse("00:00") == 0 and parse("24:00") == day_seconds
expect parse(each("24:01", "8:60", "8", "8:5", "008:00", "-1:00", ":30", "8:00:00", "")) is none
expect text(29_159) == "08:05" and text(day_seconds) == "24:00"
expect span_text(0) == "0 min" and span_text(59) == "59 s" and span_text(90) == "2 min"
expect span_text(3590) == "1 h 00 min"
expect exact_span_text(59) == "59 s" and exact_span_text(120) == "2 min"
expect exact_span_text(3590) == "59 min 50 s" and exact_span_text(3601) == "1 h 00 min 1 s"

test "a time reads back, to the minute" (time: Time) {
  expect parse(text(time)) == time - time % 60
}
