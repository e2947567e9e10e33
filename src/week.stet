// The days of the week, and the `days` cells that name them.

pub type Weekday = mon | tue | wed | thu | fri | sat | sun

pub Weekday is Shown {
  fn text(self) -> Text { @name }
}

pub Weekday is FromText {
  misfit = "must be Mon, Tue, Wed, Thu, Fri, Sat or Sun"
  fn read(text: Str) -> Weekday? { Weekday.from_name(text.lower_ascii()) }
}

pub fn Weekday.previous(self) -> Weekday {
  claim days_from(result, self) == 1

  Weekday.all[(Int(self) + 6) % 7]
}

// How many days it is until `to` next comes round, or 0 if it's the same day.
pub spec fn days_from(from: Weekday, to: Weekday) -> Int { (Int(to) - Int(from) + 7) % 7 }

// Both ends are included, and it may run on past Sunday.
pub data Range { first: Weekday, last: Weekday }

pub fn Range.has(self, day: Weekday) -> Bool {
  claim result == (days_from(@first, day) <= days_from(@first, @last))

  (first, last, at) = (Int(@first), Int(@last), Int(day))
  if first <= last { first <= at <= last } else { first <= at or at <= last }
}

// Reads "Mon" or "Wed-Fri".
fn parse_range(word: Str) -> Range? {
  (first, last) = word.cut('-')
  Range { first: try Weekday.read(first), last: try Weekday.read(last else first) }
}

// Reads days and ranges with spaces between, such as "Mon Wed-Fri".
pub fn parse(cell: Str) -> List<Range>? {
  var ranges = List<Range>()
  for word in cell.words() { ranges.push(try parse_range(word)) }
  ranges
}
