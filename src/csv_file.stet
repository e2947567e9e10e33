// Reads the rows of any CSV file into records, as a person or a spreadsheet may have written it.
// Headings can be in any case, and other columns and empty rows are ignored.
import csv

// What's wrong with a file, and on which line.
pub data BadCsv { message: Text }

// A row that's well formed, but can't be used. Its line is added to the message.
pub data BadRow { message: Text }

// A file's first row, as it was written. An empty file has no headings.
data Header { headings: List<Text>, row_number: Size }

fn Header.new(text: Str) -> Header {
  var reader = csv.reader(text, ',')
  headings = if reader.next() { copy reader.row } else { List<Text>() }
  Header { headings, row_number: reader.row_number }
}

fn column_name(heading: Str) -> Text { heading.trim().lower_ascii() }

// What's left of a heading without its case, spaces, hyphens, underscores and a final s.
fn stem(heading: Str) -> Text {
  var letters = ""
  for letter in heading.chars {
    if letter.is_space() or letter is '_' | '-' | '\u{2010}' | '\u{2011}' { continue }
    letters.push_char(letter.lower_ascii())
  }

  letters.trim_suffix("s")
}

// Fails if a column is missing, unless it's optional and no heading could be a slip for its name.
fn Header.check_columns(self, columns: [Text], optional: [Str]) {
  for column in columns {
    if @headings.any(heading => column_name(heading) == column) { continue }

    // Without this, a file that has one row and no header would be read as having no rows.
    if not optional.has(column) { fail BadRow { message: "expected a column named {column}" } }

    if @headings.first_where(heading => stem(heading) == stem(column)) is some(heading) {
      fail BadRow { message: "the heading \"{heading}\" should be {column}" }
    }
  }
}

// The reader refuses any repeated heading, so this numbers those of the columns that aren't used.
fn with_others_numbered(text: Str, header: Header, columns: [Text]) -> Text {
  var changes = List<csv.Change>()
  for at, heading in header.headings {
    if columns.has(column_name(heading)) { continue }
    changes.push(:set(header.row_number, at, "{at} {heading}"))
  }

  csv.with_changes(text, csv.Writer.for_programs(','), changes) catch csv.MissingRow(_) {
    panic("the header has just been read")
  }
}

// Passes on each row in turn. The file needs a column for each of T's fields that isn't optional.
pub fn for_each_row<T: csv.Csv + Owned>(text: Str, optional: [Str], handle: fn(T) fails BadRow) {
  var line = 1
  {
    (header, columns) = (Header(text), csv.column_names<T>())
    numbered = with_others_numbered(text, header, columns)
    var reader = csv.named_reader(numbered, ',')
    reader.rename_columns(column_name)
    header.check_columns(columns, optional)

    while reader.next() {
      line = reader.line
      if reader.row.all(cell => cell.is_blank()) { continue }
      handle(reader.decode<T>(csv.RecordOptions { trim_cells: true, allow_missing: optional }))
    }
  } catch e {
    message = match e {
      csv.ParseError(error) => "{error}"
      csv.RecordError(error) => "{error}"
      BadRow(row) => "{row.message}, on line {line}"
    }

    fail BadCsv { message }
  }
}
