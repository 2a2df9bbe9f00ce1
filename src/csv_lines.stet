// The rules for a line of CSV that the stock file and the suppliers file share.
import csv
import unicode

// What's wrong with one line.
pub data Problem { text: Text }

// Why a whole file is refused.
pub data Invalid { message: Text }

pub const byte_order_mark = "\u{feff}"

pub fn read_headings(line: [u8]) -> List<Text> {
  split_cells(line.strip_prefix(byte_order_mark) else line)
}

pub fn position_of(column: Str, headings: [Text]) -> Size {
  find_column(column, headings) else fail Problem { text: "the header has no {column} column" }
}

pub fn find_column(column: Str, headings: [Text]) -> Size? {
  if headings.count(heading => heading == column) > 1 {
    fail Problem { text: "the header has {column} twice" }
  }

  headings.find_where(heading => heading == column)
}

// Returns none for a blank line.
pub fn read_cells(line: [u8], count: Size) -> List<Text>? {
  if (line.strip_prefix(byte_order_mark) else line).trim().is_empty() { return none }
  cells = split_cells(line)
  if cells.size != count {
    fail Problem { text: "expected {count} cells, but found {cells.size}" }
  }

  cells
}

fn split_cells(line: [u8]) -> List<Text> {
  text = (line.strip_suffix("\r") else line).utf8() else fail Problem { text: "it isn't UTF-8" }
  var reader = csv.reader(text, ',')
  _ = reader.next() catch e { fail Problem { text: "{e.kind.message()}" } }
  reader.row.map(cell => copy cell.trim())
}

pub fn read_name(cell: Str, column: Str) -> Text {
  name = unicode.trim(cell)
  if name.is_empty() { fail Problem { text: "{column} is blank" } }
  if cell.chars.any(c => c.is_unsafe_to_print()) {
    fail Problem { text: "{column} has a control character in it" }
  }

  name
}

// Returns the number as a count of its last allowed decimal place.
pub fn parse_decimal(cell: Str, places: Int) -> Int? {
  (whole, after_point) = cell.cut('.')
  fraction = (after_point else "").trim_end_chars("0")
  if whole.is_empty() or after_point == "" or fraction.size > places { return none }
  "{whole}{fraction.pad_end(places, '0')}".parse_digits(10)
}
