// Reads the stock file, which is CSV with a header, and then one item on each line.
part common_lines

import csv
import masks
import ./items { Item, max_lead_days, max_price, max_rate, max_shelf_days, max_units, never_spoils }
import ./names { Names }

// The limits count in the number's last decimal place. The first two columns aren't numbers.
table Column   | places: Int | low: Int | high: Int {
  item         | 0           | 0        | 0
  supplier     | 0           | 0        | 0
  on_hand      | 0           | 0        | max_units
  on_order     | 0           | 0        | max_units
  daily_demand | 3           | 0        | max_rate
  demand_sd    | 3           | 0        | max_rate
  lead_days    | 0           | 0        | max_lead_days
  shelf_days   | 0           | 1        | max_shelf_days
  case_size    | 0           | 1        | max_units
  case_price   | 2           | 1        | max_price
}

// What the header says about the lines below it.
pub type Layout {
  positions: List<Size>,  // where each Column's cell is
  cell_count: Size,
  pub readonly body_start: Size,  // the offset of the line after the header
}

pub data Rows { names: Names, suppliers: Names, items: List<Item> }

pub data Mistake { line_start: Size, problem: Text }

type Problem { text: Text }

const byte_order_mark = "\u{feff}"

pub fn read_header(file: [u8]) -> Layout {
  (line, _) = file.cut('\n')
  {
    headings = split_cells(line.strip_prefix(byte_order_mark) else line)
    Layout {
      positions: Column.all.map(column => position_of(column, headings)),
      cell_count: headings.size,
      body_start: min(line.size + 1, file.size),
    }
  } catch problem {
    fail Mistake { line_start: 0, problem: problem.text }
  }
}

fn position_of(column: Column, headings: [Text]) -> Size {
  if headings.count(heading => heading == column.name) > 1 {
    fail Problem { text: "the header has {column.name} twice" }
  }

  headings.find_where(heading => heading == column.name)
    else fail Problem { text: "the header has no {column.name} column" }
}

fn Layout.position(self, column: Column) -> Size { @positions[Int(column)] }

// Reads the lines that start between two offsets in the file.
pub simd fn read_rows(file: [u8], start: Size, end: Size, layout: Layout) -> Rows {
  var rows = Rows { names: Names(), suppliers: Names(), items: [] }
  var cells = List.filled(layout.cell_count, Span { start: 0, end: 0 })
  var at = start
  while at < end {
    decreases end - at

    at = rows.add_common_line(file, at, layout, edit cells) else rows.add_any_line(file, at, layout)
  }

  rows
}

// Adds the line at `start`, and returns where the next one begins.
fn Rows.add_any_line(edit self, file: [u8], start: Size, layout: Layout) -> Size {
  claim if succeeds { result > start }

  (line, _) = file[start..].cut('\n')
  @add_cells(line, layout) catch problem {
    fail Mistake { line_start: start, problem: problem.text }
  }

  start + line.size + 1
}

fn Rows.add_cells(edit self, line: [u8], layout: Layout) {
  if line.trim().is_empty() { return }
  cells = split_cells(line)
  if cells.size != layout.cell_count {
    fail Problem { text: "expected {layout.cell_count} cells, but found {cells.size}" }
  }

  name = layout.name_in(cells, :item)
  supplier = layout.name_in(cells, :supplier)
  @items.push(Item {
    on_hand: layout.number_in(cells, :on_hand),
    on_order: layout.number_in(cells, :on_order),
    daily_demand: layout.number_in(cells, :daily_demand),
    demand_sd: layout.number_in(cells, :demand_sd),
    lead_days: layout.number_in(cells, :lead_days),
    shelf_days: layout.number_in(cells, :shelf_days),
    case_size: layout.number_in(cells, :case_size),
    case_price: layout.number_in(cells, :case_price),
  })

  @names.push(name)
  @suppliers.push(supplier)
}

fn split_cells(line: [u8]) -> List<Text> {
  text = (line.strip_suffix("\r") else line).utf8() else fail Problem { text: "it isn't UTF-8" }
  var reader = csv.reader(text, ',')
  _ = reader.next() catch e { fail Problem { text: "{e.kind.message()}" } }
  reader.row.map(cell => copy cell.trim())
}

fn Layout.name_in(self, cells: [Text], column: Column) -> Text {
  name = cells[@position(column)]
  if name.is_empty() { fail Problem { text: "{column.name} is blank" } }
  if name.chars.any(c => c.is_unsafe_to_print()) {
    fail Problem { text: "{column.name} has a control character in it" }
  }

  name
}

fn Layout.number_in(self, cells: [Text], column: Column) -> i32 {
  cell = cells[@position(column)]
  if column is :shelf_days and cell.is_empty() { return never_spoils }
  if parse_decimal(cell, column.places) is some(number) and column.low <= number <= column.high {
    return i32(number)
  }

  fail Problem { text: "{column.name} must be {column.expectation()}, but is \"{cell}\"" }
}

// Returns the number as a count of its last allowed decimal place.
fn parse_decimal(cell: Str, places: Int) -> Int? {
  (whole, after_point) = cell.cut('.')
  fraction = (after_point else "").trim_end_chars("0")
  if whole.is_empty() or after_point == "" or fraction.size > places { return none }
  "{whole}{fraction.pad_end(places, '0')}".parse_digits(10)
}

fn Column.expectation(self) -> Text {
  scale = 10.pow(@places)
  low = if @low == 0 { "0" } else { (F64(@low) / F64(scale)).to_fixed(@places) }
  range = "from {low} to {@high / scale}"
  if self is :shelf_days {
    "blank or a whole number {range}"
  } else if @places == 0 {
    "a whole number {range}"
  } else {
    "a number {range} with at most {@places} decimals"
  }
}
