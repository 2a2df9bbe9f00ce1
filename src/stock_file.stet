// Reads the stock file, which is CSV with a header, and then one item on each line.
part newlines, runs

import masks
import cpu/simd
import cpu/simd512
import ./csv_lines { Problem, byte_order_mark, parse_decimal }
import ./items {
  Item, Items, run_size, max_lead_days, max_price, max_rate, max_shelf_days, max_units,
  never_spoils,
}
import ./names { Name }
import ./source { padding }

// The limits count in the number's last decimal place. The first two columns aren't numbers.
table Column   | places: Int | low: Int | high: Int {
  item         | 0           | 0        | 0
  supplier     | 0           | 0        | 0
  on_hand      | 0           | 0        | max_units
  on_order     | 0           | 0        | max_units
  daily_demand | 3           | 0        | max_rate
  demand_sd    | 3           | 0        | max_rate
  lead_days    | 0           | 0        | max_lead_days
  shelf_days   | 0           | 1        | max_shelf_days
  case_size    | 0           | 1        | max_units
  case_price   | 2           | 1        | max_price
}

// What the header says about the lines below it.
pub type Layout {
  positions: List<Size>,          // where each Column's cell is
  roles: List<Column?>,           // what each cell holds
  pub readonly body_start: Size,  // the offset of the line after the header
}

// A run of items. Their names are left in the text that they were read from.
pub data Rows {
  count: Size = 0,
  items: Items = Items {},
  names: Cells = Cells {},
  suppliers: Cells = Cells {},
}

pub data Cells { start: [Size; run_size] = [0; run_size], end: [Size; run_size] = [0; run_size] }

pub inline fn Cells.at(self, text: [u8], row: Size) -> Name {
  Name { padded: text[@start[row]..], size: @end[row] - @start[row] }
}

data Row { name: Text, supplier: Text, item: Item }

pub data Mistake { line_start: Size, problem: Text }

pub fn read_header(file: [u8]) -> Layout {
  (line, _) = file.cut('\n')
  {
    headings = csv_lines.read_headings(line)
    Layout {
      positions: Column.all.map(column => csv_lines.position_of(column.name, headings)),
      roles: headings.map(heading => Column.from_name(heading)),
      body_start: min(line.size + 1, file.size),
    }
  } catch problem {
    fail Mistake { line_start: 0, problem: problem.text }
  }
}

fn Layout.position(self, column: Column) -> Size { @positions[Int(column)] }

pub type Reader { cursors: Cursors = Cursors {}, pub readonly rows: Rows = Rows {} }

pub fn Reader.new() -> Reader { Reader {} }

// Reads a run of lines into `rows`, and returns the place of its last LF. The text starts with the
// LF before them, has another just before `end`, and is padded after that.
pub fn Reader.read_run(edit self, edit text: [u8], end: Size, layout: Layout) -> Size {
  // It always moves past at least one line, and stops at the end of one.
  claim if succeeds { 0 < result <= end }
  claim if succeeds and 1 < end and (old text)[end - 1] == '\n' {
    result < end and (old text)[result] == '\n'
  }

  lines = @cursors.read_run(text, end, layout, edit @rows)
  if lines == 0 {
    newline = 1 + text[1..end].find_or_end('\n')
    @rows.count = 0
    @rows.add_any_line(edit text, 1, newline, layout)
    return newline
  }

  newlines = @cursors.newlines[..]
  @rows.count = if @cursors.refused.all(lanes => lanes == 0) { lines } else { 0 }
  for line in @rows.count..lines {
    if @cursors.is_refused(line) {
      @rows.add_any_line(edit text, newlines[line] + 1, newlines[line + 1], layout)
    } else {
      @rows.add_row(line)
    }
  }

  newlines[lines]
}

// Moves a row up, over the places of any blank lines.
fn Rows.add_row(edit self, row: Size) {
  if row != @count {
    @items.set(@count, @items.at(row))
    @names.set(@count, @names.start[row], @names.end[row])
    @suppliers.set(@count, @suppliers.start[row], @suppliers.end[row])
  }

  @count += 1
}

fn Cells.set(edit self, row: Size, start: Size, end: Size) {
  @start[row] = start
  @end[row] = end
}

// The line is overwritten with its two names, since undoing their quotes may have changed them.
fn Rows.add_any_line(edit self, edit text: [u8], start: Size, end: Size, layout: Layout) {
  found = read_any_line(text[start..end], layout) catch problem {
    fail Mistake { line_start: start, problem: problem.text }
  }

  row = found else return
  middle = start + row.name.size
  text[start..middle].copy_from(row.name)
  text[middle..middle + row.supplier.size].copy_from(row.supplier)
  @items.set(@count, row.item)
  @names.set(@count, start, middle)
  @suppliers.set(@count, middle, middle + row.supplier.size)
  @count += 1
}

// The plain way to read a line, which says what's valid. It returns none for a blank one.
fn read_any_line(line: [u8], layout: Layout) -> Row? {
  cells = try csv_lines.read_cells(line, layout.roles.size)
  name = layout.name_in(cells, :item)
  supplier = layout.name_in(cells, :supplier)
  item = Item {
    on_hand: layout.number_in(cells, :on_hand),
    on_order: layout.number_in(cells, :on_order),
    daily_demand: layout.number_in(cells, :daily_demand),
    demand_sd: layout.number_in(cells, :demand_sd),
    lead_days: layout.number_in(cells, :lead_days),
    shelf_days: layout.number_in(cells, :shelf_days),
    case_size: layout.number_in(cells, :case_size),
    case_price: layout.number_in(cells, :case_price),
  }

  Row { name, supplier, item }
}

fn Layout.name_in(self, cells: [Text], column: Column) -> Text {
  csv_lines.read_name(cells[@position(column)], column.name)
}

fn Layout.number_in(self, cells: [Text], column: Column) -> i32 {
  cell = cells[@position(column)]
  if column is :shelf_days and cell.is_empty() { return never_spoils }
  if parse_decimal(cell, column.places) is some(number) and column.low <= number <= column.high {
    return i32(number)
  }

  fail Problem { text: "{column.name} must be {column.expectation()}, but is \"{cell}\"" }
}

fn Column.expectation(self) -> Text {
  scale = 10.pow(@places)
  low = if @low == 0 { "0" } else { (F64(@low) / F64(scale)).to_fixed(@places) }
  range = "from {low} to {@high / scale}"
  if self is :shelf_days {
    "blank or a whole number {range}"
  } else if @places == 0 {
    "a whole number {range}"
  } else {
    "a number {range} with at most {@places} decimals"
  }
}
