// Reads the suppliers file, which is CSV with a header, and then one supplier on each line.
import ./csv_lines { Problem }
import ./source { Source, Span }

const max_minimum = 100_000_000_000

pub type Minimum = Int where 0 <= it <= max_minimum  // in cents, or 0 if there's none

pub type Minimums { by_name: Map<List<u8>, Minimum> }

pub fn Minimums.of(self, supplier: [u8]) -> Minimum { @by_name.get(supplier) else 0 }

pub data Invalid { message: Text }

data Row { supplier: Text, minimum: Minimum }

pub fn read(file: Source) -> Minimums {
  var buffer = List<u8>(), by_name = Map<List<u8>, Minimum>()
  lines = file.read_lines(Span { start: 0, end: file.size() + 1 }, edit buffer)
  for row in read_rows(buffer[..lines.end]) {
    if by_name.has(row.supplier.bytes) {
      fail Invalid { message: "supplier \"{row.supplier}\" is listed more than once" }
    }

    by_name[row.supplier.bytes] = row.minimum
  }

  Minimums { by_name }
}

fn read_rows(file: [u8]) -> List<Row> {
  (header, body) = file.cut('\n')
  var rows = List<Row>(), line_number = 1
  {
    headings = csv_lines.read_headings(header)
    supplier_at = csv_lines.position_of("supplier", headings)
    minimum_at = csv_lines.position_of("minimum_order", headings)
    for line in (body else []).split('\n') {
      line_number += 1
      cells = csv_lines.read_cells(line, headings.size) else continue
      rows.push(Row {
        supplier: csv_lines.read_name(cells[supplier_at], "supplier"),
        minimum: read_minimum(cells[minimum_at]),
      })
    }
  } catch problem {
    fail Invalid { message: "line {line_number}: {problem.text}" }
  }

  rows
}

fn read_minimum(cell: Str) -> Minimum {
  if cell.is_empty() { return 0 }
  if csv_lines.parse_decimal(cell, 2) is some(cents) and Minimum.of(cents) is some(minimum) {
    return minimum
  }

  expectation = "blank or a number from 0 to {max_minimum / 100} with at most 2 decimals"
  fail Problem { text: "minimum_order must be {expectation}, but is \"{cell}\"" }
}
