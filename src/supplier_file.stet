// Reads the suppliers file, which is CSV with a header, and then one supplier on each line.
import ./csv_lines { Invalid, Problem }
import ./source { Source, Span }

const max_amount = 100_000_000_000

pub type Amount = Int where 0 <= it <= max_amount  // in cents, or 0 if there's none

pub type Terms { by_name: Map<List<u8>, Row> }

pub fn Terms.minimum(self, supplier: [u8]) -> Amount { @by_name.get(supplier)?.minimum else 0 }
pub fn Terms.charge(self, supplier: [u8]) -> Amount { @by_name.get(supplier)?.charge else 0 }

data Row { supplier: Text, minimum: Amount, charge: Amount }

pub fn read(file: Source) -> Terms {
  var buffer = List<u8>(), by_name = Map<List<u8>, Row>()
  lines = file.read_lines(Span { start: 0, end: file.size() + 1 }, edit buffer)
  for row in read_rows(buffer[..lines.end]) {
    if by_name.has(row.supplier.bytes) {
      fail Invalid { message: "supplier \"{row.supplier}\" is listed more than once" }
    }

    by_name[row.supplier.bytes] = row
  }

  Terms { by_name }
}

fn read_rows(file: [u8]) -> List<Row> {
  (header, body) = file.cut('\n')
  var rows = List<Row>(), line_number = 1
  {
    headings = csv_lines.read_headings(header)
    supplier_at = csv_lines.position_of("supplier", headings)
    minimum_at = csv_lines.position_of("minimum_order", headings)
    charge_at = find_charge_column(headings)
    for line in (body else []).split('\n') {
      line_number += 1
      cells = csv_lines.read_cells(line, headings.size) else continue
      rows.push(Row {
        supplier: csv_lines.read_name(cells[supplier_at], "supplier"),
        minimum: read_amount(cells[minimum_at], "minimum_order"),
        charge: if charge_at is some(at) { read_amount(cells[at], "delivery_charge") } else { 0 },
      })
    }
  } catch problem {
    fail Invalid { message: "line {line_number}: {problem.text}" }
  }

  rows
}

// The column is optional, so a heading that's nearly right would lose every charge if it's ignored.
fn find_charge_column(headings: [Text]) -> Size? {
  if csv_lines.find_column("delivery_charge", headings) is some(at) { return at }
  heading = try headings.first_where(looks_like_charge)
  fail Problem {
    text: "the header has \"{heading}\", which must be spelled exactly delivery_charge",
  }
}

fn looks_like_charge(heading: Text) -> Bool {
  heading.bytes.filter(byte => byte.is_letter()).lower_ascii().contains("deliverycharge")
}

fn read_amount(cell: Str, column: Str) -> Amount {
  if cell.is_empty() { return 0 }
  if csv_lines.parse_decimal(cell, 2) is some(cents) and Amount.of(cents) is some(amount) {
    return amount
  }

  expectation = "blank or a number from 0 to {max_amount / 100} with at most 2 decimals"
  fail Problem { text: "{column} must be {expectation}, but is \"{cell}\"" }
}
