const header = "item,supplier,on_hand,on_order,daily_demand,demand_sd,lead_days,shelf_days,"
  + "case_size,case_price\n"

const milk = Item {
  on_hand: 1,
  on_order: 2,
  daily_demand: 3500,
  demand_sd: 125,
  lead_days: 5,
  shelf_days: 6,
  case_size: 7,
  case_price: 890,
}

fn read_all(file: [u8]) -> Rows {
  layout = read_header(file)
  read_rows(file, layout.body_start, file.size, layout)
}

fn problem_in(file: [u8]) -> Text {
  _ = read_all(file) catch mistake { return mistake.problem }
  "none"
}

test "a line becomes an item" {
  rows = read_all(header + "milk,Acme,1,2,3.5,0.125,5,6,7,8.90\n")
  expect rows.items == [milk]
  expect rows.names.at(0) == "milk".bytes
}

test "columns are found by name, and others are ignored" {
  file = "case_price,note,case_size,shelf_days,lead_days,demand_sd,daily_demand,on_order,"
    + "on_hand,supplier,item\n8.9,new,7,6,5,0.125,3.5,2,1,Acme,milk"
  expect read_all(file).items == [milk]
}

test "a spreadsheet's export is understood" {
  line = `"12"" pie", Café ,"1",2.0,3.50000,0.125,5, 6,7,8.9`
  rows = read_all("\u{feff}{header.trim()}\r\n\r\n{line}\r\n")
  expect rows.items == [milk]
  expect rows.names.at(0) == `12" pie`.bytes
  expect rows.suppliers.at(0) == "Café".bytes
}

test "a blank shelf life never ends" {
  expect read_all(header + "salt,Acme,1,2,3,4,5,,7,8").items[0].shelf_days == never_spoils
}

test "a header needs each column once" {
  expect problem_in("") == "the header has no item column"
  expect problem_in(header.replace("on_order", "due")) == "the header has no on_order column"
  expect problem_in("supplier," + header) == "the header has supplier twice"
}

test "a bad line is explained" {
  for (line, problem) in [
    ("a,b,1,2,3,4,5,6,7", "expected 10 cells, but found 9"),
    ("a,b,1,2,3,4,5,6,7,8,", "expected 10 cells, but found 11"),
    ("\"a,b,1,2,3,4,5,6,7,8", "a quote isn't closed"),
    (" ,b,1,2,3,4,5,6,7,8", "item is blank"),
    ("a,b\u{1b},1,2,3,4,5,6,7,8", "supplier has a control character in it"),
    ("a,b,-1,2,3,4,5,6,7,8", `on_hand must be a whole number from 0 to 1000000000, but is "-1"`),
    ("a,b,1,,3,4,5,6,7,8", `on_order must be a whole number from 0 to 1000000000, but is ""`),
    ("a,b,1,2,3,4,1000,6,7,8", `lead_days must be a whole number from 0 to 999, but is "1000"`),
    (
      "a,b,1,2,3,4,5,0,7,8",
      `shelf_days must be blank or a whole number from 1 to 36500, but is "0"`,
    ),
    ("a,b,1,2,3,4,5,6,0,8", `case_size must be a whole number from 1 to 1000000000, but is "0"`),
    (
      "a,b,1,2,3,4,5,6,7,8.001",
      `case_price must be a number from 0.01 to 10000000 with at most 2 decimals, but is "8.001"`,
    ),
  ] {
    expect problem_in(header + line) == problem
  }

  expect problem_in(concat([header, [0xff]])) == "it isn't UTF-8"
}

test "a number is digits, with an optional fraction" {
  expect parse_decimal("012.5", 3) == 12_500
  expect parse_decimal(each("", ".", ".5", "5.", "1.2.3", "+1", "1e3", "1.-0", "9".repeat(20)), 3)
    is none
}

// The fast reader reads ahead, so it leaves the last lines of a file alone.
const padding = "\n".repeat(block_size)

// Returns whether the fast reader took the line. If it did, the plain one must agree with it.
fn is_read_fast(line: [u8]) -> Bool {
  file = concat([header, line, padding])
  layout = read_header(file)
  var fast = Rows { names: Names(), suppliers: Names(), items: [] }
  var plain = copy fast
  var cells = List.filled(layout.cell_count, Span { start: 0, end: 0 })
  next = fast.add_common_line(file, layout.body_start, layout, edit cells)
  if next is not none {
    expect next == plain.add_any_line(file, layout.body_start, layout)
  }

  expect fast == plain
  next is not none
}

const common_lines: List<Text> = [
  "milk,Acme,1,20,3.5,0.125,5,6,7,8.90",
  "salt,Acme,99999999,0,1000000,0,999,,1,0.01\r",
  `"tea, green",Café,"1",2,3,4,5,"",7,"8.9"`,
]

test "common lines are read fast, wherever a block ends" {
  line = common_lines[each(0..3)]
  for length in 0..140 {
    expect is_read_fast(concat([line[..1], "x".repeat(length), line[1..]]))
  }
}

test "the readers agree after any byte of a line is changed, added or removed" {
  line = common_lines[each(0..3)].bytes
  for at in 0..line.size {
    _ = is_read_fast(concat([line[..at], line[at + 1..]]))
    for byte in concat(["09./:,\" -\t\r\n\u{0}\u{7f}\u{85}", [0xff]]) {
      _ = is_read_fast(concat([line[..at], [byte], line[at + 1..]]))
      _ = is_read_fast(concat([line[..at], [byte], line[at..]]))
    }
  }
}

table Piece | text: Str {
  zero      | "0"
  nine      | "9"
  digits    | "123"
  point     | "."
  quote     | "\""
  comma     | ","
  space     | " "
  reversal  | "\u{202e}"
}

test "the readers agree on any cell" (pieces: [Piece?; 6], column: Column) {
  var cells = List.filled(Column.all.size, "1")
  cells[Int(column)] = pieces.filter_map(piece => piece?.text).join("")
  _ = is_read_fast(cells.join(","))
}
