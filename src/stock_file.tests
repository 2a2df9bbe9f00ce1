import sim
import ./plain { header }

const milk = Item {
  on_hand: 1,
  on_order: 2,
  daily_demand: 3500,
  demand_sd: 125,
  lead_days: 5,
  shelf_days: 6,
  case_size: 7,
  case_price: 890,
}

// Returns the file from the LF after its header, as a Reader wants it.
fn padded_body(file: [u8], layout: Layout) -> List<u8> {
  concat(["\n", file[layout.body_start..], "\n", List.filled(padding, u8(','))])
}

fn read_all(file: [u8]) -> List<Row> {
  layout = read_header(file)
  var text = padded_body(file, layout), reader = Reader(), found = List<Row>(), at = 0
  while at + 1 < text.size - padding {
    size = reader.read_run(edit text[at..], text.size - padding - at, layout)
    for row in 0..reader.rows.count {
      found.push(Row {
        name: reader.rows.names.at(text[at..], row).bytes().utf8_lossy(),
        supplier: reader.rows.suppliers.at(text[at..], row).bytes().utf8_lossy(),
        item: reader.rows.items.at(row),
      })
    }

    at += size
  }

  found
}

fn problem_in(file: [u8]) -> Text {
  _ = read_all(file) catch mistake { return mistake.problem }
  "none"
}

test "a line becomes an item" {
  rows = read_all(header + "milk,Acme,1,2,3.5,0.125,5,6,7,8.90\n")
  expect rows == [Row { name: "milk", supplier: "Acme", item: milk }]
}

test "columns are found by name, and others are ignored" {
  file = "case_price,note,case_size,shelf_days,lead_days,demand_sd,daily_demand,on_order,"
    + "on_hand,supplier,item\n8.9,new,7,6,5,0.125,3.5,2,1,Acme,milk"
  expect read_all(file) == [Row { name: "milk", supplier: "Acme", item: milk }]
}

test "a spreadsheet's export is understood" {
  line = `"12"" pie", Café ,"1",2.0,3.50000,0.125,5, 6,7,8.9`
  rows = read_all("\u{feff}{header.trim()}\r\n\r\n{line}\r\n")
  expect rows == [Row { name: `12" pie`, supplier: "Café", item: milk }]
}

test "a blank shelf life never ends" {
  expect read_all(header + "salt,Acme,1,2,3,4,5,,7,8")[0].item.shelf_days == never_spoils
}

test "a header needs each column once" {
  expect problem_in("") == "the header has no item column"
  expect problem_in(header.replace("on_order", "due")) == "the header has no on_order column"
  expect problem_in("supplier," + header) == "the header has supplier twice"
}

test "a bad line is explained" {
  for (line, problem) in [
    ("a,b,1,2,3,4,5,6,7", "expected 10 cells, but found 9"),
    ("a,b,1,2,3,4,5,6,7,8,", "expected 10 cells, but found 11"),
    ("\"a,b,1,2,3,4,5,6,7,8", "a quote isn't closed"),
    (" ,b,1,2,3,4,5,6,7,8", "item is blank"),
    ("a,b\u{1b},1,2,3,4,5,6,7,8", "supplier has a control character in it"),
    ("a,b,-1,2,3,4,5,6,7,8", `on_hand must be a whole number from 0 to 1000000000, but is "-1"`),
    ("a,b,1,,3,4,5,6,7,8", `on_order must be a whole number from 0 to 1000000000, but is ""`),
    ("a,b,1,2,3,4,1000,6,7,8", `lead_days must be a whole number from 0 to 999, but is "1000"`),
    (
      "a,b,1,2,3,4,5,0,7,8",
      `shelf_days must be blank or a whole number from 1 to 36500, but is "0"`,
    ),
    ("a,b,1,2,3,4,5,6,0,8", `case_size must be a whole number from 1 to 1000000000, but is "0"`),
    (
      "a,b,1,2,3,4,5,6,7,8.001",
      `case_price must be a number from 0.01 to 10000000 with at most 2 decimals, but is "8.001"`,
    ),
  ] {
    expect problem_in(header + line) == problem
  }

  expect problem_in(concat([header, [0xff]])) == "it isn't UTF-8"
}

test "a number is digits, with an optional fraction" {
  expect parse_decimal("012.5", 3) == 12_500
  expect parse_decimal(each("", ".", ".5", "5.", "1.2.3", "+1", "1e3", "1.-0", "9".repeat(20)), 3)
    is none
}

// The whole reader has to find the same rows as the plain one, or else the same first problem.
fn expect_plain_rows(file: [u8]) {
  layout = read_header(file)
  var expected = List<Row>()
  for line in file[layout.body_start..].split('\n') {
    found = read_any_line(line, layout) catch problem {
      expect problem_in(file) == problem.text
      return
    }

    if found is some(row) { expected.push(row) }
  }

  expect read_all(file) == expected
}

// Returns whether the lanes took the line. Either way, the plain reader must agree.
fn is_read_fast(line: [u8], heading: Str = header) -> Bool {
  file = concat([heading, line])
  expect_plain_rows(file)
  layout = read_header(file)
  text = padded_body(file, layout)
  var cursors = Cursors {}, rows = Rows {}
  cursors.read_run(text, text.size - padding, layout, edit rows) > 0 and not cursors.is_refused(0)
}

const common_lines: List<Text> = [
  "milk,Acme,1,20,3.5,0.125,5,6,7,8.90",
  "salt,Acme,99999999,0,1000000,0,999,,1,0.01\r",
  `"tea, green",Café,"1",2,3,4,5,"",7,"8.9"`,
]

test "common lines are read fast, wherever a block ends" {
  line = common_lines[each(0..3)]
  for length in 0..140 {
    expect is_read_fast(concat([line[..1], "x".repeat(length), line[1..]]))
  }
}

test "the readers agree after any byte of a line is changed, added or removed" {
  line = common_lines[each(0..3)].bytes
  for at in 0..line.size {
    _ = is_read_fast(concat([line[..at], line[at + 1..]]))
    for byte in concat(["09./:,\" -\t\r\n\u{0}\u{7f}\u{85}", [0xff]]) {
      _ = is_read_fast(concat([line[..at], [byte], line[at + 1..]]))
      _ = is_read_fast(concat([line[..at], [byte], line[at..]]))
    }
  }
}

table Piece | text: Str {
  zero      | "0"
  nine      | "9"
  digits    | "123"
  point     | "."
  quote     | "\""
  comma     | ","
  space     | " "
  reversal  | "\u{202e}"
}

test "the readers agree on any cell" (pieces: [Piece?; 6], column: Column) {
  var cells = List.filled(Column.all.size, "1")
  cells[Int(column)] = pieces.filter_map(piece => piece?.text).join("")
  _ = is_read_fast(cells.join(","))
}

test "every column is read fast in every place, beside one that's ignored" {
  var headings = Column.all.map(column => copy column.name) + ["note"]
  var cells: List<Text> = ["茶", "Ø", "1", "22", "3.3", "44.444", "5", "", "77777", "8888.8", " "]
  for _ in 0..cells.size {
    headings.rotate_left(1)
    cells.rotate_left(1)
    for ending in ["", "\r"] {
      expect is_read_fast(cells.join(",") + ending, headings.join(",") + "\n")
      expect is_read_fast("\"{cells.join(`","`)}\"{ending}", headings.join(",") + "\n")
    }
  }
}

test "the readers agree on the ends of every range, and on numbers that wrap 32 bits" {
  column = each(Column.all)
  for number in [
    "0", "00", "0.0", "0.01", "0.001", "0.0001", "999", "1000", "36500", "36501", "1000000",
    "1000000.000", "1000000.001", "4294967.295", "4294967.297", "4294968", "10000000.00",
    "10000000.01", "42949672.97", "42949673", "999999999", "1000000000", "1000000001", "4294967297",
    "000000000001", "8589934593000000001",
  ] {
    var cells = List.filled(Column.all.size, "1")
    cells[Int(column)] = number
    _ = is_read_fast(cells.join(","))
  }
}

test "the characters that the lanes pass unchecked are safe to print, and aren't spaces" {
  for code in 0xc0..=0x5ff {
    expect Char.of(u32(code)) is some(c) and not c.is_unsafe_to_print() and not c.is_space()
  }
}

test "the readers agree on bytes outside ASCII, wherever a block ends" {
  start = "x".repeat(each(1, 61, 62, 63))
  for lead in [0x7f, 0x80, 0xbf, 0xc0, 0xc2, 0xc3, 0xd7, 0xd8, 0xdf, 0xe2, 0xff] {
    for next in [0x41, 0x7f, 0x80, 0x9c, 0xa8, 0xbf, 0xc3] {
      _ = is_read_fast(concat([start, [u8(lead), u8(next)], ",b,1,2,3,4,5,6,7,8"]))
      _ = is_read_fast(concat([start, [u8(lead), 0x80, u8(next)], ",b,1,2,3,4,5,6,7,8"]))
    }
  }
}

// Each kind takes another path through the reader.
fn any_line(number: Int) -> Text {
  numbers = "{Sim.below(10.pow(Sim.below(10)))},{number},{Sim.below(20_000)}.{Sim.below(1000)},"
    + "{Sim.below(9)},{Sim.below(1000)},{sim.one_of(["", "7", "\"30\""])},{number + 1},0.5"
  match Sim.below(400) {
    0..=19 => ""
    20..=39 => `"6"" nail", Acme ,` + numbers
    40..=79 => "茶 {number},\"Müller, Sons\",{numbers}\r"
    80 => "{"x".repeat(window_size - 100 + Sim.below(200))},Acme,{numbers}"
    81 => sim.one_of(["a\u{202e},Acme,{numbers}", "\"a,Acme,{numbers}", "a,Acme,{numbers},"])
    else => "{"x".repeat(Sim.below(80))}{number},Acme,{numbers}"
  }
}

test "the readers agree on a file of several runs" (size: u8) {
  expect_plain_rows(header + List.filled_by(3 * Int(size), any_line).join("\n"))
}

test "a byte-order mark is dropped from the start of any line" {
  line = "\u{feff}milk,Acme,1,2,3.5,0.125,5,6,7,8.90\n"
  expect read_all(header + line) == [Row { name: "milk", supplier: "Acme", item: milk }]
}

test "a line with only a byte-order mark is blank" {
  file = header + "\u{feff}\r\nmilk,Acme,1,2,3.5,0.125,5,6,7,8.90\n"
  expect read_all(file) == [Row { name: "milk", supplier: "Acme", item: milk }]
}

test "a byte-order mark, CR LF or no last LF never changes what a line means" (
  pieces: [Piece?; 3],
) {
  noise = pieces.filter_map(piece => piece?.text).join("")
  for line in ["", " \t", noise] + common_lines.map(common => noise + common.trim_suffix("\r")) {
    bare = "{header}{line}\n"
    for mark in ["", byte_order_mark] {
      for ending in ["", "\n", "\r\n"] {
        file = "{mark}{header}{mark}{line}{ending}"
        expect problem_in(file) == problem_in(bare)
        if problem_in(bare) == "none" { expect read_all(file) == read_all(bare) }
      }
    }
  }
}

const spaces: List<Char> =
  List.filled_by(0x1_0000, code => Char.of(u32(code))).filter_map(c => c).filter(c => c.is_space())

test "every kind of space is dropped around a name, and kept inside it" {
  quote = each("", "\"")
  numbers = "1,2,3.5,0.125,5,6,7,8.90"
  for space in spaces.filter(c => not c.is_unsafe_to_print()) {
    name = "é{space}x"
    for cell in [name, "{space}{name}", "{name}{space}", "{space} {name} {space}"] {
      expect read_all("{header}{quote}{cell}{quote},{quote}{cell}{quote},{numbers}")
        == [Row { name, supplier: name, item: milk }]
    }

    expect problem_in("{header}{quote}{space}{quote},Acme,{numbers}") == "item is blank"
    expect problem_in("{header}milk,{quote}{space}{quote},{numbers}") == "supplier is blank"
  }
}
