const header = "supplier,minimum_order\n"
const header_with_charge = "supplier,minimum_order,delivery_charge\n"

fn read_text(text: [u8]) -> Terms { read(:bytes(copy text)) }

test "a minimum that's blank, 0 or unlisted is no minimum" {
  terms = read_text(header + "A,22.5\nB,\nC,0\nD,1000000000.000")
  expect ["A", "B", "C", "D", "a"].map(name => terms.minimum(name))
    == [2250, 0, 0, 100_000_000_000, 0]
  expect read_text(each(header[..], header.trim())).minimum("A") == 0
}

test "it accepts what the stock file does" {
  terms = read_text(
    "\u{feff}minimum_order,phone, supplier\r\n\r\n\"7\",1,\"Cole, Sons\"\r\n 8 ,,\u{a0}Café \r\n"
  )
  expect (terms.minimum("Cole, Sons"), terms.minimum("Café")) == (700, 800)
}

test "every minimum comes back as it was written" (cents: List<Amount>) {
  var file = copy header
  for i, amount in cents {
    file.add("supplier {i},{amount / 100}.{(amount % 100).zero_pad(2)}\n")
  }

  terms = read_text(file)
  for i, amount in cents { expect terms.minimum("supplier {i}") == amount }
}

test "a minimum has to be an amount within the range" {
  cell = each("-1", "1000000000.01", "1.005", "ten", "1e3", "99999999999999999999")
  expect read_text("{header}A,{cell}") fails Invalid {
    message: "line 2: minimum_order must be blank or a number from 0 to 1000000000 with at most 2 decimals, but is \"{cell}\"",
  }
}

test "a charge that's blank, 0, unlisted or has no column is no charge" {
  terms = read_text(header_with_charge + "A,,12.5\nB,7,\nC,7,0.00\nD,0,\" 1000000000.000 \"")
  expect ["A", "B", "C", "D", "E"].map(name => (terms.minimum(name), terms.charge(name)))
    == [(0, 1250), (700, 0), (700, 0), (0, 100_000_000_000), (0, 0)]
  expect read_text(header + "A,5").charge("A") == 0
}

test "a charge has to be an amount within the range" {
  cell = each("-1", "1000000000.01", "1.005", "free", "1e3", "99999999999999999999")
  expect read_text("{header_with_charge}A,5,{cell}") fails Invalid {
    message: "line 2: delivery_charge must be blank or a number from 0 to 1000000000 with at most 2 decimals, but is \"{cell}\"",
  }
}

table Gap      | text: Str {
  nothing      | ""
  space        | " "
  underscore   | "_"
  hyphen       | "-"
  comma        | ","
  digit        | "2"
  no_break     | "\u{a0}"
  zero_width   | "\u{200b}"
  other_letter | "é"
}

// A way to write a heading: each letter's case and what follows it, and any words around them.
data Spelling { letters: [(Bool, Gap); 14], has_prefix: Bool, has_suffix: Bool }

fn Spelling.cell(self, letters: Str) -> Text {
  var heading = if @has_prefix { "Our " } else { "" }
  for i, letter in letters.bytes {
    (is_capital, gap) = @letters[i]
    heading.add("{Char(if is_capital { letter.upper_ascii() } else { letter })}{gap.text}")
  }

  "\"{heading}{if @has_suffix { "s (EUR)" } else { "" }}\""
}

// Returns A's charge, from a file that has 5.00 under this heading.
fn charge_under(heading: Str, position: Size) -> Amount {
  var headings: List<Text> = ["supplier", "minimum_order"], cells: List<Text> = ["A", ""]
  headings.insert(position, heading)
  cells.insert(position, "5")
  read_text("{headings.join(",")}\n{cells.join(",")}").charge("A")
}

test "a charge is read or refused, and never lost, however its heading is written" (
  spelling: Spelling,
) {
  heading = each(spelling.cell("deliverycharge"), "delivery_charge")
  charge = charge_under(heading, each(0..=2)) catch e {
    expect e is Invalid(invalid) and invalid.message.contains("delivery_charge")
    return
  }

  expect charge == 500
}

test "any other heading is ignored" (spelling: Spelling) {
  letters = each("freight", "delivery", "charge", "deliverycharg", "chargedelivery")
  expect charge_under(spelling.cell(letters), each(0..=2)) == 0
  expect charge_under("delivery_x_charge", 2) == 0
}

test "beside the real column, a heading that's like it is ignored" {
  expect read_text("Old delivery charge,{header_with_charge}9,A,,5").charge("A") == 500
}

test "the first mistake is reported, and a repeat only once every line is valid" {
  for (file, message) in [
    ("", "line 1: the header has no supplier column"),
    ("supplier\nA\n", "line 1: the header has no minimum_order column"),
    ("supplier,delivery_charge\nA,5\n", "line 1: the header has no minimum_order column"),
    ("delivery_charge,{header_with_charge}", "line 1: the header has delivery_charge twice"),
    ("supplier,{header}", "line 1: the header has supplier twice"),
    ("{header}\n,5\nB\n", "line 3: supplier is blank"),
    ("{header}A\u{7}B,5\n", "line 2: supplier has a control character in it"),
    ("{header}A,5\nA,5\nB\n", "line 4: expected 2 cells, but found 1"),
    ("{header}A,\nB,5\n\" A\",\n", "supplier \"A\" is listed more than once"),
  ] {
    expect read_text(file) fails Invalid { message: "{message}" }
  }
}
