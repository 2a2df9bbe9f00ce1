// The fast way to read lines: a run of them at once, with one line in each vector lane. The lanes
// move along their lines together, a cell at a time. They take only the lines that they're sure of,
// and leave the rest to `read_any_line`, including every line that has a mistake.
part of stock_file

const block_size = 64

// This is several vectors, so that one has work to do while another waits for its bytes.
const lane_count = 32
const group_count = run_size / lane_count

// A run's lines all lie within a window of the text, which begins at the LF before the first.
const window_size = 32 * 1024
const map_size = window_size / 8 + 8

type Group = Int where 0 <= it < group_count

type Lanes = [u32; lane_count]
type LaneMask = u32

// The lanes' scratch space. Its places count from the start of the window.
type Cursors {
  // Two maps with a bit for each byte: of those that end a bare cell, and then a quoted one.
  stops: [u8; 2 * map_size] = [0; 2 * map_size],
  newlines: [u32; run_size + block_size + 2] = [0; run_size + block_size + 2],
  at: [u32; run_size] = [0; run_size],
  line_end: [u32; run_size] = [0; run_size],  // at the CR LF or LF
  refused: [LaneMask; group_count] = [0; group_count],
  rare_lines: List<Size> = [],  // those that may have a character that needs the plain reader
}

fn Cursors.is_refused(self, line: Size) -> Bool {
  (@refused[line / lane_count] >> (line % lane_count)) & 1 == 1
}

// Reads the first lines of `text[..end]` after its leading LF, and returns how many. That's 0 if
// the first is longer than a window.
simd fn Cursors.read_run(
  edit self,
  text: [u8],
  end: Size,
  layout: Layout,
  edit rows: Rows,
) -> Size {
  require end + padding <= text.size
  claim result <= run_size
  claim if result > 0 {
    are_newlines(@newlines, result + 1, text) and @newlines[result] < end
  }

  simd512.enable()
  simd.enable_gathers()
  count = @find_lines(text, min(end, window_size))
  groups = count.ceil_div(lane_count)
  @refused.fill(0)
  for group in 0..groups { @start_lines(text, group, count) }
  for position, role in layout.roles {
    // Otherwise a run of blank lines would take as long as the header is wide.
    if @refused[..groups].all(lanes => lanes == LaneMask.max_value()) { break }

    is_last = position == layout.roles.size - 1
    for group in 0..groups {
      match role {
        none => _ = @read_texts(text, group, is_last)
        some(:item) => @read_names(text, group, is_last, edit rows.names)
        some(:supplier) => @read_names(text, group, is_last, edit rows.suppliers)
        some(column) => @read_numbers(text, group, is_last, column, edit rows.items)
      }
    }
  }

  for line in @rare_lines {
    if line < count and not is_common(text[@newlines[line] + 1..@line_end[line]]) {
      @refused[line / lane_count] |= 1 << (line % lane_count)
    }
  }

  count
}

// Fills in `stops`, `newlines` and `rare_lines`, and returns the number of lines.
inline fn Cursors.find_lines(edit self, text: [u8], end: Size) -> Size {
  require end <= window_size, end + padding <= text.size
  claim result <= run_size
  claim if result > 0 {
    are_newlines(@newlines, result + 1, text) and @newlines[result] < end
  }

  @rare_lines.clear()
  var at: Size = 0, found: Size = 0, last_is_lead: u64 = 0
  while at < end and found <= run_size {
    block = text[at..at + block_size]
    quote_stops = masks.bitmask_x64(k => block[k] < ' ') | masks.bitmask_x64(k => block[k] == '"')
    @stops.store_le64(at / 8, quote_stops | masks.bitmask_x64(k => block[k] == ','))
    @stops.store_le64(map_size + at / 8, quote_stops)

    // No character from U+00C0 to U+05FF is unsafe or a space. Each is a lead byte and one more.
    newlines = masks.bitmask_x64(k => block[k] == '\n')
    leads = masks.bitmask_x64(k => block[k] -% 0xc3 <= 0xd7 - 0xc3)
    follows = masks.bitmask_x64(k => i8.wrap(block[k]) < -64)
    expected = (leads <<% 1) | last_is_lead
    rare = (masks.bitmask_x64(k => block[k] > '~') ^ (leads | expected)) | (follows ^ expected)
    last_is_lead = leads >> 63
    if rare != 0 { @note_rare_lines(rare, newlines, found) }

    found = add_newlines(edit @newlines, found, at, newlines, proof_only(copy text))
    at += block_size
  }

  while found > 1 and @newlines[found - 1] >= end { found -= 1 }

  min(found - 1, run_size)
}

fn Cursors.note_rare_lines(edit self, rare: u64, newlines: u64, earlier_newlines: Size) {
  var left = rare
  while left != 0 {
    before = ~left & (left -% 1)
    line = earlier_newlines + (newlines & before).count_ones() - 1
    if @rare_lines.last() != line { @rare_lines.push(line) }
    left = masks.clear_first_set_bit(left)
  }
}

// Only the plain reader drops a byte-order mark, or a space outside ASCII.
fn is_common(line: [u8]) -> Bool {
  text = line.utf8() else return false
  not text.starts_with(byte_order_mark)
    and not text.chars.any(c => c.is_unsafe_to_print() or (c.is_space() and c != ' '))
}

inline fn lanes_where(test: fn(masks.Lane32) -> Bool) -> LaneMask { masks.bitmask_x32(test) }

// Returns the four bytes at each place, with the first in the lowest.
inline fn words_at(text: [u8], at: Lanes) -> Lanes {
  var words = [u32(0); lane_count]
  for k in 0..lane_count { words[k] = text.load_le32(Int(at[k])) }
  words
}

inline fn Cursors.places(self, group: Group) -> Lanes {
  var at: Lanes = [0; lane_count]
  for k in 0..lane_count { at[k] = @at[group * lane_count + k] }
  at
}

inline fn Cursors.start_lines(edit self, text: [u8], group: Group, count: Size) {
  require group * lane_count < count <= run_size

  first = group * lane_count
  var start = [u32(0); lane_count], last: Lanes = [0; lane_count]
  for k in 0..lane_count { start[k] = @newlines[first + k] + 1 }
  for k in 0..lane_count { last[k] = @newlines[first + k + 1] }

  // The spare lanes of the last group read the first line again.
  (used, first_newline) = (u32(count - first), @newlines[1])
  for k in 0..lane_count {
    @at[group * lane_count + k] = if u32(k) < used { start[k] } else { 1 }
    last[k] = (if u32(k) < used { last[k] } else { first_newline }) - 1
  }

  ending = words_at(text, last)
  for k in 0..lane_count {
    @line_end[group * lane_count + k] = last[k] + u32(ending[k] & 0xff != '\r')
  }
}

// Each lane has read a cell up to `at`, where the byte is `stop`. This moves it on to the next.
inline fn Cursors.end_cell(edit self, group: Group, is_last: Bool, at: Lanes, stop: Lanes) {
  if is_last {
    @refused[group] |= lanes_where(k => at[k] != @line_end[group * lane_count + k])
  } else {
    @refused[group] |= lanes_where(k => stop[k] != ',')
    for k in 0..lane_count { @at[group * lane_count + k] = at[k] + u32(stop[k] == ',') }
  }
}

// A text in each lane, without its quotes, and with its first and last bytes.
data Texts { start: Lanes, end: Lanes, first: Lanes, last: Lanes }

inline fn Cursors.read_texts(edit self, text: [u8], group: Group, is_last: Bool) -> Texts {
  var start = @places(group), quotes = [u32(0); lane_count], first = words_at(text, start)
  for k in 0..lane_count {
    quotes[k] = u32(first[k] & 0xff == '"')
    start[k] += quotes[k]
    first[k] = (if quotes[k] == 1 { first[k] >> 8 } else { first[k] }) & 0xff
  }

  // A word of a map has at least 25 bits from any place on.
  var end = copy start, step = [u32(0); lane_count]
  loop {
    var words = [u32(0); lane_count]
    for k in 0..lane_count {
      words[k] = end[k] / 8 + (if quotes[k] == 1 { map_size } else { 0 })
    }

    for k in 0..lane_count { words[k] = @stops.load_le32(Int(words[k])) }
    for k in 0..lane_count {
      step[k] = u32(((words[k] >> Int(end[k] % 8)) | (1 << 25)).trailing_zeros())
      end[k] += step[k]
    }

    if lanes_where(k => step[k] == 25) == 0 { break }
  }

  var at: Lanes = [0; lane_count], stop = [u32(0); lane_count]
  for k in 0..lane_count { at[k] = end[k] - 1 }
  var last = words_at(text, at)
  @refused[group] |= lanes_where(k => (quotes[k] == 1) & ((last[k] >> 8) & 0xff != '"'))
  for k in 0..lane_count {
    is_closed = (quotes[k] == 1) & ((last[k] >> 8) & 0xff == '"')
    at[k] = end[k] + u32(is_closed)
    stop[k] = (if is_closed { last[k] >> 16 } else { last[k] >> 8 }) & 0xff
    last[k] &= 0xff
  }

  @end_cell(group, is_last, at, stop)
  Texts { start, end, first, last }
}

inline fn Cursors.read_names(
  edit self,
  text: [u8],
  group: Group,
  is_last: Bool,
  edit cells: Cells,
) {
  Texts { start, end, first, last } = @read_texts(text, group, is_last)
  @refused[group] |= lanes_where(k => (end[k] == start[k]) | (first[k] == ' ') | (last[k] == ' '))
  for k in 0..lane_count { cells.start[group * lane_count + k] = start[k] }
  for k in 0..lane_count { cells.end[group * lane_count + k] = end[k] }
}

// A number in each lane, which ends at the byte `stop`, whose place is `at`.
data Numbers { value: Lanes, at: Lanes, stop: Lanes, bad: LaneMask }

inline fn Cursors.read_numbers(
  edit self,
  text: [u8],
  group: Group,
  is_last: Bool,
  column: Column,
  edit items: Items,
) {
  var found = bare_numbers(text, @places(group), column)
  if lanes_where(k => found.stop[k] == '"') != 0 {
    found = quoted_numbers(text, @places(group), column)
  }

  @end_cell(group, is_last, found.at, found.stop)
  (value, at) = (found.value, group * lane_count)
  out_of_range = match column {
    :item | :supplier => panic("a name isn't a number")
    :on_hand => store(value, :on_hand, (k, n) => { items.on_hand[at + k] = n })
    :on_order => store(value, :on_order, (k, n) => { items.on_order[at + k] = n })
    :daily_demand => store(value, :daily_demand, (k, n) => { items.daily_demand[at + k] = n })
    :demand_sd => store(value, :demand_sd, (k, n) => { items.demand_sd[at + k] = n })
    :lead_days => store(value, :lead_days, (k, n) => { items.lead_days[at + k] = n })
    :shelf_days => store(value, :shelf_days, (k, n) => { items.shelf_days[at + k] = n })
    :case_size => store(value, :case_size, (k, n) => { items.case_size[at + k] = n })
    :case_price => store(value, :case_price, (k, n) => { items.case_price[at + k] = n })
  }

  @refused[group] |= found.bad | out_of_range
}

// Returns the lanes that are outside the column's range. What's stored for those is never used.
inline fn store(value: Lanes, column: Column, put: fn(masks.Lane32, i32)) -> LaneMask {
  low = if column is :shelf_days { u32(never_spoils) } else { u32(column.low) }
  high = u32(column.high)
  for k in 0..lane_count { put(k, i32(value[k].clamp(low, high))) }
  lanes_where(k => value[k].clamp(low, high) != value[k])
}

// Reads numbers of which some are in quotes.
inline fn quoted_numbers(text: [u8], start: Lanes, column: Column) -> Numbers {
  first = words_at(text, start)
  var inside = copy start
  for k in 0..lane_count { inside[k] += u32(first[k] & 0xff == '"') }
  var found = bare_numbers(text, inside, column)
  found.bad |= lanes_where(k => inside[k] != start[k]) ^ lanes_where(k => found.stop[k] == '"')
  for k in 0..lane_count { found.at[k] += u32(found.stop[k] == '"') }
  after = words_at(text, found.at)
  for k in 0..lane_count { found.stop[k] = after[k] & 0xff }
  found
}

const powers_of_ten: [u32; 8] = [1, 10, 100, 1000, 10_000, 0, 0, 0]
const zeros: u32 = 0x3030_3030

// Reads up to nine digits, and then a fraction if the column has decimal places.
inline fn bare_numbers(text: [u8], start: Lanes, column: Column) -> Numbers {
  var at = copy start, value = [u32(0); lane_count], stop = [u32(0); lane_count]
  var bits = [u32(0); lane_count], words = words_at(text, at)
  for k in 0..lane_count {
    bits[k] = digit_bits(words[k])
    value[k] = four_digits(shift_up(words[k] ^ zeros, 32 - bits[k]))
    stop[k] = shift_down(words[k], bits[k]) & 0xff
    at[k] += bits[k] / 8
  }

  var bad: LaneMask = 0
  while lanes_where(k => bits[k] == 32) != 0 {
    words = words_at(text, at)
    for k in 0..lane_count {
      bits[k] = digit_bits(words[k])
      stop[k] = shift_down(words[k], bits[k]) & 0xff
      at[k] += bits[k] / 8

      // Only a number that's too long can wrap, and that one is refused.
      value[k] = value[k] *% powers_of_ten[Int(bits[k] / 8)]
        +% four_digits(shift_up(words[k] ^ zeros, 32 - bits[k]))
    }

    bad = lanes_where(k => at[k] > start[k] + 9)
  }

  // Only a shelf life can be blank, and it can't be 0.
  bad |= if column is :shelf_days {
    lanes_where(k => (value[k] == never_spoils) & (at[k] != start[k]))
  } else {
    lanes_where(k => at[k] == start[k])
  }

  if column.places == 0 { return Numbers { value, at, stop, bad } }
  scale = powers_of_ten[column.places]
  most_bits = u32(8 * column.places)

  // The whole part mustn't wrap when it's scaled.
  most = u32.max_value() / scale - 1
  for k in 0..lane_count { at[k] += u32(stop[k] == '.') }

  // Without a point, a lane finds the same stop again, and no digits.
  words = words_at(text, at)
  for k in 0..lane_count { bits[k] = digit_bits(words[k]) }
  bad |= lanes_where(k => (value[k] > most) | (bits[k] > most_bits))
    | lanes_where(k => (stop[k] == '.') & (bits[k] == 0))
  for k in 0..lane_count {
    fraction = (words[k] ^ zeros) & ~shift_up(0xffff_ffff, bits[k])
    value[k] = value[k] *% scale +% four_digits(shift_up(fraction, 32 - most_bits))
    stop[k] = shift_down(words[k], bits[k]) & 0xff
    at[k] += bits[k] / 8
  }

  Numbers { value, at, stop, bad }
}

// Returns how many of a word's bits belong to the digits that it starts with.
inline fn digit_bits(word: u32) -> u32 {
  claim result <= 32

  // This sets the top bit of each byte that's over 9. A carry can set more, but only further on.
  digits = word ^ zeros
  u32((((digits +% 0x7676_7676) | digits) & 0x8080_8080).trailing_zeros()) & ~7
}

inline fn shift_up(word: u32, bits: u32) -> u32 {
  if bits < 32 { word <<% Int(bits) } else { 0 }
}

inline fn shift_down(word: u32, bits: u32) -> u32 {
  if bits < 32 { word >> Int(bits) } else { 0 }
}

// Each byte has a digit's value, with the first digit in the lowest.
inline fn four_digits(digits: u32) -> u32 {
  pairs = ((digits *% (10 * 0x100 + 1)) >> 8) & 0x00ff_00ff
  (pairs *% (100 * 0x1_0000 + 1)) >> 16
}
