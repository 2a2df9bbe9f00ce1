// The fast way to read lines: a run of them at once, with one line in each vector lane. The lanes
// move along their lines together, a cell at a time. They take only the lines that they're sure of,
// and leave the rest to `read_any_line`, including every line that has a mistake.
part of stock_file

const block_size = 64
const lane_count = 16

// A run's lines all lie within a window of the text, which begins at the LF before the first.
const window_size = 32 * 1024
const map_size = window_size / 8 + 8

type Lanes = [u32; lane_count]
type PerLine = [u32; run_size]

// The lanes' scratch space. Its places count from the start of the window.
type Cursors {
  // Two maps with a bit for each byte: of those that end a bare cell, and then a quoted one.
  stops: [u8; 2 * map_size] = [0; 2 * map_size],
  newlines: [u32; run_size + block_size + 2] = [0; run_size + block_size + 2],
  at: PerLine = [0; run_size],
  line_end: PerLine = [0; run_size],  // the place of the CR LF or LF
  refused: PerLine = [0; run_size],   // 1 for a line that the lanes can't read
  numbers: PerLine = [0; run_size],   // the cell that was read last
  rare_lines: List<Size> = [],        // lines that may have a character that's unsafe to print
}

// Reads the first lines of `text[..end]` after its leading LF, and returns how many. That's 0 if
// the first is longer than a window.
simd fn Cursors.read_run(
  edit self,
  text: [u8],
  end: Size,
  layout: Layout,
  edit rows: Rows,
) -> Size {
  require end + padding <= text.size

  simd512.enable()
  simd.enable_gathers()
  count = @find_lines(text, min(end, window_size))
  groups = count.ceil_div(lane_count)
  @start_lines(text, count)
  edit items = rows.items
  for position, role in layout.roles {
    is_last = position == layout.roles.size - 1
    column = role else {
      @read_texts(text, groups, is_last, is_name: false, edit rows.unused)
      continue
    }

    match column {
      :item => @read_texts(text, groups, is_last, is_name: true, edit rows.names)
      :supplier => @read_texts(text, groups, is_last, is_name: true, edit rows.suppliers)
      else => @read_numbers(text, groups, is_last, column)
    }

    match column {
      :item | :supplier => {}
      :on_hand => @check(:on_hand, (row, n) => { items.on_hand[row] = n })
      :on_order => @check(:on_order, (row, n) => { items.on_order[row] = n })
      :daily_demand => @check(:daily_demand, (row, n) => { items.daily_demand[row] = n })
      :demand_sd => @check(:demand_sd, (row, n) => { items.demand_sd[row] = n })
      :lead_days => @check(:lead_days, (row, n) => { items.lead_days[row] = n })
      :shelf_days => @check(:shelf_days, (row, n) => { items.shelf_days[row] = n })
      :case_size => @check(:case_size, (row, n) => { items.case_size[row] = n })
      :case_price => @check(:case_price, (row, n) => { items.case_price[row] = n })
    }
  }

  for row in @rare_lines {
    if row < count and not is_printable(text[@newlines[row] + 1..@line_end[row]]) {
      @refused[row] = 1
    }
  }

  count
}

// Fills in `stops`, `newlines` and `rare_lines`, and returns the number of lines.
inline fn Cursors.find_lines(edit self, text: [u8], end: Size) -> Size {
  require end <= window_size, end + padding <= text.size
  claim result <= run_size

  @rare_lines.clear()
  var at: Size = 0, found: Size = 0, last_is_lead: u64 = 0
  while at < end and found <= run_size {
    block = text[at..at + block_size]
    quote_stops = masks.bitmask_x64(k => (block[k] < ' ') | (block[k] == '"'))
    @stops.store_le64(at / 8, quote_stops | masks.bitmask_x64(k => block[k] == ','))
    @stops.store_le64(map_size + at / 8, quote_stops)

    // Every character from U+00C0 to U+05FF is safe to print, and takes a lead byte and one more.
    var newlines = masks.bitmask_x64(k => block[k] == '\n')
    leads = masks.bitmask_x64(k => block[k] -% 0xc3 <= 0xd7 - 0xc3)
    follows = masks.bitmask_x64(k => i8.wrap(block[k]) < -64)
    rare = (masks.bitmask_x64(k => block[k] > '~') ^ leads ^ follows)
      | (follows ^ ((leads <<% 1) | last_is_lead))
    last_is_lead = leads >> 63
    if rare != 0 { @note_rare_lines(rare, newlines, found) }

    // Most blocks end one or two lines, and it's quicker to store two places than to ask.
    next = found + newlines.count_ones()
    @newlines[found] = u32(at + newlines.trailing_zeros())
    newlines = masks.clear_first_set_bit(newlines)
    @newlines[found + 1] = u32(at + newlines.trailing_zeros())
    for i in found + 2..next {
      newlines = masks.clear_first_set_bit(newlines)
      @newlines[i] = u32(at + newlines.trailing_zeros())
    }

    found = next
    at += block_size
  }

  while found > 1 and @newlines[found - 1] >= end { found -= 1 }
  min(found - 1, run_size)
}

fn Cursors.note_rare_lines(edit self, rare: u64, newlines: u64, earlier_newlines: Size) {
  var left = rare
  while left != 0 {
    before = ~left & (left -% 1)
    line = earlier_newlines + (newlines & before).count_ones() - 1
    if @rare_lines.last() != line { @rare_lines.push(line) }
    left = masks.clear_first_set_bit(left)
  }
}

fn is_printable(line: [u8]) -> Bool {
  line.utf8() is some(text) and not text.chars.any(c => c.is_unsafe_to_print())
}

inline fn Cursors.start_lines(edit self, text: [u8], count: Size) {
  require count <= run_size

  for group in 0..count.ceil_div(lane_count) {
    first = group * lane_count
    var start = [u32(0); lane_count], last = [u32(0); lane_count]
    for k in 0..lane_count { start[k] = @newlines[first + k] + 1 }
    for k in 0..lane_count { last[k] = @newlines[first + k + 1] }

    // The spare lanes of the last group read the first line again.
    (used, first_newline) = (u32(count - first), @newlines[1])
    for k in 0..lane_count {
      @at[first + k] = if u32(k) < used { start[k] } else { 1 }
      last[k] = (if u32(k) < used { last[k] } else { first_newline }) - 1
    }

    ending = words_at(text, last)
    for k in 0..lane_count {
      @line_end[first + k] = last[k] + u32(ending[k] & 0xff != '\r')
      @refused[first + k] = 0
    }
  }
}

inline fn words_at(text: [u8], at: Lanes) -> Lanes {
  var words = [u32(0); lane_count]
  for k in 0..lane_count { words[k] = text.load_le32(Int(at[k])) }
  words
}

inline fn any_lane(test: fn(masks.Lane16) -> Bool) -> Bool { masks.bitmask_x16(test) != 0 }

// Each lane has read a cell up to `at`, where the byte is `stop`. This moves it on to the next.
inline fn Cursors.end_cell(
  edit self,
  first: Size,
  is_last: Bool,
  at: Lanes,
  stop: Lanes,
  bad: Lanes,
) {
  require first + lane_count <= run_size

  if is_last {
    for k in 0..lane_count {
      @refused[first + k] |= bad[k] | u32(at[k] != @line_end[first + k])
    }
  } else {
    for k in 0..lane_count {
      @refused[first + k] |= bad[k] | u32(stop[k] != ',')
      @at[first + k] = at[k] + u32(stop[k] == ',')
    }
  }
}

inline fn Cursors.read_texts(
  edit self,
  text: [u8],
  groups: Size,
  is_last: Bool,
  is_name: Bool,
  edit cells: Cells,
) {
  require groups * lane_count <= run_size

  for group in 0..groups {
    first = group * lane_count
    var start = [u32(0); lane_count], quotes = [u32(0); lane_count]
    for k in 0..lane_count { start[k] = @at[first + k] }
    head = words_at(text, start)
    for k in 0..lane_count {
      quotes[k] = u32(head[k] & 0xff == '"')
      start[k] += quotes[k]
    }

    // A word of a map has at least 25 bits from any place on.
    var end = copy start, step = [u32(0); lane_count], place = [u32(0); lane_count]
    loop {
      for k in 0..lane_count {
        place[k] = end[k] / 8 + (if quotes[k] == 1 { map_size } else { 0 })
      }

      stops = words_at(@stops, place)
      for k in 0..lane_count {
        step[k] = u32(((stops[k] >> Int(end[k] % 8)) | (1 << 25)).trailing_zeros())
        end[k] += step[k]
      }

      if not any_lane(k => step[k] == 25) { break }
    }

    for k in 0..lane_count { place[k] = end[k] - 1 }
    tail = words_at(text, place)
    var stop = [u32(0); lane_count], bad = [u32(0); lane_count]
    for k in 0..lane_count {
      opening = if quotes[k] == 1 { head[k] >> 8 } else { head[k] }
      is_closed = (quotes[k] == 1) & ((tail[k] >> 8) & 0xff == '"')
      is_untidy = (end[k] == start[k]) | (opening & 0xff == ' ') | (tail[k] & 0xff == ' ')
      bad[k] = (quotes[k] ^ u32(is_closed)) | (u32(is_untidy) & u32(is_name))
      stop[k] = (if is_closed { tail[k] >> 16 } else { tail[k] >> 8 }) & 0xff
      place[k] = end[k] + u32(is_closed)
    }

    for k in 0..lane_count {
      cells.start[first + k] = start[k]
      cells.size[first + k] = end[k] - start[k]
    }

    @end_cell(first, is_last, place, stop, bad)
  }
}

// A number in each lane, which ends at the byte `stop`, whose place is `at`.
data Numbers { value: Lanes, at: Lanes, stop: Lanes, bad: Lanes }

inline fn Cursors.read_numbers(edit self, text: [u8], groups: Size, is_last: Bool, column: Column) {
  require groups * lane_count <= run_size

  for group in 0..groups {
    first = group * lane_count
    var start = [u32(0); lane_count]
    for k in 0..lane_count { start[k] = @at[first + k] }
    var found = bare_numbers(text, start, column)
    if any_lane(k => found.stop[k] == '"') { found = quoted_numbers(text, start, column) }
    for k in 0..lane_count { @numbers[first + k] = found.value[k] }
    @end_cell(first, is_last, found.at, found.stop, found.bad)
  }
}

// Reads numbers of which some are in quotes.
inline fn quoted_numbers(text: [u8], start: Lanes, column: Column) -> Numbers {
  head = words_at(text, start)
  var inside = copy start
  for k in 0..lane_count { inside[k] += u32(head[k] & 0xff == '"') }
  var found = bare_numbers(text, inside, column)
  for k in 0..lane_count {
    is_quoted = inside[k] != start[k]
    found.bad[k] |= u32(is_quoted != (found.stop[k] == '"'))
    found.at[k] += u32(found.stop[k] == '"')
  }

  after = words_at(text, found.at)
  for k in 0..lane_count { found.stop[k] = after[k] & 0xff }
  found
}

const powers_of_ten: [u32; 8] = [1, 10, 100, 1000, 10_000, 0, 0, 0]
const zeros: u32 = 0x3030_3030

// Reads up to nine digits, and then a fraction if the column has decimal places.
inline fn bare_numbers(text: [u8], start: Lanes, column: Column) -> Numbers {
  var at = start, value = [u32(0); lane_count], stop = [u32(0); lane_count]
  var bad = [u32(0); lane_count], count = [u32(0); lane_count]
  var words = words_at(text, at)
  for k in 0..lane_count {
    count[k] = digit_count(words[k])
    value[k] = leading_number(words[k], count[k])
    stop[k] = byte_after(words[k], count[k])
    at[k] += count[k]
  }

  while any_lane(k => count[k] == 4) {
    words = words_at(text, at)
    for k in 0..lane_count {
      count[k] = digit_count(words[k])
      stop[k] = byte_after(words[k], count[k])
      at[k] += count[k]

      // Only a number that's too long can wrap, and that one is refused.
      value[k] = value[k] *% powers_of_ten[Int(count[k])] +% leading_number(words[k], count[k])
      bad[k] = u32(at[k] - start[k] > 9)
    }
  }

  if column is :shelf_days {
    for k in 0..lane_count {
      bad[k] |= u32((value[k] == never_spoils) & (at[k] != start[k]))
    }
  } else {
    for k in 0..lane_count { bad[k] |= u32(at[k] == start[k]) }
  }

  if column.places == 0 { return Numbers { value, at, stop, bad } }
  places = u32(column.places)
  scale = powers_of_ten[column.places]
  most = if places == 2 { u32(max_price / 100) } else { u32(max_rate / 1000) }
  for k in 0..lane_count { at[k] += u32(stop[k] == '.') }

  // Without a point, a lane finds the same stop again, and no digits.
  words = words_at(text, at)
  for k in 0..lane_count {
    count[k] = digit_count(words[k])
    bad[k] |= u32((value[k] > most) | (count[k] > places) | ((stop[k] == '.') & (count[k] == 0)))
    digits = (words[k] ^ zeros) & ~((0xffff_ffff <<% Int(4 * count[k])) <<% Int(4 * count[k]))
    value[k] = value[k] *% scale +% four_digits(digits <<% Int((32 - 8 * places) & 31))
    stop[k] = byte_after(words[k], count[k])
    at[k] += count[k]
  }

  Numbers { value, at, stop, bad }
}

// Returns how many of a little-endian word's bytes are digits, before the first that isn't.
inline fn digit_count(word: u32) -> u32 {
  claim result <= 4

  // This sets the top bit of each byte that's over 9. A carry can set more, but only further on.
  digits = word ^ zeros
  u32((((digits +% 0x7676_7676) | digits) & 0x8080_8080).trailing_zeros()) / 8
}

// These two shift twice, since all of a word's 32 bits may have to go.
inline fn leading_number(word: u32, count: u32) -> u32 {
  require count <= 4

  four_digits(((word ^ zeros) <<% Int(16 - 4 * count)) <<% Int(16 - 4 * count))
}

inline fn byte_after(word: u32, count: u32) -> u32 {
  require count <= 4

  ((word >> Int(4 * count)) >> Int(4 * count)) & 0xff
}

// Each byte has a digit's value, with the first digit in the lowest.
inline fn four_digits(digits: u32) -> u32 {
  pairs = ((digits *% (10 * 0x100 + 1)) >> 8) & 0x00ff_00ff
  (pairs *% (100 * 0x1_0000 + 1)) >> 16
}

// Passes on each number that's in the column's range, and refuses the other lines.
inline fn Cursors.check(edit self, column: Column, store: fn(Size, i32)) {
  low = if column is :shelf_days { u32(never_spoils) } else { u32(column.low) }
  for row in 0..run_size {
    number = @numbers[row]
    is_valid = (low <= number) & (number <= u32(column.high))
    @refused[row] |= u32(not is_valid)
    store(row, i32(if is_valid { number } else { low }))
  }
}
