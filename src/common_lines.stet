// The fast way to read a line, which allocates nothing. It takes only the lines that it's sure of,
// and leaves the rest to `add_any_line`, including every line that has a mistake.
part of stock_file

const block_size = 64

// Adds the line at `start`, and returns where the next one begins. `cells` is scratch space.
inline fn Rows.add_common_line(
  edit self,
  file: [u8],
  start: Size,
  layout: Layout,
  edit cells: [Span],
) -> Size? {
  claim if result is some(next) { next > start }

  line = try find_cells(file, start, edit cells)
  if line.quote_count > 0 and not strip_quotes(file, line.quote_count, edit cells) { return none }
  if not line.is_printable_ascii and not is_printable(file[start..line.end]) { return none }

  name = try common_name(file, cells[layout.position(:item)])
  supplier = try common_name(file, cells[layout.position(:supplier)])
  @items.push(Item {
    on_hand: try layout.common_number(file, cells, :on_hand),
    on_order: try layout.common_number(file, cells, :on_order),
    daily_demand: try layout.common_number(file, cells, :daily_demand),
    demand_sd: try layout.common_number(file, cells, :demand_sd),
    lead_days: try layout.common_number(file, cells, :lead_days),
    shelf_days: try layout.common_number(file, cells, :shelf_days),
    case_size: try layout.common_number(file, cells, :case_size),
    case_price: try layout.common_number(file, cells, :case_price),
  })

  @names.push(name)
  @suppliers.push(supplier)
  line.next
}

data Span { start: Size, end: Size }
data Line { end: Size, next: Size, quote_count: Int, is_printable_ascii: Bool }

// Splits the line at the commas outside quotes, and returns none unless that just fills `cells`.
inline fn find_cells(file: [u8], start: Size, edit cells: [Span]) -> Line? {
  claim if result is some(line) { line.next > start }

  var at = start, cell_start = start, count = 0, quote_count = 0, unprintable_count = 0
  while at + block_size <= file.size {
    block = file[at..at + block_size]
    newlines = masks.bitmask_x64(k => block[k] == '\n')
    in_line = ~newlines & (newlines -% 1)
    quotes = masks.bitmask_x64(k => block[k] == '"') & in_line
    unprintable = masks.bitmask_x64(k => block[k] -% ' ' > '~' - ' ') & in_line
    var commas = masks.bitmask_x64(k => block[k] == ',') & in_line
    if quotes != 0 or quote_count > 0 { commas &= ~inside_quotes(quotes, quote_count) }
    quote_count += quotes.count_ones()
    unprintable_count += unprintable.count_ones()

    while commas != 0 {
      if count + 1 >= cells.size { return none }
      comma = at + commas.trailing_zeros()
      cells[count] = Span { start: cell_start, end: comma }
      count += 1
      cell_start = comma + 1
      commas = masks.clear_first_set_bit(commas)
    }

    if newlines != 0 {
      newline = at + newlines.trailing_zeros()
      if count + 1 != cells.size { return none }
      end = if file[newline - 1] == '\r' { newline - 1 } else { newline }
      cells[count] = Span { start: cell_start, end }
      is_printable_ascii = unprintable_count == newline - end
      return Line { end, next: newline + 1, quote_count, is_printable_ascii }
    }

    at += block_size
  }

  none
}

// Sets each bit that has an odd number of quotes at or before it.
inline fn inside_quotes(quotes: u64, earlier_quotes: Int) -> u64 {
  var inside = quotes
  for shift in [1, 2, 4, 8, 16, 32] { inside ^= inside <<% shift }
  if earlier_quotes % 2 == 0 { inside } else { ~inside }
}

// Returns false if the line has any quotes but those around whole cells.
fn strip_quotes(file: [u8], quote_count: Int, edit cells: [Span]) -> Bool {
  var stripped = 0
  for edit cell in cells {
    if cell.end - cell.start >= 2 and file[cell.start] == '"' and file[cell.end - 1] == '"' {
      cell = Span { start: cell.start + 1, end: cell.end - 1 }
      stripped += 2
    }
  }

  stripped == quote_count
}

fn is_printable(line: [u8]) -> Bool {
  line.utf8() is some(text) and not text.chars.any(c => c.is_unsafe_to_print())
}

inline fn common_name(file: [u8], cell: Span) -> [u8]? {
  name = file[cell.start..cell.end]
  if name.is_empty() or name[0] == ' ' or name[name.size - 1] == ' ' { none } else { name }
}

inline fn Layout.common_number(self, file: [u8], cells: [Span], column: Column) -> i32? {
  cell = cells[@position(column)]
  size = cell.end - cell.start
  if column is :shelf_days and size == 0 { return never_spoils }
  if not (1 <= size <= 8) { return none }
  number = try parse_word(try file.le64(cell.start), size, column.places)
  if column.low <= number <= column.high { i32(number) } else { none }
}

const each_byte: u64 = 0x0101_0101_0101_0101
const powers_of_ten = [1, 10, 100, 1000]

// Reads a decimal from the first `size` bytes of a little-endian word, all digits at once.
inline fn parse_word(word: u64, size: Int, places: Int) -> Int? {
  require 1 <= size <= 8, 0 <= places <= 3

  // This leaves a digit's value in each byte, with the last at the top and zeros in front.
  var digits = (word ^ (each_byte * '0')) <<% (64 - 8 * size)
  var decimals = 0
  if places > 0 and non_digits(digits) != 0 {
    point = non_digits(digits).trailing_zeros() / 8
    decimals = 7 - point
    if not (1 <= decimals <= min(places, size - 2)) { return none }
    if u8.wrap(digits >> (8 * point)) != ('.' ^ '0') { return none }

    // The whole part moves up a byte, over the point.
    whole_part = (u64(1) << (8 * point)) - 1
    digits = (digits & (~whole_part <<% 8)) | ((digits & whole_part) <<% 8)
  }

  if non_digits(digits) != 0 { return none }
  pairs = ((digits *% (10 * 0x100 + 1)) >> 8) & 0x00ff_00ff_00ff_00ff
  fours = ((pairs *% (100 * 0x1_0000 + 1)) >> 16) & 0x0000_ffff_0000_ffff
  Int((fours *% (10_000 * 0x1_0000_0000 + 1)) >> 32) * powers_of_ten[places - decimals]
}

// Sets the top bit of each byte that's over 9. A carry can set more, but only above such a byte.
inline fn non_digits(digits: u64) -> u64 {
  ((digits +% (each_byte * (0x80 - 10))) | digits) & (each_byte * 0x80)
}
