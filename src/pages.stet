// A piece of the report as it's written. Everything is stored in whole words or blocks, whatever
// its size, and the next thing overwrites the excess.
import ./names { Name, block_size }

pub type Page { bytes: List<u8>, size: Size = 0 }

// No line has more than this besides its names, even with the excess.
const line_room = 256

// Pages all start with the same room, so that each can use the memory of one that's been written.
const usual_room = 256 * 1024

pub fn Page.new() -> Page {
  var bytes = List<u8>()
  bytes.reserve_exact(usual_room)
  Page { bytes }
}

pub fn Page.finish(take self) -> List<u8> {
  @bytes.truncate(@size)
  take @bytes
}

// Makes room for a line whose names have this many bytes.
pub inline fn Page.start_line(edit self, name_bytes: Size) {
  end = @size + name_bytes + line_room
  if @bytes.size < end { @bytes.grow_to(end + 4096, 0) }
}

// This is for a literal, whose size is known when the program is built.
pub inline fn Page.add(edit self, text: [u8]) {
  @bytes[@size..@size + text.size].copy_from(text)
  @size += text.size
}

pub inline fn Page.add_name(edit self, name: Name) {
  name.copy_to(edit @bytes, @size)
  @size += name.size
}

// One of several fixed texts, padded so that the choice among them takes no branch.
pub data Phrase { padded: [u8; block_size], size: Size }

pub fn Phrase.of(text: [u8]) -> Phrase {
  var padded = [u8(0); block_size]
  padded[..text.size].copy_from(text)
  Phrase { padded, size: text.size }
}

pub inline fn Page.add_phrase(edit self, phrase: Phrase) {
  @bytes[@size..@size + block_size].copy_from(phrase.padded)
  @size += phrase.size
}

const zeros: u64 = 0x3030_3030_3030_3030

pub inline fn Page.add_number(edit self, number: Size) {
  if number >= 100_000_000 { return @add("{number}") }
  digits = eight_digits(number)
  skipped = (digits | (1 << 56)).trailing_zeros() / 8
  @bytes.store_le64(@size, (digits | zeros) >> (8 * skipped))
  @size += 8 - skipped
}

pub inline fn Page.add_money(edit self, cents: Int) {
  if cents >= 100_000_000 { return @add(money(cents)) }
  digits = eight_digits(cents)
  skipped = (digits | (1 << 40)).trailing_zeros() / 8
  @bytes.store_le64(@size, (digits | zeros) >> (8 * skipped))
  @bytes.store_le32(@size + 6 - skipped, (u32((digits | zeros) >> 48) << 8) | '.')
  @size += 9 - skipped
}

pub fn money(cents: i128) -> Text { "{cents / 100}.{Int(cents % 100).zero_pad(2)}" }

// Each number below 10,000 as four digits' values, with the first in the lowest byte.
const four_digits: List<u32> = List.filled_by(10_000, n => {
  u32(n / 1000 + ((n / 100 % 10) << 8) + ((n / 10 % 10) << 16) + ((n % 10) << 24))
})

inline fn eight_digits(number: Int) -> u64 {
  require 0 <= number < 100_000_000

  u64(four_digits[number / 10_000]) | (u64(four_digits[number % 10_000]) << 32)
}
