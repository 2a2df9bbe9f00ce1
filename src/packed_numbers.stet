// A list of numbers below 2^31, which takes two bytes for each unless one of them needs more.

pub type PackedNumbers { low: List<u16> = [], high: List<u16> = [] }
  where high.is_empty() or high.size == low.size
  claim every half in @high { half < 0x8000 }

pub fn PackedNumbers.new() -> PackedNumbers {
  claim result.count() == 0

  PackedNumbers {}
}

// The number that's stored at an index, or 0 if there's none.
pub spec fn PackedNumbers.number(self, index: Int) -> Int {
  opaque

  claim 0 <= result < 1 << 31

  (@high.get(index) else 0) * 0x1_0000 + (@low.get(index) else 0)
}

pub inline fn PackedNumbers.count(self) -> Size { @low.size }

pub inline fn PackedNumbers.at(self, index: Int) -> i32 {
  require 0 <= index < @count()
  claim result == @number(index)

  high = if @high.is_empty() { 0 } else { @high[index] }
  i32((u32(high) << 16) | @low[index])
}

// Fills `out` with the numbers from `first` on.
pub inline fn PackedNumbers.unpack(self, first: Size, edit out: [i32]) {
  claim every i in 0..out.size { out[i] == @number(first + i) }

  low = @low[first..first + out.size]
  if @high.is_empty() {
    for i in 0..out.size { out[i] = low[i] }
  } else {
    high = @high[first..first + out.size]
    for i in 0..out.size { out[i] = i32((u32(high[i]) << 16) | low[i]) }
  }
}

// Adds a number for each of the rows.
pub inline fn PackedNumbers.extend(edit self, rows: [u8], number: fn(Size) -> i32) {
  proved require every row in rows { number(row) >= 0 }
  claim @count() == old @count() + rows.size
  claim every i in 0..old @count() { @number(i) == (old self).number(i) }
  claim every i, row in rows { @number(old @count() + i) == number(row) }

  start = @low.size
  var all_bits: i32 = 0
  @low.grow_by(rows.size, 0)
  edit added = @low[start..start + rows.size]
  for i, row in rows {
    invariant every k in 0..i { added[k] == number(rows[k]) % 0x1_0000 }
    invariant all_bits >= 0
    invariant all_bits >= 0x1_0000 or every k in 0..i { number(rows[k]) < 0x1_0000 }

    n = number(row)
    added[i] = u16.wrap(n)
    all_bits |= n
  }

  if all_bits >> 16 != 0 or not @high.is_empty() {
    @high.grow_to(start, 0)
    for row in rows { @high.push(u16(number(row) >> 16)) }
    prove every i, row in rows { @high[start + i] == number(row) / 0x1_0000 }
  }
}

// Returns the numbers with no room to spare, and keeps this list's room for new ones.
pub fn PackedNumbers.move_out(edit self) -> PackedNumbers {
  claim identical(result, old self) and @count() == 0

  moved = copy self
  @low.clear()
  @high.clear()
  moved
}

test "numbers come back as they went in" (batches: List<List<List<(u32, u8)>>>) {
  var packed = PackedNumbers()
  for batch in batches {
    var expected = List<i32>()
    for run in batch {
      numbers = run.first_items(256).map(((bits, shift)) => i32(bits >> (1 + Int(shift) % 31)))
      packed.extend(List.filled_by(numbers.size, row => u8(row)), row => numbers[row])
      expected.extend(numbers)
    }

    moved = packed.move_out()
    expect List.filled_by(moved.count(), i => moved.at(i)) == expected
    var unpacked = List.filled(expected.size / 2, i32(0))
    moved.unpack(expected.size - unpacked.size, edit unpacked)
    expect unpacked == expected.last_items(unpacked.size)
  }
}
