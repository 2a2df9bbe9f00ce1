// Lists of names in one buffer, so that a million of them don't need a million allocations.
import masks

// A name that fits in a block is copied or compared a whole block at once, whatever its size.
pub const block_size = 64

// A name at the start of `padded`, which goes on for at least a block after it.
pub data Name { padded: [u8], size: Size }

pub inline fn Name.bytes(self) -> [u8] { @padded[..@size] }

// This may overwrite the block after the name too.
pub inline fn Name.copy_to(self, edit out: [u8], at: Size) {
  out[at..at + block_size].copy_from(@padded[..block_size])
  if @size > block_size { out[at..at + @size].copy_from(@bytes()) }
}

// Starts to fetch the block that `copy_to` reads. Its two ends may be in different cache lines.
pub inline fn Name.prefetch(self) {
  @padded.prefetch(0)
  @padded.prefetch(block_size - 1)
}

inline fn Name.equals(self, other: Name) -> Bool {
  if @size > block_size { return @bytes() == other.bytes() }
  (ours, theirs) = (@padded[..block_size], other.padded[..block_size])
  (@size == other.size) & (masks.bitmask_x64(k => ours[k] != theirs[k]).trailing_zeros() >= @size)
}

pub type Names { bytes: List<u8> = [], bounds: List<Size> = [0] }

pub fn Names.new() -> Names { Names {} }

pub inline fn Names.count(self) -> Size { @bounds.size - 1 }

pub inline fn Names.push(edit self, name: Name) {
  start = @bounds[@count()]
  end = start + name.size
  if @bytes.size < end + block_size { @bytes.grow_to(end + end / 8 + block_size, 0) }
  name.copy_to(edit @bytes, start)
  @bounds.push(end)
}

pub inline fn Names.at(self, index: Int) -> Name {
  Name { padded: @bytes[@bounds[index]..], size: @bounds[index + 1] - @bounds[index] }
}

// A finished list of names, with no room to spare.
pub type PackedNames { bytes: List<u8>, bounds: Bounds }

type Bounds = narrow(List<u16>) | wide(List<Size>)

// This list keeps its room, for new names.
pub fn Names.move_out(edit self) -> PackedNames {
  size = @bounds[@count()]
  moved = PackedNames {
    bytes: copy @bytes.first_items(size + block_size),
    bounds: if size <= u16.max_value() {
      :narrow(@bounds.map(bound => u16(bound)))
    } else {
      :wide(copy @bounds)
    },
  }

  @bounds.truncate(1)
  moved
}

pub inline fn PackedNames.at(self, index: Int) -> Name {
  (start, end) = match @bounds {
    :narrow(bounds) => (Int(bounds[index]), Int(bounds[index + 1]))
    :wide(bounds) => (Int(bounds[index]), Int(bounds[index + 1]))
  }

  Name { padded: @bytes[start..], size: end - start }
}

// Numbers names from 0, in the order in which they're first seen.
pub type Numbering {
  pub readonly names: Names = Names(),
  hashes: List<u64> = [],
  slots: List<u32> = [no_number],  // kept sparse, so that a first try rarely fails
}

const no_number = u32.max_value()

pub fn Numbering.new() -> Numbering { Numbering {} }

// Equal names have to come with equal hashes.
pub inline fn Numbering.number(edit self, name: Name, hash: u64) -> u32 {
  var at = @first_slot(hash)
  while @slots[at] != no_number {
    if name.equals(@names.at(@slots[at])) { return @slots[at] }
    at = (at + 1) & (@slots.size - 1)
  }

  @add(name, hash)
}

// Starts to fetch the name that `number` will compare first.
pub inline fn Numbering.prefetch(self, hash: u64) {
  if @names.bounds.get(@slots[@first_slot(hash)]) is some(start) {
    @names.bytes.prefetch(start)
    @names.bytes.prefetch(start + block_size - 1)
  }
}

inline fn Numbering.first_slot(self, hash: u64) -> Size { Int(hash.mul_high(u64(@slots.size))) }

fn Numbering.add(edit self, name: Name, hash: u64) -> u32 {
  number = @hashes.size
  @names.push(name)
  @hashes.push(hash)
  if 4 * @hashes.size > @slots.size {
    @slots = List.filled(4 * @slots.size, no_number)
    for earlier in 0..number { @place(earlier) }
  }

  @place(number)
  u32(number)
}

fn Numbering.place(edit self, number: Size) {
  var at = @first_slot(@hashes[number])
  while @slots[at] != no_number { at = (at + 1) & (@slots.size - 1) }
  @slots[at] = u32(number)
}
