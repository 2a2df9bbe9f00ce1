// Lists of names in one buffer, so that a million of them don't need a million allocations.
import masks

// A name that fits in a block is copied or compared a whole block at once, whatever its size.
pub const block_size = 64

// A name at the start of `padded`, which goes on for at least a block after it.
pub data Name { padded: [u8], size: Size }

pub inline fn Name.bytes(self) -> [u8] { @padded[..@size] }

// This may overwrite the block after the name too.
pub inline fn Name.copy_to(self, edit out: [u8], at: Size) {
  out[at..at + block_size].copy_from(@padded[..block_size])
  if @size > block_size { out[at..at + @size].copy_from(@bytes()) }
}

inline fn Name.equals(self, other: Name) -> Bool {
  if @size > block_size { return @bytes() == other.bytes() }
  (ours, theirs) = (@padded[..block_size], other.padded[..block_size])
  (@size == other.size) & (masks.bitmask_x64(k => ours[k] != theirs[k]).trailing_zeros() >= @size)
}

pub type Names { bytes: List<u8> = [], bounds: List<Size> = [0] }

pub fn Names.new() -> Names { Names {} }

pub inline fn Names.count(self) -> Size { @bounds.size - 1 }

pub inline fn Names.push(edit self, name: Name) {
  start = @bounds[@count()]
  end = start + name.size
  if @bytes.size < end + block_size { @bytes.grow_to(end + end / 8 + block_size, 0) }
  name.copy_to(edit @bytes, start)
  @bounds.push(end)
}

pub inline fn Names.at(self, index: Int) -> Name {
  Name { padded: @bytes[@bounds[index]..], size: @bounds[index + 1] - @bounds[index] }
}

// Returns the names with no room to spare, and keeps this list's room for new ones.
pub fn Names.move_out(edit self) -> Names {
  size = min(@bounds[@count()] + block_size, @bytes.size)
  moved = Names { bytes: copy @bytes[..size], bounds: copy @bounds }
  @bounds.truncate(1)
  moved
}

// Numbers names from 0, in the order in which they're first seen.
pub type Numbering { pub readonly names: Names = Names(), slots: List<Slot> = [Slot {}] }

const no_number = u32.max_value()

data Slot { tag: u32 = 0, number: u32 = no_number }

pub fn Numbering.new() -> Numbering { Numbering {} }

pub inline fn Numbering.number(edit self, name: Name) -> u32 {
  tag = u32.wrap(hash(name.bytes()))
  var at = Int(tag) & (@slots.size - 1)
  while @slots[at].number != no_number {
    slot = @slots[at]
    if slot.tag == tag and name.equals(@names.at(slot.number)) { return slot.number }
    at = (at + 1) & (@slots.size - 1)
  }

  @add(name, tag)
}

// The table is kept sparse, so that a first try rarely fails.
fn Numbering.add(edit self, name: Name, tag: u32) -> u32 {
  number = u32(@names.count())
  @names.push(name)
  if 4 * @names.count() > @slots.size {
    for slot in replace(edit @slots, List.filled(4 * @slots.size, Slot {})) {
      if slot.number != no_number { @place(slot) }
    }
  }

  @place(Slot { tag, number })
  number
}

fn Numbering.place(edit self, slot: Slot) {
  var at = Int(slot.tag) & (@slots.size - 1)
  while @slots[at].number != no_number { at = (at + 1) & (@slots.size - 1) }
  @slots[at] = slot
}

// Each has a byte that UTF-8 never uses, so no name can cancel one and make a product 0.
const salts: [u64; 6] = [
  0xff1d_6478_bd64_2f2d,
  0xe703_7ed1_a0ff_28db,
  0x8ebc_6af0_ff88_c6e3,
  0x5899_65ff_7537_4cc3,
  0x1d8e_ff27_c47d_124f,
  0xa0ff_4bb8_a4d5_96c9,
]

// This takes the same steps for any name of 8 to 48 bytes, since a branch on the size would often
// be mispredicted. A word that would pass the name's end is replaced by its last eight bytes.
pub inline fn hash(name: [u8]) -> u64 {
  var state = u64(name.size)
  if name.size < 8 {
    state ^= mix(name.load_le64_padded() ^ salts[0], salts[1])
  } else {
    var at: Size = 0
    loop {
      for k in 0..3 {
        state ^= mix(
          name.load_le64(min(at + 16 * k, name.size - 8)) ^ salts[2 * k],
          name.load_le64(min(at + 16 * k + 8, name.size - 8)) ^ salts[2 * k + 1],
        )
      }

      at += 48
      if at >= name.size { break }
      state = mix(state, salts[3])
    }
  }

  mix(state, salts[2])
}

inline fn mix(a: u64, b: u64) -> u64 { a.mul_high(b) ^ (a *% b) }
