// A list of names in one buffer, so that a million of them don't need a million allocations.

pub type Names { bytes: List<u8> = [], ends: List<Size> = [] }

pub fn Names.new() -> Names { Names {} }

pub fn Names.count(self) -> Size { @ends.size }

pub fn Names.push(edit self, name: [u8]) {
  @bytes.extend(name)
  @ends.push(@bytes.size)
}

pub fn Names.at(self, index: Int) -> [u8] {
  start = if index == 0 { 0 } else { @ends[index - 1] }
  @bytes[start..@ends[index]]
}

// Each has a byte that UTF-8 never uses, so no name can cancel one and make a product 0.
const salts: [u64; 6] = [
  0xff1d_6478_bd64_2f2d,
  0xe703_7ed1_a0ff_28db,
  0x8ebc_6af0_ff88_c6e3,
  0x5899_65ff_7537_4cc3,
  0x1d8e_ff27_c47d_124f,
  0xa0ff_4bb8_a4d5_96c9,
]

// This takes the same steps for any name of 8 to 48 bytes, since a branch on the size would often
// be mispredicted. A word that would pass the name's end is replaced by its last eight bytes.
pub inline fn hash(name: [u8]) -> u64 {
  var state = u64(name.size)
  if name.size < 8 {
    state ^= mix(name.load_le64_padded() ^ salts[0], salts[1])
  } else {
    var at: Size = 0
    loop {
      for k in 0..3 {
        state ^= mix(
          name.load_le64(min(at + 16 * k, name.size - 8)) ^ salts[2 * k],
          name.load_le64(min(at + 16 * k + 8, name.size - 8)) ^ salts[2 * k + 1],
        )
      }

      at += 48
      if at >= name.size { break }
      state = mix(state, salts[3])
    }
  }

  mix(state, salts[2])
}

inline fn mix(a: u64, b: u64) -> u64 { a.mul_high(b) ^ (a *% b) }

test "every byte of a name counts in its hash, and so does its size" {
  var seen = Set<u64>(), count = 0
  for size in 1..=100 {
    for changed in 0..=size {
      seen.add(hash(List.filled_by(size, i => if i == changed { u8('b') } else { 'a' })) >> 24)
      count += 1
    }
  }

  expect seen.size == count
}

test "names come back as they went in" (given: List<List<u8>>) {
  var names = Names()
  for name in given { names.push(name) }
  expect List.filled_by(names.count(), i => copy names.at(i)) == given
}
