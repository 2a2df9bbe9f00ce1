// A hash of names that vector lanes can work out. Its top bits are the well-mixed ones.
import masks
import cpu/simd
import cpu/simd512
import ./items { run_size }
import ./stock_file { Cells }

const first_salt: u64 = 0xe703_7ed1_a0b4_28db
const multiplier: u64 = 0x9e37_79b9_7f4a_7c15

pub fn of(name: [u8]) -> u64 {
  var sum: u64 = 0, salt = first_salt
  for word in name.chunks(8) {
    sum +%= term(word.load_le64_padded(), salt)
    salt = stir(salt)
  }

  stir(sum +% u64(name.size))
}

inline fn term(word: u64, salt: u64) -> u64 {
  ((word ^ salt) & 0xffff_ffff) * ((word ^ salt) >> 32) +% word.rotate_left(32)
}

inline fn stir(n: u64) -> u64 { (n ^ (n >> 32)) *% multiplier }

const lane_count = 16

// Hashes the first `count` cells. The text has to go on for a word after each.
pub simd fn of_cells(text: [u8], cells: Cells, count: Size, edit hashes: [u64; run_size]) {
  require count <= run_size

  // A run this short usually has a very long line, for which most lanes would be idle.
  if count < 4 {
    for row in 0..count { hashes[row] = of(cells.at(text, row).bytes()) }
    return
  }

  simd512.enable()
  simd.enable_gathers()
  for group in 0..count.ceil_div(lane_count) {
    first = group * lane_count
    var at = [Size(0); lane_count], end = [Size(0); lane_count], size = [Size(0); lane_count]
    for k in 0..lane_count { end[k] = cells.end[first + k] }
    for k in 0..lane_count { at[k] = cells.start[first + k] }
    for k in 0..lane_count {
      end[k] = if first + k < count { end[k] } else { 0 }
      at[k] = min(at[k], end[k])
      size[k] = end[k] - at[k]
    }

    var sums = [u64(0); lane_count], salt = first_salt
    while masks.bitmask_x16(k => at[k] < end[k]) != 0 {
      var words = [u64(0); lane_count]
      for k in 0..lane_count { words[k] = text.load_le64(at[k]) }
      for k in 0..lane_count {
        bits = u64.wrap(end[k] - at[k]) <<% 3
        word = words[k] & ~(if bits < 64 { u64.max_value() <<% Int(bits) } else { 0 })
        sums[k] +%= if at[k] < end[k] { term(word, salt) } else { 0 }
        at[k] = min(at[k] + 8, end[k])
      }

      salt = stir(salt)
    }

    for k in 0..lane_count { hashes[first + k] = stir(sums[k] +% u64.wrap(size[k])) }
  }
}
