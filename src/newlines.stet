// Turns a mask of a block's LFs into a list of their places.
part of stock_file

// How many LFs come before this place.
spec fn newline_count(text: [u8], end: Int) -> Int {
  if not (0 < end <= text.size) { return 0 }
  newline_count(text, end - 1) + Int(text[end - 1] == '\n')
}

// Whether `places` starts with those of the text's first `count` LFs, so that no line is left out.
spec fn are_newlines(places: [u32], count: Int, text: [u8]) -> Bool {
  count <= places.size and every n in 0..count {
    text.get(places[n]) == '\n' and newline_count(text, places[n]) == n
  }
}

// Adds the places of a block's LFs to those that were found before it, and returns how many in all.
inline fn add_newlines(
  edit places: [u32; run_size + block_size + 2],
  found: Size,
  at: Size,
  mask: u64,
  text: ProofOnly<List<u8>>,
) -> Size {
  require found <= run_size, at <= window_size
  proved require has_newlines_from(mask, text, at, 0)
  proved require found == newline_count(text, at) and are_newlines(places, found, text)
  claim result == newline_count(text, at + block_size) and are_newlines(places, result, text)

  // Most blocks end one or two lines, and it's quicker to store two places than to ask.
  next = found + mask.count_ones()
  var left = mask
  spec var from = 0
  for i in 0..2 {
    invariant next - left.count_ones() == newline_count(text, at + from)
    invariant next - left.count_ones() == found + i or (left == 0 and next <= found + i)

    proof first_newline(left, text, at, from)
    places[found + i] = u32(at + left.trailing_zeros())
    spec from = if left == 0 { from } else { left.trailing_zeros() + 1 }
    left = masks.clear_first_set_bit(left)
  }

  while left != 0 {
    invariant next - left.count_ones() == newline_count(text, at + from)
    invariant are_newlines(places, next - left.count_ones(), text)

    proof first_newline(left, text, at, from)
    places[next - left.count_ones()] = u32(at + left.trailing_zeros())
    spec from = left.trailing_zeros() + 1
    left = masks.clear_first_set_bit(left)
  }

  proof first_newline(left, text, at, from)
  next
}

// Whether the mask has a bit for just those LFs in the block at `at` that are at `from` or later.
spec fn has_newlines_from(mask: u64, text: [u8], at: Int, from: Int) -> Bool {
  opaque

  0 <= at <= text.size - block_size
    and 0 <= from <= block_size
    and every k in 0..block_size { has_bit(mask, k) == (k >= from and text[at + k] == '\n') }
}

proof fn first_newline(mask: u64, text: [u8], at: Int, from: Int) {
  require has_newlines_from(mask, text, at, from)

  spec first = mask.trailing_zeros()
  spec rest = masks.clear_first_set_bit(mask)
  claim newline_count(text, at + first) == newline_count(text, at + from)
  claim if mask != 0 {
    text.get(at + first) == '\n'
      and newline_count(text, at + first + 1) == newline_count(text, at + from) + 1
      and has_newlines_from(rest, text, at, first + 1)
      and rest.count_ones() == mask.count_ones() - 1
  }
}
