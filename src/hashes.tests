test "every byte of a name counts in its hash, and so does its size" {
  var seen = Set<u64>(), count = 0
  for size in 1..=100 {
    for changed in 0..=size {
      seen.add(of(List.filled_by(size, i => if i == changed { u8('b') } else { 'a' })) >> 24)
      count += 1
    }
  }

  expect seen.size == count
}

test "the lanes give the plain hashes" (given: List<List<u8>>, copies: u8) {
  names = given.repeat(copies % 32).first_items(run_size).list()
  var text = List<u8>(), found = [u64(0); run_size]

  // The spare cells are left from a longer text.
  var cells = Cells { start: [1 << 30; run_size], end: [1 << 31; run_size] }
  for row, name in names {
    (cells.start[row], cells.end[row]) = (text.size, text.size + name.size)
    text.extend(name)
  }

  of_cells(text + List.filled(8, u8(',')), cells, names.size, edit found)
  expect found[..names.size] == names.map(name => of(name))
}
