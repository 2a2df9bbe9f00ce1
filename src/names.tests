// Names often repeat, or differ only in their size or their last byte, on both sides of a block.
fn name_from(bits: u8) -> List<u8> {
  concat(["x".repeat([0, 7, 62, 63, 64, 130, 131, 200][Int(bits % 8)]), [bits / 8 % 4]])
}

fn padded(name: [u8], filler: u8) -> List<u8> { concat([name, List.filled(block_size, filler)]) }

test "names come back as they went in" (given: List<List<u8>>, long: List<u8>) {
  var names = Names()
  for batch in [given, long.map(name_from), [List.filled(each(65_535, 65_536), u8(7))] + given] {
    for name in batch {
      names.push(Name { padded: padded(name, 1), size: name.size })
    }

    moved = names.move_out()
    expect List.filled_by(batch.size, i => copy moved.at(i).bytes()) == batch
  }
}

test "names are equal only if their bytes are" (a: u8, b: u8) {
  (x, y) = (name_from(a), name_from(each(a, a ^ 1, a ^ 8, b)))
  expect Name { padded: padded(x, 'x'), size: x.size }.equals(Name {
    padded: padded(y, 0),
    size: y.size,
  }) == (x == y)
}

test "a name keeps its number, and no other has it" (given: List<u8>) {
  var numbering = Numbering(), seen = List<List<u8>>()
  for bits in given {
    name = name_from(bits)
    seen.push_unique(name)
    expect seen.find(name) == Int(
      numbering.number(Name { padded: padded(name, bits), size: name.size }, u64(bits % 4) << 62)
    )
  }
}

test "a name isn't taken for one that it starts with, even if their hashes are the same" {
  padded = "abc".repeat(block_size).bytes
  var numbering = Numbering()
  sizes = each([2, 3, 2, 3], [3, 2, 3, 2])
  expect sizes.map(size => numbering.number(Name { padded, size }, 0)) == [0, 1, 0, 1]
}
