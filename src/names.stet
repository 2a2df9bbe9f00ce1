// A list of names in one buffer, so that a million of them don't need a million allocations.

pub type Names { bytes: List<u8> = [], ends: List<Size> = [] }

pub fn Names.new() -> Names { Names {} }

pub fn Names.count(self) -> Size { @ends.size }

pub fn Names.push(edit self, name: [u8]) {
  @bytes.extend(name)
  @ends.push(@bytes.size)
}

pub fn Names.at(self, index: Int) -> [u8] {
  start = if index == 0 { 0 } else { @ends[index - 1] }
  @bytes[start..@ends[index]]
}

test "names come back as they went in" (given: List<List<u8>>) {
  var names = Names()
  for name in given { names.push(name) }
  expect List.filled_by(names.count(), i => copy names.at(i)) == given
}
