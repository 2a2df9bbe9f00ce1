import masks

// Visits each number below `count` that passes the test. The tests are done a block at a time, so
// they can be vectorized, and cost no mispredicted branch.
pub inline fn each_where(count: Size, test: fn(Size) -> Bool, visit: fn(Size)) {
  for first in 0..count by 64 {
    var passed: u64 = 0
    if first + 64 <= count {
      passed = masks.bitmask_x64(k => test(first + k))
    } else {
      for k in 0..count - first { passed |= u64(test(first + k)) << k }
    }

    while passed != 0 {
      visit(first + passed.trailing_zeros())
      passed = masks.clear_first_set_bit(passed)
    }
  }
}

test "it visits the numbers that pass, in order" (pattern: u64, count: u8) {
  var visited = List<Size>()
  each_where(count, i => (pattern >> (i % 61)) & 1 == 1, i => visited.push(i))
  expect visited == List.filled_by(count, i => Size(i)).filter(i => (pattern >> (i % 61)) & 1 == 1)
}
