import masks

// Adds a label for each number below `count` that passes the test. The tests are done a block at a
// time, so they can be vectorized, and cost no mispredicted branch.
pub inline fn select<T: Plain>(
  count: Size,
  test: fn(Size) -> Bool,
  label: fn(Size) -> T,
  edit found: List<T>,
) {
  claim identical(found, old found + range_list(0, count).filter(n => test(n)).map(n => label(n)))

  var first: Size = 0
  spec var passing = List<Int>()
  while first < count {
    invariant first <= count and is_list_of(passing, first, range_list(0, count).map(n => test(n)))
    invariant identical(found, old found + passing.map(n => label(n)))

    size = min(count - first, 64)
    var passed = mask_where(size, k => test(first + k))
    spec var from = 0
    while passed != 0 {
      invariant 0 <= from <= size
      invariant every k in 0..64 { has_bit(passed, k) == (from <= k < size and test(first + k)) }
      invariant is_list_of(passing, first + from, range_list(0, count).map(n => test(n)))
      invariant identical(found, old found + passing.map(n => label(n)))

      at = masks.first_set_bit(passed)
      prove from <= at < size and test(first + at)
      prove every n in first + from..first + at { not has_bit(passed, n - first) and not test(n) }
      proof skip(passing, first + from, first + at, range_list(0, count).map(n => test(n)))
      found.push(label(first + at))
      passed = masks.clear_first_set_bit(passed)
      spec passing = passing + [first + at]
      spec from = at + 1
    }

    prove every n in first + from..first + size { not has_bit(passed, n - first) and not test(n) }
    proof skip(passing, first + from, first + size, range_list(0, count).map(n => test(n)))
    first += size
  }

  proof filter_same(
    range_list(0, count),
    n => test(n),
    n => range_list(0, count).map(k => test(k)).get(n) == true,
  )
}

// Whether these are all the numbers below `end` that pass.
spec fn is_list_of(numbers: [Int], end: Int, passes: [Bool]) -> Bool {
  opaque

  claim if result {
    every n in numbers { 0 <= n < end }
  }

  numbers == range_list(0, end).filter(n => passes.get(n) == true)
}

proof fn skip(numbers: [Int], from: Int, to: Int, passes: [Bool]) {
  require 0 <= from <= to <= passes.size, is_list_of(numbers, from, passes)
  require every n in from..to { not passes[n] }
  claim is_list_of(numbers, to, passes)
  claim if passes.get(to) == true { is_list_of(numbers + [to], to + 1, passes) }
}

inline fn mask_where(size: Size, test: fn(Size) -> Bool) -> u64 {
  require size <= 64
  claim every k in 0..64 { has_bit(result, k) == (k < size and test(k)) }

  if size == 64 { return masks.bitmask_x64(k => test(k)) }
  var passed: u64 = 0
  for k in 0..size {
    invariant every j in 0..64 { has_bit(passed, j) == (j < k and test(j)) }

    passed |= u64(test(k)) << k
  }

  passed
}

test "it selects the numbers that pass, in order" (pattern: u64, count: u8) {
  var found = List<Size>()
  select(count, i => (pattern >> (i % 61)) & 1 == 1, i => i, edit found)
  expect found == List.filled_by(count, i => Size(i)).filter(i => (pattern >> (i % 61)) & 1 == 1)
}
