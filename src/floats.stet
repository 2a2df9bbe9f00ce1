// Exact division of whole numbers in floats, since vector units can't divide integers.
import ./quantities { Count, max_count }

// These divide a whole number by another, given its inverse, since multiplying is much quicker. The
// half keeps the true quotient further from any whole number than the errors reach.
pub inline fn floor_times(whole: F64, inverse: F64) -> F64 { ((whole + 0.5) * inverse).floor() }
pub inline fn ceil_times(whole: F64, inverse: F64) -> F64 { ((whole - 0.5) * inverse).ceil() }

// A negative number is a surplus, and counts as 0. No target is as large as max_count.
pub inline fn to_count(whole: F64) -> Count { i32(whole.to_int_clamped(0, max_count)) }

const max_whole = 50_000_000_000_000
const max_divisor = 1_000_000_000

// A proof allows for rounding in every product, so a dividend only has to be this close.
pub spec fn is_near(x: F64, whole: Int) -> Bool {
  -max_whole <= whole <= max_whole and x.abs() <= 1e14 and (x - F64(whole)).abs() <= 0.125
}

pub proof fn floor_is_exact(x: F64, whole: Int, divisor: Int) {
  require is_near(x, whole), 1 <= divisor <= max_divisor
  claim floor_times(x, 1.0 / F64(divisor)) == F64(whole.floor_div(divisor))

  found = floor_times(x, 1.0 / F64(divisor))
  prove found.abs() <= 2e14
  quotient = found.to_int_clamped()
  prove found == F64(quotient)
  prove quotient * divisor <= whole
  prove whole < (quotient + 1) * divisor
  prove quotient == whole.floor_div(divisor)
}

pub proof fn ceil_is_exact(x: F64, whole: Int, divisor: Int) {
  require is_near(x, whole), 1 <= divisor <= max_divisor
  claim ceil_times(x, 1.0 / F64(divisor)) == F64(whole.ceil_div(divisor))

  found = ceil_times(x, 1.0 / F64(divisor))
  prove found.abs() <= 2e14
  quotient = found.to_int_clamped()
  prove found == F64(quotient)
  prove (quotient - 1) * divisor < whole
  prove whole <= quotient * divisor
  prove quotient == whole.ceil_div(divisor)
}
