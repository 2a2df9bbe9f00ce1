// The arithmetic of quantities.stet for many items at once, one in each vector lane.
//
// Vector units can't divide integers, so the lanes are floats that hold whole numbers. The ranges
// in items.stet keep those below 2^53. There sums and products are exact, and a quotient or a
// square root is never rounded onto a whole number, so its floor and ceiling are exact too.
import masks
import cpu/simd512
import ./items { CaseSize, Items, Policy, Price, max_price, never_spoils, run_size }
import ./quantities { Count, Level, Need, max_count }
import ./risks

// A list of Needs, stored as a column for each field.
pub type Needs {
  stock: List<Count> = [],
  lead_demand: List<Count> = [],
  demand: List<Count> = [],
  cushion: List<Count> = [],
  full_cases: List<Count> = [],
  case_size: List<CaseSize> = [],
  pub readonly case_price: List<Price> = [],
  pub readonly lowest_price: Price = max_price,
}
  where stock.size == case_price.size,
    lead_demand.size == case_price.size,
    demand.size == case_price.size,
    cushion.size == case_price.size,
    full_cases.size == case_price.size,
    case_size.size == case_price.size

pub fn Needs.new() -> Needs { Needs {} }

pub fn Needs.count(self) -> Size { @case_price.size }

pub inline fn Needs.at(self, index: Int) -> Need {
  require 0 <= index < @count()

  Need {
    stock: @stock[index],
    lead_demand: @lead_demand[index],
    demand: @demand[index],
    cushion: @cushion[index],
    full_cases: @full_cases[index],
    case_size: @case_size[index],
    case_price: @case_price[index],
  }
}

pub inline fn Needs.push(edit self, need: Need) {
  @stock.push(need.stock)
  @lead_demand.push(need.lead_demand)
  @demand.push(need.demand)
  @cushion.push(need.cushion)
  @full_cases.push(need.full_cases)
  @case_size.push(need.case_size)
  @case_price.push(need.case_price)
  @lowest_price = min(@lowest_price, need.case_price)
}

const lane_count = 16

// The Needs of a run of items, but for the fields that are the Items' own.
pub type Run {
  lead_demand: [Count; run_size] = [0; run_size],
  demand: [Count; run_size] = [0; run_size],
  cushion: [Count; run_size] = [0; run_size],
  full_cases: [Count; run_size] = [0; run_size],
  pub readonly short_rows: List<u8> = [],  // the items whose stock is below their whole target
}

pub fn Run.new() -> Run { Run {} }

pub inline fn Run.at(self, items: Items, row: Size) -> Need {
  require row < run_size

  Need {
    stock: items.on_hand[row] + items.on_order[row],
    lead_demand: @lead_demand[row],
    demand: @demand[row],
    cushion: @cushion[row],
    full_cases: @full_cases[row],
    case_size: items.case_size[row],
    case_price: items.case_price[row],
  }
}

// Works out each item's demand, its cushion and its order if money were no object.
pub simd fn Run.assess(edit self, items: Items, count: Size, policy: Policy) {
  require count <= run_size
  tested claim every row in 0..count { @at(items, row) == quantities.assess(items.at(row), policy) }
  tested claim every row in 0..run_size {
    @short_rows.has(u8(row))
      == (row < count and quantities.assess(items.at(row), policy).is_short())
  }

  simd512.enable()
  safety_factor = F64(policy.safety_factor)
  review_days = F64(policy.review_days)
  for row in 0..count.round_up(lane_count) {
    item = items.at(row)
    rate = F64(item.daily_demand)
    held = F64(item.on_hand + item.on_order)
    days = F64(item.lead_days) + review_days
    per_case = 1.0 / F64(item.case_size)
    root = (days * 10_000.0).sqrt().floor()
    spread = (safety_factor * F64(item.demand_sd) * root / 10_000.0).ceil()
    expected = ceil_times(rate * days, 0.001)
    target = ceil_times(rate * days + spread, 0.001)
    wanted = ceil_times(target - held, per_case)

    sold_by_delivery = rate * F64(item.lead_days)
    sellable = rate * F64(item.shelf_days) - at_least_zero(held * 1000.0 - sold_by_delivery)
    fresh = floor_times(floor_times(sellable, 0.001), per_case)

    @lead_demand[row] = to_count(ceil_times(sold_by_delivery, 0.001))
    @demand[row] = to_count(expected)
    @cushion[row] = to_count(target - expected)
    @full_cases[row] =
      to_count(if item.shelf_days != never_spoils and fresh < wanted { fresh } else { wanted })
  }

  @short_rows.clear()
  for first in 0..count by 64 {
    var short = masks.bitmask_x64(k => (first + k < count) & @at(items, first + k).is_short())
    while short != 0 {
      @short_rows.push(u8(first + short.trailing_zeros()))
      short = masks.clear_first_set_bit(short)
    }
  }
}

// These divide a whole number below 2^50 by another, given its inverse, since multiplying is much
// quicker. The half keeps the true quotient further from any whole number than the errors reach.
inline fn floor_times(whole: F64, inverse: F64) -> F64 { ((whole + 0.5) * inverse).floor() }
inline fn ceil_times(whole: F64, inverse: F64) -> F64 { ((whole - 0.5) * inverse).ceil() }

// Returns each item's order at this level.
pub simd fn Needs.cases(self, level: Level) -> List<Count> {
  claim result.size == @count()
  tested claim every i, cases in result { cases == @at(i).cases(level) }

  simd512.enable()
  var cases: List<Count> = List.filled(@count(), 0)
  for i in 0..@count() { cases[i] = lane_cases(@at(i), level) }
  cases
}

// Returns what those orders cost, in cents.
pub simd fn Needs.cost(self, level: Level) -> i128 {
  tested claim result == range_list(0, @count()).sum(i => @at(i).cases(level) * @case_price[i])

  // One order can cost nearly 2^61, so the two halves of each cost are added separately. Neither
  // sum can wrap in fewer than 2^32 items.
  require @count() < 1 << 32

  simd512.enable()
  var low: u64 = 0, high: u64 = 0
  for i in 0..@count() {
    cost = u64(u32(lane_cases(@at(i), level))) * u64(u32(@case_price[i]))
    low +%= cost & 0xffff_ffff
    high +%= cost >> 32
  }

  i128(high) * (1 << 32) + low
}

// Returns whether `money` pays for any case that a full order has and `cases` lacks.
pub simd fn Needs.can_add_case(self, cases: [Count], money: Int) -> Bool {
  require cases.size == @count()

  simd512.enable()
  var found = 0
  for i, price in @case_price { found += Int((cases[i] < @full_cases[i]) & (price <= money)) }
  found > 0
}

// Returns how many items these orders leave at risk.
pub simd fn Needs.risk_count(self, cases: [Count]) -> Size {
  require cases.size == @count()
  tested claim result
    == range_list(0, @count()).count(i => risks.risk(@at(i), cases[i]) is not none)

  simd512.enable()
  var count = 0
  for i in 0..@count() {
    need = @at(i)
    covered = Int(need.stock) + Int(cases[i]) * need.case_size
    count += Int((need.stock < need.lead_demand) | (covered < Int(need.demand) + need.cushion))
  }

  count
}

inline fn lane_cases(need: Need, level: Level) -> Count {
  demand = ceil_times(F64(need.demand) * F64(quantities.demand_percent(level)), 0.01)
  cushion = ceil_times(F64(need.cushion) * F64(quantities.cushion_percent(level)), 0.01)
  shortfall = demand + cushion - F64(need.stock)
  min(to_count((shortfall / F64(need.case_size)).ceil()), need.full_cases)
}

inline fn at_least_zero(x: F64) -> F64 {
  if x > 0.0 { x } else { 0.0 }
}

// A negative number is a surplus, and counts as 0. No target is as large as max_count.
inline fn to_count(whole: F64) -> Count { i32(whole.to_int_clamped(0, max_count)) }
