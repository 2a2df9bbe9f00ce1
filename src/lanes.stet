// The arithmetic of quantities.stet for many items at once, one in each vector lane.
//
// Vector units can't divide integers, so the lanes are floats that hold whole numbers. The ranges
// in items.stet keep those below 2^53. There sums and products are exact, and a quotient or a
// square root is never rounded onto a whole number, so its floor and ceiling are exact too.
import ./items { CaseSize, Item, Policy, Price, never_spoils }
import ./quantities { Count, Level, Need, max_count }

// A list of Needs, stored as a column for each field.
pub type Needs {
  stock: List<Count>,
  lead_demand: List<Count>,
  demand: List<Count>,
  cushion: List<Count>,
  full_cases: List<Count>,
  case_size: List<CaseSize>,
  pub readonly case_price: List<Price>,
}
  where stock.size == case_price.size,
    lead_demand.size == case_price.size,
    demand.size == case_price.size,
    cushion.size == case_price.size,
    full_cases.size == case_price.size,
    case_size.size == case_price.size

pub fn Needs.count(self) -> Size { @case_price.size }

pub fn Needs.at(self, index: Int) -> Need {
  require 0 <= index < @count()

  Need {
    stock: @stock[index],
    lead_demand: @lead_demand[index],
    demand: @demand[index],
    cushion: @cushion[index],
    full_cases: @full_cases[index],
    case_size: @case_size[index],
    case_price: @case_price[index],
  }
}

// Works out each item's demand, its cushion and its order if money were no object.
pub simd fn assess(items: [Item], policy: Policy) -> Needs {
  tested claim result.count() == items.size
  tested claim every i, item in items { result.at(i) == quantities.assess(item, policy) }

  var stock: List<Count> = List.filled(items.size, 0)
  var lead_demand: List<Count> = List.filled(items.size, 0)
  var demand: List<Count> = List.filled(items.size, 0)
  var cushion: List<Count> = List.filled(items.size, 0)
  var full_cases: List<Count> = List.filled(items.size, 0)
  var case_size: List<CaseSize> = List.filled(items.size, 1)
  var case_price: List<Price> = List.filled(items.size, 1)
  safety_factor = F64(policy.safety_factor)
  review_days = F64(policy.review_days)

  for i, item in items {
    rate = F64(item.daily_demand)
    held = F64(item.on_hand + item.on_order)
    days = F64(item.lead_days) + review_days
    root = (days * 10_000.0).sqrt().floor()
    spread = (safety_factor * F64(item.demand_sd) * root / 10_000.0).ceil()
    expected = (rate * days / 1000.0).ceil()
    target = ((rate * days + spread) / 1000.0).ceil()
    wanted = ((target - held) / F64(item.case_size)).ceil()

    sold_by_delivery = rate * F64(item.lead_days)
    sellable = rate * F64(item.shelf_days) - at_least_zero(held * 1000.0 - sold_by_delivery)
    fresh = (sellable / (F64(item.case_size) * 1000.0)).floor()

    stock[i] = item.on_hand + item.on_order
    lead_demand[i] = to_count((sold_by_delivery / 1000.0).ceil())
    demand[i] = to_count(expected)
    cushion[i] = to_count(target - expected)
    full_cases[i] =
      to_count(if item.shelf_days != never_spoils and fresh < wanted { fresh } else { wanted })
    case_size[i] = item.case_size
    case_price[i] = item.case_price
  }

  Needs { stock, lead_demand, demand, cushion, full_cases, case_size, case_price }
}

// Returns each item's order at this level.
pub simd fn Needs.cases(self, level: Level) -> List<Count> {
  claim result.size == @count()
  tested claim every i, cases in result { cases == @at(i).cases(level) }

  var cases: List<Count> = List.filled(@count(), 0)
  for i in 0..@count() { cases[i] = lane_cases(@at(i), level) }
  cases
}

// Returns what those orders cost, in cents.
pub simd fn Needs.cost(self, level: Level) -> i128 {
  tested claim result == range_list(0, @count()).sum(i => @at(i).cases(level) * @case_price[i])

  // One order can cost nearly 2^61, so the two halves of each cost are added separately. Neither
  // sum can wrap in fewer than 2^32 items.
  require @count() < 1 << 32

  var low: u64 = 0, high: u64 = 0
  for i in 0..@count() {
    cost = u64(u32(lane_cases(@at(i), level))) * u64(u32(@case_price[i]))
    low +%= cost & 0xffff_ffff
    high +%= cost >> 32
  }

  i128(high) * (1 << 32) + low
}

// Returns whether `money` pays for any case that a full order has and `cases` lacks.
pub simd fn Needs.can_add_case(self, cases: [Count], money: Int) -> Bool {
  require cases.size == @count()

  var found = 0
  for i, price in @case_price { found += Int((cases[i] < @full_cases[i]) & (price <= money)) }
  found > 0
}

inline fn lane_cases(need: Need, level: Level) -> Count {
  demand = (F64(need.demand) * F64(quantities.demand_percent(level)) / 100.0).ceil()
  cushion = (F64(need.cushion) * F64(quantities.cushion_percent(level)) / 100.0).ceil()
  shortfall = demand + cushion - F64(need.stock)
  min(to_count((shortfall / F64(need.case_size)).ceil()), need.full_cases)
}

inline fn at_least_zero(x: F64) -> F64 {
  if x > 0.0 { x } else { 0.0 }
}

// A negative number is a surplus, and counts as 0. No target is as large as max_count.
inline fn to_count(whole: F64) -> Count { i32(whole.to_int_clamped(0, max_count)) }
