// How much of one item to order, in plain integer arithmetic. This is the definition.
must not panic

import ./items { CaseSize, Item, Policy, Price, never_spoils }

// This has room for the largest target, and a year's top-up.
pub const max_count = 2_100_000_000

pub type Count = i32 where 0 <= it <= max_count

// How far the targets are funded. Each level up to `demand_level` adds 1% of the expected demand,
// and each one after that adds 1% of the cushions.
pub type Level = Int where 0 <= it <= full_level

pub const demand_level = 100  // all of the demand, and no cushion
pub const full_level = 200    // the whole target

pub type Percent = Int where 0 <= it <= 100

pub fn demand_percent(level: Level) -> Percent { min(level, demand_level) }
pub fn cushion_percent(level: Level) -> Percent { max(level - demand_level, 0) }

// All that's known about an item's order before the budget is considered.
pub data Need {
  stock: Count,        // units on hand and on the way
  lead_demand: Count,  // units that should sell before today's order can arrive
  demand: Count,       // units that should sell before the next order can arrive
  cushion: Count,      // units to hold beyond that
  lead_gap: Count,     // units that open orders lack, from when the stock spoils until delivery
  gap: Count,          // likewise, until the next delivery
  full_cases: Count,   // the order if money were no object
  case_size: CaseSize,
  case_price: Price,
}

// Whether `whole` is the least whole number that's at least `parts / scale`.
spec fn rounds_up(whole: Int, parts: Int, scale: Int) -> Bool {
  (whole - 1) * scale < parts <= whole * scale
}

pub fn assess(item: Item, policy: Policy) -> Need {
  claim result.stock == item.on_hand + item.on_order
  claim result.case_size == item.case_size and result.case_price == item.case_price

  // Each is README.md's formula, rounded up to a unit just once.
  spec days_to_cover = item.lead_days + policy.review_days
  claim rounds_up(result.lead_demand, item.daily_demand * item.lead_days, 1000)
  claim rounds_up(result.demand, item.daily_demand * days_to_cover, 1000)
  claim rounds_up(
    result.demand + result.cushion,
    item.daily_demand * days_to_cover * 10_000
      + policy.safety_factor * item.demand_sd * (days_to_cover * 10_000).isqrt(),
    10_000_000,
  )

  // A full order has no case that the whole target can do without.
  claim result.full_cases == 0
    or result.stock + (result.full_cases - 1) * item.case_size < result.demand + result.cushion

  stock = Int(item.on_hand) + item.on_order
  days = item.lead_days + policy.review_days

  // These two are in thousandths of a unit, and are added before they're rounded up.
  expected = item.daily_demand * days
  spread = (policy.safety_factor * item.demand_sd * root_in_hundredths(days)).ceil_div(10_000)
  demand = expected.ceil_div(1000)
  target = (expected + spread).ceil_div(1000)

  cases = within_shelf_life(item, cases_to_cover(target - stock, item.case_size))

  Need {
    stock: i32(stock),
    lead_demand: i32((Int(item.daily_demand) * item.lead_days).ceil_div(1000)),
    demand: i32(demand),
    cushion: i32(target - demand),
    lead_gap: i32(gap_after_spoiling(item, item.lead_days)),
    gap: i32(gap_after_spoiling(item, days)),
    full_cases: i32(cases),
    case_size: item.case_size,
    case_price: item.case_price,
  }
}

fn root_in_hundredths(days: Int) -> Int {
  require 0 <= days <= 1364
  claim 0 <= result <= 3693

  (days * 10_000).isqrt()
}

pub fn within_shelf_life(item: Item, cases: Int) -> Int {
  if item.shelf_days == never_spoils { return cases }
  min(cases, sellable_units(item) / item.case_size)
}

// Returns how many new units can sell before they spoil. Older stock sells first.
fn sellable_units(item: Item) -> Int {
  rate = Int(item.daily_demand)
  left_at_delivery = max((Int(item.on_hand) + item.on_order) * 1000 - rate * item.lead_days, 0)
  max(rate * item.shelf_days - left_at_delivery, 0) / 1000
}

// Stock on hand is gone after its shelf life. Returns how many more units than the open orders
// should sell from then until this many days from now.
fn gap_after_spoiling(item: Item, days: Int) -> Int {
  require 0 <= days <= 1364

  if item.shelf_days == never_spoils { return 0 }
  max((item.daily_demand * max(days - item.shelf_days, 0)).ceil_div(1000) - item.on_order, 0)
}

pub fn cases_to_cover(shortfall: Int, case_size: CaseSize) -> Int {
  max(shortfall, 0).ceil_div(case_size)
}

// Exactly half a case rounds up.
fn nearest_cases(shortfall: Int, case_size: CaseSize) -> Int {
  require shortfall <= 2 * max_count

  (max(shortfall, 0) + case_size / 2) / case_size
}

// Whether the stock is below the whole target, or leaves a gap once it spoils. Only such an item
// can need an order or be at risk.
pub inline fn Need.needs_attention(self) -> Bool { (@stock - @demand < @cushion) | (@gap > 0) }

pub fn Need.target(self, level: Level) -> Int {
  // The demand is only cut once the whole cushion has gone.
  claim if level >= demand_level {
    rounds_up(result - @demand, @cushion * (level - demand_level), 100)
  } else {
    result * 100 <= @demand * level < (result + 1) * 100
  }

  @demand * demand_percent(level) / 100 + (@cushion * cushion_percent(level)).ceil_div(100)
}

pub fn Need.cases(self, level: Level) -> Count {
  claim result <= @full_cases

  // Nothing is ordered when stock on hand and on the way already covers the target.
  claim if @stock >= @target(level) or @stock >= @demand + @cushion { result == 0 }

  // No case is ordered that the target can do without.
  claim if result > 0 { @stock + (result - 1) * @case_size < @target(level) }

  // From the whole demand upward, the target is reached, unless even the full order wouldn't do it.
  spec missing = @target(level) - @stock - result * @case_size
  claim if level >= demand_level { result == @full_cases or missing <= 0 }

  // Below that, the order is the nearest to the target, and half a case rounds up.
  claim if level < demand_level {
    (result == @full_cases or 2 * missing < @case_size)
      and (result == 0 or 2 * missing >= -@case_size)
  }

  shortfall = @target(level) - @stock
  wanted = if level < demand_level {
    nearest_cases(shortfall, @case_size)
  } else {
    cases_to_cover(shortfall, @case_size)
  }

  i32(min(wanted, Int(@full_cases)))
}

// The search for a level that fits the budget relies on these two.
pub proof fn lower_levels_never_order_more(need: Need, low: Level, high: Level) {
  require low <= high
  claim need.cases(low) <= need.cases(high)
  claim need.cases(0) == 0
}
