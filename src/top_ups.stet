// How far one item's order can go beyond a full one, to help reach its supplier's minimum.
must not panic

import ./items { Item, Policy, Rate, TopUpDays, max_top_up_days, never_spoils }
import ./quantities { Count, Need, full_level }

// The levels go on past `full_level`, with one more for each day of top-up.
pub type ExtendedLevel = Int where 0 <= it <= last_level

pub const last_level = full_level + max_top_up_days

pub data TopUp {
  daily_demand: Rate = 0,
  most_cases: Count = 0,  // the most that fit within the policy's top-up days and the shelf life
}

pub fn assess(item: Item, policy: Policy) -> TopUp {
  // Each day's aim is rounded up, but this cap is rounded down, since a case can last for months.
  need = quantities.assess(item, policy)
  most_units = need.target(full_level) + item.daily_demand * policy.top_up_days / 1000
  fitting_cases = max(most_units - need.stock, 0) / item.case_size
  TopUp {
    daily_demand: item.daily_demand,
    most_cases: i32(quantities.within_shelf_life(item, fitting_cases)),
  }
}

inline fn cases_for_days(need: Need, daily_demand: Rate, days: TopUpDays) -> Int {
  aim = need.target(full_level) + (daily_demand * days).ceil_div(1000)
  quantities.cases_to_cover(aim - need.stock, need.case_size)
}

// Returns an item's whole order at a level.
pub inline fn cases(need: Need, top_up: TopUp, level: ExtendedLevel) -> Count {
  if level <= full_level { return need.cases(level) }

  // With no full order, either its stock covers its target, or not even one case would keep.
  full = need.cases(full_level)
  if full == 0 { return 0 }
  wanted = cases_for_days(need, top_up.daily_demand, level - full_level)
  max(full, i32(min(wanted, Int(top_up.most_cases))))
}

// The search for the level that reaches a minimum relies on this.
pub proof fn higher_levels_never_order_less(
  need: Need,
  top_up: TopUp,
  low: ExtendedLevel,
  high: ExtendedLevel,
) {
  require low <= high
  claim cases(need, top_up, low) <= cases(need, top_up, high)

  quantities.lower_levels_never_order_more(need, min(low, full_level), min(high, full_level))
}
