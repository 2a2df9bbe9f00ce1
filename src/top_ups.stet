// How far one item's order can go beyond a full one, to help reach its supplier's minimum.
must not panic

import ./items { Item, Policy, Rate, TopUpDays, max_top_up_days, never_spoils }
import ./quantities { Count, Need, full_level }

// The levels go on past `full_level`, with one more for each day of top-up.
pub type ExtendedLevel = Int where 0 <= it <= last_level

pub const last_level = full_level + max_top_up_days

pub data TopUp {
  daily_demand: Rate = 0,
  most_cases: Count = 0,  // the most that fit within the policy's top-up days and the shelf life
}

pub fn assess(item: Item, policy: Policy) -> TopUp {
  // Each day's aim is rounded up, but this cap is rounded down, since a case can last for months.
  need = quantities.assess(item, policy)
  most_units = need.target(full_level) + item.daily_demand * policy.top_up_days / 1000
  fitting_cases = max(most_units - need.stock, 0) / item.case_size
  TopUp {
    daily_demand: item.daily_demand,
    most_cases: i32(quantities.within_shelf_life(item, fitting_cases)),
  }
}

inline fn cases_for_days(need: Need, daily_demand: Rate, days: TopUpDays) -> Int {
  aim = need.target(full_level) + (daily_demand * days).ceil_div(1000)
  quantities.cases_to_cover(aim - need.stock, need.case_size)
}

// Returns an item's whole order at a level.
pub inline fn cases(need: Need, top_up: TopUp, level: ExtendedLevel) -> Count {
  if level <= full_level { return need.cases(level) }

  // With no full order, either its stock covers its target, or not even one case would keep.
  full = need.cases(full_level)
  if full == 0 { return 0 }
  wanted = cases_for_days(need, top_up.daily_demand, level - full_level)
  max(full, i32(min(wanted, Int(top_up.most_cases))))
}

// The search for the level that reaches a minimum relies on this.
pub proof fn higher_levels_never_order_less(
  need: Need,
  top_up: TopUp,
  low: ExtendedLevel,
  high: ExtendedLevel,
) {
  require low <= high
  claim cases(need, top_up, low) <= cases(need, top_up, high)

  quantities.lower_levels_never_order_more(need, min(low, full_level), min(high, full_level))
}

// What a top-up day means for one item, in the terms of the stock file.
pub proof fn top_ups_keep_the_rules(item: Item, policy: Policy, day: TopUpDays) {
  spec need = quantities.assess(item, policy)
  spec order = cases(need, assess(item, policy), full_level + day)
  spec stock = item.on_hand + item.on_order
  spec target = need.demand + need.cushion

  // It never orders an item whose stock covers its target, or anything that would spoil.
  claim if stock >= target { order == 0 }
  claim order == 0 or sells_in_time(item, order)

  // Beyond a full order, it never buys further ahead than the policy allows.
  claim order <= need.full_cases or is_within_top_up_days(item, policy, order)

  // Within those limits, it's the fewest cases that reach the aim, in thousandths of a unit.
  spec aim = target * 1000 + item.daily_demand * min(day, policy.top_up_days)
  claim order == 0 or (stock + (order - 1) * item.case_size) * 1000 < aim
  claim stock >= target
    or (stock + order * item.case_size) * 1000 >= aim
    or not sells_in_time(item, order + 1)
    or not is_within_top_up_days(item, policy, order + 1)

  // Those limits never cut into the full order.
  claim order >= need.full_cases
}

// Whether these cases sell within their shelf life, even after all the older stock.
pub spec fn sells_in_time(item: Item, order: Int) -> Bool {
  units = order * item.case_size
  item.shelf_days == never_spoils
    or (units * 1000 <= item.daily_demand * item.shelf_days
      and (item.on_hand + item.on_order + units) * 1000
        <= item.daily_demand * (item.lead_days + item.shelf_days))
}

// Whether the stock and these cases are at most the full target plus the top-up days' demand.
pub spec fn is_within_top_up_days(item: Item, policy: Policy, order: Int) -> Bool {
  need = quantities.assess(item, policy)
  (item.on_hand + item.on_order + order * item.case_size) * 1000
    <= (need.demand + need.cushion) * 1000 + item.daily_demand * policy.top_up_days
}
