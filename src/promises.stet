// What the program promises the buyer, in the terms of the stock file and the suppliers file. The
// prover checks each of these for every input, and none of them ever runs.
import ./items { Item, Policy, TopUpDays, never_spoils }
import ./quantities { Count, Level, demand_level, full_level }
import ./risks { Danger }
import ./top_ups

// Whether these cases sell within their shelf life, even after all the older stock.
pub spec fn sells_in_time(item: Item, order: Int) -> Bool {
  units = order * item.case_size
  item.shelf_days == never_spoils
    or (units * 1000 <= item.daily_demand * item.shelf_days
      and (item.on_hand + item.on_order + units) * 1000
        <= item.daily_demand * (item.lead_days + item.shelf_days))
}

// Whether the stock and these cases are at most the full target plus the top-up days' demand.
pub spec fn is_within_top_up_days(item: Item, policy: Policy, order: Int) -> Bool {
  need = quantities.assess(item, policy)
  (item.on_hand + item.on_order + order * item.case_size) * 1000
    <= (need.demand + need.cushion) * 1000 + item.daily_demand * policy.top_up_days
}

// At the expected demand, the order for any level sells within its shelf life.
pub proof fn nothing_spoils(item: Item, policy: Policy, level: Level) {
  spec cases = quantities.assess(item, policy).cases(level)
  claim cases == 0 or sells_in_time(item, cases)
}

// With enough money, an item gets its whole target, unless one more case wouldn't sell in time.
pub proof fn only_shelf_life_limits_a_full_order(item: Item, policy: Policy) {
  spec need = quantities.assess(item, policy)
  spec cases = need.cases(full_level)
  claim need.stock + cases * item.case_size >= need.demand + need.cushion
    or not sells_in_time(item, cases + 1)
}

// While money is too short for all the demand, none goes on a case that would mostly sit unsold.
// At least half of an order's last case sells before the next delivery, after all the older stock.
pub proof fn scarce_money_buys_what_sells(item: Item, policy: Policy, level: Level) {
  require level < demand_level
  claim {
    cases = quantities.assess(item, policy).cases(level)
    all_units = item.on_hand + item.on_order + cases * item.case_size
    cases == 0
      or all_units * 1000 - item.case_size * 500
        <= item.daily_demand * (item.lead_days + policy.review_days)
  }
}

// What a top-up day means for one item, in the terms of the stock file.
pub proof fn top_ups_keep_the_rules(item: Item, policy: Policy, day: TopUpDays) {
  spec need = quantities.assess(item, policy)
  spec order = top_ups.cases(need, top_ups.assess(item, policy), full_level + day)
  spec stock = item.on_hand + item.on_order
  spec target = need.demand + need.cushion

  // It never orders an item whose stock covers its target, or anything that would spoil.
  claim if stock >= target { order == 0 }
  claim order == 0 or sells_in_time(item, order)

  // Beyond a full order, it never buys further ahead than the policy allows.
  claim order <= need.full_cases or is_within_top_up_days(item, policy, order)

  // Within those limits, it's the fewest cases that reach the aim, in thousandths of a unit.
  spec aim = target * 1000 + item.daily_demand * min(day, policy.top_up_days)
  claim order == 0 or (stock + (order - 1) * item.case_size) * 1000 < aim
  claim stock >= target
    or (stock + order * item.case_size) * 1000 >= aim
    or not sells_in_time(item, order + 1)
    or not is_within_top_up_days(item, policy, order + 1)

  // Those limits never cut into the full order.
  claim order >= need.full_cases
}

// Whether an item is in a danger, in the stock file's terms. Rates are in thousandths of a unit.
spec fn is_in_danger(item: Item, policy: Policy, cases: Count, danger: Danger) -> Bool {
  need = quantities.assess(item, policy)
  ordered = cases * item.case_size
  stock = item.on_hand + item.on_order
  (rate, days) = (item.daily_demand, item.lead_days + policy.review_days)
  spoils = item.shelf_days != never_spoils
  match danger {
    :before_delivery => stock * 1000 < rate * item.lead_days
    :spoils_before_delivery =>
      spoils and item.on_order * 1000 < rate * (item.lead_days - item.shelf_days)
    :before_next_delivery => (stock + ordered) * 1000 < rate * days
    :spoils_before_next_delivery =>
      spoils and (item.on_order + ordered) * 1000 < rate * (days - item.shelf_days)
    :thin_cushion => stock + ordered < need.demand + need.cushion
  }
}

// The danger that's named is a real one, and the item is in none that's worse.
pub proof fn the_worst_danger_is_named(item: Item, policy: Policy, cases: Count, danger: Danger) {
  spec found = risks.risk(quantities.assess(item, policy), cases)
  claim if found?.danger == danger { is_in_danger(item, policy, cases, danger) }
  claim if is_in_danger(item, policy, cases, danger) {
    found is some(named) and Int(named.danger) <= Int(danger)
  }
}

// Once the stock on hand has spoiled, only the orders are left to sell. If they wouldn't last until
// the next delivery, the item is listed, however much is on hand and whatever is ordered today.
pub proof fn spoiling_stock_is_listed(item: Item, policy: Policy, cases: Count) {
  require item.shelf_days != never_spoils

  spec days_without_stock = item.lead_days + policy.review_days - item.shelf_days
  claim if (item.on_order + cases * item.case_size) * 1000
      < item.daily_demand * days_without_stock {
    risks.risk(quantities.assess(item, policy), cases) is not none
  }
}
