// What the program promises the buyer, in the terms of the stock file and the suppliers file. The
// prover checks each of these for every input, and none of them ever runs.
//
// They rest on the claims of the functions that do the work. Those of `budget.plan` say that the
// budget is never exceeded, and how it's shared.
part proofs/charges

import ./budget { Cents, Plan }
import ./catalog { Catalog }
import ./items { Item, Policy, TopUpDays, max_top_up_days, never_spoils }
import ./needs { Needs }
import ./openings { Openings, is_item, supplier_cost }
import ./orders { Orders, Place, from_supplier, is_ordered, planned }
import ./quantities { Count, Level, demand_level, full_level }
import ./risks { Danger }
import ./top_ups

// ---- Money ----

// Whether the report has an order from this supplier.
spec fn has_order(sorted: Orders, s: Int) -> Bool {
  0 <= s < sorted.starts.size - 1 and sorted.starts[s] < sorted.starts[s + 1]
}

// What the supplier would bill for it.
spec fn invoice(sorted: Orders, openings: Openings, s: Int) -> Int {
  if has_order(sorted, s) { sorted.total(s) + openings.charge(s) } else { 0 }
}

// The plan spends just what the suppliers would bill, which is within the budget. So it pays a
// charge once for each order, and never for nothing.
pub proof fn invoices_add_up(
  catalog: Catalog,
  openings: Openings,
  limit: Cents,
  plan: Plan,
  sorted: Orders,
) {
  require openings.are_for(catalog), plan.keeps_to(catalog.needs, openings, limit)
  require sorted.are_for(catalog, plan), openings.suppliers.size == catalog.supplier_count()

  spec suppliers = range_list(0, catalog.supplier_count())
  claim suppliers.sum(s => invoice(sorted, openings, s)) == plan.spent <= limit

  nothing_is_lost(catalog, plan, sorted)
  prove every s in 0..catalog.supplier_count() {
    invoice(sorted, openings, s) == sorted.total(s) + openings.charged_by(s, plan.is_closed)
  } by {
    charge_follows_order(catalog, openings, limit, plan, sorted, s)
  }

  invoices_split(openings, plan, sorted, catalog.supplier_count())
}

// Every supplier's order is either nothing, or at least its minimum.
pub proof fn minimums_are_met(
  catalog: Catalog,
  openings: Openings,
  limit: Cents,
  plan: Plan,
  sorted: Orders,
  s: Size,
) {
  require openings.are_for(catalog), plan.keeps_to(catalog.needs, openings, limit)
  require sorted.are_for(catalog, plan), s < catalog.supplier_count(), s < openings.suppliers.size
  claim if plan.is_closed[s] {
    sorted.total(s) == 0
  } else {
    sorted.total(s) >= openings.suppliers[s].minimum
  }

  orders.parts_are_ordered(catalog, openings, limit, plan, s, plan.cases.size, 0)
}

// The report is made from just the orders that were planned.
pub proof fn nothing_is_lost(catalog: Catalog, plan: Plan, sorted: Orders) {
  require sorted.are_for(catalog, plan), plan.cases.size == catalog.needs.size

  // Each item with some cases to order is listed exactly once, and no other item is.
  claim every place: Place { sorted.all().count_of(place) == Int(is_ordered(plan, place)) }

  // The suppliers' totals add up to what the planned cases cost.
  claim range_list(0, catalog.supplier_count()).sum(supplier => sorted.total(supplier))
    == budget.total_cost(plan.cases, catalog.needs)

  prove every place: Place { sorted.all().count_of(place) == Int(is_ordered(plan, place)) } by {
    orders.place_is_listed_once(catalog, plan, sorted, place)
  }

  orders.planned_cost(catalog, plan, plan.cases.size)
  orders.totals_add_up(catalog, plan, planned(plan, 0, plan.cases.size), catalog.supplier_count())
}

// ---- Each item's order in the plan ----

// Whether these cases sell within their shelf life, even after all the older stock.
spec fn sells_in_time(item: Item, order: Int) -> Bool {
  units = order * item.case_size
  item.shelf_days == never_spoils
    or (units * 1000 <= item.daily_demand * item.shelf_days
      and (item.on_hand + item.on_order + units) * 1000
        <= item.daily_demand * (item.lead_days + item.shelf_days))
}

// Whether the stock and these cases are at most the full target plus the top-up days' demand.
spec fn is_within_top_up_days(item: Item, policy: Policy, order: Int) -> Bool {
  need = quantities.assess(item, policy)
  (item.on_hand + item.on_order + order * item.case_size) * 1000
    <= (need.demand + need.cushion) * 1000 + item.daily_demand * policy.top_up_days
}

// What a run with no suppliers file means for one item.
pub proof fn rules_hold_without_suppliers_file(
  batches: [Needs],
  limit: Cents,
  b: Size,
  i: Size,
  item: Item,
  policy: Policy,
) {
  require b < batches.size, i < batches[b].count()
  require batches[b].need(i) == quantities.assess(item, policy)

  spec need = quantities.assess(item, policy)
  spec stock = item.on_hand + item.on_order

  // Nothing is ordered when stock covers the target, and no case is ordered that it can do without.
  claim if budget.plan(batches, limit) returns found {
    cases = found.cases[b][i]
    cases == 0 or stock + (cases - 1) * item.case_size < need.demand + need.cushion
  }

  // At the expected demand, the order sells within its shelf life, even after all the older stock.
  claim if budget.plan(batches, limit) returns found {
    found.cases[b][i] == 0 or sells_in_time(item, found.cases[b][i])
  }

  // An order is only less than full, and so blamed on the budget, if the money really ran out.
  claim if budget.plan(batches, limit) returns found {
    found.cases[b][i] == need.full_cases
      or (found.full_cost > limit and item.case_price > limit - found.spent)
  }

  nothing_spoils(item, policy, full_level)
}

// What a run with a suppliers file means for one item.
pub proof fn rules_hold_with_suppliers_file(
  catalog: Catalog,
  openings: Openings,
  limit: Cents,
  plan: Plan,
  b: Size,
  row: Size,
  item: Item,
  policy: Policy,
) {
  require openings.are_for(catalog), plan.keeps_to(catalog.needs, openings, limit)
  require is_item(catalog.needs, b, row), catalog.holds(b, row, item, policy)

  spec need = quantities.assess(item, policy)
  spec cases = plan.cases[b][row]
  spec s = catalog.rank(b, row)

  // Nothing is ordered when stock covers the target, or that can't sell before it spoils.
  claim if item.on_hand + item.on_order >= need.demand + need.cushion { cases == 0 }
  claim cases == 0 or sells_in_time(item, cases)

  // A top-up never takes it past its full target plus the top-up days' demand.
  claim cases <= need.full_cases or is_within_top_up_days(item, policy, cases)

  // If its supplier's full orders reach the minimum, it gets no more than its own. If they miss it,
  // it gets just its part of the opening order, or else nothing.
  claim if supplier_cost(catalog, s, full_level) >= openings.suppliers[s].minimum {
    cases <= need.full_cases
  } else {
    cases == if plan.is_closed[s] { 0 } else { openings.part(b, row) }
  }

  prove openings.is_modest(catalog, b, row) and openings.is_final(catalog, b, row)
  prove cases <= catalog.wanted(b, row, top_ups.last_level)
  top_ups_keep_the_rules(item, policy, max_top_up_days)
}

// ---- What each level asks for ----

// At the expected demand, the order for any level sells within its shelf life.
pub proof fn nothing_spoils(item: Item, policy: Policy, level: Level) {
  spec cases = quantities.assess(item, policy).cases(level)
  claim cases == 0 or sells_in_time(item, cases)
}

// With enough money, an item gets its whole target, unless one more case wouldn't sell in time.
pub proof fn only_shelf_life_limits_a_full_order(item: Item, policy: Policy) {
  spec need = quantities.assess(item, policy)
  spec cases = need.cases(full_level)
  claim need.stock + cases * item.case_size >= need.demand + need.cushion
    or not sells_in_time(item, cases + 1)
}

// While money is too short for all the demand, none goes on a case that would mostly sit unsold.
// At least half of an order's last case sells before the next delivery, after all the older stock.
pub proof fn scarce_money_buys_what_sells(item: Item, policy: Policy, level: Level) {
  require level < demand_level
  claim {
    cases = quantities.assess(item, policy).cases(level)
    all_units = item.on_hand + item.on_order + cases * item.case_size
    cases == 0
      or all_units * 1000 - item.case_size * 500
        <= item.daily_demand * (item.lead_days + policy.review_days)
  }
}

// What a top-up day means for one item.
pub proof fn top_ups_keep_the_rules(item: Item, policy: Policy, day: TopUpDays) {
  spec need = quantities.assess(item, policy)
  spec order = top_ups.cases(need, top_ups.assess(item, policy), full_level + day)
  spec stock = item.on_hand + item.on_order
  spec target = need.demand + need.cushion

  // It never orders an item whose stock covers its target, or anything that would spoil.
  claim if stock >= target { order == 0 }
  claim order == 0 or sells_in_time(item, order)

  // Beyond a full order, it never buys further ahead than the policy allows.
  claim order <= need.full_cases or is_within_top_up_days(item, policy, order)

  // Within those limits, it's the fewest cases that reach the aim, in thousandths of a unit.
  spec aim = target * 1000 + item.daily_demand * min(day, policy.top_up_days)
  claim order == 0 or (stock + (order - 1) * item.case_size) * 1000 < aim
  claim stock >= target
    or (stock + order * item.case_size) * 1000 >= aim
    or not sells_in_time(item, order + 1)
    or not is_within_top_up_days(item, policy, order + 1)

  // Those limits never cut into the full order.
  claim order >= need.full_cases
}

// If the budget pays for the whole demand, the rounding of the levels below it leaves no trace. The
// sharing goes on from exactly the orders for 100% of demand, with all the rest of the money.
pub proof fn lower_levels_leave_no_trace(batches: [Needs], openings: Openings, limit: Cents) {
  require openings.suit(batches), budget.level_cost(batches, openings, demand_level) <= limit

  spec progress = budget.plain_progress(batches, openings, limit, demand_level, 0)
  claim progress.purse.left == limit - budget.level_cost(batches, openings, demand_level)
  claim every b, needs in batches {
    budget.is_at(progress.cases[b], needs, openings, b, demand_level)
  }

  budget.level_is_reached(batches, openings, limit, demand_level)
}

// ---- Items at risk ----

// Whether an item is in a danger, in the stock file's terms. Rates are in thousandths of a unit.
spec fn is_in_danger(item: Item, policy: Policy, cases: Count, danger: Danger) -> Bool {
  need = quantities.assess(item, policy)
  ordered = cases * item.case_size
  stock = item.on_hand + item.on_order
  (rate, days) = (item.daily_demand, item.lead_days + policy.review_days)
  spoils = item.shelf_days != never_spoils
  match danger {
    :before_delivery => stock * 1000 < rate * item.lead_days
    :spoils_before_delivery =>
      spoils and item.on_order * 1000 < rate * (item.lead_days - item.shelf_days)
    :before_next_delivery => (stock + ordered) * 1000 < rate * days
    :spoils_before_next_delivery =>
      spoils and (item.on_order + ordered) * 1000 < rate * (days - item.shelf_days)
    :thin_cushion => stock + ordered < need.demand + need.cushion
  }
}

// The danger that's named is a real one, and the item is in none that's worse.
pub proof fn the_worst_danger_is_named(item: Item, policy: Policy, cases: Count, danger: Danger) {
  spec found = risks.risk(quantities.assess(item, policy), cases)
  claim if found?.danger == danger { is_in_danger(item, policy, cases, danger) }
  claim if is_in_danger(item, policy, cases, danger) {
    found is some(named) and Int(named.danger) <= Int(danger)
  }
}

// Once the stock on hand has spoiled, only the orders are left to sell. If they wouldn't last until
// the next delivery, the item is listed, however much is on hand and whatever is ordered today.
pub proof fn spoiling_stock_is_listed(item: Item, policy: Policy, cases: Count) {
  require item.shelf_days != never_spoils

  spec days_without_stock = item.lead_days + policy.review_days - item.shelf_days
  claim if (item.on_order + cases * item.case_size) * 1000
      < item.daily_demand * days_without_stock {
    risks.risk(quantities.assess(item, policy), cases) is not none
  }
}
