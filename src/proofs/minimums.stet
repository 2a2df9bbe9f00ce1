// What a plan with suppliers' minimums means for the buyer.
part of orders

// Every supplier's order is either nothing, or at least its minimum.
pub proof fn minimums_are_met(
  catalog: Catalog,
  openings: Openings,
  limit: Cents,
  plan: Plan,
  sorted: Orders,
  s: Size,
) {
  require openings.are_for(catalog), plan.keeps_to(catalog.needs, openings, limit)
  require sorted.are_for(catalog, plan), s < catalog.supplier_count(), s < openings.suppliers.size
  claim if plan.is_closed[s] {
    sorted.total(s) == 0
  } else {
    sorted.total(s) >= openings.suppliers[s].minimum
  }

  parts_are_ordered(catalog, openings, limit, plan, s, plan.cases.size, 0)
}

// What it means for one item, in the terms of the stock file.
pub proof fn top_ups_do_no_harm(
  catalog: Catalog,
  openings: Openings,
  limit: Cents,
  plan: Plan,
  b: Size,
  row: Size,
  item: Item,
  policy: Policy,
) {
  require openings.are_for(catalog), plan.keeps_to(catalog.needs, openings, limit)
  require is_item(catalog.needs, b, row), catalog.holds(b, row, item, policy)

  spec need = quantities.assess(item, policy)
  spec cases = plan.cases[b][row]
  spec s = catalog.rank(b, row)

  // Nothing is ordered when stock covers the target, or that can't sell before it spoils.
  claim if item.on_hand + item.on_order >= need.demand + need.cushion { cases == 0 }
  claim cases == 0 or promises.sells_in_time(item, cases)

  // A top-up never takes it past its full target plus the top-up days' demand.
  claim cases <= need.full_cases or promises.is_within_top_up_days(item, policy, cases)

  // If its supplier's full orders reach the minimum, it gets no more than its own. If they miss it,
  // it gets just its part of the opening order, or else nothing.
  claim if supplier_cost(catalog, s, full_level) >= openings.suppliers[s].minimum {
    cases <= need.full_cases
  } else {
    cases == if plan.is_closed[s] { 0 } else { openings.part(b, row) }
  }

  prove openings.is_modest(catalog, b, row) and openings.is_final(catalog, b, row)
  prove cases <= catalog.wanted(b, row, top_ups.last_level)
  promises.top_ups_keep_the_rules(item, policy, max_top_up_days)
}

// A supplier's orders before this row of this batch have all its parts, unless it's closed.
proof fn parts_are_ordered(
  catalog: Catalog,
  openings: Openings,
  limit: Cents,
  plan: Plan,
  s: Size,
  b: Size,
  row: Size,
) {
  require openings.are_for(catalog), plan.keeps_to(catalog.needs, openings, limit)
  require is_place(catalog.needs, b, row), s < plan.is_closed.size
  decreases (b, row)
  claim if plan.is_closed[s] {
    ordered_before(catalog, plan, s, b, row) == 0
  } else {
    ordered_before(catalog, plan, s, b, row) >= openings.parts_cost(catalog.needs, s, b, row)
  }

  if row > 0 {
    parts_are_ordered(catalog, openings, limit, plan, s, b, row - 1)
    one_more_row(catalog, plan, s, b, row - 1)
    prove openings.is_modest(catalog, b, row - 1)
  } else if b > 0 {
    parts_are_ordered(catalog, openings, limit, plan, s, b - 1, catalog.needs[b - 1].count())
    suppliers_join(catalog, plan, planned(plan, 0, b - 1), planned_in(plan, b - 1))
  }
}

spec fn ordered_before(catalog: Catalog, plan: Plan, s: Size, b: Size, row: Size) -> Int {
  earlier = cost_of(catalog, plan, from_supplier(catalog, planned(plan, 0, b), s))
  if not (b < plan.cases.size and row <= plan.cases[b].size) { return earlier }
  earlier + cost_of(catalog, plan, from_supplier(catalog, planned_rows(plan.cases[b], b, row), s))
}

proof fn one_more_row(catalog: Catalog, plan: Plan, s: Size, b: Size, row: Size) {
  require b < plan.cases.size, plan.cases.size == catalog.needs.size, row < plan.cases[b].size

  spec cases = plan.cases[b]
  spec cost = cases[row] * catalog.needs[b].need(row).case_price
  claim ordered_before(catalog, plan, s, b, row + 1)
    == ordered_before(catalog, plan, s, b, row) + if catalog.rank(b, row) == s { cost } else { 0 }

  if cases[row] > 0 {
    prove planned_rows(cases, b, row + 1) == planned_rows(cases, b, row) + [Place { batch: b, row }]
    suppliers_join(catalog, plan, planned_rows(cases, b, row), [Place { batch: b, row }])
  }
}
