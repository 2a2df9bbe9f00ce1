// Lemmas for the promise that suppliers' minimums are met.
part of orders

// A supplier's orders before this row of this batch have all its parts, unless it's closed.
pub proof fn parts_are_ordered(
  catalog: Catalog,
  openings: Openings,
  limit: Cents,
  plan: Plan,
  s: Size,
  b: Size,
  row: Size,
) {
  require openings.are_for(catalog), plan.keeps_to(catalog.needs, openings, limit)
  require is_place(catalog.needs, b, row), s < plan.is_closed.size
  decreases (b, row)
  claim if plan.is_closed[s] {
    ordered_before(catalog, plan, s, b, row) == 0
  } else {
    ordered_before(catalog, plan, s, b, row) >= openings.parts_cost(catalog.needs, s, b, row)
  }

  if row > 0 {
    parts_are_ordered(catalog, openings, limit, plan, s, b, row - 1)
    one_more_row(catalog, plan, s, b, row - 1)
    prove openings.is_modest(catalog, b, row - 1)
  } else if b > 0 {
    parts_are_ordered(catalog, openings, limit, plan, s, b - 1, catalog.needs[b - 1].count())
    suppliers_join(catalog, plan, planned(plan, 0, b - 1), planned_in(plan, b - 1))
  }
}

spec fn ordered_before(catalog: Catalog, plan: Plan, s: Size, b: Size, row: Size) -> Int {
  earlier = cost_of(catalog, plan, from_supplier(catalog, planned(plan, 0, b), s))
  if not (b < plan.cases.size and row <= plan.cases[b].size) { return earlier }
  earlier + cost_of(catalog, plan, from_supplier(catalog, planned_rows(plan.cases[b], b, row), s))
}

proof fn one_more_row(catalog: Catalog, plan: Plan, s: Size, b: Size, row: Size) {
  require b < plan.cases.size, plan.cases.size == catalog.needs.size, row < plan.cases[b].size

  spec cases = plan.cases[b]
  spec cost = cases[row] * catalog.needs[b].need(row).case_price
  claim ordered_before(catalog, plan, s, b, row + 1)
    == ordered_before(catalog, plan, s, b, row) + if catalog.rank(b, row) == s { cost } else { 0 }

  if cases[row] > 0 {
    prove planned_rows(cases, b, row + 1) == planned_rows(cases, b, row) + [Place { batch: b, row }]
    suppliers_join(catalog, plan, planned_rows(cases, b, row), [Place { batch: b, row }])
  }
}
