// Lemmas for the promise that the invoices add up.
part of promises

proof fn invoices_split(openings: Openings, plan: Plan, sorted: Orders, count: Size) {
  require every s in 0..count {
    invoice(sorted, openings, s) == sorted.total(s) + openings.charged_by(s, plan.is_closed)
  }

  decreases count

  spec suppliers = range_list(0, count)
  claim suppliers.sum(s => invoice(sorted, openings, s))
    == suppliers.sum(s => sorted.total(s))
      + suppliers.sum(s => openings.charged_by(s, plan.is_closed))

  if count > 0 { invoices_split(openings, plan, sorted, count - 1) }
}

proof fn orders_are_from_open_suppliers(
  catalog: Catalog,
  openings: Openings,
  limit: Cents,
  plan: Plan,
  place: Place,
) {
  require openings.are_for(catalog), plan.keeps_to(catalog.needs, openings, limit)
  require planned(plan, 0, plan.cases.size).has(place)
  claim plan.is_closed.get(catalog.rank(place.batch, place.row)) != true

  orders.planned_once(plan, plan.cases.size, place)
  prove is_ordered(plan, place) and is_item(catalog.needs, place.batch, place.row)
}

proof fn charge_follows_order(
  catalog: Catalog,
  openings: Openings,
  limit: Cents,
  plan: Plan,
  sorted: Orders,
  s: Size,
) {
  require openings.are_for(catalog), plan.keeps_to(catalog.needs, openings, limit)
  require sorted.are_for(catalog, plan), s < catalog.supplier_count(), s < openings.suppliers.size
  claim has_order(sorted, s) or sorted.total(s) == 0
  claim if openings.charge(s) > 0 { has_order(sorted, s) == not plan.is_closed[s] }

  theirs = from_supplier(catalog, planned(plan, 0, plan.cases.size), s)
  minimums_are_met(catalog, openings, limit, plan, sorted, s)
  prove has_order(sorted, s) == (theirs.size > 0)
  if theirs.size > 0 {
    orders_are_from_open_suppliers(catalog, openings, limit, plan, theirs[0])
  }

  prove every b: Int, row: Int {
    if openings.rank(b, row) == s and (plan.cases.get(b)?.get(row) else 0) > 0 { theirs.size > 0 }
  } by {
    orders.planned_once(plan, plan.cases.size, Place { batch: b, row })
    prove if is_item(catalog.needs, b, row) { openings.is_modest(catalog, b, row) }
  }
}
