// What a plan with delivery charges means for the buyer.
part of orders

// Whether the report has an order from this supplier.
spec fn Orders.has_order(self, s: Int) -> Bool {
  0 <= s < @starts.size - 1 and @starts[s] < @starts[s + 1]
}

// What the supplier would bill for it.
spec fn Orders.invoice(self, openings: Openings, s: Int) -> Int {
  if @has_order(s) { @total(s) + openings.charge(s) } else { 0 }
}

// The plan spends just what the suppliers would bill, which is within the budget. So it pays a
// charge once for each order, and never for nothing.
pub proof fn invoices_add_up(
  catalog: Catalog,
  openings: Openings,
  limit: Cents,
  plan: Plan,
  sorted: Orders,
) {
  require openings.are_for(catalog), plan.keeps_to(catalog.needs, openings, limit)
  require sorted.are_for(catalog, plan), openings.suppliers.size == catalog.supplier_count()

  spec suppliers = range_list(0, catalog.supplier_count())
  claim suppliers.sum(s => sorted.invoice(openings, s)) == plan.spent <= limit

  nothing_is_lost(catalog, plan, sorted)
  prove every s in 0..catalog.supplier_count() {
    sorted.invoice(openings, s) == sorted.total(s) + openings.charged_by(s, plan.is_closed)
  } by {
    charge_follows_order(catalog, openings, limit, plan, sorted, s)
  }

  invoices_split(openings, plan, sorted, catalog.supplier_count())
}

proof fn invoices_split(openings: Openings, plan: Plan, sorted: Orders, count: Size) {
  require every s in 0..count {
    sorted.invoice(openings, s) == sorted.total(s) + openings.charged_by(s, plan.is_closed)
  }

  decreases count

  spec suppliers = range_list(0, count)
  claim suppliers.sum(s => sorted.invoice(openings, s))
    == suppliers.sum(s => sorted.total(s))
      + suppliers.sum(s => openings.charged_by(s, plan.is_closed))

  if count > 0 { invoices_split(openings, plan, sorted, count - 1) }
}

proof fn orders_are_from_open_suppliers(
  catalog: Catalog,
  openings: Openings,
  limit: Cents,
  plan: Plan,
  place: Place,
) {
  require openings.are_for(catalog), plan.keeps_to(catalog.needs, openings, limit)
  require planned(plan, 0, plan.cases.size).has(place)
  claim plan.is_closed.get(catalog.rank(place.batch, place.row)) != true

  planned_once(plan, plan.cases.size, place)
  prove is_ordered(plan, place) and is_item(catalog.needs, place.batch, place.row)
}

proof fn charge_follows_order(
  catalog: Catalog,
  openings: Openings,
  limit: Cents,
  plan: Plan,
  sorted: Orders,
  s: Size,
) {
  require openings.are_for(catalog), plan.keeps_to(catalog.needs, openings, limit)
  require sorted.are_for(catalog, plan), s < catalog.supplier_count(), s < openings.suppliers.size
  claim sorted.has_order(s) or sorted.total(s) == 0
  claim if openings.charge(s) > 0 { sorted.has_order(s) == not plan.is_closed[s] }

  theirs = from_supplier(catalog, planned(plan, 0, plan.cases.size), s)
  minimums_are_met(catalog, openings, limit, plan, sorted, s)
  prove sorted.has_order(s) == (theirs.size > 0)
  if theirs.size > 0 {
    orders_are_from_open_suppliers(catalog, openings, limit, plan, theirs[0])
  }

  prove every b: Int, row: Int {
    if openings.rank(b, row) == s and (plan.cases.get(b)?.get(row) else 0) > 0 { theirs.size > 0 }
  } by {
    planned_once(plan, plan.cases.size, Place { batch: b, row })
    prove if is_item(catalog.needs, b, row) { openings.is_modest(catalog, b, row) }
  }
}
