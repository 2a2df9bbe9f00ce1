// Lemmas for the claims about the report's order.
part of orders

proof fn next_order(catalog: Catalog, places: [Place], at: Int) {
  require 0 <= at < places.size
  claim every supplier: Int {
    before = from_supplier(catalog, places[..at], supplier)
    after = from_supplier(catalog, places[..at + 1], supplier)
    after
      == if supplier == catalog.rank(places[at].batch, places[at].row) {
        before + [places[at]]
      } else {
        before
      }
  }

  claim every supplier: Int {
    from_supplier(catalog, places[..at + 1], supplier).size
      <= from_supplier(catalog, places, supplier).size
  }
}

proof fn one_more_order(catalog: Catalog, plan: Plan, places: [Place], at: Int) {
  require 0 <= at < places.size
  claim every supplier: Int {
    before = from_supplier(catalog, places[..at], supplier)
    after = from_supplier(catalog, places[..at + 1], supplier)
    if supplier == catalog.rank(places[at].batch, places[at].row) {
      after == before + [places[at]]
        and cost_of(catalog, plan, after)
          == cost_of(catalog, plan, before) + order_cost(catalog, plan, places[at])
    } else {
      after == before
    }
  }
}

proof fn starts_rise(starts: [u32], catalog: Catalog, places: [Place]) {
  require are_starts(starts, catalog, places)
  claim every high in 0..starts.size {
    every low in 0..=high { starts[low] <= starts[high] }
  }
}
