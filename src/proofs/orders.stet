// Lemmas for the claims about the report's order.
part of orders

proof fn next_order(catalog: Catalog, places: [Place], at: Int) {
  require 0 <= at < places.size
  claim every supplier: Int {
    before = from_supplier(catalog, places[..at], supplier)
    after = from_supplier(catalog, places[..at + 1], supplier)
    after
      == if supplier == catalog.rank(places[at].batch, places[at].row) {
        before + [places[at]]
      } else {
        before
      }
  }

  claim every supplier: Int {
    from_supplier(catalog, places[..at + 1], supplier).size
      <= from_supplier(catalog, places, supplier).size
  }
}

proof fn one_more_order(catalog: Catalog, plan: Plan, places: [Place], at: Int) {
  require 0 <= at < places.size
  claim every supplier: Int {
    before = from_supplier(catalog, places[..at], supplier)
    after = from_supplier(catalog, places[..at + 1], supplier)
    if supplier == catalog.rank(places[at].batch, places[at].row) {
      after == before + [places[at]]
        and cost_of(catalog, plan, after)
          == cost_of(catalog, plan, before) + order_cost(catalog, plan, places[at])
    } else {
      after == before
    }
  }
}

proof fn starts_rise(starts: [u32], catalog: Catalog, places: [Place]) {
  require are_starts(starts, catalog, places)
  claim every high in 0..starts.size {
    every low in 0..=high { starts[low] <= starts[high] }
  }
}

spec fn are_parts(
  catalog: Catalog,
  plan: Plan,
  parts: [Part],
  bounds: [Size],
  count: Size,
) -> Bool {
  bounds.size == parts.size + 1 and bounds[0] == 0 and every i, part in parts {
    bounds[i] <= bounds[i + 1] <= plan.cases.size
      and part.holds(catalog, plan, planned(plan, bounds[i], bounds[i + 1]), count)
  }
}

proof fn planned_join(plan: Plan, middle: Size, end: Size) {
  require middle <= end <= plan.cases.size
  claim planned(plan, 0, end) == planned(plan, 0, middle) + planned(plan, middle, end)
}

// The first `done` parts together hold the orders in their batches.
proof fn parts_join(
  catalog: Catalog,
  plan: Plan,
  parts: [Part],
  bounds: [Size],
  count: Size,
  done: Size,
) {
  require are_parts(catalog, plan, parts, bounds, count), done <= parts.size
  decreases done

  spec places = planned(plan, 0, bounds[done])
  claim have_suppliers(catalog, places, count)
  claim every supplier in 0..count {
    joined(parts, supplier, done) == from_supplier(catalog, places, supplier)
  }

  claim every supplier in 0..count {
    parts[..done].sum(part => part.costs.get(supplier) else 0)
      == cost_of(catalog, plan, from_supplier(catalog, places, supplier))
  }

  claim total_start(parts, 0, done) == 0
  claim every supplier in 0..count {
    total_start(parts, supplier + 1, done)
      == total_start(parts, supplier, done) + joined(parts, supplier, done).size
  }

  if done > 0 {
    parts_join(catalog, plan, parts, bounds, count, done - 1)
    planned_join(plan, bounds[done - 1], bounds[done])
    suppliers_join(
      catalog,
      plan,
      planned(plan, 0, bounds[done - 1]),
      planned(plan, bounds[done - 1], bounds[done]),
    )
  }
}

proof fn suppliers_join(catalog: Catalog, plan: Plan, a: [Place], b: [Place]) {
  claim every supplier: Int {
    (first, second) = (from_supplier(catalog, a, supplier), from_supplier(catalog, b, supplier))
    from_supplier(catalog, a + b, supplier) == first + second
      and cost_of(catalog, plan, first + second)
        == cost_of(catalog, plan, first) + cost_of(catalog, plan, second)
  }
}

proof fn listing_grows(parts: [Part], low: Int, high: Int) {
  require low <= high
  claim listing(parts, low).is_prefix_of(listing(parts, high))
}

pub proof fn planned_once(plan: Plan, end: Size, place: Place) {
  require end <= plan.cases.size
  decreases end
  claim planned(plan, 0, end).count_of(place) == Int(place.batch < end and is_ordered(plan, place))

  if end > 0 {
    planned_once(plan, end - 1, place)
    rows_once(plan.cases[end - 1], end - 1, plan.cases[end - 1].size, place)
  }
}

proof fn rows_once(cases: [Count], batch: Size, end: Size, place: Place) {
  require end <= cases.size
  claim planned_rows(cases, batch, end).count_of(place)
    == Int(place.batch == batch and 0 <= place.row < end and cases[place.row] > 0)
}

proof fn listed_once(catalog: Catalog, parts: [Part], places: [Place], count: Size, place: Place) {
  require every supplier in 0..count {
    joined(parts, supplier, parts.size) == from_supplier(catalog, places, supplier)
  }

  decreases count
  claim listing(parts, count).count_of(place)
    == if 0 <= catalog.rank(place.batch, place.row) < count { places.count_of(place) } else { 0 }

  if count > 0 { listed_once(catalog, parts, places, count - 1, place) }
}

pub proof fn place_is_listed_once(catalog: Catalog, plan: Plan, sorted: Orders, place: Place) {
  require sorted.are_for(catalog, plan)
  claim sorted.all().count_of(place) == Int(is_ordered(plan, place))

  planned_once(plan, plan.cases.size, place)
  listed_once(
    catalog,
    sorted.parts,
    planned(plan, 0, plan.cases.size),
    catalog.supplier_count(),
    place,
  )
}

pub proof fn planned_cost(catalog: Catalog, plan: Plan, end: Size) {
  require end <= plan.cases.size, plan.cases.size == catalog.needs.size
  decreases end
  claim cost_of(catalog, plan, planned(plan, 0, end))
    == range_list(0, end).sum(b => budget.cost_of_batch(plan.cases, catalog.needs, b))

  if end > 0 {
    planned_cost(catalog, plan, end - 1)
    rows_cost(catalog, plan, end - 1, plan.cases[end - 1].size)
  }
}

proof fn rows_cost(catalog: Catalog, plan: Plan, batch: Size, end: Size) {
  require batch < plan.cases.size, plan.cases.size == catalog.needs.size
  require end <= plan.cases[batch].size
  claim cost_of(catalog, plan, planned_rows(plan.cases[batch], batch, end))
    == range_list(0, end).sum(i => plan.cases[batch][i] * catalog.needs[batch].need(i).case_price)
}

pub proof fn totals_add_up(catalog: Catalog, plan: Plan, places: [Place], count: Size) {
  require have_suppliers(catalog, places, count)
  claim range_list(0, count).sum(s => cost_of(catalog, plan, from_supplier(catalog, places, s)))
    == cost_of(catalog, plan, places)

  prove every end in 0..=count {
    range_list(0, end).sum(s => cost_of(catalog, plan, from_supplier(catalog, places, s)))
      == cost_below(catalog, plan, places, end)
  } by {
    one_more_supplier(catalog, plan, places, end - 1)
  }
}

spec fn cost_below(catalog: Catalog, plan: Plan, places: [Place], end: Int) -> Int {
  places.sum(place => {
    if 0 <= catalog.rank(place.batch, place.row) < end {
      order_cost(catalog, plan, place)
    } else {
      0
    }
  })
}

proof fn one_more_supplier(catalog: Catalog, plan: Plan, places: [Place], supplier: Int) {
  claim supplier < 0
    or cost_below(catalog, plan, places, supplier + 1)
      == cost_below(catalog, plan, places, supplier)
        + cost_of(catalog, plan, from_supplier(catalog, places, supplier))
}
