// Sorts the orders in a run of batches by supplier, and adds up each supplier's.
part of orders

data Part { first_batch: Size, starts: List<u32>, places: List<ShortPlace>, costs: List<Int> }

// This counts from its part's first batch. A batch is too small to have 65,536 lines.
data ShortPlace { batch: u16, row: u16 }

inline fn ShortPlace.widened(self, first_batch: Size) -> Place {
  Place { batch: first_batch + @batch, row: @row }
}

spec fn all_widened(places: [ShortPlace], first_batch: Size) -> [Place] {
  places.map(place => place.widened(first_batch))
}

spec fn Part.orders_from(self, supplier: Int) -> [Place] {
  opaque

  if not (0 <= supplier < @starts.size - 1) { return [] }
  (start, end) = (@starts[supplier], @starts[supplier + 1])
  if start <= end <= @places.size { all_widened(@places[start..end], @first_batch) } else { [] }
}

// Whether the part has just these orders, each under its supplier, with each supplier's total.
spec fn Part.holds(self, catalog: Catalog, plan: Plan, places: [Place], count: Size) -> Bool {
  @starts.size == count + 1
    and @costs.size == count
    and @starts[0] == 0
    and have_suppliers(catalog, places, count)
    and every supplier in 0..count {
      theirs = from_supplier(catalog, places, supplier)
      @orders_from(supplier) == theirs
        and @starts[supplier + 1] == @starts[supplier] + theirs.size
        and @costs[supplier] == cost_of(catalog, plan, theirs)
    }
}

fn sort_part(catalog: Catalog, plan: Plan, first_batch: Size, end_batch: Size) -> Part {
  claim result.holds(catalog, plan, planned(plan, first_batch, end_batch), catalog.supplier_count())

  unsorted = find_orders(plan, first_batch, end_batch)
  (starts, costs) = tally(catalog, plan, first_batch, unsorted)
  places = by_supplier(catalog, first_batch, unsorted, starts)
  Part { first_batch, starts, places, costs }
}

simd fn find_orders(plan: Plan, first_batch: Size, end_batch: Size) -> List<ShortPlace> {
  require first_batch <= end_batch <= plan.cases.size
  claim all_widened(result, first_batch) == planned(plan, first_batch, end_batch)

  simd512.enable()
  var found = List<ShortPlace>()
  for batch in first_batch..end_batch {
    invariant all_widened(found, first_batch) == planned(plan, first_batch, batch)

    cases = plan.cases[batch]
    offset = u16(batch - first_batch)
    if cases.size > 1 << 16 { panic("a batch has at most 65,536 items") }
    spec before = found
    select(
      cases.size,
      row => cases[row] > 0,
      row => ShortPlace { batch: offset, row: u16(row) },
      edit found,
    )
    prove all_widened(found[before.size..], first_batch) == planned_in(plan, batch)
    prove found == before + found[before.size..]
  }

  found
}

// Whether `starts` says how many of the orders come before each supplier's, and then in all.
spec fn are_starts(starts: [u32], catalog: Catalog, places: [Place]) -> Bool {
  starts.get(0) == 0 and every supplier in 0..starts.size - 1 {
    starts[supplier + 1] == starts[supplier] + from_supplier(catalog, places, supplier).size
  }
}

// Returns where each supplier's orders will start, and what they cost.
fn tally(
  catalog: Catalog,
  plan: Plan,
  first_batch: Size,
  unsorted: [ShortPlace],
) -> (List<u32>, List<Int>) {
  spec all = all_widened(unsorted, first_batch)
  claim result.0.size == catalog.supplier_count() + 1 and are_starts(result.0, catalog, all)
  claim result.1.size == catalog.supplier_count() and have_suppliers(catalog, all, result.1.size)
  claim every supplier, cost in result.1 {
    cost == cost_of(catalog, plan, from_supplier(catalog, all, supplier))
  }

  count = catalog.supplier_count()
  var starts = List.filled(count + 1, u32(0)), costs = List.filled(count, 0)
  spec places = all_widened(unsorted, first_batch)
  for i, short in unsorted {
    invariant starts[0] == 0 and have_suppliers(catalog, places[..i], count)
    invariant every s in 0..count {
      starts[s + 1] == from_supplier(catalog, places[..i], s).size
        and costs[s] == cost_of(catalog, plan, from_supplier(catalog, places[..i], s))
    }

    Place { batch, row } = short.widened(first_batch)
    supplier = catalog.supplier(batch, row)
    cost = Int(plan.cases[batch][row]) * catalog.needs[batch].price(row)
    prove cost == order_cost(catalog, plan, places[i])
    proof one_more_order(catalog, plan, places, i)
    starts[supplier + 1] += 1
    costs[supplier] += cost
  }

  for supplier in 0..count {
    invariant starts[0] == 0
    invariant every s in 0..count {
      starts[s + 1]
        == from_supplier(catalog, places, s).size + if s < supplier { starts[s] } else { 0 }
    }

    starts[supplier + 1] += starts[supplier]
  }

  (starts, costs)
}

// A counting sort, which keeps each supplier's orders in the order that they came in.
fn by_supplier(
  catalog: Catalog,
  first_batch: Size,
  unsorted: [ShortPlace],
  starts: [u32],
) -> List<ShortPlace> {
  spec all = all_widened(unsorted, first_batch)
  proved require are_starts(starts, catalog, all) and have_suppliers(catalog, all, starts.size - 1)
  claim every supplier in 0..starts.size - 1 {
    starts[supplier + 1] <= result.size
      and all_widened(result[starts[supplier]..starts[supplier + 1]], first_batch)
        == from_supplier(catalog, all, supplier)
  }

  var next = copy starts
  var sorted = List.filled(starts[starts.size - 1], ShortPlace { batch: 0, row: 0 })
  spec places = all_widened(unsorted, first_batch)
  proof starts_rise(starts, catalog, places)
  for i, short in unsorted {
    invariant every s in 0..starts.size - 1 {
      is_filled(sorted, starts[s], next[s], first_batch, from_supplier(catalog, places[..i], s))
        and next[s] <= starts[s + 1]
    }

    supplier = catalog.supplier(first_batch + short.batch, short.row)
    proof next_order(catalog, places, i)
    sorted[Int(next[supplier])] = short
    next[supplier] += 1
  }

  sorted
}

spec fn is_filled(
  sorted: [ShortPlace],
  start: Int,
  end: Int,
  first_batch: Size,
  places: [Place],
) -> Bool {
  0 <= start
    and end == start + places.size
    and end <= sorted.size
    and every k in start..end { sorted[k].widened(first_batch) == places[k - start] }
}
