// Puts the orders in the report's order: by supplier, and then as they come in the file.
part order_parts, proofs/orders, proofs/minimums

import parallel
import cpu/simd512
import ./budget { Cents, Plan }
import ./catalog { Catalog }
import ./openings { Openings, is_place }
import ./quantities { Count }
import ./selection { select }

pub data Place { batch: Int, row: Int }

// The places of the plan's orders in these batches, as they come in the file.
pub spec fn planned(plan: Plan, first_batch: Size, end_batch: Size) -> [Place] {
  if not (first_batch < end_batch <= plan.cases.size) { return [] }
  planned(plan, first_batch, end_batch - 1) + planned_in(plan, end_batch - 1)
}

spec fn planned_in(plan: Plan, batch: Size) -> [Place] {
  cases = plan.cases.get(batch) else return []
  planned_rows(cases, batch, cases.size)
}

spec fn planned_rows(cases: [Count], batch: Size, end: Size) -> [Place] {
  require end <= cases.size

  range_list(0, end).filter(row => cases[row] > 0).map(row => Place { batch, row })
}

pub spec fn from_supplier(catalog: Catalog, places: [Place], supplier: Int) -> [Place] {
  places.filter(place => catalog.rank(place.batch, place.row) == supplier)
}

pub spec fn cost_of(catalog: Catalog, plan: Plan, places: [Place]) -> Int {
  places.sum(place => order_cost(catalog, plan, place))
}

spec fn order_cost(catalog: Catalog, plan: Plan, place: Place) -> Int {
  opaque

  cases = plan.cases.get(place.batch) else return 0
  needs = catalog.needs.get(place.batch) else return 0
  (cases.get(place.row) else 0) * needs.need(place.row).case_price
}

spec fn have_suppliers(catalog: Catalog, places: [Place], count: Int) -> Bool {
  every place in places { 0 <= catalog.rank(place.batch, place.row) < count }
}

// Each part sorts the orders in a run of batches. The parts are read side by side, and never
// joined.
pub type Orders {
  parts: List<Part>,
  pub readonly starts: List<Size>,  // how many orders come before each supplier's, and then in all
}
  claim @starts.size > 0
  claim every supplier, start in @starts { start == listing(@parts, supplier).size }

// One supplier's orders in the first `count` parts.
spec fn joined(parts: [Part], supplier: Int, count: Int) -> [Place] {
  if not (0 < count <= parts.size) { return [] }
  joined(parts, supplier, count - 1) + parts[count - 1].orders_from(supplier)
}

// The orders from the first `count` suppliers.
spec fn listing(parts: [Part], count: Int) -> [Place] {
  if count <= 0 { return [] }
  listing(parts, count - 1) + joined(parts, count - 1, parts.size)
}

// All the orders, as the report lists them.
pub spec fn Orders.all(self) -> [Place] { listing(@parts, @starts.size - 1) }

pub spec fn Orders.total(self, supplier: Int) -> Int {
  @parts.sum(part => part.costs.get(supplier) else 0)
}

// Whether these are the plan's orders under their suppliers, each in the file's order, with totals.
pub spec fn Orders.are_for(self, catalog: Catalog, plan: Plan) -> Bool {
  places = planned(plan, 0, plan.cases.size)
  @starts.size == catalog.supplier_count() + 1
    and have_suppliers(catalog, places, catalog.supplier_count())
    and every supplier in 0..catalog.supplier_count() {
      theirs = from_supplier(catalog, places, supplier)
      joined(@parts, supplier, @parts.size) == theirs
        and @total(supplier) == cost_of(catalog, plan, theirs)
    }
}

const usual_part_count = 4

pub fn sort(catalog: Catalog, plan: Plan) -> Orders {
  claim result.are_for(catalog, plan)

  batch_count = plan.cases.size
  part_count = max(min(batch_count, usual_part_count), batch_count.ceil_div(1 << 16))
  bounds = cut_evenly(batch_count, part_count)
  parts = parallel.filled_by(
    part_count,
    index => sort_part(catalog, plan, bounds[index], bounds[index + 1]),
  )

  count = catalog.supplier_count()
  proof parts_join(catalog, plan, parts, bounds, count, parts.size)
  starts = List.filled_by(count + 1, supplier => start_of(parts, supplier))
  Orders { parts, starts }
}

// Whether a supplier's orders start at this position.
pub spec fn Orders.is_first(self, position: Int) -> Bool {
  any start in @starts { start == position }
}

// The orders from a supplier's start up to the next one's are that supplier's.
pub proof fn supplier_of(
  catalog: Catalog,
  plan: Plan,
  sorted: Orders,
  supplier: Size,
  position: Size,
) {
  require sorted.are_for(catalog, plan), supplier + 1 < sorted.starts.size
  require sorted.starts[supplier] <= position < sorted.starts[supplier + 1]
  claim sorted.all().get(position) is some(place)
    and catalog.rank(place.batch, place.row) == supplier
  claim sorted.is_first(position) == (sorted.starts[supplier] == position)
  claim sorted.is_first(position + 1) == (sorted.starts[supplier + 1] == position + 1)

  listing_grows(sorted.parts, supplier + 1, sorted.starts.size - 1)
  prove every other, start in sorted.starts {
    if other <= supplier {
      start <= sorted.starts[supplier]
    } else {
      start >= sorted.starts[supplier + 1]
    }
  } by {
    if other <= supplier { listing_grows(sorted.parts, other, supplier) }
  }
}

pub spec fn is_ordered(plan: Plan, place: Place) -> Bool {
  plan.cases.get(place.batch) is some(cases) and (cases.get(place.row) else 0) > 0
}

// Returns where each of the parts starts, and then where the last one ends.
fn cut_evenly(size: Size, part_count: Size) -> List<Size> {
  require part_count > 0 or size == 0
  claim result.size == part_count + 1 and result[0] == 0 and result[part_count] == size
  claim every i in 0..part_count { result[i] <= result[i + 1] <= size }

  List.filled_by(part_count + 1, i => Size(size * i / max(part_count, 1)))
}

fn start_of(parts: [Part], supplier: Size) -> Size {
  claim result == total_start(parts, supplier, parts.size)

  var start: Size = 0
  for part in parts { start += part.starts[supplier] }

  start
}

spec fn total_start(parts: [Part], supplier: Int, count: Int) -> Int {
  if not (0 < count <= parts.size) { return 0 }
  total_start(parts, supplier, count - 1) + (parts[count - 1].starts.get(supplier) else 0)
}

pub fn Orders.count(self) -> Size {
  claim result == @all().size

  @starts[@starts.size - 1]
}

pub fn Orders.cost(self, supplier: Size) -> Int {
  claim result == @total(supplier)

  var cost = 0
  for part in @parts { cost += part.costs[supplier] }

  cost
}

// Returns the supplier of the order at this position.
pub fn Orders.supplier_at(self, position: Size) -> Size {
  require position < @count()
  claim result + 1 < @starts.size and @starts[result] <= position < @starts[result + 1]

  @starts.partition_point(start => start <= position) - 1
}

// Whose an order is, and whether it's that supplier's first or last.
pub data Standing { supplier: Size, is_first: Bool, is_last: Bool }

// It looks from an earlier order's supplier onward, so it's quick for one order after another.
pub inline fn Orders.standing(self, position: Size, earlier_supplier: Size) -> Standing {
  var supplier = earlier_supplier
  while @starts[supplier + 1] <= position { supplier += 1 }

  Standing {
    supplier,
    is_first: @starts[supplier] == position,
    is_last: @starts[supplier + 1] == position + 1,
  }
}

// Returns the orders from one position up to another.
pub fn Orders.places(self, start: Size, end: Size) -> List<Place> {
  require start < end <= @count()
  claim result == @all()[start..end]

  var found = List<Place>(), supplier = @supplier_at(start)
  found.reserve_exact(end - start)
  while @starts[supplier] < end {
    invariant supplier < @starts.size and found == window(listing(@parts, supplier), start, end)

    var position = @starts[supplier]
    for i, part in @parts {
      invariant position == listing(@parts, supplier).size + joined(@parts, supplier, i).size
      invariant found == window(listing(@parts, supplier) + joined(@parts, supplier, i), start, end)

      position += part.add_orders(supplier, start - position, end - position, edit found)
    }

    supplier += 1
  }

  proof listing_grows(@parts, supplier, @starts.size - 1)
  found
}

// Those of the places whose positions are from `start` up to `end`.
spec fn window(places: [Place], start: Int, end: Int) -> [Place] {
  from = min(max(start, 0), places.size)
  places[from..min(max(end, from), places.size)]
}

// Adds those of a supplier's orders that are within the window, and returns how many it has in all.
inline fn Part.add_orders(
  self,
  supplier: Size,
  start: Int,
  end: Int,
  edit found: List<Place>,
) -> Size {
  claim result == @orders_from(supplier).size
  claim found == old found + window(@orders_from(supplier), start, end)

  all = @places[@starts[supplier]..@starts[supplier + 1]]
  wanted = all[start.clamp(0, all.size)..end.clamp(0, all.size)]
  for place in wanted { found.push(place.widened(@first_batch)) }

  all.size
}
