// Puts the orders in the report's order: by supplier, and then as they come in the file.
part order_parts, proofs/orders

import parallel
import cpu/simd512
import ./budget { Plan }
import ./catalog { Catalog }
import ./selection { select }

pub data Place { batch: Int, row: Int }

// The places of the plan's orders in these batches, as they come in the file.
pub spec fn planned(plan: Plan, first_batch: Size, end_batch: Size) -> [Place] {
  if not (first_batch < end_batch <= plan.cases.size) { return [] }
  planned(plan, first_batch, end_batch - 1) + planned_in(plan, end_batch - 1)
}

spec fn planned_in(plan: Plan, batch: Size) -> [Place] {
  cases = plan.cases.get(batch) else return []
  range_list(0, cases.size).filter(row => cases[row] > 0).map(row => Place { batch, row })
}

pub spec fn from_supplier(catalog: Catalog, places: [Place], supplier: Int) -> [Place] {
  places.filter(place => catalog.rank(place.batch, place.row) == supplier)
}

pub spec fn cost_of(catalog: Catalog, plan: Plan, places: [Place]) -> Int {
  places.sum(place => order_cost(catalog, plan, place))
}

spec fn order_cost(catalog: Catalog, plan: Plan, place: Place) -> Int {
  opaque

  cases = plan.cases.get(place.batch) else return 0
  needs = catalog.needs.get(place.batch) else return 0
  (cases.get(place.row) else 0) * needs.need(place.row).case_price
}

spec fn have_suppliers(catalog: Catalog, places: [Place], count: Int) -> Bool {
  every place in places { 0 <= catalog.rank(place.batch, place.row) < count }
}

// Each part sorts the orders in a run of batches. The parts are read side by side, and never
// joined.
pub type Orders {
  parts: List<Part>,
  pub readonly starts: List<Size>,  // how many orders come before each supplier's, and then in all
}

const usual_part_count = 4

pub fn sort(catalog: Catalog, plan: Plan) -> Orders {
  batch_count = plan.cases.size
  part_count = max(min(batch_count, usual_part_count), batch_count.ceil_div(1 << 16))
  parts = parallel.filled_by(part_count, index => {
    sort_part(
      catalog,
      plan,
      batch_count * index / part_count,
      batch_count * (index + 1) / part_count,
    )
  })

  starts = List.filled_by(catalog.supplier_count() + 1, supplier => {
    Size(parts.sum(part => Int(part.starts[supplier])))
  })

  Orders { parts, starts }
}

pub fn Orders.count(self) -> Size { @starts[@starts.size - 1] }

pub fn Orders.cost(self, supplier: Size) -> Int { @parts.sum(part => part.costs[supplier]) }

// Returns the supplier of the order at this position.
pub fn Orders.supplier_at(self, position: Size) -> Size {
  @starts.partition_point(start => start <= position) - 1
}

// Returns the orders from one position up to another.
pub fn Orders.places(self, start: Size, end: Size) -> List<Place> {
  var found = List<Place>(), supplier = @supplier_at(start)
  found.reserve_exact(end - start)
  while @starts[supplier] < end {
    var position = @starts[supplier]
    for part in @parts {
      all = part.places[part.starts[supplier]..part.starts[supplier + 1]]
      for place in all[(start - position).clamp(0, all.size)..(end - position).clamp(0, all.size)] {
        found.push(Place { batch: part.first_batch + place.batch, row: place.row })
      }

      position += all.size
    }

    supplier += 1
  }

  found
}
