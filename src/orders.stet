// Puts the orders in the report's order: by supplier, and then as they come in the file.
import parallel
import cpu/simd512
import ./budget { Plan }
import ./catalog { Catalog }
import ./selection { select }

pub data Place { batch: Size, row: Size }

// Each part sorts the orders in a run of batches. The parts are read side by side, and never
// joined.
pub type Orders {
  parts: List<Part>,
  pub readonly starts: List<Size>,  // how many orders come before each supplier's, and then in all
}

data Part { first_batch: Size, starts: List<u32>, places: List<ShortPlace>, costs: List<Int> }

// This counts from its part's first batch. A batch is too small to have 65,536 lines.
data ShortPlace { batch: u16, row: u16 }

const usual_part_count = 4

pub fn sort(catalog: Catalog, plan: Plan) -> Orders {
  batch_count = plan.cases.size
  part_count = max(min(batch_count, usual_part_count), batch_count.ceil_div(1 << 16))
  parts = parallel.filled_by(part_count, index => {
    sort_part(
      catalog,
      plan,
      batch_count * index / part_count,
      batch_count * (index + 1) / part_count,
    )
  })

  starts = List.filled_by(catalog.supplier_count() + 1, supplier => {
    Size(parts.sum(part => Int(part.starts[supplier])))
  })

  Orders { parts, starts }
}

simd fn sort_part(catalog: Catalog, plan: Plan, first_batch: Size, end_batch: Size) -> Part {
  simd512.enable()
  var unsorted = List<ShortPlace>()
  for batch in first_batch..end_batch {
    cases = plan.cases[batch]
    select(
      cases.size,
      row => cases[row] > 0,
      row => ShortPlace { batch: u16(batch - first_batch), row: u16(row) },
      edit unsorted,
    )
  }

  count = catalog.supplier_count()
  var starts = List.filled(count + 1, u32(0)), costs = List.filled(count, 0)
  for place in unsorted {
    (batch, row) = (first_batch + place.batch, Int(place.row))
    supplier = catalog.supplier(batch, row)
    starts[supplier + 1] += 1
    costs[supplier] += Int(plan.cases[batch][row]) * catalog.needs[batch].price(row)
  }

  for supplier in 0..count { starts[supplier + 1] += starts[supplier] }
  var next = copy starts, places = List.filled(unsorted.size, ShortPlace { batch: 0, row: 0 })
  for place in unsorted {
    edit at = next[catalog.supplier(first_batch + place.batch, place.row)]
    places[Int(at)] = place
    at += 1
  }

  Part { first_batch, starts, places, costs }
}

pub fn Orders.count(self) -> Size { @starts[@starts.size - 1] }

pub fn Orders.cost(self, supplier: Size) -> Int { @parts.sum(part => part.costs[supplier]) }

// Returns the supplier of the order at this position.
pub fn Orders.supplier_at(self, position: Size) -> Size {
  @starts.partition_point(start => start <= position) - 1
}

// Returns the orders from one position up to another.
pub fn Orders.places(self, start: Size, end: Size) -> List<Place> {
  var found = List<Place>(), supplier = @supplier_at(start)
  found.reserve_exact(end - start)
  while @starts[supplier] < end {
    var position = @starts[supplier]
    for part in @parts {
      all = part.places[part.starts[supplier]..part.starts[supplier + 1]]
      for place in all[(start - position).clamp(0, all.size)..(end - position).clamp(0, all.size)] {
        found.push(Place { batch: part.first_batch + place.batch, row: place.row })
      }

      position += all.size
    }

    supplier += 1
  }

  found
}
