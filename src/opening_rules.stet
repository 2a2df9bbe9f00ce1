// What makes an opening order. This is the definition, and never runs.
part of openings

pub spec fn is_item(batches: [Needs], b: Int, row: Int) -> Bool {
  0 <= b < batches.size and 0 <= row < batches[b].count()
}

// What a supplier's items cost at a step, counting only those before this row of this batch.
spec fn cost_before(catalog: Catalog, s: Int, step: Step, b: Int, row: Int) -> Int {
  decreases (b, row)
  claim result >= 0

  if is_item(catalog.needs, b, row - 1) {
    cost = catalog.wanted(b, row - 1, step) * catalog.needs[b].need(row - 1).case_price
    cost_before(catalog, s, step, b, row - 1) + if catalog.rank(b, row - 1) == s { cost } else { 0 }
  } else if 0 < b <= catalog.needs.size {
    cost_before(catalog, s, step, b - 1, catalog.needs[b - 1].count())
  } else {
    0
  }
}

pub spec fn step_cost(catalog: Catalog, s: Int, step: Step) -> Int {
  cost_before(catalog, s, step, catalog.needs.size, 0)
}

// A supplier's total at the start of a turn, if its items are raised with no budget.
spec fn total_before(catalog: Catalog, s: Int, step: Step, b: Int, row: Int) -> Int {
  if step == 0 { return 0 }
  step_cost(catalog, s, step - 1)
    + cost_before(catalog, s, step, b, row)
    - cost_before(catalog, s, step - 1, b, row)
}

// Whether this is the first case that brings the total to the minimum, or else there's none.
spec fn is_last_case(catalog: Catalog, s: Int, minimum: Minimum, found: LastCase?) -> Bool {
  last = found else return minimum == 0 or step_cost(catalog, s, last_step) < minimum
  Turn { step, batch, row } = last.turn
  if not (step > 0 and is_item(catalog.needs, batch, row)) { return false }
  had = catalog.wanted(batch, row, step - 1)
  price = catalog.needs[batch].need(row).case_price
  catalog.rank(batch, row) == s
    and step_cost(catalog, s, step - 1) < minimum
    and had < last.cases <= catalog.wanted(batch, row, step)
    and last.total == total_before(catalog, s, step, batch, row) + (last.cases - had) * price
    and last.total - price < minimum <= last.total
}

// Whether one of a supplier's items wants a case in this turn, from 100% of demand upward.
spec fn wants_case(catalog: Catalog, s: Int, step: Step, b: Int, row: Int) -> Bool {
  100 <= step <= full_level
    and is_item(catalog.needs, b, row)
    and catalog.rank(b, row) == s
    and catalog.wanted(b, row, step) > 0
}

// Whether that's the first such turn, among the items before this row of this batch.
spec fn is_first_turn(catalog: Catalog, s: Int, found: Turn?, b: Int, row: Int) -> Bool {
  (if found is some(turn) {
    wants_case(catalog, s, turn.step, turn.batch, turn.row) and turn.is_before(turn.step, b, row)
  } else {
    true
  })
    and every k: Int, i: Int, step: Step {
      if wants_case(catalog, s, step, k, i) and (k < b or (k == b and i < row)) {
        found is some(first) and first.is_before(step, k, i + 1)
      }
    }
}
