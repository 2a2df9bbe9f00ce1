// Invariants and lemmas for the claims about opening orders.
part of openings

// Whether a supplier misses its minimum at this step, and not `ahead` steps later.
spec fn is_short_step(catalog: Catalog, s: Int, minimum: Minimum, step: Step, ahead: Int) -> Bool {
  minimum == 0
    or (step_cost(catalog, s, step) < minimum
      and ahead > 0
      and (step + ahead > last_step or step_cost(catalog, s, step + ahead) >= minimum))
}

// How far the search for a supplier's last case has got, before this row of this batch.
spec fn is_on_track(
  catalog: Catalog,
  s: Int,
  minimum: Minimum,
  short_step: Step,
  total: i128,
  found: LastCase?,
  b: Int,
  row: Int,
) -> Bool {
  if total >= minimum or short_step == last_step {
    is_last_case(catalog, s, minimum, found)
  } else {
    found is none
      and minimum > 0
      and is_short_step(catalog, s, minimum, short_step, 1)
      and total == total_before(catalog, s, short_step + 1, b, row)
  }
}

proof fn step_zero_is_free(catalog: Catalog, b: Int, row: Int) {
  decreases (b, row)
  claim every s: Int { cost_before(catalog, s, 0, b, row) == 0 }

  if is_item(catalog.needs, b, row - 1) {
    step_zero_is_free(catalog, b, row - 1)
  } else if 0 < b <= catalog.needs.size {
    step_zero_is_free(catalog, b - 1, catalog.needs[b - 1].count())
  }
}
