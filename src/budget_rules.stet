// The terms in which `plan` states its claims. These are definitions, and never run.
part of budget

// What these orders cost, at the prices that are stored for their items.
pub spec fn total_cost(cases: [List<Count>], batches: [Needs]) -> Int {
  range_list(0, batches.size).sum(b => cost_of_batch(cases, batches, b))
}

pub spec fn cost_of_batch(cases: [List<Count>], batches: [Needs], b: Int) -> Int {
  if 0 <= b < min(cases.size, batches.size) { batch_cost(cases[b], batches[b]) } else { 0 }
}

pub spec fn batch_cost(cases: [Count], needs: Needs) -> Int {
  range_list(0, cases.size).sum(i => cases[i] * needs.need(i).case_price)
}

// What the plain arithmetic's orders cost at a level, with the opening orders and charges that are
// due by then.
pub spec fn level_cost(batches: [Needs], openings: Openings, level: Level) -> Int {
  range_list(0, batches.size).sum(b => level_cost_of_batch(batches, openings, level, b))
    + openings.paid(openings.closed_before(level + 1, 0, 0))
}

spec fn level_cost_of_batch(batches: [Needs], openings: Openings, level: Level, b: Int) -> Int {
  claim result >= 0

  needs = batches.get(b) else return 0
  asked_cost(needs, openings, b, level, needs.count())
}

// What a level asks for the first `count` items of a batch costs.
spec fn asked_cost(needs: Needs, openings: Openings, b: Int, level: Level, count: Int) -> Int {
  claim result >= 0

  range_list(0, count).sum(i => asked(needs, openings, b, level, i) * needs.need(i).case_price)
}

// Whether the budget pays for this level, and not for the next.
spec fn is_highest_level(
  batches: [Needs],
  openings: Openings,
  budget: Cents,
  level: Level,
) -> Bool {
  level_cost(batches, openings, level) <= budget
    and (level == full_level or level_cost(batches, openings, level + 1) > budget)
}

// A closed supplier's item gets nothing. Any other gets its part of the opening order. Beyond that,
// it reaches the plan's level, and is full unless its next case costs more than the money left.
// That goes for a closed supplier with no minimum too, whose next case comes with the charge.
spec fn Plan.is_fair(self, needs: Needs, openings: Openings, b: Int, left: Int) -> Bool {
  cases = @cases.get(b) else return false
  cases.size == needs.count() and every i, order in cases {
    (need, part) = (needs.need(i), openings.part(b, i))
    if has_closed_supplier(openings, b, i, @is_closed) {
      s = openings.rank(b, i)
      order == 0
        and (openings.has_minimum(s)
          or (need.cases(@level) == 0
            and (need.cases(full_level) == 0 or need.case_price + openings.charge(s) > left)))
    } else {
      max(part, need.cases(@level)) <= order <= max(part, need.cases(full_level))
        and (order >= need.cases(full_level) or need.case_price > left)
    }
  }
}

// At the start of this turn, a minimum that's out of reach keeps its supplier closed. Any other
// supplier is only closed if its opening order isn't due yet, or costs more than the money left, or
// if it has a charge and no minimum.
spec fn is_settled(
  openings: Openings,
  is_closed: [Bool],
  left: Int,
  level: Int,
  b: Int,
  row: Int,
) -> Bool {
  is_closed.size == openings.suppliers.size and every s, supplier in openings.suppliers {
    if is_closed[s] {
      openings.closed_before(level, b, row)[s]
        or (supplier.kind is :with_minimum(order) and order.cost > left)
        or supplier.kind is :charge_only(_)
    } else {
      supplier.kind is not :out_of_reach
    }
  }
}

// Whether each supplier that was opened for its charge alone has a case to deliver.
spec fn charges_are_earned(cases: [List<Count>], openings: Openings, is_closed: [Bool]) -> Bool {
  every s, supplier in openings.suppliers {
    if supplier.kind is :charge_only(_) and is_closed.get(s) == false {
      has_case(cases, openings, s)
    }
  }
}

pub spec fn has_case(cases: [List<Count>], openings: Openings, s: Int) -> Bool {
  any b: Int, i: Int {
    openings.rank(b, i) == s and (cases.get(b)?.get(i) else 0) > 0
  }
}

// What the proofs about suppliers' minimums and charges need of a plan.
pub spec fn Plan.keeps_to(self, batches: [Needs], openings: Openings, budget: Cents) -> Bool {
  @cases.size == batches.size
    and @spent == total_cost(@cases, batches) + openings.charged(@is_closed)
    and @spent <= budget
    and charges_are_earned(@cases, openings, @is_closed)
    and is_settled(openings, @is_closed, budget - @spent, full_level + 1, 0, 0)
    and every b, needs in batches { @is_fair(needs, openings, b, budget - @spent) }
}

// Whether these are the whole orders, given the cases beyond the opening orders.
spec fn are_whole(
  whole: [List<Count>],
  openings: Openings,
  cases: [List<Count>],
  is_closed: [Bool],
) -> Bool {
  whole.size == cases.size
    and every b, orders in whole { is_whole(orders, openings, b, cases[b], is_closed) }
}

spec fn is_whole(
  whole: [Count],
  openings: Openings,
  b: Int,
  cases: [Count],
  is_closed: [Bool],
) -> Bool {
  whole.size == cases.size
    and every i, order in whole { order == whole_order(openings, b, i, cases[i], is_closed) }
}

// Whether these are the cases that this level asks for.
pub spec fn is_at(cases: [Count], needs: Needs, openings: Openings, b: Int, level: Level) -> Bool {
  cases.size == needs.count()
    and every i, order in cases { order == asked(needs, openings, b, level, i) }
}
