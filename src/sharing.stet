// How a budget is shared out, in the plainest way. This is the definition, and never runs.
//
// Starting from no orders, the level goes up by one at a time. At each level the items take turns
// in the file's order. A turn first opens the item's supplier, if it can. Then, unless that
// supplier is closed, the item buys as many of its extra cases as the remaining money pays for.
part of budget

// The cases are those beyond the opening orders.
pub spec data Progress { cases: List<List<Count>>, purse: Purse }

// Every batch has had its turn at `level`, and the first `raised` have had it at the level above.
pub spec fn plain_progress(
  batches: [Needs],
  openings: Openings,
  budget: Cents,
  level: Level,
  raised: Size,
) -> Progress {
  opaque

  decreases (level, raised)
  claim result.cases.size == batches.size

  if 0 < raised <= batches.size and level < full_level {
    b = raised - 1
    before = plain_progress(batches, openings, budget, level, b)
    (needs, cases) = (batches[b], before.cases[b])
    Progress {
      cases: before.cases.with_item_at(
        b,
        orders_after_turn(needs, openings, b, level + 1, cases, before.purse),
      ),
      purse: purse_after(needs, openings, b, level + 1, cases, before.purse, cases.size),
    }
  } else if level > 0 {
    plain_progress(batches, openings, budget, level - 1, batches.size)
  } else {
    Progress {
      cases: batches.map(needs => no_orders(needs)),
      purse: Purse { left: budget, is_closed: openings.closed_before(1, 0, 0) },
    }
  }
}

// An item's whole order, with its part of an opening order that was bought.
spec fn whole_order(openings: Openings, b: Int, i: Int, order: Count, is_closed: [Bool]) -> Int {
  if has_closed_supplier(openings, b, i, is_closed) { order } else { order + openings.part(b, i) }
}

// Whether an item's supplier is closed.
spec fn has_closed_supplier(openings: Openings, b: Int, i: Int, is_closed: [Bool]) -> Bool {
  is_closed.get(openings.rank(b, i)) == true
}

spec fn no_orders(needs: Needs) -> List<Count> { range_list(0, needs.count()).map(_ => Count(0)) }

spec fn orders_after_turn(
  needs: Needs,
  openings: Openings,
  b: Int,
  level: Level,
  cases: [Count],
  purse: Purse,
) -> List<Count> {
  opaque

  claim result.size == cases.size
  claim every i, order in result {
    before = purse_after(needs, openings, b, level, cases, purse, i)
    now = opened(openings, b, level, i, next_price(needs, openings, b, level, i, cases[i]), before)
    order == raised_order(needs, openings, b, level, i, cases[i], now)
  }

  range_list(0, cases.size).map(i => {
    before = purse_after(needs, openings, b, level, cases, purse, i)
    order = cases.get(i) else 0
    now = opened(openings, b, level, i, next_price(needs, openings, b, level, i, order), before)
    raised_order(needs, openings, b, level, i, order, now)
  })
}

// What's left once the first `count` items of a batch have had their turns.
spec fn purse_after(
  needs: Needs,
  openings: Openings,
  b: Int,
  level: Level,
  cases: [Count],
  purse: Purse,
  count: Int,
) -> Purse {
  if not (0 < count <= cases.size) { return purse }
  i = count - 1
  before = purse_after(needs, openings, b, level, cases, purse, i)
  now = opened(openings, b, level, i, next_price(needs, openings, b, level, i, cases[i]), before)
  extra = raised_order(needs, openings, b, level, i, cases[i], now) - cases[i]
  Purse { left: now.left - extra * needs.need(i).case_price, is_closed: now.is_closed }
}

// The price of an item's next case, if this level asks for one.
spec fn next_price(
  needs: Needs,
  openings: Openings,
  b: Int,
  level: Level,
  i: Int,
  order: Count,
) -> Price? {
  if order < asked(needs, openings, b, level, i) { needs.need(i).case_price } else { none }
}

// Opens the item's supplier, if the money pays for an opening order that's due in this turn. With
// only a charge, the money has to pay for that and for the item's next case.
spec fn opened(
  openings: Openings,
  b: Int,
  level: Int,
  i: Int,
  price: Price?,
  purse: Purse,
) -> Purse {
  supplier = openings.suppliers.get(openings.rank(b, i)) else return purse
  cost = supplier.cost_to_open() else return purse
  can_open = match supplier.kind {
    :with_minimum(_) => openings.due_in(level, b, i) is not none and cost <= purse.left
    :charge_only(_) => price is some(cents) and cost + cents <= purse.left
    :unconditional | :out_of_reach => false
  }

  if not (can_open and has_closed_supplier(openings, b, i, purse.is_closed)) { return purse }
  Purse {
    left: purse.left - cost,
    is_closed: purse.is_closed.with_item_at(openings.rank(b, i), false),
  }
}

spec fn raised_order(
  needs: Needs,
  openings: Openings,
  b: Int,
  level: Level,
  i: Int,
  order: Count,
  purse: Purse,
) -> Count {
  claim 0 <= (result - order) * needs.need(i).case_price <= purse.left

  if has_closed_supplier(openings, b, i, purse.is_closed) { return order }
  affordable = order + purse.left / needs.need(i).case_price
  i32(max(Int(order), min(Int(asked(needs, openings, b, level, i)), affordable)))
}

// What a level asks for, beyond the item's part of its supplier's opening order.
spec fn asked(needs: Needs, openings: Openings, b: Int, level: Level, i: Int) -> Count {
  i32(max(Int(needs.need(i).cases(level)) - openings.part(b, i), 0))
}

// Whether these cases and this purse are what the plain way has at that point.
spec fn is_plain(
  batches: [Needs],
  openings: Openings,
  budget: Cents,
  level: Level,
  raised: Size,
  cases: [List<Count>],
  purse: Purse,
) -> Bool {
  progress = plain_progress(batches, openings, budget, level, raised)
  progress.cases == cases and progress.purse == purse
}
