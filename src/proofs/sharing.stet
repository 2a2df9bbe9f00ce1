// Lemmas that show that the plain way to share a budget keeps the plan's rules.
part of budget

// Whether each item's cases reach this level, are within its full order, and came from an open
// supplier.
spec fn is_within(
  cases: [Count],
  needs: Needs,
  openings: Openings,
  b: Int,
  level: Level,
  is_closed: [Bool],
) -> Bool {
  cases.size == needs.count() and every i, order in cases {
    asked(needs, openings, b, level, i) <= order <= asked(needs, openings, b, full_level, i)
      and (order == 0 or not has_closed_supplier(openings, b, i, is_closed))
  }
}

// Whether each order is full, or else its next case is too dear, with any opening order.
spec fn is_spent(cases: [Count], needs: Needs, openings: Openings, b: Int, purse: Purse) -> Bool {
  every i, order in cases {
    order >= asked(needs, openings, b, full_level, i)
      or needs.need(i).case_price > purse.spare(openings, openings.rank(b, i))
  }
}

spec fn rows_cost(cases: [Count], needs: Needs, count: Int) -> Int {
  range_list(0, count).sum(i => (cases.get(i) else 0) * needs.need(i).case_price)
}

proof fn one_more_row(cases: [Count], needs: Needs, at: Int) {
  require 0 <= at < cases.size
  claim rows_cost(cases, needs, at + 1)
    == rows_cost(cases, needs, at) + cases[at] * needs.need(at).case_price
}

proof fn all_rows(cases: [Count], needs: Needs) {
  claim rows_cost(cases, needs, cases.size) == batch_cost(cases, needs)
}

// Whatever leaves the purse goes on cases or on an opening order.
proof fn turns_keep_the_money(
  needs: Needs,
  openings: Openings,
  b: Int,
  level: Level,
  cases: [Count],
  purse: Purse,
  count: Int,
) {
  require 0 <= count <= cases.size
  decreases count

  spec after = purse_after(needs, openings, b, level, cases, purse, count)
  spec raised = orders_after_turn(needs, openings, b, level, cases, purse)
  claim rows_cost(raised, needs, count) + after.left + openings.paid(after.is_closed)
    == rows_cost(cases, needs, count) + purse.left + openings.paid(purse.is_closed)

  if count > 0 {
    i = count - 1
    turns_keep_the_money(needs, openings, b, level, cases, purse, i)
    opening_keeps_the_money(
      openings,
      b,
      level,
      i,
      next_price(needs, openings, b, level, i, cases[i]),
      purse_after(needs, openings, b, level, cases, purse, i),
    )
  }
}

proof fn opening_keeps_the_money(
  openings: Openings,
  b: Int,
  level: Level,
  i: Int,
  price: Price?,
  purse: Purse,
) {
  spec now = opened(openings, b, level, i, price, purse)
  claim now.left + openings.paid(now.is_closed) == purse.left + openings.paid(purse.is_closed)
}

proof fn turns_settle(
  batches: [Needs],
  openings: Openings,
  b: Size,
  level: Level,
  cases: [Count],
  purse: Purse,
  count: Int,
) {
  require openings.suit(batches), b < batches.size, 0 <= count <= cases.size
  require is_settled(openings, purse.is_closed, purse.left, level, b, 0)
  decreases count

  spec after = purse_after(batches[b], openings, b, level, cases, purse, count)
  claim is_settled(openings, after.is_closed, after.left, level, b, count)

  if count > 0 {
    turns_settle(batches, openings, b, level, cases, purse, count - 1)
  }
}

proof fn turn_stays_within(
  needs: Needs,
  openings: Openings,
  b: Int,
  level: Level,
  cases: [Count],
  purse: Purse,
  low: Level,
) {
  require is_within(cases, needs, openings, b, low, purse.is_closed)

  spec after = purse_after(needs, openings, b, level, cases, purse, cases.size)
  spec raised = orders_after_turn(needs, openings, b, level, cases, purse)
  claim is_within(raised, needs, openings, b, low, after.is_closed)

  prove every i, order in raised {
    cases[i] <= order <= asked(needs, openings, b, full_level, i)
      and (order == 0 or not has_closed_supplier(openings, b, i, after.is_closed))
  } by {
    quantities.lower_levels_never_order_more(needs.need(i), level, full_level)
    only_open_suppliers_sell(needs, openings, b, level, cases, purse, i)
  }
}

proof fn only_open_suppliers_sell(
  needs: Needs,
  openings: Openings,
  b: Int,
  level: Level,
  cases: [Count],
  purse: Purse,
  i: Int,
) {
  require 0 <= i < cases.size

  spec after = purse_after(needs, openings, b, level, cases, purse, cases.size)
  spec order = orders_after_turn(needs, openings, b, level, cases, purse)[i]
  claim order >= cases[i]
  claim if has_closed_supplier(openings, b, i, after.is_closed) {
    order == cases[i] and has_closed_supplier(openings, b, i, purse.is_closed)
  }

  purse_follows(needs, openings, b, level, cases, purse, 0, cases.size)
  purse_follows(needs, openings, b, level, cases, purse, i + 1, cases.size)
}

proof fn last_turn_spends(
  batches: [Needs],
  openings: Openings,
  b: Size,
  cases: [Count],
  purse: Purse,
) {
  require openings.suit(batches), b < batches.size, cases.size == batches[b].count()
  require is_settled(openings, purse.is_closed, purse.left, full_level, b, 0)

  spec needs = batches[b]
  spec after = purse_after(needs, openings, b, full_level, cases, purse, cases.size)
  spec raised = orders_after_turn(needs, openings, b, full_level, cases, purse)
  claim is_spent(raised, needs, openings, b, after)

  prove every i, order in raised {
    order >= asked(needs, openings, b, full_level, i)
      or needs.need(i).case_price > after.spare(openings, openings.rank(b, i))
  } by {
    turns_settle(batches, openings, b, full_level, cases, purse, i + 1)
    purse_follows(needs, openings, b, full_level, cases, purse, i + 1, cases.size)
  }
}

// What holds all the way up from a level that's paid for in full.
spec fn Progress.is_sound(
  self,
  batches: [Needs],
  openings: Openings,
  budget: Cents,
  low: Level,
  level: Level,
  raised: Size,
) -> Bool {
  @cases.size == batches.size
    and total_cost(@cases, batches) + openings.paid(@purse.is_closed) + @purse.left == budget
    and is_settled(openings, @purse.is_closed, @purse.left, level + 1, raised, 0)
    and every b, needs in batches {
      is_within(@cases[b], needs, openings, b, low, @purse.is_closed)
        and (level + Int(b < raised) < full_level
          or is_spent(@cases[b], needs, openings, b, @purse))
    }
}

proof fn batch_starts_sound(
  batches: [Needs],
  openings: Openings,
  b: Size,
  level: Level,
  cases: [Count],
) {
  require openings.suit(batches), b < batches.size, is_at(cases, batches[b], openings, b, level)

  spec is_closed = openings.closed_before(level + 1, 0, 0)
  claim batch_cost(cases, batches[b]) == level_cost_of_batch(batches, openings, level, b)
  claim is_within(cases, batches[b], openings, b, level, is_closed)

  prove every i, order in cases {
    order <= asked(batches[b], openings, b, full_level, i)
      and (order == 0 or not has_closed_supplier(openings, b, i, is_closed))
  }
}

proof fn start_is_sound(batches: [Needs], openings: Openings, budget: Cents, level: Level) {
  require openings.suit(batches), level_cost(batches, openings, level) <= budget

  spec start = plain_progress(batches, openings, budget, level, 0)
  claim start.is_sound(batches, openings, budget, level, level, 0)

  ample_progress(batches, openings, budget, Outlook { level, raised_batches: 0, full_cost: 0 })
  prove every b, needs in batches {
    cost_of_batch(start.cases, batches, b) == level_cost_of_batch(batches, openings, level, b)
      and is_within(start.cases[b], needs, openings, b, level, start.purse.is_closed)
  } by {
    batch_starts_sound(batches, openings, b, level, start.cases[b])
  }
}

proof fn turn_stays_sound(
  batches: [Needs],
  openings: Openings,
  budget: Cents,
  low: Level,
  level: Level,
  b: Size,
) {
  require openings.suit(batches), level < full_level, b < batches.size
  require plain_progress(batches, openings, budget, level, b)
    .is_sound(batches, openings, budget, low, level, b)

  spec after = plain_progress(batches, openings, budget, level, b + 1)
  claim after.is_sound(batches, openings, budget, low, level, b + 1)

  before = plain_progress(batches, openings, budget, level, b)
  (needs, cases, purse) = (batches[b], before.cases[b], before.purse)
  next_turn(batches, openings, budget, level, b)
  turn_stays_within(needs, openings, b, level + 1, cases, purse, low)
  if level + 1 == full_level { last_turn_spends(batches, openings, b, cases, purse) }
  prove is_settled(openings, after.purse.is_closed, after.purse.left, level + 1, b + 1, 0) by {
    turns_settle(batches, openings, b, level + 1, cases, purse, cases.size)
  }

  prove total_cost(after.cases, batches) + openings.paid(after.purse.is_closed) + after.purse.left
      == budget by {
    turns_keep_the_money(needs, openings, b, level + 1, cases, purse, cases.size)
    all_rows(cases, needs)
    all_rows(after.cases[b], needs)
    sum_differs_at(
      range_list(0, batches.size),
      b,
      k => cost_of_batch(before.cases, batches, k),
      k => cost_of_batch(after.cases, batches, k),
    )
  }
}

proof fn progress_is_sound(
  batches: [Needs],
  openings: Openings,
  budget: Cents,
  low: Level,
  level: Level,
  raised: Size,
) {
  require openings.suit(batches), level_cost(batches, openings, low) <= budget
  require low <= level, raised <= batches.size, level < full_level or raised == 0
  decreases (level, raised)
  claim plain_progress(batches, openings, budget, level, raised)
    .is_sound(batches, openings, budget, low, level, raised)

  if raised > 0 {
    progress_is_sound(batches, openings, budget, low, level, raised - 1)
    turn_stays_sound(batches, openings, budget, low, level, raised - 1)
  } else if level > low {
    progress_is_sound(batches, openings, budget, low, level - 1, batches.size)
  } else {
    start_is_sound(batches, openings, budget, level)
  }
}

// A supplier with no minimum is only opened in a turn that buys one of its cases.
proof fn turns_earn_charges(
  needs: Needs,
  openings: Openings,
  b: Int,
  level: Level,
  cases: [Count],
  purse: Purse,
  count: Int,
  s: Int,
) {
  require 0 <= count <= cases.size, not openings.has_minimum(s), purse.is_closed.get(s) == true
  decreases count

  spec after = purse_after(needs, openings, b, level, cases, purse, count)
  spec raised = orders_after_turn(needs, openings, b, level, cases, purse)
  claim after.is_closed.get(s) == true
    or any i in 0..count { openings.rank(b, i) == s and raised[i] > 0 }

  if count > 0 {
    turns_earn_charges(needs, openings, b, level, cases, purse, count - 1, s)
  }
}

proof fn progress_earns_charges(
  batches: [Needs],
  openings: Openings,
  budget: Cents,
  level: Level,
  raised: Size,
) {
  require openings.suit(batches), raised <= batches.size, level < full_level or raised == 0
  decreases (level, raised)

  spec after = plain_progress(batches, openings, budget, level, raised)
  claim charges_are_earned(after.cases, openings, after.purse.is_closed)

  if raised > 0 {
    b = raised - 1
    before = plain_progress(batches, openings, budget, level, b)
    cases = before.cases[b]
    progress_earns_charges(batches, openings, budget, level, b)
    next_turn(batches, openings, budget, level, b)
    prove every s: Int {
      if not openings.has_minimum(s)
          and before.purse.is_closed.get(s) == true
          and after.purse.is_closed.get(s) == false {
        has_case(after.cases, openings, s)
      }
    } by {
      if not openings.has_minimum(s) and before.purse.is_closed.get(s) == true {
        turns_earn_charges(batches[b], openings, b, level + 1, cases, before.purse, cases.size, s)
      }
    }
  } else if level > 0 {
    progress_earns_charges(batches, openings, budget, level - 1, batches.size)
  }
}

// What the open suppliers' parts cost, counting only the items before this row of this batch.
spec fn open_parts_cost(
  batches: [Needs],
  openings: Openings,
  is_closed: [Bool],
  b: Int,
  row: Int,
) -> Int {
  range_list(0, openings.suppliers.size)
    .sum(s => open_cost(batches, openings, is_closed, s, b, row))
}

spec fn open_cost(
  batches: [Needs],
  openings: Openings,
  is_closed: [Bool],
  s: Int,
  b: Int,
  row: Int,
) -> Int {
  if is_closed.get(s) == true { 0 } else { openings.parts_cost(batches, s, b, row) }
}

proof fn one_more_part(batches: [Needs], openings: Openings, is_closed: [Bool], b: Int, row: Int) {
  require openings.suit(batches), is_item(batches, b, row)
  claim open_parts_cost(batches, openings, is_closed, b, row + 1)
    == open_parts_cost(batches, openings, is_closed, b, row)
      + whole_order(openings, b, row, 0, is_closed) * batches[b].need(row).case_price

  prove openings.suit_turn(batches, 0, b, row)

  if 0 <= openings.rank(b, row) < openings.suppliers.size {
    sum_differs_at(
      range_list(0, openings.suppliers.size),
      openings.rank(b, row),
      s => open_cost(batches, openings, is_closed, s, b, row),
      s => open_cost(batches, openings, is_closed, s, b, row + 1),
    )
  }
}

spec fn cost_so_far(cases: [List<Count>], batches: [Needs], b: Int, row: Int) -> Int {
  earlier = range_list(0, b).sum(k => cost_of_batch(cases, batches, k))
  if not (0 <= b < min(cases.size, batches.size)) { return earlier }
  earlier + rows_cost(cases[b], batches[b], row)
}

// Adding up the parts item by item gives the same as adding them up supplier by supplier.
proof fn whole_orders_add_up(
  batches: [Needs],
  openings: Openings,
  found: Plan,
  cases: [List<Count>],
  b: Int,
  row: Int,
) {
  require openings.suit(batches), is_place(batches, b, row)
  require are_whole(found.cases, openings, cases, found.is_closed)
  require cases.size == batches.size, every k, needs in batches { cases[k].size == needs.count() }
  decreases (b, row)
  claim cost_so_far(found.cases, batches, b, row)
    == cost_so_far(cases, batches, b, row)
      + open_parts_cost(batches, openings, found.is_closed, b, row)

  if row > 0 {
    whole_orders_add_up(batches, openings, found, cases, b, row - 1)
    one_more_part(batches, openings, found.is_closed, b, row - 1)
    one_more_row(cases[b], batches[b], row - 1)
    one_more_row(found.cases[b], batches[b], row - 1)
  } else if b > 0 {
    whole_orders_add_up(batches, openings, found, cases, b - 1, batches[b - 1].count())
    all_rows(cases[b - 1], batches[b - 1])
    all_rows(found.cases[b - 1], batches[b - 1])
    prove open_parts_cost(batches, openings, found.is_closed, b, 0)
      == open_parts_cost(batches, openings, found.is_closed, b - 1, batches[b - 1].count())
  }
}

proof fn plan_is_sound(batches: [Needs], openings: Openings, budget: Cents, found: Plan) {
  require openings.suit(batches), level_cost(batches, openings, found.level) <= budget

  spec plain = plain_progress(batches, openings, budget, full_level, 0)

  require found.is_closed == plain.purse.is_closed, found.spent == budget - plain.purse.left
  require are_whole(found.cases, openings, plain.cases, found.is_closed)

  claim found.spent == total_cost(found.cases, batches) + openings.charged(found.is_closed)
  claim charges_are_earned(found.cases, openings, found.is_closed)
  claim every b, needs in batches { found.is_fair(needs, openings, b, budget - found.spent) }
  claim is_settled(openings, found.is_closed, budget - found.spent, full_level + 1, 0, 0)

  progress_is_sound(batches, openings, budget, found.level, full_level, 0)
  whole_orders_add_up(batches, openings, found, plain.cases, batches.size, 0)
  prove every s in 0..openings.suppliers.size {
    open_cost(batches, openings, found.is_closed, s, batches.size, 0)
        + openings.charged_by(s, found.is_closed)
      == openings.paid_to(s, found.is_closed)
  }

  progress_earns_charges(batches, openings, budget, full_level, 0)
}
