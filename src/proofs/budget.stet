// Lemmas that show that the budget's shortcuts give the plain way's orders.
part of budget

proof fn level_zero_is_free(batches: [Needs], openings: Openings) {
  require openings.suit(batches)
  claim every b in 0..batches.size { level_cost_of_batch(batches, openings, 0, b) == 0 }
  claim openings.paid(openings.closed_before(1, 0, 0)) == 0
  claim level_cost(batches, openings, 0) == 0
}

proof fn raise_one_batch(batches: [Needs], openings: Openings, outlook: Outlook) {
  require outlook.raised_batches < batches.size, outlook.level < full_level

  spec next_level = outlook.level + 1
  spec at = outlook.raised_batches
  spec raised = Outlook { ..outlook, raised_batches: at + 1 }
  spec paid_before = openings.paid(openings.closed_before(next_level, at, 0))
  spec paid_after = openings.paid(openings.closed_before(next_level, at + 1, 0))
  claim paid_before <= paid_after <= openings.paid(openings.closed_before(next_level + 1, 0, 0))
  claim raised.cost(batches, openings, batches.size) - paid_after
    == outlook.cost(batches, openings, batches.size)
      - paid_before
      + level_cost_of_batch(batches, openings, next_level, at)
      - level_cost_of_batch(batches, openings, outlook.level, at)

  more_are_paid(
    openings,
    openings.closed_before(next_level, at, 0),
    openings.closed_before(next_level, at + 1, 0),
  )
  sum_differs_at(
    range_list(0, batches.size),
    at,
    b => level_cost_of_batch(batches, openings, outlook.level_for(b), b),
    b => level_cost_of_batch(batches, openings, raised.level_for(b), b),
  )
}

proof fn more_are_paid(openings: Openings, before: [Bool], after: [Bool]) {
  require before.size == after.size, every s, is_closed in after { before[s] or not is_closed }
  claim openings.paid(before) <= openings.paid(after)
}

proof fn one_more_is_paid(openings: Openings, is_closed: [Bool], s: Int) {
  require 0 <= s < openings.suppliers.size, is_closed.get(s) == true
  claim openings.paid(is_closed.with_item_at(s, false))
    == openings.paid(is_closed) + (openings.suppliers[s].cost_to_open() else 0)

  sum_differs_at(
    range_list(0, openings.suppliers.size),
    s,
    k => openings.paid_to(k, is_closed),
    k => openings.paid_to(k, is_closed.with_item_at(s, false)),
  )
}

// Nothing is due after a batch's last item.
proof fn batch_ends(batches: [Needs], openings: Openings, level: Level, b: Size) {
  require openings.suit(batches), b < batches.size
  claim openings.closed_before(level, b, batches[b].count())
    == openings.closed_before(level, b + 1, 0)
}

// Nor after the last batch.
proof fn level_ends(batches: [Needs], openings: Openings, level: Level) {
  require openings.suit(batches)
  claim openings.closed_before(level, batches.size, 0) == openings.closed_before(level + 1, 0, 0)
}

// What the first `count` turns of a batch cost at this level, if nothing is refused.
spec fn turns_cost(needs: Needs, openings: Openings, b: Int, level: Level, count: Int) -> Int {
  if level == 0 { return 0 }
  asked_cost(needs, openings, b, level, count)
    - asked_cost(needs, openings, b, level - 1, count)
    + openings.paid(openings.closed_before(level, b, count))
    - openings.paid(openings.closed_before(level, b, 0))
}

// With enough money, a turn takes every order to the new level.
proof fn ample_turns(
  batches: [Needs],
  openings: Openings,
  b: Size,
  level: Level,
  cases: [Count],
  purse: Purse,
  count: Int,
) {
  require openings.suit(batches), b < batches.size, level > 0, 0 <= count <= cases.size
  require is_at(cases, batches[b], openings, b, level - 1)
  require purse.is_closed == openings.closed_before(level, b, 0)
  require turns_cost(batches[b], openings, b, level, count) <= purse.left
  decreases count

  spec needs = batches[b]
  spec after = purse_after(needs, openings, b, level, cases, purse, count)
  claim after.left == purse.left - turns_cost(needs, openings, b, level, count)
  claim after.is_closed == openings.closed_before(level, b, count)
  claim every i in 0..count {
    orders_after_turn(needs, openings, b, level, cases, purse)[i]
      == asked(needs, openings, b, level, i)
  }

  if count > 0 {
    one_more_turn(batches, openings, b, level, count - 1)
    ample_turns(batches, openings, b, level, cases, purse, count - 1)
    before = purse_after(needs, openings, b, level, cases, purse, count - 1)
    ample_order(batches, openings, b, level, count - 1, before)
  }
}

proof fn one_more_turn(batches: [Needs], openings: Openings, b: Size, level: Level, i: Int) {
  require openings.suit(batches), is_item(batches, b, i), level > 0

  spec needs = batches[b]
  spec extra = asked(needs, openings, b, level, i) - asked(needs, openings, b, level - 1, i)
  spec before = openings.closed_before(level, b, i)
  spec after = openings.closed_before(level, b, i + 1)
  claim extra >= 0 and extra * needs.need(i).case_price >= 0
  claim if openings.due_in(level, b, i) is none {
    after == before
  } else {
    has_closed_supplier(openings, b, i, before)
      and after == before.with_item_at(openings.rank(b, i), false)
  }

  claim turns_cost(needs, openings, b, level, i + 1)
    == turns_cost(needs, openings, b, level, i)
      + (openings.due_in(level, b, i) else 0)
      + extra * needs.need(i).case_price

  if openings.due_in(level, b, i) is not none {
    one_more_is_paid(openings, before, openings.rank(b, i))
  }
}

proof fn ample_order(
  batches: [Needs],
  openings: Openings,
  b: Size,
  level: Level,
  i: Int,
  purse: Purse,
) {
  require openings.suit(batches), is_item(batches, b, i), level > 0
  require purse.is_closed == openings.closed_before(level, b, i)
  require turns_cost(batches[b], openings, b, level, i + 1)
      - turns_cost(batches[b], openings, b, level, i)
    <= purse.left

  spec order = asked(batches[b], openings, b, level - 1, i)
  spec now =
    opened(openings, b, level, i, next_price(batches[b], openings, b, level, i, order), purse)
  claim now.is_closed == openings.closed_before(level, b, i + 1)
  claim now.left == purse.left - (openings.due_in(level, b, i) else 0)
  claim raised_order(batches[b], openings, b, level, i, order, now)
    == asked(batches[b], openings, b, level, i)

  one_more_turn(batches, openings, b, level, i)
  prove openings.suit_turn(batches, level, b, i)
  prove openings.suit_turn(batches, level - 1, b, i)
}

proof fn higher_levels_cost_no_less(
  needs: Needs,
  openings: Openings,
  b: Int,
  low: Level,
  high: Level,
) {
  require low <= high
  claim asked_cost(needs, openings, b, low, needs.count())
    <= asked_cost(needs, openings, b, high, needs.count())
}

// So the levels that fit entirely can be taken in one go.
proof fn ample_progress(batches: [Needs], openings: Openings, budget: Cents, outlook: Outlook) {
  require openings.suit(batches), outlook.fits(batches, openings, budget)
  decreases (outlook.level, outlook.raised_batches)

  spec progress = plain_progress(batches, openings, budget, outlook.level, outlook.raised_batches)
  claim progress.purse.left == budget - outlook.cost(batches, openings, batches.size)
  claim progress.purse.is_closed
    == openings.closed_before(outlook.level + 1, outlook.raised_batches, 0)
  claim every b, needs in batches {
    is_at(progress.cases[b], needs, openings, b, outlook.level_for(b))
  }

  if outlook.raised_batches > 0 {
    (level, b) = (outlook.level, outlook.raised_batches - 1)
    earlier = Outlook { ..outlook, raised_batches: b }
    raise_one_batch(batches, openings, earlier)
    higher_levels_cost_no_less(batches[b], openings, b, level, level + 1)
    ample_progress(batches, openings, budget, earlier)
    before = plain_progress(batches, openings, budget, level, b)
    batch_ends(batches, openings, level + 1, b)
    ample_turns(batches, openings, b, level + 1, before.cases[b], before.purse, batches[b].count())
  } else if outlook.level > 0 {
    earlier = Outlook { ..outlook, level: outlook.level - 1, raised_batches: batches.size }
    level_ends(batches, openings, outlook.level)
    ample_progress(batches, openings, budget, earlier)
  } else {
    level_zero_is_free(batches, openings)
  }
}

pub proof fn level_is_reached(batches: [Needs], openings: Openings, budget: Cents, level: Level) {
  require openings.suit(batches), level_cost(batches, openings, level) <= budget

  spec progress = plain_progress(batches, openings, budget, level, 0)
  claim progress.purse.left == budget - level_cost(batches, openings, level)
  claim every b, needs in batches { is_at(progress.cases[b], needs, openings, b, level) }

  ample_progress(batches, openings, budget, Outlook { level, raised_batches: 0, full_cost: 0 })
}

proof fn start_is_plain(
  batches: [Needs],
  openings: Openings,
  budget: Cents,
  outlook: Outlook,
  cases: [List<Count>],
) {
  require openings.suit(batches), outlook.fits(batches, openings, budget)
  require cases.size == batches.size
  require every b, needs in batches { is_at(cases[b], needs, openings, b, outlook.level_for(b)) }

  spec progress = plain_progress(batches, openings, budget, outlook.level, outlook.raised_batches)
  claim progress.cases == cases
    and progress.purse.left == budget - outlook.cost(batches, openings, batches.size)
  claim progress.purse.is_closed
    == openings.closed_before(outlook.level + 1, outlook.raised_batches, 0)

  ample_progress(batches, openings, budget, outlook)
}

// What would be left for a supplier's cases once it was open. It's negative if it's closed for
// good.
spec fn Purse.spare(self, openings: Openings, s: Int) -> Int {
  if @is_closed.get(s) != true { return @left }
  cost = openings.suppliers.get(s)?.cost_to_open() else return -1
  @left - cost
}

// Whether no later turn can change anything in this batch.
spec fn is_done(cases: [Count], needs: Needs, openings: Openings, b: Int, purse: Purse) -> Bool {
  every i, order in cases {
    s = openings.rank(b, i)
    if has_closed_supplier(openings, b, i, purse.is_closed) and openings.has_minimum(s) {
      purse.spare(openings, s) < 0
    } else {
      order >= asked(needs, openings, b, full_level, i)
        or needs.need(i).case_price > purse.spare(openings, s)
    }
  }
}

// Money only goes down, as does what's spare for each supplier, and an open supplier stays open.
spec fn Purse.follows(self, openings: Openings, earlier: Purse) -> Bool {
  @left <= earlier.left
    and @is_closed.size == earlier.is_closed.size
    and every s, is_closed in @is_closed {
      (earlier.is_closed[s] or not is_closed) and @spare(openings, s) <= earlier.spare(openings, s)
    }
}

proof fn purse_follows(
  needs: Needs,
  openings: Openings,
  b: Int,
  level: Level,
  cases: [Count],
  purse: Purse,
  from: Int,
  to: Int,
) {
  require 0 <= from <= to <= cases.size
  decreases to
  claim purse_after(needs, openings, b, level, cases, purse, to)
    .follows(openings, purse_after(needs, openings, b, level, cases, purse, from))

  if from < to {
    purse_follows(needs, openings, b, level, cases, purse, from, to - 1)
  }
}

// So a batch that can't buy any more can be skipped.
proof fn idle_turns(
  needs: Needs,
  openings: Openings,
  b: Int,
  level: Level,
  cases: [Count],
  purse: Purse,
  count: Int,
) {
  require is_done(cases, needs, openings, b, purse), 0 <= count <= cases.size
  decreases count
  claim purse_after(needs, openings, b, level, cases, purse, count) == purse
  claim every i in 0..count {
    orders_after_turn(needs, openings, b, level, cases, purse)[i] == cases[i]
  }

  if count > 0 {
    idle_turns(needs, openings, b, level, cases, purse, count - 1)
  }
}

proof fn next_turn(batches: [Needs], openings: Openings, budget: Cents, level: Level, b: Size) {
  require level < full_level, b < batches.size

  spec before = plain_progress(batches, openings, budget, level, b)
  spec after = plain_progress(batches, openings, budget, level, b + 1)
  spec cases = before.cases[b]
  claim after.cases == before.cases.with_item_at(
    b,
    orders_after_turn(batches[b], openings, b, level + 1, cases, before.purse),
  )
  claim after.purse
    == purse_after(batches[b], openings, b, level + 1, cases, before.purse, cases.size)
  claim after.purse.follows(openings, before.purse)
  claim if is_done(cases, batches[b], openings, b, before.purse) {
    after.cases == before.cases and after.purse == before.purse
  }

  purse_follows(batches[b], openings, b, level + 1, cases, before.purse, 0, cases.size)
  if is_done(cases, batches[b], openings, b, before.purse) {
    idle_turns(batches[b], openings, b, level + 1, cases, before.purse, cases.size)
  }
}
