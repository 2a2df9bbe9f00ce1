// Lemmas for the budget's claims.
part of budget

proof fn cost_at_level(cases: [Count], needs: Needs, level: Level) {
  require is_at(cases, needs, level)
  claim batch_cost(cases, needs) == needs.plain_cost(level, needs.count())
}

proof fn start_is_sound(batches: [Needs], outlook: Outlook, cases: [List<Count>], left: Int) {
  require cases.size == batches.size
  require every b, needs in batches { is_at(cases[b], needs, outlook.level_for(b)) }
  claim total_cost(cases, batches) == outlook.cost(batches, batches.size)
  claim every b, needs in batches { is_within(cases[b], needs, outlook.level) }
  claim every b, needs in batches {
    if outlook.level_for(b) == full_level { is_spent(cases[b], needs, left) }
  }

  prove every b, needs in batches {
    cost_of_batch(cases, batches, b) == level_cost_of_batch(batches, outlook.level_for(b), b)
  } by {
    cost_at_level(cases[b], needs, outlook.level_for(b))
  }

  prove every b, needs in batches { is_within(cases[b], needs, outlook.level) }
}

proof fn level_zero_is_free(batches: [Needs]) {
  claim every b in 0..batches.size { level_cost_of_batch(batches, 0, b) == 0 }
  claim level_cost(batches, 0) == 0
}

proof fn raise_one_batch(batches: [Needs], outlook: Outlook) {
  require outlook.raised_batches < batches.size, outlook.level < full_level

  spec raised = Outlook { ..outlook, raised_batches: outlook.raised_batches + 1 }
  claim raised.cost(batches, batches.size)
    == outlook.cost(batches, batches.size)
      + level_cost_of_batch(batches, outlook.level + 1, outlook.raised_batches)
      - level_cost_of_batch(batches, outlook.level, outlook.raised_batches)

  next = Outlook { ..outlook, raised_batches: outlook.raised_batches + 1 }
  sum_differs_at(
    range_list(0, batches.size),
    outlook.raised_batches,
    b => level_cost_of_batch(batches, outlook.level_for(b), b),
    b => level_cost_of_batch(batches, next.level_for(b), b),
  )
}

proof fn one_order_changes(before: [Count], after: [Count], needs: Needs, at: Int) {
  require 0 <= at < before.size, after.size == before.size
  require every i in 0..after.size { i == at or after[i] == before[i] }
  claim batch_cost(after, needs)
    == batch_cost(before, needs) + (after[at] - before[at]) * needs.need(at).case_price
}

// With enough money, a turn takes every order to the new level.
proof fn ample_turn(needs: Needs, low: Level, level: Level, cases: [Count], money: Int) {
  require low <= level, is_at(cases, needs, low)
  require needs.plain_cost(level, cases.size) - needs.plain_cost(low, cases.size) <= money
  claim is_at(orders_after_turn(needs, level, cases, money), needs, level)
  claim money_after(needs, level, cases, money, cases.size)
    == money - needs.plain_cost(level, cases.size) + needs.plain_cost(low, cases.size)

  ample_turns(needs, low, level, cases, money, cases.size)
}

proof fn ample_turns(
  needs: Needs,
  low: Level,
  level: Level,
  cases: [Count],
  money: Int,
  count: Int,
) {
  require low <= level, is_at(cases, needs, low), 0 <= count <= cases.size
  require needs.plain_cost(level, count) - needs.plain_cost(low, count) <= money
  decreases count
  claim money_after(needs, level, cases, money, count)
    == money - needs.plain_cost(level, count) + needs.plain_cost(low, count)
  claim every i in 0..count {
    raised_order(needs.need(i), level, cases[i], money_after(needs, level, cases, money, i))
      == needs.need(i).cases(level)
  }

  if count > 0 {
    need = needs.need(count - 1)
    one_more_item(needs, low, count - 1)
    ample_turns(needs, low, level, cases, money, count - 1)
    ample_order(need, level, cases[count - 1], money_after(needs, level, cases, money, count - 1))
  }
}

proof fn one_more_item(needs: Needs, level: Level, at: Int) {
  require at >= 0
  claim needs.plain_cost(level, at + 1)
    == needs.plain_cost(level, at) + needs.need(at).cases(level) * needs.need(at).case_price
}

proof fn ample_order(need: Need, level: Level, order: Count, money: Int) {
  require order <= need.cases(level), (need.cases(level) - order) * need.case_price <= money
  claim raised_order(need, level, order, money) == need.cases(level)
}

proof fn higher_levels_cost_no_less(needs: Needs, low: Level, high: Level) {
  require low <= high
  claim needs.plain_cost(low, needs.count()) <= needs.plain_cost(high, needs.count())
}

// So the steps that fit entirely can be taken in one go.
proof fn ample_progress(batches: [Needs], budget: Cents, outlook: Outlook) {
  require outlook.raised_batches <= batches.size, outlook.cost(batches, batches.size) <= budget
  require outlook.level < full_level or outlook.raised_batches == 0
  decreases (outlook.level, outlook.raised_batches)

  spec progress = plain_progress(batches, budget, outlook.level, outlook.raised_batches)
  claim progress.left == budget - outlook.cost(batches, batches.size)
  claim every b, needs in batches { is_at(progress.cases[b], needs, outlook.level_for(b)) }

  if outlook.raised_batches > 0 {
    (level, b) = (outlook.level, outlook.raised_batches - 1)
    earlier = Outlook { ..outlook, raised_batches: b }
    raise_one_batch(batches, earlier)
    higher_levels_cost_no_less(batches[b], level, level + 1)
    ample_progress(batches, budget, earlier)
    before = plain_progress(batches, budget, level, b)
    ample_turn(batches[b], level, level + 1, before.cases[b], before.left)
  } else if outlook.level > 0 {
    earlier = Outlook { ..outlook, level: outlook.level - 1, raised_batches: batches.size }
    ample_progress(batches, budget, earlier)
  } else {
    level_zero_is_free(batches)
  }
}

proof fn start_is_plain(batches: [Needs], budget: Cents, outlook: Outlook, cases: [List<Count>]) {
  require outlook.raised_batches <= batches.size, outlook.cost(batches, batches.size) <= budget
  require outlook.level < full_level or outlook.raised_batches == 0
  require cases.size == batches.size
  require every b, needs in batches { is_at(cases[b], needs, outlook.level_for(b)) }

  spec progress = plain_progress(batches, budget, outlook.level, outlook.raised_batches)
  claim progress.cases == cases and progress.left == budget - outlook.cost(batches, batches.size)

  ample_progress(batches, budget, outlook)
}

// So a batch that can't buy any more can be skipped.
proof fn idle_turn(needs: Needs, level: Level, cases: [Count], money: Int) {
  require is_spent(cases, needs, money)
  claim orders_after_turn(needs, level, cases, money) == cases
  claim money_after(needs, level, cases, money, cases.size) == money

  prove every count in 0..=cases.size { money_after(needs, level, cases, money, count) == money }
}

proof fn next_turn(batches: [Needs], budget: Cents, level: Level, b: Size) {
  require level < full_level, b < batches.size

  spec before = plain_progress(batches, budget, level, b)
  spec after = plain_progress(batches, budget, level, b + 1)
  claim after.cases == before.cases.with_item_at(
    b,
    orders_after_turn(batches[b], level + 1, before.cases[b], before.left),
  )
  claim after.left
    == money_after(batches[b], level + 1, before.cases[b], before.left, before.cases[b].size)
  claim if is_spent(before.cases[b], batches[b], before.left) {
    after.cases == before.cases and after.left == before.left
  }

  now = plain_progress(batches, budget, level, b)
  if is_spent(now.cases[b], batches[b], now.left) {
    idle_turn(batches[b], level + 1, now.cases[b], now.left)
  }
}

proof fn next_level(batches: [Needs], budget: Cents, level: Level) {
  require level < full_level
  claim identical(
    plain_progress(batches, budget, level + 1, 0),
    plain_progress(batches, budget, level, batches.size),
  )
}
