// Lemmas for the budget's claims.
part of budget

proof fn cost_at_level(cases: [Count], needs: Needs, level: Level) {
  require is_at(cases, needs, level)
  claim batch_cost(cases, needs) == needs.plain_cost(level, needs.count())
}

proof fn start_is_sound(batches: [Needs], outlook: Outlook, cases: [List<Count>], left: Int) {
  require cases.size == batches.size
  require every b, needs in batches { is_at(cases[b], needs, outlook.level_for(b)) }
  claim total_cost(cases, batches) == outlook.cost(batches, batches.size)
  claim every b, needs in batches { is_within(cases[b], needs, outlook.level) }
  claim every b, needs in batches {
    if outlook.level_for(b) == full_level { is_spent(cases[b], needs, left) }
  }

  prove every b, needs in batches {
    cost_of_batch(cases, batches, b) == level_cost_of_batch(batches, outlook.level_for(b), b)
  } by {
    cost_at_level(cases[b], needs, outlook.level_for(b))
  }

  prove every b, needs in batches { is_within(cases[b], needs, outlook.level) } by {
    level_is_within(cases[b], needs, outlook.level, outlook.level_for(b))
  }
}

proof fn level_is_within(cases: [Count], needs: Needs, low: Level, level: Level) {
  require is_at(cases, needs, level), low <= level
  claim is_within(cases, needs, low)

  prove every i, order in cases {
    needs.need(i).cases(low) <= order <= needs.need(i).cases(full_level)
  } by {
    quantities.lower_levels_never_order_more(needs.need(i), low, level)
    quantities.lower_levels_never_order_more(needs.need(i), level, full_level)
  }
}

proof fn level_zero_is_free(batches: [Needs]) {
  claim every b in 0..batches.size { level_cost_of_batch(batches, 0, b) == 0 }
  claim level_cost(batches, 0) == 0

  prove every needs in batches { needs.plain_cost(0, needs.count()) == 0 } by {
    prove every i in 0..needs.count() { needs.need(i).cases(0) == 0 }
  }
}

proof fn raise_one_batch(batches: [Needs], outlook: Outlook) {
  require outlook.raised_batches < batches.size, outlook.level < full_level

  spec raised = Outlook { ..outlook, raised_batches: outlook.raised_batches + 1 }
  claim raised.cost(batches, batches.size)
    == outlook.cost(batches, batches.size)
      + level_cost_of_batch(batches, outlook.level + 1, outlook.raised_batches)
      - level_cost_of_batch(batches, outlook.level, outlook.raised_batches)

  next = Outlook { ..outlook, raised_batches: outlook.raised_batches + 1 }
  sum_differs_at(
    range_list(0, batches.size),
    outlook.raised_batches,
    b => level_cost_of_batch(batches, outlook.level_for(b), b),
    b => level_cost_of_batch(batches, next.level_for(b), b),
  )
}

proof fn one_order_changes(before: [Count], after: [Count], needs: Needs, at: Int) {
  require 0 <= at < before.size, after.size == before.size
  require every i in 0..after.size { i == at or after[i] == before[i] }
  claim batch_cost(after, needs)
    == batch_cost(before, needs) + (after[at] - before[at]) * needs.need(at).case_price
}
