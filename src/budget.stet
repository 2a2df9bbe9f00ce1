// Fits the orders to the budget.
//
// The rule is to raise the level a step at a time, and at each step to go through the items in
// order, buying as many of their extra cases as the remaining money pays for. So a case that's too
// dear doesn't hold up the other items. All the steps that fit entirely are taken in one go.
import parallel
import ./items { Price }
import ./lanes { Needs }
import ./quantities { Count, Level, full_level }

pub type Cents = Int where it >= 0

pub data Plan {
  level: Level,              // the highest level at which every order was paid for
  cases: List<List<Count>>,  // each item's order, in the same batches as the needs
  spent: Cents,
  full_cost: i128,  // what would have been spent if money were no object
}

spec fn batch_cost(cases: [Count], prices: [Price]) -> Int {
  range_list(0, cases.size).sum(i => cases[i] * (prices.get(i) else 0))
}

spec fn total_cost(cases: [List<Count>], batches: [Needs]) -> Int {
  range_list(0, min(cases.size, batches.size)).sum(b => cost_of_batch(cases, batches, b))
}

spec fn cost_of_batch(cases: [List<Count>], batches: [Needs], b: Int) -> Int {
  if 0 <= b < min(cases.size, batches.size) {
    batch_cost(cases[b], batches[b].case_price)
  } else {
    0
  }
}

pub fn plan(batches: [Needs], budget: Cents) -> Plan {
  // The orders' cost is reported truly, and never exceeds the budget.
  claim result.spent <= budget
  claim result.cases.size == batches.size
  claim every b, needs in batches { result.cases[b].size == needs.count() }
  claim result.spent == total_cost(result.cases, batches)

  full_cost = cost_at(batches, full_level)
  level = if full_cost <= budget { full_level } else { highest_level_within(batches, budget) }

  var cases: List<List<Count>> = batches.map(needs => List.filled(needs.count(), 0))
  var is_finished = List.filled(batches.size, false)
  var left = budget
  for step in level..=full_level {
    invariant total_cost(cases, batches) + left == budget

    for b, needs in batches {
      invariant total_cost(cases, batches) + left == budget

      if is_finished[b] { continue }
      spec before = cases
      left = buy(needs.cases(step), needs.case_price, edit cases[b], left)
      proof sum_differs_at(
        range_list(0, batches.size),
        b,
        k => cost_of_batch(before, batches, k),
        k => cost_of_batch(cases, batches, k),
      )
      is_finished[b] = not needs.can_add_case(cases[b], left)
    }
  }

  Plan { level, cases, spent: budget - left, full_cost }
}

fn cost_at(batches: [Needs], level: Level) -> i128 {
  var total: i128 = 0
  for cost in parallel.map(batches, needs => needs.cost(level)) { total += cost }
  total
}

// The full level is known to cost too much, and level 0 costs nothing.
fn highest_level_within(batches: [Needs], budget: Cents) -> Level {
  var fits: Level = 0, too_high: Level = full_level
  while too_high - fits > 1 {
    middle = (fits + too_high) / 2
    if cost_at(batches, middle) <= budget { fits = middle } else { too_high = middle }
  }

  fits
}

// Raises each order toward the one that's wanted while the money lasts, and returns what's left.
fn buy(wanted: [Count], prices: [Price], edit cases: [Count], money: Cents) -> Cents {
  require wanted.size == cases.size, prices.size == cases.size
  claim result <= money
  claim batch_cost(cases, prices) + result == batch_cost(old cases, prices) + money

  var left = money
  for i, price in prices {
    var extra = max(Int(wanted[i]) - cases[i], 0)
    if extra * price > left {
      extra = if price > left { 0 } else { left / price }
    }

    cases[i] += i32(extra)
    left -= extra * price
  }

  left
}
