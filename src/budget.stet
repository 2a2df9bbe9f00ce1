// Fits the orders to the budget.
//
// The rule is to raise the level a step at a time, and at each step to go through the items in
// order, buying as many of their extra cases as the remaining money pays for. So a case that's too
// dear doesn't hold up the other items. All the steps that fit entirely are taken in one go.
import parallel
import ./items { Price }
import ./lanes { Needs }
import ./quantities { Count, Level, full_level }

pub type Cents = Int where it >= 0

pub data Plan {
  level: Level,              // the highest level at which every order was paid for
  cases: List<List<Count>>,  // each item's order, in the same batches as the needs
  spent: Cents,
  full_cost: i128,  // what would have been spent if money were no object
}

spec fn batch_cost(cases: [Count], prices: [Price]) -> Int {
  range_list(0, cases.size).sum(i => cases[i] * (prices.get(i) else 0))
}

spec fn total_cost(cases: [List<Count>], batches: [Needs]) -> Int {
  range_list(0, min(cases.size, batches.size)).sum(b => cost_of_batch(cases, batches, b))
}

spec fn cost_of_batch(cases: [List<Count>], batches: [Needs], b: Int) -> Int {
  if 0 <= b < min(cases.size, batches.size) { batch_cost(cases[b], batches[b].prices()) } else { 0 }
}

pub fn plan(batches: [Needs], budget: Cents) -> Plan {
  // The orders' cost is reported truly, and never exceeds the budget.
  claim result.spent <= budget
  claim result.cases.size == batches.size
  claim every b, needs in batches { result.cases[b].size == needs.count() }
  claim result.spent == total_cost(result.cases, batches)

  outlook = search(batches, budget)
  offers = parallel.filled_by(batches.size, b => offer(batches[b], outlook.level_for(b)))
  var cases: List<List<Count>> = List.filled(batches.size, [])
  var reached: List<Level> = List.filled(batches.size, 0)
  var left = budget
  for b, offered in take offers {
    invariant total_cost(cases, batches) + left == budget
    invariant every k in 0..batches.size {
      cases[k].size == (if k < b { batches[k].count() } else { 0 })
    }

    spec before = cases
    if offered.cost <= left {
      left -= Int(offered.cost)
      cases[b] = take offered.cases
      reached[b] = outlook.level_for(b)
    } else {
      cases[b] = List.filled(batches[b].count(), 0)
    }

    proof sum_differs_at(
      range_list(0, batches.size),
      b,
      k => cost_of_batch(before, batches, k),
      k => cost_of_batch(cases, batches, k),
    )
  }

  for step in outlook.level..=full_level {
    invariant total_cost(cases, batches) + left == budget

    for b, needs in batches {
      invariant total_cost(cases, batches) + left == budget

      if reached[b] >= step or needs.lowest_price > left { continue }
      spec before = cases
      left = buy(needs.cases(step), needs.prices(), edit cases[b], left)
      proof sum_differs_at(
        range_list(0, batches.size),
        b,
        k => cost_of_batch(before, batches, k),
        k => cost_of_batch(cases, batches, k),
      )
      if not needs.can_add_case(cases[b], left) { reached[b] = full_level }
    }
  }

  Plan { level: outlook.level, cases, spent: budget - left, full_cost: outlook.full_cost }
}

// The budget pays for every batch at `level`, and then for the first few at the level above.
data Outlook { level: Level, raised_batches: Size, full_cost: i128 }

fn Outlook.level_for(self, batch: Size) -> Level {
  min(@level + Int(batch < @raised_batches), full_level)
}

data Costs { level: Level, by_batch: List<i128>, total: i128 }

fn costs_at(batches: [Needs], level: Level) -> Costs {
  by_batch = parallel.map(batches, needs => needs.cost(level))
  Costs { level, total: by_batch.sum(), by_batch }
}

fn search(batches: [Needs], budget: Cents) -> Outlook {
  var too_high = costs_at(batches, full_level)
  full_cost = too_high.total
  if full_cost <= budget {
    return Outlook { level: full_level, raised_batches: 0, full_cost }
  }

  var fits = Costs { level: 0, by_batch: List.filled(batches.size, 0), total: 0 }
  var latest = (full_level, full_cost), tries = 0
  while too_high.level - fits.level > 1 {
    level = if tries < most_guesses {
      guess_level(batches, budget, latest, fits.level + 1, too_high.level - 1)
    } else {
      (fits.level + too_high.level) / 2
    }

    costs = costs_at(batches, level)
    (latest, tries) = ((level, costs.total), tries + 1)
    if costs.total <= budget { fits = costs } else { too_high = costs }
  }

  var raised_batches = 0, total = fits.total
  for b, cost in too_high.by_batch {
    total += cost - fits.by_batch[b]
    if total > budget { break }
    raised_batches += 1
  }

  Outlook { level: fits.level, raised_batches, full_cost }
}

// A sample can mislead, so after this many guesses the search just halves its range.
const most_guesses = 4
const sample_stride = 64

// Guesses the highest level that fits, from a sample of the batches that's scaled to a known cost.
fn guess_level(
  batches: [Needs],
  budget: Cents,
  known: (Level, i128),
  low: Level,
  high: Level,
) -> Level {
  require low <= high
  claim low <= result <= high

  allowance = sample_cost(batches, known.0) * F64(budget) / F64(known.1)
  var fits = low, too_high = high + 1
  while too_high - fits > 1 {
    middle = (fits + too_high) / 2
    if sample_cost(batches, middle) <= allowance { fits = middle } else { too_high = middle }
  }

  fits
}

fn sample_cost(batches: [Needs], level: Level) -> F64 {
  var total: i128 = 0
  for b in 0..batches.size by sample_stride { total += batches[b].cost(level) }
  F64(total)
}

data Offer { cases: List<Count>, cost: i128 }

fn offer(needs: Needs, level: Level) -> Offer {
  claim result.cases.size == needs.count()
  claim result.cost == batch_cost(result.cases, needs.prices())

  cases = needs.cases(level)
  var cost: i128 = 0
  for i, price in needs.prices() { cost += Int(cases[i]) * price }
  Offer { cases, cost }
}

// Raises each order toward the one that's wanted while the money lasts, and returns what's left.
fn buy(wanted: [Count], prices: [Price], edit cases: [Count], money: Cents) -> Cents {
  require wanted.size == cases.size, prices.size == cases.size
  claim result <= money
  claim batch_cost(cases, prices) + result == batch_cost(old cases, prices) + money

  var left = money
  for i, price in prices {
    var extra = max(Int(wanted[i]) - cases[i], 0)
    if extra * price > left {
      extra = if price > left { 0 } else { left / price }
    }

    cases[i] += i32(extra)
    left -= extra * price
  }

  left
}
