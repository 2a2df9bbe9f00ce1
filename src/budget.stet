// Fits the orders to the budget.
//
// The rule is to raise the level a step at a time, and at each step to go through the items in
// order, buying as many of their extra cases as the remaining money pays for. So a case that's too
// dear doesn't hold up the other items. All the steps that fit entirely are taken in one go.
//
// A supplier's opening order is paid for whole, in the turn when it's due. So until the plan is
// finished, an item's cases are only those beyond its part of that order.
part sharing, proofs/budget

import parallel
import ./items { Item, Policy, never_spoils }
import ./lanes { Needs }
import ./openings { Openings, Turn }
import ./quantities { Count, Level, Need, full_level }

pub type Cents = Int where it >= 0

pub data Plan {
  level: Level,              // the highest level at which every order was paid for
  cases: List<List<Count>>,  // each item's order, in the same batches as the needs
  spent: Cents,
  full_cost: i128,             // what would have been spent if money were no object
  is_closed: List<Bool> = [],  // for each supplier, whether its minimum went unmet
}

data Purse { left: Cents, is_closed: List<Bool> }

// What these orders cost, at the prices that are stored for their items.
pub spec fn total_cost(cases: [List<Count>], batches: [Needs]) -> Int {
  range_list(0, batches.size).sum(b => cost_of_batch(cases, batches, b))
}

pub spec fn cost_of_batch(cases: [List<Count>], batches: [Needs], b: Int) -> Int {
  if 0 <= b < min(cases.size, batches.size) { batch_cost(cases[b], batches[b]) } else { 0 }
}

pub spec fn batch_cost(cases: [Count], needs: Needs) -> Int {
  range_list(0, cases.size).sum(i => cases[i] * needs.need(i).case_price)
}

// What the plain arithmetic's orders cost at a level.
spec fn level_cost(batches: [Needs], level: Level) -> Int {
  range_list(0, batches.size).sum(b => level_cost_of_batch(batches, level, b))
}

spec fn level_cost_of_batch(batches: [Needs], level: Level, b: Int) -> Int {
  claim result >= 0

  if 0 <= b < batches.size { batches[b].plain_cost(level, batches[b].count()) } else { 0 }
}

// Whether the budget pays for this level, and not for the next.
spec fn is_highest_level(batches: [Needs], budget: Cents, level: Level) -> Bool {
  level_cost(batches, level) <= budget
    and (level == full_level or level_cost(batches, level + 1) > budget)
}

// Whether each item has an order, which reaches this level and is no more than its full order.
spec fn is_within(cases: [Count], needs: Needs, level: Level) -> Bool {
  cases.size == needs.count() and every i, order in cases {
    needs.need(i).cases(level) <= order <= needs.need(i).cases(full_level)
  }
}

// Whether each order is full, or else its next case costs more than this.
spec fn is_spent(cases: [Count], needs: Needs, money: Int) -> Bool {
  every i, order in cases {
    order >= needs.need(i).cases(full_level) or needs.need(i).case_price > money
  }
}

pub fn plan(batches: [Needs], budget: Cents, openings: Openings = Openings {}) -> Plan {
  // The orders' cost is reported truly, and never exceeds the budget.
  claim result.spent <= budget
  claim result.cases.size == batches.size
  claim every b, needs in batches { result.cases[b].size == needs.count() }
  claim result.spent == total_cost(result.cases, batches)

  // Every order reaches the level that's reported, and none is more than a full order.
  claim every b, needs in batches { is_within(result.cases[b], needs, result.level) }
  claim is_highest_level(batches, budget, result.level)

  // So every order is full if the budget allows, since that's the full level.
  claim result.full_cost == level_cost(batches, full_level)
  claim (result.level == full_level) == (result.full_cost <= budget)

  // No item goes without a case that the unspent money would pay for.
  claim every b, needs in batches { is_spent(result.cases[b], needs, budget - result.spent) }

  // The orders are exactly those of the plain way to share the budget.
  claim result.cases == plain_progress(batches, budget, full_level, 0).cases

  outlook = search(batches, openings, budget)
  offers =
    parallel.filled_by(batches.size, b => offer(batches[b], openings, b, outlook.level_for(b)))
  is_closed = openings.closed_at(outlook.level + 1, outlook.raised_batches)
  var cases = List<List<Count>>(), left = budget - Int(openings.cost(is_closed))
  for b, offered in take offers {
    invariant cases.size == b and left == budget - outlook.cost(batches, b)

    left -= Int(offered.cost)
    cases.push(take offered.cases)
  }

  proof start_is_sound(batches, outlook, cases, left)
  proof start_is_plain(batches, budget, outlook, cases)
  var purse = Purse { left, is_closed }
  var reached = List.filled_by(batches.size, b => outlook.level_for(b))
  spec var turns: Size = outlook.raised_batches
  for step in outlook.level + 1..full_level + 1 {
    invariant turns == if step == outlook.level + 1 { outlook.raised_batches } else { 0 }
    invariant every k, level in reached { level == full_level or level == outlook.level_for(k) }

    // A batch is only marked as done once the money can buy nothing more for it.
    invariant every k, needs in batches {
      if reached[k] == full_level or step > full_level { is_spent(cases[k], needs, left) }
    }

    for b, needs in batches {
      invariant is_plain(batches, budget, step - 1, max(b, turns), cases, left)
      invariant left >= 0 and total_cost(cases, batches) + left == budget
      invariant every k in 0..batches.size { is_within(cases[k], batches[k], outlook.level) }
      invariant every k in 0..batches.size {
        if reached[k] == full_level or (step == full_level and k < b) {
          is_spent(cases[k], batches[k], left)
        }
      }

      proof next_turn(batches, budget, step - 1, b)
      if reached[b] >= step or (openings.is_empty() and needs.lowest_price > purse.left) {
        continue
      }

      spec before = cases
      buy(needs, openings, b, step, edit cases[b], edit purse)
      proof sum_differs_at(
        range_list(0, batches.size),
        b,
        k => cost_of_batch(before, batches, k),
        k => cost_of_batch(cases, batches, k),
      )
      if not can_buy_more(needs, openings, b, cases[b], purse) { reached[b] = full_level }
    }

    proof next_level(batches, budget, step - 1)
    spec turns = 0
  }

  if not openings.is_empty() {
    cases = parallel.filled_by(cases.size, b => whole_orders(openings, b, cases[b], purse))
  }

  Plan {
    level: outlook.level,
    cases,
    spent: budget - purse.left,
    full_cost: outlook.full_cost,
    is_closed: purse.is_closed,
  }
}

// Adds each item's part of an opening order that was bought.
fn whole_orders(openings: Openings, b: Size, cases: [Count], purse: Purse) -> List<Count> {
  List.filled_by(cases.size, i => {
    if purse.is_closed[Int(openings.ranks[b][i])] {
      cases[i]
    } else {
      Count(cases[i] + openings.cases[b][i])
    }
  })
}

// What a plan means for one item, in the terms of the stock file.
pub proof fn orders_keep_the_rules(
  batches: [Needs],
  budget: Cents,
  b: Size,
  i: Size,
  item: Item,
  policy: Policy,
) {
  require b < batches.size, i < batches[b].count()
  require batches[b].need(i) == quantities.assess(item, policy)

  spec need = quantities.assess(item, policy)
  spec found = plan(batches, budget)
  spec cases = found.cases[b][i]
  spec stock = item.on_hand + item.on_order

  // Nothing is ordered when stock covers the target, and no case is ordered that it can do without.
  claim cases == 0 or stock + (cases - 1) * item.case_size < need.demand + need.cushion

  // At the expected demand, the order sells within its shelf life, even after all the older stock.
  claim if item.shelf_days != never_spoils and cases > 0 {
    cases * item.case_size * 1000 <= item.daily_demand * item.shelf_days
      and (stock + cases * item.case_size) * 1000
        <= item.daily_demand * (item.lead_days + item.shelf_days)
  }

  // An order is only less than full, and so blamed on the budget, if the money really ran out.
  claim cases == need.full_cases
    or (found.full_cost > budget and item.case_price > budget - found.spent)

  if item.shelf_days != never_spoils { quantities.nothing_spoils(item, policy, full_level) }
}

// If the budget pays for the whole demand, the rounding of the steps below it leaves no trace. The
// sharing goes on from exactly the orders for 100% of demand, with all the rest of the money.
pub proof fn lower_steps_leave_no_trace(batches: [Needs], budget: Cents) {
  require level_cost(batches, 100) <= budget

  spec progress = plain_progress(batches, budget, 100, 0)
  claim progress.left == budget - level_cost(batches, 100)
  claim every b, needs in batches { is_at(progress.cases[b], needs, 100) }

  ample_progress(batches, budget, Outlook { level: 100, raised_batches: 0, full_cost: 0 })
}

spec fn is_plain(
  batches: [Needs],
  budget: Cents,
  level: Level,
  raised: Size,
  cases: [List<Count>],
  left: Int,
) -> Bool {
  progress = plain_progress(batches, budget, level, raised)
  progress.cases == cases and progress.left == left
}

// Whether these are the plain arithmetic's orders at this level.
spec fn is_at(cases: [Count], needs: Needs, level: Level) -> Bool {
  cases.size == needs.count() and every i, order in cases { order == needs.need(i).cases(level) }
}

// The budget pays for every batch at `level`, and then for the first few at the level above.
data Outlook { level: Level, raised_batches: Size, full_cost: i128 }

fn Outlook.level_for(self, batch: Size) -> Level {
  min(@level + Int(batch < @raised_batches), full_level)
}

// What the first `count` batches cost at those levels.
spec fn Outlook.cost(self, batches: [Needs], count: Size) -> Int {
  range_list(0, count).sum(b => level_cost_of_batch(batches, @level_for(b), b))
}

data Costs { level: Level, by_batch: List<i128>, of_openings: i128, total: i128 }

spec fn Costs.are_true(self, batches: [Needs]) -> Bool {
  @total == level_cost(batches, @level)
    and @by_batch.size == batches.size
    and every b, cost in @by_batch { cost == level_cost_of_batch(batches, @level, b) }
}

fn costs_at(batches: [Needs], openings: Openings, level: Level) -> Costs {
  claim result.level == level and result.are_true(batches)

  by_batch = parallel.filled_by(batches.size, b => cost_at(batches[b], openings, b, level))
  of_openings = openings.cost(openings.closed_at(level + 1, 0))
  Costs { level, total: by_batch.sum() + of_openings, by_batch, of_openings }
}

fn cost_at(needs: Needs, openings: Openings, b: Size, level: Level) -> i128 {
  if openings.is_empty() { needs.cost(level) } else { offer(needs, openings, b, level).cost }
}

fn search(batches: [Needs], openings: Openings, budget: Cents) -> Outlook {
  claim is_highest_level(batches, budget, result.level)
  claim result.full_cost == level_cost(batches, full_level)
  claim (result.level == full_level) == (result.full_cost <= budget)
  claim result.level < full_level or result.raised_batches == 0
  claim result.raised_batches <= batches.size and result.cost(batches, batches.size) <= budget

  var too_high = costs_at(batches, openings, full_level)
  full_cost = too_high.total
  if full_cost <= budget {
    return Outlook { level: full_level, raised_batches: 0, full_cost }
  }

  proof level_zero_is_free(batches)
  var fits = Costs { level: 0, by_batch: List.filled(batches.size, 0), of_openings: 0, total: 0 }
  var latest = (full_level, full_cost), tries = 0
  while too_high.level - fits.level > 1 {
    invariant fits.level < too_high.level and fits.total <= budget < too_high.total
    invariant fits.are_true(batches) and too_high.are_true(batches)

    level = if tries < most_guesses {
      guess_level(batches, budget, latest, fits.level + 1, too_high.level - 1)
    } else {
      (fits.level + too_high.level) / 2
    }

    costs = costs_at(batches, openings, level)
    (latest, tries) = ((level, costs.total), tries + 1)
    if costs.total <= budget { fits = costs } else { too_high = costs }
  }

  // Money is set aside for all of the next step's opening orders, whichever batch they're due in.
  var total = fits.total - fits.of_openings + too_high.of_openings
  var outlook = Outlook { level: fits.level, raised_batches: 0, full_cost }
  for b, cost in too_high.by_batch {
    invariant outlook == Outlook { level: fits.level, raised_batches: b, full_cost }
    invariant total == outlook.cost(batches, batches.size) and total <= budget

    total += cost - fits.by_batch[b]
    if total > budget { break }
    proof raise_one_batch(batches, outlook)
    outlook.raised_batches += 1
  }

  outlook
}

// A sample can mislead, so after this many guesses the search just halves its range.
const most_guesses = 4
const sample_stride = 64

// Guesses the highest level that fits, from a sample of the batches that's scaled to a known cost.
fn guess_level(
  batches: [Needs],
  budget: Cents,
  known: (Level, i128),
  low: Level,
  high: Level,
) -> Level {
  require low <= high
  claim low <= result <= high

  allowance = sample_cost(batches, known.0) * F64(budget) / F64(known.1)
  var fits = low, too_high = high + 1
  while too_high - fits > 1 {
    middle = (fits + too_high) / 2
    if sample_cost(batches, middle) <= allowance { fits = middle } else { too_high = middle }
  }

  fits
}

fn sample_cost(batches: [Needs], level: Level) -> F64 {
  var total: i128 = 0
  for b in 0..batches.size by sample_stride { total += batches[b].cost(level) }
  F64(total)
}

// Returns the cases that this level asks for, beyond the opening orders.
fn wanted_at(needs: Needs, openings: Openings, b: Size, level: Level) -> List<Count> {
  cases = needs.cases(level)
  if openings.is_empty() { return cases }
  opening = openings.cases[b]
  List.filled_by(cases.size, i => Count(max(cases[i] - opening[i], 0)))
}

data Offer { cases: List<Count>, cost: i128 }

fn offer(needs: Needs, openings: Openings, b: Size, level: Level) -> Offer {
  claim is_at(result.cases, needs, level)
  claim result.cost == needs.plain_cost(level, needs.count())

  cases = wanted_at(needs, openings, b, level)
  var cost: i128 = 0
  for i, price in needs.prices() {
    invariant cost == needs.plain_cost(level, i)

    cost += Int(cases[i]) * price
  }

  Offer { cases, cost }
}

// Raises each order toward this level while the money lasts.
fn buy(
  needs: Needs,
  openings: Openings,
  b: Size,
  level: Level,
  edit cases: [Count],
  edit purse: Purse,
) {
  require cases.size == needs.count()
  spec money = old purse.left
  claim purse.left <= money
  claim batch_cost(cases, needs) + purse.left == batch_cost(old cases, needs) + money
  claim every low in 0..=full_level {
    if is_within(old cases, needs, low) { is_within(cases, needs, low) }
  }

  claim if level == full_level { is_spent(cases, needs, purse.left) }
  claim cases == orders_after_turn(needs, level, old cases, money)
  claim purse.left == money_after(needs, level, old cases, money, cases.size)

  wanted = wanted_at(needs, openings, b, level)
  prove every i, order in wanted { order <= needs.need(i).cases(full_level) }

  for i, price in needs.prices() {
    invariant purse.left <= money and purse.left == money_after(needs, level, old cases, money, i)
    invariant every k in 0..i {
      cases[k] == orders_after_turn(needs, level, old cases, money)[k]
    }

    invariant batch_cost(cases, needs) + purse.left == batch_cost(old cases, needs) + money
    invariant every k in 0..i {
      (old cases)[k] <= cases[k] <= max((old cases)[k], wanted[k])
        and (cases[k] >= wanted[k] or needs.need(k).case_price > purse.left)
    }

    if not openings.is_empty() {
      supplier = Int(openings.ranks[b][i])

      // Most turns do nothing, so this is easier to predict than whether a supplier is closed.
      if (wanted[i] <= cases[i]) & (openings.due_steps[supplier] != level) { continue }
      purse.open_if_due(openings, supplier, Turn { step: level, batch: b, row: i })
      if purse.is_closed[supplier] { continue }
    }

    var extra = max(Int(wanted[i]) - cases[i], 0)
    if extra * price > purse.left {
      extra = if price > purse.left { 0 } else { purse.left / price }
    }

    prove cases[i] + extra == raised_order(needs.need(i), level, cases[i], purse.left)
    spec before = copy cases
    cases[i] += i32(extra)
    purse.left -= extra * price
    proof one_order_changes(before, cases, needs, i)
  }
}

inline fn Purse.open_if_due(edit self, openings: Openings, supplier: Size, turn: Turn) {
  if not @is_closed[supplier] { return }
  opening = openings.suppliers[supplier].opening else return
  if opening.cost <= @left and opening.due == turn {
    @left -= opening.cost
    @is_closed[supplier] = false
  }
}

fn can_buy_more(needs: Needs, openings: Openings, b: Size, cases: [Count], purse: Purse) -> Bool {
  if openings.is_empty() { return needs.can_add_case(cases, purse.left) }
  for i, supplier in openings.ranks[b] {
    can_buy = if purse.is_closed[Int(supplier)] {
      openings.suppliers[Int(supplier)].opening is some(opening) and opening.cost <= purse.left
    } else {
      needs.price(i) <= purse.left and cases[i] < needs.full_cases(i) - openings.cases[b][i]
    }

    if can_buy { return true }
  }

  false
}
