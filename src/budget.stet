// Fits the orders to the budget.
//
// The rule is to go up through the levels one at a time, and at each to go through the items in
// order, buying as many of their extra cases as the remaining money pays for. So a case that's too
// dear doesn't hold up the other items. All the levels that fit entirely are taken in one go.
//
// A supplier's opening order is paid for whole, in the turn when it's due. So until the plan is
// finished, an item's cases are only those beyond its part of that order. A supplier with a
// charge and no minimum opens in the first turn that can pay for both the charge and a case.
part sharing, proofs/budget, proofs/sharing

import parallel
import ./items { Item, Policy, Price, never_spoils }
import ./needs { Needs }
import ./openings { Openings, Turn, is_item, is_place }
import ./quantities { Count, Level, Need, demand_level, full_level }
import ./top_ups { sells_in_time }

pub type Cents = Int where it >= 0

pub data Plan {
  level: Level,              // the highest level at which every order was paid for
  cases: List<List<Count>>,  // each item's order, in the same batches as the needs
  spent: Cents,
  full_cost: i128,             // what would have been spent if money were no object
  is_closed: List<Bool> = [],  // for each supplier, whether its minimum or its charge went unpaid
}

data Purse { left: Cents, is_closed: List<Bool> }

// What these orders cost, at the prices that are stored for their items.
pub spec fn total_cost(cases: [List<Count>], batches: [Needs]) -> Int {
  range_list(0, batches.size).sum(b => cost_of_batch(cases, batches, b))
}

pub spec fn cost_of_batch(cases: [List<Count>], batches: [Needs], b: Int) -> Int {
  if 0 <= b < min(cases.size, batches.size) { batch_cost(cases[b], batches[b]) } else { 0 }
}

pub spec fn batch_cost(cases: [Count], needs: Needs) -> Int {
  range_list(0, cases.size).sum(i => cases[i] * needs.need(i).case_price)
}

// What the plain arithmetic's orders cost at a level, with the opening orders that are due by then.
spec fn level_cost(batches: [Needs], openings: Openings, level: Level) -> Int {
  range_list(0, batches.size).sum(b => level_cost_of_batch(batches, openings, level, b))
    + openings.paid(openings.closed_before(level + 1, 0, 0))
}

spec fn level_cost_of_batch(batches: [Needs], openings: Openings, level: Level, b: Int) -> Int {
  claim result >= 0

  needs = batches.get(b) else return 0
  asked_cost(needs, openings, b, level, needs.count())
}

// What a level asks for the first `count` items of a batch costs.
spec fn asked_cost(needs: Needs, openings: Openings, b: Int, level: Level, count: Int) -> Int {
  claim result >= 0

  range_list(0, count).sum(i => asked(needs, openings, b, level, i) * needs.need(i).case_price)
}

// Whether the budget pays for this level, and not for the next.
spec fn is_highest_level(
  batches: [Needs],
  openings: Openings,
  budget: Cents,
  level: Level,
) -> Bool {
  level_cost(batches, openings, level) <= budget
    and (level == full_level or level_cost(batches, openings, level + 1) > budget)
}

// A closed supplier's item gets nothing. Any other gets its part of the opening order. Beyond that,
// it reaches the plan's level, and is full unless its next case costs more than the money left.
// That goes for a closed supplier with no minimum too, whose next case comes with the charge.
spec fn Plan.is_fair(self, needs: Needs, openings: Openings, b: Int, left: Int) -> Bool {
  cases = @cases.get(b) else return false
  cases.size == needs.count() and every i, order in cases {
    (need, part) = (needs.need(i), openings.part(b, i))
    if has_closed_supplier(openings, b, i, @is_closed) {
      s = openings.rank(b, i)
      order == 0
        and (openings.minimum(s) > 0
          or (need.cases(@level) == 0
            and (need.cases(full_level) == 0 or need.case_price + openings.charge(s) > left)))
    } else {
      max(part, need.cases(@level)) <= order <= max(part, need.cases(full_level))
        and (order >= need.cases(full_level) or need.case_price > left)
    }
  }
}

// At the start of this turn, a minimum that's out of reach keeps its supplier closed. Any other
// supplier is only closed if its opening order isn't due yet, or costs more than the money left, or
// if it has a charge and no minimum.
spec fn is_settled(
  openings: Openings,
  is_closed: [Bool],
  left: Int,
  level: Int,
  b: Int,
  row: Int,
) -> Bool {
  is_closed.size == openings.suppliers.size and every s, supplier in openings.suppliers {
    if is_closed[s] {
      openings.closed_before(level, b, row)[s]
        or (supplier.opening is some(opening) and opening.cost > left)
        or (supplier.minimum == 0 and supplier.charge > 0)
    } else {
      not supplier.is_out_of_reach()
    }
  }
}

// Whether each supplier that was opened for its charge alone has a case to deliver.
spec fn charges_are_earned(cases: [List<Count>], openings: Openings, is_closed: [Bool]) -> Bool {
  every s, supplier in openings.suppliers {
    if supplier.minimum == 0 and supplier.charge > 0 and is_closed.get(s) == false {
      has_case(cases, openings, s)
    }
  }
}

pub spec fn has_case(cases: [List<Count>], openings: Openings, s: Int) -> Bool {
  any b: Int, i: Int {
    openings.rank(b, i) == s and (cases.get(b)?.get(i) else 0) > 0
  }
}

// What the proofs about suppliers' minimums and charges need of a plan.
pub spec fn Plan.keeps_to(self, batches: [Needs], openings: Openings, budget: Cents) -> Bool {
  @cases.size == batches.size
    and @spent == total_cost(@cases, batches) + openings.charged(@is_closed)
    and @spent <= budget
    and charges_are_earned(@cases, openings, @is_closed)
    and is_settled(openings, @is_closed, budget - @spent, full_level + 1, 0, 0)
    and every b, needs in batches { @is_fair(needs, openings, b, budget - @spent) }
}

// Whether these are the whole orders, given the cases beyond the opening orders.
spec fn are_whole(
  whole: [List<Count>],
  openings: Openings,
  cases: [List<Count>],
  is_closed: [Bool],
) -> Bool {
  whole.size == cases.size
    and every b, orders in whole { is_whole(orders, openings, b, cases[b], is_closed) }
}

spec fn is_whole(
  whole: [Count],
  openings: Openings,
  b: Int,
  cases: [Count],
  is_closed: [Bool],
) -> Bool {
  whole.size == cases.size
    and every i, order in whole { order == whole_order(openings, b, i, cases[i], is_closed) }
}

pub fn plan(batches: [Needs], budget: Cents, openings: Openings = Openings {}) -> Plan {
  proved require openings.suit(batches)

  // The cost of the orders and their charges is reported truly, and never exceeds the budget.
  claim result.spent <= budget
  claim result.cases.size == batches.size
  claim every b, needs in batches { result.cases[b].size == needs.count() }
  claim result.spent == total_cost(result.cases, batches) + openings.charged(result.is_closed)
  claim charges_are_earned(result.cases, openings, result.is_closed)

  // Every order reaches the level that's reported, and only a top-up is more than a full order.
  // No item goes without a case that the unspent money would pay for, unless its supplier's
  // minimum is unmet.
  claim every b, needs in batches { result.is_fair(needs, openings, b, budget - result.spent) }
  claim is_highest_level(batches, openings, budget, result.level)

  // So nothing is cut if the budget allows, since that's the full level.
  claim result.full_cost == level_cost(batches, openings, full_level)
  claim (result.level == full_level) == (result.full_cost <= budget)

  // A supplier is closed if its minimum is out of reach. Otherwise it's only closed if the unspent
  // money wouldn't pay for its opening order, or it has only a charge and no case was bought.
  claim is_settled(openings, result.is_closed, budget - result.spent, full_level + 1, 0, 0)

  // The orders are exactly those of the plain way to share the budget.
  spec plain = plain_progress(batches, openings, budget, full_level, 0)
  claim result.is_closed == plain.purse.is_closed
    and are_whole(result.cases, openings, plain.cases, result.is_closed)

  outlook = search(batches, openings, budget)
  (extras, purse) = share_budget(batches, openings, budget, outlook)
  cases = if openings.is_empty() {
    extras
  } else {
    parallel.filled_by(extras.size, b => whole_orders(openings, b, extras[b], purse))
  }

  found = Plan {
    level: outlook.level,
    cases,
    spent: budget - purse.left,
    full_cost: outlook.full_cost,
    is_closed: purse.is_closed,
  }

  proof plan_is_sound(batches, openings, budget, found)
  found
}

// Returns each item's cases beyond the opening orders, and what's left once they're bought.
fn share_budget(
  batches: [Needs],
  openings: Openings,
  budget: Cents,
  outlook: Outlook,
) -> (List<List<Count>>, Purse) {
  proved require openings.suit(batches) and outlook.fits(batches, openings, budget)
  claim is_plain(batches, openings, budget, full_level, 0, result.0, result.1)

  offers =
    parallel.filled_by(batches.size, b => offer(batches[b], openings, b, outlook.level_for(b)))
  is_closed = openings.closed_at(outlook.level + 1, outlook.raised_batches)
  var cases = List<List<Count>>(), left = budget - Int(openings.cost(is_closed))
  for b, offered in take offers {
    invariant cases.size == b and left == budget - outlook.cost(batches, openings, b)

    left -= Int(offered.cost)
    cases.push(take offered.cases)
  }

  proof start_is_plain(batches, openings, budget, outlook, cases)
  var purse = Purse { left, is_closed }
  var reached = List.filled_by(batches.size, b => outlook.level_for(b))
  spec var turns: Size = outlook.raised_batches
  for level in outlook.level + 1..full_level + 1 {
    invariant turns == if level == outlook.level + 1 { outlook.raised_batches } else { 0 }

    // Each level starts where the plain way's does.
    invariant is_plain(batches, openings, budget, level - 1, turns, cases, purse)

    // A batch is only marked as done once the money can buy nothing more for it.
    invariant every k, needs in batches {
      reached[k] == outlook.level_for(k)
        or (reached[k] == full_level and is_done(cases[k], needs, openings, k, purse))
    }

    for b, needs in batches {
      invariant is_plain(batches, openings, budget, level - 1, max(b, turns), cases, purse)
      invariant every k in 0..batches.size {
        reached[k] == outlook.level_for(k)
          or (reached[k] == full_level and is_done(cases[k], batches[k], openings, k, purse))
      }

      proof next_turn(batches, openings, budget, level - 1, b)
      if reached[b] >= level or (openings.is_empty() and needs.lowest_price > purse.left) {
        continue
      }

      buy(needs, openings, b, level, edit cases[b], edit purse)
      if not can_buy_more(needs, openings, b, cases[b], purse) { reached[b] = full_level }
    }

    spec turns = 0
  }

  (cases, purse)
}

// Adds each item's part of an opening order that was bought.
fn whole_orders(openings: Openings, b: Size, cases: [Count], purse: Purse) -> List<Count> {
  claim is_whole(result, openings, b, cases, purse.is_closed)

  List.filled_by(cases.size, i => {
    if purse.is_closed[Int(openings.ranks[b][i])] {
      cases[i]
    } else {
      Count(cases[i] + openings.cases[b][i])
    }
  })
}

// What a plan with no minimums means for one item, in the terms of the stock file.
pub proof fn orders_keep_the_rules(
  batches: [Needs],
  budget: Cents,
  b: Size,
  i: Size,
  item: Item,
  policy: Policy,
) {
  require b < batches.size, i < batches[b].count()
  require batches[b].need(i) == quantities.assess(item, policy)

  spec need = quantities.assess(item, policy)
  spec stock = item.on_hand + item.on_order

  // Nothing is ordered when stock covers the target, and no case is ordered that it can do without.
  claim if plan(batches, budget) returns found {
    cases = found.cases[b][i]
    cases == 0 or stock + (cases - 1) * item.case_size < need.demand + need.cushion
  }

  // At the expected demand, the order sells within its shelf life, even after all the older stock.
  claim if plan(batches, budget) returns found {
    found.cases[b][i] == 0 or sells_in_time(item, found.cases[b][i])
  }

  // An order is only less than full, and so blamed on the budget, if the money really ran out.
  claim if plan(batches, budget) returns found {
    found.cases[b][i] == need.full_cases
      or (found.full_cost > budget and item.case_price > budget - found.spent)
  }

  if item.shelf_days != never_spoils { quantities.nothing_spoils(item, policy, full_level) }
}

// If the budget pays for the whole demand, the rounding of the levels below it leaves no trace. The
// sharing goes on from exactly the orders for 100% of demand, with all the rest of the money.
pub proof fn lower_levels_leave_no_trace(batches: [Needs], openings: Openings, budget: Cents) {
  require openings.suit(batches), level_cost(batches, openings, demand_level) <= budget

  spec progress = plain_progress(batches, openings, budget, demand_level, 0)
  claim progress.purse.left == budget - level_cost(batches, openings, demand_level)
  claim every b, needs in batches { is_at(progress.cases[b], needs, openings, b, demand_level) }

  ample_progress(batches, openings, budget, Outlook {
    level: demand_level,
    raised_batches: 0,
    full_cost: 0,
  })
}

spec fn is_plain(
  batches: [Needs],
  openings: Openings,
  budget: Cents,
  level: Level,
  raised: Size,
  cases: [List<Count>],
  purse: Purse,
) -> Bool {
  progress = plain_progress(batches, openings, budget, level, raised)
  progress.cases == cases and progress.purse == purse
}

// Whether these are the cases that this level asks for.
spec fn is_at(cases: [Count], needs: Needs, openings: Openings, b: Int, level: Level) -> Bool {
  cases.size == needs.count()
    and every i, order in cases { order == asked(needs, openings, b, level, i) }
}

// The budget pays for every batch at `level`, and then for the first few at the level above.
data Outlook { level: Level, raised_batches: Size, full_cost: i128 }

fn Outlook.level_for(self, batch: Size) -> Level {
  min(@level + Int(batch < @raised_batches), full_level)
}

// What the first `count` batches cost at those levels, with the opening orders that are due by
// then.
spec fn Outlook.cost(self, batches: [Needs], openings: Openings, count: Size) -> Int {
  range_list(0, count).sum(b => level_cost_of_batch(batches, openings, @level_for(b), b))
    + openings.paid(openings.closed_before(@level + 1, @raised_batches, 0))
}

spec fn Outlook.fits(self, batches: [Needs], openings: Openings, budget: Cents) -> Bool {
  @raised_batches <= batches.size
    and (@level < full_level or @raised_batches == 0)
    and @cost(batches, openings, batches.size) <= budget
}

data Costs { level: Level, by_batch: List<i128>, of_openings: i128, total: i128 }

spec fn Costs.are_true(self, batches: [Needs], openings: Openings) -> Bool {
  @total == level_cost(batches, openings, @level)
    and @of_openings == openings.paid(openings.closed_before(@level + 1, 0, 0))
    and @by_batch.size == batches.size
    and every b, cost in @by_batch { cost == level_cost_of_batch(batches, openings, @level, b) }
}

fn costs_at(batches: [Needs], openings: Openings, level: Level) -> Costs {
  claim result.level == level and result.are_true(batches, openings)

  by_batch = parallel.filled_by(batches.size, b => cost_at(batches[b], openings, b, level))
  of_openings = openings.cost(openings.closed_at(level + 1, 0))
  Costs { level, total: by_batch.sum() + of_openings, by_batch, of_openings }
}

fn cost_at(needs: Needs, openings: Openings, b: Size, level: Level) -> i128 {
  claim result == asked_cost(needs, openings, b, level, needs.count())

  if openings.is_empty() { needs.cost(level) } else { offer(needs, openings, b, level).cost }
}

fn search(batches: [Needs], openings: Openings, budget: Cents) -> Outlook {
  proved require openings.suit(batches)
  claim is_highest_level(batches, openings, budget, result.level)
  claim result.full_cost == level_cost(batches, openings, full_level)
  claim (result.level == full_level) == (result.full_cost <= budget)
  claim result.fits(batches, openings, budget)

  var too_high = costs_at(batches, openings, full_level)
  full_cost = too_high.total
  if full_cost <= budget {
    return Outlook { level: full_level, raised_batches: 0, full_cost }
  }

  proof level_zero_is_free(batches, openings)
  var fits = Costs { level: 0, by_batch: List.filled(batches.size, 0), of_openings: 0, total: 0 }
  var latest = (full_level, full_cost), tries = 0
  while too_high.level - fits.level > 1 {
    invariant fits.level < too_high.level and fits.total <= budget < too_high.total
    invariant fits.are_true(batches, openings) and too_high.are_true(batches, openings)

    level = if tries < most_guesses {
      guess_level(batches, budget, latest, fits.level + 1, too_high.level - 1)
    } else {
      (fits.level + too_high.level) / 2
    }

    costs = costs_at(batches, openings, level)
    (latest, tries) = ((level, costs.total), tries + 1)
    if costs.total <= budget { fits = costs } else { too_high = costs }
  }

  // Money is set aside for all of the next level's opening orders, whichever batch they're due in.
  var total = fits.total - fits.of_openings + too_high.of_openings
  var outlook = Outlook { level: fits.level, raised_batches: 0, full_cost }
  for b, cost in too_high.by_batch {
    invariant outlook == Outlook { level: fits.level, raised_batches: b, full_cost }
    invariant total - too_high.of_openings
      == outlook.cost(batches, openings, batches.size)
        - openings.paid(openings.closed_before(fits.level + 1, b, 0))

    total += cost - fits.by_batch[b]
    if total > budget { break }
    proof raise_one_batch(batches, openings, outlook)
    outlook.raised_batches += 1
  }

  outlook
}

// A sample can mislead, so after this many guesses the search just halves its range.
const most_guesses = 4
const sample_stride = 64

// Guesses the highest level that fits, from a sample of the batches that's scaled to a known cost.
fn guess_level(
  batches: [Needs],
  budget: Cents,
  known: (Level, i128),
  low: Level,
  high: Level,
) -> Level {
  require low <= high
  claim low <= result <= high

  allowance = sample_cost(batches, known.0) * F64(budget) / F64(known.1)
  var fits = low, too_high = high + 1
  while too_high - fits > 1 {
    middle = (fits + too_high) / 2
    if sample_cost(batches, middle) <= allowance { fits = middle } else { too_high = middle }
  }

  fits
}

fn sample_cost(batches: [Needs], level: Level) -> F64 {
  var total: i128 = 0
  for b in 0..batches.size by sample_stride { total += batches[b].cost(level) }
  F64(total)
}

// Returns the cases that this level asks for, beyond the opening orders.
fn wanted_at(needs: Needs, openings: Openings, b: Size, level: Level) -> List<Count> {
  claim is_at(result, needs, openings, b, level)

  cases = needs.cases(level)
  if openings.is_empty() { return cases }
  opening = openings.cases[b]
  List.filled_by(cases.size, i => Count(max(cases[i] - opening[i], 0)))
}

data Offer { cases: List<Count>, cost: i128 }

fn offer(needs: Needs, openings: Openings, b: Size, level: Level) -> Offer {
  claim is_at(result.cases, needs, openings, b, level)
  claim result.cost == asked_cost(needs, openings, b, level, needs.count())

  cases = wanted_at(needs, openings, b, level)
  var cost: i128 = 0
  for i, price in needs.prices() {
    invariant cost == asked_cost(needs, openings, b, level, i)

    cost += Int(cases[i]) * price
  }

  Offer { cases, cost }
}

// Raises each order toward this level while the money lasts.
fn buy(
  needs: Needs,
  openings: Openings,
  b: Size,
  level: Level,
  edit cases: [Count],
  edit purse: Purse,
) {
  require cases.size == needs.count()
  proved require openings.has_due_levels()
  claim cases == orders_after_turn(needs, openings, b, level, old cases, old purse)
  claim purse == purse_after(needs, openings, b, level, old cases, old purse, cases.size)

  wanted = wanted_at(needs, openings, b, level)
  for i, price in needs.prices() {
    invariant purse == purse_after(needs, openings, b, level, old cases, old purse, i)
    invariant every k in 0..i {
      cases[k] == orders_after_turn(needs, openings, b, level, old cases, old purse)[k]
    }

    if not openings.is_empty() {
      supplier = Int(openings.ranks[b][i])

      // Most turns do nothing, so this is easier to predict than whether a supplier is closed.
      if (wanted[i] <= cases[i]) & (openings.due_levels[supplier] != level) { continue }
      turn = Turn { level: level, batch: b, row: i }
      purse.open_if_due(openings, supplier, turn, if wanted[i] > cases[i] { price } else { none })
      if purse.is_closed[supplier] { continue }
    }

    var extra = max(Int(wanted[i]) - cases[i], 0)
    if extra * price > purse.left {
      extra = if price > purse.left { 0 } else { purse.left / price }
    }

    prove cases[i] + extra == raised_order(needs, openings, b, level, i, cases[i], purse)
    cases[i] += i32(extra)
    purse.left -= extra * price
  }
}

inline fn Purse.open_if_due(
  edit self,
  openings: Openings,
  supplier: Size,
  turn: Turn,
  next_price: Price?,
) {
  proved require supplier == openings.rank(turn.batch, turn.row)
  claim self == opened(openings, turn.batch, turn.level, turn.row, next_price, old self)

  if not @is_closed[supplier] { return }
  opening = openings.suppliers[supplier].opening else return
  if opening.cost > @left { return }
  is_due = if openings.suppliers[supplier].minimum > 0 {
    opening.due == turn
  } else {
    next_price is some(price) and price <= @left - opening.cost
  }

  if is_due {
    @left -= opening.cost
    @is_closed[supplier] = false
  }
}

fn can_buy_more(needs: Needs, openings: Openings, b: Size, cases: [Count], purse: Purse) -> Bool {
  claim result or is_done(cases, needs, openings, b, purse)

  if openings.is_empty() { return needs.can_add_case(cases, purse.left) }
  for i, order in cases {
    supplier = Int(openings.ranks[b][i])
    var left = purse.left
    if purse.is_closed[supplier] {
      opening = openings.suppliers[supplier].opening else continue
      if opening.cost > left { continue }
      if openings.suppliers[supplier].minimum > 0 { return true }
      left -= opening.cost
    }

    if needs.price(i) <= left and order < needs.full_cases(i) - openings.cases[b][i] { return true }
  }

  false
}
