// Fits the orders to the budget.
//
// The rule is to go up through the levels one at a time, and at each to go through the items in
// order, buying as many of their extra cases as the remaining money pays for. So a case that's too
// dear doesn't hold up the other items. All the levels that fit entirely are taken in one go.
//
// A supplier's opening order is paid for whole, in the turn when it's due. So until the plan is
// finished, an item's cases are only those beyond its part of that order. A supplier with a
// charge and no minimum opens in the first turn that can pay for both the charge and a case.
//
// level_search.stet finds the levels that fit, and buying.stet does the rest. They're proved to
// match the definitions in sharing.stet and budget_rules.stet.
part level_search, buying, sharing, budget_rules, proofs/budget, proofs/sharing

import parallel
import ./items { Price }
import ./needs { Needs }
import ./openings { Openings, is_item, is_place, no_suppliers_file }
import ./quantities { Count, Level, full_level }
import ./suppliers { Turn }

pub type Cents = Int where it >= 0

pub data Plan {
  level: Level,              // the highest level at which every order was paid for
  cases: List<List<Count>>,  // each item's order, in the same batches as the needs
  spent: Cents,
  full_cost: i128,             // what would have been spent if money were no object
  is_closed: List<Bool> = [],  // for each supplier, whether its minimum or its charge went unpaid
}

pub fn plan(batches: [Needs], budget: Cents, openings: Openings = no_suppliers_file) -> Plan {
  proved require openings.suit(batches)

  // The cost of the orders and their charges is reported truly, and never exceeds the budget.
  claim result.spent <= budget
  claim result.cases.size == batches.size
  claim every b, needs in batches { result.cases[b].size == needs.count() }
  claim result.spent == total_cost(result.cases, batches) + openings.charged(result.is_closed)
  claim charges_are_earned(result.cases, openings, result.is_closed)

  // Every order reaches the level that's reported, and only a top-up is more than a full order.
  // No item goes without a case that the unspent money would pay for, unless its supplier's
  // minimum is unmet.
  claim every b, needs in batches { result.is_fair(needs, openings, b, budget - result.spent) }
  claim is_highest_level(batches, openings, budget, result.level)

  // So nothing is cut if the budget allows, since that's the full level.
  claim result.full_cost == level_cost(batches, openings, full_level)
  claim (result.level == full_level) == (result.full_cost <= budget)

  // A supplier is closed if its minimum is out of reach. Otherwise it's only closed if the unspent
  // money wouldn't pay for its opening order, or it has only a charge and no case was bought.
  claim is_settled(openings, result.is_closed, budget - result.spent, full_level + 1, 0, 0)

  // The orders are exactly those of the plain way to share the budget.
  spec plain = plain_progress(batches, openings, budget, full_level, 0)
  claim result.is_closed == plain.purse.is_closed
    and are_whole(result.cases, openings, plain.cases, result.is_closed)

  outlook = search(batches, openings, budget)
  (extras, purse) = share_budget(batches, openings, budget, outlook)
  found = Plan {
    level: outlook.level,
    cases: whole_orders(openings, extras, purse),
    spent: budget - purse.left,
    full_cost: outlook.full_cost,
    is_closed: purse.is_closed,
  }

  proof plan_is_sound(batches, openings, budget, found)
  found
}

// Adds each item's part of an opening order that was bought.
fn whole_orders(
  openings: Openings,
  take extras: List<List<Count>>,
  purse: Purse,
) -> List<List<Count>> {
  claim are_whole(result, openings, old extras, purse.is_closed)

  batches = openings.batches else return extras
  parallel.filled_by(extras.size, b => {
    (batch, cases) = (batches[b], extras[b])
    List.filled_by(cases.size, i => {
      if purse.is_closed[Int(batch.ranks[i])] { cases[i] } else { Count(cases[i] + batch.parts[i]) }
    })
  })
}

// Returns the cases that this level asks for, beyond the opening orders.
fn wanted_at(needs: Needs, openings: Openings, b: Size, level: Level) -> List<Count> {
  claim is_at(result, needs, openings, b, level)

  cases = needs.cases(level)
  batch = openings.batch(b) else return cases
  List.filled_by(cases.size, i => Count(max(cases[i] - batch.parts[i], 0)))
}

data Offer { cases: List<Count>, cost: i128 }

fn offer(needs: Needs, openings: Openings, b: Size, level: Level) -> Offer {
  claim is_at(result.cases, needs, openings, b, level)
  claim result.cost == asked_cost(needs, openings, b, level, needs.count())

  cases = wanted_at(needs, openings, b, level)
  var cost: i128 = 0
  for i, price in needs.prices() {
    invariant cost == asked_cost(needs, openings, b, level, i)

    cost += Int(cases[i]) * price
  }

  Offer { cases, cost }
}
