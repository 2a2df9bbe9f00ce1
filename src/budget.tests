import ./assessed { needs_of }
import ./items { Item, Policy, Price, max_price, max_rate, never_spoils }
import ./openings { Batch }
import ./suppliers { OpeningOrder, Supplier }

// With no stock, it needs `demand` single units, and `cushion` more.
fn item(demand: Int, cushion: Int, price: Price) -> Item {
  Item {
    on_hand: 0,
    on_order: 0,
    daily_demand: i32(demand * 1000),
    demand_sd: i32(cushion * 1000),
    lead_days: 0,
    shelf_days: never_spoils,
    case_size: 1,
    case_price: price,
  }
}

fn plan_for(items: [Item], budget: Cents) -> Plan {
  plan([needs_of(items, Policy { safety_factor: 100, review_days: 1 })], budget)
}

test "a budget that's just enough changes nothing" {
  expect plan_for([item(100, 100, 1), item(10, 10, 5)], 300)
    == Plan { level: 200, cases: [[200, 20]], spent: 300, full_cost: 300 }
}

test "cushions are lowered by the same share" {
  expect plan_for([item(100, 100, 1), item(10, 10, 5)], 225)
    == Plan { level: 150, cases: [[150, 15]], spent: 225, full_cost: 300 }
}

test "demand is cut only when no cushion is left" {
  expect plan_for([item(100, 100, 1), item(10, 10, 5)], 75)
    == Plan { level: 50, cases: [[50, 5]], spent: 75, full_cost: 300 }
}

test "no money buys nothing" { expect plan_for([item(1, 1, 1)], 0).cases == [[0]] }

test "a tie goes to the earlier items" {
  expect plan_for(List.filled(3, item(1, 0, 10)), 25).cases == [[1, 1, 0]]
}

test "a case that's dearer than the whole budget doesn't starve the other items" {
  expect plan_for([item(1, 0, 5000), item(100, 100, 1)], 1000).cases == [[0, 200]]
}

test "a cost that doesn't fit in 64 bits is still over budget" {
  huge = Item { ..item(0, 0, max_price), daily_demand: max_rate, lead_days: 999 }
  found = plan_for(List.filled(20, huge), Int.max_value())
  expect found.full_cost == i128(20) * 1_000_000_000 * max_price
  expect found.spent == Int.max_value() - Int.max_value() % max_price
}

test "the budget is kept, and what's left buys no missing case" (
  batches: List<List<Item>>,
  policy: Policy,
  share: u8,
) {
  all_needs = batches.map(items => needs_of(items, policy))
  budget = Int(
    min(costs_at(all_needs, no_suppliers_file, full_level).total * share / 255, Int.max_value())
  )
  found = plan(all_needs, budget)

  expect found.level == full_level
    or costs_at(all_needs, no_suppliers_file, found.level + 1).total > budget

  var spent = 0
  for b, items in batches {
    for i, each_item in items {
      need = quantities.assess(each_item, policy)
      cases = found.cases[b][i]
      expect need.cases(found.level) <= cases <= need.full_cases
      expect cases == need.full_cases or need.case_price > budget - found.spent
      spent += Int(cases) * need.case_price
    }
  }

  expect spent == found.spent <= budget
}

test "a case that would mostly sit unsold never takes the money for one that would sell out" (
  drawn: List<(u8, u8, u8)>,
  share: u8,
) {
  items = drawn.map(((demand, size, price)) => Item {
    ..item(demand, 0, i32(price) + 1),
    case_size: i32(size) + 1,
  })

  found = plan_for(items, Int(plan_for(items, 0).full_cost) * share / 255)
  for s, slow in items {
    unsold = found.cases[0][s] * slow.case_size - slow.daily_demand / 1000
    if 2 * unsold <= slow.case_size { continue }
    for f, fast in items {
      // The last 1% of the demand is bought in the same level as the slow cases.
      one_more = (found.cases[0][f] + 1) * fast.case_size
      expect fast.case_price > slow.case_price or one_more * 100 > fast.daily_demand / 1000 * 99
    }
  }
}

test "the level is found even if the sample misleads" {
  policy = Policy { safety_factor: 100, review_days: 1 }
  others = needs_of([item(100, 100, 1)], policy)
  sampled = each([item(0, 0, 1)], [item(1, 0, 1)], [item(0, 1, 1)])
  for level in 101..=200 {
    budget = level + quantities.assess(sampled[0], policy).full_cases
    expect plan([needs_of(sampled, policy), copy others], budget).level == level
  }
}

// Three batches each need 100 cases at a cent. The middle one's supplier wants at least 40 of them.
fn plan_with_minimum(budget: Cents, charge: Cents = 0) -> Plan {
  needs = needs_of([item(100, 0, 1)], Policy { safety_factor: 0, review_days: 1 })
  opening = OpeningOrder { cost: 40 + charge, due: Turn { level: 40, batch: 1, row: 0 } }
  plan(List.filled(3, needs), budget, Openings {
    suppliers: [
      Supplier { kind: :unconditional, full_cost: 200 },
      Supplier { kind: :with_minimum(opening), minimum: 40, charge, full_cost: 100 },
    ],
    due_levels: [0, 40],
    batches: [
      Batch { ranks: [0], parts: [0] },
      Batch { ranks: [1], parts: [40] },
      Batch { ranks: [0], parts: [0] },
    ],
  })
}

test "an opening order is bought whole when it's due, and its items then follow the levels" {
  expect plan_with_minimum(119).cases == [[40], [40], [39]]
  expect plan_with_minimum(122).cases == [[41], [41], [40]]
  expect plan_with_minimum(300).cases == [[100], [100], [100]]
}

test "money that can't pay for an opening order goes on to the others" {
  expect plan_with_minimum(118) == Plan {
    level: 39,
    cases: [[59], [0], [59]],
    spent: 118,
    full_cost: 300,
    is_closed: [false, true],
  }
}

test "a charge comes out of the budget with the opening order, or else neither is paid" {
  expect plan_with_minimum(126, charge: 7).cases == [[40], [40], [39]]
  expect plan_with_minimum(125, charge: 7).cases == [[63], [0], [62]]
  expect plan_with_minimum(306, charge: 7).cases == [[100], [100], [99]]
  expect plan_with_minimum(400, charge: 7).spent == 307
}
