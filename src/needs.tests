import ./assessed { needs_of }
import ./items { Item, max_lead_days, max_price, max_rate, max_shelf_days, max_units }

fn expect_plain_answers(items: [Item], policy: Policy, level: Level) {
  needs = needs_of(items, policy)
  plain = items.map(item => quantities.assess(item, policy))
  expect List.filled_by(needs.count(), i => needs.at(i)) == plain
  expect needs.cases(level) == plain.map(need => need.cases(level))

  var cost: i128 = 0
  for need in plain { cost += Int(need.cases(level)) * need.case_price }
  expect needs.cost(level) == cost
  expect needs.risk_count(needs.cases(level))
    == plain.count(need => risks.risk(need, need.cases(level)) is not none)
}

test "any items get the plain answers" (items: List<Item>, policy: Policy, level: Level) {
  expect_plain_answers(items, policy, level)
}

// Floats would go wrong first where the products are largest, or a quotient is nearly whole.
test "the ends of every range get the plain answers" {
  var items = List<Item>()
  for stock in [0, 1, max_units] {
    for rate in [0, 1, max_rate - 1, max_rate] {
      for lead_days in [0, max_lead_days] {
        for shelf_days in [never_spoils, 1, max_shelf_days] {
          for case_size in [1, 3, max_units] {
            items.push(Item {
              on_hand: i32(stock),
              on_order: i32(stock),
              daily_demand: i32(rate),
              demand_sd: i32(rate),
              lead_days: i32(lead_days),
              shelf_days: i32(shelf_days),
              case_size: i32(case_size),
              case_price: max_price,
            })
          }
        }
      }
    }
  }

  policy = Policy { safety_factor: each(0, 999, 1000), review_days: each(1, 365) }
  expect_plain_answers(items, policy, each(0, 1, 99, 100, 199, 200))
}

test "every number of days gets the plain square root" {
  items = List.filled_by(max_lead_days + 1, days => Item {
    on_hand: 0,
    on_order: 0,
    daily_demand: 0,
    demand_sd: max_rate,
    lead_days: i32(days),
    shelf_days: never_spoils,
    case_size: 1,
    case_price: 1,
  })

  expect_plain_answers(items, Policy { safety_factor: 1000, review_days: each(1, 365) }, 200)
}

// Multiplying by an inverse would go wrong first where the true quotient is whole, or nearly so.
test "a shortfall or a shelf life of exactly some cases gets the plain answers" (
  size: u16,
  cases: u16,
  level: Level,
) {
  case_size = Int(size) + 1
  units = case_size * (Int(cases) % (1_000_000 / case_size) + 1)
  items = [units - 1, units].flat_map(demand => [never_spoils, 1].map(shelf_days => Item {
    on_hand: 0,
    on_order: 0,
    daily_demand: i32(demand * 1000),
    demand_sd: 0,
    lead_days: 0,
    shelf_days: i32(shelf_days),
    case_size: i32(case_size),
    case_price: 1,
  }))

  expect_plain_answers(items, Policy { safety_factor: 0, review_days: each(1, 365) }, level)
}
