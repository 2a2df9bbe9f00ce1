const nightly = Policy { safety_factor: 165, review_days: 1 }

// It sells 10 a day, give or take 4, and takes 3 days to arrive.
const beans = Item {
  on_hand: 15,
  on_order: 5,
  daily_demand: 10_000,
  demand_sd: 4000,
  lead_days: 3,
  shelf_days: never_spoils,
  case_size: 6,
  case_price: 900,
}

test "the shortfall is rounded up to whole cases" {
  // Four days' demand is 40, and the cushion is 1.65 * 4 * 2 = 13.2. So 34 units are missing.
  expect assess(beans, nightly) == Need {
    stock: 20,
    lead_demand: 30,
    demand: 40,
    cushion: 14,
    lead_gap: 0,
    gap: 0,
    full_cases: 6,
    case_size: 6,
    case_price: 900,
  }
}

test "stock that just covers the target needs no order" {
  expect assess(Item { ..beans, on_hand: 0, on_order: 54 }, nightly).full_cases == 0
  expect assess(Item { ..beans, on_hand: 0, on_order: 53 }, nightly).full_cases == 1
}

test "shelf life rounds an order down" {
  expect assess(Item { ..beans, shelf_days: 2 }, nightly).full_cases == 3
  expect assess(Item { ..beans, shelf_days: 2, case_size: 21 }, nightly).full_cases == 0
}

test "stock that's left at delivery uses up shelf life" {
  expect assess(Item { ..beans, on_hand: 34, shelf_days: 2 }, nightly).full_cases == 1
}

test "a slow item's demand and cushion are rounded up together" {
  need = assess(Item { ..beans, daily_demand: 10, demand_sd: 100 }, nightly)
  expect need.target(full_level) == 1
}

test "lower levels cut the cushion first, and then the demand" {
  need = assess(beans, nightly)
  expect [200, 150, 100, 75, 50, 0].map(level => need.target(level)) == [54, 47, 40, 30, 20, 0]
  expect [200, 150, 100, 75, 50, 0].map(level => need.cases(level)) == [6, 5, 4, 2, 0, 0]
}
