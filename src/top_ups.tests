import ./items { max_lead_days, max_rate }

const weekly = Policy { safety_factor: 0, review_days: 1, top_up_days: 7 }

// Its target is 2, which is 1.2 rounded up.
const tea = Item {
  on_hand: 1,
  on_order: 0,
  daily_demand: 600,
  demand_sd: 0,
  lead_days: 1,
  shelf_days: never_spoils,
  case_size: 1,
  case_price: 1000,
}

fn orders_on(days: [TopUpDays], item: Item, policy: Policy = weekly) -> List<Count> {
  days.map(day => cases(quantities.assess(item, policy), assess(item, policy), full_level + day))
}

test "each day adds its demand to the full target, as far as the top-up days allow" {
  // A sixth case would take it to 7 units, and seven days allow 6.2.
  expect orders_on([0, 1, 2, 3, 5, 7, 9, 365], tea) == [1, 2, 3, 3, 4, 5, 5, 5]
  expect orders_on([0, 1, 365], tea, Policy { ..weekly, top_up_days: 0 }) == [1, 1, 1]
}

test "an item whose stock just covers its target takes no part" {
  expect orders_on([0, 7], Item { ..tea, on_order: 1 }) == [0, 0]
}

test "shelf life caps a top-up" {
  expect orders_on([0, 1, 2, 7], Item { ..tea, shelf_days: 4 }) == [1, 2, 2, 2]
}

test "the largest top-up is exact" {
  item = Item {
    ..tea,
    on_hand: 0,
    daily_demand: max_rate,
    demand_sd: max_rate,
    lead_days: max_lead_days,
  }

  policy = Policy { safety_factor: 1000, review_days: 365, top_up_days: 365 }
  expect orders_on([0, 365], item, policy) == [1_733_300_000, 2_098_300_000]
}
