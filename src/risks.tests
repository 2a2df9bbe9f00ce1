const beans = Need {
  stock: 30,
  lead_demand: 30,
  demand: 40,
  cushion: 20,
  lead_gap: 0,
  gap: 0,
  full_cases: 3,
  case_size: 10,
  case_price: 900,
}

fn short_by(units: Int, danger: Danger, limit: Limit) -> Risk {
  Risk { danger, shortage: Shortage { units, target: 60, limit } }
}

test "an item that just meets its target is safe" { expect risk(beans, 3) is none }

test "a smaller order loses the cushion, and then the demand" {
  expect risk(beans, 1) == short_by(20, :thin_cushion, :budget)
  expect risk(beans, 0) == short_by(30, :before_next_delivery, :budget)
}

test "shelf life is blamed for what no money would mend" {
  perishable = Need { ..beans, full_cases: 2 }
  expect risk(perishable, 2) == short_by(10, :thin_cushion, :shelf_life)
  expect risk(perishable, 1) == short_by(20, :thin_cushion, :both)
}

test "even a full order can come too late" {
  expect risk(Need { ..beans, stock: 29, full_cases: 4 }, 4)
    == Risk { danger: :before_delivery, shortage: none }
}
