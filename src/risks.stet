// Decides whether an item is left at risk by its order, and why.
must not panic

import ./items { Item, Policy, never_spoils }
import ./quantities { Count, Level, Need }

// These go from worst to mildest. The first means that no order placed today comes soon enough.
pub table Danger       | text: Str {
  before_delivery      | "runs out before delivery"
  before_next_delivery | "runs out before the next delivery"
  thin_cushion         | "thin cushion"
}

pub table Limit | text: Str {
  budget        | "budget"
  shelf_life    | "shelf life"
  both          | "budget and shelf life"
}

pub data Shortage { units: Int, target: Int, limit: Limit }

pub data Risk { danger: Danger, shortage: Shortage? }

pub inline fn risk(need: Need, cases: Count) -> Risk? {
  // An item is listed exactly when it misses its whole target, or can't last until delivery.
  claim (result is none)
    == (need.stock >= need.lead_demand
      and need.stock + cases * need.case_size >= need.demand + need.cushion)

  // The worst danger is the one that's named, and any shortage is counted from the whole target.
  spec supply = need.stock + cases * need.case_size
  spec whole_target = need.demand + need.cushion
  claim if result is some(found) {
    (found.danger is :before_delivery) == (need.stock < need.lead_demand)
      and (found.danger is :thin_cushion)
        == (need.stock >= need.lead_demand and supply >= need.demand)
      and (found.shortage is none) == (supply >= whole_target)
  }

  claim if result?.shortage is some(shortage) {
    shortage.target == whole_target and shortage.units == whole_target - supply
  }

  // The budget is blamed when the order isn't full, and shelf life when a full one falls short.
  claim if result?.shortage is some(shortage) {
    (shortage.limit is :budget | :both) == (cases < need.full_cases)
      and (shortage.limit is :shelf_life | :both)
        == (need.stock + need.full_cases * need.case_size < whole_target)
  }

  target = Int(need.demand) + need.cushion
  covered = need.stock + Int(cases) * need.case_size
  danger: Danger = if need.stock < need.lead_demand {
    :before_delivery
  } else if covered < need.demand {
    :before_next_delivery
  } else if covered < target {
    :thin_cushion
  } else {
    return none
  }

  if covered >= target { return Risk { danger, shortage: none } }
  limit: Limit = if cases >= need.full_cases {
    :shelf_life
  } else if need.stock + Int(need.full_cases) * need.case_size >= target {
    :budget
  } else {
    :both
  }

  Risk { danger, shortage: Shortage { units: target - covered, target, limit } }
}

// Once the stock on hand has spoiled, only the orders are left to sell. If they wouldn't last until
// the next delivery, the item is listed, however much is on hand and whatever is ordered today.
pub proof fn spoiling_stock_is_listed(item: Item, policy: Policy, cases: Count) {
  require item.shelf_days != never_spoils

  spec days_without_stock = item.lead_days + policy.review_days - item.shelf_days
  claim if (item.on_order + cases * item.case_size) * 1000 < item.daily_demand * days_without_stock {
    risk(quantities.assess(item, policy), cases) is not none
  }
}

// So the items that aren't short can be counted and forgotten.
pub proof fn only_short_items_are_listed(item: Item, policy: Policy, level: Level) {
  claim {
    need = quantities.assess(item, policy)
    need.is_short() or (need.cases(level) == 0 and risk(need, 0) is none)
  }
}
