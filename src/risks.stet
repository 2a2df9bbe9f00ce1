// Decides whether an item is left at risk by its order, and why.
must not panic

import ./items { Item, Policy, never_spoils }
import ./quantities { Count, Level, Need }

// These go from worst to mildest. The first two mean that no order placed today comes soon enough.
pub table Danger              | text: Str {
  before_delivery             | "runs out before delivery"
  spoils_before_delivery      | "stock spoils before delivery"
  before_next_delivery        | "runs out before the next delivery"
  spoils_before_next_delivery | "stock spoils before the next delivery"
  thin_cushion                | "thin cushion"
}

// The second text is for an item whose supplier's minimum no budget would reach.
pub table Limit | text: Str               | out_of_reach_text: Str {
  budget        | "budget"                | "supplier minimum"
  shelf_life    | "shelf life"            | "shelf life"
  both          | "budget and shelf life" | "supplier minimum and shelf life"
}

pub data Shortage { units: Int, target: Int, limit: Limit }

pub data Risk { danger: Danger, shortage: Shortage? }

pub inline fn risk(need: Need, cases: Count) -> Risk? {
  // An item is listed exactly when it misses its whole target, can't last until delivery, or is
  // left with a gap once its stock spoils.
  spec supply = need.stock + cases * need.case_size
  spec whole_target = need.demand + need.cushion
  claim (result is none)
    == (supply >= whole_target
      and need.stock >= need.lead_demand
      and need.lead_gap == 0
      and cases * need.case_size >= need.gap)

  // Any shortage is counted from the whole target, and counts all the stock.
  claim if result is some(found) { (found.shortage is none) == (supply >= whole_target) }
  claim if result?.shortage is some(shortage) {
    shortage.target == whole_target and shortage.units == whole_target - supply
  }

  // The budget is blamed when the order isn't full, and shelf life when a full one falls short.
  claim if result?.shortage is some(shortage) {
    (shortage.limit is :budget | :both) == (cases < need.full_cases)
      and (shortage.limit is :shelf_life | :both)
        == (need.stock + need.full_cases * need.case_size < whole_target)
  }

  target = Int(need.demand) + need.cushion
  ordered = Int(cases) * need.case_size
  covered = need.stock + ordered
  danger: Danger = if need.stock < need.lead_demand {
    :before_delivery
  } else if need.lead_gap > 0 {
    :spoils_before_delivery
  } else if covered < need.demand {
    :before_next_delivery
  } else if ordered < need.gap {
    :spoils_before_next_delivery
  } else if covered < target {
    :thin_cushion
  } else {
    return none
  }

  if covered >= target { return Risk { danger, shortage: none } }
  limit: Limit = if cases >= need.full_cases {
    :shelf_life
  } else if need.stock + Int(need.full_cases) * need.case_size >= target {
    :budget
  } else {
    :both
  }

  Risk { danger, shortage: Shortage { units: target - covered, target, limit } }
}

// So the items that need no attention can be counted and forgotten.
pub proof fn other_items_can_be_forgotten(item: Item, policy: Policy, level: Level) {
  claim {
    need = quantities.assess(item, policy)
    need.needs_attention() or (need.cases(level) == 0 and risk(need, 0) is none)
  }
}
