// What one vector lane does to assess an item: quantities.assess, with no integer division.
import ./floats { ceil_is_exact, ceil_times, floor_is_exact, floor_times, is_near, to_count }
import ./items { CaseSize, Item, Policy, Rate, never_spoils }
import ./quantities { Count, Need, max_count }

pub inline fn assess(item: Item, policy: Policy) -> Need {
  claim result == quantities.assess(item, policy)

  stock = item.on_hand + item.on_order
  days = item.lead_days + i32(policy.review_days)
  demand = units_sold(item.daily_demand, days)
  target = target_for(item, days, i32(policy.safety_factor) * root_in_hundredths(days))
  wanted = cases_to_cover(target - stock, item.case_size)
  fresh = sellable_cases(item)
  Need {
    stock,
    lead_demand: units_sold(item.daily_demand, item.lead_days),
    demand,
    cushion: target - demand,
    lead_gap: gap_after_spoiling(item, item.lead_days),
    gap: gap_after_spoiling(item, days),
    full_cases: if item.shelf_days != never_spoils and fresh < wanted { fresh } else { wanted },
    case_size: item.case_size,
    case_price: item.case_price,
  }
}

type Days = i32 where 0 <= it <= 1364
type Root = i32 where 0 <= it <= 3693
type Factor = i32 where 0 <= it <= 3_693_000  // in ten-thousandths of a standard deviation

inline fn units_sold(rate: Rate, days: Days) -> Count {
  claim result == (Int(rate) * days).ceil_div(1000)

  // Every quotient in this file is exact for this reason.
  proof ceil_is_exact(F64(rate) * F64(days), Int(rate) * days, 1000)
  to_count(ceil_times(F64(rate) * F64(days), 0.001))
}

inline fn gap_after_spoiling(item: Item, days: Days) -> Count {
  spec sold = (Int(item.daily_demand) * max(days - item.shelf_days, 0)).ceil_div(1000)
  claim result == if item.shelf_days == never_spoils { 0 } else { max(sold - item.on_order, 0) }

  days_without_stock = if item.shelf_days == never_spoils {
    0
  } else {
    max(days - item.shelf_days, 0)
  }

  max(units_sold(item.daily_demand, days_without_stock) - item.on_order, 0)
}

inline fn root_in_hundredths(days: Days) -> Root {
  claim result == (Int(days) * 10_000).isqrt()

  // A root in F32 is much quicker, and the whole number nearest to it is right or one too high.
  square = days * 10_000
  nearest = i32((F32(square).sqrt() + 0.5).to_int_clamped(0, 3694))
  prove nearest == 0 or (nearest - 1) * (nearest - 1) <= square
  prove square < (nearest + 1) * (nearest + 1)
  nearest - i32(nearest * nearest > square)
}

// The factor's whole part is multiplied separately, which keeps the dividend small.
inline fn target_for(item: Item, days: Days, factor: Factor) -> Count {
  claim result
    == (Int(item.daily_demand) * days + (Int(factor) * item.demand_sd).ceil_div(10_000)).ceil_div(
      1000
    )

  (whole, fraction) = (factor / 10_000, factor % 10_000)
  sd = F64(item.demand_sd)
  rest = ceil_times(sd * F64(fraction), 0.0001)
  total = F64(item.daily_demand) * F64(days) + sd * F64(whole) + rest

  spec exact_rest = (Int(item.demand_sd) * fraction).ceil_div(10_000)
  spec exact_total = Int(item.daily_demand) * days + Int(item.demand_sd) * whole + exact_rest
  proof ceil_is_exact(sd * F64(fraction), Int(item.demand_sd) * fraction, 10_000)
  proof total_is_near(item.daily_demand, days, item.demand_sd, whole, rest, exact_rest)
  proof ceil_is_exact(total, exact_total, 1000)
  to_count(ceil_times(total, 0.001))
}

proof fn total_is_near(rate: Rate, days: Days, sd: Rate, whole: Int, x: F64, rest: Int) {
  require 0 <= whole <= 369, 0 <= rest <= 1_000_000_000, x == F64(rest)
  claim is_near(F64(rate) * F64(days) + F64(sd) * F64(whole) + x, rate * days + sd * whole + rest)
}

inline fn cases_to_cover(shortfall: i32, case_size: CaseSize) -> Count {
  require shortfall <= max_count
  claim result == max(Int(shortfall), 0).ceil_div(case_size)

  proof ceil_is_exact(F64(shortfall), shortfall, case_size)
  to_count(ceil_times(F64(shortfall), 1.0 / F64(case_size)))
}

// Returns how many new cases can sell before they spoil, or max_count if it's more.
inline fn sellable_cases(item: Item) -> Count {
  spec exact_left =
    max((Int(item.on_hand) + item.on_order) * 1000 - Int(item.daily_demand) * item.lead_days, 0)
  spec exact_room = Int(item.daily_demand) * item.shelf_days - exact_left
  claim result == min(max(exact_room, 0) / 1000 / item.case_size, max_count)

  rate = F64(item.daily_demand)
  left = F64(item.on_hand + item.on_order) * 1000.0 - rate * F64(item.lead_days)
  room = rate * F64(item.shelf_days) - (if left > 0.0 { left } else { 0.0 })
  units = floor_times(room, 0.001)
  proof floor_is_exact(room, exact_room, 1000)
  proof floor_is_exact(units, exact_room.floor_div(1000), item.case_size)
  to_count(floor_times(units, 1.0 / F64(item.case_size)))
}
