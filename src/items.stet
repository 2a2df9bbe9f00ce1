// What the buyer knows about an item, and how cautious the orders should be.
//
// The ranges are as wide as exact arithmetic in vector lanes allows. Within them, an item's target
// fits in 32 bits, and every product on the way to it fits in the 53 bits of a float.

pub const max_units = 1_000_000_000
pub const max_rate = 1_000_000_000
pub const max_lead_days = 999
pub const max_shelf_days = 36_500
pub const max_price = 1_000_000_000
pub const max_top_up_days = 365

pub type Units = i32 where 0 <= it <= max_units
pub type Rate = i32 where 0 <= it <= max_rate  // in thousandths of a unit a day
pub type LeadDays = i32 where 0 <= it <= max_lead_days
pub type ShelfDays = i32 where 0 <= it <= max_shelf_days
pub type CaseSize = i32 where 1 <= it <= max_units
pub type Price = i32 where 1 <= it <= max_price  // in cents

pub data Item {
  on_hand: Units,
  on_order: Units,
  daily_demand: Rate,
  demand_sd: Rate,  // the standard deviation of one day's demand
  lead_days: LeadDays,
  shelf_days: ShelfDays,  // counted from delivery, or never_spoils
  case_size: CaseSize,
  case_price: Price,
}

// A number stands for this, and not an optional, so that an Item loads straight into vector lanes.
pub const never_spoils = 0

pub const run_size = 256

// A run of Items, stored as an array for each field.
pub data Items {
  on_hand: [Units; run_size] = [0; run_size],
  on_order: [Units; run_size] = [0; run_size],
  daily_demand: [Rate; run_size] = [0; run_size],
  demand_sd: [Rate; run_size] = [0; run_size],
  lead_days: [LeadDays; run_size] = [0; run_size],
  shelf_days: [ShelfDays; run_size] = [0; run_size],
  case_size: [CaseSize; run_size] = [1; run_size],
  case_price: [Price; run_size] = [1; run_size],
}

pub inline fn Items.at(self, row: Size) -> Item {
  require row < run_size

  Item {
    on_hand: @on_hand[row],
    on_order: @on_order[row],
    daily_demand: @daily_demand[row],
    demand_sd: @demand_sd[row],
    lead_days: @lead_days[row],
    shelf_days: @shelf_days[row],
    case_size: @case_size[row],
    case_price: @case_price[row],
  }
}

pub fn Items.set(edit self, row: Size, item: Item) {
  require row < run_size

  @on_hand[row] = item.on_hand
  @on_order[row] = item.on_order
  @daily_demand[row] = item.daily_demand
  @demand_sd[row] = item.demand_sd
  @lead_days[row] = item.lead_days
  @shelf_days[row] = item.shelf_days
  @case_size[row] = item.case_size
  @case_price[row] = item.case_price
}

pub type SafetyFactor = Int where 0 <= it <= 1000  // in hundredths of a standard deviation
pub type ReviewDays = Int where 1 <= it <= 365
pub type TopUpDays = Int where 0 <= it <= max_top_up_days

pub data Policy {
  safety_factor: SafetyFactor,
  review_days: ReviewDays,     // the days until the next chance to order
  top_up_days: TopUpDays = 0,  // how far ahead to buy, to reach a supplier's minimum
}
