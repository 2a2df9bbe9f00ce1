// What the buyer knows about an item, and how cautious the orders should be.
//
// The ranges are as wide as exact arithmetic in vector lanes allows. Within them, an item's target
// fits in 32 bits, and every product on the way to it fits in the 53 bits of a float.

pub const max_units = 1_000_000_000
pub const max_rate = 1_000_000_000
pub const max_lead_days = 999
pub const max_shelf_days = 36_500
pub const max_price = 1_000_000_000

pub type Units = i32 where 0 <= it <= max_units
pub type Rate = i32 where 0 <= it <= max_rate  // in thousandths of a unit a day
pub type LeadDays = i32 where 0 <= it <= max_lead_days
pub type ShelfDays = i32 where 0 <= it <= max_shelf_days
pub type CaseSize = i32 where 1 <= it <= max_units
pub type Price = i32 where 1 <= it <= max_price  // in cents

pub data Item {
  on_hand: Units,
  on_order: Units,
  daily_demand: Rate,
  demand_sd: Rate,  // the standard deviation of one day's demand
  lead_days: LeadDays,
  shelf_days: ShelfDays,  // counted from delivery, or never_spoils
  case_size: CaseSize,
  case_price: Price,
}

// A number stands for this, and not an optional, so that an Item loads straight into vector lanes.
pub const never_spoils = 0

pub type SafetyFactor = Int where 0 <= it <= 1000  // in hundredths of a standard deviation
pub type ReviewDays = Int where 1 <= it <= 365

pub data Policy {
  safety_factor: SafetyFactor,
  review_days: ReviewDays,  // the days until the next chance to order
}
