// The arithmetic of quantities.stet for many items at once, one in each vector lane.
//
// Vector units can't divide integers, so the lanes are floats that hold whole numbers. The ranges
// in items.stet keep those below 2^53. There sums and products are exact, and a quotient or a
// square root is never rounded onto a whole number, so its floor and ceiling are exact too.
import cpu/simd
import cpu/simd512
import ./columns { Column }
import ./items { CaseSize, Items, Policy, Price, max_price, max_units, never_spoils, run_size }
import ./quantities { Count, Level, Need, max_count }
import ./risks
import ./selection { each_where }

// A list of Needs, stored as a column for each field.
pub type Needs {
  stock: Column = Column(),
  lead_demand: Column = Column(),
  demand: Column = Column(),
  cushion: Column = Column(),
  full_cases: Column = Column(),
  case_size: Column = Column(),
  case_price: Column = Column(),
  pub readonly lowest_price: Price = max_price,
}
  where stock.count() == case_price.count(),
    lead_demand.count() == case_price.count(),
    demand.count() == case_price.count(),
    cushion.count() == case_price.count(),
    full_cases.count() == case_price.count(),
    case_size.count() == case_price.count()
  // Every row is a valid Need, and none is cheaper than `lowest_price`.
  claim every i in 0..@case_price.count() {
    @stock.number(i) <= max_count
      and @lead_demand.number(i) <= max_count
      and @demand.number(i) <= max_count
      and @cushion.number(i) <= max_count
      and @full_cases.number(i) <= max_count
      and 1 <= @case_size.number(i) <= max_units
      and @lowest_price <= @case_price.number(i) <= max_price
  }

pub fn Needs.new() -> Needs {
  claim result.count() == 0

  Needs {}
}

// The Need that's stored at an index. Outside the list, it's one that needs nothing.
pub spec fn Needs.need(self, index: Int) -> Need {
  opaque

  claim result.case_price >= @lowest_price

  if not (0 <= index < @case_price.count()) { return no_need }
  Need {
    stock: i32(@stock.number(index)),
    lead_demand: i32(@lead_demand.number(index)),
    demand: i32(@demand.number(index)),
    cushion: i32(@cushion.number(index)),
    full_cases: i32(@full_cases.number(index)),
    case_size: i32(@case_size.number(index)),
    case_price: i32(@case_price.number(index)),
  }
}

const no_need = Need {
  stock: 0,
  lead_demand: 0,
  demand: 0,
  cushion: 0,
  full_cases: 0,
  case_size: 1,
  case_price: max_price,
}

pub inline fn Needs.count(self) -> Size { @case_price.count() }

pub inline fn Needs.at(self, index: Int) -> Need {
  require 0 <= index < @count()
  claim result == @need(index)

  Need {
    stock: @stock.at(index),
    lead_demand: @lead_demand.at(index),
    demand: @demand.at(index),
    cushion: @cushion.at(index),
    full_cases: @full_cases.at(index),
    case_size: @case_size.at(index),
    case_price: @case_price.at(index),
  }
}

pub inline fn Needs.case_size(self, index: Int) -> CaseSize {
  claim result == @need(index).case_size

  @case_size.at(index)
}

pub inline fn Needs.price(self, index: Int) -> Price {
  claim result == @need(index).case_price

  @case_price.at(index)
}

pub fn Needs.prices(self) -> List<Price> {
  claim result.size == @count()
  claim every i, price in result { price == @need(i).case_price }

  List.filled_by(@count(), i => @price(i))
}

// Adds these rows of a run.
pub simd fn Needs.extend(edit self, run: Run, items: Items, rows: [u8]) {
  claim @count() == old @count() + rows.size
  claim every i in 0..old @count() { @need(i) == (old self).need(i) }
  claim every i, row in rows { @need(old @count() + i) == run.at(items, row) }

  simd512.enable()
  simd.enable_gathers()
  @stock.extend(rows, row => run.at(items, row).stock)
  @lead_demand.extend(rows, row => run.at(items, row).lead_demand)
  @demand.extend(rows, row => run.at(items, row).demand)
  @cushion.extend(rows, row => run.at(items, row).cushion)
  @full_cases.extend(rows, row => run.at(items, row).full_cases)
  @case_size.extend(rows, row => run.at(items, row).case_size)
  @case_price.extend(rows, row => run.at(items, row).case_price)
  var lowest = @lowest_price
  for i, row in rows {
    invariant lowest <= @lowest_price
    invariant every k in 0..i { lowest <= items.case_price[Int(rows[k])] }

    lowest = min(lowest, items.case_price[Int(row)])
  }

  @lowest_price = lowest
  spec start = old @count()
  prove every i in start..@case_price.count() {
    need = run.at(items, rows[i - start])
    @stock.number(i) == need.stock
      and @lead_demand.number(i) == need.lead_demand
      and @demand.number(i) == need.demand
      and @cushion.number(i) == need.cushion
      and @full_cases.number(i) == need.full_cases
      and @case_size.number(i) == need.case_size
      and @case_price.number(i) == need.case_price
  }
}

// Returns the needs with no room to spare, and keeps this list's room for new ones.
pub fn Needs.move_out(edit self) -> Needs {
  claim identical(result, old self) and @count() == 0

  Needs {
    stock: @stock.move_out(),
    lead_demand: @lead_demand.move_out(),
    demand: @demand.move_out(),
    cushion: @cushion.move_out(),
    full_cases: @full_cases.move_out(),
    case_size: @case_size.move_out(),
    case_price: @case_price.move_out(),
    lowest_price: replace(edit @lowest_price, max_price),
  }
}

const lane_count = 16

// The Needs of a run of items, but for the fields that are the Items' own.
pub type Run {
  lead_demand: [Count; run_size] = [0; run_size],
  demand: [Count; run_size] = [0; run_size],
  cushion: [Count; run_size] = [0; run_size],
  full_cases: [Count; run_size] = [0; run_size],
  pub readonly short_rows: List<u8> = [],  // the items whose stock is below their whole target
}

pub fn Run.new() -> Run { Run {} }

pub inline fn Run.at(self, items: Items, row: Size) -> Need {
  require row < run_size

  Need {
    stock: items.on_hand[row] + items.on_order[row],
    lead_demand: @lead_demand[row],
    demand: @demand[row],
    cushion: @cushion[row],
    full_cases: @full_cases[row],
    case_size: items.case_size[row],
    case_price: items.case_price[row],
  }
}

// Works out each item's demand, its cushion and its order if money were no object.
pub simd fn Run.assess(edit self, items: Items, count: Size, policy: Policy) {
  require count <= run_size
  tested claim every row in 0..count { @at(items, row) == quantities.assess(items.at(row), policy) }
  tested claim every row in 0..run_size {
    @short_rows.has(u8(row))
      == (row < count and quantities.assess(items.at(row), policy).is_short())
  }

  simd512.enable()
  safety_factor = F64(policy.safety_factor)
  review = i32(policy.review_days)
  review_days = F64(review)
  for row in 0..count.round_up(lane_count) {
    item = items.at(row)
    rate = F64(item.daily_demand)
    held = F64(item.on_hand + item.on_order)
    days = F64(item.lead_days) + review_days
    per_case = 1.0 / F64(item.case_size)
    root = F64((F32(item.lead_days + review) * 10_000.0).sqrt().floor())
    spread = (safety_factor * F64(item.demand_sd) * root / 10_000.0).ceil()
    expected = ceil_times(rate * days, 0.001)
    target = ceil_times(rate * days + spread, 0.001)
    wanted = ceil_times(target - held, per_case)

    sold_by_delivery = rate * F64(item.lead_days)
    sellable = rate * F64(item.shelf_days) - at_least_zero(held * 1000.0 - sold_by_delivery)
    fresh = floor_times(floor_times(sellable, 0.001), per_case)

    @lead_demand[row] = to_count(ceil_times(sold_by_delivery, 0.001))
    @demand[row] = to_count(expected)
    @cushion[row] = to_count(target - expected)
    @full_cases[row] =
      to_count(if item.shelf_days != never_spoils and fresh < wanted { fresh } else { wanted })
  }

  var short_rows = @short_rows.take()
  short_rows.clear()
  each_where(count, row => @at(items, row).is_short(), row => short_rows.push(u8(row)))
  @short_rows = short_rows
}

// These divide a whole number below 2^50 by another, given its inverse, since multiplying is much
// quicker. The half keeps the true quotient further from any whole number than the errors reach.
inline fn floor_times(whole: F64, inverse: F64) -> F64 { ((whole + 0.5) * inverse).floor() }
inline fn ceil_times(whole: F64, inverse: F64) -> F64 { ((whole - 0.5) * inverse).ceil() }

// Some Needs, unpacked so that their fields load straight into lanes.
data Chunk {
  stock: [i32; run_size] = [0; run_size],
  lead_demand: [i32; run_size] = [0; run_size],
  demand: [i32; run_size] = [0; run_size],
  cushion: [i32; run_size] = [0; run_size],
  full_cases: [i32; run_size] = [0; run_size],
  case_size: [i32; run_size] = [0; run_size],
  case_price: [i32; run_size] = [0; run_size],
}

// Passes on each chunk, with the index of its first item and its number of items.
inline fn Needs.each_chunk(self, visit: fn(Chunk, Size, ChunkSize)) {
  var chunk = Chunk {}
  for first in 0..@count() by run_size {
    count = min(@count() - first, run_size)
    @stock.unpack(first, edit chunk.stock[..count])
    @lead_demand.unpack(first, edit chunk.lead_demand[..count])
    @demand.unpack(first, edit chunk.demand[..count])
    @cushion.unpack(first, edit chunk.cushion[..count])
    @full_cases.unpack(first, edit chunk.full_cases[..count])
    @case_size.unpack(first, edit chunk.case_size[..count])
    @case_price.unpack(first, edit chunk.case_price[..count])
    visit(chunk, first, count)
  }
}

type ChunkSize = Int where 0 <= it <= run_size

// Returns each item's order at this level.
pub simd fn Needs.cases(self, level: Level) -> List<Count> {
  claim result.size == @count()
  tested claim every i, cases in result { cases == @at(i).cases(level) }

  simd512.enable()
  var cases: List<Count> = List.filled(@count(), 0)
  @each_chunk((chunk, first, count) => {
    edit out = cases[first..first + count]
    for i in 0..count { out[i] = chunk.cases(i, level) }
  })

  cases
}

// Returns what those orders cost, in cents.
pub simd fn Needs.cost(self, level: Level) -> i128 {
  tested claim result == range_list(0, @count()).sum(i => @at(i).cases(level) * @price(i))

  simd512.enable()
  var total: i128 = 0
  @each_chunk((chunk, _, count) => {
    // One order can cost nearly 2^61, so the two halves of each cost are added separately. Neither
    // sum can wrap within a chunk.
    var low: u64 = 0, high: u64 = 0
    for i in 0..count {
      cost = u64(u32(chunk.cases(i, level))) * u64(u32(chunk.case_price[i]))
      low +%= cost & 0xffff_ffff
      high +%= cost >> 32
    }

    total += i128(high) * (1 << 32) + low
  })

  total
}

// Returns whether `money` pays for any case that a full order has and `cases` lacks.
pub simd fn Needs.can_add_case(self, cases: [Count], money: Int) -> Bool {
  require cases.size == @count()

  simd512.enable()
  var found = 0
  @each_chunk((chunk, first, count) => {
    bought = cases[first..first + count]
    for i in 0..count {
      found |= Int((bought[i] < chunk.full_cases[i]) & (chunk.case_price[i] <= money))
    }
  })

  found != 0
}

// Returns how many items these orders leave at risk.
pub simd fn Needs.risk_count(self, cases: [Count]) -> Size {
  require cases.size == @count()
  tested claim result
    == range_list(0, @count()).count(i => risks.risk(@at(i), cases[i]) is not none)

  simd512.enable()
  var total = 0
  @each_chunk((chunk, first, count) => {
    bought = cases[first..first + count]
    var found = 0
    for i in 0..count {
      covered = Int(chunk.stock[i]) + Int(bought[i]) * chunk.case_size[i]
      target = Int(chunk.demand[i]) + chunk.cushion[i]
      found += Int((chunk.stock[i] < chunk.lead_demand[i]) | (covered < target))
    }

    total += found
  })

  total
}

inline fn Chunk.cases(self, i: Size, level: Level) -> Count {
  require i < run_size

  demand = ceil_times(F64(@demand[i]) * F64(quantities.demand_percent(level)), 0.01)
  cushion = ceil_times(F64(@cushion[i]) * F64(quantities.cushion_percent(level)), 0.01)
  wanted = ((demand + cushion - F64(@stock[i])) / F64(@case_size[i])).ceil()
  to_count(if wanted < F64(@full_cases[i]) { wanted } else { F64(@full_cases[i]) })
}

inline fn at_least_zero(x: F64) -> F64 {
  if x > 0.0 { x } else { 0.0 }
}

// A negative number is a surplus, and counts as 0. No target is as large as max_count.
inline fn to_count(whole: F64) -> Count { i32(whole.to_int_clamped(0, max_count)) }
