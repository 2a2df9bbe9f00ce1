// Stores many items' Needs, and does the arithmetic of quantities.stet for them all at once, with
// one item in each vector lane.
//
// Vector units can't divide integers, so the lanes are floats that hold whole numbers. The ranges
// in items.stet keep those small enough for floats.stet to divide exactly.
import cpu/simd
import cpu/simd512
import ./packed_numbers { PackedNumbers }
import ./floats { ceil_times, floor_times, to_count }
import ./float_quantities
import ./items { CaseSize, Items, Policy, Price, max_price, max_units, never_spoils, run_size }
import ./quantities { Count, Level, Need, Percent, demand_level, max_count }
import ./risks
import ./selection { select }

// A list of Needs, stored as a list for each field.
pub type Needs {
  stock: PackedNumbers = PackedNumbers(),
  lead_demand: PackedNumbers = PackedNumbers(),
  demand: PackedNumbers = PackedNumbers(),
  cushion: PackedNumbers = PackedNumbers(),
  lead_gap: PackedNumbers = PackedNumbers(),
  gap: PackedNumbers = PackedNumbers(),
  full_cases: PackedNumbers = PackedNumbers(),
  case_size: PackedNumbers = PackedNumbers(),
  case_price: PackedNumbers = PackedNumbers(),
  pub readonly lowest_price: Price = max_price,
}
  where stock.count() == case_price.count(),
    lead_demand.count() == case_price.count(),
    demand.count() == case_price.count(),
    cushion.count() == case_price.count(),
    lead_gap.count() == case_price.count(),
    gap.count() == case_price.count(),
    full_cases.count() == case_price.count(),
    case_size.count() == case_price.count()
  // Every row is a valid Need, and none is cheaper than `lowest_price`.
  claim every i in 0..@case_price.count() {
    @stock.number(i) <= max_count
      and @lead_demand.number(i) <= max_count
      and @demand.number(i) <= max_count
      and @cushion.number(i) <= max_count
      and @lead_gap.number(i) <= max_count
      and @gap.number(i) <= max_count
      and @full_cases.number(i) <= max_count
      and 1 <= @case_size.number(i) <= max_units
      and @lowest_price <= @case_price.number(i) <= max_price
  }

pub fn Needs.new() -> Needs {
  claim result.count() == 0

  Needs {}
}

// The Need that's stored at an index. Outside the list, it's one that needs nothing.
pub spec fn Needs.need(self, index: Int) -> Need {
  opaque

  claim result.case_price >= @lowest_price

  if not (0 <= index < @case_price.count()) { return no_need }
  Need {
    stock: i32(@stock.number(index)),
    lead_demand: i32(@lead_demand.number(index)),
    demand: i32(@demand.number(index)),
    cushion: i32(@cushion.number(index)),
    lead_gap: i32(@lead_gap.number(index)),
    gap: i32(@gap.number(index)),
    full_cases: i32(@full_cases.number(index)),
    case_size: i32(@case_size.number(index)),
    case_price: i32(@case_price.number(index)),
  }
}

const no_need = Need {
  stock: 0,
  lead_demand: 0,
  demand: 0,
  cushion: 0,
  lead_gap: 0,
  gap: 0,
  full_cases: 0,
  case_size: 1,
  case_price: max_price,
}

pub inline fn Needs.count(self) -> Size { @case_price.count() }

pub inline fn Needs.at(self, index: Int) -> Need {
  require 0 <= index < @count()
  claim result == @need(index)

  Need {
    stock: @stock.at(index),
    lead_demand: @lead_demand.at(index),
    demand: @demand.at(index),
    cushion: @cushion.at(index),
    lead_gap: @lead_gap.at(index),
    gap: @gap.at(index),
    full_cases: @full_cases.at(index),
    case_size: @case_size.at(index),
    case_price: @case_price.at(index),
  }
}

pub inline fn Needs.full_cases(self, index: Int) -> Count {
  claim result == @need(index).full_cases

  @full_cases.at(index)
}

pub inline fn Needs.case_size(self, index: Int) -> CaseSize {
  claim result == @need(index).case_size

  @case_size.at(index)
}

pub inline fn Needs.price(self, index: Int) -> Price {
  claim result == @need(index).case_price

  @case_price.at(index)
}

pub fn Needs.prices(self) -> List<Price> {
  claim result.size == @count()
  claim every i, price in result { price == @need(i).case_price }

  List.filled_by(@count(), i => @price(i))
}

// Adds these rows of a run.
pub simd fn Needs.extend(edit self, run: Run, items: Items, rows: [u8]) {
  claim @count() == old @count() + rows.size
  claim every i in 0..old @count() { @need(i) == (old self).need(i) }
  claim every i, row in rows { @need(old @count() + i) == run.at(items, row) }

  simd512.enable()
  simd.enable_gathers()
  @stock.extend(rows, row => run.at(items, row).stock)
  @lead_demand.extend(rows, row => run.at(items, row).lead_demand)
  @demand.extend(rows, row => run.at(items, row).demand)
  @cushion.extend(rows, row => run.at(items, row).cushion)
  @lead_gap.extend(rows, row => run.at(items, row).lead_gap)
  @gap.extend(rows, row => run.at(items, row).gap)
  @full_cases.extend(rows, row => run.at(items, row).full_cases)
  @case_size.extend(rows, row => run.at(items, row).case_size)
  @case_price.extend(rows, row => run.at(items, row).case_price)
  var lowest = @lowest_price
  for i, row in rows {
    invariant lowest <= @lowest_price
    invariant every k in 0..i { lowest <= items.case_price[Int(rows[k])] }

    lowest = min(lowest, items.case_price[Int(row)])
  }

  @lowest_price = lowest
}

// Returns the needs with no room to spare, and keeps this list's room for new ones.
pub fn Needs.move_out(edit self) -> Needs {
  claim identical(result, old self) and @count() == 0

  Needs {
    stock: @stock.move_out(),
    lead_demand: @lead_demand.move_out(),
    demand: @demand.move_out(),
    cushion: @cushion.move_out(),
    lead_gap: @lead_gap.move_out(),
    gap: @gap.move_out(),
    full_cases: @full_cases.move_out(),
    case_size: @case_size.move_out(),
    case_price: @case_price.move_out(),
    lowest_price: replace(edit @lowest_price, max_price),
  }
}

const lane_count = 16

// The Needs of a run of items, but for the fields that are the Items' own.
pub type Run {
  lead_demand: [Count; run_size] = [0; run_size],
  demand: [Count; run_size] = [0; run_size],
  cushion: [Count; run_size] = [0; run_size],
  lead_gap: [Count; run_size] = [0; run_size],
  gap: [Count; run_size] = [0; run_size],
  full_cases: [Count; run_size] = [0; run_size],
  pub readonly kept_rows: List<u8> = [],  // the items that need attention
}

pub fn Run.new() -> Run { Run {} }

pub inline fn Run.at(self, items: Items, row: Size) -> Need {
  require row < run_size

  Need {
    stock: items.on_hand[row] + items.on_order[row],
    lead_demand: @lead_demand[row],
    demand: @demand[row],
    cushion: @cushion[row],
    lead_gap: @lead_gap[row],
    gap: @gap[row],
    full_cases: @full_cases[row],
    case_size: items.case_size[row],
    case_price: items.case_price[row],
  }
}

// Works out each item's demand, its cushion and its order if money were no object.
pub simd fn Run.assess(edit self, items: Items, count: Size, policy: Policy) {
  require count <= run_size
  claim every row in 0..count { @at(items, row) == quantities.assess(items.at(row), policy) }

  // The items that need attention are listed once each, in order.
  claim @kept_rows
    == range_list(0, count)
      .filter(row => quantities.assess(items.at(row), policy).needs_attention())
      .map(row => u8(row))

  simd512.enable()
  for row in 0..count.round_up(lane_count) {
    // Each row so far has the plain arithmetic's Need.
    invariant every k in 0..row { @at(items, k) == quantities.assess(items.at(k), policy) }

    need = float_quantities.assess(items.at(row), policy)
    @lead_demand[row] = need.lead_demand
    @demand[row] = need.demand
    @cushion[row] = need.cushion
    @lead_gap[row] = need.lead_gap
    @gap[row] = need.gap
    @full_cases[row] = need.full_cases
  }

  var kept_rows = @kept_rows.take()
  kept_rows.clear()
  select(count, row => @at(items, row).needs_attention(), row => u8(row), edit kept_rows)
  @kept_rows = kept_rows
}

// Some Needs, unpacked so that they load straight into lanes. It has only the fields that an order
// depends on, since it's filled again at every level that's tried.
data Chunk {
  stock: [i32; run_size] = [0; run_size],
  demand: [i32; run_size] = [0; run_size],
  cushion: [i32; run_size] = [0; run_size],
  full_cases: [i32; run_size] = [0; run_size],
  case_size: [i32; run_size] = [0; run_size],
  case_price: [i32; run_size] = [0; run_size],
}

spec fn Chunk.holds(self, i: Int, need: Need) -> Bool {
  0 <= i < run_size
    and @stock[i] == need.stock
    and @demand[i] == need.demand
    and @cushion[i] == need.cushion
    and @full_cases[i] == need.full_cases
    and @case_size[i] == need.case_size
    and @case_price[i] == need.case_price
}

type ChunkSize = Int where 0 <= it <= run_size

// Fills the chunk with the needs from `first` on, and returns how many it has.
inline fn Needs.unpack(self, first: Size, edit chunk: Chunk) -> ChunkSize {
  require first < @count()
  claim result == min(@count() - first, run_size)
  claim every i in 0..result { chunk.holds(i, @need(first + i)) }

  count = min(@count() - first, run_size)
  @stock.unpack(first, edit chunk.stock[..count])
  @demand.unpack(first, edit chunk.demand[..count])
  @cushion.unpack(first, edit chunk.cushion[..count])
  @full_cases.unpack(first, edit chunk.full_cases[..count])
  @case_size.unpack(first, edit chunk.case_size[..count])
  @case_price.unpack(first, edit chunk.case_price[..count])
  count
}

// Returns each item's order at this level.
pub simd fn Needs.cases(self, level: Level) -> List<Count> {
  claim result.size == @count()
  claim every i, cases in result { cases == @need(i).cases(level) }

  simd512.enable()
  var cases: List<Count> = List.filled(@count(), 0)
  var chunk = Chunk {}, first: Size = 0
  while first < @count() {
    count = @unpack(first, edit chunk)
    edit out = cases[first..first + count]
    for i in 0..count { out[i] = chunk.cases(i, level, proof_only(@need(first + i))) }

    first += count
  }

  cases
}

// What the plain arithmetic's orders for the first `count` items cost at this level.
pub spec fn Needs.plain_cost(self, level: Level, count: Int) -> Int {
  claim result >= 0

  range_list(0, count).sum(i => @need(i).cases(level) * @need(i).case_price)
}

// Returns what those orders cost, in cents.
pub simd fn Needs.cost(self, level: Level) -> i128 {
  claim result == @plain_cost(level, @count())

  simd512.enable()
  var total: i128 = 0, chunk = Chunk {}, first: Size = 0
  while first < @count() {
    invariant first <= @count() and total == @plain_cost(level, first)

    // One order can cost nearly 2^61, so the two halves of each cost are added separately. Neither
    // sum can wrap within a chunk.
    count = @unpack(first, edit chunk)
    var low: u64 = 0, high: u64 = 0
    for i in 0..count {
      invariant low <= i << 32 and high <= i << 32
      invariant total + (high << 32) + low == @plain_cost(level, first + i)

      cases = chunk.cases(i, level, proof_only(@need(first + i)))
      cost = u64(u32(cases)) * u64(u32(chunk.case_price[i]))
      low +%= cost & 0xffff_ffff
      high +%= cost >> 32
    }

    total += i128(high) * (1 << 32) + low
    first += count
  }

  total
}

// Returns whether `money` pays for any case that a full order has and `cases` lacks.
pub simd fn Needs.can_add_case(self, cases: [Count], money: Int) -> Bool {
  require cases.size == @count()
  claim result == any i in 0..@count() {
    cases[i] < @need(i).full_cases and @need(i).case_price <= money
  }

  simd512.enable()
  var found = 0, chunk = Chunk {}, first: Size = 0
  while first < @count() {
    count = @unpack(first, edit chunk)
    bought = cases[first..first + count]
    for i in 0..count {
      invariant (found != 0) == any k in 0..first + i {
        cases[k] < @need(k).full_cases and @need(k).case_price <= money
      }

      found |= Int((bought[i] < chunk.full_cases[i]) & (chunk.case_price[i] <= money))
    }

    if found != 0 { return true }
    first += count
  }

  false
}

// How many of the first `count` items the plain arithmetic finds at risk, after these orders.
pub spec fn Needs.plain_risk_count(self, cases: [Count], count: Int) -> Int {
  range_list(0, count).count(i => risks.risk(@need(i), cases.get(i) else 0) is not none)
}

// Returns how many items these orders leave at risk.
pub simd fn Needs.risk_count(self, cases: [Count]) -> Size {
  require cases.size == @count()
  claim result == @plain_risk_count(cases, @count())

  simd512.enable()
  var total = 0, chunk = Chunk {}, first: Size = 0
  var lead_demand = [i32(0); run_size], lead_gap = [i32(0); run_size], gap = [i32(0); run_size]
  while first < @count() {
    invariant first <= @count() and total == @plain_risk_count(cases, first)

    count = @unpack(first, edit chunk)
    @lead_demand.unpack(first, edit lead_demand[..count])
    @lead_gap.unpack(first, edit lead_gap[..count])
    @gap.unpack(first, edit gap[..count])
    bought = cases[first..first + count]
    var found = 0
    for i in 0..count {
      invariant total + found == @plain_risk_count(cases, first + i)

      ordered = Int(bought[i]) * chunk.case_size[i]
      target = Int(chunk.demand[i]) + chunk.cushion[i]
      runs_out = (chunk.stock[i] < lead_demand[i]) | (chunk.stock[i] + ordered < target)
      spoils = (lead_gap[i] > 0) | (ordered < gap[i])
      found += Int(runs_out | spoils)
    }

    total += found
    first += count
  }

  total
}

inline fn Chunk.cases(self, i: Size, level: Level, need: ProofOnly<Need>) -> Count {
  require i < run_size
  proved require @holds(i, need)
  claim result == need.cases(level)

  // Rounding to the nearest case is rounding up, once anything under half a case is let go.
  let_go = if level < demand_level { (@case_size[i] - 1) / 2 } else { 0 }
  demand = floor_percent(@demand[i], quantities.demand_percent(level))
  cushion = ceil_percent(@cushion[i], quantities.cushion_percent(level))
  shortfall = demand + cushion - F64(@stock[i]) - F64(let_go)
  wanted = ceil_times(shortfall, 1.0 / F64(@case_size[i]))

  spec demand_units = need.demand * quantities.demand_percent(level) / 100
  spec cushion_units = (need.cushion * quantities.cushion_percent(level)).ceil_div(100)
  prove need.target(level) == demand_units + cushion_units
  proof shortfall_is_near(demand, demand_units, cushion, cushion_units, need.stock, let_go)
  proof floats.ceil_is_exact(shortfall, need.target(level) - need.stock - let_go, need.case_size)
  to_count(if wanted < F64(@full_cases[i]) { wanted } else { F64(@full_cases[i]) })
}

proof fn shortfall_is_near(x: F64, a: Int, y: F64, b: Int, stock: Count, let_go: Count) {
  require 0 <= a <= max_count, 0 <= b <= max_count, x == F64(a), y == F64(b)
  claim floats.is_near(x + y - F64(stock) - F64(let_go), a + b - stock - let_go)
}

inline fn floor_percent(units: i32, percent: Percent) -> F64 {
  claim result == F64((units * percent).floor_div(100))

  proof floats.floor_is_exact(F64(units) * F64(percent), units * percent, 100)
  floor_times(F64(units) * F64(percent), 0.01)
}

inline fn ceil_percent(units: i32, percent: Percent) -> F64 {
  claim result == F64((units * percent).ceil_div(100))

  proof floats.ceil_is_exact(F64(units) * F64(percent), units * percent, 100)
  ceil_times(F64(units) * F64(percent), 0.01)
}
