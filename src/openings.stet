// Finds each supplier's kind. For one with a minimum, that takes its opening order, which is the
// first on the way up through the levels that reaches the minimum, and the turn when it's due.
//
// A supplier's items lie all over the file, so each pass through the items serves every supplier.
part opening_rules, proofs/openings

import parallel
import ./catalog { Catalog }
import ./needs { Needs }
import ./quantities { Count, Level, demand_level, full_level }
import ./supplier_file { Amount, Terms }
import ./suppliers { Kind, OpeningOrder, Supplier, Turn }
import ./top_ups { ExtendedLevel, last_level }

pub data Openings {
  suppliers: List<Supplier>,        // by rank
  due_levels: List<ExtendedLevel>,  // their opening orders' levels, or 0, to test with no branch
  batches: List<Batch>?,            // in the catalog's order, or none with no suppliers file
}

pub data Batch {
  ranks: List<u32>,    // each item's supplier
  parts: List<Count>,  // each item's part of the opening order, or of the try for one
}

// With no suppliers file, every supplier is open and has no charge, so nothing is stored for them.
pub const no_suppliers_file = Openings { suppliers: [], due_levels: [], batches: none }

// A branch on this is only ever for speed. One that's needed comes from `batches` being optional.
pub inline fn Openings.has_suppliers_file(self) -> Bool { @batches is not none }

// Returns none if there's no suppliers file.
pub inline fn Openings.batch(self, b: Size) -> read Batch? {
  batches = try @batches
  batches[b]
}

// There are no charges without a suppliers file.
pub inline fn Openings.charge(self, supplier: Int) -> Amount {
  @suppliers.get(supplier)?.charge else 0
}

// Which suppliers are still closed when a level reaches this batch, if nothing has been refused.
pub fn Openings.closed_at(self, level: ExtendedLevel, batch: Size) -> List<Bool> {
  claim result == @closed_before(level, batch, 0)

  @suppliers.map(supplier => supplier.is_closed_at(level, batch))
}

// What it cost to open the suppliers that aren't closed.
pub fn Openings.cost(self, is_closed: [Bool]) -> i128 {
  claim result == @paid(is_closed)

  var total: i128 = 0
  for s, supplier in @suppliers {
    if not is_closed[s] and supplier.cost_to_open() is some(cost) { total += cost }
  }

  total
}

pub fn find(catalog: Catalog, listed: Terms) -> Openings {
  claim result.are_for(catalog) and result.have_terms(catalog, listed)

  minimums =
    List.filled_by(catalog.supplier_count(), s => listed.minimum(catalog.supplier_name(s).bytes()))
  charges =
    List.filled_by(catalog.supplier_count(), s => listed.charge(catalog.supplier_name(s).bytes()))
  last_cases = find_last_cases(catalog, minimums, find_short_levels(catalog, minimums))
  first_turns = find_first_turns(
    catalog,
    List.filled_by(minimums.size, s => lowest_level(minimums[s], charges[s])),
  )
  full_costs = costs_at(catalog, List.filled(minimums.size, ExtendedLevel(full_level)))
  suppliers = List.filled_by(minimums.size, s => Supplier {
    kind: kind_for(minimums[s], charges[s], last_cases[s], first_turns[s]),
    minimum: minimums[s],
    charge: charges[s],
    full_cost: full_costs[s],
  })

  found = Openings {
    due_levels: suppliers.map(supplier => due_level(supplier)),
    suppliers,
    batches: parallel.filled_by(catalog.needs.size, b => Batch {
      ranks: ranks_in(catalog, b),
      parts: parts_in(catalog, minimums, last_cases, b),
    }),
  }

  proof all_are_sound(found, catalog, last_cases, first_turns)
  found
}

fn due_level(supplier: Supplier) -> ExtendedLevel {
  if supplier.kind is :with_minimum(order) { order.due.level } else { 0 }
}

// Returns what each supplier's items cost at that supplier's level.
fn costs_at(catalog: Catalog, levels: [ExtendedLevel]) -> List<i128> {
  claim result.size == levels.size
  claim every s, cost in result { cost == supplier_cost(catalog, s, levels[s]) }

  var costs = List.filled(levels.size, i128(0))
  for b, needs in catalog.needs {
    for row in 0..needs.count() {
      invariant every k, cost in costs { cost == cost_before(catalog, k, levels[k], b, row) }

      s = catalog.supplier(b, row)
      costs[s] += Int(catalog.cases(b, row, levels[s])) * needs.price(row)
    }
  }

  costs
}

// Returns the last level at which each supplier's items miss its minimum, or 0 if it has none.
fn find_short_levels(catalog: Catalog, minimums: [Amount]) -> List<ExtendedLevel> {
  claim result.size == minimums.size
  claim every s, level in result { is_short_level(catalog, s, minimums[s], level, 1) }

  proof level_zero_is_free(catalog, catalog.needs.size, 0)
  var levels = List.filled(minimums.size, ExtendedLevel(0))
  for bit in reverse 0..Int(last_level).bit_width() {
    invariant every s, level in levels { is_short_level(catalog, s, minimums[s], level, 1 << bit) }

    tried = levels.map(level => ExtendedLevel(min(level + (1 << bit), last_level)))
    costs = costs_at(catalog, tried)
    levels =
      List.filled_by(levels.size, s => if costs[s] < minimums[s] { tried[s] } else { levels[s] })
  }

  levels
}

// The case that brings a supplier to its minimum, with that item's order and the total by then.
data LastCase { turn: Turn, cases: Count, total: Size }

// Goes through the level after each supplier's short one.
fn find_last_cases(
  catalog: Catalog,
  minimums: [Amount],
  short_levels: [ExtendedLevel],
) -> List<LastCase?> {
  proved require short_levels.size == minimums.size
  proved require every s, level in short_levels {
    is_short_level(catalog, s, minimums[s], level, 1)
  }

  claim result.size == minimums.size
  claim every s, last in result { is_last_case(catalog, s, minimums[s], last) }

  var totals = costs_at(catalog, short_levels)
  var found: List<LastCase?> = List.filled(minimums.size, none)
  for b, needs in catalog.needs {
    for row in 0..needs.count() {
      invariant every k, last in found {
        is_on_track(catalog, k, minimums[k], short_levels[k], totals[k], last, b, row)
      }

      s = catalog.supplier(b, row)
      if totals[s] >= minimums[s] or short_levels[s] == last_level { continue }
      (level, price) = (short_levels[s] + 1, needs.price(row))
      had = catalog.cases(b, row, level - 1)
      missing = minimums[s] - Int(totals[s])
      extra = min(Int(catalog.cases(b, row, level)) - had, missing.ceil_div(price))
      totals[s] += extra * price
      if totals[s] >= minimums[s] {
        turn = Turn { level, batch: b, row }
        found[s] = LastCase { turn, cases: i32(had + extra), total: Int(totals[s]) }
      }
    }
  }

  found
}

fn has_only_charge(minimum: Amount, charge: Amount) -> Bool { minimum == 0 and charge > 0 }

// A first turn is looked for from 100% of demand upward, but a charge alone can be paid at any
// level.
fn lowest_level(minimum: Amount, charge: Amount) -> Level {
  if has_only_charge(minimum, charge) { 1 } else { demand_level }
}

// Returns the first turn, from its lowest level upward, in which each supplier's items want a case.
fn find_first_turns(catalog: Catalog, lowest: [Level]) -> List<Turn?> {
  require lowest.size == catalog.supplier_count()
  claim result.size == catalog.supplier_count()
  claim every s, turn in result {
    is_first_turn(catalog, s, lowest[s], turn, catalog.needs.size, 0)
  }

  var found: List<Turn?> = List.filled(catalog.supplier_count(), none)
  for b, needs in catalog.needs {
    for row in 0..needs.count() {
      invariant every k, turn in found { is_first_turn(catalog, k, lowest[k], turn, b, row) }

      s = catalog.supplier(b, row)
      found[s] = first_turn_with(catalog, lowest[s], found[s], b, row)
    }
  }

  found
}

// Returns a supplier's first turn, once one more of its items has been considered.
fn first_turn_with(catalog: Catalog, lowest: Level, so_far: Turn?, b: Size, row: Size) -> Turn? {
  proved require is_item(catalog.needs, b, row)
  proved require is_first_turn(catalog, catalog.rank(b, row), lowest, so_far, b, row)
  claim is_first_turn(catalog, catalog.rank(b, row), lowest, result, b, row + 1)

  // An item that wants nothing at the latest useful level wants nothing before it either.
  proof catalog.higher_levels_want_no_less(b, row)
  latest = if so_far is some(turn) { turn.level - 1 } else { full_level }
  if latest < lowest or catalog.cases(b, row, latest) == 0 { return so_far }
  var level: Level = lowest
  while catalog.cases(b, row, level) == 0 { level += 1 }

  Turn { level, batch: b, row }
}

fn kind_for(minimum: Amount, charge: Amount, last_case: LastCase?, first_turn: Turn?) -> Kind {
  claim is_kind_for(result, minimum, charge, last_case, first_turn)

  if has_only_charge(minimum, charge) { return :charge_only(first_turn) }
  if minimum == 0 { return :unconditional }
  last = last_case else return :out_of_reach
  due = if last.turn.level < demand_level {
    last.turn
  } else {
    first_turn else panic("an item that's in an opening order has a full order")
  }

  :with_minimum(OpeningOrder { cost: last.total + charge, due })
}

fn ranks_in(catalog: Catalog, b: Size) -> List<u32> {
  require b < catalog.needs.size
  claim result.size == catalog.needs[b].count()
  claim every row, rank in result { rank == catalog.rank(b, row) }

  List.filled_by(catalog.needs[b].count(), row => u32(catalog.supplier(b, row)))
}

fn parts_in(catalog: Catalog, minimums: [Amount], last_cases: [LastCase?], b: Size) -> List<Count> {
  require b < catalog.needs.size, last_cases.size == minimums.size
  claim result.size == catalog.needs[b].count()
  claim every row, cases in result {
    s = catalog.rank(b, row)
    0 <= s < minimums.size and cases == opening_part(catalog, minimums[s], last_cases[s], b, row)
  }

  List.filled_by(catalog.needs[b].count(), row => {
    s = catalog.supplier(b, row)
    item_cases(catalog, minimums[s], last_cases[s], b, row)
  })
}

// The items before the last case have had their turn at its level, and those after it haven't.
inline fn item_cases(
  catalog: Catalog,
  minimum: Amount,
  last_case: LastCase?,
  b: Size,
  row: Size,
) -> Count {
  if minimum == 0 { return 0 }
  last = last_case else return catalog.cases(b, row, last_level)
  level = last.turn.level
  if last.turn.batch == b and last.turn.row == row { return last.cases }
  catalog.cases(b, row, if last.turn.is_before(level, b, row) { level - 1 } else { level })
}
