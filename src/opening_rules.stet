// What makes an opening order. This is the definition, and never runs.
part of openings

pub spec fn is_item(batches: [Needs], b: Int, row: Int) -> Bool {
  0 <= b < batches.size and 0 <= row < batches[b].count()
}

// What a supplier's items cost at a level, counting only those before this row of this batch.
spec fn cost_before(catalog: Catalog, s: Int, level: ExtendedLevel, b: Int, row: Int) -> Int {
  decreases (b, row)
  claim result >= 0

  if is_item(catalog.needs, b, row - 1) {
    cost = catalog.wanted(b, row - 1, level) * catalog.needs[b].need(row - 1).case_price
    cost_before(catalog, s, level, b, row - 1)
      + if catalog.rank(b, row - 1) == s { cost } else { 0 }
  } else if 0 < b <= catalog.needs.size {
    cost_before(catalog, s, level, b - 1, catalog.needs[b - 1].count())
  } else {
    0
  }
}

pub spec fn supplier_cost(catalog: Catalog, s: Int, level: ExtendedLevel) -> Int {
  cost_before(catalog, s, level, catalog.needs.size, 0)
}

// A supplier's total at the start of a turn, if its items are raised with no budget.
spec fn total_before(catalog: Catalog, s: Int, level: ExtendedLevel, b: Int, row: Int) -> Int {
  if level == 0 { return 0 }
  supplier_cost(catalog, s, level - 1)
    + cost_before(catalog, s, level, b, row)
    - cost_before(catalog, s, level - 1, b, row)
}

// Whether this is the first case that brings the total to the minimum, or else there's none.
spec fn is_last_case(catalog: Catalog, s: Int, minimum: Amount, found: LastCase?) -> Bool {
  last = found else return minimum == 0 or supplier_cost(catalog, s, last_level) < minimum
  Turn { level, batch, row } = last.turn
  if not (level > 0 and is_item(catalog.needs, batch, row)) { return false }
  had = catalog.wanted(batch, row, level - 1)
  price = catalog.needs[batch].need(row).case_price
  catalog.rank(batch, row) == s
    and supplier_cost(catalog, s, level - 1) < minimum
    and had < last.cases <= catalog.wanted(batch, row, level)
    and last.total == total_before(catalog, s, level, batch, row) + (last.cases - had) * price
    and last.total - price < minimum <= last.total
}

// Whether one of a supplier's items wants a case in this turn, from the lowest level upward.
spec fn wants_case(
  catalog: Catalog,
  s: Int,
  lowest: Int,
  level: ExtendedLevel,
  b: Int,
  row: Int,
) -> Bool {
  lowest <= level <= full_level
    and is_item(catalog.needs, b, row)
    and catalog.rank(b, row) == s
    and catalog.wanted(b, row, level) > 0
}

// Whether that's the first such turn, among the items before this row of this batch.
spec fn is_first_turn(
  catalog: Catalog,
  s: Int,
  lowest: Int,
  found: Turn?,
  b: Int,
  row: Int,
) -> Bool {
  (if found is some(turn) {
    wants_case(catalog, s, lowest, turn.level, turn.batch, turn.row)
      and turn.is_before(turn.level, b, row)
  } else {
    true
  })
    and every k: Int, i: Int, level: ExtendedLevel {
      if wants_case(catalog, s, lowest, level, k, i) and (k < b or (k == b and i < row)) {
        found is some(first) and first.is_before(level, k, i + 1)
      }
    }
}

// An item's part of its supplier's opening order, or all that it can order if that's out of reach.
spec fn opening_part(
  catalog: Catalog,
  minimum: Amount,
  found: LastCase?,
  b: Int,
  row: Int,
) -> Count {
  if minimum == 0 { return 0 }
  last = found else return catalog.wanted(b, row, last_level)
  if b < last.turn.batch or (b == last.turn.batch and row < last.turn.row) {
    catalog.wanted(b, row, last.turn.level)
  } else if b == last.turn.batch and row == last.turn.row {
    last.cases
  } else {
    catalog.wanted(b, row, max(last.turn.level - 1, 0))
  }
}

spec fn is_kind_for(
  kind: Kind,
  minimum: Amount,
  charge: Amount,
  found: LastCase?,
  first: Turn?,
) -> Bool {
  match kind {
    :unconditional => minimum == 0 and charge == 0
    :charge_only(turn) => minimum == 0 and charge > 0 and turn == first
    :out_of_reach => minimum > 0 and found is none
    :with_minimum(order) => minimum > 0
      and found is some(last)
      and order.cost == last.total + charge
      and if last.turn.level < demand_level { order.due == last.turn } else { first == order.due }
  }
}

// Whether these are the opening orders for their terms, with these last cases and first turns.
spec fn Openings.follow(self, catalog: Catalog, lasts: [LastCase?], firsts: [Turn?]) -> Bool {
  lasts.size == @suppliers.size
    and firsts.size == @suppliers.size
    and @due_levels.size == @suppliers.size
    and @has_due_levels()
    and (every s, supplier in @suppliers {
      (minimum, charge) = (supplier.minimum, supplier.charge)
      is_last_case(catalog, s, minimum, lasts[s])
        and is_first_turn(
          catalog,
          s,
          lowest_level(minimum, charge),
          firsts[s],
          catalog.needs.size,
          0,
        )
        and is_kind_for(supplier.kind, minimum, charge, lasts[s], firsts[s])
    })
    and every b: Int, row: Int {
      s = @rank(b, row)
      if is_item(catalog.needs, b, row) {
        s == catalog.rank(b, row)
          and 0 <= s < @suppliers.size
          and @part(b, row) == opening_part(catalog, @suppliers[s].minimum, lasts[s], b, row)
      }
    }
}

// The rest is what the budget and the buyer rely on, which follows from that.

// An item's supplier, or -1 if there's no suppliers file.
pub spec fn Openings.rank(self, b: Int, row: Int) -> Int {
  rank = @batches?.get(b)?.ranks.get(row) else return -1
  rank
}

pub spec fn Openings.part(self, b: Int, row: Int) -> Count {
  @batches?.get(b)?.parts.get(row) else 0
}

// What's paid to open a supplier in this turn, if nothing has been refused.
pub spec fn Openings.due_in(self, level: Int, b: Int, row: Int) -> Size? {
  supplier = @suppliers.get(@rank(b, row)) else return none
  due = supplier.opening_turn() else return none
  if due.level == level and due.batch == b and due.row == row {
    supplier.cost_to_open()
  } else {
    none
  }
}

// Which suppliers are still closed at the start of a turn, if nothing has been refused.
pub spec fn Openings.closed_before(self, level: Int, b: Int, row: Int) -> List<Bool> {
  opaque

  claim result.size == @suppliers.size
  claim every s, is_closed in result { is_closed == is_closed_before(@suppliers[s], level, b, row) }

  @suppliers.map(supplier => is_closed_before(supplier, level, b, row))
}

spec fn is_closed_before(supplier: Supplier, level: Int, b: Int, row: Int) -> Bool {
  due = supplier.opening_turn() else return supplier.starts_closed()
  due.level > level
    or (due.level == level and (due.batch > b or (due.batch == b and due.row >= row)))
}

// What it cost to open the suppliers that aren't closed.
pub spec fn Openings.paid(self, is_closed: [Bool]) -> Int {
  claim result >= 0

  range_list(0, @suppliers.size).sum(s => @paid_to(s, is_closed))
}

pub spec fn Openings.paid_to(self, s: Int, is_closed: [Bool]) -> Int {
  claim result >= 0

  supplier = @suppliers.get(s) else return 0
  if is_closed.get(s) == true { 0 } else { supplier.cost_to_open() else 0 }
}

// What the charges come to, but for the suppliers that are closed.
pub spec fn Openings.charged(self, is_closed: [Bool]) -> Int {
  range_list(0, @suppliers.size).sum(s => @charged_by(s, is_closed))
}

pub spec fn Openings.charged_by(self, s: Int, is_closed: [Bool]) -> Int {
  if is_closed.get(s) == true { 0 } else { @charge(s) }
}

pub spec fn Openings.has_minimum(self, s: Int) -> Bool {
  @suppliers.get(s) is some(supplier) and supplier.has_minimum()
}

// What a supplier's items' parts cost, counting only those before this row of this batch.
pub spec fn Openings.parts_cost(self, batches: [Needs], s: Int, b: Int, row: Int) -> Int {
  decreases (b, row)

  if is_item(batches, b, row - 1) {
    cost = @part(b, row - 1) * batches[b].need(row - 1).case_price
    @parts_cost(batches, s, b, row - 1) + if @rank(b, row - 1) == s { cost } else { 0 }
  } else if 0 < b <= batches.size {
    @parts_cost(batches, s, b - 1, batches[b - 1].count())
  } else {
    0
  }
}

// An opening order costs its parts and the charge, meets the minimum by its parts alone, and is due
// in one of its own turns. With only a charge, the first turn is one of its own that wants a case.
pub spec fn Openings.suit_supplier(self, batches: [Needs], s: Int) -> Bool {
  supplier = @suppliers.get(s) else return true
  cost = @parts_cost(batches, s, batches.size, 0)
  match supplier.kind {
    :unconditional | :charge_only(none) => cost == 0
    :charge_only(some(turn)) => cost == 0
      and @is_turn_of(batches, s, turn)
      and batches[turn.batch].need(turn.row).cases(turn.level) > 0
    :with_minimum(order) => order.cost == cost + supplier.charge
      and cost >= supplier.minimum
      and @is_turn_of(batches, s, order.due)
    :out_of_reach => true
  }
}

spec fn Openings.is_turn_of(self, batches: [Needs], s: Int, turn: Turn) -> Bool {
  0 < turn.level <= full_level
    and is_item(batches, turn.batch, turn.row)
    and @rank(turn.batch, turn.row) == s
}

// Until a supplier is due to open, no level asks for more than an item's part. With no minimum,
// there are no parts.
pub spec fn Openings.suit_turn(self, batches: [Needs], level: Level, b: Int, row: Int) -> Bool {
  if not is_item(batches, b, row) { return true }
  supplier = @suppliers.get(@rank(b, row)) else return @part(b, row) == 0
  (not is_closed_before(supplier, level, b, row + 1)
      or batches[b].need(row).cases(level) <= @part(b, row))
    and (supplier.has_minimum() or @part(b, row) == 0)
}

pub spec fn Openings.has_due_levels(self) -> Bool {
  every s, supplier in @suppliers {
    @due_levels.get(s) == if supplier.kind is :with_minimum(order) { order.due.level } else { 0 }
  }
}

pub spec fn Openings.suit(self, batches: [Needs]) -> Bool {
  @has_due_levels()
    and (every s: Int { @suit_supplier(batches, s) })
    and every level: Level, b: Int, row: Int { @suit_turn(batches, level, b, row) }
}

// A part is within the last top-up day, and only exceeds the full order if those miss the minimum.
pub spec fn Openings.is_modest(self, catalog: Catalog, b: Int, row: Int) -> Bool {
  s = catalog.rank(b, row)
  @rank(b, row) == s
    and @suppliers.get(s) is some(supplier)
    and @part(b, row) <= catalog.wanted(b, row, last_level)
    and (@part(b, row) <= catalog.wanted(b, row, full_level)
      or supplier_cost(catalog, s, full_level) < supplier.minimum)
}

// A topped-up opening order has all the full orders in it, so no level adds to it.
pub spec fn Openings.is_final(self, catalog: Catalog, b: Int, row: Int) -> Bool {
  s = catalog.rank(b, row)
  @suppliers.get(s) is some(supplier)
    and (supplier_cost(catalog, s, full_level) >= supplier.minimum
      or @part(b, row) >= catalog.wanted(b, row, full_level))
}

pub spec fn Openings.are_for(self, catalog: Catalog) -> Bool {
  @suit(catalog.needs) and every b: Int, row: Int {
    if is_item(catalog.needs, b, row) { @is_modest(catalog, b, row) and @is_final(catalog, b, row) }
  }
}

// Each supplier has its own terms, and its minimum is only out of reach if every top-up misses it.
pub spec fn Openings.have_terms(self, catalog: Catalog, listed: Terms) -> Bool {
  @suppliers.size == catalog.supplier_count() and every s, supplier in @suppliers {
    supplier.minimum == listed.minimum(catalog.supplier_name(s).bytes())
      and supplier.charge == listed.charge(catalog.supplier_name(s).bytes())
      and supplier.full_cost == supplier_cost(catalog, s, full_level)
      and (supplier.kind is not :out_of_reach
        or supplier_cost(catalog, s, last_level) < supplier.minimum)
  }
}
