// Invariants and lemmas for the claims about opening orders.
part of openings

// Whether a supplier misses its minimum at this level, and not `ahead` levels later.
spec fn is_short_level(
  catalog: Catalog,
  s: Int,
  minimum: Amount,
  level: ExtendedLevel,
  ahead: Int,
) -> Bool {
  minimum == 0
    or (supplier_cost(catalog, s, level) < minimum
      and ahead > 0
      and (level + ahead > last_level or supplier_cost(catalog, s, level + ahead) >= minimum))
}

// How far the search for a supplier's last case has got, before this row of this batch.
spec fn is_on_track(
  catalog: Catalog,
  s: Int,
  minimum: Amount,
  short_level: ExtendedLevel,
  total: i128,
  found: LastCase?,
  b: Int,
  row: Int,
) -> Bool {
  if total >= minimum or short_level == last_level {
    is_last_case(catalog, s, minimum, found)
  } else {
    found is none
      and minimum > 0
      and is_short_level(catalog, s, minimum, short_level, 1)
      and total == total_before(catalog, s, short_level + 1, b, row)
  }
}

proof fn level_zero_is_free(catalog: Catalog, b: Int, row: Int) {
  decreases (b, row)
  claim every s: Int { cost_before(catalog, s, 0, b, row) == 0 }

  if is_item(catalog.needs, b, row - 1) {
    level_zero_is_free(catalog, b, row - 1)
  } else if 0 < b <= catalog.needs.size {
    level_zero_is_free(catalog, b - 1, catalog.needs[b - 1].count())
  }
}

proof fn higher_levels_cost_no_less(
  catalog: Catalog,
  s: Int,
  low: ExtendedLevel,
  high: ExtendedLevel,
  b: Int,
  row: Int,
) {
  require low <= high
  decreases (b, row)
  claim cost_before(catalog, s, low, b, row) <= cost_before(catalog, s, high, b, row)

  if is_item(catalog.needs, b, row - 1) {
    higher_levels_cost_no_less(catalog, s, low, high, b, row - 1)
  } else if 0 < b <= catalog.needs.size {
    higher_levels_cost_no_less(catalog, s, low, high, b - 1, catalog.needs[b - 1].count())
  }
}

// Whether this is the start of a batch, or just after one of its items.
pub spec fn is_place(batches: [Needs], b: Int, row: Int) -> Bool {
  (0 <= b <= batches.size and row == 0) or is_item(batches, b, row - 1)
}

spec fn Openings.has_parts(
  self,
  catalog: Catalog,
  s: Int,
  minimum: Amount,
  found: LastCase?,
) -> Bool {
  every b: Int, row: Int {
    if is_item(catalog.needs, b, row) {
      @rank(b, row) == catalog.rank(b, row)
        and (@rank(b, row) != s or @part(b, row) == opening_part(catalog, minimum, found, b, row))
    }
  }
}

proof fn parts_add_up(
  openings: Openings,
  catalog: Catalog,
  s: Int,
  minimum: Amount,
  found: LastCase?,
  b: Int,
  row: Int,
) {
  require is_last_case(catalog, s, minimum, found), openings.has_parts(catalog, s, minimum, found)
  require is_place(catalog.needs, b, row)
  decreases (b, row)

  spec cost = openings.parts_cost(catalog.needs, s, b, row)
  claim if minimum == 0 { cost == 0 }
  claim if minimum > 0 and found is some(last) {
    level = last.turn.level
    cost <= cost_before(catalog, s, level, b, row)
      and cost
        == if last.turn.is_before(level, b, row) {
          last.total
            - supplier_cost(catalog, s, level - 1)
            + cost_before(catalog, s, level - 1, b, row)
        } else {
          cost_before(catalog, s, level, b, row)
        }
  }

  if row > 0 {
    catalog.higher_levels_want_no_less(b, row - 1)
    parts_add_up(openings, catalog, s, minimum, found, b, row - 1)
  } else if b > 0 {
    parts_add_up(openings, catalog, s, minimum, found, b - 1, catalog.needs[b - 1].count())
  }
}

proof fn supplier_is_sound(
  openings: Openings,
  catalog: Catalog,
  lasts: [LastCase?],
  firsts: [Turn?],
  s: Int,
) {
  require openings.follow(catalog, lasts, firsts)
  claim openings.suit_supplier(catalog.needs, s)
  claim if 0 <= s < lasts.size and lasts[s] is some(last) {
    last.total <= supplier_cost(catalog, s, last.turn.level)
  }

  if openings.suppliers.get(s) is some(supplier) {
    parts_add_up(openings, catalog, s, supplier.minimum, lasts[s], catalog.needs.size, 0)
  }
}

proof fn turn_is_sound(
  openings: Openings,
  catalog: Catalog,
  lasts: [LastCase?],
  firsts: [Turn?],
  level: Level,
  b: Int,
  row: Int,
) {
  require openings.follow(catalog, lasts, firsts)
  claim openings.suit_turn(catalog.needs, level, b, row)

  if is_item(catalog.needs, b, row) { catalog.higher_levels_want_no_less(b, row) }
}

proof fn item_is_sound(
  openings: Openings,
  catalog: Catalog,
  lasts: [LastCase?],
  firsts: [Turn?],
  b: Int,
  row: Int,
) {
  require openings.follow(catalog, lasts, firsts)
  claim if is_item(catalog.needs, b, row) {
    openings.is_modest(catalog, b, row) and openings.is_final(catalog, b, row)
  }

  if is_item(catalog.needs, b, row) {
    s = openings.rank(b, row)
    level = if lasts[s] is some(last) { Int(last.turn.level) } else { last_level + 1 }
    catalog.higher_levels_want_no_less(b, row)
    supplier_is_sound(openings, catalog, lasts, firsts, s)
    if level > full_level {
      higher_levels_cost_no_less(catalog, s, full_level, level - 1, catalog.needs.size, 0)
    } else {
      higher_levels_cost_no_less(catalog, s, level, full_level, catalog.needs.size, 0)
    }
  }
}

proof fn all_are_sound(openings: Openings, catalog: Catalog, lasts: [LastCase?], firsts: [Turn?]) {
  require openings.follow(catalog, lasts, firsts)
  claim openings.are_for(catalog)

  prove every s: Int { openings.suit_supplier(catalog.needs, s) } by {
    supplier_is_sound(openings, catalog, lasts, firsts, s)
  }

  prove every level: Level, b: Int, row: Int {
    openings.suit_turn(catalog.needs, level, b, row)
  } by {
    turn_is_sound(openings, catalog, lasts, firsts, level, b, row)
  }

  prove every b: Int, row: Int {
    if is_item(catalog.needs, b, row) {
      openings.is_modest(catalog, b, row) and openings.is_final(catalog, b, row)
    }
  } by {
    item_is_sound(openings, catalog, lasts, firsts, b, row)
  }
}
