// Spends the budget, from the level that the search found up to the full one.
part of budget

pub data Purse { left: Cents, is_closed: List<Bool> }

// Returns each item's cases beyond the opening orders, and what's left once they're bought.
fn share_budget(
  batches: [Needs],
  openings: Openings,
  budget: Cents,
  outlook: Outlook,
) -> (List<List<Count>>, Purse) {
  proved require openings.suit(batches) and outlook.fits(batches, openings, budget)
  claim is_plain(batches, openings, budget, full_level, 0, result.0, result.1)

  offers =
    parallel.filled_by(batches.size, b => offer(batches[b], openings, b, outlook.level_for(b)))
  is_closed = openings.closed_at(outlook.level + 1, outlook.raised_batches)
  var cases = List<List<Count>>(), left = budget - Int(openings.cost(is_closed))
  for b, offered in take offers {
    invariant cases.size == b and left == budget - outlook.cost(batches, openings, b)

    left -= Int(offered.cost)
    cases.push(take offered.cases)
  }

  proof start_is_plain(batches, openings, budget, outlook, cases)
  var purse = Purse { left, is_closed }
  var reached = List.filled_by(batches.size, b => outlook.level_for(b))
  spec var turns: Size = outlook.raised_batches
  for level in outlook.level + 1..full_level + 1 {
    invariant turns == if level == outlook.level + 1 { outlook.raised_batches } else { 0 }

    // Each level starts where the plain way's does.
    invariant is_plain(batches, openings, budget, level - 1, turns, cases, purse)

    // A batch is only marked as done once the money can buy nothing more for it.
    invariant every k, needs in batches {
      reached[k] == outlook.level_for(k)
        or (reached[k] == full_level and is_done(cases[k], needs, openings, k, purse))
    }

    for b, needs in batches {
      invariant is_plain(batches, openings, budget, level - 1, max(b, turns), cases, purse)
      invariant every k in 0..batches.size {
        reached[k] == outlook.level_for(k)
          or (reached[k] == full_level and is_done(cases[k], batches[k], openings, k, purse))
      }

      proof next_turn(batches, openings, budget, level - 1, b)
      if reached[b] >= level { continue }

      // This is only for speed. With no supplier to open, a turn can do nothing but buy a case.
      if not openings.has_suppliers_file() and needs.lowest_price > purse.left { continue }
      buy(needs, openings, b, level, edit cases[b], edit purse)
      if not can_buy_more(needs, openings, b, cases[b], purse) { reached[b] = full_level }
    }

    spec turns = 0
  }

  (cases, purse)
}

// Raises each order toward this level while the money lasts.
fn buy(
  needs: Needs,
  openings: Openings,
  b: Size,
  level: Level,
  edit cases: [Count],
  edit purse: Purse,
) {
  require cases.size == needs.count()
  proved require openings.has_due_levels()
  claim cases == orders_after_turn(needs, openings, b, level, old cases, old purse)
  claim purse == purse_after(needs, openings, b, level, old cases, old purse, cases.size)

  wanted = wanted_at(needs, openings, b, level)
  batch = openings.batch(b)
  for i, price in needs.prices() {
    invariant purse == purse_after(needs, openings, b, level, old cases, old purse, i)
    invariant every k in 0..i {
      cases[k] == orders_after_turn(needs, openings, b, level, old cases, old purse)[k]
    }

    if batch is some(items) {
      rank = Int(items.ranks[i])

      // Most turns do nothing, so this is easier to predict than whether a supplier is closed.
      if (wanted[i] <= cases[i]) & (openings.due_levels[rank] != level) { continue }
      if purse.is_closed[rank] {
        next_price = if wanted[i] > cases[i] { some(price) } else { none }
        turn = Turn { level, batch: b, row: i }
        if not purse.try_to_open(openings, rank, turn, next_price) { continue }
      }
    }

    var extra = max(Int(wanted[i]) - cases[i], 0)
    if extra * price > purse.left {
      extra = if price > purse.left { 0 } else { purse.left / price }
    }

    prove cases[i] + extra == raised_order(needs, openings, b, level, i, cases[i], purse)
    cases[i] += i32(extra)
    purse.left -= extra * price
  }
}

// Returns whether this turn opened a supplier that was closed.
inline fn Purse.try_to_open(
  edit self,
  openings: Openings,
  rank: Size,
  turn: Turn,
  next_price: Price?,
) -> Bool {
  proved require rank == openings.rank(turn.batch, turn.row), @is_closed.get(rank) == true
  claim self == opened(openings, turn.batch, turn.level, turn.row, next_price, old self)

  supplier = openings.suppliers[rank]
  cost: Size = match supplier.kind {
    :charge_only(_) if next_price is some(price) and price + supplier.charge <= @left =>
      supplier.charge
    :with_minimum(order) if order.cost <= @left and order.due == turn => order.cost
    else => return false
  }

  @left -= cost
  @is_closed[rank] = false
  true
}

fn can_buy_more(needs: Needs, openings: Openings, b: Size, cases: [Count], purse: Purse) -> Bool {
  claim result or is_done(cases, needs, openings, b, purse)

  batch = openings.batch(b) else return needs.can_add_case(cases, purse.left)
  for i, order in cases {
    rank = Int(batch.ranks[i])
    var left = purse.left
    if purse.is_closed[rank] {
      supplier = openings.suppliers[rank]
      match supplier.kind {
        :with_minimum(opening) if opening.cost <= left => return true
        :charge_only(_) if supplier.charge <= left => left -= supplier.charge
        else => continue
      }
    }

    if needs.price(i) <= left and order < needs.full_cases(i) - batch.parts[i] { return true }
  }

  false
}
