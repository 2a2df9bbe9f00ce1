// Finds the highest level that the budget pays for in full, so that the buying can start there.
part of budget

// The budget pays for every batch at `level`, and then for the first few at the level above.
data Outlook { level: Level, raised_batches: Size, full_cost: i128 }

fn Outlook.level_for(self, batch: Size) -> Level {
  min(@level + Int(batch < @raised_batches), full_level)
}

// What the first `count` batches cost at those levels, with the opening orders and charges that are
// due by then.
spec fn Outlook.cost(self, batches: [Needs], openings: Openings, count: Size) -> Int {
  range_list(0, count).sum(b => level_cost_of_batch(batches, openings, @level_for(b), b))
    + openings.paid(openings.closed_before(@level + 1, @raised_batches, 0))
}

spec fn Outlook.fits(self, batches: [Needs], openings: Openings, budget: Cents) -> Bool {
  @raised_batches <= batches.size
    and (@level < full_level or @raised_batches == 0)
    and @cost(batches, openings, batches.size) <= budget
}

fn search(batches: [Needs], openings: Openings, budget: Cents) -> Outlook {
  proved require openings.suit(batches)
  claim is_highest_level(batches, openings, budget, result.level)
  claim result.full_cost == level_cost(batches, openings, full_level)
  claim (result.level == full_level) == (result.full_cost <= budget)
  claim result.fits(batches, openings, budget)

  var too_high = costs_at(batches, openings, full_level)
  full_cost = too_high.total
  if full_cost <= budget {
    return Outlook { level: full_level, raised_batches: 0, full_cost }
  }

  proof level_zero_is_free(batches, openings)
  var fits = Costs { level: 0, by_batch: List.filled(batches.size, 0), of_openings: 0, total: 0 }
  var latest = (full_level, full_cost), tries = 0
  while too_high.level - fits.level > 1 {
    invariant fits.level < too_high.level and fits.total <= budget < too_high.total
    invariant fits.are_true(batches, openings) and too_high.are_true(batches, openings)

    level = if tries < most_guesses {
      guess_level(batches, budget, latest, fits.level + 1, too_high.level - 1)
    } else {
      (fits.level + too_high.level) / 2
    }

    costs = costs_at(batches, openings, level)
    (latest, tries) = ((level, costs.total), tries + 1)
    if costs.total <= budget { fits = costs } else { too_high = costs }
  }

  // Money is set aside for all of the next level's opening orders, whichever batch they're due in.
  var total = fits.total - fits.of_openings + too_high.of_openings
  var outlook = Outlook { level: fits.level, raised_batches: 0, full_cost }
  for b, cost in too_high.by_batch {
    invariant outlook == Outlook { level: fits.level, raised_batches: b, full_cost }
    invariant total - too_high.of_openings
      == outlook.cost(batches, openings, batches.size)
        - openings.paid(openings.closed_before(fits.level + 1, b, 0))

    total += cost - fits.by_batch[b]
    if total > budget { break }
    proof raise_one_batch(batches, openings, outlook)
    outlook.raised_batches += 1
  }

  outlook
}

data Costs { level: Level, by_batch: List<i128>, of_openings: i128, total: i128 }

spec fn Costs.are_true(self, batches: [Needs], openings: Openings) -> Bool {
  @total == level_cost(batches, openings, @level)
    and @of_openings == openings.paid(openings.closed_before(@level + 1, 0, 0))
    and @by_batch.size == batches.size
    and every b, cost in @by_batch { cost == level_cost_of_batch(batches, openings, @level, b) }
}

fn costs_at(batches: [Needs], openings: Openings, level: Level) -> Costs {
  claim result.level == level and result.are_true(batches, openings)

  by_batch = parallel.filled_by(batches.size, b => cost_at(batches[b], openings, b, level))
  of_openings = openings.cost(openings.closed_at(level + 1, 0))
  Costs { level, total: by_batch.sum() + of_openings, by_batch, of_openings }
}

fn cost_at(needs: Needs, openings: Openings, b: Size, level: Level) -> i128 {
  claim result == asked_cost(needs, openings, b, level, needs.count())

  // This is only for speed. With no opening orders, the cost can be added up in vector lanes.
  if not openings.has_suppliers_file() { return needs.cost(level) }
  offer(needs, openings, b, level).cost
}

// A sample can mislead, so after this many guesses the search just halves its range.
const most_guesses = 4
const sample_stride = 64

// Guesses the highest level that fits, from a sample of the batches that's scaled to a known cost.
fn guess_level(
  batches: [Needs],
  budget: Cents,
  known: (Level, i128),
  low: Level,
  high: Level,
) -> Level {
  require low <= high
  claim low <= result <= high

  allowance = sample_cost(batches, known.0) * F64(budget) / F64(known.1)
  var fits = low, too_high = high + 1
  while too_high - fits > 1 {
    middle = (fits + too_high) / 2
    if sample_cost(batches, middle) <= allowance { fits = middle } else { too_high = middle }
  }

  fits
}

fn sample_cost(batches: [Needs], level: Level) -> F64 {
  var total: i128 = 0
  for b in 0..batches.size by sample_stride { total += batches[b].cost(level) }
  F64(total)
}
