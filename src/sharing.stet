// How a budget is shared out, in the plainest way. This is the definition, and never runs.
//
// Starting from no orders, the level goes up a step at a time. At each step the items take turns in
// the file's order, and each buys as many of its extra cases as the remaining money pays for.
part of budget

spec data Progress { cases: List<List<Count>>, left: Int }

// Every batch has had its turn at `level`, and the first `raised` have had it at the level above.
spec fn plain_progress(batches: [Needs], budget: Cents, level: Level, raised: Size) -> Progress {
  opaque

  decreases (level, raised)
  claim result.cases.size == batches.size

  if 0 < raised <= batches.size and level < full_level {
    before = plain_progress(batches, budget, level, raised - 1)
    (needs, cases) = (batches[raised - 1], before.cases[raised - 1])
    Progress {
      cases: before.cases.with_item_at(
        raised - 1,
        orders_after_turn(needs, level + 1, cases, before.left),
      ),
      left: money_after(needs, level + 1, cases, before.left, cases.size),
    }
  } else if level > 0 {
    plain_progress(batches, budget, level - 1, batches.size)
  } else {
    Progress { cases: batches.map(needs => no_orders(needs)), left: budget }
  }
}

spec fn no_orders(needs: Needs) -> List<Count> { range_list(0, needs.count()).map(_ => Count(0)) }

spec fn orders_after_turn(needs: Needs, level: Level, cases: [Count], money: Int) -> List<Count> {
  opaque

  claim result.size == cases.size
  claim every i, order in result {
    order
      == raised_order(needs.need(i), level, cases[i], money_after(needs, level, cases, money, i))
  }

  range_list(0, cases.size).map(i => {
    left = money_after(needs, level, cases, money, i)
    raised_order(needs.need(i), level, cases.get(i) else 0, left)
  })
}

// What's left once the first `count` items of a batch have had their turns.
spec fn money_after(needs: Needs, level: Level, cases: [Count], money: Int, count: Int) -> Int {
  if not (0 < count <= cases.size) { return money }
  left = money_after(needs, level, cases, money, count - 1)
  (need, order) = (needs.need(count - 1), cases[count - 1])
  left - (raised_order(need, level, order, left) - order) * need.case_price
}

spec fn raised_order(need: Need, level: Level, order: Count, money: Int) -> Count {
  i32(max(Int(order), min(Int(need.cases(level)), order + money / need.case_price)))
}
