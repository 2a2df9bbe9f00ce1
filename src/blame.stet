// Decides which suppliers are held back, and whether the budget or a minimum is to blame.
import ./budget { Plan }
import ./openings { Openings }

pub type Cause = budget | minimum

// Returns why this supplier's items would get less than their full orders. A minimum is only blamed
// if no budget would reach it. With no suppliers file there are no suppliers here, and no minimums.
pub inline fn cause(openings: Openings, rank: Size) -> Cause {
  if openings.suppliers.get(rank)?.kind is some(:out_of_reach) { :minimum } else { :budget }
}

// Returns the ranks of the suppliers that have a minimum and get nothing, though their full orders
// would cost something. They're in order.
pub fn held_back(plan: Plan, openings: Openings) -> List<Size> {
  var ranks = List<Size>()
  for rank, supplier in openings.suppliers {
    if plan.is_closed[rank] and supplier.has_minimum() and supplier.full_cost > 0 {
      ranks.push(rank)
    }
  }

  ranks
}
