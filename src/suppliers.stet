// The kinds of supplier, and what it takes to open each. A supplier gets nothing while it's closed.
import ./supplier_file { Amount }
import ./top_ups { ExtendedLevel }

// One item's turn at one level.
pub data Turn { level: ExtendedLevel, batch: Size, row: Size }

pub inline fn Turn.is_before(self, level: Int, batch: Int, row: Int) -> Bool {
  @level < level or (@level == level and (@batch < batch or (@batch == batch and @row < row)))
}

// It's bought whole in the turn when it's due, or else never. Its cost includes any charge.
pub data OpeningOrder { cost: Size, due: Turn }

pub type Kind =
  // It has no minimum and no charge, so it's open from the start.
  | unconditional
  // It has no opening order, and opens in any turn that can pay for both its charge and a case. The
  // first turn that wants a case is when that would be, with enough money.
  | charge_only(first_turn: Turn?)
  // It opens when its opening order is bought.
  | with_minimum(OpeningOrder)
  // Even the last top-up day misses its minimum, so it never opens.
  | out_of_reach

pub data Supplier {
  kind: Kind,
  minimum: Amount = 0,
  charge: Amount = 0,
  full_cost: i128,  // of its items' full orders, without top-ups or the charge
}
  where match kind {
    :unconditional => minimum == 0 and charge == 0
    :charge_only(_) => minimum == 0 and charge > 0
    :with_minimum(_) | :out_of_reach => minimum > 0
  }

pub inline fn Supplier.has_minimum(self) -> Bool {
  // Other claims use this too, so a slip here would change them along with the code.
  claim result == (@minimum > 0)

  @kind is :with_minimum(_) | :out_of_reach
}

pub inline fn Supplier.starts_closed(self) -> Bool { @kind is not :unconditional }

// Returns none if it's never opened, because it's open already or can't be.
pub inline fn Supplier.cost_to_open(self) -> Size? {
  match @kind {
    :charge_only(_) => @charge
    :with_minimum(order) => order.cost
    :unconditional | :out_of_reach => none
  }
}

// Returns the turn in which it's opened, if nothing is refused for lack of money.
pub inline fn Supplier.opening_turn(self) -> Turn? {
  match @kind {
    :charge_only(first_turn) => first_turn
    :with_minimum(order) => order.due
    :unconditional | :out_of_reach => none
  }
}

pub inline fn Supplier.is_closed_at(self, level: ExtendedLevel, batch: Size) -> Bool {
  turn = @opening_turn() else return @starts_closed()
  not turn.is_before(level, batch, 0)
}
