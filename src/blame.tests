import ./openings { no_suppliers_file }
import ./suppliers { OpeningOrder, Supplier, Turn }

const first_turn = Turn { level: 1, batch: 0, row: 0 }

const every_kind = Openings {
  suppliers: [
    Supplier { kind: :unconditional, full_cost: 100 },
    Supplier { kind: :charge_only(first_turn), charge: 5, full_cost: 100 },
    Supplier {
      kind: :with_minimum(OpeningOrder { cost: 40, due: first_turn }),
      minimum: 40,
      full_cost: 100,
    },
    Supplier { kind: :out_of_reach, minimum: 900, full_cost: 100 },
    Supplier { kind: :out_of_reach, minimum: 900, full_cost: 0 },
  ],
  due_levels: [0, 0, 1, 0, 0],
  batches: [],
}

fn plan_with(is_closed: [Bool]) -> Plan {
  Plan { level: 0, cases: [], spent: 0, full_cost: 0, is_closed }
}

test "a supplier is held back if it's closed, has a minimum and is needed" {
  expect held_back(plan_with([false, true, true, true, true]), every_kind) == [2, 3]
  expect held_back(plan_with([false, false, false, true, true]), every_kind) == [3]
}

test "a minimum is only blamed if it's out of reach" {
  expect List.filled_by(4, rank => cause(every_kind, rank)) == [:budget, :budget, :budget, :minimum]
  expect cause(no_suppliers_file, 0) == :budget
}
