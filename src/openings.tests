import ./items { Policy }
import ./plain

// The items are all from supplier A, which has these terms.
fn find_for(rows: Str, minimum: Str, charge: Str = "") -> Openings {
  policy = Policy { safety_factor: 100, review_days: 1, top_up_days: 7 }
  stock = catalog.read(:bytes(concat([plain.header, rows])), policy)
  file = "supplier,minimum_order,delivery_charge\nA,{minimum},{charge}"
  find(stock, supplier_file.read(:bytes(copy file.bytes)))
}

fn parts(found: Openings) -> List<Count> {
  some([batch]) = found.batches else panic("these files fit in one batch")
  batch.parts
}

fn due_at(level: ExtendedLevel, row: Size, cost: Size) -> Kind {
  :with_minimum(OpeningOrder { cost, due: Turn { level, batch: 0, row } })
}

// Each level adds two cases of each, at 1.00 a case.
const three_alike = "a,A,0,0,200,200,0,,1,1\nb,A,0,0,200,200,0,,1,1\nc,A,0,0,200,200,0,,1,1"

test "it stops at the first case that reaches the minimum, and below 100% is due in that turn" {
  found = find_for(three_alike, each("8.01", "9"))
  expect parts(found) == [4, 3, 2]
  expect found.suppliers[0].kind == due_at(2, 1, 900)
}

test "from 100% of demand, it's due in the first turn that wants a case" {
  expect find_for(three_alike, "594").suppliers[0].kind == due_at(99, 2, 59_400)
  expect find_for(three_alike, "600").suppliers[0].kind == due_at(100, 0, 60_000)

  // These want their first cases at 51%, 21% and 21% of their cushions.
  rows = "a,A,150,0,100,100,0,,1,1\nb,A,120,0,100,100,0,,1,1\nc,A,120,0,100,100,0,,1,1"
  expect find_for(rows, "300").suppliers[0].kind == due_at(121, 1, 30_000)
}

test "top-ups only start once the full orders miss the minimum" {
  expect parts(find_for(three_alike, "1200")) == [400, 400, 400]
  expect parts(find_for(three_alike, "1200.01")) == [401, 400, 400]
}

test "a minimum that the last top-up day misses is out of reach" {
  expect find_for(three_alike, "5400").suppliers[0].kind == due_at(100, 0, 540_000)
  expect find_for(three_alike, "5400.01").suppliers
    == [Supplier { kind: :out_of_reach, minimum: 540_001, full_cost: 120_000 }]
}

test "a supplier with no minimum needs no opening order" {
  found = find_for(three_alike, "0")
  expect parts(found) == [0, 0, 0] and found.suppliers[0].kind is :unconditional
}

test "a charge adds to an opening order's cost, and doesn't help to reach the minimum" {
  found = find_for(three_alike, "9", "5")
  expect parts(found) == [4, 3, 2]
  expect found.suppliers[0].kind == due_at(2, 1, 1400)
  expect find_for(three_alike, "5400.01", "5").suppliers[0].kind is :out_of_reach
}

test "a charge with no minimum is due in the first turn that wants a case, if there is one" {
  // These want their first cases at 51% of the cushion, and at 31% and 31% of demand.
  rows = "a,A,150,0,100,100,0,,1,1\nb,A,30,0,100,0,0,,1,1\nc,A,30,0,100,0,0,,1,1"
  found = find_for(rows, "", "5")
  expect parts(found) == [0, 0, 0] and found.suppliers[0].cost_to_open() == 500
  expect found.suppliers[0].kind == :charge_only(Turn { level: 31, batch: 0, row: 1 })
  expect find_for(three_alike, "", "5").suppliers[0].kind
    == :charge_only(Turn { level: 1, batch: 0, row: 0 })

  spoils = find_for("a,A,0,0,10,0,1,1,24,30", "", "5").suppliers[0]
  expect spoils.kind is :charge_only(none)
}
