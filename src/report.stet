// Writes the plan for the buyer: a summary, the orders by supplier, and the items at risk.
import parallel
import ./budget { Cents, Plan }
import ./catalog { Catalog }
import ./quantities { Count, Need, full_level }
import ./risks { Risk }

data SupplierOrder { lines: List<u8> = [], cost: Int = 0 }

// The report's lines for a run of batches. The parts are written side by side, and never joined.
data Part {
  orders: List<SupplierOrder>,
  risk_lines: List<u8> = [],
  order_count: Int = 0,
  risk_count: Int = 0,
}

const part_count = 8

pub fn write<E>(catalog: Catalog, plan: Plan, budget: Cents, add: fn([u8]) fails E) {
  parts = parallel.filled_by(part_count, index => {
    var part = Part { orders: List.filled(catalog.supplier_count(), SupplierOrder {}) }
    for b in catalog.needs.size * index / part_count
        ..catalog.needs.size * (index + 1) / part_count {
      part.add_batch(catalog, b, plan.cases[b])
    }

    part
  })

  add("Ordering {parts.sum(part => part.order_count)}")
  add(" of {counted_items(catalog.item_count)}")
  add(" for {money(plan.spent)}, from a budget of {money(budget)}.\n")
  if plan.level < full_level {
    add("Full orders would cost {money(plan.full_cost)}, so {cuts(plan)}.\n")
  }

  for supplier in 0..catalog.supplier_count() {
    cost = parts.sum(part => part.orders[supplier].cost)
    if cost == 0 { continue }
    add(concat(["\nOrder from ", catalog.supplier_name(supplier).bytes(), ": {money(cost)}\n"]))
    for part in parts { add(part.orders[supplier].lines) }
  }

  add("\nAt risk: {counted_items(parts.sum(part => part.risk_count))}\n")
  for part in parts { add(part.risk_lines) }
}

// The level is only a floor, since the money that it leaves is spent too.
fn cuts(plan: Plan) -> Text {
  if plan.level >= 100 {
    "cushions were lowered, to no less than {quantities.cushion_percent(plan.level)}%"
  } else {
    "targets were lowered, to no less than {quantities.demand_percent(plan.level)}% of demand"
  }
}

fn Part.add_batch(edit self, catalog: Catalog, batch: Size, all_cases: [Count]) {
  for row, cases in all_cases {
    need = catalog.needs[batch].at(row)
    name = catalog.name(batch, row).bytes()
    supplier = catalog.supplier(batch, row)
    if cases > 0 { @add_order(name, supplier, need, cases) }
    if risks.risk(need, cases) is some(risk) {
      @add_risk(name, catalog.supplier_name(supplier).bytes(), risk)
    }
  }
}

fn Part.add_order(edit self, name: [u8], supplier: Size, need: Need, cases: Count) {
  cost = Int(cases) * need.case_price
  @order_count += 1
  edit order = @orders[supplier]
  order.cost += cost

  edit out = order.lines
  out.extend("  ")
  out.extend(name)
  out.extend(": ")
  out.extend_number(cases, 10)
  out.extend(if cases == 1 { " case of " } else { " cases of " })
  out.extend_number(need.case_size, 10)
  out.extend(", ")
  out.extend_number(cost / 100, 10)
  out.extend(['.', '0' + u8(cost / 10 % 10), '0' + u8(cost % 10), '\n'])
}

fn Part.add_risk(edit self, name: [u8], supplier: [u8], risk: Risk) {
  @risk_count += 1

  edit out = @risk_lines
  out.extend("  ")
  out.extend(name)
  out.extend(" (")
  out.extend(supplier)
  out.extend("): ")
  out.extend(risk.danger.text)
  if risk.shortage is some(shortage) {
    out.extend(", ")
    out.extend_number(shortage.units, 10)
    out.extend(" short of ")
    out.extend_number(shortage.target, 10)
    out.extend(", limited by ")
    out.extend(shortage.limit.text)
  }

  out.push('\n')
}

fn money(cents: i128) -> Text { "{cents / 100}.{Int(cents % 100).zero_pad(2)}" }

fn counted_items(count: Int) -> Text {
  if count == 1 { "1 item" } else { "{count} items" }
}
