// Writes the plan for the buyer: a summary, the orders by supplier, and the items at risk.
import parallel
import ./budget { Cents, Plan }
import ./catalog { Catalog, Labels }
import ./lanes { Needs }
import ./quantities { Count, Need, full_level }
import ./risks { Risk }

data SupplierOrder { lines: List<u8> = [], cost: Int = 0 }

// The report's lines for a run of batches.
data Sections {
  orders: Map<List<u8>, SupplierOrder> = Map(),
  risk_lines: List<u8> = [],
  item_count: Int = 0,
  order_count: Int = 0,
  risk_count: Int = 0,
}

const parallel_parts = 8

pub fn write<E>(catalog: Catalog, plan: Plan, budget: Cents, add: fn([u8]) fails E) {
  sections = parallel.fold(
    catalog.needs.size,
    parallel_parts,
    Sections {},
    (edit part, b) => part.add_batch(catalog.labels[b], catalog.needs[b], plan.cases[b]),
    (edit part, take later) => part.join(later),
  )

  add("Ordering {sections.order_count} of {counted_items(sections.item_count)}")
  add(" for {money(plan.spent)}, from a budget of {money(budget)}.\n")
  if plan.level < full_level {
    add("Full orders would cost {money(plan.full_cost)}, so {cuts(plan)}.\n")
  }

  for supplier in sections.orders.keys().sorted() {
    order = sections.orders.get(supplier) else panic("it's one of the keys")
    add(concat(["\nOrder from ", supplier, ": {money(order.cost)}\n"]))
    add(order.lines)
  }

  add("\nAt risk: {counted_items(sections.risk_count)}\n")
  add(sections.risk_lines)
}

fn cuts(plan: Plan) -> Text {
  if plan.level >= 100 {
    "cushions were lowered to {quantities.cushion_percent(plan.level)}%"
  } else {
    "cushions were dropped and targets cut to {quantities.demand_percent(plan.level)}% of demand"
  }
}

fn Sections.add_batch(edit self, labels: Labels, needs: Needs, all_cases: [Count]) {
  @item_count += all_cases.size
  for i, cases in all_cases {
    need = needs.at(i)
    if cases > 0 {
      @add_order(labels.names.at(i), labels.suppliers.at(i), need, cases)
    }

    if risks.risk(need, cases) is some(risk) {
      @add_risk(labels.names.at(i), labels.suppliers.at(i), risk)
    }
  }
}

fn Sections.add_order(edit self, name: [u8], supplier: [u8], need: Need, cases: Count) {
  cost = Int(cases) * need.case_price
  @order_count += 1
  edit order = @orders.get_or_insert(supplier, SupplierOrder {})
  order.cost += cost

  edit out = order.lines
  out.extend("  ")
  out.extend(name)
  out.extend(": ")
  out.extend_number(cases, 10)
  out.extend(if cases == 1 { " case of " } else { " cases of " })
  out.extend_number(need.case_size, 10)
  out.extend(", ")
  out.extend_number(cost / 100, 10)
  out.extend(['.', '0' + u8(cost / 10 % 10), '0' + u8(cost % 10), '\n'])
}

fn Sections.add_risk(edit self, name: [u8], supplier: [u8], risk: Risk) {
  @risk_count += 1

  edit out = @risk_lines
  out.extend("  ")
  out.extend(name)
  out.extend(" (")
  out.extend(supplier)
  out.extend("): ")
  out.extend(risk.danger.text)
  if risk.shortage is some(shortage) {
    out.extend(", ")
    out.extend_number(shortage.units, 10)
    out.extend(" short of ")
    out.extend_number(shortage.target, 10)
    out.extend(", limited by ")
    out.extend(shortage.limit.text)
  }

  out.push('\n')
}

fn Sections.join(edit self, take later: Sections) {
  for supplier, more in later.orders {
    edit order = @orders.get_or_insert(supplier, SupplierOrder {})
    order.lines.extend(more.lines)
    order.cost += more.cost
  }

  @risk_lines.extend(later.risk_lines)
  @item_count += later.item_count
  @order_count += later.order_count
  @risk_count += later.risk_count
}

fn money(cents: i128) -> Text { "{cents / 100}.{Int(cents % 100).zero_pad(2)}" }

fn counted_items(count: Int) -> Text {
  if count == 1 { "1 item" } else { "{count} items" }
}
