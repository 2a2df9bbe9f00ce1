// A slow, plain version of the whole command, written from README.md. It calls none of the
// program's code, and counts one case at a time where the program divides or searches.

pub type Small = Int where 0 <= it <= 12
pub type Rate = Int where 0 <= it <= 9000  // in thousandths

pub table Supplier | cell: Str       | text: Str {
  zest             | "Zest"          | "Zest"
  acme             | "\"Acme, Inc\"" | "Acme, Inc"
  cafe             | "Café"          | "Café"
  zes              | "Zes"           | "Zes"
  aldo             | "aldo"          | "aldo"
}

pub data Row {
  supplier: Supplier,
  on_hand: Small,
  on_order: Small,
  daily_demand: Rate,
  demand_sd: Rate,
  lead_days: Small,
  shelf_days: Small?,
  case_size: Small,
  case_price: u8,  // in cents
} where shelf_days != 0, case_size > 0, case_price > 0

pub data Settings { budget: u16, safety_factor: u8, review_days: Small } where review_days > 0

// The minimums and charges are in cents, in the order of Supplier.all.
pub data Terms {
  minimums: List<Int> = [0, 0, 0, 0, 0],
  charges: List<Int> = [0, 0, 0, 0, 0],
  top_up_days: Small = 0,
}

// Each is a percentage of the cost of full orders, so that drawn values land on both sides of it.
pub data Percentages { minimums: [u8; 5], budget: u8, top_up_days: Small }

pub fn Percentages.applied(self, rows: [Row], settings: Settings) -> (Settings, Terms) {
  full = rows.map(row => empty_order(row, settings).in_full())
  minimums = Supplier.all.map(supplier => total(full, supplier) * @minimums[Int(supplier)] / 100)
  budget = min(full.sum(order => order.cost()) * @budget / 100, u16.max_value())
  (Settings { ..settings, budget: u16(budget) }, Terms { minimums, top_up_days: @top_up_days })
}

// Many suppliers that charge have no minimum, which a drawn percentage would seldom give.
pub data Charges { cents: [u8; 5], has_minimum: [Bool; 5] }

pub fn Charges.applied(self, terms: Terms) -> Terms {
  Terms {
    ..terms,
    minimums: List.filled_by(5, s => if @has_minimum[s] { terms.minimums[s] } else { 0 }),
    charges: @cents.map(cents => Int(cents)),
  }
}

pub fn Terms.file(self) -> Text {
  var text = "supplier,minimum_order,delivery_charge\n"
  for s, supplier in Supplier.all {
    text.add("{supplier.cell},{decimal(@minimums[s], 2)},{decimal(@charges[s], 2)}\n")
  }

  text
}

fn decimal(n: Int, places: Int) -> Text {
  "{n / 10.pow(places)}.{(n % 10.pow(places)).zero_pad(places)}"
}

fn counted(n: Int, noun: Str) -> Text {
  if n == 1 { "1 {noun}" } else { "{n} {noun}s" }
}

pub fn arguments(settings: Settings) -> Text {
  "--budget {decimal(settings.budget, 2)} --safety-factor {decimal(settings.safety_factor, 2)}"
    + " --review-days {settings.review_days}"
}

pub const header = "item,supplier,on_hand,on_order,daily_demand,demand_sd,lead_days,shelf_days,"
  + "case_size,case_price\n"

pub fn file(rows: [Row]) -> Text {
  var text = copy header
  for i, row in rows {
    text.add("item {i},{row.supplier.cell},{row.on_hand},{row.on_order},")
    text.add("{decimal(row.daily_demand, 3)},{decimal(row.demand_sd, 3)},{row.lead_days},")
    if row.shelf_days is some(days) { text.add_int(days) }
    text.add(",{row.case_size},{decimal(row.case_price, 2)}\n")
  }

  text
}

data Order { row: Row, stock: Int, demand: Int, target: Int, cases: Int = 0 }

fn empty_order(row: Row, settings: Settings) -> Order {
  days = row.lead_days + settings.review_days
  var root = 0
  while (root + 1) * (root + 1) <= days * 100 * 100 { root += 1 }

  // These are in ten-millionths of a unit.
  demand = row.daily_demand * days * 10_000
  cushion = Int(settings.safety_factor) * row.demand_sd * root
  Order {
    row,
    stock: row.on_hand + row.on_order,
    demand: demand.ceil_div(10_000_000),
    target: (demand + cushion).ceil_div(10_000_000),
  }
}

fn Order.covered(self) -> Int { @stock + @cases * @row.case_size }

fn Order.cost(self) -> Int { @cases * @row.case_price }

fn total(orders: [Order], supplier: Supplier) -> Int {
  orders.sum(order => if order.row.supplier == supplier { order.cost() } else { 0 })
}

fn Order.would_sell(self, cases: Int) -> Bool {
  shelf_days = @row.shelf_days else return true
  units = cases * @row.case_size
  units * 1000 <= @row.daily_demand * shelf_days
    and (@stock + units) * 1000 <= @row.daily_demand * (@row.lead_days + shelf_days)
}

fn Order.wants_case(self, level: Int) -> Bool {
  is_needed = if level < 100 {
    2 * (@demand * level / 100 - @covered()) >= @row.case_size
  } else if level <= 200 {
    @covered() < @demand + ((@target - @demand) * (level - 100)).ceil_div(100)
  } else {
    @stock < @target and @covered() * 1000 < @target * 1000 + @row.daily_demand * (level - 200)
  }

  is_needed and @would_sell(@cases + 1)
}

fn Order.has_room_for_top_up(self, top_up_days: Int) -> Bool {
  (@covered() + @row.case_size) * 1000 <= @target * 1000 + @row.daily_demand * top_up_days
}

// An opening order, with the level and the item that its last case came at.
data Opening { orders: List<Order>, level: Int, item: Int }

fn opening_order(empty: [Order], supplier: Supplier, terms: Terms) -> Opening? {
  var orders = copy empty, missing = terms.minimums[Int(supplier)]
  if missing == 0 { return none }
  for level in 1..=200 + terms.top_up_days {
    for i in 0..orders.size {
      while orders[i].row.supplier == supplier and orders[i].wants_case(level) {
        if level > 200 and not orders[i].has_room_for_top_up(terms.top_up_days) { break }
        orders[i].cases += 1
        missing -= orders[i].row.case_price
        if missing <= 0 { return Opening { orders, level, item: i } }
      }
    }
  }

  none
}

data Outcome { orders: List<Order>, spent: Int, funded_level: Int }

fn share(empty: [Order], budget: Int, terms: Terms, openings: [Opening?]) -> Outcome {
  var orders = copy empty, spent = 0, funded_level = 200
  var is_open = terms.minimums.map(minimum => minimum == 0), was_tried = List.filled(5, false)
  var unpaid = copy terms.charges
  for level in 1..=200 {
    for i in 0..orders.size {
      supplier = orders[i].row.supplier
      s = Int(supplier)
      if not was_tried[s] and openings[s] is some(opening) {
        was_tried[s] = if opening.level < 100 {
          level == opening.level and i == opening.item
        } else {
          level >= 100 and orders[i].wants_case(level)
        }

        if was_tried[s] and spent + total(opening.orders, supplier) + unpaid[s] <= budget {
          for k, part in opening.orders { orders[k].cases += part.cases }
          spent += total(opening.orders, supplier) + unpaid[s]
          unpaid[s] = 0
          is_open[s] = true
        } else if was_tried[s] {
          funded_level = min(funded_level, level - 1)
        }
      }

      if not is_open[s] { continue }
      edit order = orders[i]
      while order.wants_case(level) and spent + order.row.case_price + unpaid[s] <= budget {
        order.cases += 1
        spent += order.row.case_price + unpaid[s]
        unpaid[s] = 0
      }

      if order.wants_case(level) { funded_level = min(funded_level, level - 1) }
    }
  }

  Outcome { orders, spent, funded_level }
}

pub fn report(rows: [Row], settings: Settings, terms: Terms = Terms {}) -> Text {
  empty = rows.map(row => empty_order(row, settings))
  openings = Supplier.all.map(supplier => opening_order(empty, supplier, terms))
  Outcome { orders, spent, funded_level } = share(empty, settings.budget, terms, openings)
  full_cost = share(empty, Int.max_value(), terms, openings).spent

  var order_lines = "", held_back = List<Text>()
  for supplier in [Supplier.acme, :cafe, :zes, :zest, :aldo] {
    charge = terms.charges[Int(supplier)]
    order_lines.add(supplier_order(orders, supplier, charge))
    needed = total(orders.map(order => order.in_full()), supplier)
    minimum = terms.minimums[Int(supplier)]
    if minimum > 0 and needed > 0 and total(orders, supplier) == 0 {
      why = if openings[Int(supplier)] is none {
        "too little to order"
      } else if charge > 0 {
        "delivery {decimal(charge, 2)}, limited by budget"
      } else {
        "limited by budget"
      }

      held_back.push(
        "  {supplier.text}: {decimal(needed, 2)} needed, minimum {decimal(minimum, 2)}, {why}\n"
      )
    }
  }

  var text = "Ordering {orders.count(order => order.cases > 0)} of "
    + "{counted(rows.size, "item")} for {decimal(spent, 2)}, "
    + "from a budget of {decimal(settings.budget, 2)}.\n"
  if full_cost > settings.budget {
    text.add("Full orders would cost {decimal(full_cost, 2)}, so ")
    text.add(
      if funded_level >= 100 {
        "cushions were lowered, to no less than {funded_level - 100}%"
      } else {
        "targets were lowered, to no less than {funded_level}% of demand"
      }
    )
    text.add(
      if held_back.is_empty() { ".\n" } else { ", except for suppliers that are held back.\n" }
    )
  }

  text.add(order_lines)
  if not held_back.is_empty() {
    text.add("\nHeld back: {counted(held_back.size, "supplier")}\n{held_back.join("")}")
  }

  var risks = List<Text>()
  for i, order in orders {
    s = Int(order.row.supplier)
    cause = if terms.minimums[s] > 0 and openings[s] is none {
      "supplier minimum"
    } else {
      "budget"
    }

    if order.risk(settings.review_days, cause) is some(risk) {
      risks.push("  item {i} ({order.row.supplier.text}): {risk}\n")
    }
  }

  "{text}\nAt risk: {counted(risks.size, "item")}\n{risks.join("")}"
}

fn Order.in_full(self) -> Order {
  var full = copy self
  while full.wants_case(200) { full.cases += 1 }
  full
}

fn supplier_order(orders: [Order], supplier: Supplier, charge: Int) -> Text {
  var lines = "", total = 0
  for i, order in orders {
    if order.row.supplier != supplier or order.cases == 0 { continue }
    cost = order.cases * order.row.case_price
    total += cost
    lines.add("  item {i}: {counted(order.cases, "case")} of {order.row.case_size}, ")
    lines.add(decimal(cost, 2))
    extra = order.cases - Order { ..order, cases: 0 }.in_full().cases
    if extra > 0 { lines.add(", {extra} to reach the minimum") }
    lines.add("\n")
  }

  if lines.is_empty() { return "" }
  if charge > 0 { lines.add("  Delivery: {decimal(charge, 2)}\n") }
  "\nOrder from {supplier.text}: {decimal(total + charge, 2)}\n{lines}"
}

fn Order.spoils_within(self, days: Int, cases: Int) -> Bool {
  shelf_days = @row.shelf_days else return false
  (@row.on_order + cases * @row.case_size) * 1000 < @row.daily_demand * (days - shelf_days)
}

fn Order.risk(self, review_days: Int, cause: Str) -> Text? {
  var limits = List<Text>()
  if @wants_case(200) { limits.push(cause) }
  if @in_full().covered() < @target { limits.push("shelf life") }
  shortage = if limits.is_empty() {
    ""
  } else {
    ", {@target - @covered()} short of {@target}, limited by {limits.join(" and ")}"
  }

  if @stock * 1000 < @row.daily_demand * @row.lead_days {
    return "runs out before delivery{shortage}"
  }

  if @spoils_within(@row.lead_days, 0) { return "stock spoils before delivery{shortage}" }
  if @covered() < @demand { return "runs out before the next delivery{shortage}" }
  if @spoils_within(@row.lead_days + review_days, @cases) {
    return "stock spoils before the next delivery{shortage}"
  }

  if @covered() < @target { return "thin cushion{shortage}" }
  none
}
