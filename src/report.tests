import system { FakeStdout }
import ./items { Policy }
import ./plain
import ./supplier_file

with Stdout = FakeStdout.new()

// Does what main does before it writes the report. With no terms, there's no suppliers file.
fn prepare(
  file: Str,
  settings: plain.Settings,
  terms: plain.Terms? = none,
  batch_bytes: Size = 1000,
) -> (Catalog, Openings, Plan) {
  policy = Policy {
    safety_factor: settings.safety_factor,
    review_days: settings.review_days,
    top_up_days: terms?.top_up_days else 0,
  }

  stock = catalog.read(:bytes(copy file.bytes), policy, batch_bytes)
  found = match terms {
    some(listed) => openings.find(stock, supplier_file.read(:bytes(copy listed.file().bytes)))
    none => no_suppliers_file
  }

  plan = budget.plan(stock.needs, settings.budget, found)
  (stock, found, plan)
}

// Each is one less than the size that it stands for.
data Sizes { batch_bytes: u8, piece_lines: plain.Small }

fn expect_plain_report(
  rows: [plain.Row],
  settings: plain.Settings,
  terms: plain.Terms?,
  sizes: Sizes,
) {
  (stock, found, plan) = prepare(plain.file(rows), settings, terms, Int(sizes.batch_bytes) + 1)
  write(stock, plan, settings.budget, found, sizes.piece_lines + 1)
  expect Stdout.out == plain.report(rows, settings, terms else plain.Terms {}).bytes
}

test "the report is the plain version's, wherever batches and pieces are cut" (
  rows: List<plain.Row>,
  settings: plain.Settings,
  sizes: Sizes,
) {
  expect_plain_report(rows, settings, none, sizes)
}

test "with minimums too, the report is the plain version's" (
  rows: List<plain.Row>,
  drawn: plain.Settings,
  percentages: plain.Percentages,
  sizes: Sizes,
) {
  (settings, minimums) = percentages.applied(rows, drawn)
  expect_plain_report(rows, settings, minimums, sizes)
}

test "with charges too, the report is the plain version's" (
  rows: List<plain.Row>,
  drawn: plain.Settings,
  percentages: plain.Percentages,
  charges: plain.Charges,
  sizes: Sizes,
) {
  (settings, minimums) = percentages.applied(rows, drawn)
  expect_plain_report(rows, settings, charges.applied(minimums), sizes)
}

test "charges change no order, if the budget pays for them on top" (
  rows: List<plain.Row>,
  drawn: plain.Settings,
  percentages: plain.Percentages,
  charges: plain.Charges,
  batch_bytes: u8,
) {
  (settings, minimums) = percentages.applied(rows, drawn)

  // Small charges are likelier to fit in what a tight budget leaves.
  divisor = each(1, 50)
  drawn_terms = charges.applied(minimums)
  terms = plain.Terms { ..drawn_terms, charges: drawn_terms.charges.map(cents => cents / divisor) }
  no_charges = plain.Terms { ..terms, charges: [0, 0, 0, 0, 0] }
  (_, _, free) = prepare(plain.file(rows), settings, no_charges, Int(batch_bytes) + 1)
  (stock, found, plan) = prepare(plain.file(rows), settings, terms, Int(batch_bytes) + 1)

  sorted = orders.sort(stock, free)
  var total = Int(free.spent)
  for s, supplier in found.suppliers {
    if sorted.cost(s) > 0 { total += supplier.charge }
  }

  expect plan.spent <= settings.budget
  if total <= settings.budget {
    expect (plan.cases, plan.level, plan.spent) == (free.cases, free.level, total)
  }
}

// Returns the level that the summary promises, which is the full one if it mentions no cuts.
fn promised_level(report: Str) -> quantities.Level {
  (_, some(rest)) = report.cut_text("no less than ") else return full_level
  (digits, some(ending)) = rest.cut('%') else panic("the summary gives a percentage")
  percent = digits.to_int() else panic("the percentage is a number")
  if ending.starts_with(" of demand") { percent } else { demand_level + percent }
}

test "each item gets what the summary promises, or the report says why its supplier doesn't" (
  rows: List<plain.Row>,
  drawn: plain.Settings,
  percentages: plain.Percentages,
  charges: plain.Charges,
  batch_bytes: u8,
) {
  (settings, minimums) = percentages.applied(rows, drawn)
  terms = charges.applied(minimums)
  (stock, found, plan) = prepare(plain.file(rows), settings, terms, Int(batch_bytes) + 1)
  write(stock, plan, settings.budget, found)

  report = Stdout.out.utf8_lossy()
  level = promised_level(report)
  for batch, needs in stock.needs {
    for row, cases in plan.cases[batch] {
      if cases >= needs.at(row).cases(level) { continue }
      expect level == full_level or report.contains("except for suppliers that are held back")

      rank = stock.supplier(batch, row)
      name = stock.supplier_name(rank).bytes().utf8_lossy()
      held_back = report.lines().filter(line => line.starts_with("  {name}: "))
      expect held_back.size == 1
      if held_back[0].ends_with("limited by budget") and found.charge(rank) > 0 {
        expect held_back[0].contains("delivery {money(found.charge(rank))}")
      }
    }
  }
}

// Sells a day at a time, from the stock on hand while it keeps, and then from the orders. Returns
// the first day whose demand isn't met, if it's before the next delivery.
fn first_empty_day(row: plain.Row, units_ordered: Int, review_days: Int) -> Int? {
  var on_hand = row.on_hand * 1000, fresh = row.on_order * 1000
  for day in 0..row.lead_days + review_days {
    if row.shelf_days == day { on_hand = 0 }
    if row.lead_days == day { fresh += units_ordered * 1000 }
    sold = min(on_hand, row.daily_demand)
    on_hand -= sold
    fresh -= row.daily_demand - sold
    if fresh < 0 { return day }
  }

  none
}

test "the report warns of an empty shelf just when selling day by day would leave one" (
  drawn: plain.Row,
  settings: plain.Settings,
) {
  // A slower item's stock is likelier to cover its target, and to outlast its shelf life.
  row = plain.Row { ..drawn, daily_demand: drawn.daily_demand / each(1, 10) }
  (stock, _, plan) = prepare(plain.file([row]), settings)
  write(stock, plan, settings.budget)

  units_ordered = plan.spent / row.case_price * row.case_size
  day = first_empty_day(row, units_ordered, settings.review_days)
  expect Stdout.out.contains("before delivery") == (day is some(d) and d < row.lead_days)
  expect Stdout.out.contains("before the next delivery") == (day is some(d) and d >= row.lead_days)
}

// Its demand is 9 single units at a cent each, and its cushion is 9 more.
const steady = plain.Row {
  supplier: :zest,
  on_hand: 0,
  on_order: 0,
  daily_demand: 9000,
  demand_sd: 9000,
  lead_days: 0,
  shelf_days: none,
  case_size: 1,
  case_price: 1,
}

const nightly = plain.Settings { budget: 0, safety_factor: 100, review_days: 1 }

test "the summary names the cut that was made, on each side of having no cushion" {
  settings = plain.Settings { ..nightly, budget: each(0, 8, 9, 10, 17, 18) }
  (stock, _, plan) = prepare(plain.file([steady]), settings)
  write(stock, plan, settings.budget)
  expect Stdout.out == plain.report([steady], settings).bytes
}

test "pieces are written in order, whichever core finishes first" {
  rows = plain.Supplier.all.map(supplier => plain.Row { ..steady, supplier })
  settings = plain.Settings { ..nightly, budget: 60 }
  simulate(only: [], () => {
    (stock, _, plan) = prepare(plain.file(rows), settings, batch_bytes: 40)
    write(stock, plan, settings.budget, piece_lines: 1)
  })

  expect Stdout.out == plain.report(rows, settings).bytes
}

test "a name can be longer than a page's spare room, and than a block of output" {
  (long, short) = ("x".repeat(2 * block_bytes + 1), "y")
  (name, supplier) = each((long[..], short), (short, long[..]))
  (stock, _, _) = prepare(plain.header + "{name},{supplier},0,0,9,0,0,,1,10000000", nightly)
  cents = 8_000_000_000  // This is more than plain.Settings can hold.
  write(stock, budget.plan(stock.needs, cents), cents)
  expect Stdout.out == concat([
    "Ordering 1 of 1 item for 80000000.00, from a budget of 80000000.00.\n",
    "Full orders would cost 90000000.00, so targets were lowered, to no less than 99% of demand.\n",
    "\nOrder from {supplier}: 80000000.00\n  {name}: 8 cases of 1, 80000000.00\n",
    "\nAt risk: 1 item\n",
    "  {name} ({supplier}): runs out before the next delivery, 1 short of 9, limited by budget\n",
  ])
}

test "the widest line fits, wherever the page's room runs out" {
  danger = each(Danger.all)
  line = "{danger.text}, 1000000000 short of 1000000000"
  shortage = risks.Shortage { units: 1_000_000_000, target: 1_000_000_000, limit: :both }
  out_of_reach = plain.Terms { minimums: [9900, 0, 0, 0, 0] }
  (terms, cause) = each((none, "budget"), (some(out_of_reach), "supplier minimum"))
  (stock, found, _) = prepare(plain.file([steady]), nightly, terms)

  // A page grows by 4,096 bytes more than it was asked for.
  for used in 4000..=4100 {
    var page = Page()
    page.start_line(0)
    page.add("x".repeat(used))
    add_risk(edit page, stock, found, 0, 0, Risk { danger, shortage })
    expect page.finish().ends_with("  item 0 (Zest): {line}, limited by {cause} and shelf life\n")
  }
}
