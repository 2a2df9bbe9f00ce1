// Writes the plan for the buyer: a summary, the orders by supplier, the suppliers that are held
// back, and the items at risk.
import cores
import io
import parallel
import cpu/simd512
import ./blame { Cause }
import ./budget { Cents, Plan }
import ./catalog { Catalog }
import ./names { Name }
import ./openings { Openings, no_suppliers_file }
import ./order_details { Order }
import ./orders { Orders }
import ./pages { Page, Phrase, money }
import ./quantities { demand_level, full_level }
import ./risks { Danger, Limit, Risk }

// Some cores make pieces while another writes them, so the whole report is never in memory.
type Piece =
  | text(Text)
  | orders(Size, Size)  // those between two positions
  | risks(Size, Size)   // those between two batches

const usual_piece_lines = 4096

pub fn write(
  catalog: Catalog,
  plan: Plan,
  budget: Cents,
  openings: Openings = no_suppliers_file,
  piece_lines: Size = usual_piece_lines,
) {
  sorted = orders.sort(catalog, plan)
  risk_counts = parallel.filled_by(plan.cases.size, b => catalog.needs[b].risk_count(plan.cases[b]))
  held_back = blame.held_back(plan, openings)

  pieces = [Piece.text(summary(catalog, plan, sorted.count(), budget, not held_back.is_empty()))]
    + order_pieces(sorted.count(), piece_lines)
    + [Piece.text(held_back_lines(catalog, openings, held_back))]
    + [Piece.text("\nAt risk: {counted(risk_counts.sum(), "item")}\n")]
    + risk_pieces(risk_counts, piece_lines)

  rest = cores.fold(
    pieces,
    :in_order,
    List<u8>(),
    piece => match piece {
      :text(text) => copy text.bytes
      :orders(start, end) => order_lines(catalog, plan, openings, sorted, start, end)
      :risks(start, end) => risk_lines(catalog, plan, openings, start, end)
    },
    (edit held, take bytes) => write_blocks(edit held, bytes),
  )

  io.write_stdout(rest)
}

// The positions or batches that these pieces have between them, in order.
spec fn covered(pieces: [Piece]) -> [Int] {
  last = pieces.last() else return []
  earlier = covered(pieces[..pieces.size - 1])
  match last {
    :text(_) => earlier
    :orders(start, end) | :risks(start, end) => earlier + range_list(start, end)
  }
}

fn order_pieces(order_count: Size, piece_lines: Size) -> List<Piece> {
  require piece_lines > 0
  claim result.all(piece => piece is :orders(_, _))
    and covered(result) == range_list(0, order_count)

  var pieces = List<Piece>(), start: Size = 0
  while start < order_count {
    end = min(start + piece_lines, order_count)
    pieces.push(:orders(start, end))
    start = end
  }

  pieces
}

fn risk_pieces(risk_counts: [Size], piece_lines: Size) -> List<Piece> {
  claim result.all(piece => piece is :risks(_, _))
    and covered(result) == range_list(0, risk_counts.size)

  var pieces = List<Piece>(), first: Size = 0, lines = 0
  for batch, count in risk_counts {
    invariant first <= batch and covered(pieces) == range_list(0, first)

    lines += count
    if 2 * lines >= piece_lines or batch == risk_counts.size - 1 {
      pieces.push(:risks(first, batch + 1))
      (first, lines) = (batch + 1, 0)
    }
  }

  pieces
}

const block_bytes = 32 * 1024

// Writes whole blocks and holds back the rest, since the system stores those in a file faster.
fn write_blocks(edit held: List<u8>, bytes: [u8]) {
  claim if succeeds {
    io.printed() is some(written) and written + held == old held + bytes
  }

  start = min(block_bytes - held.size, bytes.size)
  held.extend(bytes[..start])
  if held.size < block_bytes { return }
  io.write_stdout(held)

  end = bytes.size - (bytes.size - start) % block_bytes
  if end > start { io.write_stdout(bytes[start..end]) }
  held.clear()
  held.extend(bytes[end..])
}

fn summary(
  catalog: Catalog,
  plan: Plan,
  order_count: Size,
  budget: Cents,
  has_held_back: Bool,
) -> Text {
  line = "Ordering {order_count} of {counted(catalog.item_count, "item")} for {money(plan.spent)}, "
    + "from a budget of {money(budget)}.\n"
  if plan.level == full_level { return line }
  exception = if has_held_back { ", except for suppliers that are held back" } else { "" }
  "{line}Full orders would cost {money(plan.full_cost)}, so {cuts(plan)}{exception}.\n"
}

// The level is only a floor, since the money that it leaves is spent too.
fn cuts(plan: Plan) -> Text {
  if plan.level >= demand_level {
    "cushions were lowered, to no less than {quantities.cushion_percent(plan.level)}%"
  } else {
    "targets were lowered, to no less than {quantities.demand_percent(plan.level)}% of demand"
  }
}

fn counted(count: Int, noun: Str) -> Text {
  if count == 1 { "1 {noun}" } else { "{count} {noun}s" }
}

fn held_back_lines(catalog: Catalog, openings: Openings, ranks: [Size]) -> Text {
  if ranks.is_empty() { return "" }
  var lines = "\nHeld back: {counted(ranks.size, "supplier")}\n"
  for rank in ranks {
    supplier = openings.suppliers[rank]
    name = catalog.supplier_name(rank).bytes().utf8_lossy()
    why = why_held_back(blame.cause(openings, rank), supplier.charge)
    lines.add("  {name}: {money(supplier.full_cost)} needed, ")
    lines.add("minimum {money(supplier.minimum)}, {why}\n")
  }

  lines
}

fn why_held_back(cause: Cause, charge: Cents) -> Text {
  match cause {
    :minimum => "too little to order"
    :budget if charge > 0 => "delivery {money(charge)}, limited by budget"
    :budget => "limited by budget"
  }
}

// The charge that follows the order at this position, which is 0 but for a supplier's last order.
spec fn charge_after(catalog: Catalog, openings: Openings, sorted: Orders, position: Int) -> Int {
  place = sorted.all().get(position) else return 0
  if sorted.is_first(position + 1) {
    openings.charge(catalog.rank(place.batch, place.row))
  } else {
    0
  }
}

spec fn charge_count(
  catalog: Catalog,
  openings: Openings,
  sorted: Orders,
  start: Int,
  end: Int,
) -> Int {
  range_list(start, end).count(at => charge_after(catalog, openings, sorted, at) > 0)
}

// A supplier's items' names lie all over memory, so each is asked for this many lines before it's
// copied, which gives it time to arrive.
const prefetch_lines = 16

simd fn order_lines(
  catalog: Catalog,
  plan: Plan,
  openings: Openings,
  sorted: Orders,
  start: Size,
  end: Size,
) -> List<u8> {
  proved require sorted.are_for(catalog, plan)

  // Each position gets one line, in order, which has that item's name, cases, price and top-up.
  claim if succeeds { add_order.calls.size == end - start }
  claim before add_order(_, order) {
    sorted.all().get(start + add_order.calls.size) is some(place)
      and order.is_for(catalog, plan, place)
      and order.name == catalog.name(place.batch, place.row)
      and order.extra_cases
        == if openings.has_suppliers_file() { order.beyond_full(catalog, place) } else { 0 }
  }

  // A heading comes just before a supplier's first order, and has that supplier's name and total,
  // with its charge.
  claim before add_heading(_, name, cost) {
    sorted.is_first(start + add_order.calls.size)
      and sorted.all().get(start + add_order.calls.size) is some(place)
      and name == catalog.supplier_name(catalog.rank(place.batch, place.row))
      and cost
        == sorted.total(catalog.rank(place.batch, place.row))
          + openings.charge(catalog.rank(place.batch, place.row))
  }

  claim if succeeds {
    add_heading.calls.size == range_list(start, end).count(at => sorted.is_first(at))
  }

  // Each charge gets one line, after its supplier's last order and before the next heading.
  claim before add_delivery(_, charge) {
    last = start + add_order.calls.size - 1
    charge == charge_after(catalog, openings, sorted, last) > 0
      and add_delivery.calls.size == charge_count(catalog, openings, sorted, start, last)
  }

  claim before add_heading(_, _, _) {
    add_delivery.calls.size
      == charge_count(catalog, openings, sorted, start, start + add_order.calls.size)
  }

  claim if succeeds {
    add_delivery.calls.size == charge_count(catalog, openings, sorted, start, end)
  }

  simd512.enable()
  found = order_details.gather(catalog, plan, openings, sorted.places(start, end))
  var page = Page(), supplier = sorted.supplier_at(start)
  for i, order in found {
    invariant add_order.calls.size == i and sorted.starts[supplier] <= start + i
    invariant add_heading.calls.size
      == range_list(start, start + i).count(at => sorted.is_first(at))
    invariant add_delivery.calls.size == charge_count(catalog, openings, sorted, start, start + i)

    if found.get(i + prefetch_lines) is some(later) { later.name.prefetch() }
    standing = sorted.standing(start + i, supplier)
    supplier = standing.supplier
    proof orders.supplier_of(catalog, plan, sorted, supplier, start + i)
    if standing.is_first {
      total = sorted.cost(supplier) + openings.charge(supplier)
      add_heading(edit page, catalog.supplier_name(supplier), total)
    }

    add_order(edit page, order)
    if standing.is_last and openings.charge(supplier) > 0 {
      add_delivery(edit page, openings.charge(supplier))
    }
  }

  page.finish()
}

inline fn add_heading(edit page: Page, supplier: Name, cost: Int) {
  page.start_line(supplier.size)
  page.add("\nOrder from ")
  page.add_name(supplier)
  page.add(": ")
  page.add_money(cost)
  page.add("\n")
}

inline fn add_delivery(edit page: Page, charge: Int) {
  page.start_line(0)
  page.add("  Delivery: ")
  page.add_money(charge)
  page.add("\n")
}

const case_phrases = [Phrase.of(" cases of "), Phrase.of(" case of ")]

inline fn add_order(edit page: Page, order: Order) {
  page.start_line(order.name.size)
  page.add("  ")
  page.add_name(order.name)
  page.add(": ")
  page.add_number(order.cases)
  page.add_phrase(case_phrases[Int(order.cases == 1)])
  page.add_number(order.case_size)
  page.add(", ")
  page.add_money(Int(order.cases) * order.case_price)
  if order.extra_cases > 0 {
    page.add(", ")
    page.add_number(order.extra_cases)
    page.add(" to reach the minimum")
  }

  page.add("\n")
}

// How many items in these batches the plain arithmetic finds at risk.
spec fn risks_in(catalog: Catalog, plan: Plan, start: Int, end: Int) -> Int {
  if not (0 <= start < end <= min(plan.cases.size, catalog.needs.size)) { return 0 }
  cases = plan.cases[end - 1]
  risks_in(catalog, plan, start, end - 1)
    + catalog.needs[end - 1].plain_risk_count(cases, cases.size)
}

simd fn risk_lines(
  catalog: Catalog,
  plan: Plan,
  openings: Openings,
  start: Size,
  end: Size,
) -> List<u8> {
  require start <= end <= plan.cases.size, plan.cases.size == catalog.needs.size

  // Each item at risk gets one line, in order, with the risk that the plan leaves for it.
  claim before add_risk(_, _, _, batch, row, risk) {
    start <= batch < end
      and plan.cases[batch].get(row) is some(cases)
      and risks.risk(catalog.needs[batch].need(row), cases) == risk
      and add_risk.calls.size
        == risks_in(catalog, plan, start, batch)
          + catalog.needs[batch].plain_risk_count(plan.cases[batch], row)
  }

  claim if succeeds { add_risk.calls.size == risks_in(catalog, plan, start, end) }

  simd512.enable()
  var page = Page()
  for batch in start..end {
    invariant add_risk.calls.size == risks_in(catalog, plan, start, batch)

    for row, cases in plan.cases[batch] {
      invariant add_risk.calls.size
        == risks_in(catalog, plan, start, batch)
          + catalog.needs[batch].plain_risk_count(plan.cases[batch], row)

      risk = risks.risk(catalog.needs[batch].at(row), cases) else continue
      add_risk(edit page, catalog, openings, batch, row, risk)
    }
  }

  page.finish()
}

const danger_phrases: List<Phrase> = Danger.all.map(danger => Phrase.of("): {danger.text}"))
const limit_phrases: List<Phrase> = Limit.all.map(limit => Phrase.of(", limited by {limit.text}"))

const out_of_reach_phrases: List<Phrase> =
  Limit.all.map(limit => Phrase.of(", limited by {limit.out_of_reach_text}"))

inline fn add_risk(
  edit page: Page,
  catalog: Catalog,
  openings: Openings,
  batch: Size,
  row: Size,
  risk: Risk,
) {
  rank = catalog.supplier(batch, row)
  supplier = catalog.supplier_name(rank)
  name = catalog.name(batch, row)
  page.start_line(name.size + supplier.size)
  page.add("  ")
  page.add_name(name)
  page.add(" (")
  page.add_name(supplier)
  page.add_phrase(danger_phrases[Int(risk.danger)])
  if risk.shortage is some(shortage) {
    page.add(", ")
    page.add_number(shortage.units)
    page.add(" short of ")
    page.add_number(shortage.target)
    match blame.cause(openings, rank) {
      :budget => page.add_phrase(limit_phrases[Int(shortage.limit)])
      :minimum => page.add_phrase(out_of_reach_phrases[Int(shortage.limit)])
    }
  }

  page.add("\n")
}
