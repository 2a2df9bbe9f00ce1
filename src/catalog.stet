// Turns a whole stock file into batches of assessed items, on all cores. Only the items that are
// short of stock, or will be once it spoils, are kept, since the report names no others.
import cores
import parallel
import cpu/simd512
import ./packed_numbers { PackedNumbers }
import ./csv_lines { Invalid }
import ./hashes
import ./items { Item, Policy, run_size }
import ./needs { Needs, Run }
import ./names { Name, Names, Numbering, PackedNames }
import ./quantities { Count, full_level }
import ./repeats { Keys }
import ./source { Source, Span }
import ./stock_file { Cells, Layout, Mistake, Rows }
import ./top_ups { ExtendedLevel, TopUp, last_level }

pub type Catalog {
  pub readonly item_count: Size,
  pub readonly needs: List<Needs>,  // for each batch, in the file's order
  labels: List<Labels>,             // likewise
  top_ups: List<List<TopUp>>,       // likewise, but each is empty if the policy allows none
  suppliers: Suppliers,
}

// Each core gives the suppliers numbers of its own.
data Labels { names: PackedNames, suppliers: PackedNumbers, core: Size }

// A supplier's rank is its place among the sorted names. `ranks` has each core's, by their numbers.
data Suppliers { sorted: Names, ranks: List<List<u32>> }

pub inline fn Catalog.name(self, batch: Size, row: Size) -> Name { @labels[batch].names.at(row) }

// The rank of an item's supplier, or -1 if there's no such item.
pub spec fn Catalog.rank(self, batch: Int, row: Int) -> Int {
  opaque

  labels = @labels.get(batch) else return -1
  ranks = @suppliers.ranks.get(labels.core) else return -1
  rank = ranks.get(labels.suppliers.number(row)) else return -1
  rank
}

pub inline fn Catalog.supplier(self, batch: Size, row: Size) -> Size {
  claim result == @rank(batch, row)

  labels = @labels[batch]
  @suppliers.ranks[labels.core][Int(labels.suppliers.at(row))]
}

pub fn Catalog.supplier_count(self) -> Size { @suppliers.sorted.count() }

pub inline fn Catalog.supplier_name(self, rank: Size) -> Name { @suppliers.sorted.at(rank) }

// An item's order at a level, if money were no object.
pub spec fn Catalog.wanted(self, batch: Int, row: Int, level: ExtendedLevel) -> Count {
  opaque

  claim if 0 <= batch < @needs.size {
    need = @needs[batch].need(row)
    if level <= full_level { result == need.cases(level) } else { result >= need.cases(full_level) }
  }

  needs = @needs.get(batch) else return 0
  top_ups.cases(needs.need(row), @top_ups.get(batch)?.get(row) else TopUp {}, level)
}

// Whether this row was assessed from this item, and so has its order on the last top-up day.
pub spec fn Catalog.holds(self, batch: Int, row: Int, item: Item, policy: Policy) -> Bool {
  need = quantities.assess(item, policy)
  @needs.get(batch) is some(needs)
    and needs.need(row) == need
    and @wanted(batch, row, last_level)
      == top_ups.cases(need, top_ups.assess(item, policy), last_level)
}

pub proof fn Catalog.higher_levels_want_no_less(self, batch: Int, row: Int) {
  require 0 <= batch < @needs.size

  claim every low: ExtendedLevel, high: ExtendedLevel {
    if low <= high { @wanted(batch, row, low) <= @wanted(batch, row, high) }
  }
}

pub inline fn Catalog.cases(self, batch: Size, row: Size, level: ExtendedLevel) -> Count {
  claim result == @wanted(batch, row, level)

  top_up = if @top_ups[batch].is_empty() { TopUp {} } else { @top_ups[batch][row] }
  top_ups.cases(@needs[batch].at(row), top_up, level)
}

// A batch of this size stays in a core's cache while it's read, parsed and assessed.
const usual_batch_bytes = 256 * 1024

data Batch {
  number: Size,
  item_count: Size,
  labels: Labels,
  needs: Needs,
  top_ups: List<TopUp>,
  keys: Keys,
}

// A batch has the lines that start within its part of the bytes after the header.
data Body { file: read Source, layout: Layout, batch_bytes: Size }

pub fn read(file: Source, policy: Policy, batch_bytes: Size = usual_batch_bytes) -> Catalog {
  read_valid(file, policy, batch_bytes) catch Mistake(mistake) {
    fail Invalid { message: "line {file.line_number(mistake.line_start)}: {mistake.problem}" }
  }
}

fn read_valid(file: Source, policy: Policy, batch_bytes: Size) -> Catalog {
  var header = List<u8>()
  first_line = file.read_lines(Span { start: 0, end: 1 }, edit header)
  body = Body { file, layout: stock_file.read_header(header[..first_line.end]), batch_bytes }

  var batches = List<Batch>(), supplier_names = List<Names>()
  by_core = read_on_all_cores(body, policy)
  for found in take by_core {
    batches.append(take found.batches)
    supplier_names.push(take found.suppliers)
  }

  batches.sort_by(batch => batch.number)
  var item_count = 0, needs = List<Needs>(), labels = List<Labels>(), keys = List<Keys>()
  var all_top_ups = List<List<TopUp>>()
  for batch in take batches {
    item_count += batch.item_count
    needs.push(take batch.needs)
    labels.push(take batch.labels)
    all_top_ups.push(take batch.top_ups)
    keys.push(take batch.keys)
  }

  (suppliers, suspects) =
    parallel.both_complete(() => rank_suppliers(supplier_names), () => repeats.find(keys))

  if first_repeated_name(body, suspects) is some(name) {
    fail Invalid { message: "item \"{name}\" is listed more than once" }
  }

  Catalog { item_count, needs, labels, top_ups: all_top_ups, suppliers }
}

simd fn rank_suppliers(by_core: [Names]) -> Suppliers {
  var all = Numbering()
  numbers = by_core.map(names => List.filled_by(names.count(), i => {
    all.number(names.at(i), hashes.of(names.at(i).bytes()))
  }))

  var order = List.filled_by(all.names.count(), number => number)
  order.sort_by(number => all.names.at(number).bytes())

  var sorted = Names(), ranks = List.filled(order.size, u32(0))
  for rank, number in order {
    sorted.push(all.names.at(number))
    ranks[number] = u32(rank)
  }

  Suppliers { sorted, ranks: numbers.map(list => list.map(number => ranks[Int(number)])) }
}

// Hands each batch's number to whichever core is free, in order.
locked type Dealer { next: Size = 0, end: Size }

fn Dealer.deal(edit self) -> Size? {
  if @next >= @end { return none }
  @next += 1
  @next - 1
}

fn Dealer.stop(edit self) { @end = 0 }

locked port Batches = Dealer { deal, stop }

// What one core has read.
data CoreResult { batches: List<Batch>, suppliers: Names, mistake: Mistake? }

fn read_on_all_cores(body: Body, policy: Policy) -> List<CoreResult> {
  count = max(body.file.size() - body.layout.body_start, 0).ceil_div(body.batch_bytes)
  by_core = with Batches = Dealer { end: count } {
    cores.map(List.filled_by(min(count, cores.count()), core => core), core => {
      read_on_core(body, policy, core)
    })
  }

  // Every batch before a mistake had been dealt when it was found, so the first is among these.
  mistakes = by_core.filter_map(found => copy found.mistake)
  if mistakes.min_by(mistake => mistake.line_start) is some(first) { fail copy first }
  by_core
}

fn read_on_core(body: Body, policy: Policy, core: Size) -> CoreResult {
  var buffer = List<u8>(), reader = stock_file.Reader(), builder = Builder {}
  var batches = List<Batch>()
  while Batches.deal() is some(number) {
    body.each_run(
      number,
      edit reader,
      edit buffer,
      (text, rows) => builder.add(text, rows, policy),
    ) catch Mistake(mistake) {
      Batches.stop()
      return CoreResult { batches: [], suppliers: Names(), mistake }
    }

    batches.push(builder.finish(number, core))
  }

  CoreResult { batches, suppliers: builder.numbering.names, mistake: none }
}

// A core builds each of its batches in the same space.
data Builder {
  run: Run = Run(),
  run_hashes: [u64; run_size] = [0; run_size],
  name_hashes: List<u64> = [],
  needs: Needs = Needs(),
  top_ups: List<TopUp> = [],
  names: Names = Names(),
  run_suppliers: [i32; run_size] = [0; run_size],
  suppliers: PackedNumbers = PackedNumbers(),
  numbering: Numbering = Numbering(),
}

fn Builder.add(edit self, text: [u8], rows: Rows, policy: Policy) {
  // It keeps the plain arithmetic's Need for each item that needs attention, in the file's order.
  spec kept_rows = range_list(0, rows.count)
    .filter(row => quantities.assess(rows.items.at(row), policy).needs_attention())
  claim @needs.count() == old @needs.count() + kept_rows.size
  claim every i in 0..old @needs.count() { @needs.need(i) == (old @needs).need(i) }
  claim every i, row in kept_rows {
    @needs.need(old @needs.count() + i) == quantities.assess(rows.items.at(row), policy)
  }

  // Each has its own top-up beside it, if the policy allows any.
  claim @top_ups
    == if policy.top_up_days == 0 {
      old @top_ups
    } else {
      old @top_ups + kept_rows.map(row => top_ups.assess(rows.items.at(row), policy))
    }

  hashes.of_cells(text, rows.names, rows.count, edit @run_hashes)
  @name_hashes.extend(@run_hashes[..rows.count])
  @run.assess(rows.items, rows.count, policy)
  @needs.extend(@run, rows.items, @run.kept_rows)
  if policy.top_up_days > 0 {
    @top_ups.append(@run.kept_rows.map(row => top_ups.assess(rows.items.at(row), policy)))
  }

  add_names(text, rows.names, @run.kept_rows, edit @names)
  hashes.of_cells(text, rows.suppliers, rows.count, edit @run_hashes)
  @add_suppliers(text, rows.suppliers)
}

simd fn add_names(text: [u8], cells: Cells, rows: [u8], edit names: Names) {
  simd512.enable()
  for row in rows { names.push(cells.at(text, row)) }
}

simd fn Builder.add_suppliers(edit self, text: [u8], cells: Cells) {
  simd512.enable()
  for row in @run.kept_rows { @numbering.prefetch(@run_hashes[Int(row)]) }
  for row in @run.kept_rows {
    @run_suppliers[Int(row)] = i32(@numbering.number(cells.at(text, row), @run_hashes[Int(row)]))
  }

  @suppliers.extend(@run.kept_rows, row => @run_suppliers[row])
}

fn Builder.finish(edit self, number: Size, core: Size) -> Batch {
  claim identical(result.needs, old @needs) and @needs.count() == 0
  claim result.top_ups == old @top_ups and @top_ups.is_empty()

  batch = Batch {
    number,
    item_count: @name_hashes.size,
    labels: Labels { names: @names.move_out(), suppliers: @suppliers.move_out(), core },
    needs: @needs.move_out(),
    top_ups: @top_ups.take(),
    keys: Keys.of(@name_hashes),
  }

  @name_hashes.clear()
  batch
}

// Reads a batch, and passes on each run of its rows with the text that their names are in.
fn Body.each_run(
  self,
  batch: Size,
  edit reader: stock_file.Reader,
  edit buffer: List<u8>,
  visit: fn([u8], Rows),
) {
  start = @layout.body_start + batch * @batch_bytes
  lines = @file.read_lines(Span { start, end: start + @batch_bytes }, edit buffer)
  var next = lines.start
  while next < lines.end {
    newline = next - 1
    next += reader.read_run(edit buffer[newline..], lines.end - newline, @layout) catch mistake {
      fail Mistake { ..mistake, line_start: start - 1 + newline + mistake.line_start }
    }

    visit(buffer[newline..], reader.rows)
  }
}

// Most names aren't kept, so this reads the suspected ones again.
fn first_repeated_name(body: Body, suspects: repeats.Suspects) -> Text? {
  batches = cores.map(suspects.batches, number => {
    var reader = stock_file.Reader(), buffer = List<u8>(), found = Names()
    body.each_run(number, edit reader, edit buffer, (text, rows) => {
      for row in 0..rows.count {
        name = rows.names.at(text, row)
        if suspects.keys.has(repeats.key_of(hashes.of(name.bytes()))) { found.push(name) }
      }
    })

    found
  })

  var seen = Set<List<u8>>()
  for found in batches {
    for i in 0..found.count() {
      name = found.at(i).bytes()
      if seen.has(name) { return name.utf8_lossy() }
      seen.add(name)
    }
  }

  none
}
