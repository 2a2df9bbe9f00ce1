// Turns a whole stock file into batches of assessed items, on all cores.
import cores
import parallel
import xxh
import ./items { Item, Policy }
import ./lanes { Needs }
import ./names { Names }
import ./source { Source, Span }
import ./stock_file { Layout, Mistake }

// The lists have an entry for each batch, in the file's order.
pub data Catalog { labels: List<Labels>, needs: List<Needs> }

pub data Labels { names: Names, suppliers: Names }

pub data Invalid { message: Text }

// A batch of this size stays in a core's cache while it's read, parsed and assessed.
const usual_batch_bytes = 256 * 1024

// Names are split into this many groups by their hashes, so that each group's table is small.
const hash_groups = 64

data Batch { labels: Labels, needs: Needs, name_hashes: List<List<u64>> }

// Hands each batch's number to whichever core is free, in order.
locked type Dealer { next: Size = 0, end: Size }

fn Dealer.deal(edit self) -> Size? {
  if @next >= @end { return none }
  @next += 1
  @next - 1
}

fn Dealer.stop(edit self) { @end = 0 }

locked port Batches = Dealer { deal, stop }

// What one core has read. Each batch has its number.
data Share { batches: List<(Size, Batch)> = [], mistake: Mistake? = none }

pub fn read(file: Source, policy: Policy, batch_bytes: Size = usual_batch_bytes) -> Catalog {
  batches = read_batches(file, policy, batch_bytes) catch Mistake(mistake) {
    fail Invalid { message: "line {file.line_number(mistake.line_start)}: {mistake.problem}" }
  }

  if any_hash_repeats(batches) and first_repeated_name(batches) is some(name) {
    fail Invalid { message: "item \"{name}\" is listed more than once" }
  }

  var catalog = Catalog { labels: [], needs: [] }
  for batch in take batches {
    catalog.labels.push(take batch.labels)
    catalog.needs.push(take batch.needs)
  }

  catalog
}

fn read_batches(file: Source, policy: Policy, batch_bytes: Size) -> List<Batch> {
  var header = List<u8>()
  first_line = file.read_lines(Span { start: 0, end: 1 }, edit header)
  layout = stock_file.read_header(header[..first_line.end])
  count = max(file.size() - layout.body_start, 0).ceil_div(batch_bytes)
  shares = with Batches = Dealer { end: count } {
    cores.map(List.filled(min(count, cores.count()), 0), _ => {
      read_share(file, layout, policy, batch_bytes)
    })
  }

  // Every batch before a mistake had been dealt when it was found, so the first is among these.
  mistakes = shares.filter_map(share => copy share.mistake)
  if mistakes.min_by(mistake => mistake.line_start) is some(first) { fail copy first }

  var numbered = List<(Size, Batch)>()
  for share in take shares { numbered.append(take share.batches) }
  numbered.sort_by(((number, _)) => number)

  var batches = List<Batch>()
  for (_, batch) in take numbered { batches.push(batch) }
  batches
}

fn read_share(file: Source, layout: Layout, policy: Policy, batch_bytes: Size) -> Share {
  var share = Share {}, buffer = List<u8>(), reader = stock_file.Reader()
  while Batches.deal() is some(number) {
    start = layout.body_start + number * batch_bytes
    lines = file.read_lines(Span { start, end: start + batch_bytes }, edit buffer)
    batch = read_batch(edit reader, edit buffer, lines, layout, policy) catch mistake {
      Batches.stop()
      share.mistake = Mistake { ..mistake, line_start: start - 1 + mistake.line_start }
      break
    }

    share.batches.push((number, batch))
  }

  share
}

fn read_batch(
  edit reader: stock_file.Reader,
  edit buffer: [u8],
  lines: Span,
  layout: Layout,
  policy: Policy,
) -> Batch {
  var labels = Labels { names: Names(), suppliers: Names() }, items = List<Item>()
  var next = lines.start
  while next < lines.end {
    newline = next - 1
    next += reader.read_run(edit buffer[newline..], lines.end - newline, layout) catch mistake {
      fail Mistake { ..mistake, line_start: newline + mistake.line_start }
    }

    for row in 0..reader.rows.count {
      items.push(reader.rows.items.at(row))
      labels.names.push(reader.rows.names.at(buffer[newline..], row))
      labels.suppliers.push(reader.rows.suppliers.at(buffer[newline..], row))
    }
  }

  Batch { name_hashes: hash_names(labels.names), labels, needs: lanes.assess(items, policy) }
}

fn hash_names(names: Names) -> List<List<u64>> {
  var groups = List.filled(hash_groups, List<u64>())
  for i in 0..names.count() {
    hash = xxh.xxh64(names.at(i), 0)
    groups[Int(hash % hash_groups)].push(hash)
  }

  groups
}

// This quickly clears a good file. Two different names may share a hash, so it can't convict one.
fn any_hash_repeats(batches: [Batch]) -> Bool {
  parallel
    .filled_by(hash_groups, group => {
      var seen = Set<u64>(), count = 0
      for batch in batches {
        seen.extend(batch.name_hashes[group])
        count += batch.name_hashes[group].size
      }

      seen.size < count
    })
    .has(true)
}

fn first_repeated_name(batches: [Batch]) -> Text? {
  var seen = Set<List<u8>>()
  for batch in batches {
    for i in 0..batch.labels.names.count() {
      name = batch.labels.names.at(i)
      if seen.has(name) { return name.utf8_lossy() }
      seen.add(name)
    }
  }

  none
}
