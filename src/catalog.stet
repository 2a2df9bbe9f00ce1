// Turns a whole stock file into batches of assessed items, on all cores.
import cores
import ./items { Item, Policy }
import ./lanes { Needs }
import ./names { Names }
import ./repeats { Keys }
import ./source { Source, Span }
import ./stock_file { Layout, Mistake, Rows }

// The lists have an entry for each batch, in the file's order.
pub data Catalog { labels: List<Labels>, needs: List<Needs> }

pub data Labels { names: Names, suppliers: Names }

pub data Invalid { message: Text }

// A batch of this size stays in a core's cache while it's read, parsed and assessed.
const usual_batch_bytes = 256 * 1024

data Batch { number: Size, labels: Labels, needs: Needs, keys: Keys }

// A batch has the lines that start within its share of the bytes after the header.
data Body { file: read Source, layout: Layout, batch_bytes: Size }

pub fn read(file: Source, policy: Policy, batch_bytes: Size = usual_batch_bytes) -> Catalog {
  read_valid(file, policy, batch_bytes) catch Mistake(mistake) {
    fail Invalid { message: "line {file.line_number(mistake.line_start)}: {mistake.problem}" }
  }
}

fn read_valid(file: Source, policy: Policy, batch_bytes: Size) -> Catalog {
  var header = List<u8>()
  first_line = file.read_lines(Span { start: 0, end: 1 }, edit header)
  body = Body { file, layout: stock_file.read_header(header[..first_line.end]), batch_bytes }

  var catalog = Catalog { labels: [], needs: [] }, keys = List<Keys>()
  batches = read_batches(body, policy)
  for batch in take batches {
    catalog.labels.push(take batch.labels)
    catalog.needs.push(take batch.needs)
    keys.push(take batch.keys)
  }

  if first_repeated_name(body, repeats.find(keys)) is some(name) {
    fail Invalid { message: "item \"{name}\" is listed more than once" }
  }

  catalog
}

// Hands each batch's number to whichever core is free, in order.
locked type Dealer { next: Size = 0, end: Size }

fn Dealer.deal(edit self) -> Size? {
  if @next >= @end { return none }
  @next += 1
  @next - 1
}

fn Dealer.stop(edit self) { @end = 0 }

locked port Batches = Dealer { deal, stop }

// What one core has read.
data Share { batches: List<Batch> = [], mistake: Mistake? = none }

fn read_batches(body: Body, policy: Policy) -> List<Batch> {
  count = max(body.file.size() - body.layout.body_start, 0).ceil_div(body.batch_bytes)
  shares = with Batches = Dealer { end: count } {
    cores.map(List.filled(min(count, cores.count()), 0), _ => read_share(body, policy))
  }

  // Every batch before a mistake had been dealt when it was found, so the first is among these.
  mistakes = shares.filter_map(share => copy share.mistake)
  if mistakes.min_by(mistake => mistake.line_start) is some(first) { fail copy first }

  var batches = List<Batch>()
  for share in take shares { batches.append(take share.batches) }
  batches.sort_by(batch => batch.number)
  batches
}

fn read_share(body: Body, policy: Policy) -> Share {
  var share = Share {}, buffer = List<u8>(), reader = stock_file.Reader(), hashes = List<u64>()
  while Batches.deal() is some(number) {
    var labels = Labels { names: Names(), suppliers: Names() }, items = List<Item>()
    hashes.clear()
    body.each_run(number, edit reader, edit buffer, (text, rows) => {
      add_hashes(text, rows, edit hashes)
      for row in 0..rows.count {
        items.push(rows.items.at(row))
        labels.names.push(rows.names.at(text, row))
        labels.suppliers.push(rows.suppliers.at(text, row))
      }
    }) catch Mistake(mistake) {
      Batches.stop()
      share.mistake = mistake
      break
    }

    needs = lanes.assess(items, policy)
    share.batches.push(Batch { number, labels, needs, keys: Keys.of(hashes) })
  }

  share
}

simd fn add_hashes(text: [u8], rows: Rows, edit hashes: List<u64>) {
  for row in 0..rows.count { hashes.push(names.hash(rows.names.at(text, row))) }
}

// Reads a batch, and passes on each run of its rows with the text that their names are in.
fn Body.each_run(
  self,
  batch: Size,
  edit reader: stock_file.Reader,
  edit buffer: List<u8>,
  visit: fn([u8], Rows),
) {
  start = @layout.body_start + batch * @batch_bytes
  lines = @file.read_lines(Span { start, end: start + @batch_bytes }, edit buffer)
  var next = lines.start
  while next < lines.end {
    newline = next - 1
    next += reader.read_run(edit buffer[newline..], lines.end - newline, @layout) catch mistake {
      fail Mistake { ..mistake, line_start: start - 1 + newline + mistake.line_start }
    }

    visit(buffer[newline..], reader.rows)
  }
}

// Most names aren't kept, so this reads the suspected ones again.
fn first_repeated_name(body: Body, suspects: repeats.Suspects) -> Text? {
  batches = cores.map(suspects.batches, number => {
    var reader = stock_file.Reader(), buffer = List<u8>(), found = Names()
    body.each_run(number, edit reader, edit buffer, (text, rows) => {
      for row in 0..rows.count {
        name = rows.names.at(text, row)
        if suspects.keys.has(repeats.key_of(names.hash(name))) { found.push(name) }
      }
    })

    found
  })

  var seen = Set<List<u8>>()
  for found in batches {
    for i in 0..found.count() {
      if seen.has(found.at(i)) { return found.at(i).utf8_lossy() }
      seen.add(found.at(i))
    }
  }

  none
}
