// Turns a whole stock file into batches of assessed items, on all cores.
import parallel
import xxh
import ./items { Policy }
import ./lanes { Needs }
import ./names { Names }
import ./stock_file

// The lists have an entry for each batch, in the file's order.
pub data Catalog { labels: List<Labels>, needs: List<Needs> }

pub data Labels { names: Names, suppliers: Names }

pub data Invalid { message: Text }

// A batch of this size stays in a core's cache between being parsed and being assessed.
const usual_batch_bytes = 256 * 1024

// Names are split into this many groups by their hashes, so that each group's table is small.
const hash_groups = 64

data Batch { labels: Labels, needs: Needs, name_hashes: List<List<u64>> }

pub fn read(file: [u8], policy: Policy, batch_bytes: Size = usual_batch_bytes) -> Catalog {
  batches = read_batches(file, policy, batch_bytes) catch mistake {
    line = file[..mistake.line_start].count(byte => byte == '\n') + 1
    fail Invalid { message: "line {line}: {mistake.problem}" }
  }

  if any_hash_repeats(batches) and first_repeated_name(batches) is some(name) {
    fail Invalid { message: "item \"{name}\" is listed more than once" }
  }

  var catalog = Catalog { labels: [], needs: [] }
  for batch in take batches {
    catalog.labels.push(take batch.labels)
    catalog.needs.push(take batch.needs)
  }

  catalog
}

fn read_batches(file: [u8], policy: Policy, batch_bytes: Size) -> List<Batch> {
  layout = stock_file.read_header(file)
  parallel.map(spans(file, layout.body_start, batch_bytes), ((start, end)) => {
    rows = stock_file.read_rows(file, start, end, layout)
    needs = lanes.assess(rows.items, policy)
    name_hashes = hash_names(rows.names)
    Batch {
      labels: Labels { names: take rows.names, suppliers: take rows.suppliers },
      needs,
      name_hashes,
    }
  })
}

// Cuts the file at the first line ending after each `batch_bytes`.
fn spans(file: [u8], body_start: Size, batch_bytes: Size) -> List<(Size, Size)> {
  var found = List<(Size, Size)>(), start = body_start
  while start < file.size {
    from = min(start + batch_bytes, file.size)
    end = min(from + file[from..].find_or_end('\n') + 1, file.size)
    found.push((start, end))
    start = end
  }

  found
}

fn hash_names(names: Names) -> List<List<u64>> {
  var groups = List.filled(hash_groups, List<u64>())
  for i in 0..names.count() {
    hash = xxh.xxh64(names.at(i), 0)
    groups[Int(hash % hash_groups)].push(hash)
  }

  groups
}

// This quickly clears a good file. Two different names may share a hash, so it can't convict one.
fn any_hash_repeats(batches: [Batch]) -> Bool {
  parallel
    .filled_by(hash_groups, group => {
      var seen = Set<u64>(), count = 0
      for batch in batches {
        seen.extend(batch.name_hashes[group])
        count += batch.name_hashes[group].size
      }

      seen.size < count
    })
    .has(true)
}

fn first_repeated_name(batches: [Batch]) -> Text? {
  var seen = Set<List<u8>>()
  for batch in batches {
    for i in 0..batch.labels.names.count() {
      name = batch.labels.names.at(i)
      if seen.has(name) { return name.utf8_lossy() }
      seen.add(name)
    }
  }

  none
}
