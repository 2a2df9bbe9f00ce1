// Looks for names that may be listed twice, while keeping only four bytes for each.
import parallel

// A name's key is the top 40 bits of its hash. The first 8 choose a group, so that each group's
// table fits in a core's cache, and only the other 32, its tag, are stored.
const group_count = 256

pub inline fn key_of(hash: u64) -> u64 { hash >> 24 }

// The keys of a batch's names.
pub type Keys { tags: List<u32>, group_starts: List<u32> }

pub fn Keys.of(hashes: [u64]) -> Keys {
  var next = [u32(0); group_count], group_starts = List.filled(group_count + 1, u32(0))
  for hash in hashes { next[Int(key_of(hash) >> 32)] += 1 }
  for group in 0..group_count {
    group_starts[group + 1] = group_starts[group] + next[group]
    next[group] = group_starts[group]
  }

  var tags = List.filled(hashes.size, u32(0))
  for hash in hashes {
    edit place = next[Int(key_of(hash) >> 32)]
    tags[Int(place)] = u32.wrap(key_of(hash))
    place += 1
  }

  Keys { tags, group_starts }
}

inline fn Keys.group(self, group: Size) -> [u32] {
  @tags[@group_starts[group]..@group_starts[group + 1]]
}

// The keys that occur more than once, and the numbers of the batches that have them, in order.
// Different names may share a key, so these can clear a file but can't convict one.
pub data Suspects { keys: Set<u64> = Set(), batches: List<Size> = [] }

const most_parts = 16

pub fn find(batches: [Keys]) -> Suspects {
  part_count = min(batches.size, most_parts)
  parts = parallel.filled_by(part_count, part => {
    find_in_groups(batches, group_count * part / part_count, group_count * (part + 1) / part_count)
  })

  var all = Suspects {}
  for part in parts {
    all.keys.add_all(part.keys)
    all.batches.extend(part.batches)
  }

  all.batches.sort()
  all.batches.dedup()
  all
}

fn find_in_groups(batches: [Keys], first: Size, end: Size) -> Suspects {
  var found = Suspects {}, tags = List<u32>(), slots = List<u32>()
  for group in first..end {
    tags.clear()
    for keys in batches {
      keys.tags.prefetch(Int(keys.group_starts[group + 1]) + 24)
      tags.extend(keys.group(group))
    }

    repeated = repeated_tags(tags, edit slots)
    if repeated.is_empty() { continue }
    for tag in repeated { found.keys.add((u64(group) << 32) | tag) }
    for number, keys in batches {
      if keys.group(group).any(tag => repeated.has(tag)) { found.batches.push(number) }
    }
  }

  found
}

// `slots` is scratch space for a hash table, which is kept sparse so that a first try rarely fails.
fn repeated_tags(tags: [u32], edit slots: List<u32>) -> Set<u32> {
  size = 1 << (6 * tags.size).bit_width()
  slots.clear()
  slots.grow_to(size, 0)

  var repeated = Set<u32>(), zero_count = 0
  for tag in tags {
    var at = Int(tag) & (size - 1)
    while slots[at] != 0 and slots[at] != tag { at = (at + 1) & (size - 1) }
    if slots[at] == tag {
      // A tag of 0 looks like an empty slot.
      zero_count += Int(tag == 0)
      if tag != 0 or zero_count > 1 { repeated.add(tag) }
    }

    slots[at] = tag
  }

  repeated
}
