import ./items { Item, Items, Policy, run_size }
import ./needs { Needs, Run }

// Assesses the items in runs, and keeps them all.
pub fn needs_of(items: [Item], policy: Policy) -> Needs {
  var needs = Needs(), run = Run(), loaded = Items {}
  for chunk in items.chunks(run_size) {
    for row, item in chunk { loaded.set(row, item) }
    run.assess(loaded, chunk.size, policy)
    needs.extend(run, loaded, List.filled_by(chunk.size, row => u8(row)))
  }

  needs
}
