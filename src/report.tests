import system { FakeStdout }
import ./items { Policy }
import ./plain

with Stdout = FakeStdout.new()

test "the report is the plain version's, wherever batches and pieces are cut" (
  rows: List<plain.Row>,
  settings: plain.Settings,
  batch_bytes: u8,
  piece_lines: plain.Small,
) {
  policy = Policy { safety_factor: settings.safety_factor, review_days: settings.review_days }
  stock = catalog.read(:bytes(copy plain.file(rows).bytes), policy, Int(batch_bytes) + 1)
  write(stock, budget.plan(stock.needs, settings.budget), settings.budget, piece_lines + 1)
  expect Stdout.out == plain.report(rows, settings).bytes
}
