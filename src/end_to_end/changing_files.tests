// A stock file that changes during the run. test/changing.py tries this on the built program.
import sim
import server/scenarios { CommandResult, run_command, write_file }
import ../main { with_tool }
import ../plain

// A file of two items, which are set apart by a note of this many bytes.
fn two_items(on_hand: Int, note_bytes: Size) -> Text {
  "note,{plain.header}{"x".repeat(note_bytes)},Tea,Acme,{on_hand},0,1,0,0,,1,2.50\n"
    + ",Milk,Acme,{on_hand},0,1,0,0,,1,10.80\n"
}

const changed = CommandResult {
  exit_code: 2,
  stderr: "reorder: \"stock.csv\": it has changed since it was read\n",
}

test "a file that's still being written isn't taken to end in the middle of a price"
    with scenarios {
  whole = two_items(0, 70_000)
  with_tool(() => {
    write_file("stock.csv", whole.trim_suffix("0.80\n"))
    (run, _) = sim.pause_at_file_operation(
      4,
      1m,
      () => run_command("stock.csv --budget 5"),
      _ => write_file("stock.csv", whole),
    )

    expect run == changed
  })
}

test "a file that changes at any moment is read as it ends up, or else refused" with scenarios {
  // A small file is read whole, and a large one in pieces.
  note_bytes = each(0, 70_000)
  (short, stocked) = (two_items(0, note_bytes), two_items(9, note_bytes))
  (before, after) = each(
    (short[..], stocked[..]),
    (short[..], short.trim_suffix("0.80\n")),
    (short.trim_suffix("0.80\n"), short[..]),
    (short.trim_suffix(",10.80\n"), short[..]),
  )

  with_tool(() => {
    write_file("stock.csv", before)
    for_before = run_command("stock.csv --budget 5")
    operation = each(1..=12)
    (run, change) = sim.pause_at_file_operation(
      operation,
      1m,
      () => run_command("stock.csv --budget 5"),
      _ => write_file("stock.csv", after),
    )

    if change is none {
      expect run == for_before
    } else {
      expect operation < 12  // So no operation was left out.
      expect run == changed or run == run_command("stock.csv --budget 5")
    }
  })
}
