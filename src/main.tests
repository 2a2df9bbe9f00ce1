// These tests run the real main on a simulated machine. Those in end_to_end/ do too, with these
// helpers, and each file there covers one subject.
import server/scenarios { CommandResult, run_command, write_file }
import ./plain

pub const sample: [u8] = embed "../examples/stock.csv"

pub fn with_tool(scene: fn()) {
  scenarios.run(main, autostart: false, files: [("stock.csv", sample.utf8_lossy())], scene)
}

// Runs it on a stock file of these rows, with `suppliers` in terms.csv.
pub fn expect_report(rows: Str, options: Str, report: Str, suppliers: Str = "") {
  with_tool(() => {
    write_file("stock.csv", "{plain.header}{rows}\n")
    write_file("terms.csv", suppliers)
    expect run_command("stock.csv {options}") == CommandResult { stdout: report }
  })
}

pub const tight_report = """
  Ordering 4 of 5 items for 296.70, from a budget of 300.00.
  Full orders would cost 338.70, so cushions were lowered, to no less than 60%.

  Order from Cole, Sons & Co: 22.50
    Baked beans: 5 cases of 6, 22.50

  Order from Hill Dairy: 106.20
    Milk 1L: 9 cases of 12, 97.20
    Fresh cream: 1 case of 6, 9.00

  Order from Sud Import: 168.00
    Olive oil: 4 cases of 6, 168.00

  At risk: 2 items
    Fresh cream (Hill Dairy): thin cushion, 7 short of 21, limited by shelf life
    Olive oil (Sud Import): runs out before delivery, 4 short of 48, limited by budget

  """

pub const starved_report = """
  Ordering 3 of 5 items for 57.30, from a budget of 60.00.
  Full orders would cost 338.70, so targets were lowered, to no less than 76% of demand.

  Order from Cole, Sons & Co: 4.50
    Baked beans: 1 case of 6, 4.50

  Order from Hill Dairy: 10.80
    Milk 1L: 1 case of 12, 10.80

  Order from Sud Import: 42.00
    Olive oil: 1 case of 6, 42.00

  At risk: 4 items
    Milk 1L (Hill Dairy): runs out before the next delivery, 96 short of 238, limited by budget
    Fresh cream (Hill Dairy): runs out before the next delivery, 13 short of 21, limited by budget and shelf life
    Baked beans (Cole, Sons & Co): thin cushion, 21 short of 67, limited by budget
    Olive oil (Sud Import): runs out before delivery, 22 short of 48, limited by budget

  """

test "a tight budget lowers the cushions" with scenarios {
  with_tool(() => {
    expect run_command("stock.csv --budget 300") == CommandResult { stdout: tight_report }
  })
}

test "a budget that's below the expected demand still holds" with scenarios {
  with_tool(() => {
    expect run_command("stock.csv --budget 60") == CommandResult { stdout: starved_report }
  })
}

test "the report matches the plain version's" (rows: List<plain.Row>, settings: plain.Settings)
    with scenarios {
  expected = plain.report(rows, settings)
  with_tool(() => {
    expect run_command(plain.arguments(settings), input: plain.file(rows))
      == CommandResult { stdout: expected }
  })
}
