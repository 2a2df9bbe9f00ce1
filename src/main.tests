// These tests run the real main on a simulated machine.
import sim
import server/scenarios { CommandResult, run_command, start_command, write_file }
import ./plain

const sample: [u8] = embed "../examples/stock.csv"

fn with_tool(scene: fn()) {
  scenarios.run(main, autostart: false, files: [("stock.csv", sample.utf8_lossy())], scene)
}

const tight_report = """
  Ordering 4 of 5 items for 296.70, from a budget of 300.00.
  Full orders would cost 338.70, so cushions were lowered, to no less than 60%.

  Order from Cole, Sons & Co: 22.50
    Baked beans: 5 cases of 6, 22.50

  Order from Hill Dairy: 106.20
    Milk 1L: 9 cases of 12, 97.20
    Fresh cream: 1 case of 6, 9.00

  Order from Sud Import: 168.00
    Olive oil: 4 cases of 6, 168.00

  At risk: 2 items
    Fresh cream (Hill Dairy): thin cushion, 7 short of 21, limited by shelf life
    Olive oil (Sud Import): runs out before delivery, 4 short of 48, limited by budget

  """

const starved_report = """
  Ordering 3 of 5 items for 57.30, from a budget of 60.00.
  Full orders would cost 338.70, so targets were lowered, to no less than 76% of demand.

  Order from Cole, Sons & Co: 4.50
    Baked beans: 1 case of 6, 4.50

  Order from Hill Dairy: 10.80
    Milk 1L: 1 case of 12, 10.80

  Order from Sud Import: 42.00
    Olive oil: 1 case of 6, 42.00

  At risk: 4 items
    Milk 1L (Hill Dairy): runs out before the next delivery, 96 short of 238, limited by budget
    Fresh cream (Hill Dairy): runs out before the next delivery, 13 short of 21, limited by budget and shelf life
    Baked beans (Cole, Sons & Co): thin cushion, 21 short of 67, limited by budget
    Olive oil (Sud Import): runs out before delivery, 22 short of 48, limited by budget

  """

test "a tight budget lowers the cushions" with scenarios {
  with_tool(() => {
    expect run_command("stock.csv --budget 300") == CommandResult { stdout: tight_report }
  })
}

test "a budget that's below the expected demand still holds" with scenarios {
  with_tool(() => {
    expect run_command("stock.csv --budget 60") == CommandResult { stdout: starved_report }
  })
}

fn expect_report(rows: Str, options: Str, report: Str, suppliers: Str = "") {
  with_tool(() => {
    write_file("stock.csv", "{plain.header}{rows}\n")
    write_file("terms.csv", suppliers)
    expect run_command("stock.csv {options}") == CommandResult { stdout: report }
  })
}

test "a tight budget buys milk before caviar" with scenarios {
  rows = """
    Caviar,Fine Foods,0,0,0.001,0,1,,1,490.00
    Milk,Hill Dairy,0,0,300,0,1,,12,10.00
    """
  report = """
    Ordering 1 of 2 items for 500.00, from a budget of 500.00.
    Full orders would cost 990.00, so targets were lowered, to no less than 99% of demand.

    Order from Hill Dairy: 500.00
      Milk: 50 cases of 12, 500.00

    At risk: 2 items
      Caviar (Fine Foods): runs out before delivery, 1 short of 1, limited by budget
      Milk (Hill Dairy): runs out before delivery

    """
  expect_report(rows, "--budget 500", report)
}

test "a budget that pays for all the demand buys the caviar too" with scenarios {
  rows = """
    Caviar,Fine Foods,0,0,0.001,0,1,,1,490.00
    Milk,Hill Dairy,0,0,300,0,1,,12,10.00
    """
  report = """
    Ordering 2 of 2 items for 990.00, from a budget of 990.00.

    Order from Fine Foods: 490.00
      Caviar: 1 case of 1, 490.00

    Order from Hill Dairy: 500.00
      Milk: 50 cases of 12, 500.00

    At risk: 2 items
      Caviar (Fine Foods): runs out before delivery
      Milk (Hill Dairy): runs out before delivery

    """
  expect_report(rows, "--budget 990", report)
}

test "money that's left over can reach a slow item" with scenarios {
  rows = """
    Saffron,Fine Foods,0,0,1,0,1,,48,240.00
    Milk,Hill Dairy,0,0,300,0,1,,12,10.00
    Salt,Fine Foods,0,0,1,0,1,,48,4.00
    """
  report = """
    Ordering 2 of 3 items for 304.00, from a budget of 305.00.
    Full orders would cost 744.00, so targets were lowered, to no less than 60% of demand.

    Order from Fine Foods: 4.00
      Salt: 1 case of 48, 4.00

    Order from Hill Dairy: 300.00
      Milk: 30 cases of 12, 300.00

    At risk: 3 items
      Saffron (Fine Foods): runs out before delivery, 2 short of 2, limited by budget
      Milk (Hill Dairy): runs out before delivery, 240 short of 600, limited by budget
      Salt (Fine Foods): runs out before delivery

    """
  expect_report(rows, "--budget 305", report)
}

test "below the whole demand, half a case rounds up and less rounds down" with scenarios {
  rows = """
    Under half,A,0,0,12,0,0,,24,10.00
    Under half odd,A,2,0,5,0,0,,5,10.00
    Half,A,0,0,13,0,0,,24,10.00
    Over half odd,A,2,0,6,0,0,,5,10.00
    """
  report = """
    Ordering 2 of 4 items for 20.00, from a budget of 20.00.
    Full orders would cost 40.00, so targets were lowered, to no less than 99% of demand.

    Order from A: 20.00
      Half: 1 case of 24, 10.00
      Over half odd: 1 case of 5, 10.00

    At risk: 2 items
      Under half (A): runs out before the next delivery, 12 short of 12, limited by budget
      Under half odd (A): runs out before the next delivery, 3 short of 5, limited by budget

    """
  expect_report(rows, "--budget 20", report)
}

test "stock that won't keep is at risk, and isn't ordered" with scenarios {
  rows = """
    Cream,Hill Dairy,200,0,10,2,2,2,6,9.00
    """
  report = """
    Ordering 0 of 1 item for 0.00, from a budget of 500.00.

    At risk: 1 item
      Cream (Hill Dairy): stock spoils before the next delivery

    """
  expect_report(rows, "--budget 500", report)
}

test "open orders that just replace the spoiled stock are enough" with scenarios {
  rows = """
    Keeps long enough,A,200,0,10,2,2,3,6,9.00
    Never spoils,A,200,0,10,2,2,,6,9.00
    No demand,A,200,0,0,0,5,2,6,9.00
    Enough coming,A,200,40,10,2,5,2,6,9.00
    One too few,A,200,39,10,2,5,2,6,9.00
    Just to delivery,A,200,30,10,2,5,2,6,9.00
    Not to delivery,A,200,29,10,2,5,2,6,9.00
    Slow,A,3,0,0.1,0,7,4,1,9.00
    """
  report = """
    Ordering 0 of 8 items for 0.00, from a budget of 500.00.

    At risk: 4 items
      One too few (A): stock spoils before the next delivery
      Just to delivery (A): stock spoils before the next delivery
      Not to delivery (A): stock spoils before delivery
      Slow (A): stock spoils before delivery

    """
  expect_report(rows, "--budget 500", report)
}

test "today's order can replace spoiled stock, and the worst danger is named" with scenarios {
  rows = """
    Order bridges it,A,40,0,10,5,2,4,10,5.00
    Order too small,A,58,0,10,5,2,4,1,1.00
    Two dangers,A,45,0,10,0,4,3,50,5.00
    Runs out first,A,39,0,10,0,4,3,50,5.00
    Runs out later,A,40,0,10,0,4,4,50,5.00
    """
  report = """
    Ordering 2 of 5 items for 12.00, from a budget of 500.00.

    Order from A: 12.00
      Order bridges it: 2 cases of 10, 10.00
      Order too small: 2 cases of 1, 2.00

    At risk: 5 items
      Order bridges it (A): thin cushion, 21 short of 81, limited by shelf life
      Order too small (A): stock spoils before the next delivery, 21 short of 81, limited by shelf life
      Two dangers (A): stock spoils before delivery, 35 short of 80, limited by shelf life
      Runs out first (A): runs out before delivery, 41 short of 80, limited by shelf life
      Runs out later (A): runs out before the next delivery, 40 short of 80, limited by shelf life

    """
  expect_report(rows, "--budget 500 --review-days 4", report)
}

test "the report matches the plain version's" (rows: List<plain.Row>, settings: plain.Settings)
    with scenarios {
  expected = plain.report(rows, settings)
  with_tool(() => {
    expect run_command(plain.arguments(settings), input: plain.file(rows))
      == CommandResult { stdout: expected }
  })
}

test "a budget is exact to the cent" with scenarios {
  with_tool(() => {
    expect run_command("stock.csv --budget 338.70").stdout
      .starts_with("Ordering 4 of 5 items for 338.70, from a budget of 338.70.\n\n")
    expect run_command("stock.csv --budget 338.69").stdout
      .starts_with("Ordering 4 of 5 items for 334.20, from a budget of 338.69.\nFull orders")
  })
}

test "the options set the cushions and the days to cover" with scenarios {
  with_tool(() => {
    // Nine days of milk is 540, less 130 in stock. Shelf life allows just that 410.
    expect run_command("stock.csv --budget 9999 --safety-factor 0 --review-days 7").stdout
      .contains("Milk 1L: 34 cases of 12, 367.20\n")
    expect run_command("stock.csv --budget 9999 --safety-factor 0").stdout
      .contains("Milk 1L: 5 cases of 12, 54.00\n")
  })
}

test "standard input is read if there's no file" with scenarios {
  with_tool(() => {
    expect run_command("--budget 300", input: sample.utf8_lossy()).stdout == tight_report
    expect run_command("- --budget 300", input: sample.utf8_lossy()).stdout == tight_report
  })
}

test "a mistake in the file orders nothing" with scenarios {
  with_tool(() => {
    expect run_command("--budget 300", input: sample.utf8_lossy() + "Tea,Brew\n")
      == CommandResult { exit_code: 1, stderr: "reorder: line 7: expected 10 cells, but found 2\n" }
    expect run_command("--budget 300", input: sample.utf8_lossy() + "Milk 1L,B,0,0,1,1,1,,1,1\n")
      == CommandResult {
        exit_code: 1,
        stderr: "reorder: item \"Milk 1L\" is listed more than once\n",
      }
  })
}

test "a wrong command line exits with 2" with scenarios {
  with_tool(() => {
    for (arguments, message) in [
      ("x --budget 1", "\"x\": no such file or folder"),
      ("stock.csv", "--budget is needed (see --help)"),
      ("stock.csv --budget -1", "--budget: can't be negative (see --help)"),
      ("stock.csv --budget 1 --review-days 0", "--review-days must be 1 to 365 (see --help)"),
      ("stock.csv --budget 1 --top-up-days 366", "--top-up-days must be 0 to 365 (see --help)"),
      ("stock.csv --budget 1 --suppliers terms.csv", "\"terms.csv\": no such file or folder"),
      (
        "stock.csv --budget 1 --safety-factor 11",
        "--safety-factor: must be from 0 to 10 (see --help)",
      ),
    ] {
      expect run_command(arguments)
        == CommandResult { exit_code: 2, stderr: "reorder: {message}\n" }
    }
  })
}

test "an option that's given twice orders nothing" with scenarios {
  (option, first, other) = each(
    ("--suppliers", "terms.csv", "more.csv"),
    ("--budget", "200", "300"),
    ("--safety-factor", "1", "2"),
    ("--review-days", "1", "2"),
    ("--top-up-days", "1", "2"),
  )

  again = "{option}{each(" ", "=")}{each(first, other)}"
  budget = if option == "--budget" { "" } else { "--budget 200" }
  with_tool(() => {
    write_file("stock.csv", "{plain.header}Milk,Hill,0,0,24,0,0,,12,10\n")
    write_file("terms.csv", "supplier,minimum_order,delivery_charge\nHill,100,5\n")
    write_file("more.csv", "supplier,minimum_order,delivery_charge\nFar,100,5\n")
    expect run_command("stock.csv {budget} {option} {first} {again}")
      == CommandResult { exit_code: 2, stderr: "reorder: {option} was given twice (see --help)\n" }
  })
}

test "a reader that goes away ends the tool with 141" with scenarios {
  with_tool(() => {
    process = start_command("stock.csv --budget 100")
    process.close_output()
    expect process.wait_for_exit(1m) == 141
  })
}

// A file of two items, which are set apart by a note of this many bytes.
fn two_items(on_hand: Int, note_bytes: Size) -> Text {
  "note,{plain.header}{"x".repeat(note_bytes)},Tea,Acme,{on_hand},0,1,0,0,,1,2.50\n"
    + ",Milk,Acme,{on_hand},0,1,0,0,,1,10.80\n"
}

const changed = CommandResult {
  exit_code: 2,
  stderr: "reorder: \"stock.csv\": it has changed since it was read\n",
}

test "a file that's still being written isn't taken to end in the middle of a price"
    with scenarios {
  whole = two_items(0, 70_000)
  with_tool(() => {
    write_file("stock.csv", whole.trim_suffix("0.80\n"))
    (run, _) = sim.pause_at_file_operation(
      4,
      1m,
      () => run_command("stock.csv --budget 5"),
      _ => write_file("stock.csv", whole),
    )

    expect run == changed
  })
}

test "a file that changes at any moment is read as it ends up, or else refused" with scenarios {
  // A small file is read whole, and a large one in pieces.
  note_bytes = each(0, 70_000)
  (short, stocked) = (two_items(0, note_bytes), two_items(9, note_bytes))
  (before, after) = each(
    (short[..], stocked[..]),
    (short[..], short.trim_suffix("0.80\n")),
    (short.trim_suffix("0.80\n"), short[..]),
    (short.trim_suffix(",10.80\n"), short[..]),
  )

  with_tool(() => {
    write_file("stock.csv", before)
    for_before = run_command("stock.csv --budget 5")
    operation = each(1..=12)
    (run, change) = sim.pause_at_file_operation(
      operation,
      1m,
      () => run_command("stock.csv --budget 5"),
      _ => write_file("stock.csv", after),
    )

    if change is none {
      expect run == for_before
    } else {
      expect operation < 12  // So no operation was left out.
      expect run == changed or run == run_command("stock.csv --budget 5")
    }
  })
}

test "a top-up is paid for before other items' cushions" with scenarios {
  rows = """
    Rice,Mill,100,0,100,20,1,,1,1.00
    Oil,Sud Import,10,0,10,0,1,,5,20.00
    """
  suppliers = """
    supplier,minimum_order
    Sud Import,55
    """
  report = """
    Ordering 2 of 2 items for 187.00, from a budget of 187.00.
    Full orders would cost 207.00, so cushions were lowered, to no less than 57%.

    Order from Mill: 127.00
      Rice: 127 cases of 1, 127.00

    Order from Sud Import: 60.00
      Oil: 3 cases of 5, 60.00, 1 to reach the minimum

    At risk: 1 item
      Rice (Mill): thin cushion, 20 short of 247, limited by budget

    """
  expect_report(rows, "--budget 187 --suppliers terms.csv", report, suppliers)
}

test "a mistake in the suppliers file orders nothing, and names that file" with scenarios {
  with_tool(() => {
    write_file("terms.csv", "supplier,minimum_order\nHill Dairy,10\nMill,5\n\"Hill Dairy\",10\n")
    expect run_command("stock.csv --budget 100 --suppliers terms.csv") == CommandResult {
      exit_code: 1,
      stderr: "reorder: \"terms.csv\": supplier \"Hill Dairy\" is listed more than once\n",
    }
  })
}

test "orders are topped up to a minimum, or else held back" with scenarios {
  rows = """
    Milk,Hill Dairy,30,0,24,0,1,,12,10.00
    Butter,Hill Dairy,12,0,10,0,1,,10,15.00
    Beans,"Cole, Sons & Co",30,0,30,0,1,,6,4.50
    Saffron,Fine Foods,1,0,1,0,1,,48,40.00
    Salt,Unlisted,1,0,1,0,1,,48,4.00
    Tea,Blank,1,0,1,0,1,,6,3.00
    """
  suppliers = """
    minimum_order,phone,supplier
    70,1,Hill Dairy
    22.50,2,"Cole, Sons & Co"
    250.00,3, Fine Foods 
    ,4,Blank
    500,5,No items
    """
  report = """
    Ordering 5 of 6 items for 99.50, from a budget of 100.00.

    Order from Blank: 3.00
      Tea: 1 case of 6, 3.00

    Order from Cole, Sons & Co: 22.50
      Beans: 5 cases of 6, 22.50

    Order from Hill Dairy: 70.00
      Milk: 4 cases of 12, 40.00, 2 to reach the minimum
      Butter: 2 cases of 10, 30.00, 1 to reach the minimum

    Order from Unlisted: 4.00
      Salt: 1 case of 48, 4.00

    Held back: 1 supplier
      Fine Foods: 40.00 needed, minimum 250.00, too little to order

    At risk: 1 item
      Saffron (Fine Foods): runs out before the next delivery, 1 short of 2, limited by supplier minimum

    """
  expect_report(rows, "--budget 100 --suppliers terms.csv", report, suppliers)
}

test "top-ups stop at seven days and at shelf life, and skip covered items" with scenarios {
  rows = """
    Day seven,A,10,0,10,0,1,,10,10.00
    Day eight,B,10,0,10,0,1,,10,10.00
    Covered,C,10,10,10,0,1,,1,1.00
    Cream,C,10,0,10,0,1,2,10,10.00
    Cheese,C,10,0,10,0,1,,2,3.00
    Also covered,D,20,0,10,0,1,,1,50.00
    Fish,D,10,0,10,10,1,2,10,10.00
    Oysters,D,10,0,10,0,1,1,24,30.00
    """
  suppliers = """
    supplier,minimum_order
    A,80
    B,80.01
    C,70
    D,25
    """
  report = """
    Ordering 3 of 8 items for 151.00, from a budget of 1000.00.

    Order from A: 80.00
      Day seven: 8 cases of 10, 80.00, 7 to reach the minimum

    Order from C: 71.00
      Cream: 2 cases of 10, 20.00, 1 to reach the minimum
      Cheese: 17 cases of 2, 51.00, 12 to reach the minimum

    Held back: 2 suppliers
      B: 10.00 needed, minimum 80.01, too little to order
      D: 20.00 needed, minimum 25.00, too little to order

    At risk: 3 items
      Day eight (B): runs out before the next delivery, 10 short of 20, limited by supplier minimum
      Fish (D): runs out before the next delivery, 34 short of 44, limited by supplier minimum and shelf life
      Oysters (D): runs out before the next delivery, 10 short of 20, limited by shelf life

    """
  expect_report(rows, "--budget 1000 --suppliers terms.csv", report, suppliers)
}

test "--top-up-days limits how far ahead it buys" with scenarios {
  rows = """
    Day two,A,1,0,0.6,0,1,,1,10.00
    Day four,B,1,0,0.6,0,1,,1,10.00
    """
  suppliers = """
    supplier,minimum_order
    A,30
    B,31
    """
  two_days = """
    Ordering 0 of 2 items for 0.00, from a budget of 30.00.

    Held back: 2 suppliers
      A: 10.00 needed, minimum 30.00, too little to order
      B: 10.00 needed, minimum 31.00, too little to order

    At risk: 2 items
      Day two (A): runs out before the next delivery, 1 short of 2, limited by supplier minimum
      Day four (B): runs out before the next delivery, 1 short of 2, limited by supplier minimum

    """
  four_days = """
    Ordering 1 of 2 items for 30.00, from a budget of 30.00.

    Order from A: 30.00
      Day two: 3 cases of 1, 30.00, 2 to reach the minimum

    Held back: 1 supplier
      B: 10.00 needed, minimum 31.00, too little to order

    At risk: 1 item
      Day four (B): runs out before the next delivery, 1 short of 2, limited by supplier minimum

    """
  (days, report) = each((2, two_days), (4, four_days))
  expect_report(rows, "--budget 30 --top-up-days {days} --suppliers terms.csv", report, suppliers)
}

test "a slow item isn't bought months ahead to reach a minimum" with scenarios {
  rows = """
    Saffron,Fine,0,0,0.01,0,0,,1,40
    Salt,Fine,0,0,10,0,0,,10,5
    """
  suppliers = """
    supplier,minimum_order,delivery_charge
    Fine,50,
    """
  report = """
    Ordering 2 of 2 items for 50.00, from a budget of 2000.00.

    Order from Fine: 50.00
      Saffron: 1 case of 1, 40.00
      Salt: 2 cases of 10, 10.00, 1 to reach the minimum

    At risk: 0 items

    """
  expect_report(rows, "--budget 2000 --top-up-days 1 --suppliers terms.csv", report, suppliers)
}

test "a top-up can just reach its cap, and only a full order can pass it" with scenarios {
  rows = """
    Equal,A,0,0,1,0,0,,4,10
    Just over,B,0,0,0.999,0,0,,4,10
    Big case,C,0,0,1,0,0,,48,20
    Open order,D,4,5,2,0,4,,8,10
    Slow,E,0,0,0.2,0,0,,1,10
    Quick,E,0,0,10,0,0,,10,1
    """
  suppliers = """
    supplier,minimum_order,delivery_charge
    A,20,
    B,20,
    C,20,
    D,20,
    E,12,
    """
  report = """
    Ordering 4 of 6 items for 61.00, from a budget of 1000.00.

    Order from A: 20.00
      Equal: 2 cases of 4, 20.00, 1 to reach the minimum

    Order from C: 20.00
      Big case: 1 case of 48, 20.00

    Order from E: 21.00
      Slow: 2 cases of 1, 20.00, 1 to reach the minimum
      Quick: 1 case of 10, 1.00

    Held back: 2 suppliers
      B: 10.00 needed, minimum 20.00, too little to order
      D: 10.00 needed, minimum 20.00, too little to order

    At risk: 2 items
      Just over (B): runs out before the next delivery, 1 short of 1, limited by supplier minimum
      Open order (D): runs out before the next delivery, 1 short of 10, limited by supplier minimum

    """
  expect_report(rows, "--budget 1000 --suppliers terms.csv", report, suppliers)
}

test "an opening order below 100% of demand is due with its last case" with scenarios {
  rows = """
    Oil,Sud Import,0,0,10,0,0,,5,5.00
    Flour,Mill,0,0,100,0,0,,1,1.00
    Milk,Hill Dairy,0,0,100,0,0,,1,1.00
    Soap,Clean Co,0,0,100,0,0,,1,1.00
    """
  suppliers = """
    supplier,minimum_order
    Sud Import,15
    Mill,40
    Clean Co,50
    """
  report = """
    Ordering 2 of 4 items for 121.00, from a budget of 121.00.
    Full orders would cost 315.00, so targets were lowered, to no less than 49% of demand, except for suppliers that are held back.

    Order from Hill Dairy: 60.00
      Milk: 60 cases of 1, 60.00

    Order from Mill: 61.00
      Flour: 61 cases of 1, 61.00

    Held back: 2 suppliers
      Clean Co: 100.00 needed, minimum 50.00, limited by budget
      Sud Import: 10.00 needed, minimum 15.00, limited by budget

    At risk: 4 items
      Oil (Sud Import): runs out before the next delivery, 10 short of 10, limited by budget
      Flour (Mill): runs out before the next delivery, 39 short of 100, limited by budget
      Milk (Hill Dairy): runs out before the next delivery, 40 short of 100, limited by budget
      Soap (Clean Co): runs out before the next delivery, 100 short of 100, limited by budget

    """
  expect_report(rows, "--budget 121 --suppliers terms.csv", report, suppliers)
}

test "any other opening order is due when an item first wants a case" with scenarios {
  rows = """
    Rice,Mill,100,0,100,20,1,,1,1.00
    Wine,Zed,10,0,10,0,1,,10,20.00
    Beer,Abbey,10,0,10,0,1,,10,20.00
    Tea,Leaf,20,0,10,1,1,,10,5.00
    """
  suppliers = """
    supplier,minimum_order
    Abbey,40
    Leaf,10
    Zed,60
    """
  report = """
    Ordering 3 of 4 items for 195.00, from a budget of 195.00.
    Full orders would cost 257.00, so targets were lowered, to no less than 99% of demand, except for suppliers that are held back.

    Order from Leaf: 10.00
      Tea: 2 cases of 10, 10.00, 1 to reach the minimum

    Order from Mill: 125.00
      Rice: 125 cases of 1, 125.00

    Order from Zed: 60.00
      Wine: 3 cases of 10, 60.00, 2 to reach the minimum

    Held back: 1 supplier
      Abbey: 20.00 needed, minimum 40.00, limited by budget

    At risk: 2 items
      Rice (Mill): thin cushion, 22 short of 247, limited by budget
      Beer (Abbey): runs out before the next delivery, 10 short of 20, limited by budget

    """
  expect_report(rows, "--budget 195 --suppliers terms.csv", report, suppliers)
}

test "a suppliers file with no minimums changes nothing" with scenarios {
  with_tool(() => {
    write_file("terms.csv", "supplier,minimum_order\nHill Dairy,0\nNo items,500\n")
    expect run_command("stock.csv --budget 300 --suppliers terms.csv").stdout == tight_report
    expect run_command("stock.csv --budget 60 --suppliers terms.csv").stdout == starved_report
  })
}

test "a bad charge orders nothing, and names the file and the column" with scenarios {
  (lines, line_number, cell) = each(
    ("Hill Dairy,10,5\nNo items,,-1\n", 3, "-1"),
    ("Hill Dairy,10,1000000000.01\n", 2, "1000000000.01"),
  )

  with_tool(() => {
    write_file("stock.csv", "{plain.header}Milk,Hill Dairy,30,0,24,0,1,,12,10.00\n")
    write_file("terms.csv", "supplier,minimum_order,delivery_charge\n{lines}")
    expect run_command("stock.csv --budget 100 --suppliers terms.csv") == CommandResult {
      exit_code: 1,
      stderr: "reorder: \"terms.csv\": line {line_number}: delivery_charge must be blank or a "
        + "number from 0 to 1000000000 with at most 2 decimals, but is \"{cell}\"\n",
    }
  })
}

test "a charges heading that's nearly right orders nothing" with scenarios {
  (lines, heading) = each(
    ("supplier,minimum_order,Delivery_Charge\nHill,,5\n", "Delivery_Charge"),
    ("supplier,minimum_order,delivery_charge\u{a0}\nHill,,5\n", "delivery_charge\u{a0}"),
    ("supplier,Our delivery charges (EUR),minimum_order\nHill,5,\n", "Our delivery charges (EUR)"),
  )

  with_tool(() => {
    write_file("stock.csv", "{plain.header}Milk,Hill,0,0,24,0,0,,12,10\n")
    write_file("terms.csv", lines)
    expect run_command("stock.csv --budget 20 --suppliers terms.csv") == CommandResult {
      exit_code: 1,
      stderr: "reorder: \"terms.csv\": line 1: the header has \"{heading}\", which must be spelled "
        + "exactly delivery_charge\n",
    }
  })
}

test "a charge is its order's last line, and is in the totals" with scenarios {
  rows = """
    Milk,Hill Dairy,30,0,24,0,1,,12,10.00
    Beans,"Cole, Sons & Co",30,0,30,0,1,,6,4.50
    Butter,Hill Dairy,12,0,10,0,1,,10,15.00
    Salt,Unlisted,1,0,1,0,1,,48,4.00
    """
  suppliers = """
    supplier,minimum_order,delivery_charge
    Hill Dairy,,12.50
    "Cole, Sons & Co",20,5
    """
  report = """
    Ordering 4 of 4 items for 79.00, from a budget of 200.00.

    Order from Cole, Sons & Co: 27.50
      Beans: 5 cases of 6, 22.50
      Delivery: 5.00

    Order from Hill Dairy: 47.50
      Milk: 2 cases of 12, 20.00
      Butter: 1 case of 10, 15.00
      Delivery: 12.50

    Order from Unlisted: 4.00
      Salt: 1 case of 48, 4.00

    At risk: 0 items

    """
  expect_report(rows, "--budget 200 --suppliers terms.csv", report, suppliers)
}

test "there's no charge if it's blank or 0, or if the supplier gets nothing" with scenarios {
  rows = """
    Tea,Blank,1,0,1,0,1,,6,3.00
    Salt,Zero,1,0,1,0,1,,48,4.00
    Rice,Covered,10,10,10,0,1,,4,26.00
    Oysters,Spoils,10,0,10,0,1,1,24,30.00
    """
  suppliers = """
    delivery_charge,phone,supplier,minimum_order
    ,1,Blank,
    0.00,2,Zero,
    9,3,Covered,
    8,4,Spoils,
    7,5,No items,
    """
  report = """
    Ordering 2 of 4 items for 7.00, from a budget of 200.00.

    Order from Blank: 3.00
      Tea: 1 case of 6, 3.00

    Order from Zero: 4.00
      Salt: 1 case of 48, 4.00

    At risk: 1 item
      Oysters (Spoils): runs out before the next delivery, 10 short of 20, limited by shelf life

    """
  expect_report(rows, "--budget 200 --suppliers terms.csv", report, suppliers)
}

test "a charge doesn't help to reach a minimum, and isn't in what's needed" with scenarios {
  rows = """
    Milk,Hill Dairy,30,0,24,0,1,,12,10.00
    Saffron,Fine Foods,1,0,1,0,1,,48,40.00
    """
  suppliers = """
    supplier,minimum_order,delivery_charge
    Hill Dairy,40,25
    Fine Foods,50,20
    """
  report = """
    Ordering 1 of 2 items for 65.00, from a budget of 500.00.

    Order from Hill Dairy: 65.00
      Milk: 4 cases of 12, 40.00, 2 to reach the minimum
      Delivery: 25.00

    Held back: 1 supplier
      Fine Foods: 40.00 needed, minimum 50.00, too little to order

    At risk: 1 item
      Saffron (Fine Foods): runs out before the next delivery, 1 short of 2, limited by supplier minimum

    """
  expect_report(rows, "--budget 500 --suppliers terms.csv", report, suppliers)
}

test "the smallest and the largest charges add up exactly" with scenarios {
  rows = """
    Tea,A,1,0,1,0,1,,6,3.00
    Salt,B,1,0,1,0,1,,48,4.00
    Oil,C,1,0,1,0,1,,6,42.00
    Wine,D,1,0,1,0,1,,6,60.00
    """
  suppliers = """
    supplier,minimum_order,delivery_charge
    A,0,0.01
    B,0,1000000000
    C,0," 1000000000.000 "
    D,0,1000000000
    """
  report = """
    Ordering 4 of 4 items for 3000000109.01, from a budget of 5000000000.00.

    Order from A: 3.01
      Tea: 1 case of 6, 3.00
      Delivery: 0.01

    Order from B: 1000000004.00
      Salt: 1 case of 48, 4.00
      Delivery: 1000000000.00

    Order from C: 1000000042.00
      Oil: 1 case of 6, 42.00
      Delivery: 1000000000.00

    Order from D: 1000000060.00
      Wine: 1 case of 6, 60.00
      Delivery: 1000000000.00

    At risk: 0 items

    """
  expect_report(rows, "--budget 5000000000 --suppliers terms.csv", report, suppliers)
}

const caviar_and_milk = """
  Caviar,Fine Foods,1,0,1,0,1,,1,490.00
  Milk,Fine Foods,1,0,1,0,1,,12,10.00
  Salt,Mill,1,0,1,0,1,,48,4.00
  """

const fine_foods_charge = "supplier,minimum_order,delivery_charge\nFine Foods,,5"

test "a case that's too dear doesn't shut out a supplier that only has a charge" with scenarios {
  // The second budget would pay for the caviar, but not with its delivery.
  budget = each("19.00", "494.99")
  report = """
    Ordering 2 of 3 items for 19.00, from a budget of {budget}.
    Full orders would cost 509.00, so targets were lowered, to no less than 99% of demand.

    Order from Fine Foods: 15.00
      Milk: 1 case of 12, 10.00
      Delivery: 5.00

    Order from Mill: 4.00
      Salt: 1 case of 48, 4.00

    At risk: 1 item
      Caviar (Fine Foods): runs out before the next delivery, 1 short of 2, limited by budget

    """
  expect_report(
    caviar_and_milk,
    "--budget {budget} --suppliers terms.csv",
    report,
    fine_foods_charge,
  )
}

test "a charge isn't paid unless a case can be too, and its supplier isn't held back"
    with scenarios {
  report = """
    Ordering 1 of 3 items for 4.00, from a budget of 14.99.
    Full orders would cost 509.00, so targets were lowered, to no less than 99% of demand.

    Order from Mill: 4.00
      Salt: 1 case of 48, 4.00

    At risk: 2 items
      Caviar (Fine Foods): runs out before the next delivery, 1 short of 2, limited by budget
      Milk (Fine Foods): runs out before the next delivery, 1 short of 2, limited by budget

    """
  expect_report(caviar_and_milk, "--budget 14.99 --suppliers terms.csv", report, fine_foods_charge)
}

test "the summary leaves out a supplier that's held back, whose line shows its charge"
    with scenarios {
  rows = "Milk,Hill,0,0,48,0,0,,12,10"
  suppliers = """
    supplier,minimum_order,delivery_charge
    Hill,40,25
    """
  report = """
    Ordering 0 of 1 item for 0.00, from a budget of 60.00.
    Full orders would cost 65.00, so targets were lowered, to no less than 87% of demand, except for suppliers that are held back.

    Held back: 1 supplier
      Hill: 40.00 needed, minimum 40.00, delivery 25.00, limited by budget

    At risk: 1 item
      Milk (Hill): runs out before the next delivery, 48 short of 48, limited by budget

    """
  expect_report(rows, "--budget 60 --suppliers terms.csv", report, suppliers)
}

test "it leaves out one with too little to order too, whose line shows no charge" with scenarios {
  rows = """
    Rice,Mill,100,0,100,20,1,,1,1.00
    Saffron,Fine,1,0,1,0,1,,48,40.00
    """
  suppliers = """
    supplier,minimum_order,Old delivery charge,delivery_charge,freight
    Mill,,9,5,7
    Fine,250,9,20,7
    """
  report = """
    Ordering 1 of 2 items for 132.00, from a budget of 132.00.
    Full orders would cost 152.00, so cushions were lowered, to no less than 57%, except for suppliers that are held back.

    Order from Mill: 132.00
      Rice: 127 cases of 1, 127.00
      Delivery: 5.00

    Held back: 1 supplier
      Fine: 40.00 needed, minimum 250.00, too little to order

    At risk: 2 items
      Rice (Mill): thin cushion, 20 short of 247, limited by budget
      Saffron (Fine): runs out before the next delivery, 1 short of 2, limited by supplier minimum

    """
  expect_report(rows, "--budget 132 --suppliers terms.csv", report, suppliers)
}
