// The options and the exit codes.
import server/scenarios { CommandResult, run_command, start_command, write_file }
import ../main { with_tool }
import ../plain

test "the options set the cushions and the days to cover" with scenarios {
  with_tool(() => {
    // Nine days of milk is 540, less 130 in stock. Shelf life allows just that 410.
    expect run_command("stock.csv --budget 9999 --safety-factor 0 --review-days 7").stdout
      .contains("Milk 1L: 34 cases of 12, 367.20\n")
    expect run_command("stock.csv --budget 9999 --safety-factor 0").stdout
      .contains("Milk 1L: 5 cases of 12, 54.00\n")
  })
}

test "a wrong command line exits with 2" with scenarios {
  with_tool(() => {
    for (arguments, message) in [
      ("x --budget 1", "\"x\": no such file or folder"),
      ("stock.csv", "--budget is needed (see --help)"),
      ("stock.csv --budget -1", "--budget: can't be negative (see --help)"),
      ("stock.csv --budget 1 --review-days 0", "--review-days must be 1 to 365 (see --help)"),
      ("stock.csv --budget 1 --top-up-days 366", "--top-up-days must be 0 to 365 (see --help)"),
      ("stock.csv --budget 1 --suppliers terms.csv", "\"terms.csv\": no such file or folder"),
      (
        "stock.csv --budget 1 --safety-factor 11",
        "--safety-factor: must be from 0 to 10 (see --help)",
      ),
    ] {
      expect run_command(arguments)
        == CommandResult { exit_code: 2, stderr: "reorder: {message}\n" }
    }
  })
}

test "an option that's given twice orders nothing" with scenarios {
  (option, first, other) = each(
    ("--suppliers", "terms.csv", "more.csv"),
    ("--budget", "200", "300"),
    ("--safety-factor", "1", "2"),
    ("--review-days", "1", "2"),
    ("--top-up-days", "1", "2"),
  )

  again = "{option}{each(" ", "=")}{each(first, other)}"
  budget = if option == "--budget" { "" } else { "--budget 200" }
  with_tool(() => {
    write_file("stock.csv", "{plain.header}Milk,Hill,0,0,24,0,0,,12,10\n")
    write_file("terms.csv", "supplier,minimum_order,delivery_charge\nHill,100,5\n")
    write_file("more.csv", "supplier,minimum_order,delivery_charge\nFar,100,5\n")
    expect run_command("stock.csv {budget} {option} {first} {again}")
      == CommandResult { exit_code: 2, stderr: "reorder: {option} was given twice (see --help)\n" }
  })
}

test "a reader that goes away ends the tool with 141" with scenarios {
  with_tool(() => {
    process = start_command("stock.csv --budget 100")
    process.close_output()
    expect process.wait_for_exit(1m) == 141
  })
}
