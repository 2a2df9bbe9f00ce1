// How the files are given, and what happens if one has a mistake.
import server/scenarios { CommandResult, run_command, write_file }
import ../main { sample, tight_report, with_tool }
import ../plain

test "standard input is read if there's no file" with scenarios {
  with_tool(() => {
    expect run_command("--budget 300", input: sample.utf8_lossy()).stdout == tight_report
    expect run_command("- --budget 300", input: sample.utf8_lossy()).stdout == tight_report
  })
}

test "a mistake in the file orders nothing" with scenarios {
  with_tool(() => {
    expect run_command("--budget 300", input: sample.utf8_lossy() + "Tea,Brew\n")
      == CommandResult { exit_code: 1, stderr: "reorder: line 7: expected 10 cells, but found 2\n" }
    expect run_command("--budget 300", input: sample.utf8_lossy() + "Milk 1L,B,0,0,1,1,1,,1,1\n")
      == CommandResult {
        exit_code: 1,
        stderr: "reorder: item \"Milk 1L\" is listed more than once\n",
      }
  })
}

test "a spreadsheet's export is read, and its suppliers are sorted by their bytes" with scenarios {
  export = "\u{feff}supplier,item,aisle,on_hand,on_order,daily_demand,demand_sd,lead_days,"
    + "shelf_days,case_price,case_size\r\n"
    + "Étoile,Tea,1,1,0,1,0,1,,4,6\r\n"
    + "aldo,Salt,2,1,0,1,0,1,,2,6\r\n"
    + "\r\n"
    + "Zest,\"Pizza 12\"\" box\",3,34,0,10,5,3,,7.50,25\r\n"
    + " Zest ,Foil,4,1,0,1,0,1,,3.000,6"
  report = """
    Ordering 4 of 4 items for 24.00, from a budget of 100.00.

    Order from Zest: 18.00
      Pizza 12" box: 2 cases of 25, 15.00
      Foil: 1 case of 6, 3.00

    Order from aldo: 2.00
      Salt: 1 case of 6, 2.00

    Order from Étoile: 4.00
      Tea: 1 case of 6, 4.00

    At risk: 0 items

    """
  with_tool(() => {
    expect run_command("--budget 100 --safety-factor 2", input: export)
      == CommandResult { stdout: report }
  })
}

test "a stock file with no items gets an empty report, even with a suppliers file" with scenarios {
  with_tool(() => {
    write_file("stock.csv", plain.header)
    write_file("terms.csv", "supplier,minimum_order,delivery_charge\nHill,40,5\n")
    expect run_command("stock.csv --budget 50 --suppliers terms.csv") == CommandResult {
      stdout: "Ordering 0 of 0 items for 0.00, from a budget of 50.00.\n\nAt risk: 0 items\n",
    }
  })
}

test "a repeated item is refused even if neither line needs an order" with scenarios {
  rows = "Milk,Hill,500,0,1,0,1,,12,10\nSalt,Mill,1,0,1,0,1,,6,2\n"
    + "Milk\u{a0},Far,500,0,1,0,1,,12,10\n"
  with_tool(() => {
    write_file("stock.csv", plain.header + rows)
    expect run_command("stock.csv --budget 50")
      == CommandResult { exit_code: 1, stderr: "reorder: item \"Milk\" is listed more than once\n" }
  })
}

test "if both files are at fault, the suppliers file is the one that's reported" with scenarios {
  with_tool(() => {
    write_file("terms.csv", "supplier,minimum_order,delivery_charge\nHill,ten,5\n")
    expect run_command("missing.csv --budget 50 --suppliers terms.csv") == CommandResult {
      exit_code: 1,
      stderr: "reorder: \"terms.csv\": line 2: minimum_order must be blank or a number from 0 to "
        + "1000000000 with at most 2 decimals, but is \"ten\"\n",
    }
  })
}
