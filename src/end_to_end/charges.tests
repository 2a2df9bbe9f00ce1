// Suppliers' delivery charges.
import server/scenarios { CommandResult, run_command, write_file }
import ../main { expect_report, with_tool }
import ../plain

test "a bad charge orders nothing, and names the file and the column" with scenarios {
  (lines, line_number, cell) = each(
    ("Hill Dairy,10,5\nNo items,,-1\n", 3, "-1"),
    ("Hill Dairy,10,1000000000.01\n", 2, "1000000000.01"),
  )

  with_tool(() => {
    write_file("stock.csv", "{plain.header}Milk,Hill Dairy,30,0,24,0,1,,12,10.00\n")
    write_file("terms.csv", "supplier,minimum_order,delivery_charge\n{lines}")
    expect run_command("stock.csv --budget 100 --suppliers terms.csv") == CommandResult {
      exit_code: 1,
      stderr: "reorder: \"terms.csv\": line {line_number}: delivery_charge must be blank or a "
        + "number from 0 to 1000000000 with at most 2 decimals, but is \"{cell}\"\n",
    }
  })
}

test "a charges heading that's nearly right orders nothing" with scenarios {
  (lines, heading) = each(
    ("supplier,minimum_order,Delivery_Charge\nHill,,5\n", "Delivery_Charge"),
    ("supplier,minimum_order,delivery_charge\u{a0}\nHill,,5\n", "delivery_charge\u{a0}"),
    ("supplier,Our delivery charges (EUR),minimum_order\nHill,5,\n", "Our delivery charges (EUR)"),
  )

  with_tool(() => {
    write_file("stock.csv", "{plain.header}Milk,Hill,0,0,24,0,0,,12,10\n")
    write_file("terms.csv", lines)
    expect run_command("stock.csv --budget 20 --suppliers terms.csv") == CommandResult {
      exit_code: 1,
      stderr: "reorder: \"terms.csv\": line 1: the header has \"{heading}\", which must be spelled "
        + "exactly delivery_charge\n",
    }
  })
}

test "a charge is its order's last line, and is in the totals" with scenarios {
  rows = """
    Milk,Hill Dairy,30,0,24,0,1,,12,10.00
    Beans,"Cole, Sons & Co",30,0,30,0,1,,6,4.50
    Butter,Hill Dairy,12,0,10,0,1,,10,15.00
    Salt,Unlisted,1,0,1,0,1,,48,4.00
    """
  suppliers = """
    supplier,minimum_order,delivery_charge
    Hill Dairy,,12.50
    "Cole, Sons & Co",20,5
    """
  report = """
    Ordering 4 of 4 items for 79.00, from a budget of 200.00.

    Order from Cole, Sons & Co: 27.50
      Beans: 5 cases of 6, 22.50
      Delivery: 5.00

    Order from Hill Dairy: 47.50
      Milk: 2 cases of 12, 20.00
      Butter: 1 case of 10, 15.00
      Delivery: 12.50

    Order from Unlisted: 4.00
      Salt: 1 case of 48, 4.00

    At risk: 0 items

    """
  expect_report(rows, "--budget 200 --suppliers terms.csv", report, suppliers)
}

test "there's no charge if it's blank or 0, or if the supplier gets nothing" with scenarios {
  rows = """
    Tea,Blank,1,0,1,0,1,,6,3.00
    Salt,Zero,1,0,1,0,1,,48,4.00
    Rice,Covered,10,10,10,0,1,,4,26.00
    Oysters,Spoils,10,0,10,0,1,1,24,30.00
    """
  suppliers = """
    delivery_charge,phone,supplier,minimum_order
    ,1,Blank,
    0.00,2,Zero,
    9,3,Covered,
    8,4,Spoils,
    7,5,No items,
    """
  report = """
    Ordering 2 of 4 items for 7.00, from a budget of 200.00.

    Order from Blank: 3.00
      Tea: 1 case of 6, 3.00

    Order from Zero: 4.00
      Salt: 1 case of 48, 4.00

    At risk: 1 item
      Oysters (Spoils): runs out before the next delivery, 10 short of 20, limited by shelf life

    """
  expect_report(rows, "--budget 200 --suppliers terms.csv", report, suppliers)
}

test "a charge doesn't help to reach a minimum, and isn't in what's needed" with scenarios {
  rows = """
    Milk,Hill Dairy,30,0,24,0,1,,12,10.00
    Saffron,Fine Foods,1,0,1,0,1,,48,40.00
    """
  suppliers = """
    supplier,minimum_order,delivery_charge
    Hill Dairy,40,25
    Fine Foods,50,20
    """
  report = """
    Ordering 1 of 2 items for 65.00, from a budget of 500.00.

    Order from Hill Dairy: 65.00
      Milk: 4 cases of 12, 40.00, 2 to reach the minimum
      Delivery: 25.00

    Held back: 1 supplier
      Fine Foods: 40.00 needed, minimum 50.00, too little to order

    At risk: 1 item
      Saffron (Fine Foods): runs out before the next delivery, 1 short of 2, limited by supplier minimum

    """
  expect_report(rows, "--budget 500 --suppliers terms.csv", report, suppliers)
}

test "the smallest and the largest charges add up exactly" with scenarios {
  rows = """
    Tea,A,1,0,1,0,1,,6,3.00
    Salt,B,1,0,1,0,1,,48,4.00
    Oil,C,1,0,1,0,1,,6,42.00
    Wine,D,1,0,1,0,1,,6,60.00
    """
  suppliers = """
    supplier,minimum_order,delivery_charge
    A,0,0.01
    B,0,1000000000
    C,0," 1000000000.000 "
    D,0,1000000000
    """
  report = """
    Ordering 4 of 4 items for 3000000109.01, from a budget of 5000000000.00.

    Order from A: 3.01
      Tea: 1 case of 6, 3.00
      Delivery: 0.01

    Order from B: 1000000004.00
      Salt: 1 case of 48, 4.00
      Delivery: 1000000000.00

    Order from C: 1000000042.00
      Oil: 1 case of 6, 42.00
      Delivery: 1000000000.00

    Order from D: 1000000060.00
      Wine: 1 case of 6, 60.00
      Delivery: 1000000000.00

    At risk: 0 items

    """
  expect_report(rows, "--budget 5000000000 --suppliers terms.csv", report, suppliers)
}

const caviar_and_milk = """
  Caviar,Fine Foods,1,0,1,0,1,,1,490.00
  Milk,Fine Foods,1,0,1,0,1,,12,10.00
  Salt,Mill,1,0,1,0,1,,48,4.00
  """

const fine_foods_charge = "supplier,minimum_order,delivery_charge\nFine Foods,,5"

test "a case that's too dear doesn't shut out a supplier that only has a charge" with scenarios {
  // The second budget would pay for the caviar, but not with its delivery.
  budget = each("19.00", "494.99")
  report = """
    Ordering 2 of 3 items for 19.00, from a budget of {budget}.
    Full orders would cost 509.00, so targets were lowered, to no less than 99% of demand.

    Order from Fine Foods: 15.00
      Milk: 1 case of 12, 10.00
      Delivery: 5.00

    Order from Mill: 4.00
      Salt: 1 case of 48, 4.00

    At risk: 1 item
      Caviar (Fine Foods): runs out before the next delivery, 1 short of 2, limited by budget

    """
  expect_report(
    caviar_and_milk,
    "--budget {budget} --suppliers terms.csv",
    report,
    fine_foods_charge,
  )
}

test "a charge isn't paid unless a case can be too, and its supplier isn't held back"
    with scenarios {
  report = """
    Ordering 1 of 3 items for 4.00, from a budget of 14.99.
    Full orders would cost 509.00, so targets were lowered, to no less than 99% of demand.

    Order from Mill: 4.00
      Salt: 1 case of 48, 4.00

    At risk: 2 items
      Caviar (Fine Foods): runs out before the next delivery, 1 short of 2, limited by budget
      Milk (Fine Foods): runs out before the next delivery, 1 short of 2, limited by budget

    """
  expect_report(caviar_and_milk, "--budget 14.99 --suppliers terms.csv", report, fine_foods_charge)
}

test "the summary excepts a supplier that the budget holds back, whose line shows its charge"
    with scenarios {
  rows = "Milk,Hill,0,0,48,0,0,,12,10"
  suppliers = """
    supplier,minimum_order,delivery_charge
    Hill,40,25
    """
  report = """
    Ordering 0 of 1 item for 0.00, from a budget of 60.00.
    Full orders would cost 65.00, so targets were lowered, to no less than 87% of demand, except for suppliers that are held back.

    Held back: 1 supplier
      Hill: 40.00 needed, minimum 40.00, delivery 25.00, limited by budget

    At risk: 1 item
      Milk (Hill): runs out before the next delivery, 48 short of 48, limited by budget

    """
  expect_report(rows, "--budget 60 --suppliers terms.csv", report, suppliers)
}

test "the summary excepts a supplier with too little to order, whose line shows no charge"
    with scenarios {
  rows = """
    Rice,Mill,100,0,100,20,1,,1,1.00
    Saffron,Fine,1,0,1,0,1,,48,40.00
    """
  suppliers = """
    supplier,minimum_order,Old delivery charge,delivery_charge,freight
    Mill,,9,5,7
    Fine,250,9,20,7
    """
  report = """
    Ordering 1 of 2 items for 132.00, from a budget of 132.00.
    Full orders would cost 152.00, so cushions were lowered, to no less than 57%, except for suppliers that are held back.

    Order from Mill: 132.00
      Rice: 127 cases of 1, 127.00
      Delivery: 5.00

    Held back: 1 supplier
      Fine: 40.00 needed, minimum 250.00, too little to order

    At risk: 2 items
      Rice (Mill): thin cushion, 20 short of 247, limited by budget
      Saffron (Fine): runs out before the next delivery, 1 short of 2, limited by supplier minimum

    """
  expect_report(rows, "--budget 132 --suppliers terms.csv", report, suppliers)
}

test "a budget a cent short of the first case and its charge buys a later item's case"
    with scenarios {
  rows = """
    Truffle,Fine,1,0,1,0,1,,1,90
    Eggs,Fine,1,0,1,0,1,,12,6
    """
  suppliers = """
    supplier,minimum_order,delivery_charge
    Fine,,8
    """
  report = """
    Ordering 1 of 2 items for 14.00, from a budget of 97.99.
    Full orders would cost 104.00, so targets were lowered, to no less than 99% of demand.

    Order from Fine: 14.00
      Eggs: 1 case of 12, 6.00
      Delivery: 8.00

    At risk: 1 item
      Truffle (Fine): runs out before the next delivery, 1 short of 2, limited by budget

    """
  expect_report(rows, "--budget 97.99 --suppliers terms.csv", report, suppliers)
}

test "a budget a cent short of the cheapest case and its charge buys nothing" with scenarios {
  rows = """
    Truffle,Fine,1,0,1,0,1,,1,90
    Eggs,Fine,1,0,1,0,1,,12,6
    """
  suppliers = """
    supplier,minimum_order,delivery_charge
    Fine,,8
    """
  report = """
    Ordering 0 of 2 items for 0.00, from a budget of 13.99.
    Full orders would cost 104.00, so targets were lowered, to no less than 99% of demand.

    At risk: 2 items
      Truffle (Fine): runs out before the next delivery, 1 short of 2, limited by budget
      Eggs (Fine): runs out before the next delivery, 1 short of 2, limited by budget

    """
  expect_report(rows, "--budget 13.99 --suppliers terms.csv", report, suppliers)
}

test "a held-back line leaves out the opening order's cost, so it can seem to fit the budget"
    with scenarios {
  rows = "Oil,Sud,0,0,6,0,0,,6,42"
  suppliers = """
    supplier,minimum_order,delivery_charge
    Sud,50,5
    """
  report = """
    Ordering 0 of 1 item for 0.00, from a budget of 60.00.
    Full orders would cost 89.00, so targets were lowered, to no less than 99% of demand, except for suppliers that are held back.

    Held back: 1 supplier
      Sud: 42.00 needed, minimum 50.00, delivery 5.00, limited by budget

    At risk: 1 item
      Oil (Sud): runs out before the next delivery, 6 short of 6, limited by budget

    """
  expect_report(rows, "--budget 60 --suppliers terms.csv", report, suppliers)
}
