// Suppliers' minimum orders, and the top-ups that reach them.
import server/scenarios { CommandResult, run_command, write_file }
import ../main { expect_report, starved_report, tight_report, with_tool }

test "a suppliers file with no minimums changes nothing" with scenarios {
  with_tool(() => {
    write_file("terms.csv", "supplier,minimum_order\nHill Dairy,0\nNo items,500\n")
    expect run_command("stock.csv --budget 300 --suppliers terms.csv").stdout == tight_report
    expect run_command("stock.csv --budget 60 --suppliers terms.csv").stdout == starved_report
  })
}

test "a mistake in the suppliers file orders nothing, and names that file" with scenarios {
  with_tool(() => {
    write_file("terms.csv", "supplier,minimum_order\nHill Dairy,10\nMill,5\n\"Hill Dairy\",10\n")
    expect run_command("stock.csv --budget 100 --suppliers terms.csv") == CommandResult {
      exit_code: 1,
      stderr: "reorder: \"terms.csv\": supplier \"Hill Dairy\" is listed more than once\n",
    }
  })
}

test "orders are topped up to a minimum, or else held back" with scenarios {
  rows = """
    Milk,Hill Dairy,30,0,24,0,1,,12,10.00
    Butter,Hill Dairy,12,0,10,0,1,,10,15.00
    Beans,"Cole, Sons & Co",30,0,30,0,1,,6,4.50
    Saffron,Fine Foods,1,0,1,0,1,,48,40.00
    Salt,Unlisted,1,0,1,0,1,,48,4.00
    Tea,Blank,1,0,1,0,1,,6,3.00
    """
  suppliers = """
    minimum_order,phone,supplier
    70,1,Hill Dairy
    22.50,2,"Cole, Sons & Co"
    250.00,3, Fine Foods 
    ,4,Blank
    500,5,No items
    """
  report = """
    Ordering 5 of 6 items for 99.50, from a budget of 100.00.

    Order from Blank: 3.00
      Tea: 1 case of 6, 3.00

    Order from Cole, Sons & Co: 22.50
      Beans: 5 cases of 6, 22.50

    Order from Hill Dairy: 70.00
      Milk: 4 cases of 12, 40.00, 2 to reach the minimum
      Butter: 2 cases of 10, 30.00, 1 to reach the minimum

    Order from Unlisted: 4.00
      Salt: 1 case of 48, 4.00

    Held back: 1 supplier
      Fine Foods: 40.00 needed, minimum 250.00, too little to order

    At risk: 1 item
      Saffron (Fine Foods): runs out before the next delivery, 1 short of 2, limited by supplier minimum

    """
  expect_report(rows, "--budget 100 --suppliers terms.csv", report, suppliers)
}

test "top-ups stop at seven days and at shelf life, and skip covered items" with scenarios {
  rows = """
    Day seven,A,10,0,10,0,1,,10,10.00
    Day eight,B,10,0,10,0,1,,10,10.00
    Covered,C,10,10,10,0,1,,1,1.00
    Cream,C,10,0,10,0,1,2,10,10.00
    Cheese,C,10,0,10,0,1,,2,3.00
    Also covered,D,20,0,10,0,1,,1,50.00
    Fish,D,10,0,10,10,1,2,10,10.00
    Oysters,D,10,0,10,0,1,1,24,30.00
    """
  suppliers = """
    supplier,minimum_order
    A,80
    B,80.01
    C,70
    D,25
    """
  report = """
    Ordering 3 of 8 items for 151.00, from a budget of 1000.00.

    Order from A: 80.00
      Day seven: 8 cases of 10, 80.00, 7 to reach the minimum

    Order from C: 71.00
      Cream: 2 cases of 10, 20.00, 1 to reach the minimum
      Cheese: 17 cases of 2, 51.00, 12 to reach the minimum

    Held back: 2 suppliers
      B: 10.00 needed, minimum 80.01, too little to order
      D: 20.00 needed, minimum 25.00, too little to order

    At risk: 3 items
      Day eight (B): runs out before the next delivery, 10 short of 20, limited by supplier minimum
      Fish (D): runs out before the next delivery, 34 short of 44, limited by supplier minimum and shelf life
      Oysters (D): runs out before the next delivery, 10 short of 20, limited by shelf life

    """
  expect_report(rows, "--budget 1000 --suppliers terms.csv", report, suppliers)
}

test "--top-up-days limits how far ahead it buys" with scenarios {
  rows = """
    Day two,A,1,0,0.6,0,1,,1,10.00
    Day four,B,1,0,0.6,0,1,,1,10.00
    """
  suppliers = """
    supplier,minimum_order
    A,30
    B,31
    """
  two_days = """
    Ordering 0 of 2 items for 0.00, from a budget of 30.00.

    Held back: 2 suppliers
      A: 10.00 needed, minimum 30.00, too little to order
      B: 10.00 needed, minimum 31.00, too little to order

    At risk: 2 items
      Day two (A): runs out before the next delivery, 1 short of 2, limited by supplier minimum
      Day four (B): runs out before the next delivery, 1 short of 2, limited by supplier minimum

    """
  four_days = """
    Ordering 1 of 2 items for 30.00, from a budget of 30.00.

    Order from A: 30.00
      Day two: 3 cases of 1, 30.00, 2 to reach the minimum

    Held back: 1 supplier
      B: 10.00 needed, minimum 31.00, too little to order

    At risk: 1 item
      Day four (B): runs out before the next delivery, 1 short of 2, limited by supplier minimum

    """
  (days, report) = each((2, two_days), (4, four_days))
  expect_report(rows, "--budget 30 --top-up-days {days} --suppliers terms.csv", report, suppliers)
}

test "a slow item isn't bought months ahead to reach a minimum" with scenarios {
  rows = """
    Saffron,Fine,0,0,0.01,0,0,,1,40
    Salt,Fine,0,0,10,0,0,,10,5
    """
  suppliers = """
    supplier,minimum_order,delivery_charge
    Fine,50,
    """
  report = """
    Ordering 2 of 2 items for 50.00, from a budget of 2000.00.

    Order from Fine: 50.00
      Saffron: 1 case of 1, 40.00
      Salt: 2 cases of 10, 10.00, 1 to reach the minimum

    At risk: 0 items

    """
  expect_report(rows, "--budget 2000 --top-up-days 1 --suppliers terms.csv", report, suppliers)
}

test "a top-up can just reach its cap, and only a full order can pass it" with scenarios {
  rows = """
    Equal,A,0,0,1,0,0,,4,10
    Just over,B,0,0,0.999,0,0,,4,10
    Big case,C,0,0,1,0,0,,48,20
    Open order,D,4,5,2,0,4,,8,10
    Slow,E,0,0,0.2,0,0,,1,10
    Quick,E,0,0,10,0,0,,10,1
    """
  suppliers = """
    supplier,minimum_order,delivery_charge
    A,20,
    B,20,
    C,20,
    D,20,
    E,12,
    """
  report = """
    Ordering 4 of 6 items for 61.00, from a budget of 1000.00.

    Order from A: 20.00
      Equal: 2 cases of 4, 20.00, 1 to reach the minimum

    Order from C: 20.00
      Big case: 1 case of 48, 20.00

    Order from E: 21.00
      Slow: 2 cases of 1, 20.00, 1 to reach the minimum
      Quick: 1 case of 10, 1.00

    Held back: 2 suppliers
      B: 10.00 needed, minimum 20.00, too little to order
      D: 10.00 needed, minimum 20.00, too little to order

    At risk: 2 items
      Just over (B): runs out before the next delivery, 1 short of 1, limited by supplier minimum
      Open order (D): runs out before the next delivery, 1 short of 10, limited by supplier minimum

    """
  expect_report(rows, "--budget 1000 --suppliers terms.csv", report, suppliers)
}

test "a top-up is paid for before other items' cushions" with scenarios {
  rows = """
    Rice,Mill,100,0,100,20,1,,1,1.00
    Oil,Sud Import,10,0,10,0,1,,5,20.00
    """
  suppliers = """
    supplier,minimum_order
    Sud Import,55
    """
  report = """
    Ordering 2 of 2 items for 187.00, from a budget of 187.00.
    Full orders would cost 207.00, so cushions were lowered, to no less than 57%.

    Order from Mill: 127.00
      Rice: 127 cases of 1, 127.00

    Order from Sud Import: 60.00
      Oil: 3 cases of 5, 60.00, 1 to reach the minimum

    At risk: 1 item
      Rice (Mill): thin cushion, 20 short of 247, limited by budget

    """
  expect_report(rows, "--budget 187 --suppliers terms.csv", report, suppliers)
}

test "an opening order below 100% of demand is due with its last case" with scenarios {
  rows = """
    Oil,Sud Import,0,0,10,0,0,,5,5.00
    Flour,Mill,0,0,100,0,0,,1,1.00
    Milk,Hill Dairy,0,0,100,0,0,,1,1.00
    Soap,Clean Co,0,0,100,0,0,,1,1.00
    """
  suppliers = """
    supplier,minimum_order
    Sud Import,15
    Mill,40
    Clean Co,50
    """
  report = """
    Ordering 2 of 4 items for 121.00, from a budget of 121.00.
    Full orders would cost 315.00, so targets were lowered, to no less than 49% of demand, except for suppliers that are held back.

    Order from Hill Dairy: 60.00
      Milk: 60 cases of 1, 60.00

    Order from Mill: 61.00
      Flour: 61 cases of 1, 61.00

    Held back: 2 suppliers
      Clean Co: 100.00 needed, minimum 50.00, limited by budget
      Sud Import: 10.00 needed, minimum 15.00, limited by budget

    At risk: 4 items
      Oil (Sud Import): runs out before the next delivery, 10 short of 10, limited by budget
      Flour (Mill): runs out before the next delivery, 39 short of 100, limited by budget
      Milk (Hill Dairy): runs out before the next delivery, 40 short of 100, limited by budget
      Soap (Clean Co): runs out before the next delivery, 100 short of 100, limited by budget

    """
  expect_report(rows, "--budget 121 --suppliers terms.csv", report, suppliers)
}

test "any other opening order is due when an item first wants a case" with scenarios {
  rows = """
    Rice,Mill,100,0,100,20,1,,1,1.00
    Wine,Zed,10,0,10,0,1,,10,20.00
    Beer,Abbey,10,0,10,0,1,,10,20.00
    Tea,Leaf,20,0,10,1,1,,10,5.00
    """
  suppliers = """
    supplier,minimum_order
    Abbey,40
    Leaf,10
    Zed,60
    """
  report = """
    Ordering 3 of 4 items for 195.00, from a budget of 195.00.
    Full orders would cost 257.00, so targets were lowered, to no less than 99% of demand, except for suppliers that are held back.

    Order from Leaf: 10.00
      Tea: 2 cases of 10, 10.00, 1 to reach the minimum

    Order from Mill: 125.00
      Rice: 125 cases of 1, 125.00

    Order from Zed: 60.00
      Wine: 3 cases of 10, 60.00, 2 to reach the minimum

    Held back: 1 supplier
      Abbey: 20.00 needed, minimum 40.00, limited by budget

    At risk: 2 items
      Rice (Mill): thin cushion, 22 short of 247, limited by budget
      Beer (Abbey): runs out before the next delivery, 10 short of 20, limited by budget

    """
  expect_report(rows, "--budget 195 --suppliers terms.csv", report, suppliers)
}
