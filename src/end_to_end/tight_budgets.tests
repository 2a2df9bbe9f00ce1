// What's bought when the budget can't pay for every full order.
import server/scenarios { run_command }
import ../main { expect_report, with_tool }

test "a budget is exact to the cent" with scenarios {
  with_tool(() => {
    expect run_command("stock.csv --budget 338.70").stdout
      .starts_with("Ordering 4 of 5 items for 338.70, from a budget of 338.70.\n\n")
    expect run_command("stock.csv --budget 338.69").stdout
      .starts_with("Ordering 4 of 5 items for 334.20, from a budget of 338.69.\nFull orders")
  })
}

test "a tight budget buys milk before caviar" with scenarios {
  rows = """
    Caviar,Fine Foods,0,0,0.001,0,1,,1,490.00
    Milk,Hill Dairy,0,0,300,0,1,,12,10.00
    """
  report = """
    Ordering 1 of 2 items for 500.00, from a budget of 500.00.
    Full orders would cost 990.00, so targets were lowered, to no less than 99% of demand.

    Order from Hill Dairy: 500.00
      Milk: 50 cases of 12, 500.00

    At risk: 2 items
      Caviar (Fine Foods): runs out before delivery, 1 short of 1, limited by budget
      Milk (Hill Dairy): runs out before delivery

    """
  expect_report(rows, "--budget 500", report)
}

test "a budget that pays for all the demand buys the caviar too" with scenarios {
  rows = """
    Caviar,Fine Foods,0,0,0.001,0,1,,1,490.00
    Milk,Hill Dairy,0,0,300,0,1,,12,10.00
    """
  report = """
    Ordering 2 of 2 items for 990.00, from a budget of 990.00.

    Order from Fine Foods: 490.00
      Caviar: 1 case of 1, 490.00

    Order from Hill Dairy: 500.00
      Milk: 50 cases of 12, 500.00

    At risk: 2 items
      Caviar (Fine Foods): runs out before delivery
      Milk (Hill Dairy): runs out before delivery

    """
  expect_report(rows, "--budget 990", report)
}

test "money that's left over can reach a slow item" with scenarios {
  rows = """
    Saffron,Fine Foods,0,0,1,0,1,,48,240.00
    Milk,Hill Dairy,0,0,300,0,1,,12,10.00
    Salt,Fine Foods,0,0,1,0,1,,48,4.00
    """
  report = """
    Ordering 2 of 3 items for 304.00, from a budget of 305.00.
    Full orders would cost 744.00, so targets were lowered, to no less than 60% of demand.

    Order from Fine Foods: 4.00
      Salt: 1 case of 48, 4.00

    Order from Hill Dairy: 300.00
      Milk: 30 cases of 12, 300.00

    At risk: 3 items
      Saffron (Fine Foods): runs out before delivery, 2 short of 2, limited by budget
      Milk (Hill Dairy): runs out before delivery, 240 short of 600, limited by budget
      Salt (Fine Foods): runs out before delivery

    """
  expect_report(rows, "--budget 305", report)
}

test "below the whole demand, half a case rounds up and less rounds down" with scenarios {
  rows = """
    Under half,A,0,0,12,0,0,,24,10.00
    Under half odd,A,2,0,5,0,0,,5,10.00
    Half,A,0,0,13,0,0,,24,10.00
    Over half odd,A,2,0,6,0,0,,5,10.00
    """
  report = """
    Ordering 2 of 4 items for 20.00, from a budget of 20.00.
    Full orders would cost 40.00, so targets were lowered, to no less than 99% of demand.

    Order from A: 20.00
      Half: 1 case of 24, 10.00
      Over half odd: 1 case of 5, 10.00

    At risk: 2 items
      Under half (A): runs out before the next delivery, 12 short of 12, limited by budget
      Under half odd (A): runs out before the next delivery, 3 short of 5, limited by budget

    """
  expect_report(rows, "--budget 20", report)
}

test "a budget of 0 orders nothing, and shares the blame with shelf life" with scenarios {
  rows = "Cream,Hill,0,0,10,10,0,1,5,2"
  report = """
    Ordering 0 of 1 item for 0.00, from a budget of 0.00.
    Full orders would cost 4.00, so targets were lowered, to no less than 29% of demand.

    At risk: 1 item
      Cream (Hill): runs out before the next delivery, 27 short of 27, limited by budget and shelf life

    """
  expect_report(rows, "--budget 0", report)
}
