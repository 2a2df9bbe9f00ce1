// The warnings about stock that spoils before it can be replaced.
import server/scenarios
import ../main { expect_report }

test "stock that won't keep is at risk, and isn't ordered" with scenarios {
  rows = """
    Cream,Hill Dairy,200,0,10,2,2,2,6,9.00
    """
  report = """
    Ordering 0 of 1 item for 0.00, from a budget of 500.00.

    At risk: 1 item
      Cream (Hill Dairy): stock spoils before the next delivery

    """
  expect_report(rows, "--budget 500", report)
}

test "open orders that just replace the spoiled stock are enough" with scenarios {
  rows = """
    Keeps long enough,A,200,0,10,2,2,3,6,9.00
    Never spoils,A,200,0,10,2,2,,6,9.00
    No demand,A,200,0,0,0,5,2,6,9.00
    Enough coming,A,200,40,10,2,5,2,6,9.00
    One too few,A,200,39,10,2,5,2,6,9.00
    Just to delivery,A,200,30,10,2,5,2,6,9.00
    Not to delivery,A,200,29,10,2,5,2,6,9.00
    Slow,A,3,0,0.1,0,7,4,1,9.00
    """
  report = """
    Ordering 0 of 8 items for 0.00, from a budget of 500.00.

    At risk: 4 items
      One too few (A): stock spoils before the next delivery
      Just to delivery (A): stock spoils before the next delivery
      Not to delivery (A): stock spoils before delivery
      Slow (A): stock spoils before delivery

    """
  expect_report(rows, "--budget 500", report)
}

test "today's order can replace spoiled stock, and the worst danger is named" with scenarios {
  rows = """
    Order bridges it,A,40,0,10,5,2,4,10,5.00
    Order too small,A,58,0,10,5,2,4,1,1.00
    Two dangers,A,45,0,10,0,4,3,50,5.00
    Runs out first,A,39,0,10,0,4,3,50,5.00
    Runs out later,A,40,0,10,0,4,4,50,5.00
    """
  report = """
    Ordering 2 of 5 items for 12.00, from a budget of 500.00.

    Order from A: 12.00
      Order bridges it: 2 cases of 10, 10.00
      Order too small: 2 cases of 1, 2.00

    At risk: 5 items
      Order bridges it (A): thin cushion, 21 short of 81, limited by shelf life
      Order too small (A): stock spoils before the next delivery, 21 short of 81, limited by shelf life
      Two dangers (A): stock spoils before delivery, 35 short of 80, limited by shelf life
      Runs out first (A): runs out before delivery, 41 short of 80, limited by shelf life
      Runs out later (A): runs out before the next delivery, 40 short of 80, limited by shelf life

    """
  expect_report(rows, "--budget 500 --review-days 4", report)
}
