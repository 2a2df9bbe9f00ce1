# Notes

## Open questions
None.

## Rules that must always hold
1. Every order is a whole number of cases.
2. Total spending, with delivery charges, never exceeds the budget.
3. Nothing is ordered when stock on hand and on the way already covers the target, even as a top-up.
4. Nothing is ordered that can't sell before it spoils, even as a top-up.
5. An item's order reaches its target unless shelf life, the budget or its supplier's minimum
   prevents it, and then the item is listed as at risk.
6. Quantities match a plain version exactly.
7. A refused file or option orders nothing. That includes an item or a supplier that's listed twice,
   a charges heading that's nearly right, and an option that's given twice.
8. No step below 100% of demand buys a case unless at least half of it should sell before the next
   delivery.
9. A budget that pays for 100% of demand, with the opening orders and charges that are due by then,
   rounds every target and every order up, so the rounding of the lower steps has no effect on it.
10. An item whose stock on hand can't keep until the next delivery, and whose orders don't fill the
    gap, is always listed as at risk.
11. Every order that's printed meets its supplier's minimum.
12. No item exceeds its full order unless its supplier's full orders miss the minimum, and top-ups
    stop at the first case that reaches it.
13. A supplier's charge is paid exactly once if it gets an order, and never otherwise.
14. Each heading's total is the sum of the lines under it, and the summary's total is the sum of the
    headings.
15. A charge never counts toward a minimum.
16. A top-up never takes an item past its full target plus `--top-up-days` of demand.

## Other rules
- What "should sell before the next delivery" is the demand over the lead time and the review days,
  less the older stock. That includes the demand on days when the item has run out.
- Orders are sized as if all the stock on hand were good to sell, and open orders came before
  today's. Only the list of items at risk allows for stock on hand that spoils.
- Shelf life wins over a whole case. If part of a case would spoil, it isn't ordered, and the item
  is listed as at risk, even if it has no stock.
- The budget covers only the orders that this run prints, and not open orders.
- The cushion is the textbook one that README.md gives. Delivery times count as reliable.
- Suppliers are sorted by the bytes of their names. Items keep the file's order.
- Names are compared exactly, once the spaces around them are dropped, including no-break spaces and
  Unicode's others. A name can't be blank or hold a control character.
- Names are the wholesaler's own, so nothing guards against names that were picked to collide in the
  hash. Those take time that grows with the square of their number.
- A last line with no line end is accepted, since some spreadsheets write one. No count of items is
  required.
- Quoted cells, CR LF, a byte-order mark and blank lines after the header are accepted. A cell can't
  hold a line break. A byte-order mark is dropped from the start of any line, and not just the
  first.
- A number with too many decimals is refused, and not rounded, unless they're zeros. A negative
  stock count and a price of 0 are refused too.
- Only a file's first mistake is reported. A repeated item or supplier is looked for once every line
  is valid.
- A missing `supplier` or `minimum_order` column is reported before a charges heading that's nearly
  right.
- The suppliers file is read first, so if both files are at fault, it sets the message and the exit
  code. Its lines all have to be valid, even those of suppliers without items.
- `--suppliers` needs a file's name, and doesn't take `-` for standard input.
- An option that's given twice is refused even if its values are the same. `--help` still prints the
  help.
- `--top-up-days` without `--suppliers` is checked, and has no effect.
- Top-ups don't wait until every item has 100% of its demand. They're paid for with the opening
  order, so they can take the money for a later item's last case of demand.
- A charge is paid with its supplier's opening order, or with its first case if it has no minimum.
  Charges change no order if the budget pays for them on top of the orders made without them.
- "Full orders would cost" includes charges. A supplier with no minimum is never listed as held
  back, even if the budget can't pay its charge, so it adds no "except for suppliers" to that line.
- A top-up adds `daily_demand × d` to the full target after that has been rounded up to a unit. So
  does its cap.
- A file that changes while it's being read, judging by its size and its time, orders nothing, and
  exits with 2. That includes a file on standard input, even if it was partly read or is open for
  writing too. Those two are watched through /dev/stdin, and count as pipes on a system without it.
- An item with no demand and a shelf life is never ordered, even for its cushion.
