# Notes

## Rules that must always hold
1. Every order is a whole number of cases.
2. Total spending, with delivery charges, never exceeds the budget.
3. Nothing is ordered when stock on hand and on the way already covers the target, even as a top-up.
4. Nothing is ordered that can't sell before it spoils, even as a top-up.
5. An item's order reaches its target unless shelf life, the budget or its supplier's minimum
   prevents it, and then the item is listed as at risk.
6. Quantities match a plain version exactly.
7. A refused file or option orders nothing.
8. No level below 100% of demand buys a case unless at least half of it should sell before the next
   delivery, after the older stock.
9. A budget that pays for 100% of demand, with the opening orders and charges that are due by then,
   rounds every target and every order up, so the rounding of the lower levels has no effect on it.
10. An item whose stock on hand can't keep until the next delivery, and whose orders don't fill the
    gap, is always listed as at risk.
11. Every order that's printed meets its supplier's minimum with its goods alone, without the
    delivery charge.
12. No item exceeds its full order unless its supplier's full orders miss the minimum. Top-ups stop
    at the first case that reaches it, and never take an item past its full target plus
    `--top-up-days` of demand.
13. A supplier's charge is paid exactly once if it gets an order, and never otherwise.
14. Each heading's total is the sum of the lines under it, and the summary's total is the sum of the
    headings.

## Other rules
- A case isn't ordered if any of it would spoil, even for an item that has no stock. So an item with
  a shelf life and no demand is never ordered, even for its cushion.
- Delivery times count as reliable, so the cushion allows only for changes in demand.
- Top-ups don't wait until every item has 100% of its demand. They're paid for with the opening
  order, so they can take the money for a later item's last case of demand.
- Suppliers are sorted by the bytes of their names. Items keep the file's order.
- Names are compared exactly, once the spaces around them are dropped, including no-break spaces and
  Unicode's others. A name can't be blank or hold a control character.
- Names are the wholesaler's own, so nothing guards against names that were picked to collide in the
  hash. Those take time that grows with the square of their number.
- Quoted cells, CR LF, a byte-order mark and blank lines after the header are accepted. A cell can't
  hold a line break. A byte-order mark is dropped from the start of any line, and not just the
  first.
- A number with too many decimals is refused, and not rounded, unless they're zeros.
- Only a file's first mistake is reported. A missing column comes before a charges heading that's
  nearly right, and a repeated item or supplier is looked for once every line is valid.
- The suppliers file is read first, so if both files are at fault, it sets the message and the exit
  code. Its lines all have to be valid, even those of suppliers without items.
- `--suppliers` needs a file's name, and doesn't take `-` for standard input.
- `--top-up-days` without `--suppliers` is checked, and has no effect.
