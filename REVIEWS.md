# Reviews

## 2027-01-07, after delivery charges (c5e7778)
**No bug was found.**

### What was tried
- About 80,000 whole reports matched a new plain version, written from README.md's rules. They had
  minimums, charges, top-ups, ties, the ends of every range, and budgets that were exact or a cent
  short. In the 59,000 where the charges fitted on top of the orders, it changed no order for them.
- The vector reader and the plain one agreed on 46,000 files, with shuffled columns, quotes, long
  and accented names, and stray bytes. None caused a panic.
- Files with CR line ends, in UTF-16, joined to themselves, or cut or added to during a run were
  refused, as was the program's own report. Links, pipes, one core, a file replaced by a rename, and
  an item named "Delivery" gave the right reports.
- On a million items with 2,000 suppliers' terms, at nine budgets, the lines added up to the
  headings and the total, and every minimum and budget was kept. With ordinary charges, a run took
  0.3 to 0.4 s. With half of them unaffordable it took up to 1.6 s, where README.md says 0.9 s, but
  the run with no suppliers file was slower here too (80 ms). A million suppliers took under 5 s.

### For the owner to decide
Each of these follows the written rules, but could hurt a buyer. The stock lines have the columns in
README.md's order, and the suppliers' lines are `supplier,minimum_order,delivery_charge`.

1. **Should a charge be able to take nearly all the budget?** Take `Salt,Far,0,0,100,0,0,,1,0.50`
   and `Milk,Hill,0,0,120,0,0,,12,10`, with `Far,,99`. A budget of 99 buys 9 cases of milk. A budget
   of 100 pays 99.00 to deliver 1.00 of salt, and buys no milk. This bears on the open question in
   NOTES.md, about paying charges from the budget.
2. **Should terms that go unused give a warning?** These all exit with 0 and say nothing, so the
   invoices can come to more than the budget.
   - With the heading `Delivery_Charge`, or a no-break space after `delivery_charge`, the column is
     ignored and *every* charge is lost.
   - With `hill,100,5` for the supplier `Hill`, an order for 20.00 is printed with no charge, though
     it misses the minimum. Two encodings of the é in `Café` also count as two suppliers.
   - A suppliers file that's cut short in its last cell reads a charge of 12.50 as 1.00, or as none.
     README.md gives that warning only for the stock file.
3. **Should the summary's percentage allow for suppliers that are held back?** Take
   `Milk,Hill,0,0,48,0,0,,12,10`, with `Hill,40,25` and a budget of 60. Nothing is ordered, yet the
   summary says "targets were lowered, to no less than 87% of demand". The line "Hill: 40.00 needed,
   minimum 40.00, limited by budget" doesn't show the charge that put it over 60 either.

The owner has already settled three other gaps, and they behave as README.md says: no other mix of
cases is tried for a minimum, stock that will spoil isn't reordered, and a stock file that's cut
short can look whole.
