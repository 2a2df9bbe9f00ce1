# Reviews

## 2027-01-07, after delivery charges (c5e7778)
**No bug was found.**

### What was tried
- About 80,000 whole reports matched a new plain version, written from README.md's rules. They had
  minimums, charges, top-ups, ties, the ends of every range, and budgets that were exact or a cent
  short. In the 59,000 where the charges fitted on top of the orders, it changed no order for them.
- The vector reader and the plain one agreed on 46,000 files, with shuffled columns, quotes, long
  and accented names, and stray bytes. None caused a panic.
- Files with CR line ends, in UTF-16, joined to themselves, or cut or added to during a run were
  refused, as was the program's own report. Links, pipes, one core, a file replaced by a rename, and
  an item named "Delivery" gave the right reports.
- On a million items with 2,000 suppliers' terms, at nine budgets, the lines added up to the
  headings and the total, and every minimum and budget was kept. With ordinary charges, a run took
  0.3 to 0.4 s. With half of them unaffordable it took up to 1.6 s, where README.md says 0.9 s, but
  the run with no suppliers file was slower here too (80 ms). A million suppliers took under 5 s.

### For the owner to decide
Each of these follows the written rules, but could hurt a buyer. The stock lines have the columns in
README.md's order, and the suppliers' lines are `supplier,minimum_order,delivery_charge`.

1. **Should a charge be able to take nearly all the budget?** Take `Salt,Far,0,0,100,0,0,,1,0.50`
   and `Milk,Hill,0,0,120,0,0,,12,10`, with `Far,,99`. A budget of 99 buys 9 cases of milk. A budget
   of 100 pays 99.00 to deliver 1.00 of salt, and buys no milk. This bears on the open question in
   NOTES.md, about paying charges from the budget.
2. **Should terms that go unused give a warning?** These all exit with 0 and say nothing, so the
   invoices can come to more than the budget.
   - With the heading `Delivery_Charge`, or a no-break space after `delivery_charge`, the column is
     ignored and *every* charge is lost.
   - With `hill,100,5` for the supplier `Hill`, an order for 20.00 is printed with no charge, though
     it misses the minimum. Two encodings of the é in `Café` also count as two suppliers.
   - A suppliers file that's cut short in its last cell reads a charge of 12.50 as 1.00, or as none.
     README.md gives that warning only for the stock file.
3. **Should the summary's percentage allow for suppliers that are held back?** Take
   `Milk,Hill,0,0,48,0,0,,12,10`, with `Hill,40,25` and a budget of 60. Nothing is ordered, yet the
   summary says "targets were lowered, to no less than 87% of demand". The line "Hill: 40.00 needed,
   minimum 40.00, limited by budget" doesn't show the charge that put it over 60 either.

The owner has already settled three other gaps, and they behave as README.md says: no other mix of
cases is tried for a minimum, stock that will spoil isn't reordered, and a stock file that's cut
short can look whole.

## 2027-01-07, a second look (ec1426c)
**One bug was found.** It's in a rare way of giving the stock file.

### Bug: a file that changes isn't refused if it's standard input that was partly read
That's how a script would skip an export's title line. Here the file loses its last 100,000 items
while the program is reading it:

```sh
{ echo 'Stock export'
  head -1 examples/stock.csv
  seq -f 'Item %07.0f,Hill,0,0,1,0,0,,1,1.00' 1000000; } > tmp/stock.csv
(sleep 0.01; truncate -s -3600000 tmp/stock.csv) &
{ read -r title; tmp/main --budget 9000000 > tmp/out; echo "exit $?"; } < tmp/stock.csv
```

- **The right answer** is no orders and exit code 2. NOTES.md says so of any file that changes while
  it's being read, and README.md gives that code too. The program does that for the same items and
  the same change if the file is named, or is standard input from its start.
- **The program** exited with 0, and printed "Ordering 900000 of 900000 items" and "At risk: 0
  items". It did so in all 10 runs where the cut was held until it had read a megabyte.
- It also exits with 0 if prices are overwritten during the run, and then mixes old prices with new.
  Emptying the file, as a new export would, gave a report of about 460,000 items in 2 runs of 5.
- Standard input that's open for writing too, as with `<> stock.csv`, has the same fault.

### What else was tried
- About 16,000 whole reports matched another new plain version. Most of the files were spread over
  many of the reader's pieces, with lines that end at a piece's edge or are longer than one, names
  of over 70 KB, and long stretches where nothing is short. They ran on the release, the ordinary
  build, a build without AVX-512, and three cores.
- In 600 files of up to 60,000 items, a repeat was found however it was quoted or spaced, and the
  first mistake got the right line number.
- A million items, each with its own supplier, took at most 1.6 s with each of 11 patterns of names.
  Ten million items in 4.7 GB took 1.4 s. The largest budget and prices caused no overflow.
- Slow and non-blocking pipes gave whole reports. Signals, closed streams, a limit on the output's
  size, stray CRs and stray quotes never gave exit code 0.

### For the owner to decide
These follow the written rules too, and are numbered on from those above.

4. **Should an order cover sales that are lost before it arrives?** `Rice,Far,0,0,10,0,60,,10,10`
   has no stock, and takes 60 days to come. It gets 61 cases, of which 60 are for days when there
   was nothing to sell. That's right only if customers wait. Add `Milk,Hill,0,0,120,0,0,,12,10` and
   a budget of 200, and rice takes 170.00 while milk gets 3 of the 10 cases that would sell today.
5. **Should an empty shelf be listed as at risk?** `Milk,Hill,0,80,10,0,7,,12,10` has nothing on
   hand, and its open order may be a week away. The report says "At risk: 0 items".
6. **Should a top-up be able to buy months ahead?** Take `Saffron,Fine,0,0,0.01,0,0,,1,40` and then
   `Salt,Fine,0,0,10,0,0,,10,5`, with a minimum of 50, a budget of 2000 and `--top-up-days 1`. The
   5.00 that's missing is made up with 40.00 of saffron, which is 100 days' more, though a day's
   salt would do it. README.md calls that option "the most days to buy ahead".
7. **Should these be refused?** Each exits with 0 and gives no warning.
   - With `--suppliers` twice, the first file's minimums and charges are all dropped.
   - Where a point separates thousands, a minimum of `1.500` is read as 1.50, and a stock of `2.000`
     as 2.
   - `Milk`, and `Milk` with a zero-width space after it, look alike and are both ordered.
