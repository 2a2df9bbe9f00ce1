# reorder

`reorder` is a command for a wholesaler's buyer. Each morning it reads a file of stock counts, open
orders, daily demand and delivery times, and decides how many cases of every item to order. It keeps
within shelf lives, suppliers' minimum orders and a budget. It prints the orders by supplier, and
then the items that are still at risk of running out.

The calculation is proved to keep its rules, such as that it never spends more than the budget.
Reading the files and printing the report are mostly only tested. The
[last section](#whats-proved-and-whats-tested) says which is which.

## Running it
Build it from the top of this project, where all the examples below are run too.

    stet release -o out/reorder

Give it a stock file, which has a line for each item, and a budget.

```console
$ cat examples/stock.csv
item,supplier,on_hand,on_order,daily_demand,demand_sd,lead_days,shelf_days,case_size,case_price
Milk 1L,Hill Dairy,130,0,60,20,2,7,12,10.80
Fresh cream,Hill Dairy,8,0,4,3,2,2,6,9.00
Baked beans,"Cole, Sons & Co",35,5,10,8,3,,6,4.50
Rice 5kg,"Cole, Sons & Co",200,100,12,5,10,,4,26.00
Olive oil,Sud Import,20,0,2.5,1.5,14,540,6,42.00
$ out/reorder examples/stock.csv --budget 300
Ordering 4 of 5 items for 296.70, from a budget of 300.00.
Full orders would cost 338.70, so cushions were lowered, to no less than 60%.

Order from Cole, Sons & Co: 22.50
  Baked beans: 5 cases of 6, 22.50

Order from Hill Dairy: 106.20
  Milk 1L: 9 cases of 12, 97.20
  Fresh cream: 1 case of 6, 9.00

Order from Sud Import: 168.00
  Olive oil: 4 cases of 6, 168.00

At risk: 2 items
  Fresh cream (Hill Dairy): thin cushion, 7 short of 21, limited by shelf life
  Olive oil (Sud Import): runs out before delivery, 4 short of 48, limited by budget
```

If some suppliers have a minimum order or charge for delivery, list those in a suppliers file.

```console
$ cat examples/suppliers.csv
supplier,minimum_order,delivery_charge
Hill Dairy,,12.50
"Cole, Sons & Co",30,
Sud Import,200,15
$ out/reorder examples/stock.csv --budget 400 --suppliers examples/suppliers.csv
Ordering 4 of 5 items for 375.20, from a budget of 400.00.

Order from Cole, Sons & Co: 31.50
  Baked beans: 7 cases of 6, 31.50, 2 to reach the minimum

Order from Hill Dairy: 118.70
  Milk 1L: 9 cases of 12, 97.20
  Fresh cream: 1 case of 6, 9.00
  Delivery: 12.50

Order from Sud Import: 225.00
  Olive oil: 5 cases of 6, 210.00
  Delivery: 15.00

At risk: 2 items
  Fresh cream (Hill Dairy): thin cushion, 7 short of 21, limited by shelf life
  Olive oil (Sud Import): runs out before delivery
```

It takes these options.

| Option | Meaning |
|-|-|
| `--budget AMOUNT` | The most to spend on today's orders, with delivery charges but not open orders. It's required. |
| `--safety-factor N` | A full cushion in standard deviations, 0 to 10. The default is 1.65. |
| `--review-days N` | The days until the next chance to order, 1 to 365. The default is 1. |
| `--suppliers FILE` | Suppliers' minimum orders and delivery charges. Without it, there are none. |
| `--top-up-days N` | The most days to buy ahead to reach a minimum, 0 to 365. The default is 7. |

With no stock file, or `-`, it reads standard input. It exits with 1 for a mistake in either file,
and 3 if the output couldn't be written. It exits with 2 for an option that's wrong or given twice,
even with the same value, or a file that can't be read or changes meanwhile. Only `--help` can be
repeated.

## The stock file
The stock file is CSV in UTF-8, with a header and one line for each item. Columns can be in any
order, and other columns are ignored.

**An export that stopped partway can look whole,** since the last line needs no line end and the
file has no count of items. Items may then be missing, or a last price of 10.80 be read as 1. So
check that the export has finished before you run this.

| Column | Holds |
|-|-|
| `item`, `supplier` | Names. An item can be listed only once. |
| `on_hand`, `on_order` | Units in stock and in open orders, 0 to 1,000,000,000 |
| `daily_demand`, `demand_sd` | The mean and standard deviation of a day's sales, 0 to 1,000,000, with up to 3 decimals |
| `lead_days` | Days from order to delivery, 0 to 999 |
| `shelf_days` | Days that it keeps after delivery, 1 to 36,500, or blank if it never spoils |
| `case_size` | Units in a case, 1 to 1,000,000,000 |
| `case_price` | The price of a case, 0.01 to 10,000,000 |

**A point is always a decimal point,** in both files, and never separates thousands. So a stock of
`2.000` is read as 2, and a minimum of `1.500` as 1.50.

**Names that only look alike are different names.** `Milk` is ordered twice if it's listed again
with a zero-width space after it, and two encodings of the é in `Café` make two suppliers.

A file whose size or time changes during the run is refused, whether it's named or redirected. **A
pipe hides such a change,** so to skip a title line, don't pipe the file through `tail`. Redirect
it, as below. Input that was partly read, or is open for writing too, is watched through /dev/stdin,
and counts as a pipe on a system without that.

```console
$ { read -r title; out/reorder --budget 300; } < examples/export.csv
Ordering 1 of 1 item for 97.20, from a budget of 300.00.

Order from Hill Dairy: 97.20
  Milk 1L: 9 cases of 12, 97.20

At risk: 0 items
```

## How it decides
1. An order has to last for the lead time plus the review days. The item's **target** is the demand
   over those days plus a **cushion** of `safety factor × demand_sd × √days`, rounded up to a unit.
   The root is cut to two decimals.
2. The **shortfall** is the target less the stock on hand and on order. It's rounded up to cases.
3. The order is capped at the whole cases that sell within the shelf life, after all the stock on
   hand and on order. The result is the item's **full order**.
4. If the total is over budget, the cushions are lowered by 1% at a time until it fits. Each is
   rounded up to a unit.
5. If having no cushions isn't enough, the targets are lowered from 99% of the demand to 0%. Such a
   target is that share of the demand in whole units, rounded down to a unit. Its shortfall is
   rounded to the nearest case, and half a case rounds up. Shelf life still caps the order.
6. Each of those percentages is a **level**. The money that's left is spent by going back up a level
   at a time. At each level, items get their extra cases in the file's order, as far as the money
   goes. So it can reach a slow item.

**Orders assume that customers wait.** The demand includes the days before delivery when the item
has run out. If those sales are lost instead, an empty item with a long lead time gets too much, and
can take most of a tight budget.

The summary gives the highest level that's paid for in full. That percentage is before rounding, so
at "no less than 99% of demand" an item that needs under half a case may get nothing.

An item is **at risk** if it's in any of these dangers, and its line names the first that applies.
Its stock is what's on hand and on order. Numbers are compared exactly, and equal is enough.

| Danger | When |
|-|-|
| runs out before delivery | Its stock is less than `daily_demand × lead_days`. |
| stock spoils before delivery | It has a shelf life, and `on_order` is less than `daily_demand × (lead_days − shelf_days)`. |
| runs out before the next delivery | Its stock plus today's order is less than `daily_demand × (lead_days + review days)`. |
| stock spoils before the next delivery | It has a shelf life, and `on_order` plus today's order is less than `daily_demand × (lead_days + review days − shelf_days)`. |
| thin cushion | Its stock plus today's order is less than the full target. |

If the stock plus today's order is less than the full target, the line ends with the shortage, which
counts all the stock. A warning that stock spoils changes no order, so an item whose stock covers
its target can be listed, but is never ordered.

The file has no dates. So stock on hand counts as gone after `shelf_days`, and open orders as
arriving fresh when they're needed. Stock that's already old spoils sooner, and an open order may
come late or spoil too. The report can't warn of those.

## Suppliers' minimums
The suppliers file is CSV, read by the stock file's rules, with the columns `supplier` and
`minimum_order` (0 to 1,000,000,000). Blank, 0 or unlisted means no minimum. A supplier can be
listed only once, and one without items is ignored. **So a misspelled name gives no warning,** and
leaves the real supplier with no minimum and no charge.

**A suppliers file can be cut short unnoticed,** as a stock file can. The missing suppliers then
have no minimum and no charge, and a last charge of 12.50 may be read as 1.00, or as none.

A supplier with a minimum gets nothing until its **opening order** is bought. To find that order:
1. Its items alone are raised from nothing through the levels above, ignoring the budget. At each
   level they take turns in the file's order, and add their extra cases one by one. It stops at the
   first case that brings the total to the minimum or more.
2. If full orders aren't enough, there's one more level for each **top-up** day d, from 1 to
   `--top-up-days`. Each item whose stock is below its full target aims for that target plus
   `daily_demand × d`. The shortfall is rounded up to cases, and shelf life still caps it. But an
   item gets no case beyond its full order that would take its stock plus today's order above its
   full target plus `daily_demand × --top-up-days`. That's compared exactly, and equal is allowed.
3. If even that isn't enough, there's no opening order, and the supplier gets nothing.

The budget is shared level by level from nothing, and an opening order is bought whole at the start
of one turn. If its last case came below 100% of demand, that's the turn of that case. Otherwise
it's the first turn, from 100% of demand upward, in which one of its items wants a case. From then
on, its items buy whatever each level asks beyond what they have.

If the money left at that turn can't pay for it, the supplier gets nothing, and the money goes on to
others. **No other mix of cases is tried,** even if one would meet the minimum within the budget.

"Full orders would cost" is what an unlimited budget would spend, so it includes top-ups and leaves
out suppliers with no opening order. It only appears if that's over the budget. Its percentage is
the last level before anything was refused for lack of money, so other items may have got much more.
If any supplier is listed as held back, the line ends "except for suppliers that are held back".

The line of a topped-up item gives its extra cases, as in "2 to reach the minimum" above. A supplier
with a minimum is listed as **held back** if its full orders cost something, which is the amount
"needed", and it gets nothing. Here a smaller budget and no top-ups hold back two suppliers.

```console
$ out/reorder examples/stock.csv --budget 220 --suppliers examples/suppliers.csv --top-up-days 0
Ordering 2 of 5 items for 118.70, from a budget of 220.00.
Full orders would cost 343.70, so targets were lowered, to no less than 99% of demand, except for suppliers that are held back.

Order from Hill Dairy: 118.70
  Milk 1L: 9 cases of 12, 97.20
  Fresh cream: 1 case of 6, 9.00
  Delivery: 12.50

Held back: 2 suppliers
  Cole, Sons & Co: 22.50 needed, minimum 30.00, too little to order
  Sud Import: 210.00 needed, minimum 200.00, delivery 15.00, limited by budget

At risk: 3 items
  Fresh cream (Hill Dairy): thin cushion, 7 short of 21, limited by shelf life
  Baked beans (Cole, Sons & Co): thin cushion, 27 short of 67, limited by supplier minimum
  Olive oil (Sud Import): runs out before delivery, 28 short of 48, limited by budget
```

"Too little to order" means that it has no opening order. For just those suppliers, the lines of
items at risk say "supplier minimum" in place of "budget".

**A "limited by budget" line doesn't show the opening order's own cost,** which can be above the
minimum, since it's made of whole cases. So the line's minimum and delivery may add up to less than
the budget. Sud Import's come to 215.00 here, but its opening order costs 225.00 with delivery.

## Delivery charges
The suppliers file may also have a `delivery_charge` column (0 to 1,000,000,000). Blank, 0, unlisted
or no such column means no charge. A supplier that gets an order adds its charge once, as the last
line, and one that gets nothing charges nothing. The line doesn't count as an item.

The column has to be headed exactly `delivery_charge`. If none is, it's a mistake for a heading's
letters A to Z, ignoring their case, to contain `deliverycharge`, as those of `Delivery_Charge` and
`Our delivery charges (EUR)` do. **Any other heading, such as `freight`, is ignored,** so the
charges under it are lost with no warning.

An order's heading, the summary's total and "Full orders would cost" include charges. A minimum is
judged on the goods alone, and the amount "needed" leaves the charge out.

**Charges are paid from the budget,** so a tight one buys fewer goods. They change no order if the
budget pays for them on top of the orders that would be made without them.
- A supplier with a minimum is paid its charge with its opening order. If the money left can't pay
  for both, it's held back, and its line shows the charge, as Sud Import's does above. A line that
  says "too little to order" shows none.
- Any other is paid with its first case, in the first turn when one of its items wants a case and
  the money left pays for both. If that never happens, its items are at risk, "limited by budget",
  but it isn't listed as held back.

Nothing weighs a charge against the goods, so a large one can be paid to deliver one cheap case.

## How long it takes
A million items (66 MB), of which two in five are short of stock, take 35 to 60 ms and 45 MB on four
cores, and a third of that time goes to writing the report. bench/morning.py makes that file and
times it. Input from a pipe is held in memory, and takes about twice as long. A run takes about
0.35 s when the budget is ample for all but a case that it can never afford.

With 2,000 minimums, that file takes 0.15 to 0.25 s and 55 MB. It takes about 0.5 s if every item is
short, and 0.5 to 0.9 s if an opening order is refused early and the budget is ample for the rest.
With 2,000 delivery charges it takes about 0.2 s, or up to 0.9 s if the budget can't pay half of
them and is ample for the other suppliers.

## What's proved, and what's tested
The proofs cover the calculation. They start from the numbers that were read for each item and
supplier, and stop at the numbers that are handed to each line of the report. **Reading the files
and printing the report are mostly only tested,** so every rule below relies on those tests too.

The rules hold for every input on which the run finishes. Indexes and sums that aren't proved safe
are checked as the program runs, and a failed check stops it.

src/promises.stet states the main promises together. `stet prove --thorough` checks the proofs, and
`stet test --thorough --scripts` runs the tests.

**Money** (src/promises.stet, src/budget.stet)
- Total spending, with charges, never exceeds the budget.
- A supplier's charge is paid once if it gets an order, and never otherwise.
- A supplier's total is its cases at their prices, plus its charge. Those totals add up to the total
  spending.
- A supplier's goods cost either nothing or at least its minimum. A charge never counts toward it.

**Each item's order** (src/promises.stet, src/quantities.stet)
- Every order is a whole number of cases.
- Nothing is ordered when stock covers the target, even as a top-up.
- Every order sells within its shelf life at the expected demand, even a top-up.
- The target follows the formulas above, at every level.
- A full order is the fewest cases that reach the target, unless shelf life caps it. Likewise, a
  top-up is the fewest that reach that day's aim, unless shelf life or `--top-up-days` caps it.
- A top-up never takes an item past its full target plus `--top-up-days` of demand.
- A level below 100% of demand asks for the nearest number of cases that shelf life allows. It never
  asks for a case unless at least half of it should sell before the next delivery.
- No item gets more than its full order, unless its supplier's full orders miss the minimum. That
  supplier then gets exactly its opening order, or nothing.
- The SIMD code gives exactly the same numbers as plain arithmetic (src/needs.stet,
  src/float_quantities.stet).

**Sharing the budget** (src/budget.stet, src/openings.stet, src/promises.stet)
- The orders are exactly those of sharing it one level and one item at a time, as src/sharing.stet
  defines.
- An opening order follows the rules above, and stops at the first case that reaches the minimum.
- If that case came below 100% of demand, the order is due in that case's turn. Otherwise it's due
  by the first turn, from 100% upward, that wants a case. That it's no sooner is only tested.
- A supplier with a minimum gets nothing only if its last top-up day misses the minimum, or if the
  unspent money wouldn't pay for its opening order and its charge.
- Unless it's shut out by a minimum in that way, each item gets at least its order for the summary's
  percentage, or at least its full order if the budget pays what an unlimited one would spend. If
  its order isn't full, the unspent money wouldn't buy one more case, with any charge that's unpaid.
- The budget wouldn't pay for the next percentage above the summary's.
- If the budget pays for 100% of demand, with the opening orders and charges that are due by then,
  the rounding of the lower levels has no effect.

**Items at risk** (src/promises.stet, src/risks.stet)
- An item is at risk exactly when the table above says so, and the first danger that applies is
  named. That includes stock that will spoil and leave a gap.
- Its shortage is counted from the full target. The budget or the minimum is blamed just when the
  order isn't full, and shelf life just when a full order would fall short.
- To save memory, the program keeps only the items that could be ordered or at risk. It's proved to
  keep all of those, with their numbers unchanged (src/catalog.stet).

**The report and the exit code** (src/orders.stet, src/report.stet, src/main.stet)
- Each order gets one line, under its supplier, with its cases, case size, price and top-up.
- A heading has its supplier's total, and a charge gets one line, after the supplier's last order.
- Each item at risk gets one line, in the file's order, with its danger and its shortage.
- No report is started unless both files were accepted. Its orders are worked out from what was read
  from them, with the budget, the safety factor and the review days that you gave.
- A refused file exits with 1, and one that can't be read with 2. Apart from `--help`, the exit code
  is 0 only if the report was written without an error.

**Only tested**

Tests check each of these, and no proof does.
- Both files' cells become the right numbers and names, and the items stay in order. Mistakes,
  repeats and a file that changes are refused. It's only proved that the stock reader finds each
  line's end, and always moves on.
- An option that's wrong or given twice is refused, with exit code 2.
- Each item keeps its own name, supplier and top-up, and is given your `--top-up-days`.
- Each supplier is matched with its own minimum and charge from the suppliers file.
- Charges change no order if the budget pays for them on top.
- The right suppliers are listed as held back, for the right reasons, and the summary makes an
  exception for them. A risk blames the minimum or the budget as described above.
- The report is put together correctly. It's made in pieces, and the rules for its lines are proved
  for each piece. It's only tested that every piece is made with the right orders and charges, and
  printed whole and in order.
- The report has the right words and digits, including the summary, the count of items at risk and
  the amount on each order's line. Its suppliers are sorted by name.
- A run ends, in a time that suits the file's size, and no valid file fails a check.

The tests compare whole reports with two separate plain versions, with and without minimums and
charges: src/plain.tests on generated files, and test/large.py on a million items and on the ends of
every range. They also compare the SIMD reader with one that reads a line at a time. Only the
scripts in test/ run the processor's real vector instructions. test/readme.py runs the examples on
this page.
