# reorder

Decides how many cases of every stocked item to order, within shelf lives and a budget. It prints
the orders by supplier, and the items left at risk.

    stet release -o out/reorder
    out/reorder examples/stock.csv --budget 300

```text
Ordering 4 of 5 items for 296.70, from a budget of 300.00.
Full orders would cost 338.70, so cushions were lowered, to no less than 60%.

Order from Cole, Sons & Co: 22.50
  Baked beans: 5 cases of 6, 22.50

Order from Hill Dairy: 106.20
  Milk 1L: 9 cases of 12, 97.20
  Fresh cream: 1 case of 6, 9.00

Order from Sud Import: 168.00
  Olive oil: 4 cases of 6, 168.00

At risk: 2 items
  Fresh cream (Hill Dairy): thin cushion, 7 short of 21, limited by shelf life
  Olive oil (Sud Import): runs out before delivery, 4 short of 48, limited by budget
```

| Option | Meaning |
|-|-|
| `--budget AMOUNT` | The most to spend on these orders. Required. |
| `--safety-factor N` | A full cushion in standard deviations, 0 to 10. The default is 1.65. |
| `--review-days N` | The days until the next chance to order, 1 to 365. The default is 1. |

With no file, or `-`, it reads standard input. It exits with 1 for a mistake in the file, 2 for a
wrong option or a file that can't be read, and 3 if the output couldn't be written.

A million items (66 MB), of which two in five are short of stock, take 35 to 60 ms and 45 MB on four
cores, and a third of that time goes to writing the report. bench/morning.py makes that file and
times it. Input from a pipe is held in memory, and takes about twice as long. A run takes about
0.35 s when the budget is ample for all but a case that it can never afford.

## The stock file
It's CSV in UTF-8, with a header and one line for each item. Columns can be in any order, and other
columns are ignored.

| Column | Holds |
|-|-|
| `item`, `supplier` | Names. An item can be listed only once. |
| `on_hand`, `on_order` | Units in stock and in open orders, 0 to 1,000,000,000 |
| `daily_demand`, `demand_sd` | The mean and standard deviation of a day's sales, 0 to 1,000,000, with up to 3 decimals |
| `lead_days` | Days from order to delivery, 0 to 999 |
| `shelf_days` | Days that it keeps after delivery, 1 to 36,500, or blank if it never spoils |
| `case_size` | Units in a case, 1 to 1,000,000,000 |
| `case_price` | The price of a case, 0.01 to 10,000,000 |

## How it decides
1. An order has to last for the lead time plus the review days. The item's **target** is the demand
   over those days plus a **cushion** of `safety factor × demand_sd × √days`, rounded up to a unit.
   The root is cut to two decimals.
2. The **shortfall** is the target less the stock on hand and on order. It's rounded up to cases.
3. The order is capped at the whole cases that sell within the shelf life, after the older stock.
4. If the total is over budget, the cushions are lowered in steps of 1% until it fits. If having no
   cushions isn't enough, the demand is lowered in the same way. Each is rounded up to a unit.
5. The money that's left is spent by raising them again a step at a time. At each step, items get
   their extra cases in the file's order, as far as the money goes.

An item is **at risk** if its stock and its order fall short of the full target, or if its stock
should run out before an order placed today can arrive.

## What's proved, and what's tested
Proved, for every input:
- The planned cases, at their prices, add up to the total that the plan gives, and that never
  exceeds the budget. This holds whatever the vector code asks for. An order is a count of cases, so
  it can't be a part of one. Reading and storing the prices is only tested.
- In the plain arithmetic for one item (src/quantities.stet), nothing is ordered when stock covers
  the target, no case is ordered that the target can do without, and every order sells within its
  shelf life at the expected demand. With enough money, only shelf life keeps an item from its
  target. Lowering the cushions or the demand never orders more.
- Given an item's target, its demand until delivery and its order, it's judged at risk exactly when
  the rule above says so.
- In the plain arithmetic, an item whose stock covers its whole target is neither ordered nor at
  risk. That's why the program only counts such items, and doesn't keep them.

Only tested:
- That the vector code (src/lanes.stet) gives exactly the plain arithmetic's answers, keeps the right
  items and counts those at risk correctly. So the rules for one item are tested, and not proved, of
  the orders that are printed.
- That the vector reader (src/runs.stet) agrees with the plain one, which reads a line at a time.
- The formula for the target, the sharing of a tight budget, reading the file, finding a repeated
  item and printing the report. Whole reports are compared with two separate plain versions:
  src/plain.tests on generated files, and test/large.py on a million items and on the ends of every
  range.

Indexes and sums that aren't proved safe are checked as the program runs.
