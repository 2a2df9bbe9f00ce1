#!/usr/bin/env python3
"""Runs the built program, $PROGRAM, on large files, and compares each line with a plain version's.

Unlike the other tests, this one runs the real vector instructions, on all cores.
"""
import bisect
import csv
import math
import os
import random
import subprocess
import sys
import time
from collections import defaultdict

sys.dont_write_bytecode = True
from stock_header import HEADER


def ordinary_row(rng):
    rate, lead = int(10 ** (1 + 4 * rng.random())), rng.randrange(1, 22)
    stock = int(rate * (lead + 1) * (0.7 + 2 * rng.random()) / 1000)
    on_order = int(stock * rng.random()) if rng.random() < 0.5 else 0
    shelf = rng.randrange(2, 60) if rng.random() < 0.25 else None
    return (stock - on_order, on_order, rate, int(rate * rng.random()), lead, shelf,
            rng.choice((1, 4, 6, 12, 24, 48)), rng.randrange(200, 20_000))


def extreme_row(rng):
    def up_to(limit):
        return rng.choice((1, limit - 1, limit, rng.randint(1, limit), int(limit ** rng.random())))

    return (up_to(10**9) - 1, up_to(10**9) - 1, up_to(10**9), up_to(10**9), up_to(999),
            rng.choice((None, up_to(36_500))), up_to(10**9), up_to(10**9))


def money(cents):
    return f"{cents // 100}.{cents % 100:02}"


def counted(n, noun):
    return f"{n} {noun}" if n == 1 else f"{n} {noun}s"


class Item:
    __slots__ = ("name supplier stock on_order is_late spoils_early after_spoiling demand target "
                 "size price rate fresh full most cases").split()

    def __init__(self, name, supplier, row, factor, review_days, top_up_days):
        on_hand, on_order, rate, sd, lead, shelf, self.size, self.price = row
        self.name, self.supplier, self.stock, self.cases = name, supplier, on_hand + on_order, 0
        days = lead + review_days
        self.is_late = self.stock * 1000 < rate * lead
        self.on_order = on_order
        self.spoils_early = bool(shelf) and on_order * 1000 < rate * (lead - shelf)
        self.after_spoiling = rate * (days - shelf) if shelf else 0
        self.demand = -(-rate * days // 1000)
        cushion = factor * sd * math.isqrt(days * 10_000)
        self.target = -(-(rate * days * 10_000 + cushion) // 10**7)
        self.rate, self.fresh = rate, math.inf
        if shelf:
            room = min(rate * shelf, rate * (lead + shelf) - self.stock * 1000)
            self.fresh = room // (1000 * self.size)
        self.full = max(min(-((self.stock - self.target) // self.size), self.fresh), 0)
        cap = self.target * 1000 + rate * top_up_days
        self.most = max((cap - self.stock * 1000) // (1000 * self.size), self.full)

    def cases_at(self, level):
        if level > 200:
            shortfall = (self.target - self.stock) * 1000 + self.rate * (level - 200)
            cases = -(-shortfall // (1000 * self.size)) if self.stock < self.target else 0
            cases = min(cases, self.most)
        elif level < 100:
            cases, rest = divmod(self.demand * level // 100 - self.stock, self.size)
            cases += 2 * rest >= self.size
        else:
            target = self.demand - (self.demand - self.target) * (level - 100) // 100
            cases = -((self.stock - target) // self.size)
        return max(0, min(self.fresh, cases))

    def risk(self, cause):
        covered = self.stock + self.cases * self.size
        fresh = self.on_order + self.cases * self.size
        danger = ("runs out before delivery" if self.is_late else
                  "stock spoils before delivery" if self.spoils_early else
                  "runs out before the next delivery" if covered < self.demand else
                  "stock spoils before the next delivery" if fresh * 1000 < self.after_spoiling else
                  "thin cushion" if covered < self.target else None)
        if covered >= self.target:
            return danger
        limits = [cause] * (self.cases < self.full)
        limits += ["shelf life"] * (self.stock + self.full * self.size < self.target)
        return (f"{danger}, {self.target - covered} short of {self.target}, "
                f"limited by {' and '.join(limits)}")


def buy(items, budget):
    """Sets each item's cases, for a run with no suppliers file.

    Returns the highest level that's paid for in full, and what an unlimited budget would spend.
    """
    wanting = [item for item in items if item.full]
    full_cost = sum(item.full * item.price for item in wanting)
    funded = 0
    for jump in (128, 64, 32, 16, 8, 4, 2, 1):
        if funded + jump <= 200:
            if sum(item.cases_at(funded + jump) * item.price for item in wanting) <= budget:
                funded += jump
    for level in range(funded, 201):
        for item in wanting:
            extra = min(item.cases_at(level) - item.cases, budget // item.price)
            item.cases += extra
            budget -= extra * item.price
        wanting = [item for item in wanting if item.cases < item.full and item.price <= budget]
    return funded, full_cost


def opening_order(items, minimum, top_up_days):
    """Returns one supplier's opening order and the turn when it's due, or None if it has none."""
    level = bisect.bisect_left(range(201 + top_up_days), minimum,
                               key=lambda at: sum(item.cases_at(at) * item.price for item in items))
    if level > 200 + top_up_days:
        return None
    order = {item: item.cases_at(level - 1) for item in items}
    missing = minimum - sum(cases * item.price for item, cases in order.items())
    for last in items:
        extra = min(last.cases_at(level) - order[last], -(-missing // last.price))
        order[last] += extra
        missing -= extra * last.price
        if missing <= 0:
            break
    turns = ((at, item) for at in range(100, 201) for item in items if item.cases_at(at))
    return order, (level, last) if level < 100 else next(turns)


def buy_with_terms(items, budget, openings, charges):
    """Like `buy`, for a run with a suppliers file."""
    def unlimited(item, level):
        if item.supplier not in openings:
            return item.cases_at(level)
        order, (due, _) = openings[item.supplier]
        return max(order[item], item.cases_at(level)) if level >= due else 0

    def cost(level):
        costs = [(item.supplier, cases * item.price) for item in wanting
                 if (cases := unlimited(item, level))]
        return (sum(cents for _, cents in costs)
                + sum(charges[supplier] for supplier in {supplier for supplier, _ in costs}))

    wanting = [item for item in items
               if item.stock < item.target and openings.get(item.supplier, True)]
    full_cost, funded = cost(200), bisect.bisect_right(range(201), budget, key=cost) - 1
    budget -= cost(funded)
    unpaid = charges.copy()
    for item in wanting:
        item.cases = unlimited(item, funded)
        if item.cases:
            unpaid[item.supplier] = 0
    closed = {supplier: sum(cases * item.price for item, cases in opening[0].items())
              for supplier, opening in openings.items() if opening and opening[1][0] > funded}
    for level in range(funded + 1, 201):
        for item in wanting:
            if item.supplier in closed:
                order, due = openings[item.supplier]
                if due != (level, item) or closed[item.supplier] + unpaid[item.supplier] > budget:
                    continue
                budget -= closed.pop(item.supplier) + unpaid.pop(item.supplier)
                for other, cases in order.items():
                    other.cases = cases
            extra = min(item.cases_at(level) - item.cases,
                        (budget - unpaid[item.supplier]) // item.price)
            if extra > 0:
                item.cases += extra
                budget -= extra * item.price + unpaid.pop(item.supplier)
        wanting = [item for item in wanting if item.price <= budget]
    return funded, full_cost


def why_held_back(opening, charge):
    if not opening:
        return "too little to order"
    return f"delivery {money(charge)}, " * (charge > 0) + "limited by budget"


def report(items, budget, terms, top_up_days):
    """Yields the report's lines. `terms` is None if there's no suppliers file."""
    minimums, charges = terms or ({}, defaultdict(int))
    short = defaultdict(list)
    for item in items:
        if item.stock < item.target and minimums.get(item.supplier):
            short[item.supplier].append(item)
    openings = {supplier: opening_order(theirs, minimums[supplier], top_up_days)
                for supplier, theirs in short.items()}
    if terms is None:
        level, full_cost = buy(items, budget)
    else:
        level, full_cost = buy_with_terms(items, budget, openings, charges)
    ordered = [item for item in items if item.cases]
    spent = sum(item.cases * item.price for item in ordered)
    spent += sum(charges[supplier] for supplier in {item.supplier for item in ordered})
    assert spent <= budget
    by_supplier = defaultdict(list)
    for item in ordered:
        by_supplier[item.supplier].append(item)
    held_back = [f"  {supplier}: {money(needed)} needed, minimum {money(minimums[supplier])}, "
                 + why_held_back(openings[supplier], charges[supplier])
                 for supplier, theirs in sorted(short.items()) if supplier not in by_supplier
                 and (needed := sum(item.full * item.price for item in theirs))]
    yield (f"Ordering {len(ordered)} of {counted(len(items), 'item')} for {money(spent)}, "
           f"from a budget of {money(budget)}.")
    if full_cost > budget:
        cuts = (f"cushions were lowered, to no less than {level - 100}%" if level >= 100 else
                f"targets were lowered, to no less than {level}% of demand")
        exception = ", except for suppliers that are held back" * bool(held_back)
        yield f"Full orders would cost {money(full_cost)}, so {cuts}{exception}."
    for supplier, order in sorted(by_supplier.items()):
        yield ""
        total = sum(item.cases * item.price for item in order)
        assert total >= minimums.get(supplier, 0)
        yield f"Order from {supplier}: {money(total + charges[supplier])}"
        for item in order:
            top_up = f", {item.cases - item.full} to reach the minimum" * (item.cases > item.full)
            yield (f"  {item.name}: {counted(item.cases, 'case')} of {item.size}, "
                   f"{money(item.cases * item.price)}{top_up}")
        if charges[supplier]:
            yield f"  Delivery: {money(charges[supplier])}"
    if held_back:
        yield ""
        yield f"Held back: {counted(len(held_back), 'supplier')}"
        yield from held_back
    causes = {supplier: "supplier minimum" for supplier in openings if not openings[supplier]}
    risks = [f"  {item.name} ({item.supplier}): {risk}" for item in items
             if (risk := item.risk(causes.get(item.supplier, "budget")))]
    yield ""
    yield f"At risk: {counted(len(risks), 'item')}"
    yield from risks


def write_terms(rng, items, max_charge):
    """Gives each supplier a minimum of between 2% and five times the cost of its full orders.

    If there's a `max_charge`, each gets a charge too, and half of them lose their minimums.
    """
    needed = defaultdict(int)
    for item in items:
        needed[item.supplier] += item.full * item.price
    minimums = {supplier: min(int(cost * 5 / 250 ** rng.random()), 10**11)
                for supplier, cost in needed.items()}
    charges = defaultdict(int)
    if max_charge:
        for supplier in needed:
            charges[supplier] = int(max_charge ** rng.random())
            minimums[supplier] *= rng.randrange(2)
    with open("suppliers.csv", "w", encoding="utf-8") as file:
        file.write("supplier,minimum_order,delivery_charge\n")
        file.writelines(f'"{supplier}",{money(cents)},{money(charges[supplier])}\n'
                        for supplier, cents in minimums.items())
    return minimums, charges


def check(path, count, make_row, factor, review_days, budget_percent, top_up_days=None,
          max_charge=0):
    """Checks one generated stock file. It gets a suppliers file too if there are `top_up_days`."""
    rng = random.Random(count)
    items = []
    with open(path, "w", encoding="utf-8") as file:
        file.write(f"{HEADER}\n")
        for number in range(count):
            row = on_hand, on_order, rate, sd, lead, shelf, size, price = make_row(rng)
            name, code = f"SKU-{number:07}", rng.randrange(2000)
            supplier = f"Supplier {code}" if code % 20 else f"Müller, Sons {code}"
            cell = f'"{supplier}"' if "," in supplier else supplier
            file.write(f"{name},{cell},{on_hand},{on_order},{rate / 1000},{sd / 1000},{lead},"
                       f"{shelf or ''},{size},{money(price)}\n")
            items.append(Item(name, supplier, row, factor, review_days, top_up_days or 0))

    full_cost = sum(item.full * item.price for item in items)
    budget = min(full_cost * budget_percent // 100, 2**63 - 1)
    command = [os.environ["PROGRAM"], path, "--budget", money(budget),
               "--safety-factor", money(factor), "--review-days", str(review_days)]
    terms = None
    if top_up_days is not None:
        terms = write_terms(rng, items, max_charge)
        command += ["--suppliers", "suppliers.csv", "--top-up-days", str(top_up_days)]
    start = time.monotonic()
    output = subprocess.run(command, stdout=subprocess.PIPE, check=True).stdout
    print(f"{' '.join(command[1:])}: {time.monotonic() - start:.3f} s")

    lines = output.decode().splitlines()
    expected = list(report(items, budget, terms, top_up_days))
    for line, expected_line in zip(lines, expected):
        if line != expected_line:
            sys.exit(f"{path}: expected {expected_line!r}, but got {line!r}")
    if len(lines) != len(expected):
        sys.exit(f"{path}: expected {len(expected)} lines, but got {len(lines)}")
    return command[2:], output


def run(arguments, **options):
    done = subprocess.run([os.environ["PROGRAM"], *arguments], capture_output=True, **options)
    return done.returncode, done.stdout, done.stderr.decode()


def check_other_forms(path, options, expected):
    """Checks the same stock in another layout, from standard input, and with a late mistake."""
    with open(path, encoding="utf-8", newline="") as file:
        rows = list(csv.reader(file))
    with open("export.csv", "w", encoding="utf-8", newline="") as file:
        csv.writer(file, quoting=csv.QUOTE_ALL).writerows(["茶, 緑", *row[::-1]] for row in rows)
    assert run(["export.csv", *options]) == (0, expected, "")

    with open(path, "rb") as file:
        assert run(options, stdin=file) == (0, expected, "")
        file.seek(0)
        stock = file.read()
    assert run(options, input=stock) == (0, expected, "")

    for ending, problem in (
        (b"SKU-0000007,Acme,9,0,0,0,1,,1,1", 'item "SKU-0000007" is listed more than once'),
        (b"Tea,Brew", f"line {len(rows) + 1}: expected 10 cells, but found 2"),
    ):
        with open("mistake.csv", "wb") as file:
            file.write(stock + ending)
        assert run(["mistake.csv", *options]) == (1, b"", f"reorder: {problem}\n")


if __name__ == "__main__":
    check("million.csv", 1_000_000, ordinary_row, factor=165, review_days=1, budget_percent=70)
    starved = check("starved.csv", 50_000, ordinary_row, factor=233, review_days=7,
                    budget_percent=10)
    check_other_forms("starved.csv", *starved)
    check("extreme.csv", 20_000, extreme_row, factor=1000, review_days=365, budget_percent=50)
