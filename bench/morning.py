"""Times builds of reorder on a wholesaler's morning stock file of a million items.

    python3 bench/morning.py FOLDER PROGRAM...

It makes the file in FOLDER if it isn't there, and runs each program ten times with each of three
budgets. The programs take turns, and have to write the same reports.
"""
import filecmp
import os
import random
import re
import statistics
import subprocess
import sys
import time

WORDS = ("Apple Bean Rice Oat Milk Tea Soap Flour Salt Olive Tuna Pasta Honey Cocoa Lemon Corn "
         "Fresh Dried Organic Smoked Large Small Green Sweet Plain Spiced Frozen Tinned").split()
ACCENTED = "Café Crème Jalapeño Müsli Pâté Purée".split()


def cell(rng, code, size):
    """Returns a name of `size` bytes that ends with `code`."""
    words = rng.choices(WORDS, k=12)
    if rng.random() < 0.1:
        words[0] = rng.choice(ACCENTED)
    start = " ".join(words).encode()[:size - len(code) - 1].decode(errors="ignore")
    return f'"{start[:-1]}, {code}"' if rng.random() < 0.05 else f"{start} {code}"


def write_stock(path):
    rng = random.Random(1)
    suppliers = [cell(rng, f"{n:X}", rng.randint(10, 16)) for n in range(2000)]
    with open(path, "w", encoding="utf-8") as file:
        file.write("item,supplier,on_hand,on_order,daily_demand,demand_sd,lead_days,shelf_days,"
                   "case_size,case_price\n")
        for number in rng.sample(range(1_000_000), 1_000_000):
            rate, lead = min(rng.lognormvariate(1.1, 1.6), 9000), rng.randint(1, 30)
            sd = rate * rng.uniform(0.2, 0.8)
            stock = int((rate * (lead + 1) + 1.65 * sd * (lead + 1) ** 0.5) * rng.uniform(0.3, 2.2))
            on_order = int(stock * rng.random()) if rng.random() < 0.3 else 0
            shelf = rng.randint(5, 365) if rng.random() < 0.75 else ""
            file.write(f"{cell(rng, f'{number:05X}', int(rng.triangular(10, 41, 12)))},"
                       f"{rng.choice(suppliers)},{stock - on_order},{on_order},{rate:.2f},{sd:.2f},"
                       f"{lead},{shelf},{rng.choice((1, 4, 6, 8, 10, 12, 24, 48))},"
                       f"{rng.uniform(1, 150):.2f}\n")


def run(program, stock, cents, report):
    """Returns the run's seconds."""
    with open(report, "wb") as out:
        start = time.perf_counter()
        subprocess.run([program, stock, "--budget", f"{cents // 100}.{cents % 100:02}"],
                       stdout=out, check=True)
        return time.perf_counter() - start


def main(folder, programs):
    stock, reports = f"{folder}/morning.csv", [f"{folder}/{n}.txt" for n in range(len(programs))]
    if not os.path.exists(stock):
        write_stock(stock)
    run(programs[0], stock, 10**15, reports[0])
    with open(reports[0], encoding="utf-8") as report:
        full_cost = int(re.search(r"for (\S+),", report.readline())[1].replace(".", ""))

    budgets = full_cost, full_cost * 3 // 4, full_cost // 10
    times = {(program, budget): [] for program in programs for budget in budgets}
    for _ in range(10):
        for budget in budgets:
            for program, report in zip(programs, reports):
                times[program, budget].append(run(program, stock, budget, report))
            filecmp.clear_cache()
            assert all(filecmp.cmp(reports[0], other, shallow=False) for other in reports[1:])

    for program in programs:
        medians = ", ".join(f"{statistics.median(times[program, b]) * 1000:.1f}" for b in budgets)
        print(f"{program}: {sum(sum(times[program, b]) for b in budgets):.3f} s ({medians} ms)")


if __name__ == "__main__":
    main(sys.argv[1], sys.argv[2:])
