#!/usr/bin/env python3
"""Checks that no shape of file takes the built program, $PROGRAM, long for its size."""
import os
import subprocess
import sys

sys.dont_write_bytecode = True
from stock_header import HEADER

# A file of this size should take a fraction of a second.
BODY_BYTES = 4_000_000
MOST_SECONDS = 20


def check(extra_columns, body, item_count):
    with open("stock.csv", "w", encoding="utf-8") as file:
        file.write(f"{HEADER}{',x' * extra_columns}\n{body}")
    done = subprocess.run([os.environ["PROGRAM"], "stock.csv", "--budget", "1000000"],
                          stdout=subprocess.PIPE, check=True, timeout=MOST_SECONDS)
    assert done.stdout.startswith(f"Ordering {item_count} of {item_count} ".encode())


NUMBERS = "0,0,1,0,0,,1,1"
FILLER = 20_000

# Each gives the text for item n, whose line has to end with `rest`.
SHAPES = {
    "a supplier for each item": lambda n, rest: f"{n},{n},{NUMBERS}{rest}",
    "lines for the plain reader": lambda n, rest: f" {n},Acme,{NUMBERS}{rest}",
    "long names": lambda n, rest: f"{'x' * FILLER}{n},{'茶' * FILLER}{n},{NUMBERS}{rest}",
    "long numbers": lambda n, rest: f"{n},Acme,{'0' * FILLER}{NUMBERS}{rest}",
    "a few blank lines": lambda n, rest: f"{n},Acme,{NUMBERS}{rest}" + "\n" * 255,
    "many blank lines": lambda n, rest: f"{n},Acme,{NUMBERS}{rest}" + " \r\n" * FILLER,
}

for width in (0, 100, 10_000, 100_000):
    for shape, text_for in SHAPES.items():
        print(f"{shape}, with {width} extra columns", flush=True)
        ending = "," * width + "\n"
        count = BODY_BYTES // len(text_for(BODY_BYTES, ending))
        check(width, "".join(text_for(n, ending) for n in range(count)), count)

    print(f"only blank lines, with {width} extra columns", flush=True)
    check(width, "\n" * BODY_BYTES, 0)
