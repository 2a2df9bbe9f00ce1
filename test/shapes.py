#!/usr/bin/env python3
"""Checks that no shape of file takes the built program, $PROGRAM, long for its size."""
import os
import subprocess

HEADER = ("item,supplier,on_hand,on_order,daily_demand,demand_sd,lead_days,shelf_days,"
          "case_size,case_price")

# A file of this size should take a fraction of a second.
BODY_BYTES = 4_000_000
MOST_SECONDS = 20


def check(extra_columns, body, item_count):
    with open("stock.csv", "w", encoding="utf-8") as file:
        file.write(f"{HEADER}{',x' * extra_columns}\n{body}")
    done = subprocess.run([os.environ["PROGRAM"], "stock.csv", "--budget", "1000000"],
                          stdout=subprocess.PIPE, check=True, timeout=MOST_SECONDS)
    assert done.stdout.startswith(f"Ordering {item_count} of {item_count} ".encode())


check(100_000, "\n" * BODY_BYTES, 0)
