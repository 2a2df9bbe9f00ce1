#!/usr/bin/env python3
"""Compares the built program, $PROGRAM, with large.py's plain version, given 2,000 minimums."""
import sys

sys.dont_write_bytecode = True
from large import check, extreme_row, ordinary_row

check("million.csv", 1_000_000, ordinary_row, 165, 1, budget_percent=70, top_up_days=7)
check("starved.csv", 50_000, ordinary_row, 233, 7, budget_percent=3, top_up_days=0)
check("cushions.csv", 10_000, ordinary_row, 165, 1, budget_percent=105, top_up_days=30)
check("extreme.csv", 20_000, extreme_row, 1000, 365, budget_percent=50, top_up_days=365)
