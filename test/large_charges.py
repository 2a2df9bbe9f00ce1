#!/usr/bin/env python3
"""Compares the built program, $PROGRAM, with large.py's plain version, given 2,000 charges."""
import sys

sys.dont_write_bytecode = True
from large import check, extreme_row, ordinary_row

check("million.csv", 1_000_000, ordinary_row, 165, 1, 70, top_up_days=7, max_charge=10**4)
check("starved.csv", 50_000, ordinary_row, 233, 7, 3, top_up_days=0, max_charge=10**6)
check("dear.csv", 10_000, ordinary_row, 165, 1, 105, top_up_days=30, max_charge=10**11)
check("extreme.csv", 20_000, extreme_row, 1000, 365, 50, top_up_days=365, max_charge=10**11)
