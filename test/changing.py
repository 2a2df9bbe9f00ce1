#!/usr/bin/env python3
"""Changes the stock file while the built program, $PROGRAM, is reading it.

However the file was given and whatever the change, nothing may be ordered. An unchanged file has to
get its whole report.
"""
import os
import signal
import subprocess
import sys
import time

sys.dont_write_bytecode = True
from stock_header import HEADER

TITLE = b"Stock export\n"
LINE = b"Item %07d,Hill,0,0,1,0,0,,1,1.00\n"
STOCK = f"{HEADER}\n".encode() + b"".join(LINE % number for number in range(1_000_000))

REORDER = 'exec "$PROGRAM" --budget 9000000'

# Each is a shell command that gives the program the file, and what comes before the header.
WAYS = (
    (f"{{ read -r title; {REORDER}; }} < stock.csv", TITLE),
    (f"{{ read -r title; {REORDER} -; }} <> stock.csv", TITLE),
    (f"{REORDER} <> stock.csv", b""),
    (f"{REORDER} < stock.csv", b""),
    (f"{REORDER} /dev/stdin <> stock.csv", b""),
    (f"{REORDER} stock.csv", b""),
)


def cut(file):
    file.truncate(file.seek(-100_000 * len(LINE % 0), os.SEEK_END))


def cut_within_a_line(file):
    file.truncate(file.seek(-10, os.SEEK_END))


def empty(file):
    file.truncate(0)


def add_an_item(file):
    file.seek(0, os.SEEK_END)
    file.write(LINE % 1_000_000)


def overwrite_a_price(file):
    file.seek(-len(b"1.00\n"), os.SEEK_END)
    file.write(b"2")


def leave_alone(_file):
    pass


def start(command, title):
    with open("stock.csv", "wb") as file:
        file.write(title + STOCK)
    os.utime("stock.csv", (0, 0))  # So a change can't fall in the same tick of the disk's clock.
    with open("out", "wb") as out:
        return subprocess.Popen(command, shell=True, stdout=out, stderr=subprocess.PIPE)


def pause_partway(pid):
    """Runs it in short bursts. Returns whether it's now paused, with the file partly read."""
    while True:
        os.kill(pid, signal.SIGSTOP)
        event = os.waitid(os.P_PID, pid, os.WSTOPPED | os.WEXITED | os.WNOWAIT)
        if event.si_code != os.CLD_STOPPED:
            return False
        with open(f"/proc/{pid}/io", encoding="ascii") as counts:
            bytes_read = int(counts.readline().removeprefix("rchar:"))
        if bytes_read > 1_000_000:
            return bytes_read < len(STOCK)
        os.kill(pid, signal.SIGCONT)
        time.sleep(0.0002)


def run(command, title, change):
    """Returns the exit code, the output and the errors of a run that had the change made in it."""
    for _ in range(100):
        process = start(command, title)
        try:
            if is_paused := pause_partway(process.pid):
                with open("stock.csv", "r+b") as file:
                    change(file)
        finally:
            os.kill(process.pid, signal.SIGCONT)
        _, errors = process.communicate(timeout=60)
        if is_paused:
            with open("out", "rb") as out:
                return process.returncode, out.read(), errors
    sys.exit(f"{command}: it was never caught partway through the file")


def check_refused(command, title, change):
    code, output, errors = run(command, title, change)
    if code != 2 or output or not errors.endswith(b": it has changed since it was read\n"):
        sys.exit(f"{command}, {change.__name__}: exit code {code}, {output[:80]!r}, {errors!r}")


expected = subprocess.run(REORDER, shell=True, input=STOCK, capture_output=True, check=True).stdout
assert expected.startswith(b"Ordering 1000000 of 1000000 items for 1000000.00,")
for way in WAYS:
    if run(*way, leave_alone) != (0, expected, b""):
        sys.exit(f"{way[0]}: an unchanged file didn't get the report that a pipe does")
    for edit in overwrite_a_price, add_an_item, cut, cut_within_a_line, empty:
        check_refused(*way, edit)
