#!/bin/sh
# Tests the output and exit codes of the built program, $PROGRAM. It runs in an empty folder.
set -eu

# Runs a command, saves what it prints in the files out and err, and checks its exit code.
expect_exit() {
  expected_code=$1
  shift
  code=0
  "$@" > out 2> err || code=$?
  if [ "$code" != "$expected_code" ]; then
    echo "$*: expected exit code $expected_code, but got $code: $(cat err)"
    exit 1
  fi
}

expect_text() {
  grep -qF -- "$2" "$1" || { echo "expected '$2' in $1, but got: $(cat "$1")"; exit 1; }
}

cat > stock.csv <<'END'
item,supplier,on_hand,on_order,daily_demand,demand_sd,lead_days,shelf_days,case_size,case_price
Milk 1L,Hill Dairy,130,0,60,20,2,7,12,10.80
END
cat > expected <<'END'
Ordering 1 of 1 item for 97.20, from a budget of 100.00.

Order from Hill Dairy: 97.20
  Milk 1L: 9 cases of 12, 97.20

At risk: 0 items
END
expect_exit 0 "$PROGRAM" stock.csv --budget 100
diff expected out
cat stock.csv | "$PROGRAM" --budget 100 | diff expected -
cat stock.csv | "$PROGRAM" /dev/stdin --budget 100 | diff expected -

expect_exit 1 "$PROGRAM" --budget 100 < /dev/null
expect_text err 'line 1: the header has no item column'

expect_exit 2 "$PROGRAM" missing --budget 100
expect_text err 'no such file or folder'

expect_exit 3 sh -c '"$PROGRAM" stock.csv --budget 100 > /dev/full'
expect_text err 'the output is incomplete'

expect_exit 0 "$PROGRAM" --help
expect_text out usage
