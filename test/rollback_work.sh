#!/bin/sh
# Checks that a rollback's work follows the changes made, and nothing else. It counts the work
# without a clock, so the answer is the same on every run, and the margins can be narrow.
set -e

# Takes a crowd, its size and a number of changes, and prints the work of the rollback alone.
work() {
  stet eval tests/rollback_work.tests --cost "run(:$1, $2, $3, each(false, true))" | awk '
    /PANIC|=> fails/ { exit }
    /cost for false:/ { without = $4 }
    /cost for true:/ { with = $4 }
    END { if (without == 0 || with <= without) exit 1; print with - without }'
}

# Takes what to report, and two amounts of work. The second can be at most a tenth more.
expect_no_more() {
  echo "$1: $2, and then $3"
  [ $(($3 * 10)) -le $(($2 * 11)) ]
}

for crowd in blocks holes large_block outer_changes outer_savepoints freed_at_once; do
  few=$(work $crowd 20 1)
  many=$(work $crowd 20000 1)
  expect_no_more "a thousand times the $crowd" "$few" "$many"
done

few=$(work blocks 20 100)
many=$(work blocks 20 10000)
expect_no_more "a hundred times the changes, for each hundred" "$few" $((many / 100))
