#!/bin/sh
# Checks that a call's work doesn't grow with the number of holes. Like rollback_work.sh, it counts
# the work without a clock.
set -e

work() {
  stet eval tests/call_work.tests --cost "run($1, each(false, true))" | awk '
    /PANIC|=> fails/ { exit }
    /cost for false:/ { without = $4 }
    /cost for true:/ { with = $4 }
    END { if (without == 0 || with <= without) exit 1; print with - without }'
}

few=$(work 20)
many=$(work 20000)
echo "a refused resize, among a thousand times the holes: $few, and then $many"
[ $((many * 10)) -le $((few * 11)) ]
