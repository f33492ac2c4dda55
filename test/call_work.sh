#!/bin/sh
# Checks that no call's work grows with the number of small holes, whether it's granted or refused.
# Like rollback_work.sh, it counts the work without a clock.
set -e

calls="allocate_small allocate_large free_older free_new write_small write_large shrink grow regrow
  move_older move_new open commit held"

# Each line is run with few holes and with many, which may take at most a tenth more work. Even the
# few add up to more than any call asks for, since a call that wants more than that stops sooner.
for call in $calls; do
  for holes_and_room in "16, 0" "48, 0" "16, 1024" "48, 1024"; do
    echo "run(:$call, $holes_and_room, each(50, 5000), each(false, true))"
  done
done | stet eval tests/call_work.tests --cost | awk -v expected=$((4 * $(echo $calls | wc -w))) '
  /^run/ { line = $0; costs = 0 }
  /PANIC|=> fails/ { print line; print; exit }
  /cost for/ {
    cost[$3 $4] = $5
    if (++costs < 4) next
    few = cost["(50,true):"] - cost["(50,false):"]
    many = cost["(5000,true):"] - cost["(5000,false):"]
    if (few > 0 && many * 10 <= few * 11) passed++; else print line ": " few ", and then " many
  }
  END { exit passed != expected }'
