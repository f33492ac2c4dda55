#!/bin/sh
# Checks that no call's work grows with the number of small holes, whether it's granted or refused.
set -e
. test/helpers/work.sh

calls="allocate_small allocate_large free_older free_new write_small write_large shrink grow regrow
  move_older move_new open commit held"

# Even the few holes add up to more than any call asks for, since a call that wants more than that
# stops sooner.
for call in $calls; do
  for holes_and_room in "16, 0" "48, 0" "16, 1024" "48, 1024"; do
    echo "run(:$call, $holes_and_room, SIZE, COUNTED)"
  done
done | expect_same_work tests/call_work.tests 50 5000
