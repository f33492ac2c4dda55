#!/bin/sh
# Checks that a rollback's work follows the changes made, and nothing else.
set -e
. test/helpers/work.sh

for crowd in blocks holes large_block outer_changes outer_savepoints freed_at_once; do
  echo "run(:$crowd, SIZE, 1, COUNTED)"
done | expect_same_work tests/rollback_work.tests 20 20000

# A hundred times the changes may take a hundred times the work.
echo "run(:blocks, 20, SIZE, COUNTED)" | expect_same_work tests/rollback_work.tests 100 10000 100
