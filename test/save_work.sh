#!/bin/sh
# Checks that the work of saving and listing doesn't grow with the region.
set -e
. test/helpers/work.sh

echo "save_ten_blocks(SIZE, COUNTED)" | expect_same_work tests/save_work.tests 4096 4096000
