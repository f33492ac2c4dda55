#!/bin/sh
# Checks that saving and listing take at most a tenth more work in a region that's a thousand times
# as large. Like rollback_work.sh, it counts the work without a clock.
set -e

stet eval tests/images.tests --cost "save_ten_blocks(each(4096, 4096000), each(false, true))" | awk '
  /PANIC|=> fails/ { print; failed = 1 }
  /cost for/ { cost[$3 $4] = $5 }
  END {
    small = cost["(4096,true):"] - cost["(4096,false):"]
    large = cost["(4096000,true):"] - cost["(4096000,false):"]
    print small ", and then " large
    exit failed || small <= 0 || large <= 0 || large * 10 > small * 11
  }'
