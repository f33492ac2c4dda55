# Counts work without a clock, so the answer is the same on every run, and the margins can be narrow.

# Usage: expect_same_work FILE FEW MANY [FACTOR] < CALLS
#
# Each line of the input calls a function of FILE. It's run with FEW and with MANY in place of SIZE,
# and with false and true in place of COUNTED. The work is the difference that COUNTED makes. With
# MANY, that may be at most a tenth more than it is with FEW, times any FACTOR.
expect_same_work() {
  lines=$(sed "s/SIZE/each($2, $3)/; s/COUNTED/each(false, true)/")
  echo "$lines" | stet eval "$1" --cost |
    awk -v few="$2" -v many="$3" -v factor="${4:-1}" -v expected="$(echo "$lines" | wc -l)" '
      function work(size) { return cost["(" size ",true):"] - cost["(" size ",false):"] }

      /^[a-z]/ { call = $0; costs = 0 }
      /PANIC|=> fails/ { print call; print; failed = 1 }
      /cost for/ {
        cost[$3 $4] = $5
        if (++costs < 4) next
        if (work(few) > 0 && work(many) > 0 && work(many) * 10 <= work(few) * factor * 11) passed++
        else print call ": " work(few) ", and then " work(many)
      }
      END { exit failed || passed != expected }'
}
