#!/bin/sh
# Tests that the built program, $PROGRAM, says so when a search is too long, and that --effort helps.
set -eu

# A count of each of 14 unrelated coins is lost, which makes a subset-sum puzzle.
awk 'BEGIN {
  print "unit gr"
  for (n = 1; n <= 14; n++) {
    printf "unit c%d\nrate 1 c%d = 1%06d%06d%06d gr\n", n, n, n * n * 7919 % 999983, n * n * n * 104729 % 999979, 3 ^ n % 999961
  }
  print "page 1 in gr"
  for (n = 1; n <= 14; n++) print "0? c" n
  print "total 91234567890123456789"
}' > book
code=0
"$PROGRAM" book > out || code=$?
[ "$code" = 1 ]
grep -qxF 'No discrepancies. 1 sum not checked. 0 of 14 unreadable figures filled.' out

# None of these figures can be settled, but it takes a while to show that of each.
awk 'BEGIN {
  print "unit zł\nunit gr\nrate 1 zł = 30 gr\npage 1 in zł gr"
  for (n = 1; n <= 100; n++) print "?:?"
  print "total 500:7"
}' > book
"$PROGRAM" book > out
grep -q 'too many readings' out
"$PROGRAM" book --effort 100 > out
[ "$(grep -c 'is left open, as both' out)" = 200 ]
