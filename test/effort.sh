#!/bin/sh
# Tests that the built program, $PROGRAM, says so when a search is too long, and that --effort helps.
set -eu
. "$(dirname "$0")/helpers.sh"

# A count of each of 14 unrelated coins is lost, which makes a subset-sum puzzle.
awk 'BEGIN {
  print "unit gr"
  for (n = 1; n <= 14; n++) {
    printf "unit c%d\nrate 1 c%d = 1%06d%06d%06d gr\n", n, n, n * n * 7919 % 999983, n * n * n * 104729 % 999979, 3 ^ n % 999961
  }
  print "page 1 in gr"
  for (n = 1; n <= 14; n++) print "0? c" n
  print "total 91234567890123456789"
}' > book
expect_audit 1 'No discrepancies. 1 sum not checked. 0 of 14 unreadable figures filled.'

# None of these figures can be settled, but it takes a while to show that of each.
awk 'BEGIN {
  print "unit zł\nunit gr\nrate 1 zł = 30 gr\npage 1 in zł gr"
  for (n = 1; n <= 100; n++) print "?:?"
  print "total 500:7"
}' > book
"$PROGRAM" book > out
grep -q 'too many readings' out
"$PROGRAM" book --effort 100 > out
expect_lines 200 'is left open, as both'

# Only the 700 is wrong, but it takes a long search to show that the total goes on from 100.
# slow/effort.sh gives it that long.
cp "$(dirname "$0")/stained.txt" book
cat > expected <<'REPORT'
Discrepancies
  Line 10, page 2: the sum brought forward is 600 duk too high.
    It's written as 700 duk 0 zł 0 gr, but the figures before it make 100 duk 0 zł 0 gr.

Not checked
  Line 21, page 2: the total wasn't checked, as there are too many readings to try. A higher --effort may settle it.

Unreadable figures
REPORT
expect_audit 1 '1 discrepancy. 1 sum not checked. 0 of 16 unreadable figures filled.'
sed -n '/^Discrepancies/,/^Unreadable/p' out | diff expected -
