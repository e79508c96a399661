#!/bin/sh
# Tests that the built program, $PROGRAM, says so when a search is too long, and that --effort helps.
set -eu

# A count of each of 14 unrelated coins is lost, which makes a subset-sum puzzle.
awk 'BEGIN {
  print "unit gr"
  for (n = 1; n <= 14; n++) {
    printf "unit c%d\nrate 1 c%d = 1%06d%06d%06d gr\n", n, n, n * n * 7919 % 999983, n * n * n * 104729 % 999979, 3 ^ n % 999961
  }
  print "page 1 in gr"
  for (n = 1; n <= 14; n++) print "0? c" n
  print "total 91234567890123456789"
}' > book
code=0
"$PROGRAM" book > out || code=$?
[ "$code" = 1 ]
grep -qxF 'No discrepancies. 1 sum not checked. 0 of 14 unreadable figures filled.' out

# None of these figures can be settled, but it takes a while to show that of each.
awk 'BEGIN {
  print "unit zł\nunit gr\nrate 1 zł = 30 gr\npage 1 in zł gr"
  for (n = 1; n <= 100; n++) print "?:?"
  print "total 500:7"
}' > book
"$PROGRAM" book > out
grep -q 'too many readings' out
"$PROGRAM" book --effort 100 > out
[ "$(grep -c 'is left open, as both' out)" = 200 ]

# Only the 700 is wrong, but it takes a long search to show that the total goes on from 100.
cat > book <<'BOOK'
unit duk
unit zł
unit gr
rate 1 zł = 30 gr
rate 1 duk = 16 3/4 zł
page 1 in duk zł gr
100:0:0
total 100:0:0
page 2
brought 700:0:0
58:0?:0?
40:0?:2
?9:8:9
58:1:8
0?:0?:?7
3?:0?:19
54:0?:13
50:0?:1?
3?:1?:2
12:1?:?1
total 491:12:12½
page 3
brought 491:12:12½
total 491:12:12½
BOOK
cat > expected <<'REPORT'
Discrepancies
  Line 10, page 2: the sum brought forward is 600 duk too high.
    It's written as 700 duk 0 zł 0 gr, but the figures before it make 100 duk 0 zł 0 gr.

Not checked
  Line 21, page 2: the total wasn't checked, as there are too many readings to try. A higher --effort may settle it.

Unreadable figures
REPORT
code=0
"$PROGRAM" book > out || code=$?
[ "$code" = 1 ]
sed -n '/^Discrepancies/,/^Unreadable/p' out | diff expected -
grep -qxF '1 discrepancy. 1 sum not checked. 0 of 16 unreadable figures filled.' out
