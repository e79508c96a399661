#!/bin/sh
# Runs the built program, $PROGRAM, on books of 5,000 pages with stray totals that blots tie together.
set -eu

coins='unit zł\nunit gr\nrate 1 zł = 30 gr'

# Also checks that $2 figures are called the only wrong ones, and that the search never gave up.
expect_report() {
  code=0
  timeout 20 "$PROGRAM" book > out || code=$?
  [ "$code: $(tail -n 1 out | cut -d . -f 1)" = "1: $1" ] || { echo "expected '$1', but got $code: $(tail -n 1 out)"; exit 1; }
  [ "$(grep -c 'only this figure is wrong' out)" = "$2" ] || { echo "expected $2 strays"; exit 1; }
  if grep -q 'too many readings' out; then echo 'the search gave up'; exit 1; fi
}

# Each page makes 11 zł, but its total is 5 gr over, and its copy has lost a digit. The grand total
# is $1 zł above the right sums, and a copy that isn't one of those can make up 8 zł of that.
write_summary() {
  awk -v coins="$coins" -v over="$1" 'BEGIN {
    print coins
    for (page = 1; page <= 5000; page++) print "page " page " in zł gr\n11:0\ntotal 11:5"
    print "page Summa"
    for (page = 1; page <= 5000; page++) print "plus page " page " = 1?:0"
    print "total " 55000 + over ":0"
  }' > book
}

write_summary 0
expect_report '5,000 discrepancies' 5000
write_summary 8000
expect_report '6,000 discrepancies' 4000
write_summary 40000
expect_report '10,000 discrepancies' 0

# Every tenth total is a stray, and each other balance has lost a digit. From page $1 on, the sums
# are 1 zł over.
write_chain() {
  awk -v coins="$coins" -v slip="$1" '
    function blotted(sum) { return int(sum / 10) "?:0" }
    BEGIN {
      print coins
      for (page = 1; page <= 5000; page++) {
        if (page == slip) sum += 1
        print "page " page " in zł gr\nbrought " blotted(sum) "\n11:0"
        sum += 11
        print "total " (page % 10 == 1 ? sum ":5" : page == 5000 ? sum ":0" : blotted(sum))
      }
    }' > book
}

write_chain 0
expect_report '500 discrepancies' 500
write_chain 2502
expect_report '501 discrepancies' 499
