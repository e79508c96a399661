#!/bin/sh
# Runs the built program, $PROGRAM, on books of 5,000 pages with stray totals that blots tie together.
set -eu
. "$(dirname "$0")/helpers.sh"
time_limit=20

coins='unit zł\nunit gr\nrate 1 zł = 30 gr'

# Checks that there are $1 discrepancies, and that $2 figures are called the only wrong ones.
expect_strays() {
  expect_audit 1 "$1 discrepancies.*"
  expect_lines "$2" 'only this figure is wrong'
  expect_search_finished
}

# Each page makes 11 zł, but its total is 5 gr over, and its copy has lost a digit. The grand total
# is $1 zł above the right sums, and a copy that isn't one of those can make up 8 zł of that.
write_summary() {
  awk -v coins="$coins" -v over="$1" 'BEGIN {
    print coins
    for (page = 1; page <= 5000; page++) print "page " page " in zł gr\n11:0\ntotal 11:5"
    print "page Summa"
    for (page = 1; page <= 5000; page++) print "plus page " page " = 1?:0"
    print "total " 55000 + over ":0"
  }' > book
}

write_summary 0
expect_strays 5,000 5000
write_summary 8000
expect_strays 6,000 4000
write_summary 40000
expect_strays 10,000 0

# Every tenth total is a stray, and each other balance has lost a digit. From page $1 on, the sums
# are 1 zł over.
write_chain() {
  awk -v coins="$coins" -v slip="$1" '
    function blotted(sum) { return int(sum / 10) "?:0" }
    BEGIN {
      print coins
      for (page = 1; page <= 5000; page++) {
        if (page == slip) sum += 1
        print "page " page " in zł gr\nbrought " blotted(sum) "\n11:0"
        sum += 11
        print "total " (page % 10 == 1 ? sum ":5" : page == 5000 ? sum ":0" : blotted(sum))
      }
    }' > book
}

write_chain 0
expect_strays 500 500
write_chain 2502
expect_strays 501 499
