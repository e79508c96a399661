#!/bin/sh
# Runs the built program, $PROGRAM, on summaries of 5,000 pages.
set -eu
. "$(dirname "$0")/helpers.sh"
time_limit=60

# Each page has 39 entries of 1 zł 17 gr, and one of 2 zł whose $1 grosze can't be read. Its total is
# written as $2 and copied as $3, where = is the true figure and - is none. Every third page is
# taken away, unless $4 is 0. The grand total is $5 gr too high.
write_book() {
  awk -v hidden="$1" -v total="$2" -v copy="$3" -v has_less="$4" -v slip="$5" '
    function columns(gr) { return int(gr / 30) ":" gr % 30 }
    function figure(form) { return form == "=" ? columns(sum) : form }
    BEGIN {
      print "unit zł\nunit gr\nrate 1 zł = 30 gr"
      sum = 60 + hidden + 39 * 47
      for (page = 1; page <= 5000; page++) {
        print "page " page " in zł gr\n2:?"
        for (entry = 2; entry <= 40; entry++) print "1:17"
        if (total != "-") print "total " figure(total)
      }
      print "page Summa"
      for (page = 1; page <= 5000; page++) {
        is_less = has_less && page % 3 == 0
        print (is_less ? "less" : "plus") " page " page (copy == "-" ? "" : " = " figure(copy))
        grand += is_less ? -sum : sum
      }
      print "total " columns(grand + slip)
    }' > book
}

# Each blot is filled from its page's total, or from the copy.
write_book 11 = = 1 7
expect_audit 1 '1 discrepancy. 5,000 of 5,000 unreadable figures filled.'
expect_lines 5000 '` is 11 gr.'
expect_search_finished
grep -qF 'page Summa: the total is 7 gr too high.' out

write_book 11 - = 1 0
expect_audit 0 'No discrepancies. 5,000 of 5,000 unreadable figures filled.'
expect_lines 5000 '` is 11 gr.'
expect_search_finished

# Only the grand total can fill them, as it leaves them no choice.
write_book 29 '?:?' '?:?' 0 0
expect_audit 0 'No discrepancies. 25,000 of 25,000 unreadable figures filled.'
expect_lines 5000 '` is 29 gr.'
expect_search_finished

write_book 29 '?:?' '?:?' 0 1
expect_audit 1 '1 discrepancy. 0 of 25,000 unreadable figures filled.'
expect_lines 1 'agrees with no reading'
expect_search_finished

# It leaves them all open.
write_book 11 - - 1 0
expect_audit 0 'No discrepancies. 0 of 5,000 unreadable figures filled.'
expect_lines 5000 'open, as both'
expect_search_finished

write_book 11 '?:?' '?:?' 1 0
expect_audit 0 'No discrepancies. 0 of 25,000 unreadable figures filled.'
expect_lines 25000 'open, as both'
expect_search_finished
