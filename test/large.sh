#!/bin/sh
# Runs the built program, $PROGRAM, on books far larger than a real one.
set -eu
. "$(dirname "$0")/helpers.sh"

# Writes a book of $1 pages, with $2 entries of 1 zł 17 gr 11 den on each. With $3 = 1, one entry on
# each page can't be read, and the clerk gains 1 zł on page 7. With $3 = 2, the book's first entry
# can't be read, and nor can any balance but the last.
write_book() {
  awk -v pages="$1" -v entries="$2" -v damage="$3" '
    function columns(den) { return int(den / 540) ":" int(den / 18) % 30 ":" den % 18 }
    BEGIN {
      print "unit zł\nunit gr\nunit den\nrate 1 zł = 30 gr\nrate 1 gr = 18 den"
      for (page = 1; page <= pages; page++) {
        print "page " page " in zł gr den"
        if (page > 1) print "brought " (damage == 2 ? "?:?:?" : columns(sum))
        for (entry = 1; entry <= entries; entry++) {
          is_lost = entry == 1 && (damage == 1 ? page != 7 : page == 1)
          print is_lost ? "?:?:?" : "1:17:11"
          sum += 857
        }
        if (damage == 1 && page == 7) sum += 540
        print "total " (damage == 2 && page < pages ? "?:?:?" : columns(sum))
      }
    }'
}

write_book 5000 40 1 > book
expect_audit 1 '1 discrepancy. 14,997 of 14,997 unreadable figures filled.'
grep -q 'page 7: the total is 1 zł too high' out
[ "$(grep -c -e '` is 1 zł' -e '` is 17 gr' -e '` is 11 den' out)" = 14997 ]

write_book 2000 5 2 > book
expect_audit 0 'No discrepancies. 11,997 of 11,997 unreadable figures filled.'
grep -qF 'Line 7, page 1: `? gr` is 17 gr.' out

# Two blots on each page hide half grosze, which only the ducat on the last page can make.
awk 'BEGIN {
  print "unit duk\nunit zł\nunit gr\nrate 1 zł = 30 gr\nrate 1 duk = 16 3/4 zł"
  for (page = 1; page <= 5000; page++) {
    print "page " page " in zł gr\nbrought " int(sum / 30) ":" sum % 30 "\n0:?\n0:?"
    for (entry = 3; entry <= 40; entry++) print "1:17"
    sum += 59 + 38 * 47
    print "total " int(sum / 30) ":" sum % 30
  }
  print "1 duk"
}' > book
expect_audit 0 'No discrepancies. 10,000 of 10,000 unreadable figures filled.'
expect_lines 10000 '`? gr` is 29 1/2 gr.'

# Each page has 40 figures that its total leaves no choice but to be as high as they may be.
awk 'BEGIN {
  print "unit duk\nunit gr\nrate 2 duk = 1005 gr"
  for (page = 1; page <= 200; page++) {
    print "page " page " in duk gr"
    for (entry = 1; entry <= 40; entry++) print "0:?0?"
    print "total " (40 * 502 + (page == 7)) " gr"
  }
}' > book
expect_audit 1 '1 discrepancy. 7,960 of 8,000 unreadable figures filled.'
expect_lines 7960 '`?0? gr` is 502 gr.'

# The ducat is quoted afresh each month, and the lines go back and forth between years, months and
# days. Only an entry that has its month has a ducat.
awk 'BEGIN {
  print "unit duk\nunit zł\nunit gr\nrate 1 zł = 30 gr"
  for (year = 1750; year < 1770; year++) {
    for (month = 1; month <= 12; month++) printf "rate 1 duk = %d zł from %d-%02d-01\n", 10 + month, year, month
  }
  for (page = 1; page <= 5000; page++) {
    year = 1750 + page % 20
    print "page " page " in zł gr\n" year "-??-?? brought " sum + 0 ":0"
    for (entry = 1; entry <= 20; entry++) {
      month = entry % 12 + 1
      printf "%d-%02d-%s 1 duk\n%d-??-?? 2:0\n", year, month, (entry % 2 ? "??" : "15"), year
      sum += 10 + month + 2
    }
    print "total " sum ":0"
  }
}' > book
expect_audit 0 'No discrepancies.'
