# Notes

## Rules that must always hold
1. No fraction of a coin is ever dropped, however large or awkward the amounts.
2. An amount is converted at the rate in force on its own date, and never at a guessed one. So if the
   date gives only a month or a year, the rate has to be the same on every day of that, or the line is
   refused.
3. An unreadable figure is filled only when one value fits, on whichever pages the sums that decide it
   stand. A value with a fraction that the figure may hide counts as fitting. One that its base rules
   out never does, whichever of its digits are lost. A `??` in a date is never filled, listed or
   counted as an unreadable figure.
4. A sum that can't be right is always reported, and a sound book gets no discrepancy. Blotting a
   figure in it never makes one, so long as the figure is below its base and the rest of the account
   can make its fraction.
5. An error carried through later pages, or any number of summaries, is reported once, where it
   began.
6. Each gathered page counts just once in the final balance, with its sign, and so does each error
   in it. So a corrected balance is what the clerk would have had without the errors.
7. A discrepancy takes in earlier sums only by way of unreadable balances, each leading on to the
   next, even where they meet in a summary.
8. "Only this figure is wrong" never rests on a reading of a blot that another sum rules out. One
   reading has to bear out every stray figure, and every sum but those at which a discrepancy is
   reported.
9. A wrong base is only named if carrying at that base gives just what was written.
10. Nothing in a transcription is lost without a word. The first line that can't be used stops the
    audit, with no report. A page's columns, or a copy, aren't dropped even if the `in` is forgotten or
    a `#` or a `|` comes before them, as far as README.md says they can be told from a name or a remark.
11. A search that gives up always says so, if more steps could change the report.

## Other rules

### Lines and pages
- A line ends with LF or CR LF. Any other line break within one, such as a lone CR, is refused.
- A fraction in a figure is less than 1, so `71/2` is refused.
- A page's columns are the words after the last `in` on its line, so a name may have an `in` too. A
  coin has to be declared above the line to be a column.
- If a heading's name ends in a coin and so does its remark, it's refused for its name.
- A page with no lines is passed over, and a sum is carried past it.
- `brought` on the book's first page is an opening balance, and isn't checked.
- On a `plus` or `less` line, the copy is what follows the last `=` that stands as a word, unless all
  the words after `page` are an earlier page's name. Case matters in a page's name.

### Dates and rates
- A line with no date on or above it can only use rates that never change.
- A date with `??` may be any day of its month or year, and the dates around it don't narrow it down.
  A message gives a date as it's written.
- Every fourth year may have a leap day, so a book can be in either calendar, but its rates have to be
  in the same one.
- A page whose columns change in value is added by worth. Each line, and the total too, is valued in
  the page's smallest coin on its own date.
- A total's coins are valued afresh on the date of the `brought`, `plus` or `less` line, so a true
  copy always agrees. That line needs the rates of the total's coins and of its page's columns. A page
  with no total hands on its worth in its smallest coin.
- An entry's 0 converts nothing, so its coin's rate may change within the line's month or year. A
  blot may then hide any fraction that those rates make, and stays below the highest of its bases.

### What a blot may hide
- A figure's base is one coin of the nearest larger column that its amount has a figure in. If its
  lowest reading is already at that or above, as in `4? gr`, it isn't held below it.
- A figure with unreadable digits doesn't begin with 0 unless the 0 is written.
- A sum that's brought or gathered may be a copy of its page's total. So if a base has fallen between
  them, and the total's figure is unreadable or lies between the two bases, the copied one has the
  earlier base.
- For the fractions that a `?` may hide, a coin is used wherever an amount has a figure for it, even
  0, at its worth on that line's date. A total's coins count again on the date that they're brought
  or gathered, and a page's columns count on the date of its last line. A coin that's only declared
  or given a rate doesn't count. Between pages with different smallest coins, the fractions are
  converted, in both directions, at the rate on the date of the line that joins them.

### Filling
- A figure that's in no written sum is left open, even if its digits and its base allow only one
  value, as with `?0 den`.
- A figure that's left open doesn't change the exit code.
- No figure in a discrepancy's sums is filled. One that's filled from a balance next to a discrepancy
  comes with a warning, and so does any that unreadable balances tie to it, even on another page.

### Discrepancies and corrected balances
- Each written balance is checked from those that it goes on from, as they're written.
- A wrong copy, and what its page closes at, are given in the summary's columns.
- Checks that share an unreadable balance and contradict each other are one discrepancy, reported at
  the last of them, with the line from which the error may date. A gathered page that isn't needed
  for the contradiction is left out of it.
- An error is carried on through the last page that it reaches.
- Errors that cancel are two, unless they make a stray figure. The second is marked as a possible
  correction only if its sum goes on from the first. So errors that merely meet in a summary never
  are, but a summary's own total may be.
- If a total's coins change in worth against each other before it's brought, an error in it is valued
  by the coins that the right total would have had, fully carried. Those are the total's own coins
  and its page's columns, but for any that it could have filled and left at nothing. If the total is
  left open, no corrected balance is given.

### Stray figures
- If a check fails, and so does the one that goes on from it, and changing the balance between them
  would mend both, that balance is a stray figure, and they're one discrepancy.
- If several figures in one sum could each be the stray, none is picked, and every failure is
  reported. Two wrong copies under a right total are three discrepancies, as neither mends it alone.
- If two stray figures need readings that can't both hold, the earlier is kept, and both failures of
  the later one are reported.
- A sum that has a discrepancy of its own, such as one that no reading fits, rules out no stray figure.
  So after `11:0` and `total 11:5`, a page of `brought 1?:0`, `1:0` and `total 30:0` goes on from the
  right sum, and there are two discrepancies.
- A total whose coins change in worth before it's brought is a stray figure if the clerk went on from
  the right sum in the coins that the right total would have had, or in just the total's own, or from
  the total with one of its figures changed. If several of those fit, and an earlier error would come
  to different amounts in them, no corrected balance is given.

### Wrong bases
- A wrong base is only looked for once the error's size is known. So none is noted for `1?:25` and
  `3:17` with a total of `17:2`, though carrying at 20 would explain it if the blot hid 12.
- It's looked for in each single column, in all columns at once as 10 or 100, and as two neighbors'
  bases swapped. The columns are the page's, or else begin at the balance's own largest coin.
- 10, 12, 20, 60, 100, the page's other bases and the ledger's own rates count as likely, as does what
  neighboring columns are worth in each other at any date. Any other whole base is named only if no
  likely one fits, and with a warning.
- A `brought`, `plus` or `less` that only copies a total, with nothing left to carry, has no wrong
  base, whatever columns the two pages have. There's something to carry if a figure of the total
  reaches its base in the new columns, or has a fraction that belongs in a smaller one. Converting a
  coin that has no column there doesn't count, and if the total has such a coin, only a likely base is
  named for carrying its figures.
- If a page's columns add up as they stand, and only a change of rate makes its total wrong, the
  report says so.

### When the search gives up
- If it was narrowing down or sizing a discrepancy, that discrepancy says so.
- If it can't tell whether a sum goes on from a wrong figure or from the right sum, a later sum isn't
  checked either, if the answer would decide whether that's a discrepancy. No error whose course
  depends on the answer is said to be carried on or to cancel. A filling keeps any warning that either
  answer would give it.
- A sum that isn't checked is otherwise taken as it's written. So a wrong copy of an unchecked total
  is a discrepancy, with a corrected balance that takes the total as it's written.
