# Notes

## Open questions about the spec
- **A page whose own columns change in value.** If a page has a ducat column and the ducat changes
  partway down, should its ducats be added as coins or by worth? The spec converts amounts on the
  entry's date, so each line is valued in the page's smallest coin on its own date, and so is the
  total.
- **Which values can an unreadable figure have?** It's taken to be a whole number, and, after a
  larger column, less than one of that column's coin. Without that, `? zł ? gr` could never be
  filled. A clerk who wrote `3 zł 45 gr` under a blot therefore gets a discrepancy and no filling.
- **An error next to an unreadable figure.** A sum that fills a figure can't also check the page, so
  an error there may pass into the filled value. Figures are filled from the book as it's written.

## Rules that must always hold
1. No fraction of a coin is ever dropped, however large or awkward the amounts.
2. An amount is converted at the rate in force on its own date, and never at a guessed one.
3. An unreadable figure is filled only when one value fits.
4. A sum that can't be right is always reported, and a sound book gets no discrepancy.
5. An error carried through later pages is reported once, where it began.
6. A wrong base is only named if carrying at that base gives just what was written.
7. A line that can't be understood stops the audit. It's never skipped.
