# Reviews

## 2027-01-08, of 69ae3a3
Two bugs. In both, a second error goes unreported, and the report says that only one figure is wrong.
The exit code is still 1. Each input below follows these three lines:

    unit zł
    unit gr
    rate 1 zł = 30 gr

### Bug 1: any sum brought passes as "the right sum" after a wrong total on a blotted page

    page 1 in zł gr
    10:0
    total 10:0
    page 2
    brought ?:0
    1:0
    total 15:5
    page 3
    brought 20:0
    1:0
    total 21:0

**Right answer:** two discrepancies, on lines 10 and 12, and page 3 corrected to 12 zł. Page 2 makes
11 zł, so line 12's `20:0` is neither its right sum nor its written one. A sum that can't be right is
always reported (NOTES.md, rule 4). With `brought 10:0` on line 8, the program gives just that answer.

**What it did:** one discrepancy, no corrected balance, and page 3 "agrees", though it's 9 zł over:

    Line 10, page 2: the total is 4 zł 5 gr too high.
      It's written as 15 zł 5 gr, but the figures before it make 11 zł 0 gr.
      That takes `? zł` on line 8 to be 10, as the earlier sums make it.
      Line 12 goes on from the right sum, so only this figure is wrong.

With `total 22:0` as the last line, it gives a wrong corrected balance: "without the errors is 21 zł
0 gr", where it's 12 zł. The same happens in a summary with a copy of `?:0`.

### Bug 2: a blotted sum brought passes as "the right sum" though its page's total rules that out

    page 1 in zł gr
    11:0
    total 11:5
    page 2
    brought 1?:0
    1:0
    total 20:0

**Right answer:** two discrepancies. If line 8 is the right sum, 11 zł, then line 10 is 8 zł too high.
If line 10 holds, then line 8 is 19 zł, which is neither page 1's right sum nor its written one. So no
reading leaves only line 6 wrong (rule 4 again). With `brought 11:0` or `brought 19:0`, the program
reports two, and corrects page 2 to 12 zł.

**What it did:** one discrepancy, no corrected balance, and page 2 "can agree":

    Line 6, page 1: the total is 5 gr too high.
      It's written as 11 zł 5 gr, but the figures before it make 11 zł 0 gr.
      Line 8 goes on from the right sum, so only this figure is wrong.

The same happens with `plus page 1 = 1?:0`. A third page of `brought 20:0`, `1:0` and `total 22:0` is
corrected to 21 zł, where it's 13 zł. And with `brought ?:0` and an entry of `?:0`, the entry is "left
open, as both 19 and 20 fit", though the right sum would make it 9.

### For the owner to decide
Each of these is as README.md or NOTES.md says, but could hurt a user.
1. **A `#` in a page's name drops its columns.** After a page in `zł gr`, `page Folio #2 in duk zł`
   with `1766-03-01 1:10`, `1:?` and `total 3:5¼` fills the blot as 25 1/4 gr, with exit 0. It hides
   12 zł. That's the harm of a lost `in` (rule 8), by way of a comment.
2. **A year can stop the audit though no sum depends on the day.** With the ducat falling in 1766,
   a page in `duk zł gr` with `1766-??-?? 10 zł`, `2 zł` and `total 12 zł` is refused. The cataloger
   has to make up a day or change the columns. This belongs with the open question in NOTES.md.
3. **The limits on blots can give a wrong filling with exit 0.** `0:?` and `0:?` under `total 1:28`
   are both filled as 29, though they may hide 28½ and 29½. A `?:?` that hides an uncarried `3:45` is
   filled as 4 and 15. You've accepted both, but the report itself gives no warning.
4. **Warnings can swamp a summary's report.** If the copies are `?:?`, every filled copy gets a "rests
   on line N" for every wrong page, even where its own page settles it. With 300 pages, 23 of them
   wrong, the report has 15,000 lines. With 2,000 and 149, it has 604,000.
5. **Years are slow with daily rates.** With 9,855 rates, 1,000 separate pages that are each dated by
   a year take 13 s, against 0.4 s with full dates. With years mixed on each page, I stopped it after
   two minutes. With weekly rates, a year to a page takes 0.4 s.

### What was tried
- 30,000 drawn books with nested summaries, running totals, a changing ducat, blots and up to three
  slips, against a separate model. 51 called a figure the only wrong one, though the book still failed
  without it, as in the bugs above. Six with a slip on a blotted page had another corrected balance
  than the clerk's. The four that I read follow from reading the book as it's written. No single slip
  was reported twice. A quarter were run again with months and years for dates, and kept their reports.
- 30,000 sound books with named coins, six sets of columns, fractions under blots, and months and years
  on both sides of a change of rate. None got a discrepancy, a wrong filling or a wrong page sum.
- 50 stained books of up to 400 pages in a row, or 2,000 in a summary. The slowest took 13 s. Three,
  with all but the last balance lost, left figures as "too many readings".
- By hand: wrong bases in payments and under `less`, malformed figures and dates, control characters,
  CR LF, UTF-16, an empty file, one cut short, a folder, a book given twice, the report as input, and
  a full disk. All were handled rightly.
