# Reviews

## 2027-01-08, of 69ae3a3
Two bugs. In both, a second error goes unreported, and the report says that only one figure is wrong.
The exit code is still 1. Each input below follows these three lines:

    unit zł
    unit gr
    rate 1 zł = 30 gr

### Bug 1: any sum brought passes as "the right sum" after a wrong total on a blotted page

    page 1 in zł gr
    10:0
    total 10:0
    page 2
    brought ?:0
    1:0
    total 15:5
    page 3
    brought 20:0
    1:0
    total 21:0

**Right answer:** two discrepancies, on lines 10 and 12, and page 3 corrected to 12 zł. Page 2 makes
11 zł, so line 12's `20:0` is neither its right sum nor its written one. A sum that can't be right is
always reported (NOTES.md, rule 4). With `brought 10:0` on line 8, the program gives just that answer.

**What it did:** one discrepancy, no corrected balance, and page 3 "agrees", though it's 9 zł over:

    Line 10, page 2: the total is 4 zł 5 gr too high.
      It's written as 15 zł 5 gr, but the figures before it make 11 zł 0 gr.
      That takes `? zł` on line 8 to be 10, as the earlier sums make it.
      Line 12 goes on from the right sum, so only this figure is wrong.

With `total 22:0` as the last line, it gives a wrong corrected balance: "without the errors is 21 zł
0 gr", where it's 12 zł. The same happens in a summary with a copy of `?:0`.

### Bug 2: a blotted sum brought passes as "the right sum" though its page's total rules that out

    page 1 in zł gr
    11:0
    total 11:5
    page 2
    brought 1?:0
    1:0
    total 20:0

**Right answer:** two discrepancies. If line 8 is the right sum, 11 zł, then line 10 is 8 zł too high.
If line 10 holds, then line 8 is 19 zł, which is neither page 1's right sum nor its written one. So no
reading leaves only line 6 wrong (rule 4 again). With `brought 11:0` or `brought 19:0`, the program
reports two, and corrects page 2 to 12 zł.

**What it did:** one discrepancy, no corrected balance, and page 2 "can agree":

    Line 6, page 1: the total is 5 gr too high.
      It's written as 11 zł 5 gr, but the figures before it make 11 zł 0 gr.
      Line 8 goes on from the right sum, so only this figure is wrong.

The same happens with `plus page 1 = 1?:0`. A third page of `brought 20:0`, `1:0` and `total 22:0` is
corrected to 21 zł, where it's 13 zł. And with `brought ?:0` and an entry of `?:0`, the entry is "left
open, as both 19 and 20 fit", though the right sum would make it 9.

### For the owner to decide
Each of these is as README.md or NOTES.md says, but could hurt a user.
1. **A `#` in a page's name drops its columns.** After a page in `zł gr`, `page Folio #2 in duk zł`
   with `1766-03-01 1:10`, `1:?` and `total 3:5¼` fills the blot as 25 1/4 gr, with exit 0. It hides
   12 zł. That's the harm of a lost `in` (rule 8), by way of a comment.
2. **A year can stop the audit though no sum depends on the day.** With the ducat falling in 1766,
   a page in `duk zł gr` with `1766-??-?? 10 zł`, `2 zł` and `total 12 zł` is refused. The cataloger
   has to make up a day or change the columns. This belongs with the open question in NOTES.md.
3. **The limits on blots can give a wrong filling with exit 0.** `0:?` and `0:?` under `total 1:28`
   are both filled as 29, though they may hide 28½ and 29½. A `?:?` that hides an uncarried `3:45` is
   filled as 4 and 15. You've accepted both, but the report itself gives no warning.
4. **Warnings can swamp a summary's report.** If the copies are `?:?`, every filled copy gets a "rests
   on line N" for every wrong page, even where its own page settles it. With 300 pages, 23 of them
   wrong, the report has 15,000 lines. With 2,000 and 149, it has 604,000.
5. **Years are slow with daily rates.** With 9,855 rates, 1,000 separate pages that are each dated by
   a year take 13 s, against 0.4 s with full dates. With years mixed on each page, I stopped it after
   two minutes. With weekly rates, a year to a page takes 0.4 s.

### What was tried
- 30,000 drawn books with nested summaries, running totals, a changing ducat, blots and up to three
  slips, against a separate model. 51 called a figure the only wrong one, though the book still failed
  without it, as in the bugs above. Six with a slip on a blotted page had another corrected balance
  than the clerk's. The four that I read follow from reading the book as it's written. No single slip
  was reported twice. A quarter were run again with months and years for dates, and kept their reports.
- 30,000 sound books with named coins, six sets of columns, fractions under blots, and months and years
  on both sides of a change of rate. None got a discrepancy, a wrong filling or a wrong page sum.
- 50 stained books of up to 400 pages in a row, or 2,000 in a summary. The slowest took 13 s. Three,
  with all but the last balance lost, left figures as "too many readings".
- By hand: wrong bases in payments and under `less`, malformed figures and dates, control characters,
  CR LF, UTF-16, an empty file, one cut short, a folder, a book given twice, the report as input, and
  a full disk. All were handled rightly.

## 2027-01-08, a second review, of a52aac3
Three more bugs. The two above are still there, as the code hasn't changed. Each input below follows
these five lines:

    unit duk
    unit zł
    unit gr
    rate 1 zł = 30 gr
    rate 1 duk = 16 3/4 zł

Bugs 3 and 4 use *the stained entries*, which are these ten lines, with 16 digits lost:

    58:0?:0?
    40:0?:2
    ?9:8:9
    58:1:8
    0?:0?:?7
    3?:0?:19
    54:0?:13
    50:0?:1?
    3?:1?:2
    12:1?:?1

### Bug 3: one wrong figure is reported twice, and nothing says that the search gave up

    page 1 in duk zł gr
    100:0:0
    total 100:0:0
    page 2
    brought 700:0:0
    (the stained entries)
    total 491:12:12½

**Right answer:** one discrepancy, on line 10, where a 1 was misread as a 7. Line 21 goes on from the
right sum, and with `--effort 100` the program says just that. An error is reported once (NOTES.md,
rule 5), and a search that gives up "says so" (NOTES.md, other rules).

**What it did:** two discrepancies, the second at a total that's right. The report has no "not
checked", no "too many readings" and no word of `--effort`, so she has no reason to try again:

    Line 10, page 2: the sum brought forward is 600 duk too high.
      It's written as 700 duk 0 zł 0 gr, but the figures before it make 100 duk 0 zł 0 gr.
    Line 21, page 2: the total agrees with no reading of the unreadable figures.

### Bug 4: a short stained page with a ducat column takes minutes, or isn't checked

    page 1 in duk zł gr
    (the stained entries)
    total 391:12:12½

**Right answer:** "can agree" and exit 0, in a moment, with two values for each of the 16 figures. A
Python script that lists the sums which the entries can make finds every fitting value in 0.03 s. With
the ducat at 18 zł and a total of `391:12:12`, the program itself takes 0.002 s.

**What it did:** "not checked" and exit 1, after 2 s, and the same with `--effort 10`. With `--effort
100`, which README.md advises, it took over two minutes, and still had "too many readings" for two
figures. README.md allows for giving up on "a great many figures", but this is one page of ten entries.

It isn't a rare page. I drew 200 sound pages in `duk zł gr`, each with 25 entries and a digit lost from
30% of their figures. That book took 115 s, and 15 of its totals weren't checked. One drawn likewise in
`zł gr` took 0.3 s, with all checked. Pages in `duk zł` and `duk gr` go unchecked too.

### Bug 5: a miscopied sum is put down to a wrong base if its page has another column

    page 1 in zł gr
    10:25
    total 10:25
    page 2 in duk zł gr
    brought 0:11:5
    total 0:11:5

**Right answer:** line 10 is 10 gr too high, with no wrong base. A `brought` "that only copies a total,
with nothing left to carry, has no wrong base" (NOTES.md), and 10 zł 25 gr stands as it is in either
page's columns. With page 2 in `zł gr`, the program names none.

**What it did:** it added "Carrying 20 gr to the zł (not 30) would explain it", with no warning. The
same happens with `plus`, and from `zł gr` to `zł gr sz`, as in README.md's example.

### For the owner to decide
Each of these is as README.md or NOTES.md says, but could hurt a user. The pages are in `zł gr`.
1. **A blotted total hides a wrong base, though its copy can be read.** With `10:20`, `5:20`,
   `total ?:?` and then `brought 17:0`, the error is sized at 20 gr, but carrying at 20 isn't noted.
   With no total at all, it is. With `total 17:?`, the size and the corrected balance are lost too, and
   the blot "would have to be -20".
2. **A corrected balance can rest on a doubtful filling, and doesn't say so.** After a right `total
   10:0`, take `brought 12:0`, `?:0` and `total 15:0`. The filling of 3 has its warning, but "without the
   errors is 13 zł" has none. If the 12 is only her misreading, the blot is 5 and the 15 zł is right.
3. **Two misread balances in a row are three discrepancies.** With `10:0`, `total 12:0`, and then
   `brought 13:0`, `1:0` and `total 11:0`, the last total is right, but is called 3 zł too low and
   perhaps "the clerk's correction". It's like the two wrong copies that you settled for summaries.
4. **A `#` or a `|` in a page's heading loses more than was listed above.** `plus page Folio #1 = 12:0`
   drops its copy, so a wrong one passes with exit 0 if the total is right. And `page 2 | Rents in duk
   zł` drops its columns, with the same wrong filling as in the first review's case 1.

### What was tried
- Wrong bases, which the first review only tried by hand: 20,000 drawn books in four coinages, with
  payments, halves and summaries. Each slip was reported once, with a base that gives what was written.
- 42,000 drawn books in ten sets of columns that change from page to page, with two coins that change
  in worth, sums that nobody wrote down, and up to three slips. No single slip was reported twice. Of
  those with more discrepancies than slips, the nine that I read follow NOTES.md. 12,000 kept their
  findings when negated, shuffled, or written with named coins.
- In the other 30,000, a wrong filling always had its warning if the book's one slip was found. I also
  typed in the values that "both fit". In 37 books, each with a discrepancy already, one of them made
  another. In the four that I read, it fits its own page, and only a later page rules it out.
- 8,000 of those books had the same report from the program before the last ticket, and with years for
  their dates. I didn't compare the speed.
- The search's time: 6,000 small books, about 1,500 of ten stained pages, and 3,000 single pages, which
  led to bugs 3 and 4. Also books with a whole column torn off. At 30 pages those are all checked. From
  100 on, many sums may be "not checked", but the slowest, of 300 pages, took 26 s.
- By hand: the limits of `--effort`, a link, a pipe, closed input, and `+` or `_` in figures and dates.
  All were handled rightly. Nothing panicked in any of this.
