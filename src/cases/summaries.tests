// Runs the command on pages that gather others with `plus` and `less`.
import server/scenarios { CommandResult }
import ../main { expect_result, refusal }
import ../samples

test "a summary adds and takes away its pages' sums, with a copy or without" with scenarios {
  pages = """
    page 1r in zł gr
    10:20
    5:15
    total 16:5
    page 1v
    3:10
    2:25
    total 6:5
    plus page 1r
    total 22:10 | Summa summarum
    page Wages 1765
    4:20
    1:15
    page Losses
    -1:10
    total -1:10
    page Balance
    plus page 1v = 22:10 | Receipts
    less page Wages 1765 = 6:5 | Expenses
    plus page Losses = -1:10
    total 14:25
    """
  stdout = """
    Page         Adds up to  Written total  Result
    1r           16 zł 5 gr     16 zł 5 gr  agrees
    1v          22 zł 10 gr    22 zł 10 gr  agrees
    Wages 1765    6 zł 5 gr                 no total
    Losses      -1 zł 10 gr    -1 zł 10 gr  agrees
    Balance     14 zł 25 gr    14 zł 25 gr  agrees

    No discrepancies.

    """
  expect_result(samples.polish + pages, CommandResult { stdout })
}

test "a wrong copy is reported, and each error is followed to the final balance" with scenarios {
  pages = """
    page 1r in zł gr
    10:20
    5:15
    total 16:5
    page 2r
    3:10
    2:15
    total 6:5
    page Summa
    plus page 1r = 18:5
    less page 2r = 6:5
    total 12:0
    page 3r
    brought 12:0
    1:0
    total 13:0
    """
  stdout = """
    Page   Adds up to  Written total  Result
    1r     16 zł 5 gr     16 zł 5 gr  agrees
    2r     5 zł 25 gr      6 zł 5 gr  see line 17
    Summa  12 zł 0 gr     12 zł 0 gr  see line 19
    3r     13 zł 0 gr     13 zł 0 gr  agrees

    Discrepancies
      Line 17, page 2r: the total is 10 gr too high.
        It's written as 6 zł 5 gr, but the figures before it make 5 zł 25 gr.
        Carrying 20 gr to the zł (not 30) would explain it.
        The error is carried on through page 3r.
      Line 19, page Summa: the sum from page 1r is 2 zł too high.
        It's written as 18 zł 5 gr, but page 1r closes at 16 zł 5 gr.
        The error is carried on through page 3r.

    Corrected balances
      Page 3r closes at 13 zł 0 gr, which without the errors is 11 zł 10 gr.

    2 discrepancies.

    """
  expect_result(samples.polish + pages, CommandResult { exit_code: 1, stdout })
}

test "errors on separate pages that cancel in a summary are each reported, in the book's order"
    with scenarios {
  pages = """
    page 1r in zł gr
    10:0
    6:0
    total 18:0
    page Mill
    4:0
    total 5:0
    page 1v
    3:0
    5:0
    total 6:0
    page Summa
    plus page 1r = 18:0
    plus page 1v = 6:0
    total 24:0
    """
  stdout = """
    Page   Adds up to  Written total  Result
    1r     16 zł 0 gr     18 zł 0 gr  see line 13
    Mill    4 zł 0 gr      5 zł 0 gr  see line 16
    1v      8 zł 0 gr      6 zł 0 gr  see line 20
    Summa  24 zł 0 gr     24 zł 0 gr  agrees

    Discrepancies
      Line 13, page 1r: the total is 2 zł too high.
        It's written as 18 zł 0 gr, but the figures before it make 16 zł 0 gr.
        The error is carried on through page Summa.
      Line 16, page Mill: the total is 1 zł too high.
        It's written as 5 zł 0 gr, but the figures before it make 4 zł 0 gr.
      Line 20, page 1v: the total is 2 zł too low.
        It's written as 6 zł 0 gr, but the figures before it make 8 zł 0 gr.
        The error is carried on through page Summa.

    Corrected balances
      Page Mill closes at 5 zł 0 gr, which without the errors is 4 zł 0 gr.

    3 discrepancies.

    """
  expect_result(samples.polish + pages, CommandResult { exit_code: 1, stdout })
}

test "a summary fills its pages' blots, with any fraction that one of them makes" with scenarios {
  pages = """
    page 1r in zł gr
    1766-03-01 1 duk
    2:0
    total 18:22½
    page 2r
    3:10
    2:? | Wax
    total ?:?
    page Summa
    plus page 1r = 18:22½
    less page 2r = ?:?
    total 13:0
    """
  stdout = """
    Page        Adds up to  Written total  Result
    1r     18 zł 22 1/2 gr   18 zł 22½ gr  agrees
    2r      5 zł 22 1/2 gr      ? zł ? gr  agrees as filled
    Summa       13 zł 0 gr     13 zł 0 gr  agrees as filled

    Unreadable figures
      Line 16, page 2r (Wax): `? gr` is 12 1/2 gr.
      Line 17, page 2r: `? zł` is 5 zł.
      Line 17, page 2r: `? gr` is 22 1/2 gr.
      Line 20, page Summa: `? zł` is 5 zł.
      Line 20, page Summa: `? gr` is 22 1/2 gr.

    No discrepancies. 5 of 5 unreadable figures filled.

    """
  expect_result(samples.polish + pages, CommandResult { stdout })
}

test "a page's sum is valued on the date of the line that gathers it" with scenarios {
  pages = """
    page 1r in duk zł
    1765-06-01 2:10
    1:3
    total 4:13
    page 1v in zł gr
    1 duk
    page Summa
    1766-03-01 plus page 1r = 80:0
    plus page 1v
    total 98:0
    """
  stdout = """
    Page    Adds up to  Written total  Result
    1r     3 duk 13 zł    4 duk 13 zł  see line 13
    1v      18 zł 0 gr                 no total
    Summa   98 zł 0 gr     98 zł 0 gr  agrees

    Discrepancies
      Line 13, page 1r: the total is 1 duk too high.
        It's written as 4 duk 13 zł, but the figures before it make 3 duk 13 zł.
        The error is carried on through page Summa.

    Corrected balances
      Page Summa closes at 98 zł 0 gr, which without the errors is 81 zł 7 1/2 gr.

    1 discrepancy.

    """
  expect_result(samples.polish + pages, CommandResult { exit_code: 1, stdout })
}

test "a sum that's already been taken is refused" with scenarios {
  pages = """
    page 1r in zł gr
    10:0
    total 10:0
    page 1v
    brought 10:0
    1:0
    total 11:0
    page Summa
    plus page 1v = 11:0
    plus page 1r = 10:0
    total 21:0
    """
  expect_result(
    samples.polish + pages,
    refusal("line 19: the sum of page 1r is already used on line 14"),
  )
}

test "a page that isn't above the line is refused" with scenarios {
  pages = """
    page 1r in zł gr
    10:0
    total 10:0
    page Summa
    plus page 1r = 10:0
    less page 3r = 1:0
    total 9:0
    page 3r
    1:0
    total 1:0
    """
  expect_result(samples.polish + pages, refusal("line 15: there's no earlier page named 3r"))
}

test "a summary's discrepancy leaves out a page that it doesn't need, and warns of its filling"
    with scenarios {
  pages = """
    page A in zł gr
    1:5
    total ?:?
    page B
    2:?
    total ?:7
    page S
    plus page A
    plus page B
    total 3:13
    """
  stdout = """
    Page  Adds up to  Written total  Result
    A      1 zł 5 gr      ? zł ? gr  see line 19
    B      2 zł 7 gr      ? zł 7 gr  can agree
    S              ?     3 zł 13 gr  see line 19

    Discrepancies
      Line 19, page S: the total is 1 gr too high.
        It's written as 3 zł 13 gr, but the figures before it make 3 zł 12 gr.
        That takes `? zł` on line 12 to be 1, as the earlier sums make it.
        That takes `? gr` on line 12 to be 5, as the earlier sums make it.
        That takes `? zł` on line 15 to be 2, as the earlier sums make it.
        The error may be in any sum from line 12 to here, as unreadable figures link them.

    Corrected balances
      Page S closes at 3 zł 13 gr, which without the errors is 3 zł 12 gr.

    Unreadable figures
      Line 12, page A: `? zł` is left open, because of the discrepancy on line 19.
      Line 12, page A: `? gr` is left open, because of the discrepancy on line 19.
      Line 14, page B: `? gr` is 7 gr.
        That rests on line 15, which a discrepancy puts in doubt.
      Line 15, page B: `? zł` is left open, because of the discrepancy on line 19.

    1 discrepancy. 1 of 4 unreadable figures filled.

    """
  expect_result(samples.polish + pages, CommandResult { exit_code: 1, stdout })
}
