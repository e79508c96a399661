// Runs the command on stray figures, which the clerk didn't go on from.
import server/scenarios { CommandResult }
import ../main { expect_result }
import ../samples

test "a total or a copy that the clerk didn't go on from is a stray figure" with scenarios {
  pages = """
    page 1r in zł gr
    10:10
    6:10
    total 19:20
    page 1v
    3:10
    2:25
    total 6:5
    page Summa
    plus page 1v = 6:15
    plus page 1r = 16:20
    total 22:25
    """
  stdout = """
    Page    Adds up to  Written total  Result
    1r     16 zł 20 gr    19 zł 20 gr  see line 13
    1v       6 zł 5 gr      6 zł 5 gr  agrees
    Summa  22 zł 25 gr    22 zł 25 gr  see line 19

    Discrepancies
      Line 13, page 1r: the total is 3 zł too high.
        It's written as 19 zł 20 gr, but the figures before it make 16 zł 20 gr.
        Line 20 goes on from the right sum, so only this figure is wrong.
      Line 19, page Summa: the sum from page 1v is 10 gr too high.
        It's written as 6 zł 15 gr, but page 1v closes at 6 zł 5 gr.
        Line 21 goes on from the right sum, so only this figure is wrong.

    2 discrepancies.

    """
  expect_result(samples.polish + pages, CommandResult { exit_code: 1, stdout })
}

test "a wrong sum brought isn't the right sum for a reading that an earlier sum rules out"
    with scenarios {
  pages = """
    page 1 in zł gr
    10:0
    total 10:0
    page 2
    brought ?:0
    1:0
    total 15:5
    page 3
    brought 20:0
    1:0
    total 21:0
    """
  stdout = """
    Page  Adds up to  Written total  Result
    1     10 zł 0 gr     10 zł 0 gr  agrees
    2              ?     15 zł 5 gr  see line 16
    3     21 zł 0 gr     21 zł 0 gr  see line 18

    Discrepancies
      Line 16, page 2: the total is 4 zł 5 gr too high.
        It's written as 15 zł 5 gr, but the figures before it make 11 zł 0 gr.
        That takes `? zł` on line 14 to be 10, as the earlier sums make it.
        The error is carried on through page 3.
      Line 18, page 3: the sum brought forward is 4 zł 25 gr too high.
        It's written as 20 zł 0 gr, but the figures before it make 15 zł 5 gr.

    Corrected balances
      Page 3 closes at 21 zł 0 gr, which without the errors is 12 zł 0 gr.

    Unreadable figures
      Line 14, page 2: `? zł` is left open, because of the discrepancy on line 16.

    2 discrepancies. 0 of 1 unreadable figure filled.

    """
  expect_result(samples.steady + pages, CommandResult { exit_code: 1, stdout })
}

test "a blotted sum brought isn't the right sum if its own page rules that out" with scenarios {
  pages = "page 1 in zł gr\n11:0\ntotal 11:5\npage 2\nbrought 1?:0\n1:0\ntotal 20:0\n"
  stdout = """
    Page  Adds up to  Written total  Result
    1     11 zł 0 gr     11 zł 5 gr  see line 12
    2              ?     20 zł 0 gr  see line 14

    Discrepancies
      Line 12, page 1: the total is 5 gr too high.
        It's written as 11 zł 5 gr, but the figures before it make 11 zł 0 gr.
        The error is carried on through page 2.
      Line 14, page 2: the sum brought forward agrees with no reading of the unreadable figures.
        `1? zł` on line 14 would have to be 11 1/6.

    Unreadable figures
      Line 14, page 2: `1? zł` is left open, because of the discrepancy on line 14.

    2 discrepancies. 0 of 1 unreadable figure filled.

    """
  expect_result(samples.steady + pages, CommandResult { exit_code: 1, stdout })
}

test "a total that no reading fits rules out no stray figure" with scenarios {
  pages = """
    page 1 in zł gr
    11:0
    total 11:5
    page 2
    brought 1?:0
    1:0
    total 30:0
    """
  stdout = """
    Page  Adds up to  Written total  Result
    1     11 zł 0 gr     11 zł 5 gr  see line 12
    2              ?     30 zł 0 gr  see line 16

    Discrepancies
      Line 12, page 1: the total is 5 gr too high.
        It's written as 11 zł 5 gr, but the figures before it make 11 zł 0 gr.
        Line 14 goes on from the right sum, so only this figure is wrong.
      Line 16, page 2: the total agrees with no reading of the unreadable figures.
        `1? zł` on line 14 would have to be 29.

    Unreadable figures
      Line 14, page 2: `1? zł` is left open, because of the discrepancy on line 16.

    2 discrepancies. 0 of 1 unreadable figure filled.

    """
  expect_result(samples.polish + pages, CommandResult { exit_code: 1, stdout })
}

test "of two stray figures that a summary can't both bear out, the earlier is kept" with scenarios {
  pages = """
    page A in zł gr
    11:0
    total 11:5
    page B
    12:0
    total 12:5
    page S
    plus page A = 1?:0
    plus page B = 1?:0
    total 24:0
    """
  stdout = """
    Page  Adds up to  Written total  Result
    A     11 zł 0 gr     11 zł 5 gr  see line 12
    B     12 zł 0 gr     12 zł 5 gr  see line 15
    S              ?     24 zł 0 gr  see line 18

    Discrepancies
      Line 12, page A: the total is 5 gr too high.
        It's written as 11 zł 5 gr, but the figures before it make 11 zł 0 gr.
        Line 17 goes on from the right sum, so only this figure is wrong.
      Line 15, page B: the total is 5 gr too high.
        It's written as 12 zł 5 gr, but the figures before it make 12 zł 0 gr.
        The error is carried on through page S.
      Line 18, page S: the sum from page B agrees with no reading of the unreadable figures.
        `1? zł` on line 18 would have to be 12 1/6.

    Unreadable figures
      Line 17, page S: `1? zł` is left open, because of the discrepancy on line 12.
      Line 18, page S: `1? zł` is left open, because of the discrepancy on line 18.

    3 discrepancies. 0 of 2 unreadable figures filled.

    """
  expect_result(samples.polish + pages, CommandResult { exit_code: 1, stdout })
}
