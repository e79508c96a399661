// Runs the command on errors, and what becomes of them on later pages.
import server/scenarios { CommandResult }
import ../main { expect_result }
import ../samples

test "an error is carried on as far as one that cancels it" with scenarios {
  pages = """
    page 1 in zł gr
    5:0
    total 7:0
    page 2
    brought 7:0
    1:0
    total 8:0
    page 3
    brought 8:0
    2:0
    total 8:0
    """
  stdout = """
    Page  Adds up to  Written total  Result
    1      5 zł 0 gr      7 zł 0 gr  see line 12
    2      8 zł 0 gr      8 zł 0 gr  agrees
    3     10 zł 0 gr      8 zł 0 gr  see line 20

    Discrepancies
      Line 12, page 1: the total is 2 zł too high.
        It's written as 7 zł 0 gr, but the figures before it make 5 zł 0 gr.
        The error is carried on as far as line 20.
      Line 20, page 3: the total is 2 zł too low.
        It's written as 8 zł 0 gr, but the figures before it make 10 zł 0 gr.
        This cancels what was being carried in error, so it may be the clerk's correction.

    2 discrepancies.

    """
  expect_result(samples.polish + pages, CommandResult { exit_code: 1, stdout })
}

test "a stray total is found across a change of rate, and so is a total that ignores the change"
    with scenarios {
  pages = """
    page 1 in duk zł
    1765-01-01 2:1
    total 3:1
    page 2
    1767-01-01 brought 2:1
    total 2:1
    page 3
    1765-01-01 1:0
    1767-01-01 1:0
    total 2:0
    """
  stdout = """
    Page      Adds up to  Written total  Result
    1         2 duk 1 zł     3 duk 1 zł  see line 12
    2         2 duk 1 zł     2 duk 1 zł  agrees
    3     2 duk 1 1/4 zł     2 duk 0 zł  see line 19

    Discrepancies
      Line 12, page 1: the total is 1 duk too high.
        It's written as 3 duk 1 zł, but the figures before it make 2 duk 1 zł.
        Line 14 goes on from the right sum, so only this figure is wrong.
      Line 19, page 3: the total is 1 1/4 zł too low.
        It's written as 2 duk 0 zł, but the figures before it make 2 duk 1 1/4 zł.
        The columns add up as they stand, so ignoring a change of rate would explain it.

    Corrected balances
      Page 3 closes at 2 duk 0 zł, which without the errors is 2 duk 1 1/4 zł.

    2 discrepancies.

    """
  expect_result(samples.polish + pages, CommandResult { exit_code: 1, stdout })
}
