// Runs the command on sums that were carried at a wrong base.
import server/scenarios { CommandResult }
import ../main { expect_result }
import ../samples

test "a miscopy isn't blamed on a base, unless its new columns need a carry" with scenarios {
  pages = """
    page 1 in zł gr
    1766-03-01 10:25
    total 10:25
    page 2 in duk zł gr
    brought 0:11:5
    total 0:11:5
    page 3 in zł gr
    20:0
    total 20:0
    page 4 in duk zł gr
    brought 1:2:0
    total 1:2:0
    """
  stdout = """
    Page        Adds up to     Written total  Result
    1          10 zł 25 gr       10 zł 25 gr  agrees
    2     0 duk 11 zł 5 gr  0 duk 11 zł 5 gr  see line 14
    3           20 zł 0 gr        20 zł 0 gr  agrees
    4      1 duk 2 zł 0 gr   1 duk 2 zł 0 gr  see line 20

    Discrepancies
      Line 14, page 2: the sum brought forward is 10 gr too high.
        It's written as 0 duk 11 zł 5 gr, but the figures before it make 0 duk 10 zł 25 gr.
      Line 20, page 4: the sum brought forward is 1 zł 7 1/2 gr too low.
        It's written as 1 duk 2 zł 0 gr, but the figures before it make 1 duk 3 zł 7 1/2 gr.
        Carrying 18 zł to the duk (not 16 3/4) would explain it.

    Corrected balances
      Page 2 closes at 0 duk 11 zł 5 gr, which without the errors is 0 duk 10 zł 25 gr.
      Page 4 closes at 1 duk 2 zł 0 gr, which without the errors is 1 duk 3 zł 7 1/2 gr.

    2 discrepancies.

    """
  expect_result(samples.polish + pages, CommandResult { exit_code: 1, stdout })
}

test "a copy whose total has a coin with no column gets its real base, and an odd base a warning"
    with scenarios {
  pages = """
    page 1 in gr den
    45:9
    total 45:9
    page 2 in zł gr
    brought 2:5½
    page 3
    0:20
    0:20
    total 1:9
    """
  stdout = """
    Page     Adds up to  Written total  Result
    1       45 gr 9 den    45 gr 9 den  agrees
    2     2 zł 5 1/2 gr                 see line 14
    3        1 zł 10 gr      1 zł 9 gr  see line 18

    Discrepancies
      Line 14, page 2: the sum brought forward is 20 gr too high.
        It's written as 2 zł 5½ gr, but the figures before it make 1 zł 15 1/2 gr.
        Carrying 20 gr to the zł (not 30) would explain it.
      Line 18, page 3: the total is 1 gr too low.
        It's written as 1 zł 9 gr, but the figures before it make 1 zł 10 gr.
        Carrying 31 gr to the zł (not 30) would explain it, but that's an unusual base, and may be chance.

    Corrected balances
      Page 2 closes at 2 zł 5 1/2 gr, which without the errors is 1 zł 15 1/2 gr.
      Page 3 closes at 1 zł 9 gr, which without the errors is 1 zł 10 gr.

    2 discrepancies.

    """
  expect_result(samples.polish + pages, CommandResult { exit_code: 1, stdout })
}
