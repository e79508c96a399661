// Runs the command on dates that give only a month or a year.
import server/scenarios { CommandResult }
import ../main { expect_result, refusal }
import ../samples

test "a month's entries are converted at that month's rate" with scenarios {
  pages = """
    page 1r in zł gr
    1765-12-?? 1 duk | Rent of the mill
    1766-01-15 2:10
    1766-03-?? 1 duk | Rent of the inn
    1 duk
    total 53:25
    """
  stdout = """
    Page   Adds up to  Written total  Result
    1r    53 zł 25 gr    53 zł 25 gr  agrees

    No discrepancies.

    """
  expect_result(samples.polish + pages, CommandResult { stdout })
}

test "a page that has only a year is audited like any other" with scenarios {
  pages = """
    page 1r in zł gr
    1765-??-?? 2 duk
    3:15
    4:10
    1765-??-?? total 44:5
    page 1v
    1767-??-?? brought 44:5
    2 duk
    1767-06-24 -1:20
    total 76:0
    """
  stdout = """
    Page   Adds up to  Written total  Result
    1r    43 zł 25 gr     44 zł 5 gr  see line 14
    1v     76 zł 0 gr     76 zł 0 gr  agrees

    Discrepancies
      Line 14, page 1r: the total is 10 gr too high.
        It's written as 44 zł 5 gr, but the figures before it make 43 zł 25 gr.
        Carrying 20 gr to the zł (not 30) would explain it.
        The error is carried on through page 1v.

    Corrected balances
      Page 1v closes at 76 zł 0 gr, which without the errors is 75 zł 20 gr.

    1 discrepancy.

    """
  expect_result(samples.polish + pages, CommandResult { exit_code: 1, stdout })
}

test "a `??` in a date isn't an unreadable figure" with scenarios {
  pages = """
    page 1r in zł gr
    1767-??-?? 1 duk
    1767-05-?? 2:? | Wax
    total 19:0
    """
  stdout = """
    Page  Adds up to  Written total  Result
    1r    19 zł 0 gr     19 zł 0 gr  agrees as filled

    Unreadable figures
      Line 12, page 1r (Wax): `? gr` is 7 1/2 gr.

    No discrepancies. 1 of 1 unreadable figure filled.

    """
  expect_result(samples.polish + pages, CommandResult { stdout })
}

test "a summary's lines may have only a month" with scenarios {
  pages = """
    page 1r in duk zł
    1765-06-?? 2:10
    1:3
    total 3:13
    page Wages in zł gr
    1765-??-?? 1 duk
    page Summa
    1766-04-?? plus page 1r = 63:7½
    1766-05-?? less page Wages = 18:0
    total 45:7½
    """
  stdout = """
    Page       Adds up to  Written total  Result
    1r        3 duk 13 zł    3 duk 13 zł  agrees
    Wages      18 zł 0 gr                 no total
    Summa  45 zł 7 1/2 gr    45 zł 7½ gr  agrees

    No discrepancies.

    """
  expect_result(samples.polish + pages, CommandResult { stdout })
}

test "a refusal gives an incomplete date as it's written" with scenarios {
  expect_result(
    samples.polish + "page 1r in zł gr\n1716-05-?? 3:0\n1 duk\ntotal 21:0\n",
    refusal("line 12: no rate links `duk` to `gr` on 1716-05-??"),
  )
  expect_result(
    samples.polish + "page 1r in zł gr\n1765-03-?? 3:0\n1765-??-10 1:0\ntotal 4:0\n",
    refusal("line 12: `1765-??-10` isn't a date such as 1766-02-10"),
  )
  expect_result(
    samples.polish + "page 1r in zł gr\n1765-12-?? 3:0\n1765-13-?? 1:0\ntotal 4:0\n",
    refusal("line 12: `1765-13-??` isn't a date such as 1766-02-10"),
  )
  expect_result(
    samples.polish
      + "rate 1 duk = 18 zł from 1775-04-??\npage 1r in zł gr\n1765-12-01 3:0\ntotal 3:0\n",
    refusal("line 10: `1775-04-??` isn't a date such as 1766-02-10"),
  )
}

test "a rate that changes within a line's month or year isn't guessed" with scenarios {
  date = each("1766-02-??", "1766-??-??", "1717-??-??")
  expect_result(
    samples.polish + "page 1r in zł gr\n{date} 3:0\n1 duk\ntotal 21:0\n",
    refusal("line 12: no rate links `duk` to `gr` on {date} for certain, as it depends on the day"),
  )
}
