// Runs the command on headings and remarks, and what mustn't be lost in them.
import server/scenarios { CommandResult }
import ../main { expect_result, refusal }
import ../samples

test "a page line that lacks its `in` is refused" with scenarios {
  second = each(
    "page 2 duk zł\n1:10\n1:?\ntotal 3:5¼\n",
    "page 2 w Dukat ZŁOTY  # no columns\nbrought 0:10\ntotal 0:10\n",
  )
  expected = refusal(
    "line 13: this page's name ends in a coin, so give its columns after `in`, as in `page 12r in zł gr`"
  )
  expect_result(samples.steady + "page 1 in zł gr\n10:0\ntotal 10:0\n" + second, expected)
}

test "a page whose name ends in a coin that's declared further down is refused" with scenarios {
  pages =
    "page 1 in zł gr\n10:0\npage 2 zł den\n1:10\n1:?\ntotal 3:5\nunit den\nrate 18 den = 1 gr\n"
  expect_result(
    samples.steady + pages,
    refusal(
      "line 12: this page's name ends in a coin, so give its columns after `in`, as in `page 12r in zł gr`"
    ),
  )
}

test "a page may still have a coin in its name" with scenarios {
  pages = """
    page 1 in duk zł
    1:10
    1:?
    total 3:5¼
    page Rents, zł in zł gr
    1:10
    1:25
    total 3:5
    page gr
    1:0
    total 1:0
    page duk rents
    0:20
    0:20
    total 1:10
    """
  stdout = """
    Page           Adds up to  Written total  Result
    1          3 duk 5 1/4 zł    3 duk 5¼ zł  agrees as filled
    Rents, zł       3 zł 5 gr      3 zł 5 gr  agrees
    gr              1 zł 0 gr      1 zł 0 gr  agrees
    duk rents      1 zł 10 gr     1 zł 10 gr  agrees

    Unreadable figures
      Line 12, page 1: `? zł` is 12 zł.

    No discrepancies. 1 of 1 unreadable figure filled.

    """
  expect_result(samples.steady + pages, CommandResult { stdout })
}

test "a page whose columns come after a `#` or a `|` is refused" with scenarios {
  heading = each("page Folio #2 in duk zł | Rents", "page 2 | Rents in Duk ZŁ")
  expect_result(
    samples.steady + "page 1 in zł gr\n1:0\n{heading}\n1:10\n1:?\ntotal 3:5¼\n",
    refusal("line 12: give this page's columns before its `#` or `|`"),
  )
}

test "a line whose copy comes after a `#` is refused" with scenarios {
  pages = """
    page Cover in zł gr
    1:0
    page Folio #1
    10:0
    total 10:0
    page Summa
    plus page Folio #1 = 12:0
    total 10:0
    """
  expect_result(
    samples.steady + pages,
    refusal("line 16: give this line's copy before its `#` or `|`"),
  )
}

test "a remark may still have a coin or an `=`" with scenarios {
  pages = """
    page 1 in zł gr
    1:0
    total 1:0
    page 2 in duk zł | Rents paid in zł
    1:10
    1:?
    total 3:5¼
    page 3 # the duk column is faded
    0:1
    page S in zł gr
    plus page 1 = 1:0 | Rye = żyto
    total 1:0
    """
  stdout = """
    Page      Adds up to  Written total  Result
    1          1 zł 0 gr      1 zł 0 gr  agrees
    2     3 duk 5 1/4 zł    3 duk 5¼ zł  agrees as filled
    3         0 duk 1 zł                 no total
    S          1 zł 0 gr      1 zł 0 gr  agrees

    Unreadable figures
      Line 15, page 2: `? zł` is 12 zł.

    No discrepancies. 1 of 1 unreadable figure filled.

    """
  expect_result(samples.steady + pages, CommandResult { stdout })
}
