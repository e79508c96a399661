import ./samples

// Returns the report on some pages, which begin on line 10.
fn audited(pages: Str) -> Text { write(ledger.parse(samples.polish + pages)).text }

test "an error that's carried through later pages and coinages is reported once" {
  pages = """
    page 1 in zł gr
    1765-01-01 10:25
    total 11:25
    page 2 in duk zł gr
    brought 0:11:25
    1:0:0
    total 1:11:25
    page 3 in zł
    brought
    1/6
    """
  expect audited(pages) == """
    Page         Adds up to      Written total  Result
    1           10 zł 25 gr        11 zł 25 gr  see line 12
    2     1 duk 11 zł 25 gr  1 duk 11 zł 25 gr  agrees
    3                 30 zł                     no total

    Discrepancies
      Line 12, page 1: the total is 1 zł too high.
        It's written as 11 zł 25 gr, and should be 10 zł 25 gr.
        The error is carried on through page 3.

    Corrected balances
      Page 3 closes at 30 zł, which without the errors is 29 zł.

    1 discrepancy.

    """
}

test "a total that's wrong alone is reported once, though two sums fail" {
  expect audited("page 1 in zł gr\n5:0\ntotal 8:0\npage 2 in gr\nbrought\n1\ntotal 151") == """
    Page  Adds up to  Written total  Result
    1      5 zł 0 gr      8 zł 0 gr  see line 12
    2         151 gr         151 gr  agrees

    Discrepancies
      Line 12, page 1: the total is 3 zł too high.
        It's written as 8 zł 0 gr, and should be 5 zł 0 gr.
        Line 16 goes on from the right sum, so only this figure is wrong.

    1 discrepancy.

    """
}

test "two errors that cancel, with a sound sum between them, are both reported" {
  expect audited("page 1 in zł\n5\ntotal 6\npage 2\nbrought 6\n2\ntotal 7") == """
    Page  Adds up to  Written total  Result
    1           5 zł           6 zł  see line 12
    2           8 zł           7 zł  see line 16

    Discrepancies
      Line 12, page 1: the total is 1 zł too high.
        It's written as 6 zł, and should be 5 zł.
        The error is carried on as far as line 16.
      Line 16, page 2: the total is 1 zł too low.
        It's written as 7 zł, and should be 8 zł.
        This cancels what was being carried in error, so it may be the clerk's correction.

    2 discrepancies.

    """
}
