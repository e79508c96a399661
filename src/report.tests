import ./samples

// Returns the report on some pages, which begin on line 10.
fn audited(pages: Str) -> Text { write(ledger.parse(samples.polish + pages)).text }

test "an error that's carried through later pages and coinages is reported once" {
  pages = """
    page 1 in zł gr
    1765-01-01 10:25
    total 11:25
    page 2 in duk zł gr
    brought 0:11:25
    1:0:0
    total 1:11:25
    page 3 in zł
    brought
    1/6
    """
  expect audited(pages) == """
    Page         Adds up to      Written total  Result
    1           10 zł 25 gr        11 zł 25 gr  see line 12
    2     1 duk 11 zł 25 gr  1 duk 11 zł 25 gr  agrees
    3                 30 zł                     no total

    Discrepancies
      Line 12, page 1: the total is 1 zł too high.
        It's written as 11 zł 25 gr, and should be 10 zł 25 gr.
        The error is carried on through page 3.

    Corrected balances
      Page 3 closes at 30 zł, which without the errors is 29 zł.

    1 discrepancy.

    """
}

test "a total that's wrong alone is reported once, though two sums fail" {
  expect audited("page 1 in zł gr\n5:0\ntotal 8:0\npage 2 in gr\nbrought\n1\ntotal 151") == """
    Page  Adds up to  Written total  Result
    1      5 zł 0 gr      8 zł 0 gr  see line 12
    2         151 gr         151 gr  agrees

    Discrepancies
      Line 12, page 1: the total is 3 zł too high.
        It's written as 8 zł 0 gr, and should be 5 zł 0 gr.
        Line 16 goes on from the right sum, so only this figure is wrong.

    1 discrepancy.

    """
}

test "two errors that cancel, with a sound sum between them, are both reported" {
  expect audited("page 1 in zł\n5\ntotal 6\npage 2\nbrought 6\n2\ntotal 7") == """
    Page  Adds up to  Written total  Result
    1           5 zł           6 zł  see line 12
    2           8 zł           7 zł  see line 16

    Discrepancies
      Line 12, page 1: the total is 1 zł too high.
        It's written as 6 zł, and should be 5 zł.
        The error is carried on as far as line 16.
      Line 16, page 2: the total is 1 zł too low.
        It's written as 7 zł, and should be 8 zł.
        This cancels what was being carried in error, so it may be the clerk's correction.

    2 discrepancies.

    """
}

fn explanations(pages: Str) -> List<Text> {
  audited(pages).lines().filter(line => line.contains("explain")).map(line => Text(line.trim()))
}

test "a wrong base is noted, with a foreign coin set out in the columns first" {
  expect explanations("page 1 in zł gr\n1767-01-01 1 duk\n1:20\ntotal 19:2½")
    == ["Carrying 20 gr to the zł (not 30) would explain it."]
}

test "carrying at a rate that's out of date is a wrong base" {
  expect explanations("page 1 in duk zł\n1767-01-01 1:10\n0:10\ntotal 2:2")
    == ["Carrying 18 zł to the duk (not 16 3/4) would explain it."]
}

test "a base that nobody uses is noted with a warning" {
  expect explanations("page 1 in zł gr\n0:20\n0:20\ntotal 1:9") == [
    "Carrying 31 gr to the zł (not 30) would explain it, but that's an unusual base, and may be chance.",
  ]
}

test "ducats that were counted across a change of rate are noted" {
  expect explanations("page 1 in duk zł\n1765-01-01 1:0\n1767-01-01 1:0\ntotal 2:0")
    == ["The columns add up as they stand, so ignoring a change of rate would explain it."]
}

test "a sum brought into other columns can have a wrong base, but a copy can't" {
  expect explanations("page 1 in gr\n95\ntotal 95\npage 2 in zł gr\nbrought 9:5")
    == ["Carrying 10 gr to the zł (not 30) would explain it."]
  expect explanations("page 1 in zł gr\n0:25\ntotal 0:25\npage 2\nbrought 1:5").is_empty()
}

test "an error in a ducat column follows the ducat through a change of rate" {
  first = "page 1 in duk zł\n1765-01-01 2:1\ntotal 3:1\npage 2\n1767-01-01 "
  expect audited(first + "brought 2:1").ends_with("only this figure is wrong.\n\n1 discrepancy.\n")
  expect audited(first + "brought 3:1")
    .ends_with("without the errors is 2 duk 1 zł.\n\n1 discrepancy.\n")
}
