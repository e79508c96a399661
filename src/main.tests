// These tests run the real main on a simulated machine.
import server/scenarios { CommandResult, run_command, start_command }
import ./samples

const sound_book = samples.polish + "page 1r in zł gr\n1:25\n2:17\ntotal 4:12\n"

const sound_report = """
  Page  Adds up to  Written total  Result
  1r    4 zł 12 gr     4 zł 12 gr  agrees

  No discrepancies.

  """

fn with_tool(scene: fn()) {
  scenarios.run(main, autostart: false, files: [("book", sound_book)], scene)
}

// Gives the command a book on its standard input.
fn expect_result(book: Str, result: CommandResult) {
  with_tool(() => { expect run_command("", input: book) == result })
}

test "a sound book exits with 0, from a file or from standard input" with scenarios {
  with_tool(() => {
    expect run_command("book") == CommandResult { stdout: sound_report }
    expect run_command(each("", "-"), input: sound_book) == CommandResult { stdout: sound_report }
  })
}

test "a discrepancy exits with 1" with scenarios {
  expected = """
    Page  Adds up to  Written total  Result
    1r    4 zł 12 gr     4 zł 12 gr  agrees
    1v    5 zł 20 gr                 see line 15

    Discrepancies
      Line 15, page 1v: the sum brought forward is 9 gr too high.
        It's written as 4 zł 21 gr, but the figures before it make 4 zł 12 gr.

    Corrected balances
      Page 1v closes at 5 zł 20 gr, which without the errors is 5 zł 11 gr.

    1 discrepancy.

    """
  expect_result(sound_book + "page 1v\nbrought 4:21\n0:29", CommandResult {
    exit_code: 1,
    stdout: expected,
  })
}

fn refusal(message: Str) -> CommandResult {
  CommandResult { exit_code: 2, stderr: "audit: {message}\n" }
}

test "input that can't be used exits with 2, and prints no report" with scenarios {
  with_tool(() => {
    expect run_command("x") == refusal("\"x\": no such file or folder")
    expect run_command("", input: samples.polish) == refusal("there are no entries to audit")
    expect run_command("", input: sound_book + "3 talar")
      == refusal("line 14: no `unit` line above declares the coin `talar`")
    expect run_command("", input: sound_book + "1700-01-01 3 duk")
      == refusal("line 14: no rate links `duk` to `gr` on 1700-01-01")
  })
}

test "control characters in a book don't reach the terminal" with scenarios {
  with_tool(() => {
    result = run_command("", input: "unit z\u{1b}l\npage \u{1b}[2J in z\u{1b}l\n1\ntotal 2")
    expect result.exit_code == 1 and not result.stdout.contains("\u{1b}")
  })
}

test "the help shows the format" with scenarios {
  with_tool(() => {
    expect run_command("--help").stdout.contains("page 12r in zł gr")
  })
}

test "a reader that goes away ends the tool with 141" with scenarios {
  with_tool(() => {
    process = start_command("book")
    process.close_output()
    expect process.wait_for_exit(1m) == 141
  })
}

const example: [u8] = embed "../examples/estate.txt"
const example_report: [u8] = embed "../examples/estate.out"

test "the example in README.md" with scenarios {
  expect_result(example.utf8_lossy(), CommandResult {
    exit_code: 1,
    stdout: example_report.utf8_lossy(),
  })
}

const summary_example: [u8] = embed "../examples/summary.txt"
const summary_report: [u8] = embed "../examples/summary.out"

test "the summary in README.md" with scenarios {
  expect_result(summary_example.utf8_lossy(), CommandResult {
    exit_code: 1,
    stdout: summary_report.utf8_lossy(),
  })
}

test "a blotted total hides the half grosz that a ducat makes" with scenarios {
  pages = "page 1 in zł gr\n1 duk\n2:0\ntotal ?:?\npage 2\nbrought 18:22½\n1:0\ntotal 19:22½\n"
  stdout = """
    Page       Adds up to  Written total  Result
    1     18 zł 22 1/2 gr      ? zł ? gr  agrees as filled
    2     19 zł 22 1/2 gr   19 zł 22½ gr  agrees as filled

    Unreadable figures
      Line 13, page 1: `? zł` is 18 zł.
      Line 13, page 1: `? gr` is 22 1/2 gr.

    No discrepancies. 2 of 2 unreadable figures filled.

    """
  expect_result(samples.steady + pages, CommandResult { stdout })
}

test "a reading with a half grosz keeps the figures open" with scenarios {
  pages = "page 1 in zł gr\n0? duk\ntotal ?3:?\n"
  stdout = """
    Page  Adds up to  Written total  Result
    1              ?     ?3 zł ? gr  can agree

    Unreadable figures
      Line 11, page 1: `0? duk` is left open, as both 2 and 5 fit.
      Line 12, page 1: `?3 zł` is left open, as both 33 and 83 fit.
      Line 12, page 1: `? gr` is left open, as both 15 and 22 1/2 fit.

    No discrepancies. 0 of 3 unreadable figures filled.

    """
  expect_result(samples.steady + pages, CommandResult { stdout })
}

test "a blotted entry hides the half grosz that its total shows" with scenarios {
  pages = "page 1 in zł gr\n3:? | Wax\n2:10\ntotal 5:17½\n"
  stdout = """
    Page      Adds up to  Written total  Result
    1     5 zł 17 1/2 gr    5 zł 17½ gr  agrees as filled

    Unreadable figures
      Line 11, page 1 (Wax): `? gr` is 7 1/2 gr.

    No discrepancies. 1 of 1 unreadable figure filled.

    """
  expect_result(samples.steady + pages, CommandResult { stdout })
}

test "halves and thirds make sixths" with scenarios {
  pages = "page 1 in zł gr\n1 duk\n1 sz\ntotal 16:?\n"
  stdout = """
    Page       Adds up to  Written total  Result
    1     16 zł 22 5/6 gr     16 zł ? gr  agrees as filled

    Unreadable figures
      Line 13, page 1: `? gr` is 22 5/6 gr.

    No discrepancies. 1 of 1 unreadable figure filled.

    """
  expect_result(samples.steady + pages, CommandResult { stdout })
}

test "an error is reported once, though a blot hides the half grosz that's brought" with scenarios {
  pages = "page 1 in zł gr\n1 duk\ntotal 17:22½\npage 2\nbrought 17:?\n1:0\ntotal 18:22½\n"
  stdout = """
    Page       Adds up to  Written total  Result
    1     16 zł 22 1/2 gr   17 zł 22½ gr  see line 12
    2     18 zł 22 1/2 gr   18 zł 22½ gr  agrees as filled

    Discrepancies
      Line 12, page 1: the total is 1 zł too high.
        It's written as 17 zł 22½ gr, but the figures before it make 16 zł 22 1/2 gr.
        The error is carried on through page 2.

    Corrected balances
      Page 2 closes at 18 zł 22 1/2 gr, which without the errors is 17 zł 22 1/2 gr.

    Unreadable figures
      Line 14, page 2: `? gr` is 22 1/2 gr.
        That rests on line 12, which a discrepancy puts in doubt.

    1 discrepancy. 1 of 1 unreadable figure filled.

    """
  expect_result(samples.steady + pages, CommandResult { exit_code: 1, stdout })
}

test "a blot is whole in an account that makes no fraction" with scenarios {
  pages = "page 1 in zł gr\n0:?\n0:?\ntotal 1:28\n"
  stdout = """
    Page  Adds up to  Written total  Result
    1     1 zł 28 gr     1 zł 28 gr  agrees as filled

    Unreadable figures
      Line 11, page 1: `? gr` is 29 gr.
      Line 12, page 1: `? gr` is 29 gr.

    No discrepancies. 2 of 2 unreadable figures filled.

    """
  expect_result(samples.steady + pages, CommandResult { stdout })
}

test "a figure with a readable digit hides no fraction" with scenarios {
  pages = "page 1 in zł gr\n1 duk\ntotal 16:2?\n"
  stdout = """
    Page       Adds up to  Written total  Result
    1     16 zł 22 1/2 gr    16 zł 2? gr  see line 12

    Discrepancies
      Line 12, page 1: the total agrees with no reading of the unreadable figures.
        `2? gr` on line 12 would have to be 22 1/2.

    Unreadable figures
      Line 12, page 1: `2? gr` is left open, because of the discrepancy on line 12.

    1 discrepancy. 0 of 1 unreadable figure filled.

    """
  expect_result(samples.steady + pages, CommandResult { exit_code: 1, stdout })
}

test "a page line that lacks its `in` is refused" with scenarios {
  second = each(
    "page 2 duk zł\n1:10\n1:?\ntotal 3:5¼\n",
    "page 2 w Dukat ZŁOTY  # no columns\nbrought 0:10\ntotal 0:10\n",
  )
  expected = refusal(
    "line 13: this page's name ends in a coin, so give its columns after `in`, as in `page 12r in zł gr`"
  )
  expect_result(samples.steady + "page 1 in zł gr\n10:0\ntotal 10:0\n" + second, expected)
}

test "a page may still have a coin in its name" with scenarios {
  pages = """
    page 1 in duk zł
    1:10
    1:?
    total 3:5¼
    page Rents, zł in zł gr
    1:10
    1:25
    total 3:5
    page gr
    1:0
    total 1:0
    page duk rents
    0:20
    0:20
    total 1:10
    """
  stdout = """
    Page           Adds up to  Written total  Result
    1          3 duk 5 1/4 zł    3 duk 5¼ zł  agrees as filled
    Rents, zł       3 zł 5 gr      3 zł 5 gr  agrees
    gr              1 zł 0 gr      1 zł 0 gr  agrees
    duk rents      1 zł 10 gr     1 zł 10 gr  agrees

    Unreadable figures
      Line 12, page 1: `? zł` is 12 zł.

    No discrepancies. 1 of 1 unreadable figure filled.

    """
  expect_result(samples.steady + pages, CommandResult { stdout })
}

test "a figure with two runs of ? isn't filled above its base" with scenarios {
  pages = "page 1 in duk gr\n0:300\n0:205\ntotal 0:?0?\n"
  stdout = """
    Page      Adds up to  Written total  Result
    1     1 duk 2 1/2 gr   0 duk ?0? gr  see line 13

    Discrepancies
      Line 13, page 1: the total agrees with no reading of the unreadable figures.
        `?0? gr` on line 13 would have to be 505.

    Unreadable figures
      Line 13, page 1: `?0? gr` is left open, because of the discrepancy on line 13.

    1 discrepancy. 0 of 1 unreadable figure filled.

    """
  expect_result(samples.steady + pages, CommandResult { exit_code: 1, stdout })
}

test "nor does a value above its base keep it open" with scenarios {
  pages = "page 1 in duk gr\n0:?0?\n0:0?\ntotal 1:8½\n"
  stdout = """
    Page      Adds up to  Written total  Result
    1     1 duk 8 1/2 gr    1 duk 8½ gr  agrees as filled

    Unreadable figures
      Line 11, page 1: `?0? gr` is 502 gr.
      Line 12, page 1: `0? gr` is 9 gr.

    No discrepancies. 2 of 2 unreadable figures filled.

    """
  expect_result(samples.steady + pages, CommandResult { stdout })
}

test "its last digit is only held down where its first is at its highest" with scenarios {
  pages = "page 1 in duk gr\n0:300\n0:202\ntotal 0:?0?\npage 2\n0:300\n0:109\ntotal 0:?0?\n"
  stdout = """
    Page    Adds up to  Written total  Result
    1     0 duk 502 gr   0 duk ?0? gr  agrees as filled
    2     0 duk 409 gr   0 duk ?0? gr  agrees as filled

    Unreadable figures
      Line 13, page 1: `?0? gr` is 502 gr.
      Line 17, page 2: `?0? gr` is 409 gr.

    No discrepancies. 2 of 2 unreadable figures filled.

    """
  expect_result(samples.steady + pages, CommandResult { stdout })
}

test "it isn't held down if its lowest reading is already above its base" with scenarios {
  pages = "page 1 in duk gr\n0:500\n0:500\n0:105\ntotal 0:1?0?\n"
  stdout = """
    Page    Adds up to  Written total  Result
    1     2 duk 100 gr  0 duk 1?0? gr  agrees as filled

    Unreadable figures
      Line 14, page 1: `1?0? gr` is 1105 gr.

    No discrepancies. 1 of 1 unreadable figure filled.

    """
  expect_result(samples.steady + pages, CommandResult { stdout })
}

test "a summary adds and takes away its pages' sums, with a copy or without" with scenarios {
  pages = """
    page 1r in zł gr
    10:20
    5:15
    total 16:5
    page 1v
    3:10
    2:25
    total 6:5
    plus page 1r
    total 22:10 | Summa summarum
    page Wages 1765
    4:20
    1:15
    page Losses
    -1:10
    total -1:10
    page Balance
    plus page 1v = 22:10 | Receipts
    less page Wages 1765 = 6:5 | Expenses
    plus page Losses = -1:10
    total 14:25
    """
  stdout = """
    Page         Adds up to  Written total  Result
    1r           16 zł 5 gr     16 zł 5 gr  agrees
    1v          22 zł 10 gr    22 zł 10 gr  agrees
    Wages 1765    6 zł 5 gr                 no total
    Losses      -1 zł 10 gr    -1 zł 10 gr  agrees
    Balance     14 zł 25 gr    14 zł 25 gr  agrees

    No discrepancies.

    """
  expect_result(samples.polish + pages, CommandResult { stdout })
}

test "a wrong copy is reported, and each error is followed to the final balance" with scenarios {
  pages = """
    page 1r in zł gr
    10:20
    5:15
    total 16:5
    page 2r
    3:10
    2:15
    total 6:5
    page Summa
    plus page 1r = 18:5
    less page 2r = 6:5
    total 12:0
    page 3r
    brought 12:0
    1:0
    total 13:0
    """
  stdout = """
    Page   Adds up to  Written total  Result
    1r     16 zł 5 gr     16 zł 5 gr  agrees
    2r     5 zł 25 gr      6 zł 5 gr  see line 17
    Summa  12 zł 0 gr     12 zł 0 gr  see line 19
    3r     13 zł 0 gr     13 zł 0 gr  agrees

    Discrepancies
      Line 17, page 2r: the total is 10 gr too high.
        It's written as 6 zł 5 gr, but the figures before it make 5 zł 25 gr.
        Carrying 20 gr to the zł (not 30) would explain it.
        The error is carried on through page 3r.
      Line 19, page Summa: the sum from page 1r is 2 zł too high.
        It's written as 18 zł 5 gr, but page 1r closes at 16 zł 5 gr.
        The error is carried on through page 3r.

    Corrected balances
      Page 3r closes at 13 zł 0 gr, which without the errors is 11 zł 10 gr.

    2 discrepancies.

    """
  expect_result(samples.polish + pages, CommandResult { exit_code: 1, stdout })
}

test "a total or a copy that the clerk didn't go on from is a stray figure" with scenarios {
  pages = """
    page 1r in zł gr
    10:10
    6:10
    total 19:20
    page 1v
    3:10
    2:25
    total 6:5
    page Summa
    plus page 1v = 6:15
    plus page 1r = 16:20
    total 22:25
    """
  stdout = """
    Page    Adds up to  Written total  Result
    1r     16 zł 20 gr    19 zł 20 gr  see line 13
    1v       6 zł 5 gr      6 zł 5 gr  agrees
    Summa  22 zł 25 gr    22 zł 25 gr  see line 19

    Discrepancies
      Line 13, page 1r: the total is 3 zł too high.
        It's written as 19 zł 20 gr, but the figures before it make 16 zł 20 gr.
        Line 20 goes on from the right sum, so only this figure is wrong.
      Line 19, page Summa: the sum from page 1v is 10 gr too high.
        It's written as 6 zł 15 gr, but page 1v closes at 6 zł 5 gr.
        Line 21 goes on from the right sum, so only this figure is wrong.

    2 discrepancies.

    """
  expect_result(samples.polish + pages, CommandResult { exit_code: 1, stdout })
}

test "errors on separate pages that cancel in a summary are each reported, in the book's order"
    with scenarios {
  pages = """
    page 1r in zł gr
    10:0
    6:0
    total 18:0
    page Mill
    4:0
    total 5:0
    page 1v
    3:0
    5:0
    total 6:0
    page Summa
    plus page 1r = 18:0
    plus page 1v = 6:0
    total 24:0
    """
  stdout = """
    Page   Adds up to  Written total  Result
    1r     16 zł 0 gr     18 zł 0 gr  see line 13
    Mill    4 zł 0 gr      5 zł 0 gr  see line 16
    1v      8 zł 0 gr      6 zł 0 gr  see line 20
    Summa  24 zł 0 gr     24 zł 0 gr  agrees

    Discrepancies
      Line 13, page 1r: the total is 2 zł too high.
        It's written as 18 zł 0 gr, but the figures before it make 16 zł 0 gr.
        The error is carried on through page Summa.
      Line 16, page Mill: the total is 1 zł too high.
        It's written as 5 zł 0 gr, but the figures before it make 4 zł 0 gr.
      Line 20, page 1v: the total is 2 zł too low.
        It's written as 6 zł 0 gr, but the figures before it make 8 zł 0 gr.
        The error is carried on through page Summa.

    Corrected balances
      Page Mill closes at 5 zł 0 gr, which without the errors is 4 zł 0 gr.

    3 discrepancies.

    """
  expect_result(samples.polish + pages, CommandResult { exit_code: 1, stdout })
}

test "a summary fills its pages' blots, with any fraction that one of them makes" with scenarios {
  pages = """
    page 1r in zł gr
    1766-03-01 1 duk
    2:0
    total 18:22½
    page 2r
    3:10
    2:? | Wax
    total ?:?
    page Summa
    plus page 1r = 18:22½
    less page 2r = ?:?
    total 13:0
    """
  stdout = """
    Page        Adds up to  Written total  Result
    1r     18 zł 22 1/2 gr   18 zł 22½ gr  agrees
    2r      5 zł 22 1/2 gr      ? zł ? gr  agrees as filled
    Summa       13 zł 0 gr     13 zł 0 gr  agrees as filled

    Unreadable figures
      Line 16, page 2r (Wax): `? gr` is 12 1/2 gr.
      Line 17, page 2r: `? zł` is 5 zł.
      Line 17, page 2r: `? gr` is 22 1/2 gr.
      Line 20, page Summa: `? zł` is 5 zł.
      Line 20, page Summa: `? gr` is 22 1/2 gr.

    No discrepancies. 5 of 5 unreadable figures filled.

    """
  expect_result(samples.polish + pages, CommandResult { stdout })
}

test "a page's sum is valued on the date of the line that gathers it" with scenarios {
  pages = """
    page 1r in duk zł
    1765-06-01 2:10
    1:3
    total 4:13
    page 1v in zł gr
    1 duk
    page Summa
    1766-03-01 plus page 1r = 80:0
    plus page 1v
    total 98:0
    """
  stdout = """
    Page    Adds up to  Written total  Result
    1r     3 duk 13 zł    4 duk 13 zł  see line 13
    1v      18 zł 0 gr                 no total
    Summa   98 zł 0 gr     98 zł 0 gr  agrees

    Discrepancies
      Line 13, page 1r: the total is 1 duk too high.
        It's written as 4 duk 13 zł, but the figures before it make 3 duk 13 zł.
        The error is carried on through page Summa.

    Corrected balances
      Page Summa closes at 98 zł 0 gr, which without the errors is 81 zł 7 1/2 gr.

    1 discrepancy.

    """
  expect_result(samples.polish + pages, CommandResult { exit_code: 1, stdout })
}

test "a sum that's already been taken is refused" with scenarios {
  pages = """
    page 1r in zł gr
    10:0
    total 10:0
    page 1v
    brought 10:0
    1:0
    total 11:0
    page Summa
    plus page 1v = 11:0
    plus page 1r = 10:0
    total 21:0
    """
  expect_result(
    samples.polish + pages,
    refusal("line 19: the sum of page 1r is already used on line 14"),
  )
}

test "a page that isn't above the line is refused" with scenarios {
  pages = """
    page 1r in zł gr
    10:0
    total 10:0
    page Summa
    plus page 1r = 10:0
    less page 3r = 1:0
    total 9:0
    page 3r
    1:0
    total 1:0
    """
  expect_result(samples.polish + pages, refusal("line 15: there's no earlier page named 3r"))
}

test "a month's entries are converted at that month's rate" with scenarios {
  pages = """
    page 1r in zł gr
    1765-12-?? 1 duk | Rent of the mill
    1766-01-15 2:10
    1766-03-?? 1 duk | Rent of the inn
    1 duk
    total 53:25
    """
  stdout = """
    Page   Adds up to  Written total  Result
    1r    53 zł 25 gr    53 zł 25 gr  agrees

    No discrepancies.

    """
  expect_result(samples.polish + pages, CommandResult { stdout })
}

test "a page that has only a year is audited like any other" with scenarios {
  pages = """
    page 1r in zł gr
    1765-??-?? 2 duk
    3:15
    4:10
    1765-??-?? total 44:5
    page 1v
    1767-??-?? brought 44:5
    2 duk
    1767-06-24 -1:20
    total 76:0
    """
  stdout = """
    Page   Adds up to  Written total  Result
    1r    43 zł 25 gr     44 zł 5 gr  see line 14
    1v     76 zł 0 gr     76 zł 0 gr  agrees

    Discrepancies
      Line 14, page 1r: the total is 10 gr too high.
        It's written as 44 zł 5 gr, but the figures before it make 43 zł 25 gr.
        Carrying 20 gr to the zł (not 30) would explain it.
        The error is carried on through page 1v.

    Corrected balances
      Page 1v closes at 76 zł 0 gr, which without the errors is 75 zł 20 gr.

    1 discrepancy.

    """
  expect_result(samples.polish + pages, CommandResult { exit_code: 1, stdout })
}

test "a `??` in a date isn't an unreadable figure" with scenarios {
  pages = """
    page 1r in zł gr
    1767-??-?? 1 duk
    1767-05-?? 2:? | Wax
    total 19:0
    """
  stdout = """
    Page  Adds up to  Written total  Result
    1r    19 zł 0 gr     19 zł 0 gr  agrees as filled

    Unreadable figures
      Line 12, page 1r (Wax): `? gr` is 7 1/2 gr.

    No discrepancies. 1 of 1 unreadable figure filled.

    """
  expect_result(samples.polish + pages, CommandResult { stdout })
}

test "a summary's lines may have only a month" with scenarios {
  pages = """
    page 1r in duk zł
    1765-06-?? 2:10
    1:3
    total 3:13
    page Wages in zł gr
    1765-??-?? 1 duk
    page Summa
    1766-04-?? plus page 1r = 63:7½
    1766-05-?? less page Wages = 18:0
    total 45:7½
    """
  stdout = """
    Page       Adds up to  Written total  Result
    1r        3 duk 13 zł    3 duk 13 zł  agrees
    Wages      18 zł 0 gr                 no total
    Summa  45 zł 7 1/2 gr    45 zł 7½ gr  agrees

    No discrepancies.

    """
  expect_result(samples.polish + pages, CommandResult { stdout })
}

test "a refusal gives an incomplete date as it's written" with scenarios {
  expect_result(
    samples.polish + "page 1r in zł gr\n1716-05-?? 3:0\n1 duk\ntotal 21:0\n",
    refusal("line 12: no rate links `duk` to `gr` on 1716-05-??"),
  )
  expect_result(
    samples.polish + "page 1r in zł gr\n1765-03-?? 3:0\n1765-??-10 1:0\ntotal 4:0\n",
    refusal("line 12: `1765-??-10` isn't a date such as 1766-02-10"),
  )
  expect_result(
    samples.polish + "page 1r in zł gr\n1765-12-?? 3:0\n1765-13-?? 1:0\ntotal 4:0\n",
    refusal("line 12: `1765-13-??` isn't a date such as 1766-02-10"),
  )
  expect_result(
    samples.polish
      + "rate 1 duk = 18 zł from 1775-04-??\npage 1r in zł gr\n1765-12-01 3:0\ntotal 3:0\n",
    refusal("line 10: `1775-04-??` isn't a date such as 1766-02-10"),
  )
}

test "a rate that changes within a line's month or year isn't guessed" with scenarios {
  date = each("1766-02-??", "1766-??-??", "1717-??-??")
  expect_result(
    samples.polish + "page 1r in zł gr\n{date} 3:0\n1 duk\ntotal 21:0\n",
    refusal("line 12: no rate links `duk` to `gr` on {date} for certain, as it depends on the day"),
  )
}

test "a page whose columns come after a `#` or a `|` is refused" with scenarios {
  heading = each("page Folio #2 in duk zł | Rents", "page 2 | Rents in Duk ZŁ")
  expect_result(
    samples.steady + "page 1 in zł gr\n1:0\n{heading}\n1:10\n1:?\ntotal 3:5¼\n",
    refusal("line 12: give this page's columns before its `#` or `|`"),
  )
}

test "so is a line whose copy does" with scenarios {
  pages = """
    page Cover in zł gr
    1:0
    page Folio #1
    10:0
    total 10:0
    page Summa
    plus page Folio #1 = 12:0
    total 10:0
    """
  expect_result(
    samples.steady + pages,
    refusal("line 16: give this line's copy before its `#` or `|`"),
  )
}

test "so is a page whose name ends in a coin that's declared further down" with scenarios {
  pages =
    "page 1 in zł gr\n10:0\npage 2 zł den\n1:10\n1:?\ntotal 3:5\nunit den\nrate 18 den = 1 gr\n"
  expect_result(
    samples.steady + pages,
    refusal(
      "line 12: this page's name ends in a coin, so give its columns after `in`, as in `page 12r in zł gr`"
    ),
  )
}

test "a remark may still have a coin or an `=`" with scenarios {
  pages = """
    page 1 in zł gr
    1:0
    total 1:0
    page 2 in duk zł | Rents paid in zł
    1:10
    1:?
    total 3:5¼
    page 3 # the duk column is faded
    0:1
    page S in zł gr
    plus page 1 = 1:0 | Rye = żyto
    total 1:0
    """
  stdout = """
    Page      Adds up to  Written total  Result
    1          1 zł 0 gr      1 zł 0 gr  agrees
    2     3 duk 5 1/4 zł    3 duk 5¼ zł  agrees as filled
    3         0 duk 1 zł                 no total
    S          1 zł 0 gr      1 zł 0 gr  agrees

    Unreadable figures
      Line 15, page 2: `? zł` is 12 zł.

    No discrepancies. 1 of 1 unreadable figure filled.

    """
  expect_result(samples.steady + pages, CommandResult { stdout })
}

test "a wrong sum brought isn't the right sum for a reading that an earlier sum rules out"
    with scenarios {
  pages = """
    page 1 in zł gr
    10:0
    total 10:0
    page 2
    brought ?:0
    1:0
    total 15:5
    page 3
    brought 20:0
    1:0
    total 21:0
    """
  stdout = """
    Page  Adds up to  Written total  Result
    1     10 zł 0 gr     10 zł 0 gr  agrees
    2              ?     15 zł 5 gr  see line 16
    3     21 zł 0 gr     21 zł 0 gr  see line 18

    Discrepancies
      Line 16, page 2: the total is 4 zł 5 gr too high.
        It's written as 15 zł 5 gr, but the figures before it make 11 zł 0 gr.
        That takes `? zł` on line 14 to be 10, as the earlier sums make it.
        The error is carried on through page 3.
      Line 18, page 3: the sum brought forward is 4 zł 25 gr too high.
        It's written as 20 zł 0 gr, but the figures before it make 15 zł 5 gr.

    Corrected balances
      Page 3 closes at 21 zł 0 gr, which without the errors is 12 zł 0 gr.

    Unreadable figures
      Line 14, page 2: `? zł` is left open, because of the discrepancy on line 16.

    2 discrepancies. 0 of 1 unreadable figure filled.

    """
  expect_result(samples.steady + pages, CommandResult { exit_code: 1, stdout })
}

test "nor is a blotted one that its own page rules out" with scenarios {
  pages = "page 1 in zł gr\n11:0\ntotal 11:5\npage 2\nbrought 1?:0\n1:0\ntotal 20:0\n"
  stdout = """
    Page  Adds up to  Written total  Result
    1     11 zł 0 gr     11 zł 5 gr  see line 12
    2              ?     20 zł 0 gr  see line 14

    Discrepancies
      Line 12, page 1: the total is 5 gr too high.
        It's written as 11 zł 5 gr, but the figures before it make 11 zł 0 gr.
        The error is carried on through page 2.
      Line 14, page 2: the sum brought forward agrees with no reading of the unreadable figures.
        `1? zł` on line 14 would have to be 11 1/6.

    Unreadable figures
      Line 14, page 2: `1? zł` is left open, because of the discrepancy on line 14.

    2 discrepancies. 0 of 1 unreadable figure filled.

    """
  expect_result(samples.steady + pages, CommandResult { exit_code: 1, stdout })
}

test "a miscopy isn't blamed on a base, unless its new columns need a carry" with scenarios {
  pages = """
    page 1 in zł gr
    1766-03-01 10:25
    total 10:25
    page 2 in duk zł gr
    brought 0:11:5
    total 0:11:5
    page 3 in zł gr
    20:0
    total 20:0
    page 4 in duk zł gr
    brought 1:2:0
    total 1:2:0
    """
  stdout = """
    Page        Adds up to     Written total  Result
    1          10 zł 25 gr       10 zł 25 gr  agrees
    2     0 duk 11 zł 5 gr  0 duk 11 zł 5 gr  see line 14
    3           20 zł 0 gr        20 zł 0 gr  agrees
    4      1 duk 2 zł 0 gr   1 duk 2 zł 0 gr  see line 20

    Discrepancies
      Line 14, page 2: the sum brought forward is 10 gr too high.
        It's written as 0 duk 11 zł 5 gr, but the figures before it make 0 duk 10 zł 25 gr.
      Line 20, page 4: the sum brought forward is 1 zł 7 1/2 gr too low.
        It's written as 1 duk 2 zł 0 gr, but the figures before it make 1 duk 3 zł 7 1/2 gr.
        Carrying 18 zł to the duk (not 16 3/4) would explain it.

    Corrected balances
      Page 2 closes at 0 duk 11 zł 5 gr, which without the errors is 0 duk 10 zł 25 gr.
      Page 4 closes at 1 duk 2 zł 0 gr, which without the errors is 1 duk 3 zł 7 1/2 gr.

    2 discrepancies.

    """
  expect_result(samples.polish + pages, CommandResult { exit_code: 1, stdout })
}
