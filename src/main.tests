// These tests run the real main on a simulated machine. Those here are about the command itself,
// and those in cases/ give it whole books, with a file for each subject.
import server/scenarios { CommandResult, run_command, start_command, write_file }
import ./samples

const sound_book = samples.polish + "page 1r in zł gr\n1:25\n2:17\ntotal 4:12\n"

const sound_report = """
  Page  Adds up to  Written total  Result
  1r    4 zł 12 gr     4 zł 12 gr  agrees

  No discrepancies.

  """

fn with_tool(scene: fn()) {
  scenarios.run(main, autostart: false, files: [("book", sound_book)], scene)
}

// Gives the command a book on its standard input.
pub fn expect_result(book: Str, result: CommandResult) {
  with_tool(() => { expect run_command("", input: book) == result })
}

pub fn refusal(message: Str) -> CommandResult {
  CommandResult { exit_code: 2, stderr: "audit: {message}\n" }
}

test "a sound book exits with 0, from a file or from standard input" with scenarios {
  with_tool(() => {
    expect run_command("book") == CommandResult { stdout: sound_report }
    expect run_command(each("", "-"), input: sound_book) == CommandResult { stdout: sound_report }
  })
}

test "a file may have a byte-order mark, CR LF, and a `#` and a `|` in either order"
    with scenarios {
  lines = [
    "unit zł",
    "unit gr",
    "rate 1 zł = 30 gr",
    "# unit duk | only a comment",
    "page 1 in zł gr # faded | torn",
    "1?:5 | Rye, lot #3 | paid",
    "2:? # faint | perhaps 4",
    "total 16:9",
  ]
  stdout = """
    Page  Adds up to  Written total  Result
    1     16 zł 9 gr     16 zł 9 gr  agrees as filled

    Unreadable figures
      Line 6, page 1 (Rye, lot #3 | paid): `1? zł` is 14 zł.
      Line 7, page 1: `? gr` is 4 gr.

    No discrepancies. 2 of 2 unreadable figures filled.

    """
  with_tool(() => {
    write_file("book.txt", "\u{feff}" + lines.map(line => line + "\r\n").join(""))
    expect run_command("book.txt") == CommandResult { stdout }
  })
}

test "a discrepancy exits with 1" with scenarios {
  expected = """
    Page  Adds up to  Written total  Result
    1r    4 zł 12 gr     4 zł 12 gr  agrees
    1v    5 zł 20 gr                 see line 15

    Discrepancies
      Line 15, page 1v: the sum brought forward is 9 gr too high.
        It's written as 4 zł 21 gr, but the figures before it make 4 zł 12 gr.

    Corrected balances
      Page 1v closes at 5 zł 20 gr, which without the errors is 5 zł 11 gr.

    1 discrepancy.

    """
  expect_result(sound_book + "page 1v\nbrought 4:21\n0:29", CommandResult {
    exit_code: 1,
    stdout: expected,
  })
}

test "input that can't be used exits with 2, and prints no report" with scenarios {
  with_tool(() => {
    expect run_command("x") == refusal("\"x\": no such file or folder")
    expect run_command("", input: samples.polish) == refusal("there are no entries to audit")
    expect run_command("", input: sound_book + "3 talar")
      == refusal("line 14: no `unit` line above declares the coin `talar`")
    expect run_command("", input: sound_book + "1700-01-01 3 duk")
      == refusal("line 14: no rate links `duk` to `gr` on 1700-01-01")
  })
}

test "control characters in a book don't reach the terminal" with scenarios {
  with_tool(() => {
    result = run_command("", input: "unit z\u{1b}l\npage \u{1b}[2J in z\u{1b}l\n1\ntotal 2")
    expect result.exit_code == 1 and not result.stdout.contains("\u{1b}")
  })
}

test "the help shows the format" with scenarios {
  with_tool(() => {
    expect run_command("--help").stdout.contains("page 12r in zł gr")
  })
}

test "a reader that goes away ends the tool with 141" with scenarios {
  with_tool(() => {
    process = start_command("book")
    process.close_output()
    expect process.wait_for_exit(1m) == 141
  })
}

const example: [u8] = embed "../examples/estate.txt"
const example_report: [u8] = embed "../examples/estate.out"

test "the example in README.md" with scenarios {
  expect_result(example.utf8_lossy(), CommandResult {
    exit_code: 1,
    stdout: example_report.utf8_lossy(),
  })
}

const summary_example: [u8] = embed "../examples/summary.txt"
const summary_report: [u8] = embed "../examples/summary.out"

test "the summary in README.md" with scenarios {
  expect_result(summary_example.utf8_lossy(), CommandResult {
    exit_code: 1,
    stdout: summary_report.utf8_lossy(),
  })
}
