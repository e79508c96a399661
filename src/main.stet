// audit [FILE]
//
// Reads a transcribed account book, and prints what doesn't add up in it.
import cli
import io
import system
import ./audit
import ./ledger
import ./report

// Checks the sums in a transcribed account book, and fills in the figures that can't be read.
//
// The transcription comes from FILE, or else from standard input. Its lines look like these:
//
//   unit zł złoty                          a coin, and any other names for it
//   rate 1 zł = 30 gr                      what it's worth
//   rate 1 duk = 18 zł from 1717-02-01     the same, from a date on
//   page 12r in zł gr                      a page, and its columns
//   brought 120:15                         the sum from the page before
//   1765-03-04 2 duk 5 gr | Rye            an entry, with its coins named
//   1765-03-?? 2 duk                       one with only its month. 1765-??-?? gives only the year
//   -1?:? | Wages                          a payment, by columns. ? is a figure, 1? lacks a digit
//   plus page 11v = 16:5                   an earlier page's sum, added as the clerk copied it
//   less page Wages                        another, taken away, of which he wrote no copy
//   total 143:7 1/2                        the total as it's written
//
// Exits with 0 if the book is sound, 1 if a sum is wrong or couldn't be checked, 2 if the
// transcription can't be used, and 3 if the report couldn't be written.
data Options {
  file: cli.FileOrDash?,
  effort: audit.Effort = 1,  // search N times as long for the values of unreadable figures
}

Options is cli.Cli { file as "FILE" }

fn report_error(exit_code: u8, message: Str) -> u8 {
  io.report(exit_code, "audit: {system.unquoted_line(message)}")
}

fn main() -> u8 {
  options = cli.read<Options>("audit") catch e { return cli.report(e) }
  input = io.reader_or_stdin(options.file?.path()).read_all() catch e {
    return report_error(2, "{e}")
  }

  findings = {
    book = ledger.parse(input)
    if book.pages.is_empty() { return report_error(2, "there are no entries to audit") }
    report.write(book, options.effort)
  } catch e {
    return report_error(2, "line {e.number}: {e.message}")
  }

  io.with_stdout(print => print(findings.text)) catch e {
    return report_error(3, "the report is incomplete: {e}")
  }

  if findings.is_sound { 0 } else { 1 }
}
