import ./reports
import ./samples

// Returns the report on some pages, which begin on line 10.
fn audited(pages: Str) -> Text { reports.on(samples.polish + pages).text }

test "an error that's carried through later pages and coinages is reported once" {
  pages = """
    page 1 in zł gr
    1765-01-01 10:25
    total 11:25
    page 2 in duk zł gr
    brought 0:11:25
    1:0:0
    total 1:11:25
    page 3 in zł
    brought
    1/6
    """
  expect audited(pages) == """
    Page         Adds up to      Written total  Result
    1           10 zł 25 gr        11 zł 25 gr  see line 12
    2     1 duk 11 zł 25 gr  1 duk 11 zł 25 gr  agrees
    3                 30 zł                     no total

    Discrepancies
      Line 12, page 1: the total is 1 zł too high.
        It's written as 11 zł 25 gr, but the figures before it make 10 zł 25 gr.
        The error is carried on through page 3.

    Corrected balances
      Page 3 closes at 30 zł, which without the errors is 29 zł.

    1 discrepancy.

    """
}

test "a total that's wrong alone is reported once, though two sums fail" {
  expect audited("page 1 in zł gr\n5:0\ntotal 8:0\npage 2 in gr\nbrought\n1\ntotal 151") == """
    Page  Adds up to  Written total  Result
    1      5 zł 0 gr      8 zł 0 gr  see line 12
    2         151 gr         151 gr  agrees

    Discrepancies
      Line 12, page 1: the total is 3 zł too high.
        It's written as 8 zł 0 gr, but the figures before it make 5 zł 0 gr.
        Line 16 goes on from the right sum, so only this figure is wrong.

    1 discrepancy.

    """
}

test "two errors that cancel, with a sound sum between them, are both reported" {
  expect audited("page 1 in zł\n5\ntotal 6\npage 2\nbrought 6\n2\ntotal 7") == """
    Page  Adds up to  Written total  Result
    1           5 zł           6 zł  see line 12
    2           8 zł           7 zł  see line 16

    Discrepancies
      Line 12, page 1: the total is 1 zł too high.
        It's written as 6 zł, but the figures before it make 5 zł.
        The error is carried on as far as line 16.
      Line 16, page 2: the total is 1 zł too low.
        It's written as 7 zł, but the figures before it make 8 zł.
        This cancels what was being carried in error, so it may be the clerk's correction.

    2 discrepancies.

    """
}

fn explanations(pages: Str) -> List<Text> {
  audited(pages).lines().filter(line => line.contains("explain")).map(line => Text(line.trim()))
}

test "a wrong base is noted, with a foreign coin set out in the columns first" {
  expect explanations("page 1 in zł gr\n1767-01-01 1 duk\n1:20\ntotal 19:2½")
    == ["Carrying 20 gr to the zł (not 30) would explain it."]
}

test "carrying at a rate that's out of date is a wrong base" {
  expect explanations("page 1 in duk zł\n1767-01-01 1:10\n0:10\ntotal 2:2")
    == ["Carrying 18 zł to the duk (not 16 3/4) would explain it."]
}

test "a rate from the ledger is a likely base, in whichever coins it's given" {
  expect explanations("page 1 in duk gr\n1767-01-01 0:300\n0:300\ntotal 1:60")
    == ["Carrying 540 gr to the duk (not 502 1/2) would explain it."]
  expect explanations("page 1 in duk gr\n1765-01-01 0:300\n0:300\ntotal 1:97½")
    == ["Carrying 502 1/2 gr to the duk (not 540) would explain it."]
  expect explanations("unit ggr\nrate 24 ggr = 1 duk\npage 1 in zł gr\n0:25\n0:25\ntotal 2:2")
    == ["Carrying 24 gr to the zł (not 30) would explain it."]
}

test "a base that nobody uses is noted with a warning" {
  expect explanations("page 1 in zł gr\n0:20\n0:20\ntotal 1:9") == [
    "Carrying 31 gr to the zł (not 30) would explain it, but that's an unusual base, and may be chance.",
  ]
}

test "ducats that were counted across a change of rate are noted" {
  expect explanations("page 1 in duk zł\n1765-01-01 1:0\n1767-01-01 1:0\ntotal 2:0")
    == ["The columns add up as they stand, so ignoring a change of rate would explain it."]
}

test "a sum brought into other columns can have a wrong base, but a copy can't" {
  expect explanations("page 1 in gr\n95\ntotal 95\npage 2 in zł gr\nbrought 9:5")
    == ["Carrying 10 gr to the zł (not 30) would explain it."]
  expect explanations("page 1 in zł gr\n0:25\ntotal 0:25\npage 2\nbrought 1:5").is_empty()
}

// Gives the bases that are named for a total that's brought to a page with other columns.
fn bases_for_copy(from: Str, total: Str, to: Str, brought: Str) -> Text {
  explanations(
    "page 1 in {from}\n1767-01-01 {total}\ntotal {total}\npage 2 in {to}\nbrought {brought}"
  )
    .map(line => Text(line.trim_prefix("Carrying ").cut_text(" to the").0))
    .join(", ")
}

test bases_for_copy {
  "zł gr", "10:25", "zł gr den", "11:5:0"     => ""
  "zł gr", "-10:25", "duk zł gr", "-0:11:5"   => ""
  "zł gr", "10:25", "gr", "11 zł 5 gr"        => ""
  "zł gr den", "10:25:9", "zł gr", "11:5½"    => ""
  "duk zł", "1:10", "zł gr", "27:2½"          => ""
  "duk zł", "0:10¾", "zł gr", "11:2½"         => ""
  "gr den", "45:9", "zł gr", "2:5½"           => "20 gr"
  "gr den", "-45:9", "zł gr", "-2:5½"         => "20 gr"
  "duk gr", "2:306", "zł gr", "44:2"          => ""
  "zł gr den", "20:0:0", "duk zł gr", "1:2:0" => "18 zł"
}

test "a wrong base is noted in a sum that's brought from figures that nobody had carried" {
  pages = each(
    "page 1 in gr\n25\n25\npage 2 in zł gr\nbrought 2:10",
    "page 1 in zł gr\n0:25\n0:25\npage 2 in zł gr den\nbrought 2:10:0",
    "page 1 in zł gr\n0:25\n0:25\ntotal 50 gr\npage 2\nbrought 2:10",
  )
  expect explanations(pages) == ["Carrying 20 gr to the zł (not 30) would explain it."]
}

test "a sum that's brought into other columns without being written is set out rightly in them" {
  expect explanations("page 1 in gr\n95\npage 2 in zł gr\nbrought\n0:25\ntotal 4:10")
    == ["Carrying 20 gr to the zł (not 30) would explain it."]
}

test "a wrong base is noted in a total that has more coins than its page, or fewer" {
  pages = each(
    "page 1 in gr\n25\n25\ntotal 2 zł 10 gr",
    "page 1 in duk zł gr\n1765-01-01 1:2:25\n0:0:25\ntotal 22 zł 10 gr",
  )
  expect explanations(pages) == ["Carrying 20 gr to the zł (not 30) would explain it."]
}

test "an error in a ducat column follows the ducat through a change of rate" {
  first = "page 1 in duk zł\n1765-01-01 2:1\ntotal 3:1\npage 2\n1767-01-01 "
  expect audited(first + "brought 2:1").ends_with("only this figure is wrong.\n\n1 discrepancy.\n")
  expect audited(first + "brought 3:1")
    .ends_with("without the errors is 2 duk 1 zł.\n\n1 discrepancy.\n")
}

const extra_ducat = "page 1 in duk zł\n1765-01-01 2:1\ntotal 3:1\npage 2\nbrought 3:1\n"

test "an error in ducats is revalued through a filled total, but not through an open one" {
  expect audited(extra_ducat + "total 3:?\npage 3\n1767-01-01 brought 3:1")
    .contains("without the errors is 2 duk 1 zł.")
  expect not audited(extra_ducat + "0:?\ntotal 3:?\npage 3\n1767-01-01 brought\n0:?\ntotal 3:9")
    .contains("Corrected")
}

test "an error that a change of rate has wiped out doesn't come back at the next" {
  first = "page 1 in duk zł\n1765-01-01 1:17\ntotal 2:¼\npage 2\n1767-01-01 brought\n"
  expect not audited(first + "total 1:17\npage 3\n1765-01-01 brought").contains("Corrected")
}

test "a stray total has no part in a corrected balance" {
  pages = "page 1 in duk zł\n1765-01-01 2:1\ntotal 2:2\npage 2\nbrought 2:2\ntotal 2:0\npage 3\n1767-01-01 brought 2:2"
  expect audited(pages).contains("closes at 2 duk 2 zł, which without the errors is 2 duk 1 zł.")
}

test "an earlier error follows the coins that were brought, and not those of a stray total" {
  first = "page 1 in duk zł\n1765-01-01 16 zł\ntotal 1:17\ntotal 10 zł\npage 2\n1767-01-01 brought "
  expect audited(first + each("1:17", "35 zł")).contains("without the errors is 0 duk 16 zł.")
}

// Says what's found in an entry and its total, with a sum that's brought after the ducat has
// fallen.
fn across_a_fall(coins: Str, entry: Str, total: Str, brought: Str) -> Text {
  text = audited(
    "page 1 in {coins}\n1765-01-01 {entry}\ntotal {total}\npage 2\n1767-01-01 brought {brought}"
  )
  if text.contains("2 discrepancies") { return "two errors" }
  if text.contains("only this figure is wrong") { return "stray" }
  reports.corrected_balance(text) else text
}

test across_a_fall {
  "duk zł", "35 zł", "?½ zł", "35 zł"    => "stray"
  "duk zł gr", "?:1:5", "3:1:6", "3:1:5" => "stray"
  "zł", "2 duk", "3 duk", "2 duk"        => "stray"
  "zł", "2 duk", "3 duk", "3 duk"        => "33 1/2 zł"
  "duk zł", "35 zł", "40 zł", "35 zł"    => "stray"
  "duk zł", "1:10", "10 zł", "1:10"      => "stray"
  "duk zł", "2:1", "3:?", "2:1"          => "stray"
  "duk zł", "2:0?", "3:1", "2:1"         => "stray"
  "duk zł", "-2:0?", "-3:1", "-2:1"      => "stray"
  "duk zł", "2:?", "5:1", "2:17"         => "stray"
  "duk zł", "2:?", "5:1", "1:15"         => "two errors"
  "duk zł", "2:0?", "5:1", "2:1¼"        => "two errors"
  "duk zł", "2:?", "5:1", "2:17¾"        => "stray"
  "duk zł", "-35 zł", "-40 zł", "-35 zł" => "stray"
  "duk zł", "1:39", "2:19", "2:19"       => "3 duk 3 zł"
  "duk zł", "2:1", "2:19", "2:1"         => "stray"
  "zł", "2 duk", "2½ duk", "2½ duk"      => "33 1/2 zł"
  "duk zł", "0:39", "0:40", "0:40"       => "2 duk 5 1/2 zł"
  "duk zł", "35 zł", "15 zł", "35 zł"    => "stray"
  "duk zł", "1:20", "1:26", "1:20"       => "stray"
  "duk zł", "1:2?", "1:16", "1:26"       => "stray"
  "duk zł", "3:1", "1:17", "1:37"        => "stray"
  "zł", "2½ duk", "2 duk", "2½ duk"      => "stray"
  "zł", "-2½ duk", "-0 duk", "-2½ duk"   => "stray"
}

// Returns the report without its table.
fn findings(pages: Str) -> Text { audited(pages).cut_text("\n\n").1 else "" }

test "a figure is filled when one value fits, and otherwise left open" {
  pages = """
    page 1 in zł gr
    ?:5 | Rye
    ?:?
    total 4:3
    page 2
    brought
    1?:0
    total 16:?
    1:?
    """
  expect audited(pages) == """
    Page  Adds up to  Written total  Result
    1              ?      4 zł 3 gr  can agree
    2              ?                 no total

    Unreadable figures
      Line 11, page 1 (Rye): `? zł` is left open, as both 0 and 1 fit.
      Line 12, page 1: `? zł` is left open, as both 2 and 3 fit.
      Line 12, page 1: `? gr` is 28 gr.
      Line 16, page 2: `1? zł` is 12 zł.
      Line 17, page 2: `? gr` is 3 gr.
      Line 18, page 2: `? gr` is left open, as no total includes it.

    No discrepancies. 3 of 6 unreadable figures filled.

    """
}

test "a figure that's in no sum is left open, even if its base allows one value" {
  expect findings("page 1 in gr den\n1:?0").contains("is left open, as no total includes it.")
}

test "a figure is recovered from a later page, through a total that can't be read" {
  expect audited("page 1 in zł gr\n1?:5\ntotal ?:?\npage 2 in gr\nbrought\n58\ntotal 483") == """
    Page  Adds up to  Written total  Result
    1     14 zł 5 gr      ? zł ? gr  agrees as filled
    2         483 gr         483 gr  agrees as filled

    Unreadable figures
      Line 11, page 1: `1? zł` is 14 zł.
      Line 12, page 1: `? zł` is 14 zł.
      Line 12, page 1: `? gr` is 5 gr.

    No discrepancies. 3 of 3 unreadable figures filled.

    """
}

test "a page with no total adds up to what's filled on the pages before it" {
  pages =
    "page 1 in zł\n1?\npage 2 in gr\nbrought\n5\npage 3 in zł gr\nbrought\n0:?\npage 4\nbrought\n"
  expect audited(pages + "total 14:12").lines()[1..4].map(row => row.words().list().join(" "))
    == ["1 14 zł no total", "2 425 gr no total", "3 14 zł 12 gr no total"]
  expect audited(pages).lines()[1..5].all(row => row.contains("?"))
}

test "one total can settle two entries, if only one mix of coins makes it" {
  expect findings("page 1 in zł gr\n1767-01-01 ? duk\n?:0\ntotal 57:7½") == """
    Unreadable figures
      Line 11, page 1: `? duk` is 3 duk.
      Line 12, page 1: `? zł` is 7 zł.

    No discrepancies. 2 of 2 unreadable figures filled.

    """
}

test "a hidden fraction may come up to its base, but not reach it" {
  expect findings("page 1 in zł gr\n0:?\ntotal 0:29½").contains("`? gr` is 29 1/2 gr.")
  expect findings("page 1 in zł gr\n0:?\n0:½\ntotal 1:½").contains("would have to be 30.")
  expect findings("page 1 in duk zł\n1767-01-01 0:?\ntotal 0:16½").contains("`? zł` is 16 1/2 zł.")
  expect findings("page 1 in duk zł\n1767-01-01 0:?\ntotal 1:0")
    .contains("would have to be 16 3/4.")
}

test "a blot may hide a copied figure that a fall in the rate has left above its base" {
  first = "page 1 in duk zł\n1765-01-01 2:17\ntotal 2:17\npage 2\n1767-01-01 brought "
  expect findings(first + each("2:?", "2:1?")).contains("` is 17 zł.\n\nNo discrepancies.")
  expect findings(first + "?:?").contains("`? duk` is left open, as both 2 and 3 fit.")
}

test "a figure that no value fits is a discrepancy" {
  expect findings("page 1 in zł gr\n3:?\ntotal 4:15") == """
    Discrepancies
      Line 12, page 1: the total agrees with no reading of the unreadable figures.
        `? gr` on line 11 would have to be 45.

    Unreadable figures
      Line 11, page 1: `? gr` is left open, because of the discrepancy on line 12.

    1 discrepancy. 0 of 1 unreadable figure filled.

    """
  expect findings("page 1 in zł gr\n-?5:0\ntotal 4:15").contains("would have to be -4 1/2.")
}

test "a figure that two sums disagree about isn't filled, and their error is reported once" {
  pages = "page 1 in zł gr\n15:15\ntotal ?:?\npage 2\nbrought\n0:10\ntotal 16:5\npage 3\nbrought\n?:0\ntotal 20:5"
  expect findings(pages) == """
    Discrepancies
      Line 16, page 2: the total is 10 gr too high.
        It's written as 16 zł 5 gr, but the figures before it make 15 zł 25 gr.
        Carrying 20 gr to the zł (not 30) would explain it.
        That takes `? zł` on line 12 to be 15, as the earlier sums make it.
        That takes `? gr` on line 12 to be 15, as the earlier sums make it.
        The error may be in any sum from line 12 to here, as unreadable figures link them.
        The error is carried on through page 3.

    Corrected balances
      Page 3 closes at 20 zł 5 gr, which without the errors is 19 zł 25 gr.

    Unreadable figures
      Line 12, page 1: `? zł` is left open, because of the discrepancy on line 16.
      Line 12, page 1: `? gr` is left open, because of the discrepancy on line 16.
      Line 19, page 3: `? zł` is 4 zł.
        That rests on line 16, which a discrepancy puts in doubt.

    1 discrepancy. 1 of 3 unreadable figures filled.

    """
}

test "a stray total is reported once, though the sum brought from it can't be read" {
  report = findings("page 1 in zł\n15\ntotal 16\npage 2\nbrought ?\n1\ntotal 16")
  expect report.contains("Line 16 goes on from the right sum")
  expect report.ends_with("1 discrepancy. 0 of 1 unreadable figure filled.\n")
}

test "a filling from a total that the next page contradicts comes with a warning" {
  expect findings("page 1 in zł\n?\ntotal 16\npage 2\nbrought 18")
    .contains("`? zł` is 16 zł.\n    That rests on line 12, which a discrepancy puts in doubt.")
}

test "each error in a run of half-legible totals is found" {
  report =
    findings("page 1 in zł gr\n1:5\ntotal ?:5\n1:5\ntotal ?:11\n1:5\ntotal ?:16\n1:5\ntotal ?:20")
  expect report.contains("Line 14, page 1: the total agrees with no reading")
  expect report.contains("Line 18, page 1: the total agrees with no reading")
  expect report.ends_with("2 discrepancies. 0 of 4 unreadable figures filled.\n")
}

test "two failures are one error only if all the sums that blots tie to them can then hold" {
  start = "page 1 in zł\n5\n" + each("total ?\ntotal 9\n", "total 9\ntotal ?\n")
  expect findings(start + "1\ntotal 6").contains("1 discrepancy.")
  expect findings(start + "1\ntotal 20").contains("2 discrepancies.")
}

test "a discrepancy takes in no earlier sum that it doesn't need" {
  report = findings("page 1 in zł gr\n1:?\ntotal ?:5\n1:5\ntotal ?:11")
  expect report.contains("`? gr` is 5 gr.") and not report.contains("may be in any sum")
}

test "a stray total leaves open a figure after it, and puts none in doubt that's further back" {
  expect findings("page 1 in zł\n15\ntotal 16\n0?\ntotal 15")
    .contains("because of the discrepancy on line 12.")
  expect findings("page 1 in zł\n?\ntotal 5\n1\ntotal 9\n1\ntotal 7")
    .contains("is 5 zł.\n\n1 discrepancy.")
}

test "no balance is corrected while an error's size is unknown" {
  report = findings("page 1 in zł gr\n3:?\ntotal 4:15\ntotal 4:15\n1:0\ntotal 6:15")
  expect report.contains("2 discrepancies.") and not report.contains("Corrected")
}

test "an open total before the first error doesn't stop a correction" {
  pages = "page 1 in duk zł\n1765-01-01 2:?\ntotal 2:?\npage 2\n1767-01-01 brought\n0:?\ntotal 2:9\ntotal 2:10"
  expect findings(pages).contains("without the errors is 2 duk 9 zł.")
}

test "a value above its base doesn't make two errors into one" {
  start = "page 1 in duk gr\n1767-01-01 0:?0?\ntotal 0:50\n"
  expect findings(start + "total 502 gr").contains("1 discrepancy.")
  expect findings(start + "total 503 gr").contains("2 discrepancies.")
}

test "a copied figure with two runs of ? is held below its total's base" {
  first = "page 1 in duk gr\n1765-01-01 0:505\ntotal 0:505\npage 2\n1767-01-01 brought 0:?0?"
  expect findings(first).contains("`?0? gr` is 505 gr.")
  expect findings(first.replace("1765", "1767")).contains("would have to be 505.")
}

const two_pages = "page A in zł gr\n5:0\ntotal 5:0\npage B\n3:0\ntotal 3:0\npage S\n"

test "a wrong copy is a stray figure if the total mends it, with the sign of its line" {
  copies = two_pages + "plus page A = 5:0\nless page B = 4:0\n"
  expect findings(copies + "total 2:0") == """
    Discrepancies
      Line 18, page S: the sum from page B is 1 zł too high.
        It's written as 4 zł 0 gr, but page B closes at 3 zł 0 gr.
        Line 19 goes on from the right sum, so only this figure is wrong.

    1 discrepancy.

    """
  expect findings(copies + "total 0:0")
    .ends_with("without the errors is 2 zł 0 gr.\n\n2 discrepancies.\n")
}

test "a stray total is found through summaries that have no copies" {
  pages =
    "page A in zł gr\n5:0\ntotal 6:0\npage S in gr\n200\nless page A\npage T in zł\nless page S\n"
  expect findings(pages + "total -1⅔").ends_with("only this figure is wrong.\n\n1 discrepancy.\n")
  expect findings(pages + "total ⅓").ends_with("2 discrepancies.\n")
}

test "if several figures in a sum could each be the stray, none is picked" {
  report = findings(two_pages + "plus page A = 6:0\nplus page B = 4:0\ntotal 9:0")
  expect not report.contains("right sum") and not report.contains("correction")
  expect report.ends_with("without the errors is 8 zł 0 gr.\n\n3 discrepancies.\n")
}

test "of several wrong figures in a sum, the only one that mends it is the stray" {
  report = findings(two_pages + "plus page A = 6:0\nless page B = 4:0\ntotal 3:0")
  expect report.contains("page B closes at 3 zł 0 gr.\n    Line 19 goes on from the right sum")
  expect report.ends_with("without the errors is 2 zł 0 gr.\n\n2 discrepancies.\n")
}

test "a copy that cancels another page's error isn't a correction, but one that cancels its own is" {
  wrong = two_pages.replace("total 5:0", "total 6:0")
  across = findings(wrong + "plus page A\nplus page B = 2:0\ntotal 8:0")
  expect across.ends_with("2 discrepancies.\n") and not across.contains("orrect")

  own = findings(wrong + "plus page A\ntotal 6:0\npage T\nplus page B = 4:0\nless page S = 5:0")
  expect own.contains("as far as line 21.") and own.count("the clerk's correction") == 1
  expect own.contains("Page T closes at -1 zł 0 gr, which without the errors is -2 zł 0 gr.")
}

test "a summary's total, or a copy that's first carried there, can have a wrong base" {
  pages = "page A in zł gr\n5:5\ntotal 5:5\npage B\n0:15\n0:10\npage S\n"
  expected: List<Text> = ["Carrying 20 gr to the zł (not 30) would explain it."]
  expect explanations(pages + "plus page A\nplus page B\ntotal 6:10") == expected
  expect explanations(pages + "plus page A\nless page B = 0:25\ntotal 4:0") == expected
  expect explanations(pages + "less page B = 1:5") == expected
  expect explanations(pages.replace("0:10", "0:10\ntotal 0:25") + "less page B = 1:5").is_empty()
}

test "a blot in a copy may hide a figure that a fall in the rate has left above its base" {
  pages = "page A in duk zł\n1765-01-01 2:17\ntotal 2:17\npage B\n1:0\npage S\n"
  expect findings(pages + "1767-01-01 less page A = 2:?")
    .contains("` is 17 zł.\n\nNo discrepancies.")
}

test "a blot is filled from sums on other pages, which only meet in the summary" {
  pages = "page A in zł gr\n?:5\ntotal ?:5\npage X\n?:0\npage B\n2:?\ntotal 2:?\npage S\n"
  report = findings(pages + "plus page A\nless page B = ?:?\ntotal 7:1")
  expect report.contains("Line 11, page A: `? zł` is 9 zł.")
  expect report.contains("Line 16, page B: `? gr` is 4 gr.")
  expect report.ends_with("No discrepancies. 6 of 7 unreadable figures filled.\n")
}

test "a discrepancy in a summary takes in no page that it doesn't need" {
  needed = "page A in zł gr\n1:5\ntotal ?:?\n"
  spare = "page B in zł gr\n2:?\ntotal ?:7\n"
  report =
    audited(each(needed + spare, spare + needed) + "page S\nplus page A\nplus page B\ntotal 3:13")
  expect report.contains("the total is 1 gr too high.")
  expect report.lines().any(row => row.starts_with("A ") and row.ends_with("see line 19"))
  expect report.lines().any(row => row.starts_with("B ") and not row.contains("see line"))
  expect report.contains("page B: `? gr` is 7 gr.\n    That rests on line")
}

test "an error on one gathered page doesn't part the others from their summary" {
  pages =
    "page A in zł gr\n1:?\ntotal 1:?\npage B\n2:5\ntotal ?:6\npage C\n3:0\ntotal ?:?\npage S\n"
  report = findings(pages + "plus page A\nplus page B\nplus page C\ntotal 6:10")
  expect report.contains("Line 11, page A: `? gr` is 4 gr.")
  expect report.contains("Line 15, page B: the total agrees with no reading")
  expect report.contains("\n1 discrepancy.")
}

test "a stray figure has to mend the summary along with all of its pages" {
  pages = "page A in zł gr\n1:5\ntotal ?:5\npage B\n2:0\ntotal 2:0\npage C\n3:0\ntotal ?:0\n"
  copies = pages + "page S\nplus page A\nplus page B = 2:1\nplus page C\n"
  expect findings(copies + "total 6:5").contains("\n1 discrepancy.")
  expect findings(copies + "total 7:5").contains("\n2 discrepancies.")
}

test "pages that can't agree are found out, though nothing bounds their blots" {
  pages =
    "page A in zł gr\n?:1\ntotal ? gr\npage B\n?:2\ntotal ? gr\npage S\nplus page A\nless page B\n"
  expect findings(pages + "total 0:29").contains("No discrepancies. 0 of")
  expect findings(pages + "total 0:3").contains("1 discrepancy. 0 of")
}

test "beside no ducats, a blot may hide what any day of its month would allow" {
  (total, said) = each(
    ("0:17", "`? zł` is 17 zł."),
    ("0:2¼", "`? zł` is 2 1/4 zł."),
    ("1:0", "would have to be 18."),
  )
  expect audited("page 1 in duk zł\n1766-02-?? 0:?\n1766-01-01 total {total}").contains(said)
}

test "a day that would give a blot a second reading keeps it open" {
  (date, filled) = each(("1766-02-??", 0), ("1766-02-10", 2))
  expect audited("page 1 in duk zł\n{date} 0:1?\n1766-01-01 0:1?\ntotal 1:15")
    .contains("{filled} of 2 unreadable figures filled")
}

// Gives the line of each discrepancy, with a * if it's the only wrong figure, and any corrected
// balance.
fn verdicts(pages: Str) -> Text {
  var words = List<Text>()
  for line in findings(pages).cut_text("Unreadable figures").0.lines() {
    if line.strip_prefix("  Line ") is some(rest) {
      words.push(
        if line.contains("wasn't checked") { "{rest.cut(',').0}?" } else { rest.cut(',').0 }
      )
    }

    if line.contains("only this figure is wrong") { words[words.size - 1].add("*") }
    if line.cut_text("without the errors is ").1 is some(sum) { words.push("to {sum}") }
  }

  words.join(" ")
}

test "a copy is only the right sum for a reading that the sums before it allow" {
  (second, third) = each(("brought", "brought"), ("plus page 1 =", "plus page 2 ="))
  start =
    "page 1 in zł gr\n10:0\ntotal 10:0\npage 2\n{second} ?:0\n1:0\ntotal 15:5\npage 3\n{third} "
  expect verdicts(start + "20:0\n1:0\ntotal 22:0") == "16 18 20 to 12 zł 0 gr."
  expect verdicts(start + "11:0\n1:0\ntotal 12:0") == "16*"

  // The wrong copy may then be a stray figure itself.
  expect verdicts(start + "20:0\n1:0\ntotal 16:5") == "16 18* to 12 zł 0 gr."
}

const blotted_copy = "page 1 in zł gr\n11:0\ntotal 11:5\npage 2\nbrought 1?:0\n1:0\n"

fn after_blotted_copy(lines: Str) -> Text {
  found = verdicts(blotted_copy + lines)
  if found != verdicts(blotted_copy.replace("brought", "plus page 1 =") + lines) { return "differ" }
  found
}

test after_blotted_copy {
  "total 12:0"                                        => "12*"
  "total 20:0\npage 3\nbrought 20:0\n1:0\ntotal 22:0" => "12 14 20"
  "total 1?:0\npage 3\nbrought 1?:0\ntotal 12:0"      => "12*"
  "total 1?:0\npage 3\nbrought 1?:0\ntotal 13:0"      => "12 14"
  "total 30:0"                                        => "12* 16"
  "total 1?:0\npage 3\nbrought 25:0"                  => "12* 18"
  "total 2?:0\npage 3\nbrought 25:0"                  => "12 14 18"
  "total 30:0\npage 3\nbrought 12:0"                  => "12* 16*"
  "total 30:0\npage 3\nbrought 15:0"                  => "12* 16 18"
}

test "two blotted copies are only both the right sums if their total allows both" {
  pages = "page A in zł gr\n11:0\ntotal 11:5\npage B\n12:0\ntotal 12:5\npage S\n"
  copies = pages + "plus page A = 1?:0\nplus page B = 1?:0\n"
  expect verdicts(copies + "total 23:0") == "12* 15*"
  expect verdicts(copies + "total 24:0") == "12* 15 18"
}

test "a wrong figure that an earlier sum rules out as the stray doesn't keep another from being it" {
  pages = "page A in zł gr\n1:0\ntotal ?:0\ntotal 1:5\npage B\n2:0\ntotal 3:5\npage S\n"
  expect verdicts(pages + "plus page A\nplus page B\ntotal 3:5") == "13 16* to 3 zł 0 gr."
}

test "a revalued total may be put right in whichever way the later sums allow" {
  // After the fall, 53 zł is brought as 1590 gr, and 2 duk 17 zł as 1515 gr.
  first = "page A in duk zł\n1765-01-01 53 zł\ntotal 0:15\npage B in gr\n10\ntotal 25\n"
  copies = "page S in gr\n1767-01-01 plus page A = ? gr\ntotal 1??? gr\nplus page B = 1?\ntotal "
  expect verdicts(first + copies + each("1600", "1525")) == "12* 15*"
  expect verdicts(first + copies + "1527") == "12* 15 19"
}

// Allows too few steps to find a reading of three blots, though enough to see that a sum is far
// out.
fn hurried(pages: Str) -> Text {
  allowance = Allowance { steps: 8, per_unknown: 0, for_pruning: 0 }
  write_within(ledger.parse(samples.polish + pages), allowance).text
}

// Its total goes on from 100 zł, and not from the 700 zł that's brought.
const misread_brought = "page 2\nbrought 700:0\n1?:0\n2?:0\n3?:0\ntotal 170:0\n"

test "nothing rests on whether a sum that isn't checked goes on from the right one" {
  pages =
    "page 1 in zł gr\n99:0\ntotal 100:0\n" + misread_brought + "page 3\nbrought\n?:0\ntotal 175:0"
  expect verdicts(pages) == "12 14* to 174 zł 0 gr."
  expect hurried(pages) == """
    Page   Adds up to  Written total  Result
    1      99 zł 0 gr    100 zł 0 gr  see line 12
    2               ?    170 zł 0 gr  see line 14
    3     175 zł 0 gr    175 zł 0 gr  agrees as filled

    Discrepancies
      Line 12, page 1: the total is 1 zł too high.
        It's written as 100 zł 0 gr, but the figures before it make 99 zł 0 gr.
        The error is carried on through page 3.
      Line 14, page 2: the sum brought forward is 600 zł too high.
        It's written as 700 zł 0 gr, but the figures before it make 100 zł 0 gr.

    Not checked
      Line 18, page 2: the total wasn't checked, as there are too many readings to try. A higher --effort may settle it.

    Unreadable figures
      Line 15, page 2: `1? zł` is left open, as there are too many readings to try. A higher --effort may settle it.
      Line 16, page 2: `2? zł` is left open, as there are too many readings to try. A higher --effort may settle it.
      Line 17, page 2: `3? zł` is left open, as there are too many readings to try. A higher --effort may settle it.
      Line 21, page 3: `? zł` is 5 zł.
        That rests on line 18, which a discrepancy puts in doubt.

    2 discrepancies. 1 sum not checked. 1 of 4 unreadable figures filled.

    """
}

test "an error isn't said to be carried on if an unchecked sum decides whether it's canceled" {
  pages = "page 1 in zł gr\n99:0\ntotal 100:0\n"
    + misread_brought
    + "page 3\nbrought 169:0\npage 4\nbrought"
  expect findings(pages).contains("as far as line 20") and findings(pages).contains("correction")
  expect not hurried(pages).contains("carried")
    and hurried(pages).contains("3 discrepancies. 1 sum not")
}

test "a later sum isn't checked if the unchecked one may be a stray figure that explains it" {
  pages = "page 1 in zł gr\n100:0\ntotal 100:0\n" + misread_brought + "page 3\nbrought 770:0"
  expect hurried(pages).contains("1 discrepancy. 2 sums not checked.")
}

test "a blotted copy isn't called the right sum while a sum that may rule that out is unchecked" {
  pages = blotted_copy + "1?:0\n2?:0\n3?:0\ntotal 85:0"
  expect verdicts(pages) == "12*"
  expect hurried(pages).contains("1 discrepancy. 2 sums not checked.")
  expect not hurried(pages).contains("right sum") and not hurried(pages).contains("carried")
}

test "a wrong copy of an unchecked total is a discrepancy, corrected to the total as it's written" {
  found = hurried("page 1 in zł gr\n1?:0\n2?:0\n3?:0\ntotal 70:0\npage 2\nbrought 71:0")
  expect reports.items(found, "Discrepancies")
    == ["Line 16, page 2: the sum brought forward is 1 zł too high."]
  expect reports.corrected_balance(found) == "70 zł 0 gr"
  expect found.contains("1 discrepancy. 1 sum not checked.")
}

test "a discrepancy says so if the search gave up on which pages it needs" {
  pages = "page A in zł gr\n1:5\ntotal ?:?\npage B\n2:?\ntotal ?:7\npage S\nplus page A\nplus page B\ntotal 3:13"
  book = ledger.parse(samples.polish + pages)
  expect not audited(pages).contains("gave up")
  expect write_within(book, Allowance { ..Allowance(1), for_pruning: 0 }).text.contains(
    "link them.\n    The search for more about it gave up, as there are too many readings to try."
  )
}

test "of many blotted copies, as many are the right sums as their total allows" {
  over = each(0..=48)
  var pages = "", copies = "page S\n"
  for page in 0..6 {
    pages.add("page {page} in zł gr\n11:0\ntotal 11:5\n")
    copies.add("plus page {page} = 1?:0\n")
  }

  // A copy that isn't the right sum can be up to 8 zł above it.
  found = findings(pages + copies + "total {66 + over}:0")
  expect found.count("only this figure is wrong") == 6 - over.ceil_div(8)
  expect found.contains("\n{6 + over.ceil_div(8)} discrepancies.")
}
