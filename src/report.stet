// Puts an audit into words.
part report_errors

import printf
import unicode
import ./accounts { Account, Blot, Check }
import ./audit { Allowance, Audit, Discrepancy, Effort }
import ./bases { Explanation, Slip }
import ./coinage { Coinage }
import ./columns { Column, in_brief, in_full }
import ./ledger { Ledger, Line }
import ./linear { Unknown, Values }
import ./ratio { Ratio }
import ./recoveries { Recoveries, Recovery }
import ./sums
import ./trail { Trail }

// `is_sound` says that every check was made, and none failed.
pub data Report { text: Text, is_sound: Bool }

pub fn write(book: Ledger, effort: Effort) -> Report { write_within(book, Allowance(effort)) }

pub fn write_within(book: Ledger, allowance: Allowance) -> Report {
  var draft = Draft {}
  accounts = sums.add_up(book)
  own_rates = bases.rates_in(book.coinage, accounts)
  for account in accounts {
    findings = audit.run(account, allowance)
    figures = recoveries.of(account, findings)
    draft.add(Audited {
      coins: book.coinage,
      own_rates,
      account,
      trail: trail.follow(account, findings, figures.values),
      recoveries: figures,
      audit: findings,
    })
  }

  is_sound = draft.discrepancies.is_empty() and draft.unchecked.is_empty()
  Report { text: draft.text(), is_sound }
}

// A heading line, and the lines that are indented below it.
type Item = List<Text>

// Each has the number of the line that it's about, since an account's pages may lie between
// another's.
type Listing = List<(Int, List<Text>)>

fn in_order(take listing: Listing) -> List<List<Text>> {
  listing.sort_by_int(((line_number, _)) => line_number)
  var items = List<List<Text>>()
  for (_, item) in take listing { items.push(item) }
  items
}

type Draft {
  rows: Listing = [(0, ["Page", "Adds up to", "Written total", "Result"])],
  discrepancies: Listing = [],
  corrections: Listing = [],
  unchecked: Listing = [],
  blots: Listing = [],
  filled_count: Size = 0,
}

type Audited {
  coins: read Coinage,
  own_rates: [Ratio],
  account: read Account,
  audit: Audit,
  recoveries: Recoveries,
  trail: Trail,
}

fn Draft.add(edit self, audited: Audited) {
  pages = audited.account.pages
  for at, row in take audited.page_rows() { @rows.push((pages[at].line_number, row)) }
  for found in audited.audit.discrepancies {
    @discrepancies.push((audited.line_of(found.last), audited.describe(found)))
  }

  if audited.correction() is some(line) {
    @corrections.push((pages[pages.size - 1].line_number, [line]))
  }

  for at in audited.audit.unchecked {
    heading = audited.heading(audited.account.checks[at])
    @unchecked.push((audited.line_of(at), ["{heading} wasn't checked, as {too_many_readings}"]))
  }

  for at, recovery in audited.recoveries.by_blot {
    blot = audited.account.blots[at]
    @blots.push((blot.line.number, audited.describe_blot(blot, recovery)))
    if recovery is :filled(_, _) { @filled_count += 1 }
  }
}

fn Draft.text(take self) -> Text {
  var summary = if @discrepancies.is_empty() {
    "No discrepancies."
  } else {
    "{@discrepancies.size.with_noun("discrepancy", "discrepancies")}."
  }

  if not @unchecked.is_empty() {
    summary += " {@unchecked.size.with_noun("sum")} not checked."
  }

  if not @blots.is_empty() {
    summary += " {@filled_count.with_commas()} of {@blots.size.with_noun("unreadable figure")} filled."
  }

  unicode.format_table(in_order(take @rows), [:left, :right, :right, :left])
    + section("Discrepancies", take @discrepancies)
    + section("Corrected balances", take @corrections)
    + section("Not checked", take @unchecked)
    + section("Unreadable figures", take @blots)
    + "\n{summary}\n"
}

fn section(title: Str, take items: Listing) -> Text {
  if items.is_empty() { return "" }
  var text = "\n{title}\n"
  for item in in_order(items) {
    for at, line in item {
      text.add("{if at == 0 { "  " } else { "    " }}{printf.replace_control_chars(line)}\n")
    }
  }

  text
}

fn Audited.page_rows(self) -> List<List<Text>> {
  (results, closings) = (@page_results(), @account.closings(@recoveries.values))
  mended = Set.of(@audit.discrepancies.filter_map(found => found.mended_at()))
  List.filled_by(@account.pages.size, at => {
    page = @account.pages[at]

    // A page that went on from the right sum is shown with that, and not with the stray figure.
    added = if page.total is some(check) and @audit.unsettled.has(check) {
      none
    } else if page.total is some(check) and not mended.has(check) {
      @account.checks[check].added.value.given(@recoveries.values).value()
    } else {
      closings[at]
    }

    sum = if added is some(value) { in_full(value, page.columns) } else { "?" }
    written = if page.total is some(check) { @as_written(@account.checks[check]) } else { "" }
    [page.name, sum, written, results[at]]
  })
}

// Each page gets the worst that can be said of it, so the worse results are put in last.
fn Audited.page_results(self) -> List<Text> {
  var results = List<Text>.filled(@account.pages.size, "agrees")
  var open = List<Size>()
  for check in @account.checks {
    excess = check.excess()
    if excess.value() is not none { continue }
    results[check.page] = "agrees as filled"
    if excess.given(@recoveries.values).value() is none { open.push(check.page) }
  }

  for page in open { results[page] = "can agree" }
  for at, page in @account.pages {
    if page.total is none { results[at] = "no total" }
  }

  for at in @audit.unchecked { results[@account.checks[at].page] = "not checked" }
  for found in reverse @audit.discrepancies {
    for check in found.checks {
      results[@account.checks[check].page] = "see line {@line_of(found.last)}"
    }
  }

  results
}

fn Audited.describe_blot(self, blot: Blot, recovery: Recovery) -> Item {
  about = if blot.line.description.is_empty() { "" } else { " ({blot.line.description})" }
  start = "{@place(blot.line, blot.page)}{about}: {@figure(blot)}"
  match recovery {
    :filled(value, doubts) => [Text("{start} is {value} {@coins.name(blot.term.unit)}.")]
      + doubts.map(
        check => "That rests on line {@line_of(check)}, which a discrepancy puts in doubt."
      )
    :ambiguous(one, another) => ["{start} is left open, as both {one} and {another} fit."]
    :disputed(check) => [
      "{start} is left open, because of the discrepancy on line {@line_of(check)}.",
    ]
    :uncovered => ["{start} is left open, as no total includes it."]
    :undecided => ["{start} is left open, as {too_many_readings}"]
  }
}

const too_many_readings = "there are too many readings to try. A higher --effort may settle it."

fn Audited.figure(self, blot: Blot) -> Text {
  "`{blot.term.figure.text} {@coins.name(blot.term.unit)}`"
}

fn Audited.as_written(self, check: Check) -> Text { check.amount().describe(@coins) }

fn Audited.line_of(self, check: Size) -> Int { @account.checks[check].line.number }

fn Audited.place(self, line: Line, page: Size) -> Text {
  "Line {line.number}, page {@account.pages[page].name}"
}

fn Audited.heading(self, check: Check) -> Text {
  subject: Text = match @gathered_page(check) {
    some(name) => "the sum from page {name}"
    none if check.line.kind is :brought => "the sum brought forward"
    none => "the total"
  }

  "{@place(check.line, check.page)}: {subject}"
}

// Returns the name of the page whose sum is copied, if the check is of a `plus` or a `less`.
fn Audited.gathered_page(self, check: Check) -> Str? {
  if check.line.kind is :brought { none } else { @account.pages[try check.copy_of].name }
}
