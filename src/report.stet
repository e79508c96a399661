// Puts an audit into words.
import printf
import unicode
import ./audit { Audit, Discrepancy }
import ./bases { Explanation, Slip }
import ./coinage { Coinage }
import ./columns { Column, in_brief, in_full }
import ./ledger { Ledger }
import ./ratio { Ratio }
import ./sums { Account, Check }
import ./trail { Trail }

// `is_sound` says that every check was made, and none failed.
pub data Report { text: Text, is_sound: Bool }

pub fn write(book: Ledger) -> Report {
  var draft = Draft {}
  quoted_rates = book.coinage.quoted_rates()
  for account in sums.add_up(book) {
    findings = audit.run(account)
    errors = trail.follow(account, findings.discrepancies)
    draft.add(Audited {
      coins: book.coinage,
      quoted_rates,
      account,
      audit: findings,
      trail: errors,
    })
  }

  Report {
    text: draft.text(),
    is_sound: draft.discrepancies.is_empty() and draft.unchecked.is_empty(),
  }
}

// A heading line, and the lines that are indented below it.
type Item = List<Text>

type Draft {
  rows: List<List<Text>> = [["Page", "Adds up to", "Written total", "Result"]],
  discrepancies: List<Item> = [],
  corrections: List<Item> = [],
  unchecked: List<Item> = [],
}

type Audited {
  coins: read Coinage,
  quoted_rates: [Ratio],
  account: read Account,
  audit: Audit,
  trail: Trail,
}

fn Draft.add(edit self, audited: Audited) {
  @rows.append(audited.page_rows())
  for found in audited.audit.discrepancies { @discrepancies.push(audited.describe(found)) }
  if audited.correction() is some(line) { @corrections.push([line]) }
  for at in audited.audit.unchecked {
    check = audited.account.checks[at]
    @unchecked.push(["{audited.place(check)}: {subject(check)} rests on an unreadable figure."])
  }
}

fn Draft.text(self) -> Text {
  var summary = if @discrepancies.is_empty() {
    "No discrepancies."
  } else {
    "{@discrepancies.size.with_noun("discrepancy", "discrepancies")}."
  }

  if not @unchecked.is_empty() {
    summary += " {@unchecked.size.with_noun("sum")} not checked."
  }

  unicode.format_table(@rows, [:left, :right, :right, :left])
    + section("Discrepancies", @discrepancies)
    + section("Corrected balances", @corrections)
    + section("Not checked", @unchecked)
    + "\n{summary}\n"
}

fn section(title: Str, items: [Item]) -> Text {
  if items.is_empty() { return "" }
  var text = "\n{title}\n"
  for item in items {
    for at, line in item {
      text.add("{if at == 0 { "  " } else { "    " }}{printf.replace_control_chars(line)}\n")
    }
  }

  text
}

fn Audited.page_rows(self) -> List<List<Text>> {
  results = @page_results()
  mended = Set.of(@audit.discrepancies.filter_map(found => found.mended_at))
  List.filled_by(@account.pages.size, at => {
    page = @account.pages[at]

    // A page that went on from the right sum is shown with that, and not with the stray figure.
    added = if page.total is some(check) and mended.has(check) { page.closing } else { page.sum }
    sum = if added.value() is some(value) { in_full(value, page.columns) } else { "?" }
    written = if page.total is some(check) { @as_written(@account.checks[check]) } else { "" }
    [page.name, sum, written, results[at]]
  })
}

fn Audited.page_results(self) -> List<Text> {
  var results =
    @account.pages.map(page => if page.total is none { Text("no total") } else { "agrees" })
  for at in @audit.unchecked { results[@account.checks[at].page] = "not checked" }
  for found in reverse @audit.discrepancies {
    check = @account.checks[found.check]
    results[check.page] = "see line {check.line.number}"
  }

  results
}

fn Audited.as_written(self, check: Check) -> Text {
  (check.line.amount else panic("only a line with an amount is checked")).describe(@coins)
}

fn Audited.place(self, check: Check) -> Text {
  "Line {check.line.number}, page {@account.pages[check.page].name}"
}

fn subject(check: Check) -> Str {
  if check.line.kind is :brought { "the sum brought forward" } else { "the total" }
}

fn Audited.describe(self, found: Discrepancy) -> Item {
  check = @account.checks[found.check]
  direction = if found.excess.sign() > 0 { "high" } else { "low" }
  [
    "{@place(check)}: {subject(check)} is {in_brief(found.excess.abs(), check.columns)} too {direction}.",
    "It's written as {@as_written(check)}, and should be {in_full(check.added.value.constant, check.columns)}.",
  ]
    + @explanations(check).map(one => describe_explanation(one, check.columns))
    + @aftermath(found)
}

fn Audited.explanations(self, check: Check) -> List<Explanation> {
  // Nothing is carried in a balance that's in other coins, or in one that's only copied.
  if @is_copy(check) or not check.written.converted.is_empty() { return [] }
  added = check.added.column_sums(check.columns) else return []
  written = check.written.column_sums(check.columns) else return []
  bases.explain(check.columns, added, written, @quoted_rates)
}

fn Audited.is_copy(self, check: Check) -> Bool {
  if check.line.kind is not :brought { return false }
  previous = @account.pages[check.page - 1]
  previous.total is not none
    and previous.columns.map(column => column.unit) == check.columns.map(column => column.unit)
}

fn describe_explanation(explanation: Explanation, page: [Column]) -> Text {
  match explanation {
    :carried(slips) =>
      "Carrying {slips.map(slip => describe_slip(slip, page)).join(" and ")} would explain it."
    :by_chance(slip) => "Carrying {describe_slip(slip, page)} would explain it, but that's an unusual base, and may be chance."
    :rate_change_ignored =>
      "The columns add up as they stand, so ignoring a change of rate would explain it."
  }
}

fn describe_slip(slip: Slip, page: [Column]) -> Text {
  "{slip.used} {page[slip.column].name} to the {page[slip.column - 1].name} (not {slip.right})"
}

// Says what became of an error.
fn Audited.aftermath(self, found: Discrepancy) -> List<Text> {
  if found.mended_at is some(at) {
    return [
      "Line {@account.checks[at].line.number} goes on from the right sum, so only this figure is wrong.",
    ]
  }

  if @trail.cancellation_after(found.check - 1) == found.check {
    return ["This cancels what was being carried in error, so it may be the clerk's correction."]
  }

  if @trail.cancellation_after(found.check) is some(at) {
    return ["The error is carried on as far as line {@account.checks[at].line.number}."]
  }

  last_page = @account.pages.size - 1
  if @account.checks[found.check].page == last_page { return [] }
  ["The error is carried on through page {@account.pages[last_page].name}."]
}

fn Audited.correction(self) -> Text? {
  if @trail.closing_excess.is_zero() { return none }
  page = try @account.pages.last()
  closing = try page.closing.value()
  corrected = in_full(closing.sub(@trail.closing_excess), page.columns)
  "Page {page.name} closes at {in_full(closing, page.columns)}, which without the errors is {corrected}."
}
