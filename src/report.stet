// Puts an audit into words.
import printf
import unicode
import ./audit { Audit, Discrepancy }
import ./coinage { Coinage }
import ./columns { in_brief, in_full }
import ./ledger { Ledger }
import ./sums { Account, Check }

// `is_sound` says that every check was made, and none failed.
pub data Report { text: Text, is_sound: Bool }

pub fn write(book: Ledger) -> Report {
  var draft = Draft {}
  for account in sums.add_up(book) {
    draft.add(Audited { coins: book.coinage, account, audit: audit.run(account) })
  }

  Report {
    text: draft.text(),
    is_sound: draft.discrepancies.is_empty() and draft.unchecked.is_empty(),
  }
}

// A heading line, and the lines that are indented below it.
type Item = List<Text>

type Draft {
  rows: List<List<Text>> = [["Page", "Adds up to", "Written total", "Result"]],
  discrepancies: List<Item> = [],
  unchecked: List<Item> = [],
}

type Audited { coins: read Coinage, account: read Account, audit: Audit }

fn Draft.add(edit self, audited: Audited) {
  @rows.append(audited.page_rows())
  for found in audited.audit.discrepancies { @discrepancies.push(audited.describe(found)) }
  for at in audited.audit.unchecked {
    check = audited.account.checks[at]
    @unchecked.push(["{audited.place(check)}: {subject(check)} rests on an unreadable figure."])
  }
}

fn Draft.text(self) -> Text {
  var summary = if @discrepancies.is_empty() {
    "No discrepancies."
  } else {
    "{@discrepancies.size.with_noun("discrepancy", "discrepancies")}."
  }

  if not @unchecked.is_empty() {
    summary += " {@unchecked.size.with_noun("sum")} not checked."
  }

  unicode.format_table(@rows, [:left, :right, :right, :left])
    + section("Discrepancies", @discrepancies)
    + section("Not checked", @unchecked)
    + "\n{summary}\n"
}

fn section(title: Str, items: [Item]) -> Text {
  if items.is_empty() { return "" }
  var text = "\n{title}\n"
  for item in items {
    for at, line in item {
      text.add("{if at == 0 { "  " } else { "    " }}{printf.replace_control_chars(line)}\n")
    }
  }

  text
}

fn Audited.page_rows(self) -> List<List<Text>> {
  results = @page_results()
  List.filled_by(@account.pages.size, at => {
    page = @account.pages[at]
    sum = if page.sum.value() is some(value) { in_full(value, page.columns) } else { "?" }
    written = if page.total is some(check) { @as_written(@account.checks[check]) } else { "" }
    [page.name, sum, written, results[at]]
  })
}

fn Audited.page_results(self) -> List<Text> {
  var results =
    @account.pages.map(page => if page.total is none { Text("no total") } else { "agrees" })
  for at in @audit.unchecked { results[@account.checks[at].page] = "not checked" }
  for found in reverse @audit.discrepancies {
    check = @account.checks[found.check]
    results[check.page] = "see line {check.line.number}"
  }

  results
}

fn Audited.as_written(self, check: Check) -> Text {
  (check.line.amount else panic("only a line with an amount is checked")).describe(@coins)
}

fn Audited.place(self, check: Check) -> Text {
  "Line {check.line.number}, page {@account.pages[check.page].name}"
}

fn subject(check: Check) -> Str {
  if check.line.kind is :brought { "the sum brought forward" } else { "the total" }
}

fn Audited.describe(self, found: Discrepancy) -> Item {
  check = @account.checks[found.check]
  direction = if found.excess.sign() > 0 { "high" } else { "low" }
  [
    "{@place(check)}: {subject(check)} is {in_brief(found.excess.abs(), check.columns)} too {direction}.",
    "It's written as {@as_written(check)}, and should be {in_full(check.added.value.constant, check.columns)}.",
  ]
}
