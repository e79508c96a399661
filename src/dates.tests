// Audits books whose dates lack their days or months, and compares them with the same books dated
// in full. The model compares dates as text, and shares nothing with the program.
import ./reports

// Days at the edges of months and years, where a rate is likeliest to be missed.
const days: List<Text> = [
  "1763-01-01", "1763-12-01", "1763-12-31", "1764-01-01", "1764-01-31", "1764-02-01", "1764-02-02",
  "1764-02-15", "1764-02-29", "1764-03-01", "1764-12-01", "1764-12-31", "1765-01-01", "1765-01-02",
]

table Form | kept: Size | ending: Str {
  full     | 10         | ""
  month    | 8          | "??"
  year     | 5          | "??-??"
}

// What the book gives of the day on which a line was really written.
data Dating { day: u8, form: Form }

fn Dating.real(self) -> Str { days[@day % days.size] }
fn Dating.legible(self) -> Str { @real()[..@form.kept] }
fn Dating.written(self) -> Text { "{@legible()}{@form.ending}" }

// A ducat is 18 zł and a złoty 30 gr, until a change makes them so many more. That may be none.
data Change { day: u8, is_ducat: Bool, more: Rise }
type Rise = Int where 0 <= it <= 2
type Changes = List<Change> where it.size <= 3

fn Change.start(self) -> Str { days[@day % days.size] }

fn distinct(changes: [Change]) -> List<Change> {
  Map.of(changes, change => ((change.day % days.size, change.is_ducat), change)).values()
}

fn coins(changes: [Change]) -> Text {
  var text = Text("unit duk\nunit zł\nunit gr\nrate 1 zł = 30 gr\nrate 1 duk = 18 zł\n")
  for change in distinct(changes) {
    rate = if change.is_ducat {
      "duk = {18 + change.more} zł"
    } else {
      "zł = {30 + change.more} gr"
    }

    text.add("rate 1 {rate} from {change.start()}\n")
  }

  text
}

fn rise(changes: [Change], is_ducat: Bool, day: Str) -> Int {
  begun = distinct(changes).filter(change => change.is_ducat == is_ducat and change.start() <= day)
  begun.max_by(change => change.start())?.more else 0
}

table Coin | word: Str {
  ducat    | "duk"
  zloty    | "zł"
  grosz    | "gr"
}

fn Coin.grosze(self, changes: [Change], day: Str) -> Int {
  zloty = 30 + rise(changes, false, day)
  match self {
    :ducat => zloty * (18 + rise(changes, true, day))
    :zloty => zloty
    :grosz => 1
  }
}

type Count = Int where 0 <= it <= 3

fn audited(text: Str) -> Text {
  reports.on(text).text catch e { "refused on line {e.number}" }
}

test "an entry is refused just when its worth depends on the day" (
  changes: Changes,
  dating: Dating,
  coin: Coin,
  count: Count,
) {
  // Every rate begins on one of `days`, which also has the first day of each month and year in it.
  worths = Set.of(
    days
      .filter(day => day.starts_with(dating.legible()))
      .map(day => count * coin.grosze(changes, day))
  )

  head = coins(changes) + "page 1 in gr\n{dating.written()} 0\n"
  found = audited(head + "{count} {coin.word}\ntotal {count * coin.grosze(changes, dating.real())}")
  if worths.size == 1 {
    expect found.ends_with("agrees\n\nNo discrepancies.\n")
  } else {
    expect found == "refused on line {head.count("\n") + 1}"
  }
}

table Style | columns: Str {
  grosze    | "gr"
  silver    | "zł gr"
  gold      | "duk zł"
}

// It has no count if that can't be read.
data Sum { count: Count?, coin: Coin }
data Row { dating: Dating?, sum: Sum, is_total: Bool }
type Rows = List<Row> where 1 <= it.size <= 2
type Verb = brought | plus | less

// Each page but the first takes the sum of the one before.
data Sheet { style: Style, dating: Dating, verb: Verb, copied: Sum?, rows: Rows }
type Sheets = List<Sheet> where 1 <= it.size <= 3

fn Sum.spell(self) -> Text { "{@count.map(count => "{count + 1}") else "?"} {@coin.word}" }

fn pages(sheets: [Sheet], date_of: fn(Dating) -> Text) -> Text {
  var text = ""
  for at, sheet in sheets {
    text.add("page {at} in {sheet.style.columns}\n{date_of(sheet.dating)} ")
    copied = sheet.copied?.spell() else ""
    if at == 0 {
      text.add("1 gr\n")
    } else if sheet.verb is :brought {
      text.add("brought {copied}\n")
    } else {
      text.add("{sheet.verb.name} page {at - 1} {if copied == "" { "" } else { "=" }} {copied}\n")
    }

    for row in sheet.rows {
      date = row.dating.map(dating => date_of(dating)) else ""
      text.add("{date} {if row.is_total { "total" } else { "" }} {row.sum.spell()}\n")
    }
  }

  text
}

test "a book that's audited gets the report that its real days would have" (
  changes: Changes,
  sheets: Sheets,
) {
  found = audited(coins(changes) + pages(sheets, dating => dating.written()))
  in_full = audited(coins(changes) + pages(sheets, dating => Text(dating.real())))
  is_steady = changes.all(change => change.more == 0)
  if is_steady or not found.starts_with("refused") { expect found == in_full }
}
