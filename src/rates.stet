// The rates and the columns that are in force on a line's date. A line is refused if it needs a
// rate that the book doesn't give for certain.
import ./coinage { Exchange, Unit }
import ./columns { Column }
import ./date { Date, may_be }
import ./ledger { BadLine, Line, Page }
import ./ratio { Ratio }
import ./tallies { Counts }

// Returns how many of `to` make one `from`, on the line's date.
pub fn between(edit exchange: Exchange, from: Unit, to: Unit, line: Line) -> Ratio {
  claim identical(exchange.coins, (old exchange).coins)
  claim every day: Date? {
    if succeeds and may_be(line.date, day) and exchange.coins.tariff(day) returns tariff {
      result.value().times(tariff.worth(to)) == tariff.worth(from)
    }
  }

  found = exchange.rate(from, to, line.date) catch e { fail circle(exchange, e.unit, line) }
  found else {
    candidates = allowed_or_none(edit exchange, from, to, line)
    fail no_rate(exchange, from, to, line, candidates)
  }
}

// Returns each rate that the line's date allows.
pub fn allowed(edit exchange: Exchange, from: Unit, to: Unit, line: Line) -> List<Ratio> {
  claim identical(exchange.coins, (old exchange).coins)

  found = allowed_or_none(edit exchange, from, to, line)
  found.map(rate => rate else fail no_rate(exchange, from, to, line, found))
}

fn allowed_or_none(edit exchange: Exchange, from: Unit, to: Unit, line: Line) -> List<Ratio?> {
  exchange.rates(from, to, line.date) catch e { fail circle(exchange, e.unit, line) }
}

fn circle(exchange: Exchange, unit: Unit, line: Line) -> BadLine {
  message = "the rates for `{exchange.coins.name(unit)}` go round in a circle {when(line)}"
  BadLine { number: line.number, message }
}

// `found` has the rates that the line's date allows.
fn no_rate(exchange: Exchange, from: Unit, to: Unit, line: Line, found: [Ratio?]) -> BadLine {
  reason = if found.size > 1 { " for certain, as it depends on the day" } else { "" }
  coins = exchange.coins
  message = "no rate links `{coins.name(from)}` to `{coins.name(to)}` {when(line)}{reason}"
  BadLine { number: line.number, message }
}

fn when(line: Line) -> Text {
  if line.date is some(day) { "on {day}" } else { "on a line that has no date" }
}

pub fn column_of(edit exchange: Exchange, unit: Unit, page: Page, line: Line) -> Column {
  Column {
    unit,
    name: exchange.coins.name(unit),
    weight: between(edit exchange, unit, page.smallest_coin(), line),
  }
}

pub fn page_columns(edit exchange: Exchange, page: Page, line: Line) -> List<Column> {
  var found = List<Column>()
  for unit in page.columns {
    column = column_of(edit exchange, unit, page, line)
    if found.last() is some(before) and not column.weight.is_below(before.weight) {
      fail BadLine {
        number: page.line_number,
        message: "columns go from the largest coin to the smallest, but `{before.name}` isn't worth more than `{column.name}`",
      }
    }

    found.push(column)
  }

  found
}

// Returns a balance's coins, and those of its page's columns that are smaller than its largest.
pub fn own_columns(
  edit exchange: Exchange,
  counts: Counts,
  page: Page,
  line: Line,
) -> List<Column> {
  var units = counts.map(((unit, _)) => unit), found = List<Column>()
  for unit in page.columns { units.push_unique(unit) }
  for unit in units { found.push(column_of(edit exchange, unit, page, line)) }
  found.sort_with((a, b) => b.weight.is_below(a.weight))
  largest = found.find_where(column => counts.any(((unit, _)) => unit == column.unit))
    else panic("a balance has a coin")
  found.split_off(largest)
}
