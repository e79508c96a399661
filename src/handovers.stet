// Passes a page's sum to the `brought`, `plus` or `less` line that takes it.
part of sums

// Returns the position in the account of the page whose sum the line takes.
fn Clerk.source_of(self, line: Line) -> Size? {
  source = try line.source
  @members.partition_point(member => member < source)
}

// Adds an earlier page's sum to the running one, or takes it away. If the line has a copy of the
// sum, that's checked, and it's the copy that counts.
fn Clerk.take_sum(edit self, source: Size, line: Line, page: Page) {
  // The page goes on from the copy as it's written, which counts once and with the line's sign.
  claim every values: Values {
    if succeeds and line.kind is not :brought and line.amount is not none {
      @account.checks.last() is some(made)
        and @running.value.at(values) == (old self).running.value.at(values).plus(
          if line.kind is :less {
            made.written.value.at(values).negated()
          } else {
            made.written.value.at(values)
          }
        )
    }
  }

  before = replace(edit @running, no_tally())
  handover = @carry(source, line, page)
  @account.pages[source].handover = @account.handovers.size
  @account.handovers.push(handover)
  if line.amount is some(written) {
    counts = @count_coins(written, line, page)
    @check(counts, line, page)
  }

  // Nothing comes before a `brought`.
  if line.kind is :brought { return }
  @account.has_summary = true
  if line.kind is :less { @running.negate() }
  sum = replace(edit @running, before)
  @running.absorb(sum)
}

// Makes an earlier page's sum the running one, on the date of the line that takes it.
fn Clerk.carry(edit self, source: Size, line: Line, to: Page) -> Handover {
  from = @book.pages[@members[source]]
  Ending { tally, total: total_coins } =
    @endings[source].take() else panic("a page's sum is only taken once")
  closing_columns = copy @account.pages[source].columns
  var coins = List<Coin>()
  for before in take closing_columns {
    if total_coins is none {
      // Only the smallest coin is converted, so the others need just be linked.
      _ = rates.allowed(edit @exchange, before.unit, to.smallest_coin(), line)
    } else {
      coins.push(Coin { after: rates.column_of(edit @exchange, before.unit, to, line), before })
    }
  }

  rate = rates.between(edit @exchange, from.smallest_coin(), to.smallest_coin(), line)
  handover = Handover {
    from: source,
    to: @account.pages.size,
    line_number: line.number,
    is_less: line.kind is :less,
    rate,
  }

  if total_coins is some(counts) {
    // The total's coins are valued afresh, so that a true copy agrees even if a rate has changed.
    @running = Tally { ..tallies.empty(to), sources: tally.sources }
    @add(counts, line, to)
    total = from.lines[from.lines.size - 1]
    for (unit, count) in counts {
      if from.columns.find(unit) is some(at) {
        coins[at].count = count
      } else {
        before = rates.column_of(edit @exchange, unit, from, total)
        coins.push(Coin { before, after: rates.column_of(edit @exchange, unit, to, line), count })
      }
    }

    change = revaluation.of(coins, total.amount?.is_negative == true)
    return Handover { ..handover, total: @running.value, counts, revaluation: change }
  }

  @running = if from.columns == to.columns { tally } else { @moved(tally, from, rate, line, to) }
  handover
}

// Returns the tally on a page with other columns. If the line has a copy of it, that's where it's
// first carried, so the columns that both pages have are kept as they stand.
fn Clerk.moved(edit self, sum: Tally, from: Page, rate: Ratio, line: Line, to: Page) -> Tally {
  var tally = Tally { ..tallies.empty(to), value: sum.value.times(rate), sources: sum.sources }
  var rest = copy tally.value
  if line.amount is not none {
    for at, unit in from.columns {
      position = to.columns.find(unit) else continue
      tally.by_column[position] = sum.by_column[at]
      rest.add_multiple(
        sum.by_column[at],
        rates.between(edit @exchange, unit, to.smallest_coin(), line).neg(),
      )
    }
  }

  tally.converted.push(rest)
  tally
}
