// Passes a page's sum to the `brought`, `plus` or `less` line that takes it.
part of sums

// The sums that a page has taken since its last total without anyone writing them down. They're
// kept out of its closing sum, for the reason that `PageSum.on_top` gives.
data Unwritten {
  handovers: List<Size> = [],
  // What they've added to the running sum, apart from their unknowns.
  constant: Ratio = ratio.of(0),
  // Their unknowns all come before this, the first of the page's own.
  first_own: Unknown,
}

fn Unwritten.add(edit self, handover: Size, sum: Linear) {
  @handovers.push(handover)
  @constant = @constant.add(sum.constant)
}

fn Unwritten.clear(edit self) {
  @handovers.clear()
  @constant = ratio.of(0)
}

// Returns a page's running sum without these sums. Its own unknowns stop before `end`.
fn Unwritten.left_out_of(self, running: Linear, end: Size) -> Linear {
  if @handovers.is_empty() { return running }
  var own = linear.of(running.constant.sub(@constant))
  for unknown in @first_own..end { own.add_unknown(unknown, running.factor_of(unknown)) }
  own
}

// Returns the position in the account of the page whose sum the line takes.
fn Clerk.source_of(self, line: Line) -> Size? {
  source = try line.source
  @members.partition_point(member => member < source)
}

// Adds an earlier page's sum to the running one, or takes it away. If the line has a copy of the
// sum, that's checked, and it's the copy that counts.
fn Clerk.take_sum(edit self, edit progress: Progress, source: Size, line: Line, page: Page) {
  // The page goes on from the copy as it's written, which counts once and with the line's sign.
  claim every values: Values {
    if succeeds and line.kind is not :brought and line.amount is not none {
      @account.checks.last() is some(made)
        and progress.running.value.at(values) == (old progress).running.value.at(values).plus(
          if line.kind is :less {
            made.written.value.at(values).negated()
          } else {
            made.written.value.at(values)
          }
        )
    }
  }

  var (handover, sum) = @carry(source, line, page)
  at = @account.handovers.size
  @account.pages[source].handover = at
  @account.handovers.push(handover)
  if line.amount is some(written) {
    counts = @count_coins(written, line, page)
    @check(edit sum, counts, line, page)
  }

  if line.kind is :less { sum.negate() }
  if line.amount is none { progress.unwritten.add(at, sum.value) }
  if line.kind is :brought {
    progress.running = sum  // Nothing comes before a `brought`.
  } else {
    @account.has_summary = true
    progress.running.absorb(sum)
  }
}

// Returns how an earlier page's sum passes to this one, and what it is on the line that takes it.
fn Clerk.carry(edit self, source: Size, line: Line, to: Page) -> (Handover, Tally) {
  from = @book.pages[@members[source]]
  Progress { running: tally, total: total_coins, .. } =
    @endings[source].take() else panic("a page's sum is only taken once")
  closing_columns = copy @account.pages[source].columns
  var coins = List<Coin>()
  for before in take closing_columns {
    if total_coins is none {
      // Only the smallest coin is converted, so the others need just be linked.
      _ = rates.allowed(edit @exchange, before.unit, to.smallest_coin(), line)
    } else {
      coins.push(Coin { after: rates.column_of(edit @exchange, before.unit, to, line), before })
    }
  }

  rate = rates.between(edit @exchange, from.smallest_coin(), to.smallest_coin(), line)
  handover = Handover {
    from: source,
    to: @account.pages.size,
    line_number: line.number,
    is_less: line.kind is :less,
    rate,
  }

  if total_coins is some(counts) {
    // The total's coins are valued afresh, so that a true copy agrees even if a rate has changed.
    var sum = Tally { ..tallies.empty(to), sources: tally.sources }
    @add(edit sum, counts, line, to)
    total = from.lines[from.lines.size - 1]
    for (unit, count) in counts {
      if from.columns.find(unit) is some(at) {
        coins[at].count = count
      } else {
        before = rates.column_of(edit @exchange, unit, from, total)
        coins.push(Coin { before, after: rates.column_of(edit @exchange, unit, to, line), count })
      }
    }

    change = revaluation.of(coins, total.amount?.is_negative == true)
    return (Handover { ..handover, total: sum.value, counts, revaluation: change }, sum)
  }

  (handover, if from.columns == to.columns { tally } else { @moved(tally, from, rate, line, to) })
}

// Returns the tally on a page with other columns. If the line has a copy of it, that's where it's
// first carried, so the columns that both pages have are kept as they stand.
fn Clerk.moved(edit self, sum: Tally, from: Page, rate: Ratio, line: Line, to: Page) -> Tally {
  var tally = Tally { ..tallies.empty(to), value: sum.value.times(rate), sources: sum.sources }
  var rest = copy tally.value
  if line.amount is not none {
    for at, unit in from.columns {
      position = to.columns.find(unit) else continue
      tally.by_column[position] = sum.by_column[at]
      weight = rates.between(edit @exchange, unit, to.smallest_coin(), line)
      rest.add_multiple(sum.by_column[at], weight.neg())
    }
  }

  tally.converted.push(rest)
  tally
}
