// Adds up the pages, and sets each written total, and each copy of a sum that's brought forward or
// gathered, against the figures that it was made from.
//
// A check starts from the last balance as it's *written*, as the clerk did. That's why an error
// that was carried on faithfully fails only the check where it began.
part blots, handovers, proofs/sums

import ./accounts { Account, Blot, Check, Handover, PageSum, are_linked, group_pages }
import ./amount { Amount, Term }
import ./ceiling { Ceiling }
import ./coinage { Exchange, Tariff, Unit }
import ./date { Date, may_be }
import ./exact { Fraction }
import ./figure { Gap }
import ./ledger { BadLine, Ledger, Line, Page }
import ./linear { Linear, Unknown, Values }
import ./rates
import ./ratio { Ratio }
import ./revaluation { Coin }
import ./tallies { Counts, Tally }

pub fn add_up(book: Ledger) -> List<Account> {
  claim if succeeds {
    every account in result { are_linked(account.checks) }
  }

  // An account's pages may lie between another's, so the first bad line may be in any of them.
  var accounts = List<Account>(), bad_lines = List<BadLine>()
  for members in group_pages(book.pages) {
    accounts.push(add_account(book, members) catch e {
      bad_lines.push(e)
      continue
    })
  }

  if bad_lines.min_by(bad => bad.number) is some(first) { fail first }
  accounts
}

// The grain isn't known until every amount has been converted. So the pages are first added as if
// each ? were whole, and added again if one needn't be.
fn add_account(book: Ledger, members: [Size]) -> Account {
  account = add_pages(book, members, members.map(_ => ratio.of(1)))
  grains = grains_of(account)
  if account.blots.any(
    blot => blot.term.figure.is_lone_mark() and not grains[blot.page].is_whole()
  ) {
    return add_pages(book, members, grains)
  }

  account
}

fn add_pages(book: Ledger, members: [Size], grains: [Ratio]) -> Account {
  var clerk = Clerk { exchange: Exchange(book.coinage), book, members, grains }
  for at in members { clerk.add_page(book.pages[at]) }
  take clerk.account
}

// How far the adding of a page has got.
data Progress {
  running: Tally,
  // The last line's coins, if it's a total.
  total: Counts? = none,
  unwritten: Unwritten,
}

// Goes through one account, line by line. `members` has the positions of its pages in the book.
type Clerk {
  exchange: Exchange,
  book: read Ledger,
  members: [Size],
  // For each page, the grain in which to read a lone ?.
  grains: [Ratio],
  account: Account = Account {},
  // The grain of what's been seen so far on this page.
  page_grain: Ratio = ratio.of(1),
  // Each finished page's, until its sum is taken.
  endings: List<Progress?> = [],
}
  claim are_linked(@account.checks)

fn Clerk.add_page(edit self, page: Page) {
  var progress = Progress {
    running: tallies.empty(page),
    unwritten: Unwritten { first_own: @account.gaps.size },
  }

  for line in page.lines { @add_line(edit progress, line, page) }
  @close_page(progress, page)
}

fn Clerk.add_line(edit self, edit progress: Progress, line: Line, page: Page) {
  progress.total = none
  if @source_of(line) is some(source) { return @take_sum(edit progress, source, line, page) }
  written = line.amount else fail BadLine {
    number: line.number,
    message: "there's no earlier page to bring a sum from",
  }

  counts = @count_coins(written, line, page)
  if line.kind is :total {
    @check(edit progress.running, counts, line, page)
    progress.total = counts
    progress.unwritten.clear()
  } else {
    @add(edit progress.running, counts, line, page)
  }
}

fn Clerk.close_page(edit self, take progress: Progress, page: Page) {
  closing_columns = rates.page_columns(edit @exchange, page, page.lines[page.lines.size - 1])
  for column in closing_columns { @refine_grain(column.weight) }
  @account.pages.push(PageSum {
    name: page.name,
    line_number: page.line_number,
    columns: closing_columns,
    total: if progress.total is none { none } else { @account.checks.size - 1 },
    closing: progress.unwritten.left_out_of(progress.running.value, @account.gaps.size),
    on_top: progress.unwritten.handovers,
    grain: replace(edit @page_grain, ratio.of(1)),
  })

  @endings.push(progress)
}

// What these coins are worth by a tariff.
spec fn exact_worth(counts: [(Unit, Linear)], tariff: Tariff, values: Values) -> Fraction {
  (unit, count) = counts.last() else return exact.whole(0)
  exact_worth(counts[..counts.size - 1], tariff, values)
    .plus(count.at(values).times(tariff.worth(unit)))
}

// Says that a sum in one coin is worth just as much as these coins, whatever the blots hide.
spec fn is_worth(sum: Linear, unit: Unit, counts: [(Unit, Linear)], tariff: Tariff) -> Bool {
  every values: Values {
    sum.at(values).times(tariff.worth(unit)) == exact_worth(counts, tariff, values)
  }
}

fn Clerk.check(edit self, edit running: Tally, counts: Counts, line: Line, page: Page) {
  // The balance is set against the running sum, which then starts afresh from what's written. So no
  // earlier error can reach the next check.
  claim every day: Date? {
    if succeeds
        and may_be(line.date, day)
        and (old self).exchange.coins.tariff(day) returns tariff {
      is_worth(running.value, page.smallest_coin(), counts, tariff)
    }
  }

  claim if succeeds {
    @account.checks.last() is some(made)
      and identical(made.added, old running)
      and identical(made.written, running)
  }

  added = replace(edit running, tallies.empty(page))
  value = @convert(counts, line, page)
  prove every values: Values { exact.whole(0).plus(value.at(values)) == value.at(values) }

  running.add(value, counts, page)
  running.sources.push(@account.checks.size)
  layout = rates.page_columns(edit @exchange, page, line)
  own_layout = rates.own_columns(edit @exchange, counts, page, line)
  copy_of = @source_of(line)
  for source in added.sources { @account.checks[source].next = @account.checks.size }
  @account.checks.push(Check {
    line,
    page: @account.pages.size,
    columns: layout,
    own_columns: own_layout,
    written: running,
    added,
    copy_of,
  })
}

// Returns what the coins are worth in the page's smallest.
fn Clerk.convert(edit self, counts: Counts, line: Line, page: Page) -> Linear {
  // An amount is converted exactly, at the rates of its own line's date, whichever day that means.
  claim every day: Date? {
    if succeeds
        and may_be(line.date, day)
        and (old self).exchange.coins.tariff(day) returns tariff {
      is_worth(result, page.smallest_coin(), counts, tariff)
    }
  }

  smallest = page.smallest_coin()
  var value = linear.zero()
  prove every tariff: Tariff { is_worth(value, smallest, counts[..0], tariff) } by {
    exact.identities(tariff.worth(smallest))
  }

  for at, (unit, count) in counts {
    // The coins so far have their right worth on every day that the line's date may be.
    invariant every day: Date? {
      if may_be(line.date, day) and @exchange.coins.tariff(day) returns tariff {
        is_worth(value, smallest, counts[..at], tariff)
      }
    }

    // None of a coin is worth nothing, even if its rate depends on the day.
    if line.date?.is_one_day() == false and count == linear.zero() {
      // Without this step, the next one takes a long search.
      prove every values: Values { counts[at].1.at(values) == exact.whole(0) }

      for allowed in rates.allowed(edit @exchange, unit, smallest, line) { @refine_grain(allowed) }
      prove every tariff: Tariff {
        if is_worth(value, smallest, counts[..at], tariff) {
          is_worth(value, smallest, counts[..at + 1], tariff)
        }
      } by {
        no_more_coins(value, smallest, counts[..at + 1], tariff)
      }

      continue
    }

    rate = rates.between(edit @exchange, unit, smallest, line)
    spec before = value
    value.add_multiple(count, rate)
    prove every day: Date? {
      if may_be(line.date, day) and @exchange.coins.tariff(day) returns tariff {
        is_worth(value, smallest, counts[..at + 1], tariff)
      }
    } by {
      if @exchange.coins.tariff(day) returns tariff {
        one_more_coin(before, value, smallest, counts[..at + 1], rate, tariff)
      }
    }

    @refine_grain(rate)
    if not count.constant.is_whole() { @refine_grain(count.constant.mul(rate)) }
  }

  value
}

fn Clerk.add(edit self, edit running: Tally, counts: Counts, line: Line, page: Page) {
  claim every values: Values, day: Date? {
    if succeeds
        and may_be(line.date, day)
        and (old self).exchange.coins.tariff(day) returns tariff {
      coin = tariff.worth(page.smallest_coin())
      running.value.at(values).times(coin)
        == (old running).value.at(values).times(coin).plus(exact_worth(counts, tariff, values))
    }
  }

  value = @convert(counts, line, page)
  spec added = value
  running.add(value, counts, page)
  prove every values: Values, coin: Fraction {
    running.value.at(values).times(coin)
      == (old running).value.at(values).times(coin).plus(added.at(values).times(coin))
  } by {
    exact.distributes((old running).value.at(values), added.at(values), coin)
  }
}

fn Clerk.count_coins(edit self, written: Amount, line: Line, page: Page) -> Counts {
  var counts = Counts()
  for term in written.terms {
    value = if term.figure.gaps.is_empty() {
      linear.of(term.figure.legible)
    } else {
      @add_blot(term, written, line, page)
    }

    counts.push((term.unit, if written.is_negative { value.times(ratio.of(-1)) } else { value }))
  }

  counts
}
