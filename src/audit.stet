// Decides which of an account's checks hold, and what that says about its unreadable figures.
//
// An unreadable balance ties the check that ends in it to the one that starts from it, so the
// checks are solved in runs. Where a run can't hold, the fewest neighboring checks that contradict
// each other are a discrepancy, and the rest of the run is solved without them.
import ./deduce { Deduction }
import ./interval { Interval }
import ./linear { Linear, Values }
import ./ratio { Ratio }
import ./revaluation { Conditions, Guess }
import ./search { Budget, OutOfSteps, Ranges }
import ./sums { Account }

// How many times the usual number of steps a search may take.
pub type Effort = Int where 1 <= it <= 1_000_000

// The checks from `first` to `last` can't all hold.
pub data Discrepancy {
  first: Size,
  last: Size,
  // What the checks before the last one make of its unknowns.
  assumed: Values,
  // By how much the last one's balance is then over, unless that's still unknown.
  excess: Ratio?,
  // A later check that fails only because it starts from this balance. The error then went no
  // further than this one figure, and that check isn't a discrepancy of its own.
  mended_at: Size? = none,
}

// The checks from `start` up to `end` can all hold.
pub data Solved { start: Size, end: Size, deduction: Deduction }

// Each check is in just one of these three, which are in order. A discrepancy reaches as far as
// the check that mends it.
pub data Audit {
  solved: List<Solved> = [],
  discrepancies: List<Discrepancy> = [],
  // The checks for which the search ran out of steps.
  unchecked: List<Size> = [],
}

pub fn Discrepancy.end(self) -> Size { (@mended_at else @last) + 1 }

pub fn run(account: Account, effort: Effort) -> Audit {
  var auditor = Auditor { account, effort, excesses: account.checks.map(check => check.excess()) }
  for unknown, gap in account.gaps {
    auditor.limits[unknown] = Interval { low: gap.low, high: gap.high }
  }

  var start = 0
  for at, check in account.checks {
    if check.written.value.value() is none and at + 1 < account.checks.size { continue }
    auditor.resolve(start, at + 1)
    start = at + 1
  }

  take auditor.audit
}

type Auditor {
  account: read Account,
  effort: Effort,
  excesses: List<Linear>,
  limits: Ranges = Map(),
  audit: Audit = Audit {},
}

fn Auditor.resolve(edit self, start: Size, end: Size) {
  var from = start
  while from < end {
    last = @first_failure(from, end) else return @solve(from, end)
    first = last - shortest(last - from, count => @contradict(last - count, last + 1))
    @resolve(from, first)
    @add_discrepancy(from, first, last)
    from = last + 1
  }
}

// Returns the first check that can't hold along with those from `start` up to it.
fn Auditor.first_failure(self, start: Size, end: Size) -> Size? {
  var size = 1
  while not @contradict(start, start + size) {
    if start + size == end { return none }
    size = min(size * 2, end - start)
  }

  start + shortest(size - 1, count => @contradict(start, start + count + 1))
}

// Returns the least count that's enough, given that `most` is. It works up from 0, since the answer
// is usually small and a large count is slow to try.
fn shortest(most: Size, is_enough: fn(Size) -> Bool) -> Size {
  var low = 0, high = most
  while low < high {
    count = min(2 * low, (low + high) / 2)
    if is_enough(count) { high = count } else { low = count + 1 }
  }

  high
}

// Is true only if it was shown that these checks can't all hold.
fn Auditor.contradict(self, start: Size, end: Size) -> Bool {
  @can_hold(@excesses[start..end], @limits) == false
}

fn Auditor.can_hold(self, excesses: [Linear], limits: Ranges) -> Bool? {
  var budget = @budget(excesses)
  some(deduce.can_hold(excesses, limits, edit budget)) catch OutOfSteps(_) { none }
}

// The usual budget is a second or two of work, and a little more for each unknown.
fn Auditor.budget(self, excesses: [Linear]) -> Budget {
  Budget { steps: @effort * (5_000_000 + 1000 * excesses.sum(excess => excess.factors.size)) }
}

// Returns none if the search runs out of steps.
fn Auditor.deduction(self, start: Size, end: Size) -> Deduction? {
  excesses = @excesses[start..end]
  var budget = @budget(excesses)
  deduce.deduce(excesses, @limits, edit budget) catch OutOfSteps(_) { none }
}

fn Auditor.solve(edit self, start: Size, end: Size) {
  if @deduction(start, end) is some(deduction) {
    @audit.solved.push(Solved { start, end, deduction })
  } else {
    for at in start..end { @audit.unchecked.push(at) }
  }
}

// `from` is where the checks begin that may have something to say about the last one.
fn Auditor.add_discrepancy(edit self, from: Size, first: Size, last: Size) {
  if @audit.discrepancies.last() is some(previous) and @is_same_error(previous, first, last) {
    @audit.discrepancies[@audit.discrepancies.size - 1].mended_at = last
    return
  }

  var assumed = Values()
  if from < last and @deduction(from, last) is some(earlier) { assumed = earlier.settled }
  assumed.retain((unknown, _) => @excesses[last].factors.has(unknown))
  excess = @excesses[last].given(assumed).value()
  @audit.discrepancies.push(Discrepancy { first, last, assumed, excess })
}

// Says whether these checks come straight after the discrepancy, and both can hold once the balance
// between them is ignored.
fn Auditor.is_same_error(self, previous: Discrepancy, first: Size, last: Size) -> Bool {
  if previous.last + 1 != first { return false }
  handovers = @account.handovers[@account.checks[previous.last].page..@account.checks[first].page]
  for guess in Guess.all {
    var conditions = Conditions { first: @account.gaps.size }
    var joined = @error_reaching(first, guess, edit conditions)
    joined.add_multiple(@excesses[first], ratio.of(1))
    excesses = @excesses[previous.first..previous.last]
      + conditions.sums
      + [joined]
      + @excesses[first + 1..last + 1]
    if @can_hold(excesses, @limits_with(conditions, excesses)) == true { return true }
    if handovers.all(handover => handover.revaluation is none) { break }
  }

  false
}

// Returns what the excess of the check before this one amounts to on this one's page.
fn Auditor.error_reaching(self, check: Size, guess: Guess, edit conditions: Conditions) -> Linear {
  var error = copy @excesses[check - 1]
  for page in @account.checks[check - 1].page..@account.checks[check].page {
    handover = @account.handovers[page]
    error = if handover.revaluation is some(change) {
      change.carry_open_error(@account.pages[page].closing, error, guess, edit conditions)
    } else {
      error.times(handover.rate)
    }
  }

  error
}

fn Auditor.limits_with(self, conditions: Conditions, excesses: [Linear]) -> Ranges {
  var limits = Ranges()
  for excess in excesses {
    for unknown, _ in excess.factors {
      limits[unknown] = @limits.get(unknown) else conditions.ranges[unknown - conditions.first]
    }
  }

  limits
}
