// Decides which of an account's checks hold, and what that says about its unreadable figures.
//
// An unreadable balance ties the check that ends in it to the one that starts from it, so the
// checks are solved in runs. Where a run can't hold, the fewest neighboring checks that contradict
// each other are a discrepancy, and the rest of the run is solved without them.
part proofs/audit

import ./ceiling { are_above }
import ./deduce { Deduction }
import ./exact
import ./interval { Interval }
import ./linear { Linear, Values, agrees }
import ./ratio { Ratio }
import ./revaluation { Conditions, Guess }
import ./search { Budget, OutOfSteps, Ranges }
import ./sums { Account }

// How many times the usual number of steps a search may take.
pub type Effort = Int where 1 <= it <= 1_000_000

// The checks from `first` to `last` can't all hold.
pub data Discrepancy {
  first: Size,
  last: Size,
  // What the checks before the last one make of its unknowns.
  assumed: Values,
  // By how much the last one's balance is then over, unless that's still unknown.
  excess: Ratio?,
  // A later check that fails only because it starts from this balance. The error then went no
  // further than this one figure, and that check isn't a discrepancy of its own.
  mended_at: Size? = none,
  // The ways to put this balance right with which that check holds.
  mendings: List<Guess> = [],
}

// The checks from `start` up to `end` can all hold.
pub data Solved { start: Size, end: Size, deduction: Deduction }

// Each check is in just one of these three, which are in order. A discrepancy reaches as far as
// the check that mends it.
pub data Audit {
  solved: List<Solved> = [],
  discrepancies: List<Discrepancy> = [],
  // The checks for which the search ran out of steps.
  unchecked: List<Size> = [],
}

pub fn Discrepancy.end(self) -> Size { (@mended_at else @last) + 1 }

// Says that no reading of the unreadable figures makes these checks all hold.
spec fn is_impossible(account: Account, start: Int, end: Int) -> Bool {
  opaque
  every values: Values {
    not (account.allows(values) and account.holds(start, end, values))
  }
}

// Says that an unreadable balance ties each of these checks to the next.
spec fn are_tied(account: Account, first: Int, last: Int) -> Bool {
  every at, check in account.checks {
    if first <= at < last { not check.written.value.factors.is_empty() }
  }
}

// A discrepancy is real and has the size that it says. If it's mended, the later failure is real
// too. It reaches back past no balance that can be read.
spec fn Discrepancy.is_true_of(self, account: Account) -> Bool {
  @first <= @last < account.checks.size
    and is_impossible(account, @first, @last + 1)
    and are_tied(account, @first, @last)
    and (every values: Values {
      if @excess is some(size) and agrees(values, @assumed) {
        account.checks[@last].excess_at(values) == size.value()
      }
    })
    and if @mended_at is some(at) {
      @last < at and is_impossible(account, @last + 1, at + 1) and are_tied(account, @last + 1, at)
    }
}

// Some reading makes the checks hold with its figures below their bases, and every such reading has
// the settled values.
pub spec fn Solved.is_true_of(self, account: Account) -> Bool {
  opaque
  fitting = @deduction.fitting
  account.holds(@start, @end, fitting)
    and are_above(account.ceilings, fitting)
    and (every unknown, value in fitting {
      account.gaps.get(unknown) is some(gap) and gap.holds(value.value())
    })
    and every values: Values {
      if account.allows(values) and account.holds(@start, @end, values) {
        agrees(values, @deduction.settled)
      }
    }
}

pub spec fn Audit.is_true_of(self, account: Account) -> Bool {
  (every found in @discrepancies { found.is_true_of(account) })
    and every solved in @solved { solved.is_true_of(account) }
}

// How many of the audit's findings a check is in.
spec fn Audit.mentions(self, check: Int) -> Int {
  @solved.count(solved => solved.start <= check < solved.end)
    + @discrepancies.count(found => found.first <= check <= (found.mended_at else found.last))
    + @unchecked.count(other => other == check)
}

pub fn run(account: Account, effort: Effort) -> Audit {
  claim result.is_true_of(account)

  // No check is passed over, and none is reported twice.
  claim every check in 0..account.checks.size { result.mentions(check) == 1 }

  auditor = Auditor(account, effort)
  var audit = Audit {}, start = 0
  for at, check in account.checks {
    invariant start <= at and (at < account.checks.size or start == at)

    if check.written.value.value() is none and at + 1 < account.checks.size { continue }
    auditor.resolve(edit audit, start, at + 1)
    start = at + 1
  }

  audit
}

type Auditor { account: read Account, effort: Effort, excesses: List<Linear>, limits: Ranges }
  claim are_excesses_of(@excesses, @account) and are_limits_of(@limits, @account)

fn Auditor.new(account: Account, effort: Effort) -> Auditor {
  claim identical(result.account, account)

  var limits = Ranges()
  for unknown, gap in account.gaps {
    invariant are_limits_of(limits, account)

    limits[unknown] = Interval { low: gap.low, high: gap.high }
  }

  Auditor { account, effort, excesses: account.checks.map(check => check.excess()), limits }
}

fn Auditor.resolve(self, edit audit: Audit, start: Size, end: Size) {
  proved require start <= end <= @account.checks.size, are_tied(@account, start, end - 1)
  proved require audit.is_done_up_to(start, @account)
  claim audit.is_done_up_to(end, @account)

  var from = start
  while from < end {
    // Each check before `from` is in just one finding, and no later one is in any.
    invariant start <= from <= end and audit.is_done_up_to(from, @account)

    last = @first_failure(from, end) else return @solve(edit audit, from, end)
    first = @latest_start(from, last)
    @resolve(edit audit, from, first)
    @add_discrepancy(edit audit, from, first, last)
    from = last + 1
  }
}

// Returns the first check that can't hold along with those from `start` up to it.
fn Auditor.first_failure(self, start: Size, end: Size) -> Size? {
  require start < end
  claim if result is some(last) {
    start <= last < end and is_impossible(@account, start, last + 1)
  }

  var size = 1
  while not @contradict(start, start + size) {
    if start + size == end { return none }
    size = min(size * 2, end - start)
  }

  start + shortest(size - 1, count => @contradict(start, start + count + 1))
}

// Returns the latest check from which those up to `last` can't all hold.
fn Auditor.latest_start(self, from: Size, last: Size) -> Size {
  proved require from <= last, is_impossible(@account, from, last + 1)
  claim from <= result <= last and is_impossible(@account, result, last + 1)

  last - shortest(last - from, count => @contradict(last - count, last + 1))
}

// Returns the least count that's enough, given that `most` is. It works up from 0, since the answer
// is usually small and a large count is slow to try.
fn shortest(most: Size, is_enough: fn(Size) -> Bool) -> Size {
  claim result <= most and (result == most or is_enough(result))

  var low = 0, high = most
  while low < high {
    count = min(2 * low, (low + high) / 2)
    if is_enough(count) { high = count } else { low = count + 1 }
  }

  high
}

// Is true only if it was shown that these checks can't all hold.
fn Auditor.contradict(self, start: Size, end: Size) -> Bool {
  claim if result { is_impossible(@account, start, end) }

  @can_hold(@excesses[start..end], @limits) == false
}

fn Auditor.can_hold(self, excesses: [Linear], limits: Ranges) -> Bool? {
  claim if result == false {
    every values: Values { not search.fits(values, excesses, limits, @account.ceilings) }
  }

  var budget = @budget(excesses)
  some(deduce.can_hold(excesses, limits, @account.ceilings, edit budget)) catch OutOfSteps(_) {
    none
  }
}

// The usual budget is a few seconds of work, and a little more for each unknown.
fn Auditor.budget(self, excesses: [Linear]) -> Budget {
  Budget { steps: @effort * (5_000_000 + 1000 * excesses.sum(excess => excess.factors.size)) }
}

// Returns none if the search runs out of steps.
fn Auditor.deduction(self, start: Size, end: Size) -> Deduction? {
  excesses = @excesses[start..end]
  var budget = @budget(excesses)
  deduce.deduce(excesses, @limits, @account.ceilings, edit budget) catch OutOfSteps(_) { none }
}

fn Auditor.solve(self, edit audit: Audit, start: Size, end: Size) {
  proved require start <= end, audit.is_done_up_to(start, @account)
  claim audit.is_done_up_to(end, @account)

  if @deduction(start, end) is some(deduction) {
    solved = Solved { start, end, deduction }
    prove solved.is_true_of(@account) by { states_the_account(self, start, end) }
    audit.solved.push(solved)
  } else {
    for at in start..end {
      invariant audit.is_done_up_to(at, @account)

      audit.unchecked.push(at)
    }
  }
}

// `from` is where the checks begin that may have something to say about the last one.
fn Auditor.add_discrepancy(self, edit audit: Audit, from: Size, first: Size, last: Size) {
  proved require first <= last < @account.checks.size, audit.is_done_up_to(first, @account)
  proved require is_impossible(@account, first, last + 1), are_tied(@account, first, last)
  claim audit.is_done_up_to(last + 1, @account)

  if audit.discrepancies.last() is some(previous) and previous.last + 1 == first {
    mendings = @guesses(previous.last).filter(guess => @mends(guess, previous, last))
    if not mendings.is_empty() {
      audit.discrepancies[audit.discrepancies.size - 1].mended_at = last
      audit.discrepancies[audit.discrepancies.size - 1].mendings = mendings
      return
    }
  }

  assumed = @assumptions(from, last)
  excess = @excesses[last].given(assumed).value()
  audit.discrepancies.push(Discrepancy { first, last, assumed, excess })
}

// Returns the unknowns of the last check that the earlier ones settle.
fn Auditor.assumptions(self, from: Size, last: Size) -> Values {
  var assumed = Values()
  if from < last and @deduction(from, last) is some(earlier) { assumed = earlier.settled }
  assumed.retain((unknown, _) => @excesses[last].factors.has(unknown))
  assumed
}

// Says whether the discrepancy's checks, and those after it up to `last`, can all hold once the
// balance between them is put right in this way.
fn Auditor.mends(self, guess: Guess, previous: Discrepancy, last: Size) -> Bool {
  // A search that gave up never makes two errors into one.
  claim if result { deduce.can_hold returned true }

  first = previous.last + 1
  var conditions = Conditions { first: @account.gaps.size }
  var joined = @error_reaching(first, guess, edit conditions)
  joined.add_multiple(@excesses[first], ratio.of(1))
  excesses = @excesses[previous.first..previous.last]
    + conditions.sums
    + [joined]
    + @excesses[first + 1..last + 1]
  @can_hold(excesses, @limits_with(conditions, excesses)) == true
}

// Returns the ways to put a check's balance right. If its coins aren't revalued, any one will do.
fn Auditor.guesses(self, check: Size) -> List<Guess> {
  if @account.handovers_after(check).first() is some(handover)
      and handover.revaluation is some(change) {
    return change.guesses()
  }

  [:carried(1, false)]
}

// Returns what the excess of the check before this one amounts to on this one's page.
fn Auditor.error_reaching(self, check: Size, guess: Guess, edit conditions: Conditions) -> Linear {
  var error = copy @excesses[check - 1]
  for handover in @account.handovers_after(check - 1) {
    error = if handover.revaluation is some(change) {
      change.carry_open_error(error, guess, edit conditions)
    } else {
      error.times(handover.rate)
    }
  }

  error
}

fn Auditor.limits_with(self, conditions: Conditions, excesses: [Linear]) -> Ranges {
  var limits = Ranges()
  for excess in excesses {
    for unknown, _ in excess.factors {
      limits[unknown] = @limits.get(unknown) else conditions.ranges[unknown - conditions.first]
    }
  }

  limits
}
