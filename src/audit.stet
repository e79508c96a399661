// Decides which of an account's checks hold, and what that says about its unreadable figures.
//
// An unreadable balance ties the check that ends in it to the one that starts from it, so the
// checks are solved in runs. Where a run can't hold, the fewest neighboring checks that contradict
// each other are a discrepancy, and the rest of the run is solved without them.
part proofs/audit

import ./ceiling { are_above }
import ./deduce { Deduction }
import ./exact
import ./interval { Interval }
import ./linear { Linear, Values, agrees }
import ./ratio { Ratio }
import ./revaluation { Conditions, Guess }
import ./runs
import ./search { Budget, OutOfSteps, Ranges }
import ./sums { Account }

// How many times the usual number of steps a search may take.
pub type Effort = Int where 1 <= it <= 1_000_000

// A run of checks that can't all hold.
pub data Discrepancy {
  checks: List<Size>,
  // The last of them, where it's reported.
  last: Size,
  // What the checks before the last one make of its unknowns.
  assumed: Values,
  // By how much the last one's balance is then over, unless that's still unknown.
  excess: Ratio?,
  // Later checks that fail only because they start from this balance. The error then went no
  // further than this one figure, and they aren't a discrepancy of their own.
  mended_by: List<Size> = [],
  // The ways to put this balance right with which those checks hold.
  mendings: List<Guess> = [],
}

// A run of checks that can all hold.
pub data Solved { checks: List<Size>, deduction: Deduction }

// Each check is in just one of these three.
pub data Audit {
  solved: List<Solved> = [],
  // These are in the order of their last checks.
  discrepancies: List<Discrepancy> = [],
  // The checks for which the search ran out of steps.
  unchecked: List<Size> = [],
}

// Returns the check that showed that the clerk went on from the right sum, if he did.
pub fn Discrepancy.mended_at(self) -> Size? { @mended_by.last() }

// Returns the position of the discrepancy that's reported at this check.
pub fn Audit.find_discrepancy(self, check: Size) -> Size? {
  at = @discrepancies.partition_point(found => found.last < check)
  if @discrepancies.get(at)?.last == check { at } else { none }
}

// Says that no reading of the unreadable figures makes these checks all hold.
spec fn is_impossible(account: Account, checks: [Size]) -> Bool {
  opaque
  every values: Values {
    not (account.allows(values) and account.holds(checks, values))
  }
}

// Says that each of these checks, but for the last, has a balance that can't be read in full.
spec fn are_tied(account: Account, checks: [Size]) -> Bool {
  every at, check in checks {
    account.checks.get(check) is some(tied)
      and (at == checks.size - 1 or not tied.written.value.factors.is_empty())
  }
}

// A discrepancy is real and has the size that it says. If it's mended, the later failure is real
// too. It reaches back past no balance that can be read.
spec fn Discrepancy.is_true_of(self, account: Account) -> Bool {
  @checks.last() == @last
    and @last < account.checks.size
    and is_impossible(account, @checks)
    and are_tied(account, @checks)
    and (every values: Values {
      if @excess is some(size) and agrees(values, @assumed) {
        account.checks[@last].excess_at(values) == size.value()
      }
    })
    and (@mended_by.is_empty() or is_impossible(account, @mended_by))
    and are_tied(account, @mended_by)
}

// Some reading makes the checks hold with its figures below their bases, and every such reading has
// the settled values.
pub spec fn Solved.is_true_of(self, account: Account) -> Bool {
  opaque
  fitting = @deduction.fitting
  account.holds(@checks, fitting)
    and are_above(account.ceilings, fitting)
    and (every unknown, value in fitting {
      account.gaps.get(unknown) is some(gap) and gap.holds(value.value())
    })
    and every values: Values {
      if account.allows(values) and account.holds(@checks, values) {
        agrees(values, @deduction.settled)
      }
    }
}

pub spec fn Audit.is_true_of(self, account: Account) -> Bool {
  (every found in @discrepancies { found.is_true_of(account) })
    and every solved in @solved { solved.is_true_of(account) }
}

// How many of the audit's findings a check is in.
spec fn Audit.mentions(self, check: Int) -> Int {
  @solved.sum(solved => times_in(solved.checks, check))
    + @discrepancies.sum(found => times_in(found.checks, check) + times_in(found.mended_by, check))
    + times_in(@unchecked, check)
}

spec fn times_in(checks: [Size], check: Int) -> Int { checks.count(other => other == check) }

pub fn run(account: Account, effort: Effort) -> Audit {
  claim result.is_true_of(account)

  // No check is passed over, and none is reported twice.
  claim every check in 0..account.checks.size { result.mentions(check) == 1 }

  auditor = Auditor(account, effort)
  var audit = Audit {}

  // For each check, the runs that are tied to it.
  var waiting = List.filled(account.checks.size, List<Size>())
  for at, check in account.checks {
    var checks = replace(edit waiting[at], [])
    checks.push(at)
    if check.next is some(next) and not check.written.value.factors.is_empty() {
      // Only the longest branch is left to be sifted along with the sums that go on from it.
      if waiting[next].size < checks.size { swap(edit waiting[next], edit checks) }
      waiting[next].extend(auditor.sift(edit audit, checks))
    } else {
      auditor.resolve(edit audit, checks)
    }
  }

  audit
}

type Auditor { account: read Account, effort: Effort, excesses: List<Linear>, limits: Ranges }
  claim are_excesses_of(@excesses, @account) and are_limits_of(@limits, @account)

fn Auditor.new(account: Account, effort: Effort) -> Auditor {
  claim identical(result.account, account)

  var limits = Ranges()
  for unknown, gap in account.gaps {
    invariant are_limits_of(limits, account)

    limits[unknown] = Interval { low: gap.low, high: gap.high }
  }

  Auditor { account, effort, excesses: account.checks.map(check => check.excess()), limits }
}

fn Auditor.resolve(self, edit audit: Audit, checks: [Size]) {
  rest = @sift(edit audit, checks)
  if not rest.is_empty() { @solve(edit audit, rest) }
}

// Deals with the checks as far as the last discrepancy among them, and returns the rest. All but
// the first of the branches that meet in a sum should have been sifted already.
fn Auditor.sift(self, edit audit: Audit, checks: [Size]) -> [Size] {
  var from = 0
  while from < checks.size {
    size = @first_failure(checks[from..]) else break
    failed = checks[from..from + size]
    (spared, needed) = @narrow_down(failed)
    for branch in runs.apart(@account, spared) { @resolve(edit audit, branch) }
    @add_discrepancy(edit audit, failed, needed)
    from += size
  }

  checks[from..]
}

// Returns how many checks it takes, from the first on, before they can't all hold.
fn Auditor.first_failure(self, checks: [Size]) -> Size? {
  require not checks.is_empty()
  claim if result is some(size) {
    1 <= size <= checks.size and is_impossible(@account, checks[..size])
  }

  var size = 1
  while not @contradict(@first_run(checks[..size])) {
    if size == checks.size { return none }
    size = min(size * 2, checks.size)
  }

  last = shortest(size - 1, count => @contradict(@first_run(checks[..count + 1])))
  @first_run(checks[..last + 1]).size
}

// Leaves out any sifted branches that come before the sum in which they meet the first.
fn Auditor.first_run(self, checks: [Size]) -> [Size] { checks[..runs.first_size(@account, checks)] }

// Parts a run that can't hold into the checks that it can do without, and those that it can't.
fn Auditor.narrow_down(self, failed: [Size]) -> (List<Size>, List<Size>) {
  if runs.has_branches(@account, failed) {
    dropped = @prune(failed)
    return (failed.filter(check => dropped.has(check)), without(failed, dropped))
  }

  first = @latest_start(failed)
  (copy failed[..first], copy failed[first..])
}

fn without(checks: [Size], dropped: Set<Size>) -> List<Size> {
  checks.filter(check => not dropped.has(check))
}

// Returns the checks that a run with branches can do without, and still not hold. It tries ever
// smaller groups of them. That may take two searches for each check, so they share one budget.
fn Auditor.prune(self, failed: [Size]) -> Set<Size> {
  var budget = Budget { steps: @effort * 2_000_000, may_stride: true }
  var dropped = Set<Size>(), size = failed.size - 1
  while size > 0 {
    earlier = without(failed[..failed.size - 1], dropped)
    for group in earlier.chunks(size) {
      more = dropped.union(runs.with_branches(@account, failed, group))
      if more.size == dropped.size { continue }
      excesses = @sums_of(without(failed, more))
      holds = deduce.can_hold(
        excesses,
        @limits,
        @account.ceilings,
        edit budget,
      ) catch OutOfSteps(_) {
        return dropped
      }

      if not holds { dropped = more }
    }

    size /= 2
  }

  dropped
}

// Returns the latest position from which the checks can't all hold.
fn Auditor.latest_start(self, checks: [Size]) -> Size {
  proved require not checks.is_empty(), is_impossible(@account, checks)
  claim result < checks.size and is_impossible(@account, checks[result..])

  last = checks.size - 1
  last - shortest(last, count => @contradict(checks[last - count..]))
}

// Returns the least count that's enough, given that `most` is. It works up from 0, since the answer
// is usually small and a large count is slow to try.
fn shortest(most: Size, is_enough: fn(Size) -> Bool) -> Size {
  claim result <= most and (result == most or is_enough(result))

  var low = 0, high = most
  while low < high {
    count = min(2 * low, (low + high) / 2)
    if is_enough(count) { high = count } else { low = count + 1 }
  }

  high
}

// Is true only if it was shown that these checks can't all hold.
fn Auditor.contradict(self, checks: [Size]) -> Bool {
  claim if result { is_impossible(@account, checks) }

  @can_hold(@sums_of(checks), @limits) == false
}

// The search cancels the balances between sums by adding each sum to those before it. Where
// branches meet, that only works from the last sum back.
fn Auditor.sums_of(self, run: [Size]) -> List<Linear> {
  var excesses = run.map(check => copy @excesses[check])
  if runs.has_branches(@account, run) { excesses.reverse() }
  excesses
}

fn Auditor.can_hold(self, excesses: [Linear], limits: Ranges) -> Bool? {
  claim if result == false {
    every values: Values { not search.fits(values, excesses, limits, @account.ceilings) }
  }

  var budget = @budget(excesses)
  some(deduce.can_hold(excesses, limits, @account.ceilings, edit budget)) catch OutOfSteps(_) {
    none
  }
}

// The usual budget is a few seconds of work, and a little more for each unknown.
fn Auditor.budget(self, excesses: [Linear]) -> Budget {
  steps = @effort * (5_000_000 + 1000 * excesses.sum(excess => excess.factors.size))
  Budget { steps, may_stride: @account.has_summary }
}

// Returns none if the search runs out of steps.
fn Auditor.deduction(self, checks: [Size]) -> Deduction? {
  excesses = @sums_of(checks)
  var budget = @budget(excesses)
  deduce.deduce(excesses, @limits, @account.ceilings, edit budget) catch OutOfSteps(_) { none }
}

fn Auditor.solve(self, edit audit: Audit, checks: [Size]) {
  if @deduction(checks) is some(deduction) {
    audit.solved.push(Solved { checks, deduction })
  } else {
    audit.unchecked.extend(checks)
  }
}

// `failed` has all the checks that may have something to say about the last one, and `checks` has
// those of them that it takes to contradict each other.
fn Auditor.add_discrepancy(self, edit audit: Audit, failed: [Size], checks: [Size]) {
  if @find_stray(audit, failed, checks) is some((at, mendings)) {
    audit.discrepancies[at].mended_by = checks
    audit.discrepancies[at].mendings = mendings
    return
  }

  last = checks[checks.size - 1]
  assumed = @assumptions(failed[..failed.size - 1], last)
  excess = @excesses[last].given(assumed).value()
  at = audit.discrepancies.partition_point(found => found.last < last)
  audit.discrepancies.insert(at, Discrepancy { checks, last, assumed, excess })
}

// Returns the unknowns of the last check that the earlier ones settle.
fn Auditor.assumptions(self, earlier: [Size], last: Size) -> Values {
  var assumed = Values()
  for branch in runs.apart(@account, earlier) {
    deduction = @deduction(branch) else continue
    for unknown, value in deduction.settled {
      if @excesses[last].factors.has(unknown) { assumed[unknown] = value }
    }
  }

  assumed
}

// Looks among the wrong balances that these checks start from for the one that made them fail.
// Returns the position of its discrepancy and the ways to put it right, unless another could be it.
fn Auditor.find_stray(self, audit: Audit, failed: [Size], checks: [Size]) -> (Size, List<Guess>)? {
  var stray: (Size, List<Guess>)? = none
  for check in checks {
    for source in @account.checks[check].added.sources {
      at = audit.find_discrepancy(source) else continue
      var mendings = List<Guess>(), is_ruled_out = true
      for guess in @guesses(source) {
        outcome = @mends(guess, audit.discrepancies[at], failed)
        if outcome == true { mendings.push(guess) }
        if outcome != false { is_ruled_out = false }
      }

      if is_ruled_out { continue }
      if mendings.is_empty() or stray is not none { return none }
      stray = (at, mendings)
    }
  }

  stray
}

// Says whether the discrepancy's checks, and a run that goes on from them, can all hold once the
// balance between them is put right in this way. Returns none if the search gives up.
fn Auditor.mends(self, guess: Guess, previous: Discrepancy, later: [Size]) -> Bool? {
  // A search that gave up never makes two errors into one.
  claim if result == true { deduce.can_hold returned true }

  var conditions = Conditions { first: @account.gaps.size }
  var joined = @error_reaching(previous.last, guess, edit conditions)
  earlier = previous.checks[..previous.checks.size - 1]
  next = @account.checks[previous.last].next else panic("the run goes on from the balance")
  joined.add_multiple(@excesses[next], ratio.of(1))
  var excesses = earlier.map(check => copy @excesses[check])
    + conditions.sums
    + later.map(check => if check == next { copy joined } else { copy @excesses[check] })
  if runs.has_branches(@account, previous.checks + later) { excesses.reverse() }
  @can_hold(excesses, @limits_with(conditions, excesses))
}

// Returns the ways to put a check's balance right. If its coins aren't revalued, any one will do.
fn Auditor.guesses(self, check: Size) -> List<Guess> {
  if @account.handovers_after(check).first() is some(handover)
      and handover.revaluation is some(change) {
    return change.guesses()
  }

  [:carried(1, false)]
}

// Returns what a check's excess amounts to in the check that goes on from it.
fn Auditor.error_reaching(self, check: Size, guess: Guess, edit conditions: Conditions) -> Linear {
  next = @account.checks[@account.checks[check].next else panic("a check goes on from it")]
  var error = @excesses[check].times(@account.checks[check].line.sign())
  for handover in @account.handovers_after(check) {
    error = if handover.revaluation is some(change) {
      change.carry_open_error(error, guess, edit conditions)
    } else {
      error.times(handover.rate)
    }

    // A copy is checked before it's added or taken away.
    if next.copy_of != handover.from { error = error.times(handover.sign) }
  }

  error
}

fn Auditor.limits_with(self, conditions: Conditions, excesses: [Linear]) -> Ranges {
  var limits = Ranges()
  for excess in excesses {
    for unknown, _ in excess.factors {
      limits[unknown] = @limits.get(unknown) else conditions.ranges[unknown - conditions.first]
    }
  }

  limits
}
