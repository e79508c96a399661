// Decides which of an account's checks hold, and what that says about its unreadable figures.
//
// An unreadable balance ties the check that ends in it to the one that starts from it, so the
// checks are solved in runs. Where a run can't hold, the fewest neighboring checks that contradict
// each other are a discrepancy, and the rest of the run is solved without them. Last, a
// discrepancy may be put down to an earlier one, whose balance the clerk didn't go on from.
part strays, proofs/audit

import ./ceiling { are_figures_below }
import ./deduce { Deduction }
import ./exact
import ./interval { Interval }
import ./linear { Linear, Values, agrees }
import ./ratio { Ratio }
import ./revaluation { Conditions, Guess }
import ./runs { lead_to_last, times_among, times_in }
import ./search { Budget, OutOfSteps, Ranges }
import ./accounts { Account }

// How many times the usual number of steps a search may take.
pub type Effort = Int where 1 <= it <= 1_000_000

// A search may take `steps`, and `per_unknown` more for each unknown of each sum. Those that prune
// a run have just `for_pruning` between them.
pub data Allowance { steps: Size, per_unknown: Size, for_pruning: Size }

// The usual allowance is a few seconds of work.
pub fn Allowance.new(effort: Effort) -> Allowance {
  Allowance {
    steps: effort * 5_000_000,
    per_unknown: effort * 1000,
    for_pruning: effort * 2_000_000,
  }
}

// What a search says of whether some sums can all hold. It gives up if it runs out of steps.
type Outcome = possible | impossible | gave_up

// A run of checks that can't all hold. It isn't yet known whether an earlier error is to blame.
data Failure {
  checks: List<Size>,
  // The last of them.
  last: Size,
  // All the checks that may have something to say about the last one, even if they aren't needed.
  run: List<Size>,
  // Says that a longer search might have left more of those out of `checks`.
  gave_up: Bool,
}

// Where the checks stand before any failure is put down to another. Each is in just one of these.
data Sifted {
  solved: List<Solved> = [],
  // These are in the order of their last checks.
  failures: List<Failure> = [],
  unchecked: List<Size> = [],
}

// An error in the book, with a run of checks that can't all hold because of it.
pub data Discrepancy {
  checks: List<Size>,
  // The last of them, where it's reported.
  last: Size,
  // What the checks before the last one make of its unknowns.
  assumed: Values,
  // By how much the last one's balance is then over, unless that's still unknown.
  excess: Ratio?,
  // Later checks that fail only because they start from this balance. The error then went no
  // further than this one figure, and they aren't a discrepancy of their own.
  mended_by: List<Size> = [],
  // The ways to put this balance right with which those checks may hold.
  mendings: List<Guess> = [],
  // Says that a search gave up which might have told more about it.
  gave_up: Bool,
}

// A run of checks that can all hold.
pub data Solved { checks: List<Size>, deduction: Deduction }

// Each check is in just one of the first three.
pub data Audit {
  solved: List<Solved> = [],
  // These are in the order of their last checks.
  discrepancies: List<Discrepancy> = [],
  // The checks for which the search ran out of steps.
  unchecked: List<Size> = [],
  // Those of them that fail as they're written, but perhaps only because of a stray figure.
  unsettled: Set<Size> = Set(),
}

// Returns the check that showed that the clerk went on from the right sum, if he did.
pub fn Discrepancy.mended_at(self) -> Size? { @mended_by.last() }

// Returns the position of the discrepancy that's reported at this check.
pub fn Audit.find_discrepancy(self, check: Size) -> Size? {
  at = @discrepancies.partition_point(found => found.last < check)
  if @discrepancies.get(at)?.last == check { at } else { none }
}

// Says that no reading of the unreadable figures makes these checks all hold.
spec fn is_impossible(account: Account, checks: [Size]) -> Bool {
  opaque
  every values: Values {
    not (account.allows(values) and account.holds(checks, values))
  }
}

// Says that none of these checks has a balance that can be read in full.
spec fn are_blotted(account: Account, checks: [Size]) -> Bool {
  every at in checks {
    account.checks.get(at) is some(check) and not check.written.value.factors.is_empty()
  }
}

// Says that each of these checks but the last has an unreadable balance to tie it to another.
spec fn are_tied(account: Account, checks: [Size]) -> Bool {
  last = checks.last() else return true
  last < account.checks.size and are_blotted(account, checks[..checks.size - 1])
}

// Says that this check's balance is among the amounts that one of these adds up.
spec fn go_on_from(account: Account, checks: [Size], source: Size) -> Bool {
  any at in checks {
    account.checks.get(at) is some(check) and check.added.sources.has(source)
  }
}

spec fn Failure.is_true_of(self, account: Account) -> Bool {
  @checks.last() == @last
    and is_impossible(account, @checks)
    and are_tied(account, @checks)
    and lead_to_last(account, @checks)
}

// A discrepancy is real and has the size that it says. If it's mended, the later failure is real
// too, and goes on from its balance. Each takes in earlier checks only by way of unreadable
// balances, which lead on from one to the next.
spec fn Discrepancy.is_true_of(self, account: Account) -> Bool {
  @checks.last() == @last
    and is_impossible(account, @checks)
    and are_tied(account, @checks)
    and lead_to_last(account, @checks)
    and (every values: Values {
      if @excess is some(size) and agrees(values, @assumed) {
        account.checks[@last].excess_at(values) == size.value()
      }
    })
    and (@mended_by.is_empty() or is_impossible(account, @mended_by))
    and are_tied(account, @mended_by)
    and lead_to_last(account, @mended_by)
    and (@mended_by.is_empty() or go_on_from(account, @mended_by, @last))
}

// Some reading makes the checks hold with its figures below their bases, and every such reading has
// the settled values.
pub spec fn Solved.is_true_of(self, account: Account) -> Bool {
  opaque
  fitting = @deduction.fitting
  account.holds(@checks, fitting)
    and are_figures_below(account.ceilings, fitting)
    and (every unknown, value in fitting {
      account.gaps.get(unknown) is some(gap) and gap.holds(value.value())
    })
    and every values: Values {
      if account.allows(values) and account.holds(@checks, values) {
        agrees(values, @deduction.settled)
      }
    }
}

pub spec fn Audit.is_true_of(self, account: Account) -> Bool {
  (every found in @discrepancies { found.is_true_of(account) })
    and every solved in @solved { solved.is_true_of(account) }
}

// How many of the audit's findings a check is in.
spec fn Audit.mentions(self, check: Int) -> Int {
  @solved.sum(solved => times_in(solved.checks, check))
    + @discrepancies.sum(found => times_in(found.checks, check) + times_in(found.mended_by, check))
    + times_in(@unchecked, check)
}

pub fn run(account: Account, allowance: Allowance) -> Audit {
  claim result.is_true_of(account)

  // No check is passed over, and none is reported twice.
  claim every check in 0..account.checks.size { result.mentions(check) == 1 }

  auditor = Auditor(account, allowance)
  auditor.conclude(auditor.sift_all())
}

type Auditor { account: read Account, allowance: Allowance, excesses: List<Linear>, limits: Ranges }
  claim are_excesses_of(@excesses, @account) and are_limits_of(@limits, @account)

fn Auditor.new(account: Account, allowance: Allowance) -> Auditor {
  claim identical(result.account, account)

  var limits = Ranges()
  for unknown, gap in account.gaps {
    invariant are_limits_of(limits, account)

    limits[unknown] = Interval { low: gap.low, high: gap.high }
  }

  Auditor { account, allowance, excesses: account.checks.map(check => check.excess()), limits }
}

fn Auditor.sift_all(self) -> Sifted {
  claim result.is_true_of(@account)
  claim every check in 0..@account.checks.size { result.mentions(check) == 1 }

  var sifted = Sifted {}

  // For each check, the runs that are tied to it.
  var waiting = List.filled(@account.checks.size, List<Size>())
  for at, check in @account.checks {
    invariant every checks in waiting { are_blotted(@account, checks) }
    invariant every done in 0..at { waiting[done].is_empty() }

    // Each earlier check is in just one finding, or else it's waiting.
    invariant every other: Size {
      sifted.mentions(other) + times_among(waiting, other) == if other < at { 1 } else { 0 }
    }

    var checks = replace(edit waiting[at], [])
    checks.push(at)
    if check.next is some(next) and check.is_blotted() {
      if next <= at { panic("a sum only goes forward") }
      branches = replace(edit waiting[next], [])
      waiting[next] = @join(edit sifted, branches, checks)
    } else {
      @resolve(edit sifted, checks)
    }
  }

  sifted
}

// Puts together two lots of checks that are tied to the same sum. Only the longer is left to be
// sifted along with that sum, so that no check is sifted many times.
fn Auditor.join(
  self,
  edit sifted: Sifted,
  take longer: List<Size>,
  take shorter: List<Size>,
) -> List<Size> {
  proved require sifted.is_true_of(@account),
    are_blotted(@account, longer),
    are_blotted(@account, shorter)
  claim sifted.is_true_of(@account) and are_blotted(@account, result)
  claim every check: Size {
    sifted.mentions(check) + times_in(result, check)
      == (old sifted).mentions(check) + times_in(old longer, check) + times_in(old shorter, check)
  }

  if longer.size < shorter.size { swap(edit longer, edit shorter) }
  done = @sift(edit sifted, shorter)
  longer.extend(shorter[done..])
  longer
}

fn Auditor.resolve(self, edit sifted: Sifted, checks: [Size]) {
  proved require sifted.is_true_of(@account), are_tied(@account, checks)
  claim sifted.is_true_of(@account) and sifted.adds(old sifted, checks)

  done = @sift(edit sifted, checks)
  if done < checks.size { @solve(edit sifted, checks[done..]) }
}

// Deals with the checks as far as the last failure among them, and returns how many that is.
// All but the first of the branches that meet in a sum should have been sifted already.
fn Auditor.sift(self, edit sifted: Sifted, checks: [Size]) -> Size {
  proved require sifted.is_true_of(@account), are_tied(@account, checks)
  claim result <= checks.size
    and sifted.is_true_of(@account)
    and sifted.adds(old sifted, checks[..result])

  var done = 0
  while done < checks.size {
    // Each check before `done` has been put in just one finding, and no later one in any.
    invariant done <= checks.size and sifted.adds(old sifted, checks[..done])

    size = @first_failure(checks[done..]) else break
    @add_failure(edit sifted, checks[done..done + size.count], size.gave_up)
    done += size.count
  }

  done
}

fn Auditor.add_failure(self, edit sifted: Sifted, failed: [Size], gave_up: Bool) {
  proved require sifted.is_true_of(@account), not failed.is_empty()
  proved require are_tied(@account, failed), lead_to_last(@account, failed)
  proved require is_impossible(@account, failed)
  claim sifted.is_true_of(@account) and sifted.adds(old sifted, failed)

  parts = @narrow_down(failed)
  branches = runs.apart(@account, parts.spared)
  for done, branch in branches {
    invariant sifted.is_true_of(@account) and every check: Size {
      sifted.mentions(check) == (old sifted).mentions(check) + times_among(branches[..done], check)
    }

    @resolve(edit sifted, branch)
  }

  last = parts.needed[parts.needed.size - 1]
  at = sifted.failures.partition_point(found => found.last < last)
  sifted.failures.insert(at, Failure {
    checks: parts.needed,
    last,
    run: failed,
    gave_up: gave_up or parts.gave_up,
  })
}

// Returns how many checks it takes, from the first on, before they can't all hold.
fn Auditor.first_failure(self, checks: [Size]) -> Least? {
  require not checks.is_empty()
  claim if result is some(size) {
    1 <= size.count <= checks.size
      and is_impossible(@account, checks[..size.count])
      and lead_to_last(@account, checks[..size.count])
  }

  var size = 1
  while @try_checks(@first_run(checks[..size])) is not :impossible {
    if size == checks.size { return none }
    size = min(size * 2, checks.size)
  }

  last = shortest(size - 1, count => @try_checks(@first_run(checks[..count + 1])))
  Least { ..last, count: @first_run(checks[..last.count + 1]).size }
}

// Leaves out any sifted branches that come before the sum in which they meet the first.
fn Auditor.first_run(self, checks: [Size]) -> [Size] { checks[..runs.first_size(@account, checks)] }

// A run that can't hold, parted into the checks that it takes to contradict each other, and the
// rest. If the search `gave_up`, a longer one might have spared more.
data Parts { needed: List<Size>, spared: List<Size>, gave_up: Bool = false }

fn Auditor.narrow_down(self, failed: [Size]) -> Parts {
  proved require not failed.is_empty(), are_tied(@account, failed), is_impossible(@account, failed)
  proved require lead_to_last(@account, failed)
  claim result.are_of(failed, @account) and is_impossible(@account, result.needed)

  if runs.has_branches(@account, failed) { return @prune(failed) }
  first = @latest_start(failed)
  Parts { needed: failed[first.count..], spared: failed[..first.count], gave_up: first.gave_up }
}

// Tries doing without ever smaller groups of a run's checks. That may take two searches for each
// check, so they share one budget.
fn Auditor.prune(self, failed: [Size]) -> Parts {
  proved require not failed.is_empty(), are_tied(@account, failed), is_impossible(@account, failed)
  proved require lead_to_last(@account, failed)
  claim result.are_of(failed, @account) and is_impossible(@account, result.needed)

  var budget = Budget { steps: @allowance.for_pruning, may_stride: true }
  var parts = Parts { needed: failed, spared: [] }, size = failed.size - 1
  if @needs_each(failed) catch OutOfSteps(_) { false } { return parts }
  while size > 0 {
    earlier = copy parts.needed[..parts.needed.size - 1]
    for group in earlier.chunks(size) {
      fewer = @without(failed, Set.of(group).union(Set.of(parts.spared)))
      if fewer.needed.size == parts.needed.size { continue }
      match @try_sums(@sums_of(fewer.needed), @limits, edit budget) {
        :impossible => parts = fewer
        :possible => {}
        :gave_up => return Parts { ..parts, gave_up: true }
      }
    }

    size /= 2
  }

  parts
}

// Is true only if the run can hold without the first check of any one branch, so that none can be
// spared. That's usual, and too slow to show by searching a long summary for each. So it holds the
// other branches to one reading, and only searches the balances from that check to the last.
fn Auditor.needs_each(self, run: [Size]) -> Bool {
  (earlier, last) = (run[..run.size - 1], run[run.size - 1])
  sums = @sums_of(earlier)
  var budget = @budget(sums)
  reading = deduce.reading(sums, @limits, @account.ceilings, edit budget) else return false
  held = Held { reading, sums: Map.of(run, check => (check, @excesses[check].given(reading))) }
  reached = Set.of(earlier.map(check => @account.checks[check].next))
  for first in earlier {
    if reached.has(first) { continue }
    path = @sums_after(first, last, held)
    if not deduce.can_hold(path, @limits, @account.ceilings, edit budget) { return false }
  }

  true
}

// A reading, and each check's sum once that's put in.
data Held { reading: read Values, sums: Map<Size, Linear> }

// Returns the sums that lead on from one check to the last. The balances on the way are set free,
// and all else is held.
fn Auditor.sums_after(self, first: Size, last: Size, held: Held) -> List<Linear> {
  var path = List<Linear>(), from = first
  while from != last {
    to = @account.checks[from].next else panic("each check leads on to the last")
    var sum = copy held.sums[to]
    for check in [from, to] {
      set_free(edit sum, @account.checks[check].written.value, @excesses[to], held.reading)
    }

    path.push(sum)
    from = to
  }

  path
}

// `sum` was made by putting a reading into `original`. This undoes that for a balance's unknowns,
// which is quicker than going through all of a summary's again.
fn set_free(edit sum: Linear, balance: Linear, original: Linear, reading: Values) {
  for unknown, _ in balance.factors {
    value = reading.get(unknown) else continue
    factor = original.factor_of(unknown)
    sum.add_unknown(unknown, factor)
    sum.add_multiple(linear.of(ratio.whole(value)), factor.neg())
  }
}

// Spares these checks, and all the others that are only tied to the last through them. The last
// check is always needed.
fn Auditor.without(self, failed: [Size], spared: Set<Size>) -> Parts {
  proved require not failed.is_empty(), are_tied(@account, failed)
  claim result.are_of(failed, @account)

  // Both lists are made from the last check back.
  last = failed[failed.size - 1]
  var parts = Parts { needed: [last], spared: [] }, kept = Set.of([last])
  for at, check in reverse failed[..failed.size - 1] {
    invariant parts.needed.first() == last and every other in kept { parts.needed.has(other) }
    invariant lead_to_first(@account, parts.needed)
    invariant are_blotted(@account, parts.needed[1..]) and are_blotted(@account, parts.spared)
    invariant every other: Size {
      times_in(parts.needed, other) + times_in(parts.spared, other) == times_in(failed[at..], other)
    }

    if not spared.has(check) and @account.checks[check].next is some(next) and kept.has(next) {
      parts.needed.push(check)
      kept.add(check)
    } else {
      parts.spared.push(check)
    }
  }

  spec backward = parts.needed
  parts.needed.reverse()
  parts.spared.reverse()
  proof turned_round(@account, backward, parts.needed)
  parts
}

// Returns how many checks can be left off the start, so that the rest still can't all hold.
fn Auditor.latest_start(self, checks: [Size]) -> Least {
  proved require not checks.is_empty(), is_impossible(@account, checks)
  claim result.count < checks.size and is_impossible(@account, checks[result.count..])

  last = checks.size - 1
  earlier = shortest(last, count => @try_checks(checks[last - count..]))
  Least { ..earlier, count: last - earlier.count }
}

// If the search `gave_up`, it was on the next count that this could have been.
data Least { count: Size, gave_up: Bool }

// Returns the least count that's known to be impossible, given that `most` is. It works up from 0,
// since the answer is usually small and a large count is slow to try.
fn shortest(most: Size, try_count: fn(Size) -> Outcome) -> Least {
  claim result.count <= most and (result.count == most or try_count(result.count) == :impossible)

  var low = 0, high = most, gave_up = false
  while low < high {
    count = min(2 * low, (low + high) / 2)
    outcome = try_count(count)
    if outcome is :impossible {
      high = count
    } else {
      low = count + 1
      gave_up = outcome is :gave_up
    }
  }

  Least { count: high, gave_up }
}

// Searches for a reading with which these checks all hold.
fn Auditor.try_checks(self, checks: [Size]) -> Outcome {
  claim if result is :impossible { is_impossible(@account, checks) }

  sums = @sums_of(checks)
  var budget = @budget(sums)
  @try_sums(sums, @limits, edit budget)
}

// The search cancels the balances between sums by adding each sum to those before it. Where
// branches meet, that only works from the last sum back.
fn Auditor.sums_of(self, run: [Size]) -> List<Linear> {
  claim every values: Values { search.solves(values, result) == @account.holds(run, values) }

  var excesses = run.map(check => copy @excesses[check])
  if runs.has_branches(@account, run) { excesses.reverse() }
  excesses
}

fn Auditor.try_sums(self, sums: [Linear], limits: Ranges, edit budget: Budget) -> Outcome {
  claim if result is :impossible {
    every values: Values { not search.fits(values, sums, limits, @account.ceilings) }
  }

  can_hold = deduce.can_hold(sums, limits, @account.ceilings, edit budget) catch OutOfSteps(_) {
    return :gave_up
  }

  if can_hold { :possible } else { :impossible }
}

fn Auditor.budget(self, excesses: [Linear]) -> Budget {
  steps = @allowance.steps + @allowance.per_unknown * excesses.sum(excess => excess.factors.size)
  Budget { steps, may_stride: @account.has_summary }
}

// Returns none if the search runs out of steps.
fn Auditor.deduction(self, checks: [Size]) -> Deduction? {
  excesses = @sums_of(checks)
  var budget = @budget(excesses)
  deduce.deduce(excesses, @limits, @account.ceilings, edit budget) catch OutOfSteps(_) { none }
}

fn Auditor.solve(self, edit sifted: Sifted, checks: [Size]) {
  proved require sifted.is_true_of(@account)
  claim sifted.is_true_of(@account) and sifted.adds(old sifted, checks)

  if @deduction(checks) is some(deduction) {
    solved = Solved { checks, deduction }
    prove solved.is_true_of(@account) by { limits_are_the_accounts(self) }
    sifted.solved.push(solved)
  } else {
    sifted.unchecked.extend(checks)
  }
}

// Puts each failure down to its stray figure if it has one, and leaves it unchecked if that can't
// be told. Otherwise it's a discrepancy of its own.
fn Auditor.conclude(self, take sifted: Sifted) -> Audit {
  proved require sifted.is_true_of(@account)
  claim result.is_true_of(@account)
  claim every check: Size { result.mentions(check) == (old sifted).mentions(check) }

  Sifted { solved, failures, unchecked } = take sifted
  var audit = Audit { solved, unchecked }
  if failures.is_empty() { return audit }
  Verdicts { standings, strays } = @find_strays(failures, audit.unchecked)
  for done, failure in failures {
    invariant audit.is_true_of(@account) and every check: Size {
      audit.mentions(check) + mentions_in(failures[done..], check) == (old sifted).mentions(check)
    }

    if standings[failure.last] is :gave_up {
      audit.unchecked.extend(failure.checks)
      audit.unsettled.extend(failure.checks)
    } else if @find_cause(audit, failure, strays) is some(at) {
      edit cause = audit.discrepancies[at]
      if not cause.mended_by.is_empty() { panic("a balance goes into one check") }
      mendings = strays[cause.last]
      cause.mended_by = failure.checks
      cause.mendings = mendings.map(mending => mending.guess)
      if failure.gave_up or mendings.any(mending => mending.outcome is :gave_up) {
        cause.gave_up = true
      }
    } else {
      audit.discrepancies.push(@sized(failure))
    }
  }

  audit
}

// Returns the position of the discrepancy whose stray figure a failure starts from, if there is
// one.
fn Auditor.find_cause(self, audit: Audit, failure: Failure, strays: Mendings) -> Size? {
  claim if result is some(at) {
    audit.discrepancies.get(at) is some(found) and go_on_from(@account, failure.checks, found.last)
  }

  for check in failure.checks {
    for source in @account.checks[check].added.sources {
      if strays.has(source) and audit.find_discrepancy(source) is some(at) { return at }
    }
  }

  none
}

// Works out how large a failure's error is, from what the earlier checks in its run settle.
fn Auditor.sized(self, failure: Failure) -> Discrepancy {
  proved require failure.is_true_of(@account)
  claim result.is_true_of(@account) and result.checks == failure.checks
  claim result.mended_by.is_empty()

  sum = @excesses[failure.last]
  var assumed = Values(), gave_up = failure.gave_up
  for branch in runs.apart(@account, failure.run[..failure.run.size - 1]) {
    deduction = @deduction(branch) else {
      gave_up = true
      continue
    }

    for unknown, _ in deduction.fitting {
      if not sum.factors.has(unknown) { continue }
      if deduction.settled.get(unknown) is some(value) {
        assumed[unknown] = value
      } else if not deduction.rivals.has(unknown) {
        gave_up = true
      }
    }
  }

  excess = sum.given(assumed).value()
  Discrepancy { checks: failure.checks, last: failure.last, assumed, excess, gave_up }
}
