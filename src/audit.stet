// Decides which of an account's checks hold, and what that says about its unreadable figures.
//
// First the checks are sifted, which finds the runs of them that fail. Then each failure is either
// put down to an earlier one, whose balance the clerk didn't go on from, or becomes a discrepancy.
part sifting, strays, proofs/audit

import ./accounts { Account }
import ./ceiling { are_figures_below }
import ./deduce { Deduction }
import ./exact
import ./interval { Interval }
import ./linear { Linear, Values, agrees }
import ./ratio { Ratio }
import ./revaluation { Conditions, Guess }
import ./runs { lead_to_last, times_among, times_in }
import ./search { Budget, OutOfSteps, Ranges }

// How many times the usual number of steps a search may take.
pub type Effort = Int where 1 <= it <= 1_000_000

// A search may take `steps`, and `per_unknown` more for each unknown of each sum. Those that prune
// a run have just `for_pruning` between them.
pub data Allowance { steps: Size, per_unknown: Size, for_pruning: Size }

// The usual allowance is a few seconds of work.
pub fn Allowance.new(effort: Effort) -> Allowance {
  Allowance {
    steps: effort * 5_000_000,
    per_unknown: effort * 1000,
    for_pruning: effort * 2_000_000,
  }
}

// What a search says of whether some sums can all hold. It gives up if it runs out of steps.
type Outcome = possible | impossible | gave_up

// An error in the book, with a run of checks that can't all hold because of it.
pub data Discrepancy {
  checks: List<Size>,
  // The last of them, where it's reported.
  last: Size,
  // What the checks before the last one make of its unknowns.
  assumed: Values,
  // By how much the last one's balance is then over, unless that's still unknown.
  excess: Ratio?,
  // Later checks that fail only because they start from this balance. The error then went no
  // further than this one figure, and they aren't a discrepancy of their own.
  mended_by: List<Size> = [],
  // The ways to put this balance right with which those checks may hold.
  mendings: List<Guess> = [],
  // Says that a search gave up which might have told more about it.
  gave_up: Bool,
}

// A run of checks that can all hold.
pub data Solved { checks: List<Size>, deduction: Deduction }

// Each check is in just one of the first three.
pub data Audit {
  solved: List<Solved> = [],
  // These are in the order of their last checks.
  discrepancies: List<Discrepancy> = [],
  // The checks for which the search ran out of steps.
  unchecked: List<Size> = [],
  // Those of them that fail as they're written, but perhaps only because of a stray figure.
  unsettled: Set<Size> = Set(),
}

// Returns the check that showed that the clerk went on from the right sum, if he did.
pub fn Discrepancy.mended_at(self) -> Size? { @mended_by.last() }

// Returns the position of the discrepancy that's reported at this check.
pub fn Audit.find_discrepancy(self, check: Size) -> Size? {
  at = @discrepancies.partition_point(found => found.last < check)
  if @discrepancies.get(at)?.last == check { at } else { none }
}

// Says that no reading of the unreadable figures makes these checks all hold.
spec fn is_impossible(account: Account, checks: [Size]) -> Bool {
  opaque
  every values: Values {
    not (account.allows(values) and account.holds(checks, values))
  }
}

// Says that none of these checks has a balance that can be read in full.
spec fn are_blotted(account: Account, checks: [Size]) -> Bool {
  every at in checks {
    account.checks.get(at) is some(check) and not check.written.value.factors.is_empty()
  }
}

// Says that each of these checks but the last has an unreadable balance to tie it to another.
spec fn are_tied(account: Account, checks: [Size]) -> Bool {
  last = checks.last() else return true
  last < account.checks.size and are_blotted(account, checks[..checks.size - 1])
}

// Says that this check's balance is among the amounts that one of these adds up.
spec fn go_on_from(account: Account, checks: [Size], source: Size) -> Bool {
  any at in checks {
    account.checks.get(at) is some(check) and check.added.sources.has(source)
  }
}

// A discrepancy is real and has the size that it says. If it's mended, the later failure is real
// too, and goes on from its balance. Each takes in earlier checks only by way of unreadable
// balances, which lead on from one to the next.
spec fn Discrepancy.is_true_of(self, account: Account) -> Bool {
  @checks.last() == @last
    and is_impossible(account, @checks)
    and are_tied(account, @checks)
    and lead_to_last(account, @checks)
    and (every values: Values {
      if @excess is some(size) and agrees(values, @assumed) {
        account.checks[@last].excess_at(values) == size.value()
      }
    })
    and (@mended_by.is_empty() or is_impossible(account, @mended_by))
    and are_tied(account, @mended_by)
    and lead_to_last(account, @mended_by)
    and (@mended_by.is_empty() or go_on_from(account, @mended_by, @last))
}

// Some reading makes the checks hold with its figures below their bases, and every such reading has
// the settled values.
pub spec fn Solved.is_true_of(self, account: Account) -> Bool {
  opaque
  fitting = @deduction.fitting
  account.holds(@checks, fitting)
    and are_figures_below(account.ceilings, fitting)
    and (every unknown, value in fitting {
      account.gaps.get(unknown) is some(gap) and gap.holds(value.value())
    })
    and every values: Values {
      if account.allows(values) and account.holds(@checks, values) {
        agrees(values, @deduction.settled)
      }
    }
}

pub spec fn Audit.is_true_of(self, account: Account) -> Bool {
  (every found in @discrepancies { found.is_true_of(account) })
    and every solved in @solved { solved.is_true_of(account) }
}

// How many of the audit's findings a check is in.
spec fn Audit.mentions(self, check: Int) -> Int {
  @solved.sum(solved => times_in(solved.checks, check))
    + @discrepancies.sum(found => times_in(found.checks, check) + times_in(found.mended_by, check))
    + times_in(@unchecked, check)
}

pub fn run(account: Account, allowance: Allowance) -> Audit {
  claim result.is_true_of(account)

  // No check is passed over, and none is reported twice.
  claim every check in 0..account.checks.size { result.mentions(check) == 1 }

  auditor = Auditor(account, allowance)
  auditor.conclude(auditor.sift_all())
}

type Auditor { account: read Account, allowance: Allowance, excesses: List<Linear>, limits: Ranges }
  claim are_excesses_of(@excesses, @account) and are_limits_of(@limits, @account)

fn Auditor.new(account: Account, allowance: Allowance) -> Auditor {
  claim identical(result.account, account)

  var limits = Ranges()
  for unknown, gap in account.gaps {
    invariant are_limits_of(limits, account)

    limits[unknown] = Interval { low: gap.low, high: gap.high }
  }

  Auditor { account, allowance, excesses: account.checks.map(check => check.excess()), limits }
}

// Searches for a reading with which these checks all hold.
fn Auditor.try_checks(self, checks: [Size]) -> Outcome {
  claim if result is :impossible { is_impossible(@account, checks) }

  sums = @sums_of(checks)
  var budget = @budget(sums)
  @try_sums(sums, @limits, edit budget)
}

// The search cancels the balances between sums by adding each sum to those before it. Where
// branches meet, that only works from the last sum back.
fn Auditor.sums_of(self, run: [Size]) -> List<Linear> {
  claim every values: Values { search.solves(values, result) == @account.holds(run, values) }

  var excesses = run.map(check => copy @excesses[check])
  if runs.has_branches(@account, run) { excesses.reverse() }
  excesses
}

fn Auditor.try_sums(self, sums: [Linear], limits: Ranges, edit budget: Budget) -> Outcome {
  claim if result is :impossible {
    every values: Values { not search.fits(values, sums, limits, @account.ceilings) }
  }

  can_hold = deduce.can_hold(sums, limits, @account.ceilings, edit budget) catch OutOfSteps(_) {
    return :gave_up
  }

  if can_hold { :possible } else { :impossible }
}

fn Auditor.budget(self, excesses: [Linear]) -> Budget {
  steps = @allowance.steps + @allowance.per_unknown * excesses.sum(excess => excess.factors.size)
  Budget { steps, may_stride: @account.has_summary }
}

// Returns none if the search runs out of steps.
fn Auditor.deduction(self, checks: [Size]) -> Deduction? {
  excesses = @sums_of(checks)
  var budget = @budget(excesses)
  deduce.deduce(excesses, @limits, @account.ceilings, edit budget) catch OutOfSteps(_) { none }
}

// Puts each failure down to its stray figure if it has one, and leaves it unchecked if that can't
// be told. Otherwise it's a discrepancy of its own.
fn Auditor.conclude(self, take sifted: Sifted) -> Audit {
  proved require sifted.is_true_of(@account)
  claim result.is_true_of(@account)
  claim every check: Size { result.mentions(check) == (old sifted).mentions(check) }

  Sifted { solved, failures, unchecked } = take sifted
  var audit = Audit { solved, unchecked }
  if failures.is_empty() { return audit }
  Verdicts { standings, strays } = @find_strays(failures, audit.unchecked)
  for done, failure in failures {
    invariant audit.is_true_of(@account) and every check: Size {
      audit.mentions(check) + mentions_in(failures[done..], check) == (old sifted).mentions(check)
    }

    if standings[failure.last] is :gave_up {
      audit.unchecked.extend(failure.checks)
      audit.unsettled.extend(failure.checks)
    } else if @find_cause(audit, failure, strays) is some(at) {
      edit cause = audit.discrepancies[at]
      if not cause.mended_by.is_empty() { panic("a balance goes into one check") }
      mendings = strays[cause.last]
      cause.mended_by = failure.checks
      cause.mendings = mendings.map(mending => mending.guess)
      if failure.gave_up or mendings.any(mending => mending.outcome is :gave_up) {
        cause.gave_up = true
      }
    } else {
      audit.discrepancies.push(@sized(failure))
    }
  }

  audit
}

// Returns the position of the discrepancy whose stray figure a failure starts from, if there is
// one.
fn Auditor.find_cause(self, audit: Audit, failure: Failure, strays: Mendings) -> Size? {
  claim if result is some(at) {
    audit.discrepancies.get(at) is some(found) and go_on_from(@account, failure.checks, found.last)
  }

  for check in failure.checks {
    for source in @account.checks[check].added.sources {
      if strays.has(source) and audit.find_discrepancy(source) is some(at) { return at }
    }
  }

  none
}

// Works out how large a failure's error is, from what the earlier checks in its run settle.
fn Auditor.sized(self, failure: Failure) -> Discrepancy {
  proved require failure.is_true_of(@account)
  claim result.is_true_of(@account) and result.checks == failure.checks
  claim result.mended_by.is_empty()

  sum = @excesses[failure.last]
  var assumed = Values(), gave_up = failure.gave_up
  for branch in runs.apart(@account, failure.run[..failure.run.size - 1]) {
    deduction = @deduction(branch) else {
      gave_up = true
      continue
    }

    for unknown, _ in deduction.fitting {
      if not sum.factors.has(unknown) { continue }
      if deduction.settled.get(unknown) is some(value) {
        assumed[unknown] = value
      } else if not deduction.rivals.has(unknown) {
        gave_up = true
      }
    }
  }

  excess = sum.given(assumed).value()
  Discrepancy { checks: failure.checks, last: failure.last, assumed, excess, gave_up }
}
