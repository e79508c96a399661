// What an audit says about each unreadable figure.
import ./accounts { Account, Blot }
import ./audit { Audit, Solved }
import ./linear { Unknown, Values, agrees }
import ./ratio { Ratio }

// What came of trying to recover one figure.
pub type Recovery =
  // Only this value fits. It rests on the balances of the checks in `doubts`, which may be wrong.
  | filled(value: Ratio, doubts: List<Size>)
  // Both of these fit, and maybe others.
  | ambiguous(Ratio, Ratio)
  // It's a part of the discrepancy that's reported at this check.
  | disputed(check: Size)
  // No written balance includes it.
  | uncovered
  // The search ran out of steps.
  | undecided

// `by_blot` has an item for each of the account's blots, and `values` has the unknowns of those
// that are filled.
pub data Recoveries { by_blot: List<Recovery> = [], values: Values = Map() }

// Says that the values could be under the blots, and make every check hold that can. Those in a
// discrepancy, and those that the search gave up on, needn't.
spec fn fit(values: Values, account: Account, findings: Audit) -> Bool {
  account.allows(values)
    and every solved in findings.solved { account.holds(solved.checks, values) }
}

spec fn Recovery.is_true_of(self, blot: Blot, values: Values) -> Bool {
  if self is :filled(value, _) { blot.value.at(values) == value.value() }
}

pub fn of(account: Account, findings: Audit) -> Recoveries {
  proved require findings.is_true_of(account)

  // A figure is filled only when one value fits.
  claim result.by_blot.size == account.blots.size
  claim every values: Values {
    every at, recovery in result.by_blot {
      if fit(values, account, findings) { recovery.is_true_of(account.blots[at], values) }
    }
  }

  sources = find_sources(account, findings)
  doubts = find_doubts(account, findings)
  var recoveries = Recoveries {}
  for done, blot in account.blots {
    invariant recoveries.by_blot.size == done
    invariant every values: Values {
      every at, recovery in recoveries.by_blot {
        if fit(values, account, findings) { recovery.is_true_of(account.blots[at], values) }
      }
    }

    // All the digits of a figure are in the same checks.
    recovery: Recovery = match sources.get(blot.first_unknown()) {
      some(:solved(at)) => recover(blot, findings.solved[at], doubts[at], edit recoveries.values)
      some(:disputed(check)) => :disputed(check)
      some(:unchecked) => :undecided
      none => :uncovered
    }

    recoveries.by_blot.push(recovery)
  }

  recoveries
}

// Where an unknown was dealt with.
type Source = solved(Size) | disputed(Size) | unchecked

// A balance is in two checks, and what one of them says only counts if the other can hold too. So
// the worse sources are put in last.
fn find_sources(account: Account, findings: Audit) -> Map<Unknown, Source> {
  var sources = Map<Unknown, Source>()
  for at, solved in findings.solved {
    for unknown, _ in solved.deduction.fitting { sources[unknown] = :solved(at) }
  }

  for check in findings.unchecked {
    for unknown in account.checks[check].excess().factors.keys() { sources[unknown] = :unchecked }
  }

  for found in findings.discrepancies {
    for check in found.checks + found.mended_by {
      for unknown in account.checks[check].excess().factors.keys() {
        sources[unknown] = :disputed(found.last)
      }
    }
  }

  sources
}

// If the figure is filled, its unknowns are added to `filled`.
fn recover(blot: Blot, solved: Solved, doubts: [Size], edit filled: Values) -> Recovery {
  claim every values: Values {
    if agrees(values, solved.deduction.settled) { result.is_true_of(blot, values) }
  }

  deduction = solved.deduction
  unknowns = blot.value.factors.keys()
  if blot.value.given(deduction.settled).value() is some(value) {
    for unknown in unknowns {
      filled[unknown] = deduction.settled.get(unknown) else panic("it's settled")
    }

    return :filled(value, doubts)
  }

  for unknown in unknowns {
    changes = deduction.rivals.get(unknown) else continue
    usual = blot.value.given(deduction.fitting).constant
    other = blot.value.given(changes).given(deduction.fitting).constant
    return if usual.is_below(other) { :ambiguous(usual, other) } else { :ambiguous(other, usual) }
  }

  :undecided
}

// Returns, for each solved run, the balances at its ends that a discrepancy is also made from.
fn find_doubts(account: Account, findings: Audit) -> List<List<Size>> {
  // If a discrepancy is mended, its own balance is known to be the wrong one. An unsettled check
  // may be a discrepancy.
  var disputed = copy findings.unsettled
  for found in findings.discrepancies {
    if found.mended_by.is_empty() { disputed.extend(found.checks) }
  }

  findings.solved.map(solved => {
    var doubts = List<Size>()
    for at in solved.checks {
      check = account.checks[at]
      for source in check.added.sources {
        if findings.find_discrepancy(source) is not none or findings.unsettled.has(source) {
          doubts.push(source)
        }
      }

      if check.next is some(next) and disputed.has(next) { doubts.push(at) }
    }

    doubts.sorted()
  })
}
