// What an audit says about each unreadable figure.
import ./audit { Audit, Solved }
import ./linear { Unknown, Values }
import ./ratio { Ratio }
import ./sums { Account, Blank }

pub type Reading =
  // Only this value fits. It rests on the balances of the checks in `doubts`, which may be wrong.
  | filled(value: Ratio, doubts: List<Size>)
  // Both of these fit, and maybe others.
  | ambiguous(Ratio, Ratio)
  // It's a part of the discrepancy that's reported at this check.
  | disputed(check: Size)
  // No written balance includes it.
  | uncovered
  // The search ran out of steps.
  | undecided

// `by_blank` has an item for each of the account's blanks, and `values` has the unknowns of those
// that are filled.
pub data Readings { by_blank: List<Reading> = [], values: Values = Map() }

pub fn of(account: Account, findings: Audit) -> Readings {
  sources = find_sources(account, findings)
  var readings = Readings {}
  for blank in account.blanks {
    // All the digits of a figure are in the same checks.
    match sources.get(blank.first_unknown()) {
      some(:solved(at)) => readings.add_solved(blank, findings.solved[at], findings)
      some(:disputed(check)) => readings.by_blank.push(:disputed(check))
      some(:unchecked) => readings.by_blank.push(:undecided)
      none => readings.by_blank.push(:uncovered)
    }
  }

  readings
}

// Where an unknown was dealt with.
type Source = solved(Size) | disputed(Size) | unchecked

// A balance is in two checks, and what one of them says only counts if the other can hold too. So
// the worse sources are put in last.
fn find_sources(account: Account, findings: Audit) -> Map<Unknown, Source> {
  var sources = Map<Unknown, Source>()
  for at, solved in findings.solved {
    for unknown, _ in solved.deduction.fitting { sources[unknown] = :solved(at) }
  }

  for check in findings.unchecked {
    for unknown in account.checks[check].excess().factors.keys() { sources[unknown] = :unchecked }
  }

  for found in findings.discrepancies {
    for check in account.checks[found.first..found.end()] {
      for unknown in check.excess().factors.keys() { sources[unknown] = :disputed(found.last) }
    }
  }

  sources
}

fn Readings.add_solved(edit self, blank: Blank, solved: Solved, findings: Audit) {
  deduction = solved.deduction
  unknowns = blank.value.factors.keys()
  if blank.value.given(deduction.settled).value() is some(value) {
    for unknown in unknowns {
      @values[unknown] = deduction.settled.get(unknown) else panic("it's settled")
    }

    @by_blank.push(:filled(value, doubts(solved, findings)))
    return
  }

  for unknown in unknowns {
    changes = deduction.rivals.get(unknown) else continue
    usual = blank.value.given(deduction.fitting).constant
    other = blank.value.given(changes).given(deduction.fitting).constant
    @by_blank.push(
      if usual.is_below(other) { :ambiguous(usual, other) } else { :ambiguous(other, usual) }
    )
    return
  }

  @by_blank.push(:undecided)
}

// Returns the balances at the ends of the solved checks that a discrepancy is also made from.
fn doubts(solved: Solved, findings: Audit) -> List<Size> {
  var checks = List<Size>()
  next = findings.discrepancies.partition_point(found => found.first < solved.start)
  if findings.discrepancies.get(next - 1) is some(found) and found.last + 1 == solved.start {
    checks.push(found.last)
  }

  // If a discrepancy is mended, its own balance is known to be the wrong one.
  if findings.discrepancies.get(next) is some(found)
      and found.first == solved.end
      and found.mended_at is none {
    checks.push(solved.end - 1)
  }

  checks
}
