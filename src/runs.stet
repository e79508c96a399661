// A *run* is a list of checks that unreadable balances tie together. Each comes after those that it
// goes on from. Where several branches meet in one sum, each branch's checks are next to each
// other.
import ./sums { Account }

pub spec fn times_in(checks: [Size], check: Int) -> Int { checks.count(other => other == check) }

pub spec fn times_among(runs: [List<Size>], check: Int) -> Int {
  runs.sum(run => times_in(run, check))
}

// Returns how many checks are in the first of some runs that stand end to end.
pub fn first_size(account: Account, checks: [Size]) -> Size {
  require not checks.is_empty()
  claim 1 <= result <= checks.size

  var last = 0
  for at, check in checks {
    if account.checks[checks[last]].next == check { last = at }
  }

  last + 1
}

// Parts some runs that stand end to end, as they do once the sum that they met in is taken away.
pub fn apart(account: Account, checks: [Size]) -> List<List<Size>> {
  // Each check is in just one of them.
  claim every check: Size { times_among(result, check) == times_in(checks, check) }
  claim every run in result {
    every check in run { checks.has(check) }
  }

  present = Set.of(checks)
  var found = List<List<Size>>(), run = List<Size>()
  for at, check in checks {
    invariant at < checks.size or run.is_empty()
    invariant every other: Size {
      times_among(found, other) + times_in(run, other) == times_in(checks[..at], other)
    }

    run.push(check)
    goes_on = account.checks[check].next is some(next) and present.has(next)
    if at == checks.size - 1 or not goes_on { found.push(replace(edit run, [])) }
  }

  found
}

// Says that some sum in the run goes on from two or more of its other checks.
pub fn has_branches(account: Account, run: [Size]) -> Bool {
  any at in 1..run.size { account.checks[run[at - 1]].next != run[at] }
}

// Returns these checks of a run, with all the others that are only tied to its last through them.
pub fn with_branches(account: Account, run: [Size], checks: [Size]) -> Set<Size> {
  var found = Set.of(checks)
  for check in reverse run {
    if account.checks[check].next is some(next) and found.has(next) { found.add(check) }
  }

  found
}
