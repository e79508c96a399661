// A *run* is a list of checks that unreadable balances tie together. Each comes after those that it
// goes on from. Where several branches meet in one sum, each branch's checks are next to each
// other.
import ./accounts { Account }

pub spec fn times_in(checks: [Size], check: Int) -> Int { checks.count(other => other == check) }

pub spec fn times_among(runs: [List<Size>], check: Int) -> Int {
  runs.sum(run => times_in(run, check))
}

// Says that the balance of the check at this position goes into a later one of the checks.
pub spec fn leads_on(account: Account, checks: [Size], at: Int) -> Bool {
  any later in 0..checks.size {
    0 <= at < later and account.checks.get(checks[at])?.next == checks[later]
  }
}

// Says that each check leads on to another, and so in the end to the last, however many meet.
pub spec fn lead_to_last(account: Account, checks: [Size]) -> Bool {
  every at in 0..checks.size - 1 { leads_on(account, checks, at) }
}

// Returns how many checks are in the first of some runs that stand end to end.
pub fn first_size(account: Account, checks: [Size]) -> Size {
  require not checks.is_empty()
  claim 1 <= result <= checks.size and lead_to_last(account, checks[..result])

  // The sums that earlier balances go into, until they're reached.
  var awaited = Set<Size?>(), size = 1
  for at in 1..checks.size {
    invariant every earlier in 0..at - 1 {
      leads_on(account, checks[..at], earlier)
        or awaited.has(account.checks.get(checks[earlier])?.next)
    }

    next = account.checks[checks[at - 1]].next
    if next != checks[at] { awaited.add(next) }
    _ = awaited.swap_remove(checks[at])
    if awaited.is_empty() { size = at + 1 }
  }

  size
}

// Parts some runs that stand end to end, as they do once the sum that they met in is taken away.
pub fn apart(account: Account, checks: [Size]) -> List<List<Size>> {
  // Each check is in just one of them.
  claim every check: Size { times_among(result, check) == times_in(checks, check) }
  claim every run in result {
    every check in run { checks.has(check) }
  }

  present = Set.of(checks)
  var found = List<List<Size>>(), run = List<Size>()
  for at, check in checks {
    invariant at < checks.size or run.is_empty()
    invariant every other: Size {
      times_among(found, other) + times_in(run, other) == times_in(checks[..at], other)
    }

    run.push(check)
    goes_on = account.checks[check].next is some(next) and present.has(next)
    if at == checks.size - 1 or not goes_on { found.push(replace(edit run, [])) }
  }

  found
}

// Says that some sum in the run goes on from two or more of its other checks.
pub fn has_branches(account: Account, run: [Size]) -> Bool {
  any at in 1..run.size { account.checks[run[at - 1]].next != run[at] }
}
