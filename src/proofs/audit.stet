part of audit

spec fn are_excesses_of(excesses: [Linear], account: Account) -> Bool {
  excesses.size == account.checks.size and every at, check in account.checks {
    every values: Values { excesses[at].at(values) == check.excess_at(values) }
  }
}

spec fn are_limits_of(limits: Ranges, account: Account) -> Bool {
  every unknown, range in limits {
    account.gaps.get(unknown) is some(gap) and range.low == gap.low and range.high == gap.high
  }
}

spec fn Sifted.is_true_of(self, account: Account) -> Bool {
  (every failure in @failures { failure.is_true_of(account) })
    and every solved in @solved { solved.is_true_of(account) }
}

spec fn mentions_in(failures: [Failure], check: Int) -> Int {
  failures.sum(failure => times_in(failure.checks, check))
}

// How many of the findings so far a check is in.
spec fn Sifted.mentions(self, check: Int) -> Int {
  @solved.sum(solved => times_in(solved.checks, check))
    + mentions_in(@failures, check)
    + times_in(@unchecked, check)
}

// Says that it has what an earlier one had, and these checks once each besides.
spec fn Sifted.adds(self, earlier: Sifted, checks: [Size]) -> Bool {
  every check: Size {
    @mentions(check) == earlier.mentions(check) + times_in(checks, check)
  }
}

spec fn Parts.are_of(self, failed: [Size], account: Account) -> Bool {
  not @needed.is_empty()
    and are_tied(account, @needed)
    and lead_to_last(account, @needed)
    and are_blotted(account, @spared)
    and every check: Size {
      times_in(@needed, check) + times_in(@spared, check) == times_in(failed, check)
    }
}

// Says of a run that's listed backward what `lead_to_last` says of one in order.
spec fn lead_to_first(account: Account, checks: [Size]) -> Bool {
  every at in 1..checks.size {
    any earlier in 0..at { account.checks.get(checks[at])?.next == checks[earlier] }
  }
}

proof fn turned_round(account: Account, backward: [Size], run: [Size]) {
  require lead_to_first(account, backward), run.size == backward.size
  require every at, check in run { check == backward[run.size - 1 - at] }
  claim lead_to_last(account, run)
}

// The search is given the ranges that the account has.
proof fn limits_are_the_accounts(auditor: Auditor) {
  claim every values: Values {
    if auditor.account.allows(values) { search.is_within(values, auditor.limits) }
  }
}
