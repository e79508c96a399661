part of audit

spec fn are_excesses_of(excesses: [Linear], account: Account) -> Bool {
  excesses.size == account.checks.size and every at, check in account.checks {
    every values: Values { excesses[at].at(values) == check.excess_at(values) }
  }
}

spec fn are_limits_of(limits: Ranges, account: Account) -> Bool {
  every unknown, range in limits {
    account.gaps.get(unknown) is some(gap) and range.low == gap.low and range.high == gap.high
  }
}
