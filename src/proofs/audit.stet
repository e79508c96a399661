part of audit

spec fn are_excesses_of(excesses: [Linear], account: Account) -> Bool {
  excesses.size == account.checks.size and every at, check in account.checks {
    every values: Values { excesses[at].at(values) == check.excess_at(values) }
  }
}

spec fn are_limits_of(limits: Ranges, account: Account) -> Bool {
  every unknown, range in limits {
    account.gaps.get(unknown) is some(gap) and range.low == gap.low and range.high == gap.high
  }
}

spec fn Audit.is_done_up_to(self, end: Int, account: Account) -> Bool {
  @is_true_of(account) and every check: Size {
    @mentions(check) == if check < end { 1 } else { 0 }
  }
}

// What the search is asked is what the account says.
proof fn states_the_account(auditor: Auditor, start: Size, end: Size) {
  claim every values: Values {
    if auditor.account.allows(values) { search.is_within(values, auditor.limits) }
  }

  claim every values: Values {
    if start <= end <= auditor.excesses.size {
      search.solves(values, auditor.excesses[start..end])
        == auditor.account.holds(start, end, values)
    }
  }
}
