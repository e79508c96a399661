part of search

spec fn satisfies(values: Values, equations: [Equation]) -> Bool {
  every one in equations { one.holds(values) }
}

spec fn Search.may_find(self, values: Values) -> Bool {
  satisfies(values, @equations) and @trial.admits(values)
}

spec fn is_drawn_in(
  left: Interval,
  had: Interval,
  candidates: Candidates,
  unknown: Unknown,
) -> Bool {
  candidates.get(unknown) is some(possible) and every x: exact.Whole {
    if left.holds(x.value) {
      had.holds(x.value)
    } else {
      not (had.holds(x.value) and possible.has(x.value))
    }
  }
}

// Says that taking one of these branches would have the values among its candidates.
spec fn is_saved(values: Values, branches: [Branch], now: Trial) -> Bool {
  opaque
  any branch in branches {
    now.admitted(branch.history_size, values)
      and branch.values.has(value_in(values, branch.unknown))
  }
}

// Going back to a branch never undoes what an earlier one needs.
spec fn are_in_order(branches: [Branch], now: Trial) -> Bool {
  every at, branch in branches {
    branch.history_size <= now.history.size
      and every earlier in 0..at { branches[earlier].history_size <= branch.history_size }
  }
}
