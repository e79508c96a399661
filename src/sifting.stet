// Parts an account's checks into runs that hold and runs that fail.
//
// An unreadable balance ties the check that ends in it to the one that starts from it, so the
// checks are solved in runs. Where a run can't hold, the fewest neighboring checks that contradict
// each other are a failure, and the rest of the run is solved without them.
part of audit

// A run of checks that can't all hold. It isn't yet known whether an earlier error is to blame.
data Failure {
  checks: List<Size>,
  // The last of them.
  last: Size,
  // All the checks that may have something to say about the last one, even if they aren't needed.
  run: List<Size>,
  // Says that a longer search might have left more of those out of `checks`.
  gave_up: Bool,
}

// Where the checks stand before any failure is put down to another. Each is in just one of these.
data Sifted {
  solved: List<Solved> = [],
  // These are in the order of their last checks.
  failures: List<Failure> = [],
  unchecked: List<Size> = [],
}

spec fn Failure.is_true_of(self, account: Account) -> Bool {
  @checks.last() == @last
    and is_impossible(account, @checks)
    and are_tied(account, @checks)
    and lead_to_last(account, @checks)
}

fn Auditor.sift_all(self) -> Sifted {
  claim result.is_true_of(@account)
  claim every check in 0..@account.checks.size { result.mentions(check) == 1 }

  var sifted = Sifted {}

  // For each check, the runs that are tied to it.
  var waiting = List.filled(@account.checks.size, List<Size>())
  for at, check in @account.checks {
    invariant every checks in waiting { are_blotted(@account, checks) }
    invariant every done in 0..at { waiting[done].is_empty() }

    // Each earlier check is in just one finding, or else it's waiting.
    invariant every other: Size {
      sifted.mentions(other) + times_among(waiting, other) == if other < at { 1 } else { 0 }
    }

    var checks = replace(edit waiting[at], [])
    checks.push(at)
    if check.next is some(next) and check.is_blotted() {
      if next <= at { panic("a sum only goes forward") }
      branches = replace(edit waiting[next], [])
      waiting[next] = @join(edit sifted, branches, checks)
    } else {
      @resolve(edit sifted, checks)
    }
  }

  sifted
}

// Puts together two lots of checks that are tied to the same sum. Only the longer is left to be
// sifted along with that sum, so that no check is sifted many times.
fn Auditor.join(
  self,
  edit sifted: Sifted,
  take longer: List<Size>,
  take shorter: List<Size>,
) -> List<Size> {
  proved require sifted.is_true_of(@account),
    are_blotted(@account, longer),
    are_blotted(@account, shorter)
  claim sifted.is_true_of(@account) and are_blotted(@account, result)
  claim every check: Size {
    sifted.mentions(check) + times_in(result, check)
      == (old sifted).mentions(check) + times_in(old longer, check) + times_in(old shorter, check)
  }

  if longer.size < shorter.size { swap(edit longer, edit shorter) }
  done = @sift(edit sifted, shorter)
  longer.extend(shorter[done..])
  longer
}

fn Auditor.resolve(self, edit sifted: Sifted, checks: [Size]) {
  proved require sifted.is_true_of(@account), are_tied(@account, checks)
  claim sifted.is_true_of(@account) and sifted.adds(old sifted, checks)

  done = @sift(edit sifted, checks)
  if done < checks.size { @solve(edit sifted, checks[done..]) }
}

// Deals with the checks as far as the last failure among them, and returns how many that is.
// All but the first of the branches that meet in a sum should have been sifted already.
fn Auditor.sift(self, edit sifted: Sifted, checks: [Size]) -> Size {
  proved require sifted.is_true_of(@account), are_tied(@account, checks)
  claim result <= checks.size
    and sifted.is_true_of(@account)
    and sifted.adds(old sifted, checks[..result])

  var done = 0
  while done < checks.size {
    // Each check before `done` has been put in just one finding, and no later one in any.
    invariant done <= checks.size and sifted.adds(old sifted, checks[..done])

    size = @first_failure(checks[done..]) else break
    @add_failure(edit sifted, checks[done..done + size.count], size.gave_up)
    done += size.count
  }

  done
}

fn Auditor.solve(self, edit sifted: Sifted, checks: [Size]) {
  proved require sifted.is_true_of(@account)
  claim sifted.is_true_of(@account) and sifted.adds(old sifted, checks)

  if @deduction(checks) is some(deduction) {
    solved = Solved { checks, deduction }
    prove solved.is_true_of(@account) by { limits_are_the_accounts(self) }
    sifted.solved.push(solved)
  } else {
    sifted.unchecked.extend(checks)
  }
}

fn Auditor.add_failure(self, edit sifted: Sifted, failed: [Size], gave_up: Bool) {
  proved require sifted.is_true_of(@account), not failed.is_empty()
  proved require are_tied(@account, failed), lead_to_last(@account, failed)
  proved require is_impossible(@account, failed)
  claim sifted.is_true_of(@account) and sifted.adds(old sifted, failed)

  parts = @narrow_down(failed)
  branches = runs.apart(@account, parts.spared)
  for done, branch in branches {
    invariant sifted.is_true_of(@account) and every check: Size {
      sifted.mentions(check) == (old sifted).mentions(check) + times_among(branches[..done], check)
    }

    @resolve(edit sifted, branch)
  }

  last = parts.needed[parts.needed.size - 1]
  at = sifted.failures.partition_point(found => found.last < last)
  sifted.failures.insert(at, Failure {
    checks: parts.needed,
    last,
    run: failed,
    gave_up: gave_up or parts.gave_up,
  })
}

// Returns how many checks it takes, from the first on, before they can't all hold.
fn Auditor.first_failure(self, checks: [Size]) -> Least? {
  require not checks.is_empty()
  claim if result is some(size) {
    1 <= size.count <= checks.size
      and is_impossible(@account, checks[..size.count])
      and lead_to_last(@account, checks[..size.count])
  }

  var size = 1
  while @try_checks(@first_run(checks[..size])) is not :impossible {
    if size == checks.size { return none }
    size = min(size * 2, checks.size)
  }

  last = shortest(size - 1, count => @try_checks(@first_run(checks[..count + 1])))
  Least { ..last, count: @first_run(checks[..last.count + 1]).size }
}

// Leaves out any sifted branches that come before the sum in which they meet the first.
fn Auditor.first_run(self, checks: [Size]) -> [Size] { checks[..runs.first_size(@account, checks)] }

// A run that can't hold, parted into the checks that it takes to contradict each other, and the
// rest. If the search `gave_up`, a longer one might have spared more.
data Parts { needed: List<Size>, spared: List<Size>, gave_up: Bool = false }

fn Auditor.narrow_down(self, failed: [Size]) -> Parts {
  proved require not failed.is_empty(), are_tied(@account, failed), is_impossible(@account, failed)
  proved require lead_to_last(@account, failed)
  claim result.are_of(failed, @account) and is_impossible(@account, result.needed)

  if runs.has_branches(@account, failed) { return @prune(failed) }
  first = @latest_start(failed)
  Parts { needed: failed[first.count..], spared: failed[..first.count], gave_up: first.gave_up }
}

// Tries doing without ever smaller groups of a run's checks. That may take two searches for each
// check, so they share one budget.
fn Auditor.prune(self, failed: [Size]) -> Parts {
  proved require not failed.is_empty(), are_tied(@account, failed), is_impossible(@account, failed)
  proved require lead_to_last(@account, failed)
  claim result.are_of(failed, @account) and is_impossible(@account, result.needed)

  var budget = Budget { steps: @allowance.for_pruning, may_stride: true }
  var parts = Parts { needed: failed, spared: [] }, size = failed.size - 1
  if @needs_each(failed) catch OutOfSteps(_) { false } { return parts }
  while size > 0 {
    earlier = copy parts.needed[..parts.needed.size - 1]
    for group in earlier.chunks(size) {
      fewer = @without(failed, Set.of(group).union(Set.of(parts.spared)))
      if fewer.needed.size == parts.needed.size { continue }
      match @try_sums(@sums_of(fewer.needed), @limits, edit budget) {
        :impossible => parts = fewer
        :possible => {}
        :gave_up => return Parts { ..parts, gave_up: true }
      }
    }

    size /= 2
  }

  parts
}

// Is true only if the run can hold without the first check of any one branch, so that none can be
// spared. That's usual, and too slow to show by searching a long summary for each. So it holds the
// other branches to one reading, and only searches the balances from that check to the last.
fn Auditor.needs_each(self, run: [Size]) -> Bool {
  (earlier, last) = (run[..run.size - 1], run[run.size - 1])
  sums = @sums_of(earlier)
  var budget = @budget(sums)
  reading = deduce.reading(sums, @limits, @account.ceilings, edit budget) else return false
  held = Held { reading, sums: Map.of(run, check => (check, @excesses[check].given(reading))) }
  reached = Set.of(earlier.map(check => @account.checks[check].next))
  for first in earlier {
    if reached.has(first) { continue }
    path = @sums_after(first, last, held)
    if not deduce.can_hold(path, @limits, @account.ceilings, edit budget) { return false }
  }

  true
}

// A reading, and each check's sum once that's put in.
data Held { reading: read Values, sums: Map<Size, Linear> }

// Returns the sums that lead on from one check to the last. The balances on the way are set free,
// and all else is held.
fn Auditor.sums_after(self, first: Size, last: Size, held: Held) -> List<Linear> {
  var path = List<Linear>(), from = first
  while from != last {
    to = @account.checks[from].next else panic("each check leads on to the last")
    var sum = copy held.sums[to]
    for check in [from, to] {
      set_free(edit sum, @account.checks[check].written.value, @excesses[to], held.reading)
    }

    path.push(sum)
    from = to
  }

  path
}

// `sum` was made by putting a reading into `original`. This undoes that for a balance's unknowns,
// which is quicker than going through all of a summary's again.
fn set_free(edit sum: Linear, balance: Linear, original: Linear, reading: Values) {
  for unknown, _ in balance.factors {
    value = reading.get(unknown) else continue
    factor = original.factor_of(unknown)
    sum.add_unknown(unknown, factor)
    sum.add_multiple(linear.of(ratio.whole(value)), factor.neg())
  }
}

// Spares these checks, and all the others that are only tied to the last through them. The last
// check is always needed.
fn Auditor.without(self, failed: [Size], spared: Set<Size>) -> Parts {
  proved require not failed.is_empty(), are_tied(@account, failed)
  claim result.are_of(failed, @account)

  // Both lists are made from the last check back.
  last = failed[failed.size - 1]
  var parts = Parts { needed: [last], spared: [] }, kept = Set.of([last])
  for at, check in reverse failed[..failed.size - 1] {
    invariant parts.needed.first() == last and every other in kept { parts.needed.has(other) }
    invariant lead_to_first(@account, parts.needed)
    invariant are_blotted(@account, parts.needed[1..]) and are_blotted(@account, parts.spared)
    invariant every other: Size {
      times_in(parts.needed, other) + times_in(parts.spared, other) == times_in(failed[at..], other)
    }

    if not spared.has(check) and @account.checks[check].next is some(next) and kept.has(next) {
      parts.needed.push(check)
      kept.add(check)
    } else {
      parts.spared.push(check)
    }
  }

  spec backward = parts.needed
  parts.needed.reverse()
  parts.spared.reverse()
  proof turned_round(@account, backward, parts.needed)
  parts
}

// Returns how many checks can be left off the start, so that the rest still can't all hold.
fn Auditor.latest_start(self, checks: [Size]) -> Least {
  proved require not checks.is_empty(), is_impossible(@account, checks)
  claim result.count < checks.size and is_impossible(@account, checks[result.count..])

  last = checks.size - 1
  earlier = shortest(last, count => @try_checks(checks[last - count..]))
  Least { ..earlier, count: last - earlier.count }
}

// If the search `gave_up`, it was on the next count that this could have been.
data Least { count: Size, gave_up: Bool }

// Returns the least count that's known to be impossible, given that `most` is. It works up from 0,
// since the answer is usually small and a large count is slow to try.
fn shortest(most: Size, try_count: fn(Size) -> Outcome) -> Least {
  claim result.count <= most and (result.count == most or try_count(result.count) == :impossible)

  var low = 0, high = most, gave_up = false
  while low < high {
    count = min(2 * low, (low + high) / 2)
    outcome = try_count(count)
    if outcome is :impossible {
      high = count
    } else {
      low = count + 1
      gave_up = outcome is :gave_up
    }
  }

  Least { count: high, gave_up }
}
