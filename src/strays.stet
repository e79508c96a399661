// A *stray* figure is a wrong balance that the clerk didn't go on from. It makes a later check fail
// too, and putting it right mends both.
//
// The two failures alone may be mended by a reading that other sums rule out. So one reading has to
// bear out all the strays, along with every sum that blots tie to them and that's taken to hold.
// That's each check but the last of a failure. Of two strays that clash, the earlier is kept.
//
// In this file, a balance and a failure both go by the position of a check. A failure's is its
// last.
part of audit

// What a check's balance is taken to be. It's `gave_up` if a search that would tell did.
type Standing = right | wrong | stray | gave_up

// A way to put a balance right, and whether the next failure's checks can then hold.
data Mending { guess: Guess, outcome: Outcome }

// The ways to put right each of some balances.
type Mendings = Map<Size, List<Mending>>

// `strays` has just the balances that are stray figures.
data Verdicts { standings: List<Standing>, strays: Mendings }

type Inquest {
  auditor: read Auditor,
  standings: List<Standing>,
  // The failure that each check is in, if any.
  failure_of: [read Failure?],
  // Those of each wrong balance that's been tried. The possible ones are first, and the impossible
  // ones are left out.
  mendings: Mendings = Map(),
  // What the sums are known to leave of some unknowns' ranges. It only saves searches.
  narrowed: Ranges = Map(),
}

// A balance that may be a stray, and the failure that it's said to have made.
data Lead { stray: Size, failure: Size }

fn Auditor.find_strays(self, failures: [Failure], unchecked: [Size]) -> Verdicts {
  var standings = List.filled(@account.checks.size, Standing.right)
  var failure_of = List<read Failure?>.filled(@account.checks.size, none)
  for check in unchecked { standings[check] = :gave_up }
  for failure in failures {
    standings[failure.last] = :wrong
    for check in failure.checks { failure_of[check] = failure }
  }

  var inquest = Inquest { auditor: self, standings, failure_of }
  for cluster in inquest.clusters(failures) {
    inquest.narrowed.clear()
    inquest.judge_all(cluster)
  }

  var strays = take inquest.mendings
  strays.retain((check, _) => inquest.standings[check] is :stray)
  Verdicts { standings: inquest.standings, strays }
}

// Parts the failures that go on from a wrong balance into lots that have no bearing on each other.
fn Inquest.clusters(self, failures: [Failure]) -> List<List<Size>> {
  var last_reached = List.filled_by(@standings.size, at => Size(at))
  for at, check in reverse @auditor.account.checks {
    if (@standings[at] is :wrong or check.is_blotted()) and check.next is some(next) {
      last_reached[at] = last_reached[next]
    }
  }

  var clusters = Map<Size, List<Size>>()
  for failure in failures {
    if @suspects(failure.last).is_empty() { continue }
    clusters.get_or_insert(last_reached[failure.last], []).push(failure.last)
  }

  clusters.values()
}

// Thousands of strays may be tied to one summary, which is too long to search for each. So it tries
// as many at once as it can, and by halves where that fails.
fn Inquest.judge_all(edit self, failures: [Size]) {
  if failures.size == 1 or not @judge_together(failures) { @judge_by_halves(failures) }
}

fn Inquest.judge_by_halves(edit self, failures: [Size]) {
  if failures is [failure] { return @judge(failure) }
  (earlier, later) = (failures[..failures.size / 2], failures[failures.size / 2..])
  if earlier.size > 1 and @judge_together(earlier) {
    // The trouble has to be in the later half, so that isn't tried as a whole.
    @judge_by_halves(later)
  } else {
    @judge_by_halves(earlier)
    @judge_all(later)
  }
}

// Puts a failure down to a stray, if just one figure can be it.
fn Inquest.judge(edit self, failure: Size) {
  var found: Lead? = none
  for stray in @suspects(failure) {
    lead = Lead { stray, failure }
    var outcome = @screen(lead)
    if outcome is :impossible { continue }
    if outcome is :possible {
      @accept(lead)
      outcome = @try_leads([lead])
      @withdraw(lead)
    }

    match outcome {
      :impossible => @narrow_around(lead)
      :possible if found is none => found = lead
      :possible => return
      :gave_up => {
        @standings[failure] = :gave_up
        return
      }
    }
  }

  if found is some(lead) { @accept(lead) }
}

// Judges all of these failures if one search will do for them, and otherwise none.
fn Inquest.judge_together(edit self, failures: [Size]) -> Bool {
  var leads = List<Lead>()
  is_plain = failures.all(failure => {
    for stray in @suspects(failure) {
      lead = Lead { stray, failure }
      outcome = @screen(lead)
      if outcome is :impossible { continue }
      if outcome is :gave_up or leads.last()?.failure == failure { return false }
      @accept(lead)
      leads.push(lead)
    }

    true
  })

  if is_plain and @try_leads(leads) is :possible { return true }
  for lead in leads { @withdraw(lead) }
  false
}

fn Inquest.failure_at(self, check: Size) -> read Failure {
  @failure_of[check] else panic("this check has failed")
}

// Returns the balances that a failure's checks start from, and at which other failures end.
fn Inquest.suspects(self, failure: Size) -> List<Size> {
  var found = List<Size>()
  for check in @failure_at(failure).checks {
    for source in @auditor.account.checks[check].added.sources {
      if @failure_of[source]?.last == source { found.push(source) }
    }
  }

  found
}

fn Inquest.accept(edit self, lead: Lead) {
  @standings[lead.stray] = :stray
  @standings[lead.failure] = :right
}

fn Inquest.withdraw(edit self, lead: Lead) {
  @standings[lead.stray] = :wrong
  @standings[lead.failure] = :wrong
}

// Returns the checks of the stray's own failure, and the run that goes on from them. That may have
// spared some which weren't then found to hold.
fn Inquest.checks_of(self, lead: Lead) -> List<Size> {
  @failure_at(lead.stray).checks + @failure_at(lead.failure).run.filter(
    check => @standings[check] is not :gave_up
      and (@failure_of[check]?.last else lead.failure) == lead.failure
  )
}

// Tries a lead on its own checks, which is much quicker than a search of all that's tied to it.
fn Inquest.screen(edit self, lead: Lead) -> Outcome {
  stray = lead.stray
  if @standings[stray] is :right { return :impossible }
  checks = @checks_of(lead)
  if not @mendings.has(stray) { @mendings[stray] = @auditor.mendings(checks, stray) }
  is_ruled_out = @mendings[stray].all(
    mending => not @narrowed.is_empty()
      and @auditor.try_mending(checks, stray, mending.guess, @narrowed) is :impossible
  )
  if is_ruled_out { return :impossible }

  // A balance can't be shown to be a stray while it isn't known to be wrong.
  if @standings[stray] is :wrong { @mendings[stray][0].outcome } else { :gave_up }
}

// A sum that has ruled out one lead may well rule out thousands more. So this notes what's left of
// the ranges by the sums around the lead.
fn Inquest.narrow_around(edit self, lead: Lead) {
  var checks = @tied_to([lead.failure]) else return
  checks.retain(check => @is_final(check, lead.failure))
  ways = Map.of(
    checks.filter(check => @standings[check] is :stray),
    stray => (stray, @mendings[stray][0].guess),
  )
  (sums, limits) = @auditor.mended_sums(checks, ways, @narrowed)
  var budget = @auditor.budget(sums)
  ranges = search.narrow(sums, limits, @auditor.account.ceilings, edit budget) catch OutOfSteps(_) {
    return
  }

  for unknown, range in ranges else return {
    if @auditor.limits.has(unknown) { @narrowed[unknown] = range }
  }
}

// Says that a check's sum has just one form, which no verdict from this failure on can change.
fn Inquest.is_final(self, check: Size, failure: Size) -> Bool {
  if @failure_of[check] is some(own) and own.last >= failure { return false }
  (@auditor.account.checks[check].added.sources + [check]).all(
    other => @standings[other] is not :stray or @mendings[other].size == 1
  )
}

// Searches for one reading that bears out these leads, which have been accepted, and all that's
// tied to them.
fn Inquest.try_leads(self, leads: [Lead]) -> Outcome {
  checks = @tied_to(leads.map(lead => lead.stray)) else return :gave_up
  if leads is [lead] and Set.of(@checks_of(lead)).has_all(Set.of(checks)) { return :possible }

  // A revalued total may be put right in several ways. A batch gives up after the first of each.
  strays = checks.filter(check => @standings[check] is :stray)
  var choices = List.filled(strays.size, 0)
  var budget = @auditor.budget(checks.map(check => copy @auditor.excesses[check]))
  loop {
    ways = Map.of_pairs(
      List.filled_by(strays.size, at => (strays[at], @mendings[strays[at]][choices[at]].guess))
    )
    (sums, limits) = @auditor.mended_sums(checks, ways, Map())

    // There may be very many combinations, so even setting one out is paid for.
    budget.spend(sums.size + limits.size) catch OutOfSteps(_) { return :gave_up }
    outcome = @auditor.try_sums(sums, limits, edit budget)
    if outcome is not :impossible { return outcome }
    if leads.size > 1 { return :gave_up }
    if not advance(edit choices, at => @mendings[strays[at]].size) { return :impossible }
  }
}

// Goes on to the next combination of choices, and returns false if there's none.
fn advance(edit choices: [Int], count: fn(Size) -> Size) -> Bool {
  for at in reverse 0..choices.size {
    choices[at] = (choices[at] + 1) % count(at)
    if choices[at] > 0 { return true }
  }

  false
}

// Returns, in order, these checks and all that blots or strays tie to them, short of a wrong one.
// Returns none if the search gave up on one of those.
fn Inquest.tied_to(self, take pending: List<Size>) -> List<Size>? {
  var found = Set.of(pending)
  while pending.pop() is some(at) {
    check = @auditor.account.checks[at]
    var neighbors = check.added.sources.filter(source => @ties(source))
    if @ties(at) and check.next is some(next) { neighbors.push(next) }
    for other in neighbors {
      if @standings[other] is :gave_up { return none }
      if @standings[other] is :wrong or found.has(other) { continue }
      found.add(other)
      pending.push(other)
    }
  }

  found.keys().sorted()
}

// Says that this check's balance ties it to the next.
fn Inquest.ties(self, check: Size) -> Bool {
  @standings[check] is :stray or @auditor.account.checks[check].is_blotted()
}

fn Auditor.mendings(self, checks: [Size], stray: Size) -> List<Mending> {
  var found = List<Mending>()
  for guess in @guesses(stray) {
    outcome = @try_mending(checks, stray, guess, Map())
    if outcome is not :impossible { found.push(Mending { guess, outcome }) }
  }

  found.sorted_by(mending => mending.outcome is :gave_up)
}

// Searches for a reading with which these checks hold once the stray's balance is put right in this
// way.
fn Auditor.try_mending(
  self,
  checks: [Size],
  stray: Size,
  guess: Guess,
  narrowed: Ranges,
) -> Outcome {
  // A search that gave up never makes two errors into one, or one into two.
  claim if result is :possible { deduce.can_hold returned true }
  claim if result is :impossible { deduce.can_hold returned false }

  (sums, limits) = @mended_sums(checks, Map.of_pairs([(stray, guess)]), narrowed)
  var budget = @budget(sums)
  @try_sums(sums, limits, edit budget)
}

// Returns the sums that have to come to 0 once these balances are put right, and the ranges of
// their unknowns. Each check has to come after those that it goes on from.
fn Auditor.mended_sums(
  self,
  checks: [Size],
  ways: Map<Size, Guess>,
  narrowed: Ranges,
) -> (List<Linear>, Ranges) {
  var conditions = Conditions { first: @account.gaps.size }, errors = Map<Size, Linear>()
  for check in checks {
    if ways.get(check) is some(guess) {
      next = @account.checks[check].next else panic("a check goes on from it")
      error = @error_reaching(check, guess, edit conditions)
      errors.get_or_insert(next, linear.zero()).add_multiple(error, ratio.of(1))
    } else if errors.swap_remove(check) is some(error) {
      var joined = copy error
      joined.add_multiple(@excesses[check], ratio.of(1))
      conditions.sums.push(joined)
    } else {
      conditions.sums.push(@excesses[check])
    }
  }

  if runs.has_branches(@account, checks) { conditions.sums.reverse() }
  limits = @limits_with(conditions, narrowed)
  (conditions.sums, limits)
}

// Returns the ways to put a check's balance right. If its coins aren't revalued, any one will do.
fn Auditor.guesses(self, check: Size) -> List<Guess> {
  if @account.handovers_after(check).first() is some(handover)
      and handover.revaluation is some(change) {
    return change.guesses()
  }

  [:carried(1, false)]
}

// Returns what a check's excess amounts to in the check that goes on from it.
fn Auditor.error_reaching(self, check: Size, guess: Guess, edit conditions: Conditions) -> Linear {
  next = @account.checks[@account.checks[check].next else panic("a check goes on from it")]
  var error = copy @excesses[check]
  if @account.checks[check].line.kind is :less { error = error.times(ratio.of(-1)) }
  for handover in @account.handovers_after(check) {
    error = if handover.revaluation is some(change) {
      change.carry_open_error(error, guess, edit conditions)
    } else {
      error.times(handover.rate)
    }

    // A copy is checked before it's added or taken away.
    if handover.is_less and next.copy_of != handover.from { error = error.times(ratio.of(-1)) }
  }

  error
}

fn Auditor.limits_with(self, conditions: Conditions, narrowed: Ranges) -> Ranges {
  var limits = Ranges()
  for sum in conditions.sums {
    for unknown, _ in sum.factors {
      limits[unknown] = narrowed.get(unknown)
        else @limits.get(unknown)
        else conditions.ranges[unknown - conditions.first]
    }
  }

  limits
}
