// Follows an account's errors through the later pages.
import ./accounts { Account, Handover, PageSum }
import ./audit { Audit }
import ./linear { Values }
import ./ratio { Ratio }
import ./revaluation { Guess, Revaluation }

pub data Trail {
  // For each check, the first one on the way from it, itself included, whose error cancels all that
  // was being carried into it.
  cancellations: List<Size?>,
  // By how much the errors put the last page's balance over, if that can be told.
  closing_excess: Ratio?,
  // The checks from which it depends on an unchecked sum how far an error goes.
  unsure: Set<Size> = Set(),
}

// What's supposed of a *suspect*, which is a wrong balance that goes into an unchecked sum.
type Supposal =
  // It can't be told how much of an error it hands on.
  | unknown_error
  // The clerk went on from the right sum, so it hands on none.
  | stray
  // He went on from it as it's written.
  | carried

// `values` has the unknowns that are filled.
//
// The trail that's reported rests on neither answer for a suspect, so it has no closing balance.
// That alone would miss a later error that cancels on just one answer. So the errors are followed
// once more for each answer, only to see which checks would come out otherwise.
pub fn follow(account: Account, findings: Audit, values: Values) -> Trail {
  unchecked = Set.of(findings.unchecked)
  var suspects = Set<Size>()
  for found in findings.discrepancies {
    if account.checks[found.last].next is some(next) and unchecked.has(next) {
      suspects.add(found.last)
    }
  }

  var trail = follow_if(:unknown_error, suspects, account, findings, values)
  if suspects.is_empty() { return trail }
  for supposal in [Supposal.stray, :carried] {
    for at, end in follow_if(supposal, suspects, account, findings, values).cancellations {
      if end != trail.cancellations[at] or suspects.has(at) { trail.unsure.add(at) }
    }
  }

  trail
}

fn follow_if(
  supposal: Supposal,
  suspects: Set<Size>,
  account: Account,
  findings: Audit,
  values: Values,
) -> Trail {
  strays = Map.of_pairs(
    findings.discrepancies.filter_map(
      found => found.mended_at().map(_ => (found.last, found.mendings))
    )
  )
  carried = List<Ratio?>.filled(account.pages.size, ratio.of(0))
  var route = Route { account, values, strays, carried }
  var cancellations = List<Size?>.filled(account.checks.size, none)
  for found in findings.discrepancies {
    is_suspect = suspects.has(found.last)
    if found.mended_at() is not none or (is_suspect and supposal is :stray) { continue }
    excess = if is_suspect and supposal is :unknown_error { none } else { found.excess }
    check = account.checks[found.last]
    route.go_to(check.line.number)

    // A copy is made from its own page's sum, and not from the running one.
    before = if check.copy_of is none { route.carried[check.page] } else { route.arrived }
    if plus(before, excess) == ratio.of(0) { cancellations[found.last] = found.last }
    route.add(excess, check.line.kind is :less, check.page)
  }

  for at, check in reverse account.checks {
    if cancellations[at] is none and check.next is some(next) {
      cancellations[at] = cancellations[next]
    }
  }

  route.go_to(Int.max_value())
  Trail { cancellations, closing_excess: route.carried[account.pages.size - 1] }
}

fn plus(one: Ratio?, other: Ratio?) -> Ratio? { (try one).add(try other) }

// Goes down the book. An error is none if its size can't be told.
type Route {
  account: read Account,
  values: read Values,
  // The checks whose balances are wrong alone, as the clerk went on from the right sum, and the
  // ways in which he may have written that.
  strays: Map<Size, List<Guess>>,
  // The error in each page's running sum.
  carried: List<Ratio?>,
  // How many handovers have been passed, and the error that came with the last.
  passed: Size = 0,
  arrived: Ratio? = none,
}

fn Route.add(edit self, error: Ratio?, is_less: Bool, page: Size) {
  @carried[page] = plus(@carried[page], if is_less { error?.neg() } else { error })
}

// Hands on the errors in the sums that are taken on this line, or above it.
fn Route.go_to(edit self, line_number: Int) {
  while @account.handovers.get(@passed) is some(handover) and handover.line_number <= line_number {
    error = @carry(handover)
    @add(error, handover.is_less, handover.to)
    @arrived = error
    @passed += 1
  }
}

// Returns what the error in a page's closing sum amounts to on the page that takes it, or none if
// that depends on a total that isn't known.
fn Route.carry(self, handover: Handover) -> Ratio? {
  error = try @carried[handover.from]
  if not error.is_zero() and handover.revaluation is some(change) {
    return @revalue(error, @account.pages[handover.from], change.given(@values))
  }

  error.mul(handover.rate)
}

fn Route.revalue(self, error: Ratio, page: PageSum, change: Revaluation) -> Ratio? {
  total = page.total else panic("only a total is revalued")
  guesses = @strays.get(total) else return change.carry_error(error)
  sum = try @account.checks[total].added.value.given(@values).value()
  errors = guesses.map(guess => change.put_right(guess, sum).carry_error(error))
  if errors.all(other => other == errors[0]) { errors[0] } else { none }
}
