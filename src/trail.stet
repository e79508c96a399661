// Follows an account's errors through the later pages.
import ./audit { Discrepancy }
import ./linear { Values }
import ./ratio { Ratio }
import ./revaluation { Guess, Revaluation }
import ./sums { Account, PageSum }

pub data Trail {
  // The checks, in order, whose errors cancel all that was being carried.
  cancellations: List<Size>,
  // By how much the errors put the last page's balance over, if that can be told.
  closing_excess: Ratio?,
}

// `values` has the unknowns that are filled.
pub fn follow(account: Account, discrepancies: [Discrepancy], values: Values) -> Trail {
  strays = Map.of_pairs(
    discrepancies.filter_map(found => found.mended_at.map(_ => (found.last, found.mendings)))
  )
  route = Route { account, values, strays }
  var carried = ratio.of(0), page = 0, trail = Trail { cancellations: [], closing_excess: none }
  for found in discrepancies {
    if found.mended_at is not none { continue }
    excess = found.excess else return trail
    next_page = account.checks[found.last].page
    brought = route.carry(carried, page, next_page) else return trail
    carried = brought.add(excess)
    page = next_page
    if carried.is_zero() { trail.cancellations.push(found.last) }
  }

  Trail { ..trail, closing_excess: route.carry(carried, page, account.pages.size - 1) }
}

// `strays` has the checks whose balances are wrong alone, as the clerk went on from the right sum,
// and the ways in which he may have written that.
type Route { account: read Account, values: read Values, strays: Map<Size, List<Guess>> }

// Returns what an error in one page's balance amounts to on a later page, or none if that depends
// on a total that isn't known.
fn Route.carry(self, take error: Ratio, from_page: Size, to_page: Size) -> Ratio? {
  for at in from_page..to_page {
    if error.is_zero() { break }
    handover = @account.handovers[at]
    error = if handover.revaluation is some(change) {
      try @revalue(error, @account.pages[at], change.given(@values))
    } else {
      error.mul(handover.rate)
    }
  }

  error
}

fn Route.revalue(self, error: Ratio, page: PageSum, change: Revaluation) -> Ratio? {
  total = page.total else panic("only a total is revalued")
  guesses = @strays.get(total) else return change.carry_error(error)
  sum = try @account.checks[total].added.value.given(@values).value()
  errors = guesses.map(guess => change.put_right(guess, sum).carry_error(error))
  if errors.all(other => other == errors[0]) { errors[0] } else { none }
}

// Returns the first check after this one at which the errors cancel out.
pub fn Trail.cancellation_after(self, check: Int) -> Size? {
  @cancellations.get(@cancellations.partition_point(other => other <= check))
}
