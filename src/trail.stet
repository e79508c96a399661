// Follows an account's errors through the later pages.
import ./audit { Discrepancy }
import ./linear
import ./ratio { Ratio }
import ./sums { Account }

pub data Trail {
  // The checks, in order, whose errors cancel all that was being carried.
  cancellations: List<Size>,
  // By how much the errors put the last page's balance over, if the size of each is known.
  closing_excess: Ratio?,
}

pub fn follow(account: Account, discrepancies: [Discrepancy]) -> Trail {
  var carried = linear.zero(), page = 0, cancellations = List<Size>()
  for found in discrepancies {
    if found.mended_at is not none { continue }
    excess = found.excess else return Trail { cancellations, closing_excess: none }
    next_page = account.checks[found.last].page
    carried = account.carry_error(carried, page, next_page)
    carried.add_multiple(linear.of(excess), ratio.of(1))
    page = next_page
    if carried.constant.is_zero() { cancellations.push(found.last) }
  }

  closing = account.carry_error(carried, page, account.pages.size - 1)
  Trail { cancellations, closing_excess: closing.constant }
}

// Returns the first check after this one at which the errors cancel out.
pub fn Trail.cancellation_after(self, check: Int) -> Size? {
  @cancellations.get(@cancellations.partition_point(other => other <= check))
}
