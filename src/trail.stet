// Follows an account's errors through the later pages.
import ./audit { Discrepancy }
import ./linear
import ./ratio { Ratio }
import ./sums { Account }

pub data Trail {
  // The checks, in order, whose errors cancel all that was being carried.
  cancellations: List<Size>,
  // By how much the errors put the last page's balance over, in that page's smallest coin.
  closing_excess: Ratio,
}

pub fn follow(account: Account, discrepancies: [Discrepancy]) -> Trail {
  var carried = ratio.of(0), page = 0, cancellations = List<Size>()
  for found in discrepancies {
    if found.mended_at is not none { continue }
    next_page = account.checks[found.check].page
    carried = convert(carried, account, page, next_page).add(found.excess)
    page = next_page
    if carried.is_zero() { cancellations.push(found.check) }
  }

  Trail { cancellations, closing_excess: convert(carried, account, page, account.pages.size - 1) }
}

fn convert(error: Ratio, account: Account, from_page: Size, to_page: Size) -> Ratio {
  account.carry_error(linear.of(error), from_page, to_page).constant
}

// Returns the first check after this one at which the errors cancel out.
pub fn Trail.cancellation_after(self, check: Int) -> Size? {
  @cancellations.get(@cancellations.partition_point(other => other <= check))
}
