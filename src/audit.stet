// Decides which of an account's checks hold.
import ./ratio { Ratio }
import ./sums { Account }

// A check that fails, and by how much its written balance is over.
pub data Discrepancy { check: Size, excess: Ratio }

pub data Audit {
  discrepancies: List<Discrepancy> = [],
  // The checks that are known neither to hold nor to fail.
  unchecked: Set<Size> = Set(),
}

pub fn run(account: Account) -> Audit {
  var audit = Audit {}
  for at, check in account.checks {
    match check.excess().value() {
      none => _ = audit.unchecked.add(at)
      some(excess) => if not excess.is_zero() {
        audit.discrepancies.push(Discrepancy { check: at, excess })
      }
    }
  }

  audit
}
