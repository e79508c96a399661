// Decides which of an account's checks hold.
import ./linear
import ./ratio { Ratio }
import ./sums { Account }

pub data Discrepancy {
  check: Size,
  // By how much the written balance is over.
  excess: Ratio,
  // The next check, if it fails only because it starts from this balance. The error then went no
  // further than this one figure, and that check isn't a discrepancy of its own.
  mended_at: Size? = none,
}

pub data Audit {
  discrepancies: List<Discrepancy> = [],
  // The checks that are known neither to hold nor to fail.
  unchecked: Set<Size> = Set(),
}

pub fn run(account: Account) -> Audit {
  var audit = Audit {}
  for at, check in account.checks {
    match check.excess().value() {
      none => _ = audit.unchecked.add(at)
      some(excess) => if not excess.is_zero() { audit.add_failure(account, at, excess) }
    }
  }

  audit
}

fn Audit.add_failure(edit self, account: Account, at: Size, excess: Ratio) {
  if edit @discrepancies.last() is some(previous) and previous.check + 1 == at {
    (from, to) = (account.checks[at - 1].page, account.checks[at].page)
    if account.carry_error(linear.of(previous.excess), from, to).value() == excess.neg() {
      previous.mended_at = at
      return
    }
  }

  @discrepancies.push(Discrepancy { check: at, excess })
}
