import ./ledger
import ./samples
import ./sums

test "a balance isn't filled from one of its checks while the other is unchecked" {
  pages = "page 1 in zł\n5\ntotal ?\npage 2\nbrought\n?\ntotal 4"
  account = sums.add_up(ledger.parse(samples.polish + pages))[0]
  first = accounts.Check { ..account.checks[0], next: none }
  first_alone = audit.run(Account { ..account, checks: [first] }, audit.Allowance(1))
  expect of(account, first_alone).by_blot == [:filled(ratio.of(5), []), :uncovered]
  expect of(account, Audit { ..first_alone, unchecked: [1] }).by_blot == [:undecided, :undecided]
}
