// Runs the command on figures that the later sums fill in.
import server/scenarios { CommandResult }
import ../main { expect_result }
import ../samples

test "blots are filled through pages that have no totals, unless no later total includes them"
    with scenarios {
  pages = """
    page 1 in zł gr
    1?:0 | Rye
    page 2 in gr
    brought
    5
    page 3 in zł gr
    brought
    0:? | Wax
    page 4
    brought
    total 14:12
    1:? | Hay
    """
  stdout = """
    Page   Adds up to  Written total  Result
    1      14 zł 0 gr                 no total
    2          425 gr                 no total
    3     14 zł 12 gr                 no total
    4               ?                 no total

    Unreadable figures
      Line 11, page 1 (Rye): `1? zł` is 14 zł.
      Line 17, page 3 (Wax): `? gr` is 7 gr.
      Line 21, page 4 (Hay): `? gr` is left open, as no total includes it.

    No discrepancies. 2 of 3 unreadable figures filled.

    """
  expect_result(samples.polish + pages, CommandResult { stdout })
}
