// Runs the command on the fractions that a blot may hide.
import server/scenarios { CommandResult }
import ../main { expect_result }
import ../samples

test "a blotted total hides the half grosz that a ducat makes" with scenarios {
  pages = "page 1 in zł gr\n1 duk\n2:0\ntotal ?:?\npage 2\nbrought 18:22½\n1:0\ntotal 19:22½\n"
  stdout = """
    Page       Adds up to  Written total  Result
    1     18 zł 22 1/2 gr      ? zł ? gr  agrees as filled
    2     19 zł 22 1/2 gr   19 zł 22½ gr  agrees as filled

    Unreadable figures
      Line 13, page 1: `? zł` is 18 zł.
      Line 13, page 1: `? gr` is 22 1/2 gr.

    No discrepancies. 2 of 2 unreadable figures filled.

    """
  expect_result(samples.steady + pages, CommandResult { stdout })
}

test "a reading with a half grosz keeps the figures open" with scenarios {
  pages = "page 1 in zł gr\n0? duk\ntotal ?3:?\n"
  stdout = """
    Page  Adds up to  Written total  Result
    1              ?     ?3 zł ? gr  can agree

    Unreadable figures
      Line 11, page 1: `0? duk` is left open, as both 2 and 5 fit.
      Line 12, page 1: `?3 zł` is left open, as both 33 and 83 fit.
      Line 12, page 1: `? gr` is left open, as both 15 and 22 1/2 fit.

    No discrepancies. 0 of 3 unreadable figures filled.

    """
  expect_result(samples.steady + pages, CommandResult { stdout })
}

test "a blotted entry hides the half grosz that its total shows" with scenarios {
  pages = "page 1 in zł gr\n3:? | Wax\n2:10\ntotal 5:17½\n"
  stdout = """
    Page      Adds up to  Written total  Result
    1     5 zł 17 1/2 gr    5 zł 17½ gr  agrees as filled

    Unreadable figures
      Line 11, page 1 (Wax): `? gr` is 7 1/2 gr.

    No discrepancies. 1 of 1 unreadable figure filled.

    """
  expect_result(samples.steady + pages, CommandResult { stdout })
}

test "halves and thirds make sixths" with scenarios {
  pages = "page 1 in zł gr\n1 duk\n1 sz\ntotal 16:?\n"
  stdout = """
    Page       Adds up to  Written total  Result
    1     16 zł 22 5/6 gr     16 zł ? gr  agrees as filled

    Unreadable figures
      Line 13, page 1: `? gr` is 22 5/6 gr.

    No discrepancies. 1 of 1 unreadable figure filled.

    """
  expect_result(samples.steady + pages, CommandResult { stdout })
}

test "a blot is whole in an account that makes no fraction" with scenarios {
  pages = "page 1 in zł gr\n0:?\n0:?\ntotal 1:28\n"
  stdout = """
    Page  Adds up to  Written total  Result
    1     1 zł 28 gr     1 zł 28 gr  agrees as filled

    Unreadable figures
      Line 11, page 1: `? gr` is 29 gr.
      Line 12, page 1: `? gr` is 29 gr.

    No discrepancies. 2 of 2 unreadable figures filled.

    """
  expect_result(samples.steady + pages, CommandResult { stdout })
}

test "a figure with a readable digit hides no fraction" with scenarios {
  pages = "page 1 in zł gr\n1 duk\ntotal 16:2?\n"
  stdout = """
    Page       Adds up to  Written total  Result
    1     16 zł 22 1/2 gr    16 zł 2? gr  see line 12

    Discrepancies
      Line 12, page 1: the total agrees with no reading of the unreadable figures.
        `2? gr` on line 12 would have to be 22 1/2.

    Unreadable figures
      Line 12, page 1: `2? gr` is left open, because of the discrepancy on line 12.

    1 discrepancy. 0 of 1 unreadable figure filled.

    """
  expect_result(samples.steady + pages, CommandResult { exit_code: 1, stdout })
}

test "an error is reported once, though a blot hides the half grosz that's brought" with scenarios {
  pages = "page 1 in zł gr\n1 duk\ntotal 17:22½\npage 2\nbrought 17:?\n1:0\ntotal 18:22½\n"
  stdout = """
    Page       Adds up to  Written total  Result
    1     16 zł 22 1/2 gr   17 zł 22½ gr  see line 12
    2     18 zł 22 1/2 gr   18 zł 22½ gr  agrees as filled

    Discrepancies
      Line 12, page 1: the total is 1 zł too high.
        It's written as 17 zł 22½ gr, but the figures before it make 16 zł 22 1/2 gr.
        The error is carried on through page 2.

    Corrected balances
      Page 2 closes at 18 zł 22 1/2 gr, which without the errors is 17 zł 22 1/2 gr.

    Unreadable figures
      Line 14, page 2: `? gr` is 22 1/2 gr.
        That rests on line 12, which a discrepancy puts in doubt.

    1 discrepancy. 1 of 1 unreadable figure filled.

    """
  expect_result(samples.steady + pages, CommandResult { exit_code: 1, stdout })
}
