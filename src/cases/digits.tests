// Runs the command on figures that have lost some digits, near their base.
import server/scenarios { CommandResult }
import ../main { expect_result }
import ../samples

test "a figure with two runs of ? isn't filled above its base" with scenarios {
  pages = "page 1 in duk gr\n0:300\n0:205\ntotal 0:?0?\n"
  stdout = """
    Page      Adds up to  Written total  Result
    1     1 duk 2 1/2 gr   0 duk ?0? gr  see line 13

    Discrepancies
      Line 13, page 1: the total agrees with no reading of the unreadable figures.
        `?0? gr` on line 13 would have to be 505.

    Unreadable figures
      Line 13, page 1: `?0? gr` is left open, because of the discrepancy on line 13.

    1 discrepancy. 0 of 1 unreadable figure filled.

    """
  expect_result(samples.steady + pages, CommandResult { exit_code: 1, stdout })
}

test "a value above its base doesn't keep a figure with two runs of ? open" with scenarios {
  pages = "page 1 in duk gr\n0:?0?\n0:0?\ntotal 1:8½\n"
  stdout = """
    Page      Adds up to  Written total  Result
    1     1 duk 8 1/2 gr    1 duk 8½ gr  agrees as filled

    Unreadable figures
      Line 11, page 1: `?0? gr` is 502 gr.
      Line 12, page 1: `0? gr` is 9 gr.

    No discrepancies. 2 of 2 unreadable figures filled.

    """
  expect_result(samples.steady + pages, CommandResult { stdout })
}

test "a figure's last digit is only held down where its first is at its highest" with scenarios {
  pages = "page 1 in duk gr\n0:300\n0:202\ntotal 0:?0?\npage 2\n0:300\n0:109\ntotal 0:?0?\n"
  stdout = """
    Page    Adds up to  Written total  Result
    1     0 duk 502 gr   0 duk ?0? gr  agrees as filled
    2     0 duk 409 gr   0 duk ?0? gr  agrees as filled

    Unreadable figures
      Line 13, page 1: `?0? gr` is 502 gr.
      Line 17, page 2: `?0? gr` is 409 gr.

    No discrepancies. 2 of 2 unreadable figures filled.

    """
  expect_result(samples.steady + pages, CommandResult { stdout })
}

test "a figure isn't held down if its lowest reading is already above its base" with scenarios {
  pages = "page 1 in duk gr\n0:500\n0:500\n0:105\ntotal 0:1?0?\n"
  stdout = """
    Page    Adds up to  Written total  Result
    1     2 duk 100 gr  0 duk 1?0? gr  agrees as filled

    Unreadable figures
      Line 14, page 1: `1?0? gr` is 1105 gr.

    No discrepancies. 1 of 1 unreadable figure filled.

    """
  expect_result(samples.steady + pages, CommandResult { stdout })
}
