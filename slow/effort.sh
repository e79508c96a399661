#!/bin/sh
# Tests that --effort 100 settles the last book of test/effort.sh. That can take over a minute, so
# the gate doesn't run it. Run it in an empty folder, with the built program's path in PROGRAM.
set -eu
. "$(dirname "$0")/../test/helpers.sh"

cp "$(dirname "$0")/../test/stained.txt" book
expect_audit 1 '1 discrepancy. 0 of 16 unreadable figures filled.' --effort 100
expect_lines 1 'Line 21 goes on from the right sum, so only this figure is wrong.'
