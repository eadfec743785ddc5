#!/bin/sh
set -eu
# Runs the demo over real sockets.
. "$(dirname "$0")/helpers.sh"

"$PROGRAM" --help > out
expect_text out usage

expect_exit 2 missing
expect_text err 'no such file or folder'

expect_exit 2 "$demo/plans.csv"
expect_text err "the oven isn't ready"

start_bench
expect_exit 0 "$demo/plans.csv"
diff "$demo/report.csv" out
