#!/bin/sh
set -eu
# Runs the demo with a log that can't be written.
. "$(dirname "$0")/helpers.sh"

[ -c /dev/full ] || { echo "there's no /dev/full" > "$SKIP_FILE"; exit 0; }

start_bench
"$PROGRAM" "$demo/plans.csv" --oven "$URL" --magnetometer "$URL" > out 2> /dev/full
diff "$demo/report.csv" out
